const in_a_break = Outlook { talent: :raider, meters_left: 20_000, group_size: 4, gap_behind: 120 }

const in_the_pack = Outlook {
  talent: :diesel,
  meters_left: 20_000,
  group_size: 20,
  riders_ahead: 4,
}

test "a break works until its lead looks safe for the distance left" {
  expect in_a_break.mood() == :working
  expect Outlook { ..in_a_break, meters_left: 8000 }.mood() == :scheming
  expect Outlook { ..in_a_break, meters_left: 8000, gap_behind: 60 }.mood() == :working
  expect Outlook { ..in_a_break, gap_behind: 300 }.mood() == :scheming
}

test "a group that's still chasing doesn't feel safe" {
  expect Outlook { ..in_a_break, gap_behind: 300, riders_ahead: 1 }.mood() == :working
}

test "a calm rider puts up with a freeloader for longer, and nobody minds one uphill" {
  expect Outlook { ..in_a_break, worst_grudge: 250 }.mood() == :refusing
  expect Outlook { ..in_a_break, worst_grudge: 250, calm: 140 }.mood() == :working
  expect Outlook { ..in_a_break, worst_grudge: 900, is_climbing: true }.mood() == :working
}

test "a rider who has stopped to rest waits for half of the reserve" {
  expect Outlook { ..in_a_break, reserve_percent: 40 }.mood() == :working
  expect Outlook { ..in_a_break, reserve_percent: 40, was_resting: true }.mood() == :resting
  expect Outlook { ..in_a_break, reserve_percent: 50, was_resting: true }.mood() == :working
}

test "more of the pack chases as the gap grows, or as the road runs out" {
  (gap_to_first_group, meters_left, chasers) =
    each((50, 20_000, 0), (70, 20_000, 1), (50, 10_000, 2), (300, 20_000, 4))
  moods = Talent.all.map(
    talent => Outlook { ..in_the_pack, talent, gap_to_first_group, meters_left }.mood()
  )
  expect moods.count(mood => mood is :chasing) == chasers
}

test "a quarrel brings attacks, but only from those who have the legs" {
  expect in_a_break.attack_chance(:working) == 0
  expect in_a_break.attack_chance(:scheming) > 0 and in_a_break.attack_chance(:refusing) > 0
  expect Outlook { ..in_a_break, reserve_percent: 50 }.attack_chance(:scheming) == 0
}
