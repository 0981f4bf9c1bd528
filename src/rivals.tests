import ./helpers { twins }
import ./stage { kilometer }

// The player and three rivals, with one rider chasing this many meters behind.
fn break_of_four(meters_left: Int, lead: Size) -> (Race, Rivals) {
  race = twins(lead + meters_left, 0, [lead, lead + 2, lead + 4, lead + 6, 0])
  var rng = random.new(1)
  (race, Rivals { ..Rivals.new(5, edit rng), calms: List.filled(5, 100) })
}

fn ride(edit race: Race, edit rivals: Rivals, seconds: Int) {
  for _ in 0..seconds {
    rivals.think(edit race)
    race.advance()
  }
}

fn moods_in_break(rivals: Rivals) -> List<Mood> { copy rivals.moods[1..4] }

test "a break tires of a freeloader, and forgives one who then works" {
  var (race, rivals) = break_of_four(60_000, 500)
  ride(edit race, edit rivals, 200)
  expect moods_in_break(rivals) == [:working, :working, :working]

  while not moods_in_break(rivals).has(:refusing) and race.seconds < 400 {
    ride(edit race, edit rivals, 1)
  }

  expect moods_in_break(rivals).has(:refusing) and rivals.worst_shirker(race.groups[0]) == player

  race.command(player, :take_front)
  ride(edit race, edit rivals, 90)
  expect moods_in_break(rivals) == [:working, :working, :working]
}

test "a break keeps working with someone who takes real turns, but not soft ones" {
  (effort, is_resented) = each((Effort.tempo, false), (Effort.steady, true))
  var (race, rivals) = break_of_four(60_000, 500)
  race.command(player, :set_effort(effort))
  race.command(player, :work)
  var has_refused = false
  for _ in 0..900 {
    ride(edit race, edit rivals, 1)
    if moods_in_break(rivals).has(:refusing) { has_refused = true }
  }

  expect has_refused == is_resented
}

test "a break with a safe lead stops working and starts attacking" {
  var (race, rivals) = break_of_four(8000, 4000)
  race.command(player, :work)
  ride(edit race, edit rivals, 150)
  expect moods_in_break(rivals).has(:scheming)

  while race.distance_left(player) > kilometer { ride(edit race, edit rivals, 1) }
  expect race.riders[1..4].any(rider => rider.ledger.spent_on(:attacking).seconds > 0)
}

test "rivals eat and sprint, and never steer the player" {
  var (race, rivals) = break_of_four(40_000, 500)
  while not race.is_over() {
    ride(edit race, edit rivals, 1)
    expect race.orders[player].tactic is :sit_in and race.orders[player].effort is :limit
  }

  expect race.riders[player].legs.gels == 3
  expect race.riders[1..].all(rider => rider.legs.gels < 3 and rider.activity is :attacking)
}

test "holding the attack key down doesn't hide the attack" {
  var (race, rivals) = break_of_four(60_000, 500)
  for _ in 0..10 {
    race.command(player, :attack)
    ride(edit race, edit rivals, 1)
  }

  expect race.orders.any(orders => orders.tactic is :cover(0, _))
}

test "a rival who is fed up stops working, even if they've no kick to follow an attack with" {
  var (race, rivals) = break_of_four(60_000, 500)
  rivals.rng = random.new(each(0..10))
  ride(edit race, edit rivals, 20)
  for id in 1..4 { race.command(id, :eat) }
  rivals.debts[player] = 600
  race.command(player, :attack)
  for _ in 0..2 * seconds_per_thought {
    ride(edit race, edit rivals, 1)
    for id in 1..4 {
      if rivals.moods[id] is :refusing { expect race.orders[id].tactic is :sit_in }
    }
  }
}
