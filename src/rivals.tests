import ./helpers { arrieta, ishida, lead, quintal, run_for, twins }
import ./race { race_of, strung_out }
import ./rider { under_way }
import ./roster { Entrant, entrants }
import ./stage { kilometer, stages }

// Rivals who haven't yet had a thought. Their tempers vary, unless they're all given one `calm`.
pub fn rivals_for(race: Race, calm: Calm? = none) -> Rivals {
  var rng = random.new(1)
  var rivals = Rivals.new(race.riders.size, edit rng)
  if calm is some(same) { rivals.calms.fill(same) }
  rivals
}

// Rivals of ordinary temper, who have each just made up their mind, and called off any attack.
pub fn all_decided(edit race: Race) -> Rivals {
  var rivals = rivals_for(race, calm: 100)
  for id in 1..race.riders.size {
    at = race.group_of(id) else continue
    rivals.decide(edit race, id, rivals.outlook(race, at, id))
    if race.orders[id].tactic is :attack(_) { race.command(id, :sit_in) }
  }

  rivals
}

// The player has sat on rival 1 for ten minutes, and this many other rivals are chasing them.
pub fn after_freeloading(chasers: Size) -> (Race, Rivals) {
  var race = twins(60_000, 0, [1500, 1502] + List.filled_by(chasers, id => Size(2 * id)))
  var rivals = rivals_for(race, calm: 100)
  ride_quietly(edit race, edit rivals, 600)
  expect race.groups[0].size() == 2 and rivals.moods[1] is :refusing
  (race, rivals)
}

// Lets the rivals race for this long, but calls off any attack at once.
pub fn ride_quietly(edit race: Race, edit rivals: Rivals, seconds: Int) {
  for _ in 0..seconds {
    rivals.think(edit race)
    for id in 1..race.riders.size {
      if race.orders[id].tactic is :attack(_) { race.command(id, :sit_in) }
    }

    race.advance()
  }
}

pub fn tempers(rivals: Rivals) -> List<Calm> { rivals.calms }

// The player and three rivals, with one rider chasing this many meters behind.
fn break_of_four(meters_left: Int, lead: Size) -> (Race, Rivals) {
  race = twins(lead + meters_left, 0, [lead, lead + 2, lead + 4, lead + 6, 0])
  (race, rivals_for(race, calm: 100))
}

fn ride(edit race: Race, edit rivals: Rivals, seconds: Int) {
  for _ in 0..seconds {
    rivals.think(edit race)
    race.advance()
  }
}

fn moods_in_break(rivals: Rivals) -> List<Mood> { copy rivals.moods[1..4] }

test "a break tires of a freeloader, and forgives one who then works" {
  var (race, rivals) = break_of_four(60_000, 500)
  ride(edit race, edit rivals, 200)
  expect moods_in_break(rivals) == [:working, :working, :working]

  while not moods_in_break(rivals).has(:refusing) and race.seconds < 400 {
    ride(edit race, edit rivals, 1)
  }

  expect moods_in_break(rivals).has(:refusing) and rivals.freeloader(race, 0) == player

  race.command(player, :take_front)
  ride(edit race, edit rivals, 90)
  expect moods_in_break(rivals) == [:working, :working, :working]
}

test "a break keeps working with someone who takes real turns, but not soft ones" {
  (effort, is_resented) = each((Effort.tempo, false), (Effort.steady, true))
  var (race, rivals) = break_of_four(60_000, 500)
  race.command(player, :set_effort(effort))
  race.command(player, :work)
  var has_refused = false
  for _ in 0..900 {
    ride(edit race, edit rivals, 1)
    if moods_in_break(rivals).has(:refusing) { has_refused = true }
  }

  expect has_refused == is_resented
}

test "a break with a safe lead stops working and starts attacking" {
  var (race, rivals) = break_of_four(8000, 4000)
  race.command(player, :work)
  ride(edit race, edit rivals, 150)
  expect moods_in_break(rivals).has(:scheming)

  while race.distance_left(player) > kilometer { ride(edit race, edit rivals, 1) }
  expect race.riders[1..4].any(rider => rider.ledger.spent_on(:attacking).seconds > 0)
}

test "rivals eat and sprint, and never steer the player" {
  var (race, rivals) = break_of_four(40_000, 500)
  while not race.is_over() {
    ride(edit race, edit rivals, 1)
    expect race.orders[player].tactic is :sit_in and race.orders[player].effort is :limit
  }

  expect race.riders[player].legs.gels == 3
  expect race.riders[1..].all(rider => rider.legs.gels < 3 and rider.activity is :attacking)
}

test "holding the attack key down doesn't hide the attack" {
  var (race, rivals) = break_of_four(60_000, 500)
  for _ in 0..10 {
    race.command(player, :attack)
    ride(edit race, edit rivals, 1)
  }

  expect race.orders.any(orders => orders.tactic is :cover(0, _))
}

test "a rival who is fed up stops working, even if they've no kick to follow an attack with" {
  var (race, rivals) = break_of_four(60_000, 500)
  rivals.rng = random.new(each(0..10))
  ride(edit race, edit rivals, 20)
  for id in 1..4 { race.command(id, :eat) }
  rivals.debts[player].fill(600)
  race.command(player, :attack)
  for _ in 0..2 * seconds_per_thought {
    ride(edit race, edit rivals, 1)
    for id in 1..4 {
      if rivals.moods[id] is :refusing { expect race.orders[id].tactic is :sit_in }
    }
  }
}

test "a newcomer has no grudge, and an old companion keeps theirs" {
  var (race, rivals) = after_freeloading(chasers: 1)
  while race.groups.size > 1 { ride_quietly(edit race, edit rivals, 1) }

  // In the end the newcomer tires of them both, and the player is still the one who's blamed.
  for second in 0..600 {
    ride_quietly(edit race, edit rivals, 1)
    expect rivals.moods[1] is :refusing and rivals.freeloader(race, 0) == player
    if second < 200 {
      expect rivals.moods[2] is :working and race.orders[2].tactic is :work
    }
  }

  expect rivals.moods[2] is :refusing
}

test "dropping off the back and returning doesn't clear a debt" {
  var (race, rivals) = after_freeloading(chasers: 0)
  race.command(1, :attack)
  while lead(race, 1, player) < 50 { ride(edit race, edit rivals, 1) }
  ride(edit race, edit rivals, seconds_per_thought)
  expect rivals.moods[1] is :working

  race.command(player, :set_effort(:flat_out))
  while race.groups.size > 1 { ride_quietly(edit race, edit rivals, 1) }
  ride_quietly(edit race, edit rivals, seconds_per_thought)
  expect rivals.moods[1] is :refusing and rivals.freeloader(race, 0) == player
}

test "two who get away again after a spell in a pack start afresh" {
  var (race, rivals) = after_freeloading(chasers: 7)
  while not race.groups[0].is_pack() { ride_quietly(edit race, edit rivals, 1) }
  ride_quietly(edit race, edit rivals, 60)

  // The others don't get to think, so nobody else follows.
  race.command(1, :attack)
  race.command(player, :cover)
  run_for(edit race, 25)
  expect race.groups[0].members.sorted() == [player, 1]
  ride_quietly(edit race, edit rivals, seconds_per_thought)
  expect rivals.moods[1] is :working
    and rivals.outlook(race, 0, 1).worst_grudge <= seconds_per_thought
}

const finisher = 6

// The effort of the one rival who works, if any does, in a pack of finishers at this kilometer of
// Passo della Volpe. The player is working at effort 1.
fn stand_in(km: Size, km_an_hour: Size, freshness: Size) -> Effort? {
  entrant = Entrant { ..entrants[finisher], fatigue: 10_000 * (100 - freshness) }
  riders = List.filled_by(9, id => under_way(entrant, 1000 * km + 2 * id, km_an_hour))
  var race = race_of(stages[1], riders)
  var rivals = rivals_for(race), workers = Set<Size>()
  race.command(player, :set_effort(:easy))
  race.command(player, :work)
  for _ in 0..20 {
    ride(edit race, edit rivals, 1)
    for id in 1..9 {
      if race.orders[id].tactic is :work { workers.add(id) }
    }
  }

  expect workers.size <= 1
  race.orders[1..].first_where(orders => orders.tactic is :work)?.effort
}

test stand_in {
  8, 20, 100  => none
  23, 35, 100 => none
  24, 20, 49  => none
  24, 20, 51  => :tempo
  35, 70, 51  => :steady
  41, 35, 51  => :steady
}

const diesel = 17

// What a diesel in the pack sees with 30 km to go, when Quintal and the player are marked, and
// these riders have such leads over the pack, the largest first.
fn view_from_pack(leads: [(Size, Int)]) -> Outlook {
  pack_gap = leads[0].1
  gaps = leads.map(((id, seconds)) => (id, pack_gap - seconds))
  var race = strung_out(stages[1], 30_000 - 10 * pack_gap, gaps, pack_gap, [quintal, player])
  rivals = all_decided(edit race)
  rivals.outlook(race, race.group_of(diesel) else panic("the pack is still racing"), diesel)
}

fn is_chased(leads: [(Size, Int)]) -> Bool {
  outlook = view_from_pack(leads)
  expect outlook.talent is :diesel and outlook.meters_left == 30_000
  expect Outlook { ..outlook, reserve_percent: 15 }.mood() is :resting
  outlook.mood() is :chasing
}

test is_chased {
  [(ishida, 91), (arrieta, 91)]               => true
  [(ishida, 90), (arrieta, 90)]               => false
  [(ishida, 46), (quintal, 46)]               => true
  [(ishida, 45), (quintal, 45)]               => false
  [(ishida, 46), (player, 46)]                => true
  [(ishida, 70), (quintal, 46)]               => true
  [(ishida, 70), (quintal, 20)]               => false
  [(ishida, 70)]                              => false
  [(ishida, 70), (quintal, -60)]              => false
  [(ishida, 91), (quintal, 20)]               => true
  [(ishida, 70), (player, 46), (quintal, 20)] => true
}

test "a pack chases a marked rider flat out at half the gap" {
  (id, gap, effort) = each(
    (ishida, 163, Effort.hard),
    (ishida, 164, Effort.flat_out),
    (quintal, 81, Effort.hard),
    (quintal, 82, Effort.flat_out),
  )

  outlook = view_from_pack([(id, gap)])
  expect outlook.effort(outlook.mood()) == effort
}

test "a marked rider who has finished doesn't count" {
  var race = strung_out(stages[1], -100, [(quintal, 0), (arrieta, 60)], 90, [quintal, arrieta])
  rivals = all_decided(edit race)
  expect race.finishes.size == 1 and rivals.outlook(race, 1, diesel).gap_to_marked == 30
}
