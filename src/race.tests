import ./helpers {
  Body, RosterId, advance_watching_workers, can_take_over, lead, offers_more, run_for, twins,
}
import ./rider { under_way }
import ./roster { entrants, player }

// A race that starts with these riders, just as they are.
pub fn race_of(stage: Stage, riders: [Rider]) -> Race {
  var race = Race.new(stage, riders.map(rider => (rider.entrant, rider.position)))
  race.riders = copy riders
  race
}

// The roster after 20 minutes at 10 m/s, with the first rider this far from the line, or beyond it
// if that's negative. Those in `gaps` are so many seconds behind, and the rest are at `pack_gap`.
pub fn strung_out(
  stage: Stage,
  meters_left: Int,
  gaps: [(Size, Int)],
  pack_gap: Int,
  marked: [Size] = [],
) -> Race {
  (seconds, speed) = (1200, 10 * meter)
  starters = List.filled_by(entrants.size, id => {
    gap = gaps.first_where(each => each.0 == id).map(each => each.1) else pack_gap
    (entrants[id], Size(stage.length() - meters_left * meter - gap * speed))
  })

  var race = Race.new(stage, starters, marked)
  race.seconds = seconds
  for id, (_, position) in starters {
    race.trails[id] = Trail.new(position - seconds * speed)
    for ago in reverse 0..seconds { race.trails[id].pass_second(position - ago * speed) }
    beyond = position - stage.length()
    if beyond >= 0 {
      race.finishes.push(Finish { id, milliseconds: 1000 * seconds - 1000 * beyond / speed })
    }
  }

  race.finishes.sort_by(finish => finish.milliseconds)
  race
}

// A race that's over, in which some of the roster took these milliseconds, and the rest
// `pack_time`.
pub fn finished_in(times: [(Size, Int)], pack_time: Int) -> Race {
  var race = Race.new(Stage.even(0, 0), entrants.map(entrant => (entrant, Size(0))))
  race.finishes = List.filled_by(entrants.size, id => Finish { id, milliseconds: pack_time })
  for (id, milliseconds) in times { race.finishes[id].milliseconds = milliseconds }
  race.finishes.sort_by(finish => finish.milliseconds)
  race
}

fn line_of_four(grade: Int) -> Race { twins(50_000, grade, [6, 4, 2, 0]) }

test "on the flat a follower pays far less than the leader, and on a steep climb nearly as much" {
  (grade, low, high) = each((0, 60, 70), (90, 96, 99))
  var race = twins(50_000, grade, [2, 0])
  race.command(0, :take_front)
  run_for(edit race, 300)
  expect race.groups.size == 1 and lead(race, 0, 1) == 2
  expect low <= race.riders[1].watts * 100 / race.riders[0].watts <= high
}

test "workers share the turns, and a rider who sits in takes none" {
  var race = line_of_four(0)
  for id in 0..3 { race.command(id, :work) }
  run_for(edit race, 900)
  expect race.groups.size == 1
  expect race.riders.map(rider => rider.ledger.spent_on(:leading).seconds) == [300, 300, 300, 0]
}

test "four who work together beat one who spends more" {
  var four = line_of_four(0), one = twins(50_000, 0, [6])
  for id in 0..4 { four.command(id, :work) }
  one.command(0, :set_effort(:tempo))
  run_for(edit four, 1200)
  run_for(edit one, 1200)
  for rider in four.riders {
    expect rider.position > one.riders[0].position
    expect rider.legs.fatigue < one.riders[0].legs.fatigue
  }
}

test "a group in which nobody works slows down" {
  var race = line_of_four(0)
  run_for(edit race, 120)
  expect race.riders.all(rider => rider.speed < 10_000)
}

test "a turn starts from the back of the line" {
  var race = line_of_four(0)
  race.command(0, :work)
  run_for(edit race, 60)
  race.command(3, :take_front)
  run_for(edit race, 25)
  expect race.groups[0].head() == 3 and race.riders[3].shelter == 0
}

test "a worker who catches an idle pack on a climb rides on to its front" {
  you = entrants[player]
  pack = [13, 14, 15, 16, 17, 18, 19, 21, 23, 25].map(meters => under_way(you, meters, 12))
  tired = Entrant { ..you, fatigue: 220_000 }
  var race = race_of(Stage.even(5000, 75), [under_way(tired, 0, 20)] + pack)
  race.command(player, :work)
  for _ in 0..20 {
    limit = race.riders[player].legs.threshold()
    advance_watching_workers(edit race)
    expect race.riders[player].watts == limit and 350 <= limit <= 360
  }

  expect race.groups[0].head() == player
}

// Runs the race, and returns who was on the front in each second.
fn leaders_for(edit race: Race, seconds: Int) -> List<Size> {
  var leaders = List<Size>()
  for _ in 0..seconds {
    race.advance()
    leaders.push(race.riders.find_where(rider => rider.activity is :leading) else panic("nobody"))
  }

  leaders
}

// A break of three, in which the player has just had a turn at effort 3 and the others offer 4.
fn after_first_turn() -> Race {
  var race = twins(50_000, 0, [1, 3, 2])
  for id in [1, 2] { race.command(id, :work) }
  race.command(player, :set_effort(:tempo))
  race.command(player, :take_front)
  expect leaders_for(edit race, 30) == List.filled(30, Size(player))
  race
}

test "after a turn, those who offer more have theirs before the same rider leads again" {
  var race = after_first_turn()
  race.command(player, :take_front)
  expect leaders_for(edit race, 90) == [1, 2, player].flat_map(id => List.filled(30, Size(id)))
}

test "a rider who offers the most can have another turn at once" {
  var race = after_first_turn()
  race.command(player, :set_effort(:flat_out))
  race.command(player, :take_front)
  expect leaders_for(edit race, 20) == List.filled(20, Size(player))
}

test "a blown rider at effort 6 gives way to fresh ones at effort 4" {
  you = entrants[player]
  var race = race_of(Stage.even(50_000, 0), [
    under_way(you, 4, 36, reserve: 0, fuel: 0),
    under_way(you, 2, 36),
    under_way(you, 0, 36),
  ])

  for id in [1, 2] { race.command(id, :work) }
  race.command(player, :set_effort(:flat_out))
  race.command(player, :take_front)
  expect leaders_for(edit race, 30) == List.filled(30, Size(player))
  race.command(player, :take_front)
  expect leaders_for(edit race, 30) == List.filled(30, Size(1))
}

test "a rider lets the wheel go rather than pass their effort, and the next comes around" {
  var race = twins(50_000, 80, [4, 2, 0])
  race.command(0, :take_front)
  race.command(1, :set_effort(:tempo))
  race.command(2, :set_effort(:hard))
  run_for(edit race, 120)
  expect race.groups.map(group => group.members) == [[0, 2], [1]]
}

test "a slow worker doesn't hold up a climb" {
  var race = twins(50_000, 80, [2, 0])
  race.command(0, :set_effort(:tempo))
  race.command(0, :take_front)
  race.command(1, :work)
  run_for(edit race, 20)
  for _ in 0..90 {
    race.advance()
    expect race.groups[0].head() == 1
  }
}

test "an attack opens a gap out of the reserve, and a rider who follows it goes too" {
  var race = line_of_four(0)
  race.command(0, :work)
  run_for(edit race, 60)
  race.command(1, :attack)
  run_for(edit race, 2)
  race.command(2, :cover)
  run_for(edit race, 30)
  expect race.groups.map(group => group.members) == [[1, 2], [0, 3]]
  expect race.riders[1].legs.reserve_percent() < 70
}

test "once an attack is over, the rider is on the front of whoever followed it" {
  (command, effort) = each((Command.sit_in, Effort.easy), (Command.work, Effort.flat_out))
  var race = twins(50_000, 0, [2, 0])
  race.command(0, :set_effort(:flat_out))
  race.command(0, :attack)
  race.command(1, :cover)
  run_for(edit race, 5)
  race.command(0, command)
  ordered = effort.watts(race.riders[0].legs)
  race.advance()
  expect race.riders[1].activity is :covering and race.riders[1].shelter > 0
  expect race.riders[0].watts == ordered
  expect race.riders[0].activity is :leading
}

test "there has to be an attack to follow, and a kick to make one" {
  var race = twins(50_000, 0, [500, 2, 0, 40])
  race.command(0, :attack)
  expect race.command(1, :cover) fails Refusal.nobody_attacking
  race.command(2, :attack)
  expect race.attacker_near(1) == 2 and race.attacker_near(3) is none
  race.command(1, :eat)
  expect race.command(1, :attack) fails Refusal.no_kick
}

test "an attack can be followed from 80 m behind it to 30 m ahead of it" {
  var race = twins(50_000, 0, [100, 19, 20, 130, 131])
  race.command(0, :attack)
  expect [1, 2, 3, 4].map(id => race.attacker_near(id)) == [none, some(0), some(0), none]
}

test "riders who finish in the same second are placed by who crossed the line first" {
  var race = twins(100, 0, [95, 97])
  race.advance()
  expect race.is_over() and race.finishes.map(finish => finish.id) == [1, 0]
  expect race.finishes[0].milliseconds < race.finishes[1].milliseconds < 1000
}

test "the gap between two groups is the gap that the finish clock then shows" {
  var race = twins(3000, 60, [400, 0])
  while race.distance_left(0) > 20 * meter { race.advance() }
  gap = race.gap(0, 1)
  run_for(edit race, 100)
  at_the_line = (race.finishes[1].milliseconds - race.finishes[0].milliseconds) / 1000
  expect gap > 50 and (gap - at_the_line).abs() <= 1
}

type RiderId = Int where 0 <= it < 4

test "whatever the orders, everyone finishes once" (
  grade: stage.Grade,
  commands: List<(RiderId, Command)>,
) {
  var race = twins(400, grade, [6, 4, 2, 0])
  for (id, command) in commands {
    race.command(id, command) catch _ {}
    run_for(edit race, 3)
  }

  run_for(edit race, 500)
  expect race.finishes.map(finish => finish.id).sorted() == [0, 1, 2, 3]
  expect race.finishes.map(finish => finish.milliseconds).is_sorted()
}

// The claims bound what a follower spends, but leave the paceline to choose within that bound.
test "the same riders with other names, talents and ids ride the same race" (
  grade: stage.Grade,
  bodies: [RosterId; 4],
  commands: List<(RiderId, Command)>,
) {
  starters = List.filled_by(4, id => (entrants[bodies[id]], Size(2 * id * meter)))
  renamed = starters.map(
    ((entrant, start)) => (Entrant { ..entrant, name: "Twin", talent: :diesel }, start)
  )

  // A rider who starts on the finish line takes the player's id, and no part in the race.
  course = Stage.even(2000, grade)
  var race = Race.new(course, starters)
  var other = Race.new(course, [(entrants[0], Size(course.length()))] + renamed)
  for (id, command) in commands {
    race.command(id, command) catch _ {}
    other.command(id + 1, command) catch _ {}
    run_for(edit race, 7)
    run_for(edit other, 7)
    for at, rider in race.riders {
      twin = other.riders[at + 1]
      expect rider.position == twin.position and rider.legs == twin.legs
    }
  }
}

// A tally of the seconds that each rider has worked on the front, and of how many the player has
// had since each one last finished 30 of their own.
type Turns { pulled: [Size; 4] = [0; 4], waited: [Size; 4] = [0; 4] }

fn Turns.watch(edit self, race: Race) {
  pullers = [0, 1, 2, 3].filter(id => {
    race.orders[id].tactic is :work and race.riders[id].activity is :leading | :alone
  })

  for id in 1..4 {
    if pullers.has(player) { @waited[id] += 1 }
    if not pullers.has(id) { continue }
    @pulled[id] += 1
    if @pulled[id] % 30 == 0 { @waited[id] = 0 }
  }
}

type Key = take_front | sit_in | effort(RiderId, Effort)
type Pause = Int where 0 <= it <= 40
type OffTheClimbs = Int where -150 <= it < 40

test "t takes the front at once, except from a near rider who offers more and has waited 30 s" (
  grade: OffTheClimbs,
  efforts: [Effort; 4],
  bodies: [Body; 4],
  keys: List<(Key, Pause)>,
) {
  riders = List.filled_by(4, id => bodies[id].under_way(meters: 3 - id, km_an_hour: 32))
  var race = race_of(Stage.even(1_000_000, grade), riders), turns = Turns {}
  for id, effort in efforts {
    race.command(id, :set_effort(effort))
    race.command(id, :work)
  }

  for (key, pause) in keys {
    match key {
      :take_front => race.command(player, :take_front)
      :sit_in => race.command(player, :sit_in)
      :effort(id, effort) => race.command(id, :set_effort(effort))
    }

    for second in 0..pause {
      must_wait = [1, 2, 3].any(id => {
        can_take_over(race, id) and offers_more(race, id) and turns.waited[id] >= 30
      })

      // An easy turn is skipped if anyone offers more.
      has_asked = key is :take_front and second == 0 and race.orders[player].effort is not :easy
      is_near = can_take_over(race, player)
      race.advance()
      turns.watch(race)
      is_leading = race.riders[player].activity is :leading | :alone
      if must_wait { expect not is_leading } else if has_asked and is_near { expect is_leading }
    }
  }
}

type Meters = Int where 0 <= it <= 40
type KmAnHour = Int where 5 <= it <= 70

test "however riders meet, no worker brakes or eases with open road ahead" (
  grade: stage.Grade,
  field: [(Body, Meters, KmAnHour); 4],
  commands: List<(RiderId, Command)>,
) {
  riders = field.map(((body, meters, speed)) => body.under_way(meters, speed))
  var race = race_of(Stage.even(50_000, grade), riders)
  for (id, command) in commands {
    race.command(id, command) catch _ {}
    for _ in 0..3 { advance_watching_workers(edit race) }
  }
}

test "a rider who offers more gets to the front from anywhere in the line" (
  place: RiderId,
  period: Pause,
) {
  var race = twins(50_000, 0, [8, 6, 4, 2, 0])
  for id in 0..5 {
    race.command(id, :set_effort(if id == place + 1 { :limit } else { :steady }))
    race.command(id, :work)
  }

  for second in 0..150 {
    if second % (period + 1) == 0 { race.command(player, :take_front) }
    race.advance()
  }

  expect race.riders[place + 1].ledger.spent_on(:leading).seconds >= 30
}
