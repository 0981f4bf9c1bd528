// Who leads, who gives way, how the rest follow, and what an attack does to the line.
import ./helpers {
  Body, RiderId, advance_watching_workers, can_take_over, offers_more, run_for, twins,
}
import ./race { Command, Race, race_of }
import ./rider { under_way }
import ./roster { Entrant, entrants, player }
import ./stage { Grade, Stage }

fn line_of_four(grade: Int) -> Race { twins(50_000, grade, [6, 4, 2, 0]) }

test "workers share the turns, and a rider who sits in takes none" {
  var race = line_of_four(0)
  for id in 0..3 { race.command(id, :work) }
  run_for(edit race, 900)
  expect race.groups.size == 1
  expect race.riders.map(rider => rider.ledger.spent_on(:leading).seconds) == [300, 300, 300, 0]
}

test "four who work together beat one who spends more" {
  var four = line_of_four(0), one = twins(50_000, 0, [6])
  for id in 0..4 { four.command(id, :work) }
  one.command(0, :set_effort(:tempo))
  run_for(edit four, 1200)
  run_for(edit one, 1200)
  for rider in four.riders {
    expect rider.position > one.riders[0].position
    expect rider.legs.fatigue < one.riders[0].legs.fatigue
  }
}

test "a group in which nobody works slows down" {
  var race = line_of_four(0)
  run_for(edit race, 120)
  expect race.riders.all(rider => rider.speed < 10_000)
}

test "a turn starts from the back of the line" {
  var race = line_of_four(0)
  race.command(0, :work)
  run_for(edit race, 60)
  race.command(3, :take_front)
  run_for(edit race, 25)
  expect race.groups[0].head() == 3 and race.riders[3].shelter == 0
}

test "a slow worker doesn't hold up a climb" {
  var race = twins(50_000, 80, [2, 0])
  race.command(0, :set_effort(:tempo))
  race.command(0, :take_front)
  race.command(1, :work)
  run_for(edit race, 20)
  for _ in 0..90 {
    race.advance()
    expect race.groups[0].head() == 1
  }
}

// Runs the race, and returns who was on the front in each second.
fn leaders_for(edit race: Race, seconds: Int) -> List<Size> {
  var leaders = List<Size>()
  for _ in 0..seconds {
    race.advance()
    leaders.push(race.riders.find_where(rider => rider.activity is :leading) else panic("nobody"))
  }

  leaders
}

// A break of three, in which the player has just had a turn at effort 3 and the others offer 4.
fn after_first_turn() -> Race {
  var race = twins(50_000, 0, [1, 3, 2])
  for id in [1, 2] { race.command(id, :work) }
  race.command(player, :set_effort(:tempo))
  race.command(player, :take_front)
  expect leaders_for(edit race, 30) == List.filled(30, Size(player))
  race
}

test "after a turn, those who offer more have theirs before the same rider leads again" {
  var race = after_first_turn()
  race.command(player, :take_front)
  expect leaders_for(edit race, 90) == [1, 2, player].flat_map(id => List.filled(30, Size(id)))
}

test "a rider who offers the most can have another turn at once" {
  var race = after_first_turn()
  race.command(player, :set_effort(:flat_out))
  race.command(player, :take_front)
  expect leaders_for(edit race, 20) == List.filled(20, Size(player))
}

test "a blown rider at effort 6 gives way to fresh ones at effort 4" {
  you = entrants[player]
  var race = race_of(Stage.even(50_000, 0), [
    under_way(you, 4, 36, reserve: 0, fuel: 0),
    under_way(you, 2, 36),
    under_way(you, 0, 36),
  ])

  for id in [1, 2] { race.command(id, :work) }
  race.command(player, :set_effort(:flat_out))
  race.command(player, :take_front)
  expect leaders_for(edit race, 30) == List.filled(30, Size(player))
  race.command(player, :take_front)
  expect leaders_for(edit race, 30) == List.filled(30, Size(1))
}

// A tally of the seconds that each rider has worked on the front, and of how many the player has
// had since each one last finished 30 of their own.
type Turns { pulled: [Size; 4] = [0; 4], waited: [Size; 4] = [0; 4] }

fn Turns.watch(edit self, race: Race) {
  pullers = [0, 1, 2, 3].filter(id => {
    race.orders[id].tactic is :work and race.riders[id].activity is :leading | :alone
  })

  for id in 1..4 {
    if pullers.has(player) { @waited[id] += 1 }
    if not pullers.has(id) { continue }
    @pulled[id] += 1
    if @pulled[id] % 30 == 0 { @waited[id] = 0 }
  }
}

type Key = take_front | sit_in | effort(RiderId, Effort)
type Pause = Int where 0 <= it <= 40
type OffTheClimbs = Int where -150 <= it < 40

test "t takes the front at once, except from a near rider who offers more and has waited 30 s" (
  grade: OffTheClimbs,
  efforts: [Effort; 4],
  bodies: [Body; 4],
  keys: List<(Key, Pause)>,
) {
  riders = List.filled_by(4, id => bodies[id].under_way(meters: 3 - id, km_an_hour: 32))
  var race = race_of(Stage.even(1_000_000, grade), riders), turns = Turns {}
  for id, effort in efforts {
    race.command(id, :set_effort(effort))
    race.command(id, :work)
  }

  for (key, pause) in keys {
    match key {
      :take_front => race.command(player, :take_front)
      :sit_in => race.command(player, :sit_in)
      :effort(id, effort) => race.command(id, :set_effort(effort))
    }

    for second in 0..pause {
      must_wait = [1, 2, 3].any(id => {
        can_take_over(race, id) and offers_more(race, id) and turns.waited[id] >= 30
      })

      // An easy turn is skipped if anyone offers more.
      has_asked = key is :take_front and second == 0 and race.orders[player].effort is not :easy
      is_near = can_take_over(race, player)
      race.advance()
      turns.watch(race)
      is_leading = race.riders[player].activity is :leading | :alone
      if must_wait { expect not is_leading } else if has_asked and is_near { expect is_leading }
    }
  }
}

test "a rider who offers more gets to the front from anywhere in the line" (
  place: RiderId,
  period: Pause,
) {
  var race = twins(50_000, 0, [8, 6, 4, 2, 0])
  for id in 0..5 {
    race.command(id, :set_effort(if id == place + 1 { :limit } else { :steady }))
    race.command(id, :work)
  }

  for second in 0..150 {
    if second % (period + 1) == 0 { race.command(player, :take_front) }
    race.advance()
  }

  expect race.riders[place + 1].ledger.spent_on(:leading).seconds >= 30
}

test "a rider lets the wheel go rather than pass their effort, and the next comes around" {
  var race = twins(50_000, 80, [4, 2, 0])
  race.command(0, :take_front)
  race.command(1, :set_effort(:tempo))
  race.command(2, :set_effort(:hard))
  run_for(edit race, 120)
  expect race.groups.map(group => group.members) == [[0, 2], [1]]
}

test "a worker who catches an idle pack on a climb rides on to its front" {
  you = entrants[player]
  pack = [13, 14, 15, 16, 17, 18, 19, 21, 23, 25].map(meters => under_way(you, meters, 12))
  tired = Entrant { ..you, fatigue: 220_000 }
  var race = race_of(Stage.even(5000, 75), [under_way(tired, 0, 20)] + pack)
  race.command(player, :work)
  for _ in 0..20 {
    limit = race.riders[player].legs.threshold()
    advance_watching_workers(edit race)
    expect race.riders[player].watts == limit and 350 <= limit <= 360
  }

  expect race.groups[0].head() == player
}

type Meters = Int where 0 <= it <= 40
type KmAnHour = Int where 5 <= it <= 70

test "however riders meet, no worker brakes or eases with open road ahead" (
  grade: Grade,
  field: [(Body, Meters, KmAnHour); 4],
  commands: List<(RiderId, Command)>,
) {
  riders = field.map(((body, meters, speed)) => body.under_way(meters, speed))
  var race = race_of(Stage.even(50_000, grade), riders)
  for (id, command) in commands {
    race.command(id, command) catch _ {}
    for _ in 0..3 { advance_watching_workers(edit race) }
  }
}

test "an attack opens a gap out of the reserve, and a rider who follows it goes too" {
  var race = line_of_four(0)
  race.command(0, :work)
  run_for(edit race, 60)
  race.command(1, :attack)
  run_for(edit race, 2)
  race.command(2, :cover)
  run_for(edit race, 30)
  expect race.groups.map(group => group.members) == [[1, 2], [0, 3]]
  expect race.riders[1].legs.reserve_percent() < 70
}

test "once an attack is over, the rider is on the front of whoever followed it" {
  (command, effort) = each((Command.sit_in, Effort.easy), (Command.work, Effort.flat_out))
  var race = twins(50_000, 0, [2, 0])
  race.command(0, :set_effort(:flat_out))
  race.command(0, :attack)
  race.command(1, :cover)
  run_for(edit race, 5)
  race.command(0, command)
  ordered = effort.watts(race.riders[0].legs)
  race.advance()
  expect race.riders[1].activity is :covering and race.riders[1].shelter > 0
  expect race.riders[0].watts == ordered
  expect race.riders[0].activity is :leading
}
