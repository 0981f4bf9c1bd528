import ./helpers { RiderId, RosterId, lead, run_for, twins }
import ./roster { entrants }

// A race that starts with these riders, just as they are.
pub fn race_of(stage: Stage, riders: [Rider]) -> Race {
  var race = Race.new(stage, riders.map(rider => (rider.entrant, rider.position)))
  race.riders = copy riders
  race
}

// The roster after 20 minutes at 10 m/s, with the first rider this far from the line, or beyond it
// if that's negative. Those in `gaps` are so many seconds behind, and the rest are at `pack_gap`.
pub fn strung_out(
  stage: Stage,
  meters_left: Int,
  gaps: [(Size, Int)],
  pack_gap: Int,
  marked: [Size] = [],
) -> Race {
  (seconds, speed) = (1200, 10 * meter)
  starters = List.filled_by(entrants.size, id => {
    gap = gaps.first_where(each => each.0 == id).map(each => each.1) else pack_gap
    (entrants[id], Size(stage.length() - meters_left * meter - gap * speed))
  })

  var race = Race.new(stage, starters, marked)
  race.seconds = seconds
  for id, (_, position) in starters {
    race.trails[id] = Trail.new(position - seconds * speed)
    for ago in reverse 0..seconds { race.trails[id].pass_second(position - ago * speed) }
    beyond = position - stage.length()
    if beyond >= 0 {
      race.finishes.push(Finish { id, milliseconds: 1000 * seconds - 1000 * beyond / speed })
    }
  }

  race.finishes.sort_by(finish => finish.milliseconds)
  race
}

// A race that's over, in which some of the roster took these milliseconds, and the rest
// `pack_time`.
pub fn finished_in(times: [(Size, Int)], pack_time: Int) -> Race {
  var race = Race.new(Stage.even(0, 0), entrants.map(entrant => (entrant, Size(0))))
  race.finishes = List.filled_by(entrants.size, id => Finish { id, milliseconds: pack_time })
  for (id, milliseconds) in times { race.finishes[id].milliseconds = milliseconds }
  race.finishes.sort_by(finish => finish.milliseconds)
  race
}

test "on the flat a follower pays far less than the leader, and on a steep climb nearly as much" {
  (grade, low, high) = each((0, 60, 70), (90, 96, 99))
  var race = twins(50_000, grade, [2, 0])
  race.command(0, :take_front)
  run_for(edit race, 300)
  expect race.groups.size == 1 and lead(race, 0, 1) == 2
  expect low <= race.riders[1].watts * 100 / race.riders[0].watts <= high
}

test "there has to be an attack to follow, and a kick to make one" {
  var race = twins(50_000, 0, [500, 2, 0, 40])
  race.command(0, :attack)
  expect race.command(1, :cover) fails Refusal.nobody_attacking
  race.command(2, :attack)
  expect race.attacker_near(1) == 2 and race.attacker_near(3) is none
  race.command(1, :eat)
  expect race.command(1, :attack) fails Refusal.no_kick
}

test "an attack can be followed from 80 m behind it to 30 m ahead of it" {
  var race = twins(50_000, 0, [100, 19, 20, 130, 131])
  race.command(0, :attack)
  expect [1, 2, 3, 4].map(id => race.attacker_near(id)) == [none, some(0), some(0), none]
}

test "riders who finish in the same second are placed by who crossed the line first" {
  var race = twins(100, 0, [95, 97])
  race.advance()
  expect race.is_over() and race.finishes.map(finish => finish.id) == [1, 0]
  expect race.finishes[0].milliseconds < race.finishes[1].milliseconds < 1000
}

test "the gap between two groups is the gap that the finish clock then shows" {
  var race = twins(3000, 60, [400, 0])
  while race.distance_left(0) > 20 * meter { race.advance() }
  gap = race.gap(0, 1)
  run_for(edit race, 100)
  at_the_line = (race.finishes[1].milliseconds - race.finishes[0].milliseconds) / 1000
  expect gap > 50 and (gap - at_the_line).abs() <= 1
}

test "whatever the orders, everyone finishes once" (
  grade: stage.Grade,
  commands: List<(RiderId, Command)>,
) {
  var race = twins(400, grade, [6, 4, 2, 0])
  for (id, command) in commands {
    race.command(id, command) catch _ {}
    run_for(edit race, 3)
  }

  run_for(edit race, 500)
  expect race.finishes.map(finish => finish.id).sorted() == [0, 1, 2, 3]
  expect race.finishes.map(finish => finish.milliseconds).is_sorted()
}

// The claims bound what a follower spends, but leave the paceline to choose within that bound.
test "the same riders with other names, talents and ids ride the same race" (
  grade: stage.Grade,
  bodies: [RosterId; 4],
  commands: List<(RiderId, Command)>,
) {
  starters = List.filled_by(4, id => (entrants[bodies[id]], Size(2 * id * meter)))
  renamed = starters.map(
    ((entrant, start)) => (Entrant { ..entrant, name: "Twin", talent: :diesel }, start)
  )

  // A rider who starts on the finish line takes the player's id, and no part in the race.
  course = Stage.even(2000, grade)
  var race = Race.new(course, starters)
  var other = Race.new(course, [(entrants[0], Size(course.length()))] + renamed)
  for (id, command) in commands {
    race.command(id, command) catch _ {}
    other.command(id + 1, command) catch _ {}
    run_for(edit race, 7)
    run_for(edit other, 7)
    for at, rider in race.riders {
      twin = other.riders[at + 1]
      expect rider.position == twin.position and rider.legs == twin.legs
    }
  }
}
