import ./helpers { twins }

test "the player's companions are the others in their group" {
  expect companions_in(twins(1000, 0, [50, 60, 40, 90, 10])) == [1, 2]
  expect companions_in(twins(1000, 0, [50, 66, 34])).is_empty()
}

// Two companions finish at 100 s and 200 s, and a stranger at 300 s.
fn result_with(milliseconds: Int) -> List<Finish> {
  finishes = [
    Finish { id: 1, milliseconds: 100_000 },
    Finish { id: 2, milliseconds: 200_000 },
    Finish { id: 3, milliseconds: 300_000 },
    Finish { id: player, milliseconds },
  ]
  finishes.sorted_by(finish => finish.milliseconds)
}

fn arrival_at(milliseconds: Int) -> Arrival { arrival(result_with(milliseconds), [1, 2]) }

test arrival_at {
  89_999  => :apart
  90_000  => :near_a_companion
  100_000 => :near_a_companion
  110_001 => :between_companions
  210_000 => :near_a_companion
  210_001 => :apart
  300_000 => :apart
}

fn best_of(seconds: [Int]) -> Size? { best(seconds.map(each => result_with(1000 * each)), [1, 2]) }

test best_of {
  [205, 105, 95, 50]  => 2
  [150, 205, 50]      => 1
  [50, 180, 120, 300] => 2
  [205, 95, 95]       => 1
  [180, 120, 120]     => 1
  [50, 300]           => none
}

test "a careful pace waits only when no companion is there and some are behind" {
  // Rider 1 is with the player, 2 is ahead and 3 is behind.
  race = twins(1000, 0, [50, 52, 100, 0])
  pace = Pace.careful(:hard)
  expect pace.effort(race, [3]) == :easy and pace.effort(race, [2, 3]) == :easy
  expect pace.effort(race, [1, 3]) == :hard and pace.effort(race, [2]) == :hard
  expect Pace.held(:hard).effort(race, [3]) == :hard
}

test "a careful pace spends the reserve without blowing up, where a held one blows" {
  (pace, blows) = each((Pace.careful(:flat_out), false), (Pace.held(:flat_out), true))
  var race = twins(3000, 80, [0]), has_blown = false
  while not race.is_over() {
    race.command(player, :set_effort(pace.effort(race, [])))
    race.advance()
    if race.riders[player].legs.is_blown { has_blown = true }
  }

  expect has_blown == blows and race.riders[player].legs.reserve_percent() <= 25
}
