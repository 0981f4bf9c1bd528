import ./helpers { arrieta, ishida, quintal }
import ./race { finished_in }
import ./roster { player }

// Quintal has taken 5000.9 and 4600.9 seconds, and the player 5010.0 and then these milliseconds.
pub fn after_two_stages(milliseconds: Int) -> Tour {
  Tour.new()
    .after(finished_in([(quintal, 5_000_900), (player, 5_010_000)], 6_000_000))
    .after(finished_in([(quintal, 4_600_900), (player, milliseconds)], 6_000_000))
}

test "times add up unrounded, and a tie goes to whoever was ahead on the latest stage" {
  (milliseconds, leader, second, gap) = each(
    (4_591_500, player, quintal, 300),
    (4_591_800, player, quintal, 0),
    (4_591_900, quintal, player, 100),
  )

  standings = after_two_stages(milliseconds).standings
  expect standings.times[player] == 5_010_000 + milliseconds
  expect standings.leader() == leader and standings.place(second) == 2
  expect standings.gap(second) == gap
}

test "the first three overall are marked on stages 2 and 3, and nobody before or after" {
  first = Tour.new().after(finished_in([(ishida, 1000), (player, 2000), (arrieta, 3000)], 4000))
  second = first.after(finished_in([(quintal, 1500)], 4000))
  expect Tour.new().marked() == [] and first.marked() == [ishida, player, arrieta]
  expect second.marked() == [ishida, quintal, player] and not second.is_over()

  last = second.after(finished_in([], 4000))
  expect last.is_over() and last.marked() == []
}

// With so few times to choose from, there are many ties.
type Time = Int where 1 <= it <= 4

test "whatever the results, the order is by total time and then by the latest stage" (
  results: [[Time; 24]; 3],
) {
  var tour = Tour.new(), totals = [0; 24]
  for times in results {
    race = finished_in(List.filled_by(24, id => (Size(id), Int(times[id]))), 0)
    tour = tour.after(race)
    for id, time in times { totals[id] += time }
    for at, finish in race.finishes {
      total = totals[finish.id]
      ahead = totals.count(other => other < total)
        + race.finishes[..at].count(other => totals[other.id] == total)
      expect tour.standings.times[finish.id] == total
      expect tour.standings.place(finish.id) == ahead + 1
    }
  }
}
