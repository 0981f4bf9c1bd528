import ./helpers { twins }
import ./stage { kilometer }

test "the diary shows where on the road the effort was made" {
  var race = twins(4000, 0, [0]), diary = Diary.new()
  race.command(player, :set_effort(:easy))
  while not race.is_over() {
    if race.distance_left(player) < 2 * kilometer { race.command(player, :set_effort(:flat_out)) }
    race.advance()
    diary.record(race)
  }

  (first, second) = (diary.between(0, 2 * kilometer), diary.between(2 * kilometer, 5 * kilometer))
  expect first.seconds + second.seconds == race.seconds
  expect first.effort / first.seconds == 54 and first.lowest_reserve == 100
  expect second.effort / second.seconds > 130 and second.lowest_reserve < 10
  expect second.freshness < first.freshness and first.saving == 0
}

test "the diary shows what shelter saved, which is a lot on the flat and little on a climb" {
  (grade, low, high) = each((0, 28, 35), (90, 1, 4))
  var race = twins(50_000, grade, [0, 2]), diary = Diary.new()
  race.command(1, :take_front)
  for _ in 0..300 {
    race.advance()
    diary.record(race)
  }

  day = diary.between(0, 50 * kilometer)
  expect low <= day.saving / day.seconds <= high
}

test "the last kilometer starts with exactly 1 km to go" {
  (meters, kept) = each((1001, none), (1000, some(100)))
  var diary = Diary.new()
  diary.record(twins(meters, 0, [0]))
  expect diary.reserve_kept == kept
}

test "rounding loses nothing from the columns" {
  var ledger = Ledger.new()
  for activity in Activity.all { ledger.record_second(activity, 600, 1400, 0) }
  expect rows(ledger).map(row => (row.kilojoules, row.fatigue))
    == [(0, 1), (1, 1), (0, 2), (1, 1), (1, 2)]
}
