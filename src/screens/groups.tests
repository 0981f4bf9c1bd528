// The list of groups, and their gaps.
import ../helpers { ride_to, shown_gap }
import ./screen { Screen }

// Checks the name, the size and the gap of each listed group. A gap may be 5 seconds out.
fn Screen.expect_gaps(edit self, expected: [(Str, Duration)]) {
  text = @text()
  rows = text.lines().map(row => row.words().list()).filter(row => gap_in(row) is not none)
  expect rows.map(row => "{row[1]} {row[2]}") == expected.map(((group, _)) => "{group}")
  for at, (_, gap) in expected {
    expect gap_in(rows[at]) is some(shown) and (shown - gap.seconds()).abs() <= 5
  }
}

fn gap_in(row: [Str]) -> Int? { shown_gap(try row.get(3)) }

test "the gaps hold steady as the winner and then the chasers finish" {
  set_time_limit(120s)
  var screen = Screen.racing_on(1, 3)
  ride_to(edit screen.app, :time(1h + 17m + 46s))
  screen.expect_gaps([("Chase 2", 5s), ("Pack 12", 7s), ("Dropped 5", 1m + 5s)])
  ride_to(edit screen.app, :time(1h + 17m + 57s))
  screen.expect_gaps([("Chase 1", 1s), ("Chase 2", 4s), ("Pack 12", 6s), ("Dropped 5", 1m + 5s)])
  ride_to(edit screen.app, :time(1h + 18m + 2s))
  screen.expect_gaps([("Pack 11", 6s), ("Dropped 1", 8s), ("Dropped 5", 1m + 5s)])
  ride_to(edit screen.app, :time(1h + 18m + 4s))
  screen.expect_gaps([("Chase 1", 8s), ("Chase 5", 1m + 5s)])
  screen.finish()
  expect screen.text().contains("19th of 24, 8.3 s behind Arrieta.")
}

test "the last group on the road has its gap to the winner, and an arrow" {
  set_time_limit(120s)
  var screen = Screen.racing_on(0, 3)
  ride_to(edit screen.app, :time(1h + 28m + 30s))
  screen.expect_gaps([("Chase 3", 1m + 13s), ("Chase 1", 1m + 32s), ("Pack 11", 4m + 50s)])
  ride_to(edit screen.app, :time(1h + 29m))
  screen.expect_gaps([("Pack 11", 4m + 55s)])
  ride_to(edit screen.app, :time(1h + 31m))
  screen.expect_gaps([("Pack 11", 5m + 23s)])
  expect screen.text().contains("↑")
  screen.finish()
  expect screen.text().contains("24th of 24, 6:05 behind Arrieta.")
}
