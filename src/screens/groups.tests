// The list of groups, with their gaps and what each is doing, and the close view of the player's.
import ../helpers { ride_to, shown_gap }
import ./screen { Screen }

// Checks the name, the size and the gap of each listed group. A gap may be 5 seconds out.
fn Screen.expect_gaps(edit self, expected: [(Str, Duration)]) {
  text = @text()
  rows = text.lines().map(row => row.words().list()).filter(row => gap_in(row) is not none)
  expect rows.map(row => "{row[1]} {row[2]}") == expected.map(((group, _)) => "{group}")
  for at, (_, gap) in expected {
    expect gap_in(rows[at]) is some(shown) and (shown - gap.seconds()).abs() <= 5
  }
}

fn gap_in(row: [Str]) -> Int? { shown_gap(try row.get(3)) }

test "the gaps hold steady as the winner and then the chasers finish" {
  set_time_limit(120s)
  var screen = Screen.racing_on(1, 3)
  ride_to(edit screen.app, :time(1h + 17m + 46s))
  screen.expect_gaps([("Chase 2", 5s), ("Pack 12", 7s), ("Dropped 5", 1m + 5s)])
  ride_to(edit screen.app, :time(1h + 17m + 57s))
  screen.expect_gaps([("Chase 1", 1s), ("Chase 2", 4s), ("Pack 12", 6s), ("Dropped 5", 1m + 5s)])
  ride_to(edit screen.app, :time(1h + 18m + 2s))
  screen.expect_gaps([("Pack 11", 6s), ("Dropped 1", 8s), ("Dropped 5", 1m + 5s)])
  ride_to(edit screen.app, :time(1h + 18m + 4s))
  screen.expect_gaps([("Chase 1", 8s), ("Chase 5", 1m + 5s)])
  screen.finish()
  expect screen.text().contains("19th of 24, 8.3 s behind Arrieta.")
}

test "the last group on the road has its gap to the winner, and an arrow" {
  set_time_limit(120s)
  var screen = Screen.racing_on(0, 3)
  ride_to(edit screen.app, :time(1h + 28m + 30s))
  screen.expect_gaps([("Chase 3", 1m + 13s), ("Chase 1", 1m + 32s), ("Pack 11", 4m + 50s)])
  ride_to(edit screen.app, :time(1h + 29m))
  screen.expect_gaps([("Pack 11", 4m + 55s)])
  ride_to(edit screen.app, :time(1h + 31m))
  screen.expect_gaps([("Pack 11", 5m + 23s)])
  expect screen.text().contains("↑")
  screen.finish()
  expect screen.text().contains("24th of 24, 6:05 behind Arrieta.")
}

// The words of each row in the list of groups, which has four rows at 80 by 24.
fn group_rows(text: Str) -> List<Text> {
  heading = text.lines().find_where(row => row.contains("On the road")) else panic("it's missing")
  text.lines()[heading + 1..heading + 5].map(row => row.words().list().join(" "))
}

test "the list says when a pack idles, and the news too when a break quarrels" {
  var screen = Screen.racing_on(0, 1)
  expect group_rows(screen.text())[0].starts_with("1 Pack 24 nobody working ")
  text = screen.at(51m)
  expect group_rows(text)[0].starts_with("1 Break 7 quarreling ")
  expect text.contains("The leaders think that it's won, and start to watch each other.")
}

test "the list says when a pack is driving hard" {
  var screen = Screen.racing_on(1, 1)
  expect group_rows(screen.at(39m + 25s))
    .any(row => row.contains(" Pack 9 ") and row.contains(" driving hard "))
}

test "the list has the leaders and the groups nearest the player, and counts the rest" {
  var screen = Screen.racing_on(0, 1)
  text = screen.at(1h + 15m)
  expect group_rows(text).map(row => Text(row.cut(' ').0)) == ["1", "5", "6", "7"]
  expect text.lines().any(row => row.contains("On the road") and row.contains(" 4 more"))
}

test "from 34 rows, the close view draws each rider above their bike" {
  var screen = Screen.racing_on(0, 1)
  _ = screen.at(1h + 15m)
  screen.session.resize((80, 34))
  text = screen.text()
  rows = text.lines().map(row => row.replace("●", "O"))  // so that a column is a byte
  for tag in ["YOU", "VER", "HAL", "OKA", "SAN"] {
    at = rows.find_where(row => row.contains("O{tag}O")) else panic("they're out of sight")
    expect rows[at].find_bytes(tag) is some(column) and rows[at - 1][column..].starts_with("__o")
  }

  expect text.count("●") == 11  // those five bikes, and the legend
  screen.session.resize((80, 33))
  expect screen.text().count("●") == 11 and not screen.text().contains("__o")
}

test "a lone attacker is listed as the leader, and is seen to be in trouble" {
  var screen = Screen.racing_on(0, 1)
  _ = screen.press("6a")
  text = screen.at(5m)
  expect group_rows(text)[0] == "1 Leader 1 alone YOU"
  expect text.contains("On your own") and text.contains("○YOU○")
}
