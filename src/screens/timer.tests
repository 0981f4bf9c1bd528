// The timer: pausing, speeding up and slowing down, none of which changes the race.
import ../helpers { ride_to }
import ../roster { player }
import ../timer
import ./screen { Screen }

test "the race runs on a timer that can be paused, sped up and slowed down" {
  var screen = Screen.racing()
  screen.wait(1s)
  expect screen.seconds() == 10 and screen.press(" ").contains("PAUSED")
  screen.wait(1s)
  expect screen.seconds() == 10 and screen.press(" +").contains("20×")
  screen.wait(1s)
  expect screen.seconds() == 30 and screen.press("--").contains("5×")
}

test "p pauses and = speeds up, as Space and + do" {
  var screen = Screen.racing_on(each(0..3), 1)
  expect screen.press("p").lines()[0].contains("PAUSED 10×")
  expect screen.press("=").lines()[0].contains("PAUSED 20×")
  header = screen.press("p").lines()[0]
  expect header.contains("20×") and not header.contains("PAUSED")
  expect not screen.app.timer.is_paused
}

test "a faster timer shows the same race" {
  var slow = Screen.racing(), fast = Screen.racing()
  _ = slow.press("t")
  _ = fast.press("t++")
  fast.wait(5s)
  while slow.seconds() < fast.seconds() { slow.wait(timer.beat) }
  expect slow.seconds() == 300 and slow.app.game.race.riders == fast.app.game.race.riders
}

test "a faster timer, with pauses, leads to the same commentary and recap" {
  set_time_limit(120s)
  var slow = Screen.racing(), fast = Screen.racing()
  _ = slow.press("ta-")
  ride_to(edit slow.app, :finish)
  _ = fast.press("ta++")
  ride_to(edit fast.app, :time(10m))
  _ = fast.press(" ")
  fast.wait(1s)
  _ = fast.press(" ")
  fast.finish()
  expect slow.app.commentary.lines == fast.app.commentary.lines
  expect slow.app.diary == fast.app.diary and slow.text() == fast.text()
}

test "the timer slows for an attack nearby, for the player's own and for the last 500 m" {
  set_time_limit(120s)
  var screen = Screen.racing(), reasons = Set<Text>()
  while screen.app.phase is :racing {
    if screen.seconds() >= 1h.seconds() and not reasons.has("own") { _ = screen.press("a") }
    race = screen.app.game.race
    reason = if race.distance_left(player) <= 500_000 {
      "finish"
    } else if race.orders[player].tactic is :attack(_) {
      "own"
    } else if race.attacker_near(player) is not none {
      "nearby"
    } else {
      "none"
    }

    reasons.add(reason)
    expect screen.app.timer.rate(screen.app.is_tense()) == if reason == "none" { 10 } else { 3 }
    screen.app.beat()
  }

  expect reasons.size == 4
}
