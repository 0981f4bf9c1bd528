// A Session runs the view with no terminal.

type Screen { app: App, session: ui.Session }

fn Screen.racing(size: (Int, Int) = (80, 24)) -> Screen {
  var screen = Screen { app: App.new(0, 1), session: ui.Session.new(size) }
  _ = screen.text()
  screen
}

fn Screen.text(edit self) -> Text {
  var app = @app
  frame = @session.render((edit provider) => with ui.View = edit provider { show(edit app) })
  @app = app
  frame.text()
}

// Returns the screen after the keys.
fn Screen.press(edit self, keys: Str) -> Text {
  @session.send_keys(keys)
  @text()
}

fn Screen.wait(edit self, time: Duration) {
  for _ in 0..time.ms() / timer.beat.ms() {
    @session.advance(timer.beat)
    _ = @text()
  }
}

fn Screen.seconds(self) -> Int { @app.game.race.seconds }

test "the race runs on a timer that can be paused, sped up and slowed down" {
  var screen = Screen.racing()
  screen.wait(1s)
  expect screen.seconds() == 10 and screen.press(" ").contains("PAUSED")
  screen.wait(1s)
  expect screen.seconds() == 10 and screen.press(" +").contains("20×")
  screen.wait(1s)
  expect screen.seconds() == 30 and screen.press("--").contains("5×")
}

test "a faster timer shows the same race" {
  var slow = Screen.racing(), fast = Screen.racing()
  _ = slow.press("t")
  _ = fast.press("t++")
  fast.wait(5s)
  while slow.seconds() < fast.seconds() { slow.wait(timer.beat) }
  expect slow.seconds() == 300 and slow.app.game.race.riders == fast.app.game.race.riders
}

test "each key gives its command" {
  var screen = Screen.racing()
  for at, title in ["easy", "steady", "tempo", "limit", "hard", "flat out"] {
    expect screen.press("{at + 1}").contains("123456 {title}")
  }

  _ = screen.press("t")
  expect screen.app.game.race.orders[player].tactic is :work
  _ = screen.press("a")
  expect screen.app.game.race.orders[player].tactic is :attack(_)
  _ = screen.press("s")
  expect screen.app.game.race.orders[player].tactic is :sit_in
  expect screen.text().count("●") == 3 and screen.press("e").count("●") == 2
}

test "a refused command says why for a few seconds" {
  var screen = Screen.racing()
  expect screen.press("f").contains("no attack to follow")
  expect screen.press("ee").contains("hasn't gone down")
  screen.wait(refusal_time)
  expect not screen.text().contains("hasn't gone down")
}
