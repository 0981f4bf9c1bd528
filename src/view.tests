// The menu, the keys, the dialogs and the race screen's layout. Other subjects are in screens/.
import ./helpers { ride_to }
import ./screens/screen { Screen }

// The latest news in 80 columns. It's here because only this file can draw the news by itself.
pub fn drawn_news(commentary: Commentary) -> Text {
  var session = ui.Session.new((80, 1))
  frame = session.render((edit provider) => with ui.View = edit provider { news(commentary, 1) })
  frame.text().trim()
}

test "the arrows choose a stage, and Enter starts it" {
  var screen = Screen.new()
  expect screen.text().contains("► Pic du Corbeau")
  expect screen.press("\x1b[A").contains("► The tour")
  expect screen.press("\x1b[A").contains("► Los Tres Dientes")
  expect screen.press("\x1b[B\x1b[B\x1b[B").contains("► Passo della Volpe")
  expect screen.press("\r").contains("Passo della Volpe  47.9 km to go")
}

test "each key gives its command" {
  var screen = Screen.racing()
  for at, title in ["easy", "steady", "tempo", "limit", "hard", "flat out"] {
    expect screen.press("{at + 1}").contains("123456 {title}")
  }

  _ = screen.press("t")
  expect screen.app.game.race.orders[player].tactic is :work
  _ = screen.press("a")
  expect screen.app.game.race.orders[player].tactic is :attack(_)
  _ = screen.press("s")
  expect screen.app.game.race.orders[player].tactic is :sit_in
  expect screen.text().count("◆") == 3 and screen.press("e").count("◆") == 2
}

test "a refused command says why for a few seconds" {
  var screen = Screen.racing()
  expect screen.press("f").contains("no attack to follow")
  expect screen.press("ee").contains("hasn't gone down")
  screen.wait(refusal_time)
  expect not screen.text().contains("hasn't gone down")
}

test "each gauge shows its own part of the legs" {
  var screen = Screen.racing()
  _ = screen.press("t")
  ride_to(edit screen.app, :time(5m))
  _ = screen.press("a")
  ride_to(edit screen.app, :time(5m + 15s))
  legs = screen.app.game.race.riders[player].legs
  percents = [legs.reserve_percent(), legs.freshness_percent(), legs.fuel / 10_000]
  expect Set.of(percents).size == 3

  text = screen.text()
  row = text.lines().first_where(row => row.starts_with(" Reserve")) else panic("it's missing")
  expect row.words()
      .filter(word => word is "Reserve" | "Freshness" | "Fuel" or word.ends_with("%"))
      .join(" ")
    == "Reserve {percents[0]}% Freshness {percents[1]}% Fuel {percents[2]}%"
}

test "the race fits in 80 by 24" {
  var screen = Screen.racing()
  _ = screen.press("++")
  screen.wait(10s)
  text = screen.text()
  for part in [
    "0.0%  top in", "▼", "Break", "Pack", "Clear at the front", "YOU", "Reserve", "Sitting in",
    "q quit",
  ] {
    expect text.contains(part)
  }
}

test "the help explains o and *, and fits in the menu and in the race" {
  var screen = Screen.new()
  text = screen.press(each("\x1b[A", "\x1b[A\r?"))
  expect text.contains(" o     In a tour, show or close that morning's standings.")
  expect text.contains(" *     Marks a tour's first three. A pack chases them at half the gap.")
  expect text.contains("Your freshness never does.") and text.lines()[23].contains("q quit")
}

test "the race waits for the help, and for the question before quitting" {
  (open, title, close) = each(("?", "The race is waiting", "?"), ("q", "Abandon the race?", "n"))
  var screen = Screen.racing()
  expect screen.press(open).contains(title)
  screen.wait(1s)
  expect screen.seconds() == 0 and not screen.press(close).contains(title)
  screen.wait(1s)
  expect screen.seconds() == 10 and not screen.session.has_quit()
}

test "Esc closes the dialog" {
  var screen = Screen.racing()
  text = screen.text()
  _ = screen.press("q")
  expect screen.press("\x1b") == text
}

test "abandoning leads to the menu, or out" {
  var screen = Screen.racing()
  expect screen.press("qm").contains("choose a stage") and screen.app.phase is :choosing
  _ = screen.press("\rqy")
  expect screen.session.has_quit()
}

test "riding a day again gives the same race" {
  var screen = Screen.racing_on(2, 9)
  ride_to(edit screen.app, :time(10m))
  first = copy screen.app.game.race.riders
  screen.app.ride_again()
  ride_to(edit screen.app, :time(10m))
  expect screen.app.stage == 2 and screen.app.game.race.riders == first
}

test "the day after the last one is still a day that --seed accepts" {
  var screen = Screen.racing_on(0, 4_294_967_295)
  _ = screen.press("qm")
  expect 0 <= screen.app.seed < 4_294_967_295
}

type Columns = Int where 0 <= it <= 250
type Rows = Int where 0 <= it <= 70
type Choices = List<u8> where it.size <= 40

test "any keys can be pressed, on a screen of any size" (
  columns: Columns,
  rows: Rows,
  choices: Choices,
) {
  var screen = Screen.new((columns, rows))
  _ = screen.press(each("\r", "\x1b[A\r"))  // a single stage, and the tour
  for choice in choices {
    events = screen.session.active_events()
    screen.session.send_event(events[choice % events.size])
    screen.wait(timer.beat)
    if screen.session.has_quit() { break }
  }

  expect screen.text().lines().size <= rows
}
