// The line below the gauges, which has the coach's advice or the reason for a refusal.
import ./screen { Screen }

fn status(text: Str) -> Text { text.lines()[22].trim() }

test "eating takes the kick away, and there's no fourth gel" {
  var screen = Screen.racing_on(0, 1)
  expect status(screen.press("e")) == "Eating, for another 20 s."
  expect status(screen.press("a")) == "You have no kick just now."
  for time in [7m, 14m] {
    expect status(screen.at(time, "e")) == "Eating, for another 20 s."
  }

  expect status(screen.at(21m, "e")) == "Your pockets are empty."
}

test "a break tires of soft turns, and the coach says how hard they have to be" {
  var screen = Screen.racing_on(0, 1)
  _ = screen.at(4m + 17s, "f")
  _ = screen.at(5m, "2t")
  text = screen.at(10m + 27s)
  expect text.contains("10:27  Arms are waving. They've had enough of towing you.")
  expect status(text) == "They don't count a turn as soft as that. Make it tempo (3) or more."
}

test "the coach tells a player who is left on the front to work, and counts down to the line" {
  var screen = Screen.racing_on(1, 1)
  expect status(screen.at(39m + 25s)) == "On the front and not working. t to lift the pace."
  expect status(screen.at(1h + 18m + 45s))
    == "The line is 44 s away at this speed. a to sprint, for 15 s at a time."
}
