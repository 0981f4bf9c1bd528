// The tour: its standings, what carries over between its stages, and how it ends.
import ../app { App }
import ../helpers { ride_to }
import ../roster { entrants, player }
import ../stage { Stage }
import ./screen { Screen, recap_row, standings_rows }

test "the standings follow a tour's recap, and Enter starts the next stage" {
  set_time_limit(120s)
  var screen = Screen.touring(5)
  text = screen.finish_stage()
  rows = standings_rows(text)
  expect rows[..3] == [
    "1 Quintal* climber 1:27:24 87%",
    "2 Arrieta* climber +0:10 87%",
    "3 Ishida* raider +0:15 80%",
  ]
  expect rows[15] == "16 You raider +1:35 89%" and rows.count(row => row.contains("*")) == 3
  expect rows.all(row => row.ends_with("%")) and not text.contains("…")
  for entrant in entrants {
    expect rows.any(row => row.replace("*", "").contains(" {entrant.name} {entrant.talent.name} "))
  }

  expect screen.app.phase is :racing and screen.app.seed == 6
  expect screen.text().contains("Passo della Volpe  47.9 km to go")
}

test "o shows the morning's standings while the race waits" {
  set_time_limit(120s)
  var screen = Screen.touring(5)
  expect standings_rows(screen.press("o"))[..2] == ["You raider 100%", "Quintal climber 100%"]
  _ = screen.press("o")
  morning = standings_rows(screen.finish_stage())
  ride_to(edit screen.app, :time(20m))
  for close in ["o", "q", " ", "\r"] {
    seconds = screen.seconds()
    expect standings_rows(screen.press("o")) == morning
    screen.wait(1s)
    expect screen.press(close).contains("If it ended now") and screen.seconds() == seconds
    screen.wait(1s)
    expect screen.seconds() > seconds and not screen.session.has_quit()
  }
}

test "the race screen and the recap say which stage of a tour it is, and what has carried over" {
  set_time_limit(120s)
  var screen = Screen.touring(5)
  expect screen.text().contains("Stage 1 of 3") and not screen.text().contains("If it ended now")
  screen.finish()
  expect screen.text().lines()[1] == " Stage 1 of 3"
  expect screen.press("\r\r").contains(" Stage 2 of 3  If it ended now: 16th, 1:35 behind Quintal")

  brought = screen.app.game.race.riders[player].legs.fatigue
  screen.finish()
  (text, legs) = (screen.text(), screen.app.game.race.riders[player].legs)
  expect text.lines()[1] == " Stage 2 of 3  You started 89% fresh."
  expect recap_row(text, "The whole day").2 == (legs.fatigue - brought) / 1000
  expect text.lines()[23].contains("enter standings") and not text.contains("…")
  expect screen.press("\r\r").contains(" Stage 3 of 3  If it ended now: ")
}

test "riding a tour's stage again starts from the same morning, and replaces the result" {
  set_time_limit(120s)
  var screen = Screen.touring(5)
  screen.finish()
  first_stage = screen.app.game.race
  _ = screen.press("\r\r")
  start = screen.app.game.race
  screen.finish()
  first_try = screen.app.tour_after_stage()

  _ = screen.press("r")
  expect screen.app.game.race.riders == start.riders and screen.app.game.race.marked == start.marked
  keys = each("", "5t")
  _ = screen.press(keys)
  screen.finish()
  second_ride = screen.app.game.race
  _ = screen.press("\r\r")
  tour = screen.app.tour else panic("the tour goes on")
  expect (tour == first_try) == keys.is_empty()

  finishes = first_stage.finishes + second_ride.finishes
  for id, rider in screen.app.game.race.riders {
    own = finishes.filter(finish => finish.id == id)
    expect tour.standings.times[id] == own.sum(finish => finish.milliseconds)
    expect rider.legs.fatigue == min(second_ride.riders[id].legs.fatigue, 1_000_000) / 3
  }
}

test "a tour goes on past the last day, and ends at the menu on the day after its own last" {
  set_time_limit(120s)
  var screen = Screen.touring(4_294_967_295)
  for stage, day in [4_294_967_295, 0, 1] {
    expect screen.app.stage == stage and screen.app.seed == day
    expect screen.finish_stage().contains("Final standings") == (stage == 2)
  }

  expect screen.text().contains("► The tour") and screen.app.seed == 2
  expect screen.press("\r").contains("Pic du Corbeau  47.9 km to go")
  expect screen.app.game.race.riders == App.new(0, 2).game.race.riders
}

test "leaving for the menu ends the tour, and the next race is an ordinary one" {
  set_time_limit(120s)
  var screen = Screen.touring(36)
  _ = screen.finish_stage()
  expect screen.press("q").contains("m end the tour")
  expect screen.press("m\x1b[A\x1b[A\r").contains("Passo della Volpe  47.9 km to go")
  race = screen.app.game.race
  expect race.riders.all(rider => rider.legs.fatigue == 0) and race.marked.is_empty()
  screen.finish()
  expect screen.app.seed == 38 and screen.text().contains("18th of 24, 0:57 behind Zielak.")
}

test "q quits from the standings, and from the final ones" {
  set_time_limit(120s)
  var screen = Screen.touring(5)
  for _ in 0..each(0, 2) { _ = screen.finish_stage() }
  screen.finish()
  expect screen.press("\r").contains("q quit") and screen.app.phase is :after_stage
  _ = screen.press("q")
  expect screen.session.has_quit()
}

test "a single stage has nothing of the tour, and o does nothing in it" {
  var screen = Screen.racing_on(1, 6)
  text = screen.text()
  expect screen.press("o") == text and screen.app.phase is :racing
  expect not ["*", "If it ended now", "Stage", "standings"].any(part => text.contains(part))
}

test "every screen of a tour can be drawn at any size" {
  set_time_limit(120s)
  var screen = Screen.touring(1)
  for _ in 0..3 {
    screen.draw_at_odd_sizes()
    screen.finish()
    for part in ["The whole day", "Wouters"] {
      screen.draw_at_odd_sizes()
      expect screen.text().contains(part)
      _ = screen.press("\r")
    }
  }
}
