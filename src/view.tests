import ./helpers { finish_time, others_in_group, ride_to }
import ./roster { entrants }
import ./screens/screen { Screen, recap_row, standings_rows }

// The latest news in 80 columns. It's here because only this file can draw the news by itself.
pub fn drawn_news(commentary: Commentary) -> Text {
  var session = ui.Session.new((80, 1))
  frame = session.render((edit provider) => with ui.View = edit provider { news(commentary, 1) })
  frame.text().trim()
}

test "each gauge shows its own part of the legs" {
  var screen = Screen.racing()
  _ = screen.press("t")
  ride_to(edit screen.app, :time(5m))
  _ = screen.press("a")
  ride_to(edit screen.app, :time(5m + 15s))
  legs = screen.app.game.race.riders[player].legs
  percents = [legs.reserve_percent(), legs.freshness_percent(), legs.fuel / 10_000]
  expect Set.of(percents).size == 3

  text = screen.text()
  row = text.lines().first_where(row => row.starts_with(" Reserve")) else panic("it's missing")
  expect row.words()
      .filter(word => word is "Reserve" | "Freshness" | "Fuel" or word.ends_with("%"))
      .join(" ")
    == "Reserve {percents[0]}% Freshness {percents[1]}% Fuel {percents[2]}%"
}

test "riding a day again gives the same race" {
  var screen = Screen.racing_on(2, 9)
  ride_to(edit screen.app, :time(10m))
  first = copy screen.app.game.race.riders
  screen.app.ride_again()
  ride_to(edit screen.app, :time(10m))
  expect screen.app.stage == 2 and screen.app.game.race.riders == first
}

test "the day after the last one is still a day that --seed accepts" {
  var screen = Screen.racing_on(0, 4_294_967_295)
  _ = screen.press("qm")
  expect 0 <= screen.app.seed < 4_294_967_295
}

test "each key gives its command" {
  var screen = Screen.racing()
  for at, title in ["easy", "steady", "tempo", "limit", "hard", "flat out"] {
    expect screen.press("{at + 1}").contains("123456 {title}")
  }

  _ = screen.press("t")
  expect screen.app.game.race.orders[player].tactic is :work
  _ = screen.press("a")
  expect screen.app.game.race.orders[player].tactic is :attack(_)
  _ = screen.press("s")
  expect screen.app.game.race.orders[player].tactic is :sit_in
  expect screen.text().count("◆") == 3 and screen.press("e").count("◆") == 2
}

test "a refused command says why for a few seconds" {
  var screen = Screen.racing()
  expect screen.press("f").contains("no attack to follow")
  expect screen.press("ee").contains("hasn't gone down")
  screen.wait(refusal_time)
  expect not screen.text().contains("hasn't gone down")
}

test "the arrows choose a stage, and Enter starts it" {
  var screen = Screen.new()
  expect screen.text().contains("► Pic du Corbeau")
  expect screen.press("\x1b[A").contains("► The tour")
  expect screen.press("\x1b[A").contains("► Los Tres Dientes")
  expect screen.press("\x1b[B\x1b[B\x1b[B").contains("► Passo della Volpe")
  expect screen.press("\r").contains("Passo della Volpe  47.9 km to go")
}

test "the race waits for the help, and for the question before quitting" {
  (open, title, close) = each(("?", "The race is waiting", "?"), ("q", "Abandon the race?", "n"))
  var screen = Screen.racing()
  expect screen.press(open).contains(title)
  screen.wait(1s)
  expect screen.seconds() == 0 and not screen.press(close).contains(title)
  screen.wait(1s)
  expect screen.seconds() == 10 and not screen.session.has_quit()
}

test "abandoning leads to the menu, or out" {
  var screen = Screen.racing()
  expect screen.press("qm").contains("choose a stage") and screen.app.phase is :choosing
  _ = screen.press("\rqy")
  expect screen.session.has_quit()
}

test "the race fits in 80 by 24" {
  var screen = Screen.racing()
  _ = screen.press("++")
  screen.wait(10s)
  text = screen.text()
  for part in [
    "0.0%  top in", "▼", "Break", "Pack", "Clear at the front", "YOU", "Reserve", "Sitting in",
    "q quit",
  ] {
    expect text.contains(part)
  }
}

type Columns = Int where 0 <= it <= 250
type Rows = Int where 0 <= it <= 70
type Choices = List<u8> where it.size <= 40

test "any keys can be pressed, on a screen of any size" (
  columns: Columns,
  rows: Rows,
  choices: Choices,
) {
  var screen = Screen.new((columns, rows))
  _ = screen.press(each("\r", "\x1b[A\r"))  // a single stage, and the tour
  for choice in choices {
    events = screen.session.active_events()
    screen.session.send_event(events[choice % events.size])
    screen.wait(timer.beat)
    if screen.session.has_quit() { break }
  }

  expect screen.text().lines().size <= rows
}

test "the standings follow a tour's recap, and Enter starts the next stage" {
  set_time_limit(120s)
  var screen = Screen.touring(5)
  text = screen.finish_stage()
  rows = standings_rows(text)
  expect rows[..3] == [
    "1 Quintal* climber 1:27:24 87%",
    "2 Arrieta* climber +0:10 87%",
    "3 Ishida* raider +0:15 80%",
  ]
  expect rows[15] == "16 You raider +1:35 89%" and rows.count(row => row.contains("*")) == 3
  expect rows.all(row => row.ends_with("%")) and not text.contains("…")
  for entrant in entrants {
    expect rows.any(row => row.replace("*", "").contains(" {entrant.name} {entrant.talent.name} "))
  }

  expect screen.app.phase is :racing and screen.app.seed == 6
  expect screen.text().contains("Passo della Volpe  47.9 km to go")
}

test "a tour goes on past the last day, and ends at the menu on the day after its own last" {
  set_time_limit(120s)
  var screen = Screen.touring(4_294_967_295)
  for stage, day in [4_294_967_295, 0, 1] {
    expect screen.app.stage == stage and screen.app.seed == day
    expect screen.finish_stage().contains("Final standings") == (stage == 2)
  }

  expect screen.text().contains("► The tour") and screen.app.seed == 2
  expect screen.press("\r").contains("Pic du Corbeau  47.9 km to go")
  expect screen.app.game.race.riders == App.new(0, 2).game.race.riders
}

test "q quits from the standings, and from the final ones" {
  set_time_limit(120s)
  var screen = Screen.touring(5)
  for _ in 0..each(0, 2) { _ = screen.finish_stage() }
  screen.finish()
  expect screen.press("\r").contains("q quit") and screen.app.phase is :after_stage
  _ = screen.press("q")
  expect screen.session.has_quit()
}

test "leaving for the menu ends the tour, and the next race is an ordinary one" {
  set_time_limit(120s)
  var screen = Screen.touring(36)
  _ = screen.finish_stage()
  expect screen.press("q").contains("m end the tour")
  expect screen.press("m\x1b[A\x1b[A\r").contains("Passo della Volpe  47.9 km to go")
  race = screen.app.game.race
  expect race.riders.all(rider => rider.legs.fatigue == 0) and race.marked.is_empty()
  screen.finish()
  expect screen.app.seed == 38 and screen.text().contains("18th of 24, 0:57 behind Zielak.")
}

test "riding a tour's stage again starts from the same morning, and replaces the result" {
  set_time_limit(120s)
  var screen = Screen.touring(5)
  screen.finish()
  first_stage = screen.app.game.race
  _ = screen.press("\r\r")
  start = screen.app.game.race
  screen.finish()
  first_try = screen.app.tour_after_stage()

  _ = screen.press("r")
  expect screen.app.game.race.riders == start.riders and screen.app.game.race.marked == start.marked
  keys = each("", "5t")
  _ = screen.press(keys)
  screen.finish()
  second_ride = screen.app.game.race
  _ = screen.press("\r\r")
  tour = screen.app.tour else panic("the tour goes on")
  expect (tour == first_try) == keys.is_empty()

  finishes = first_stage.finishes + second_ride.finishes
  for id, rider in screen.app.game.race.riders {
    own = finishes.filter(finish => finish.id == id)
    expect tour.standings.times[id] == own.sum(finish => finish.milliseconds)
    expect rider.legs.fatigue == min(second_ride.riders[id].legs.fatigue, 1_000_000) / 3
  }
}

test "the race screen and the recap say which stage of a tour it is, and what has carried over" {
  set_time_limit(120s)
  var screen = Screen.touring(5)
  expect screen.text().contains("Stage 1 of 3") and not screen.text().contains("If it ended now")
  screen.finish()
  expect screen.text().lines()[1] == " Stage 1 of 3"
  expect screen.press("\r\r").contains(" Stage 2 of 3  If it ended now: 16th, 1:35 behind Quintal")

  brought = screen.app.game.race.riders[player].legs.fatigue
  screen.finish()
  (text, legs) = (screen.text(), screen.app.game.race.riders[player].legs)
  expect text.lines()[1] == " Stage 2 of 3  You started 89% fresh."
  expect recap_row(text, "The whole day").2 == (legs.fatigue - brought) / 1000
  expect text.lines()[23].contains("enter standings") and not text.contains("…")
  expect screen.press("\r\r").contains(" Stage 3 of 3  If it ended now: ")
}

test "o shows the morning's standings while the race waits" {
  set_time_limit(120s)
  var screen = Screen.touring(5)
  expect standings_rows(screen.press("o"))[..2] == ["You raider 100%", "Quintal climber 100%"]
  _ = screen.press("o")
  morning = standings_rows(screen.finish_stage())
  ride_to(edit screen.app, :time(20m))
  for close in ["o", "q", " ", "\r"] {
    seconds = screen.seconds()
    expect standings_rows(screen.press("o")) == morning
    screen.wait(1s)
    expect screen.press(close).contains("If it ended now") and screen.seconds() == seconds
    screen.wait(1s)
    expect screen.seconds() > seconds and not screen.session.has_quit()
  }
}

test "a single stage has nothing of the tour, and o does nothing in it" {
  var screen = Screen.racing_on(1, 6)
  text = screen.text()
  expect screen.press("o") == text and screen.app.phase is :racing
  expect not ["*", "If it ended now", "Stage", "standings"].any(part => text.contains(part))
}

test "the help explains o and *, and fits in the menu and in the race" {
  var screen = Screen.new()
  text = screen.press(each("\x1b[A", "\x1b[A\r?"))
  expect text.contains(" o     In a tour, show or close that morning's standings.")
  expect text.contains(" *     Marks a tour's first three. A pack chases them at half the gap.")
  expect text.contains("Your freshness never does.") and text.lines()[23].contains("q quit")
}

test "every screen of a tour can be drawn at any size" {
  set_time_limit(120s)
  var screen = Screen.touring(1)
  for _ in 0..3 {
    screen.draw_at_odd_sizes()
    screen.finish()
    for part in ["The whole day", "Wouters"] {
      screen.draw_at_odd_sizes()
      expect screen.text().contains(part)
      _ = screen.press("\r")
    }
  }
}

fn Screen.time_lost(self) -> Duration {
  race = @app.game.race
  finish_time(race) - finish_time(race, race.leader())
}

fn Screen.in_a_group_of_seven() -> Screen {
  var screen = Screen.racing_on(1, 38)
  ride_to(edit screen.app, :meters_left(4900))
  expect others_in_group(screen.app.game.race).size == 6 and screen.text().contains("4.8 km to go")
  screen
}

test "h in the dialog rolls home to the recap, whatever the timer is doing" {
  var screen = Screen.in_a_group_of_seven()
  _ = screen.press(each("", " ", "++"))
  expect screen.press("q").contains("y quit  m choose a stage  h roll home  n ride on")
  text = screen.press("h")
  expect text.contains("behind Zielak.") and 45s <= screen.time_lost() <= 1m
  expect text.lines().has(" You rolled home from 4.8 km.")
  expect text.lines()[23] == " r ride day 38 again  enter choose a stage  q quit"
}

test "rolling home ends a turn and an attack" {
  var screen = Screen.in_a_group_of_seven()
  text = screen.press("taqh")
  expect recap_row(text, "Attacking").0 == "0:00"
  expect recap_row(text, "Following attacks").0 == "0:00"

  var quiet = Screen.in_a_group_of_seven()
  expect quiet.press("qh") == text
}

test "rolling home ends a follow" {
  var screen = Screen.racing_on(1, 38)
  while screen.app.game.race.attacker_near(player) is none { screen.app.beat() }
  expect screen.press("f").contains("Going after")
  expect recap_row(screen.press("qh"), "Following attacks").0 == "0:00"
}

test "a lone rider can't roll home, and the race goes on as it would have" {
  var screen = Screen.racing_on(0, 5)
  ride_to(edit screen.app, :meters_left(1000))
  text = screen.press("qh")
  expect text.lines()[22] == " You have no group to roll home with."
    and not text.contains("Abandon")
  screen.finish()
  expect screen.text().contains("16th of 24, 1:35 behind Quintal.")
  expect not screen.text().contains("rolled home")
}

test "the same day is the player's to ride again after rolling home" {
  var screen = Screen.in_a_group_of_seven()
  expect screen.press("qhr").contains("47.9 km to go  0:00")
  screen.wait(1s)
  expect screen.seconds() == 10
  screen.finish()
  expect screen.text().contains("18th of 24, 0:57 behind Zielak.")
  expect not screen.text().contains("rolled home")
}

test "rolling home counts in a tour, and the next stage is ridden as usual" {
  set_time_limit(120s)
  var screen = Screen.touring(5)
  _ = screen.finish_stage()
  ride_to(edit screen.app, :meters_left(4900))
  expect others_in_group(screen.app.game.race).size == 17
  expect screen.press("q").contains("y quit  m end the tour  h roll home  n ride on")
  text = screen.press("h")
  expect text.contains("behind Arrieta.") and 2m <= screen.time_lost() <= 2m + 15s
  expect text.lines()[1] == " Stage 2 of 3  You started 89% fresh."
  expect text.lines().has(" You rolled home from 4.8 km.") and not text.contains("…")
  expect text.lines()[23].contains("enter standings")

  rows = standings_rows(screen.press("\r"))
  expect rows[0].starts_with("1 Arrieta") and rows[15].starts_with("16 You")
  expect screen.press("\r").contains("Stage 3 of 3") and screen.seconds() == 0
  _ = screen.press("5t")
  screen.wait(1s)
  orders = screen.app.game.race.orders[player]
  expect screen.seconds() == 10 and orders.tactic is :work and orders.effort is :hard
  screen.finish()
  expect not screen.text().contains("rolled home")
}

test "the recap gives the distance as the race screen did, from the start to the last meters" {
  var screen = Screen.racing_on(1, 3)
  ride_to(edit screen.app, :meters_left(each(48_000, 1000, 100)))
  header = screen.text().lines()[0].trim_prefix(" Passo della Volpe  ")
  (distance, _) = header.cut_text(" to go")
  expect screen.press("qh").lines().has(" You rolled home from {distance}.")
  screen.draw_at_odd_sizes()
}

test "h does nothing outside the dialog" {
  var screen = Screen.new()
  text = screen.press(each("", "\r", "\r?", "\x1b[A\ro", "\rqh", "\x1b[A\rqh\r"))
  expect screen.press("h") == text
}

test "Esc closes the dialog" {
  var screen = Screen.racing()
  text = screen.text()
  _ = screen.press("q")
  expect screen.press("\x1b") == text
}

test "there's no group to roll home with once the rest of it has crossed the line" {
  var screen = Screen.racing_on(1, 5)
  ride_to(edit screen.app, :meters_left(20))
  expect screen.app.game.race.finishes.size == 23
  expect screen.press("qh").contains("You have no group to roll home with.")
}
