// Rolling home, as the player sees it. Its rules are tested in app.tests and homeward.tests.
import ../helpers { finish_time, others_in_group, ride_to }
import ../roster { player }
import ../stage { Stage }
import ./screen { Screen, recap_row, standings_rows }

fn Screen.in_a_group_of_seven() -> Screen {
  var screen = Screen.racing_on(1, 38)
  ride_to(edit screen.app, :meters_left(4900))
  expect others_in_group(screen.app.game.race).size == 6 and screen.text().contains("4.8 km to go")
  screen
}

fn Screen.time_lost(self) -> Duration {
  race = @app.game.race
  finish_time(race) - finish_time(race, race.leader())
}

test "h in the dialog rolls home to the recap, whatever the timer is doing" {
  var screen = Screen.in_a_group_of_seven()
  _ = screen.press(each("", " ", "++"))
  expect screen.press("q").contains("y quit  m choose a stage  h roll home  n ride on")
  text = screen.press("h")
  expect text.contains("behind Zielak.") and 45s <= screen.time_lost() <= 1m
  expect text.lines().has(" You rolled home from 4.8 km.")
  expect text.lines()[23] == " r ride day 38 again  enter choose a stage  q quit"
}

test "h does nothing outside the dialog" {
  var screen = Screen.new()
  text = screen.press(each("", "\r", "\r?", "\x1b[A\ro", "\rqh", "\x1b[A\rqh\r"))
  expect screen.press("h") == text
}

test "rolling home ends a turn and an attack" {
  var screen = Screen.in_a_group_of_seven()
  text = screen.press("taqh")
  expect recap_row(text, "Attacking").0 == "0:00"
  expect recap_row(text, "Following attacks").0 == "0:00"

  var quiet = Screen.in_a_group_of_seven()
  expect quiet.press("qh") == text
}

test "rolling home ends a follow" {
  var screen = Screen.racing_on(1, 38)
  while screen.app.game.race.attacker_near(player) is none { screen.app.beat() }
  expect screen.press("f").contains("Going after")
  expect recap_row(screen.press("qh"), "Following attacks").0 == "0:00"
}

test "a lone rider can't roll home, and the race goes on as it would have" {
  var screen = Screen.racing_on(0, 5)
  ride_to(edit screen.app, :meters_left(1000))
  text = screen.press("qh")
  expect text.lines()[22] == " You have no group to roll home with."
    and not text.contains("Abandon")
  screen.finish()
  expect screen.text().contains("16th of 24, 1:35 behind Quintal.")
  expect not screen.text().contains("rolled home")
}

test "there's no group to roll home with once the rest of it has crossed the line" {
  var screen = Screen.racing_on(1, 5)
  ride_to(edit screen.app, :meters_left(20))
  expect screen.app.game.race.finishes.size == 23
  expect screen.press("qh").contains("You have no group to roll home with.")
}

test "the same day is the player's to ride again after rolling home" {
  var screen = Screen.in_a_group_of_seven()
  expect screen.press("qhr").contains("47.9 km to go  0:00")
  screen.wait(1s)
  expect screen.seconds() == 10
  screen.finish()
  expect screen.text().contains("18th of 24, 0:57 behind Zielak.")
  expect not screen.text().contains("rolled home")
}

test "rolling home counts in a tour, and the next stage is ridden as usual" {
  set_time_limit(120s)
  var screen = Screen.touring(5)
  _ = screen.finish_stage()
  ride_to(edit screen.app, :meters_left(4900))
  expect others_in_group(screen.app.game.race).size == 17
  expect screen.press("q").contains("y quit  m end the tour  h roll home  n ride on")
  text = screen.press("h")
  expect text.contains("behind Arrieta.") and 2m <= screen.time_lost() <= 2m + 15s
  expect text.lines()[1] == " Stage 2 of 3  You started 89% fresh."
  expect text.lines().has(" You rolled home from 4.8 km.") and not text.contains("…")
  expect text.lines()[23].contains("enter standings")

  rows = standings_rows(screen.press("\r"))
  expect rows[0].starts_with("1 Arrieta") and rows[15].starts_with("16 You")
  expect screen.press("\r").contains("Stage 3 of 3") and screen.seconds() == 0
  _ = screen.press("5t")
  screen.wait(1s)
  orders = screen.app.game.race.orders[player]
  expect screen.seconds() == 10 and orders.tactic is :work and orders.effort is :hard
  screen.finish()
  expect not screen.text().contains("rolled home")
}

test "the recap gives the distance as the race screen did, from the start to the last meters" {
  var screen = Screen.racing_on(1, 3)
  ride_to(edit screen.app, :meters_left(each(48_000, 1000, 100)))
  header = screen.text().lines()[0].trim_prefix(" Passo della Volpe  ")
  (distance, _) = header.cut_text(" to go")
  expect screen.press("qh").lines().has(" You rolled home from {distance}.")
  screen.draw_at_odd_sizes()
}
