// The recap that follows a stage.
import ../app { Day, Phase }
import ../helpers { ride_to }
import ../ledger { Activity, Spending }
import ../roster { player }
import ../stage { kilometer }
import ../words
import ./screen { Screen, recap_row }

test "the finish leads to a recap of the player's whole day" {
  set_time_limit(120s)
  var screen = Screen.racing()
  _ = screen.press("t")
  screen.finish()
  (text, race) = (screen.text(), screen.app.game.race)
  place = screen.app.game.place() else panic("the player has finished")
  expect race.finishes.size == 24 and text.contains("{words.ordinal(place)} of 24")
  expect race.riders[player].ledger.seconds()
    == race.finishes[place - 1].milliseconds.ceil_div(1000)
  for part in [
    "Effort",
    "Freshness",
    "On the front",
    "The whole day",
    "{place} You",
    "3 gels",
    "day 1",
  ] {
    expect text.contains(part)
  }

  (key, phase, seed) = each(("r", Phase.racing, 1), ("\r", Phase.choosing, 2))
  _ = screen.press(key)
  expect screen.app.phase == phase and screen.app.seed == seed and screen.seconds() == 0
}

test "the recap compares the player's day with the winner's" {
  var screen = Screen.racing_on(0, 1)
  screen.finish()
  rows = screen.text().lines().map(row => row.trim())
  expect rows[0] == "Pic du Corbeau  17th of 24, 1:57 behind Quintal."
  expect rows[20..22] == [
    "You took the wind for 0:13, saved 503 kJ in shelter and ended 69% fresh.",
    "Quintal took the wind for 17:45, saved 516 kJ in shelter and ended 64% fresh.",
  ]
}

// The recap of Passo della Volpe, after these keys at these times.
fn recap_after(day: Day, keys: [(Duration, Str)]) -> Text {
  var screen = Screen.racing_on(1, day)
  for (time, pressed) in keys { _ = screen.at(time, pressed) }
  screen.finish()
  screen.text()
}

test "a clear win has its margin in minutes and seconds" {
  text = recap_after(9, [(0s, "5"), (37m + 16s, "4t"), (52m + 46s, "5"), (59m + 15s, "4")])
  expect text.contains("You win, by 0:25!") and text.contains("1 You        1:17:14")
}

test "a close win has its margin in tenths of a second" {
  text = recap_after(1, [
    (0s, "5"),
    (37m + 40s, "4t"),
    (53m + 17s, "5"),
    (59m + 46s, "4"),
    (1h + 15m + 2s, "s6"),
    (1h + 17m + 38s, "a"),
  ])
  expect text.contains("You win, by 0.7 s!")
}

test "the recap's last line says what became of the reserve" {
  set_time_limit(120s)
  (first_attack, attacks, last_line) = each(
    (1h + 8m, 2, "You crossed the line with 50% of your reserve unspent."),
    (1h + 28m + 10s, 2, "You kept something for the finish, and you used it."),
    (1h + 22m, 4, "You had only 16% of your reserve left for the last kilometer."),
    (0s, 0, "You crossed the line with 100% of your reserve unspent."),
  )

  var screen = Screen.racing_on(0, 5)
  for attack in 0..attacks {
    ride_to(edit screen.app, :time(first_attack + 15s * attack))
    _ = screen.press("a")
  }

  screen.finish()
  expect screen.text().lines()[22].trim() == last_line
}

test "the recap's table shows what the player spent, as a second-by-second tally has it" {
  set_time_limit(120s)
  var screen = Screen.racing_on(2, 4), tally = [Spending {}; 5]

  // At its slowest, the timer never races more than a second in a beat.
  _ = screen.press("--")
  while screen.app.phase is :racing {
    (seconds, fatigue) = (screen.seconds(), screen.app.game.race.riders[player].legs.fatigue)
    screen.app.beat()
    if screen.seconds() == seconds { continue }

    you = screen.app.game.race.riders[player]
    edit spent = tally[Int(you.activity)]
    spent.seconds += 1
    spent.joules += you.watts
    spent.fatigue += you.legs.fatigue - fatigue

    // This does a little of everything.
    screen.app.command(match seconds {
      ..=1199 => :cover
      1800 => :take_front
      2400 => :attack
      else => continue
    })
  }

  text = screen.text()
  for activity in Activity.all {
    (spent, (time, kilojoules, fatigue)) = (tally[Int(activity)], recap_row(text, activity.title))
    expect spent.seconds > 0 and time == words.clock(spent.seconds)
    expect (1000 * kilojoules - spent.joules).abs() < 1000
    expect (1000 * fatigue - spent.fatigue).abs() < 1000
  }

  expect recap_row(text, "The whole day")
    == (
      words.clock(tally.sum(spent => spent.seconds)),
      tally.sum(spent => spent.joules) / 1000,
      tally.sum(spent => spent.fatigue) / 1000,
    )
}

test "the recap can be drawn at any size" {
  set_time_limit(120s)
  var screen = Screen.racing()
  screen.finish()
  screen.draw_at_odd_sizes()
  expect screen.text().contains("The whole day")
}
