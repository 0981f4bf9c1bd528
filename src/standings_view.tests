import ./helpers { arrieta, quintal }
import ./race { finished_in, strung_out }
import ./tour { after_two_stages }

// The rows of an 80 by 24 screen, with one space between words.
fn rows_of(tour: Tour) -> List<Text> {
  var session = ui.Session.new((80, 24))
  frame = session.render((edit provider) => with ui.View = edit provider { show(tour) })
  frame.text().lines().map(row => row.words().list().join(" "))
}

test "before the first stage, the riders are in the roster's order, without places or times" {
  rows = rows_of(Tour.new())
  expect rows[0] == "Standings before stage 1 of 3 Pic du Corbeau"
  for at in 0..12 {
    pair = [entrants[at], entrants[at + 12]].map(each => "{each.name} {each.talent.name} 100%")
    expect rows[3 + at] == pair.join(" ")
  }
}

test "times and gaps are only rounded down when they're shown" {
  (milliseconds, first, second) = each(
    (4_591_500, "1 You* raider 2:40:01 ", "2 Quintal* climber +0:00 "),
    (4_591_800, "1 You* raider 2:40:01 ", "2 Quintal* climber +0:00 "),
    (4_591_900, "1 Quintal* climber 2:40:01 ", "2 You* raider +0:00 "),
    (4_592_799, "1 Quintal* climber 2:40:01 ", "2 You* raider +0:00 "),
    (4_592_800, "1 Quintal* climber 2:40:01 ", "2 You* raider +0:01 "),
  )

  rows = rows_of(after_two_stages(milliseconds))
  expect rows[3].starts_with(first) and rows[4].starts_with(second)
}

test "the longest name, talent and gap are shown whole" {
  rows = rows_of(Tour.new().after(finished_in([(6, 9_000_000)], 5_000_000)))
  expect rows[14].ends_with(" 24 Fiorelli finisher +1:06:40 100%")
}

test "the final standings name the winner and the player's place, with no freshness or marks" {
  (winner, outcome) = each(
    (player, "You win the tour, 1st of 24!"),
    (quintal, "Quintal wins the tour. You're 2nd of 24."),
  )

  rows = rows_of(after_two_stages(4_591_500).after(finished_in([(winner, 4_990_000)], 5_000_000)))
  expect rows[0] == "Final standings {outcome}"
  expect rows[3].starts_with("1 {entrants[winner].name} {entrants[winner].talent.name} 4:03:11 13 ")
  expect not rows.any(row => row.contains("*") or row.contains("%") or row.contains("fresh"))
}

// In the morning Quintal leads, the player is at +0:30, Arrieta at +0:40 and the rest at +6:40.
fn line_on_road(meters_left: Int, gaps: [(Size, Int)], pack_gap: Int) -> Text {
  first = finished_in([(quintal, 5_000_000), (player, 5_030_000), (arrieta, 5_040_000)], 5_400_000)
  race = strung_out(stages[1], meters_left, gaps, pack_gap)
  projection(Tour.new().after(first).if_it_ended(race))
}

test line_on_road {
  9000, [], 0                             => "If it ended now: 2nd, 0:30 behind Quintal"
  9000, [(player, 0)], 18                 => "If it ended now: 2nd, 0:12 behind Quintal"
  9000, [(player, 0)], 30                 => "If it ended now: 2nd, 0:00 behind Quintal"
  9000, [(player, 0)], 50                 => "If it ended now: you lead by 0:20"
  9000, [(player, 0), (arrieta, 5)], 50   => "If it ended now: you lead by 0:15"
  9000, [(arrieta, 0), (player, 10)], 50  => "If it ended now: you lead by 0:00"
  // In these, Arrieta has won the stage, and in the last Quintal has finished too.
  -100, [(arrieta, 0)], 60                => "If it ended now: 3rd, 0:50 behind Arrieta"
  -300, [(arrieta, 0), (quintal, 25)], 60 => "If it ended now: 3rd, 1:05 behind Quintal"
}

test "the line on the road rounds down once, after adding the morning's time and the day's" {
  morning = Tour.new().after(finished_in([(quintal, 5_000_000)], 5_000_600))
  expect projection(morning.if_it_ended(finished_in([(quintal, 4_000_000)], 4_000_600)))
    == "If it ended now: 2nd, 0:01 behind Quintal"
}
