import ./helpers { quintal }
import ./race { finished_in }
import ./tour { after_two_stages }

// The rows of an 80 by 24 screen, with one space between words.
fn rows_of(tour: Tour) -> List<Text> {
  var session = ui.Session.new((80, 24))
  frame = session.render((edit provider) => with ui.View = edit provider { show(tour) })
  frame.text().lines().map(row => row.words().list().join(" "))
}

test "before the first stage, the riders are in the roster's order, without places or times" {
  rows = rows_of(Tour.new())
  expect rows[0] == "Standings before stage 1 of 3 Pic du Corbeau"
  for at in 0..12 {
    pair = [entrants[at], entrants[at + 12]].map(each => "{each.name} {each.talent.name} 100%")
    expect rows[3 + at] == pair.join(" ")
  }
}

test "times and gaps are only rounded down when they're shown" {
  (milliseconds, first, second) = each(
    (4_591_500, "1 You* raider 2:40:01 ", "2 Quintal* climber +0:00 "),
    (4_591_800, "1 You* raider 2:40:01 ", "2 Quintal* climber +0:00 "),
    (4_591_900, "1 Quintal* climber 2:40:01 ", "2 You* raider +0:00 "),
    (4_592_799, "1 Quintal* climber 2:40:01 ", "2 You* raider +0:00 "),
    (4_592_800, "1 Quintal* climber 2:40:01 ", "2 You* raider +0:01 "),
  )

  rows = rows_of(after_two_stages(milliseconds))
  expect rows[3].starts_with(first) and rows[4].starts_with(second)
}

test "the longest name, talent and gap are shown whole" {
  rows = rows_of(Tour.new().after(finished_in([(6, 9_000_000)], 5_000_000)))
  expect rows[14].ends_with(" 24 Fiorelli finisher +1:06:40 100%")
}

test "the final standings name the winner and the player's place, with no freshness or marks" {
  (winner, outcome) = each(
    (player, "You win the tour, 1st of 24!"),
    (quintal, "Quintal wins the tour. You're 2nd of 24."),
  )

  rows = rows_of(after_two_stages(4_591_500).after(finished_in([(winner, 4_990_000)], 5_000_000)))
  expect rows[0] == "Final standings {outcome}"
  expect rows[3].starts_with("1 {entrants[winner].name} {entrants[winner].talent.name} 4:03:11 13 ")
  expect not rows.any(row => row.contains("*") or row.contains("%") or row.contains("fresh"))
}
