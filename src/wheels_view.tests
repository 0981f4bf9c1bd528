import ./helpers { run_for, twins }

fn rows_of(race: Race) -> List<Text> {
  var session = ui.Session.new((60, 6))
  frame = session.render((edit provider) => with ui.View = edit provider {
    show(race, Lanes.new(race), false)
  })

  frame.text().lines().map(line => Text(line))
}

test "the view has the wheel ahead, the wind on the leader and the next riders out of sight" {
  rows = rows_of(twins(9000, 0, [500, 503, 700, 100]))
  expect rows[0].contains("2nd wheel of 2")
  expect rows[2].trim().starts_with("●YOU●") and rows[2].trim().ends_with("●YOU● ≈≈")
  expect rows[5].starts_with(" ◄ next 400 m") and rows[5].contains("next 200 m ►")
}

test "an attack shows, and so does what it costs" {
  var race = twins(9000, 0, [0])
  race.command(player, :attack)
  run_for(edit race, 14)
  expect rows_of(race)[4].trim() == "»»◐YOU◐ ≈≈≈≈"
}
