import ./helpers { twins }

test "the profile rises with the road, and marks the player and each other group" {
  var frame = Frame.new((8, 4))
  draw_race(edit frame, twins(8000, 80, [2500, 6500, 100]))
  expect frame.text().lines().first_items(3).map(line => line.trim_end())
    == ["      1", "3 ▼ ▂▄▆█", "▂▄▆█████"]
}

test "the summits are named" {
  var frame = Frame.new((78, 6))
  draw_stage(edit frame, stage.stages[each(0..3)])
  expect frame.text().count("▲") >= 2
}
