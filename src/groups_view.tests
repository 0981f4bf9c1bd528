import ./stage { stages }

test shown_groups {
  3, 1, 4 => [0, 1, 2]
  9, 0, 4 => [0, 1, 2, 3]
  9, 6, 4 => [0, 5, 6, 7]
  9, 6, 1 => [6]
  0, 0, 4 => []
}

test "a row has the group's size, its gap and what it's doing" {
  var game = Game.new(stages[0], 1)
  while game.race.groups.size != 2 or game.race.gap(0, 1) < 40 { game.advance() }
  rows = [0, 1].map(at => group_runs(game, at).map(part => part.text).join(""))
  size = game.race.groups[0].size()
  expect rows[0].starts_with(" 1 Break    {size}          taking turns ")
  expect rows[1].starts_with(" 2 Pack    {24 - size}  +0:40 ↑ rolling along    YOU ")
}
