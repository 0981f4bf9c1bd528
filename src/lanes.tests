import ./helpers { twins }

test "a line rides in one lane, and riders who are alongside each other spread out" {
  race = twins(1000, 0, [20, 17, 14, 14, 13])
  expect Lanes.new(race).by_rider.first_items(2) == [1, 1]
  expect Set.of(Lanes.new(race).by_rider.last_items(3)).size == 3
}

test "an attacker moves to the far side" {
  var race = twins(1000, 0, [20, 17])
  race.command(1, :attack)
  expect Lanes.new(race).by_rider == [1, 3]
}
