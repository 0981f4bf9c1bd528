fn spots_at(meters: [Size]) -> List<Spot> {
  List.filled_by(meters.size, id => Spot { id, position: meters[id] * meter })
}

fn members_of(meters: [Size]) -> List<List<Size>> {
  groups(spots_at(meters)).map(group => group.members)
}

test "a gap of more than 15 m splits a group" {
  expect members_of([100, 115, 131, 98]) == [[2], [1, 0, 3]]
  expect members_of([7, 7]) == [[0, 1]]
  expect members_of([]).is_empty()
}

test "everyone is in one group, in order" (meters: List<u8>) {
  order = members_of(meters.map(each => Size(each))).join([])
  expect order.sorted() == List.filled_by(meters.size, id => id)
  expect order.map(id => -Int(meters[id])).is_sorted()
}

test "shelter grows with the riders ahead, and those behind or alongside give none" {
  spots = spots_at([100, 100, 98, 96, 80])
  expect spots.map(spot => shelter_at(spots, spot.position)) == [0, 0, 39, 43, 0]
}
