// Who is with whom, and who shelters whom. Both follow from positions alone.
import ./physics { Shelter, farthest_wheel, nearest_wheel }
import ./stage { meter }

// A gap that's longer than this splits a group.
const longest_gap_in_group = 15 * meter

// A group this large is a pack, and a smaller one is a break or some stragglers.
pub const smallest_pack = 9

// A rider who hasn't finished. `id` is their place in the roster.
pub data Spot { id: Size, position: Size }

// The ids of riders who are together, from the front to the back.
pub data Group { members: List<Size> } where members.size >= 1

pub fn Group.head(self) -> Size { @members[0] }
pub fn Group.size(self) -> Size { @members.size }
pub fn Group.is_pack(self) -> Bool { @size() >= smallest_pack }

pub spec fn position_of(spots: [Spot], id: Size) -> Int {
  opaque

  spots.first_where(spot => spot.id == id)?.position else 0
}

// Each of these riders is listed once, and is within 15 m behind the one before.
pub spec fn is_line(members: [Size], spots: [Spot]) -> Bool {
  (every later, id in members { not members[..later].has(id) }) and every at in 1..members.size {
    0 <= position_of(spots, members[at - 1]) - position_of(spots, members[at]) <= 15 * meter
  }
}

pub spec fn is_clear_of(front: [Size], back: [Size], spots: [Spot]) -> Bool {
  every one in front {
    every other in back {
      position_of(spots, one) - position_of(spots, other) > 15 * meter
    }
  }
}

// Returns the groups from the front of the race to the back.
pub fn groups(spots: [Spot]) -> List<Group> {
  proved require every later, spot in spots {
    every earlier in 0..later { spots[earlier].id != spot.id }
  }

  claim every spot in spots {
    any group in result { group.members.has(spot.id) }
  }

  claim every group in result {
    every id in group.members {
      any spot in spots { spot.id == id }
    }
  }

  claim every group in result { is_line(group.members, spots) }
  claim every back, group in result {
    every front in 0..back { is_clear_of(result[front].members, group.members, spots) }
  }

  in_order = spots.sorted_by(spot => -spot.position)
  prove every spot in in_order { position_of(spots, spot.id) == spot.position }
  prove every later, spot in in_order {
    every earlier in 0..later {
      in_order[earlier].id != spot.id and in_order[earlier].position >= spot.position
    }
  }

  var found = List<Group>(), members = List<Size>(), last_position = 0
  for at, spot in in_order {
    invariant members.size <= at and (at == 0) == members.is_empty()
    invariant if at == 0 { found.is_empty() } else { last_position == in_order[at - 1].position }
    invariant every place, id in members { id == in_order[at - members.size + place].id }
    invariant every done in in_order[..at] {
      members.has(done.id) or any group in found { group.members.has(done.id) }
    }

    invariant every group in found {
      every id in group.members {
        position_of(spots, id) - in_order[at - members.size].position > 15 * meter
      }
    }

    if not members.is_empty() and last_position - spot.position > longest_gap_in_group {
      found.push(Group { members: replace(edit members, []) })
    }

    members.push(spot.id)
    last_position = spot.position
  }

  if not members.is_empty() { found.push(Group { members }) }
  found
}

pub fn shelter_at(spots: [Spot], position: Size) -> Shelter {
  // Shelter only comes from a real wheel, so whoever leads a group takes all of the wind.
  claim if result > 0 {
    any spot in spots { position < spot.position <= position + 12 * meter }
  }

  claim if any spot in spots { meter <= spot.position - position <= 3 * meter } { result >= 35 }

  // It takes several wheels, one of them close, to give much.
  claim result <= 31 + 4 * spots.count(spot => meter <= spot.position - position <= 12 * meter)
  claim if result > 0 {
    any spot in spots {
      distance = spot.position - position
      distance >= meter and 9 * meter * result <= 55 * (12 * meter - distance)
    }
  }

  var nearest = farthest_wheel, count = 0
  for at, spot in spots {
    invariant if count == 0 { nearest == farthest_wheel }
    invariant if count > 0 {
      any ahead in spots[..at] { ahead.position - position == nearest }
    }

    distance = spot.position - position
    if nearest_wheel <= distance <= farthest_wheel {
      nearest = min(nearest, distance)
      count += 1
    }
  }

  if count == 0 { 0 } else { physics.shelter_behind(nearest, count) }
}
