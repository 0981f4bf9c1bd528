// Who is with whom, and who shelters whom. Both follow from positions alone.
import ./physics { Shelter, farthest_wheel, nearest_wheel }
import ./stage { meter }

// A gap that's longer than this splits a group.
const longest_gap_in_group = 15 * meter

// A group this large is a pack, and a smaller one is a break or some stragglers.
pub const smallest_pack = 9

// A rider who hasn't finished. `id` is their place in the roster.
pub data Spot { id: Size, position: Size }

// The ids of riders who are together, from the front to the back.
pub data Group { members: List<Size> } where members.size >= 1

pub fn Group.head(self) -> Size { @members[0] }
pub fn Group.size(self) -> Size { @members.size }
pub fn Group.is_pack(self) -> Bool { @size() >= smallest_pack }

// Returns the groups from the front of the race to the back.
pub fn groups(spots: [Spot]) -> List<Group> {
  var found = List<Group>(), members = List<Size>(), last_position = 0
  for spot in spots.sorted_by(spot => -spot.position) {
    if not members.is_empty() and last_position - spot.position > longest_gap_in_group {
      found.push(Group { members: replace(edit members, []) })
    }

    members.push(spot.id)
    last_position = spot.position
  }

  if not members.is_empty() { found.push(Group { members }) }
  found
}

pub fn shelter_at(spots: [Spot], position: Size) -> Shelter {
  // Shelter only comes from a real wheel, so whoever leads a group takes all of the wind.
  claim if result > 0 {
    any spot in spots { position < spot.position <= position + 12 * meter }
  }

  claim if any spot in spots { meter <= spot.position - position <= 3 * meter } { result >= 35 }

  // It takes several wheels, one of them close, to give much.
  claim result <= 31 + 4 * spots.count(spot => meter <= spot.position - position <= 12 * meter)
  claim if result > 0 {
    any spot in spots {
      distance = spot.position - position
      distance >= meter and 9 * meter * result <= 55 * (12 * meter - distance)
    }
  }

  var nearest = farthest_wheel, count = 0
  for at, spot in spots {
    invariant nearest_wheel <= nearest <= farthest_wheel
    invariant if count == 0 { nearest == farthest_wheel }
    invariant if count > 0 {
      any ahead in spots[..at] { ahead.position - position == nearest }
    }

    distance = spot.position - position
    if nearest_wheel <= distance <= farthest_wheel {
      nearest = min(nearest, distance)
      count += 1
    }
  }

  if count == 0 { 0 } else { physics.shelter_behind(nearest, count) }
}
