// Where each rider is across the road. This is only for the close view, since shelter doesn't
// depend on it.
import ./race { Race }

pub const lane_count = 4
const bike_length = 1900

// The line rides in lane 1, and attacks come up the far side.
const line_lane = 1
const lanes_for_riding = [1, 2, 0, 3]
const lanes_for_attacking = [3, 2, 0, 1]

// There's a lane for each rider, by id.
pub type Lanes { by_rider: List<Size> }

pub fn Lanes.new(race: Race) -> Lanes {
  var lanes = Lanes { by_rider: List.filled(race.riders.size, line_lane) }
  lanes.update(race)
  lanes
}

pub fn Lanes.of(self, id: Size) -> Size { @by_rider[id] }

// A rider moves toward the lane that they want when it's clear, and otherwise only to make way for
// someone ahead. That keeps the picture calm.
pub fn Lanes.update(edit self, race: Race) {
  for group in race.groups {
    for place, id in group.members {
      is_attacking = race.orders[id].tactic is :attack(_) | :cover(_, _)
      choices = if is_attacking { lanes_for_attacking } else { lanes_for_riding }
      ahead = group.members[..place]
      @by_rider[id] = choices.first_where(lane => @is_clear(race, id, lane, group.members))
        else ([@by_rider[id]] + copy choices[..]).first_where(
          lane => @is_clear(race, id, lane, ahead)
        )
        else @by_rider[id]
    }
  }
}

fn Lanes.is_clear(self, race: Race, id: Size, lane: Size, others: [Size]) -> Bool {
  position = race.riders[id].position
  others.all(other => {
    other == id
      or @by_rider[other] != lane
      or (race.riders[other].position - position).abs() >= bike_length
  })
}
