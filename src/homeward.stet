// Rolling home: whom the player is to finish with, the paces that might do it, and which did best.
// This only chooses efforts, so the way home is paid for like any other riding.
import ./orders { Effort }
import ./race { Finish, Race }
import ./roster { player }

// Riders who finish within this many milliseconds have come in together.
const longest_gap = 10_000

pub table HomeRefusal | message: Str {
  no_group            | "You have no group to roll home with."
  no_legs             | "You don't have the legs to stay with this group."
}

// The other riders in the player's group just now. Elsewhere in this file, `companions` are those
// who were there when the player chose to roll home.
pub fn companions_in(race: Race) -> List<Size> {
  claim every id: Size { result.has(id) == is_companion(race, id) }

  at = race.group_of(player) else panic("the player is still racing")
  race.groups[at].members.filter(id => id != player)
}

spec fn is_companion(race: Race, id: Size) -> Bool {
  id != player and any group in race.groups { group.members.has(player) and group.members.has(id) }
}

pub type Pace =
  | careful(Effort)  // never blows up, and waits for companions who are behind
  | held(Effort)

// Of two that do equally well, the earlier is taken.
pub const paces: List<Pace> = [
  :careful(:limit),
  :careful(:hard),
  :careful(:flat_out),
  :held(:easy),
  :held(:steady),
  :held(:tempo),
  :held(:limit),
  :held(:hard),
  :held(:flat_out),
]

// The player's effort for the next second.
pub fn Pace.effort(self, race: Race, companions: [Size]) -> Effort {
  legs = race.riders[player].legs
  match self {
    :careful(_) if should_wait(race, companions) => :easy
    :careful(effort) if effort.watts(legs) >= legs.threshold() + legs.reserve => :limit
    :careful(effort) | :held(effort) => effort
  }
}

// Whether none of these companions is still with the player, and some are behind.
fn should_wait(race: Race, companions: [Size]) -> Bool {
  not companions_in(race).any(id => companions.has(id))
    and companions.any(id => race.riders[id].position < race.riders[player].position)
}

// Which of these results to take, or none if the player came in apart from the companions in each.
pub fn best(results: [List<Finish>], companions: [Size]) -> Size? {
  at = try results.find_min_by(each => (Int(arrival(each, companions)), own_time(each)))
  if arrival(results[at], companions) is :apart { none } else { at }
}

fn own_time(finishes: [Finish]) -> Int {
  own = finishes.first_where(finish => finish.id == player) else panic("the player has finished")
  own.milliseconds
}

// How the player came in, given that their companions may have split. The best comes first.
pub type Arrival = near_a_companion | between_companions | apart

pub fn arrival(finishes: [Finish], companions: [Size]) -> Arrival {
  own = own_time(finishes)
  theirs = finishes.filter(finish => companions.has(finish.id))
  if theirs.any(finish => (finish.milliseconds - own).abs() <= longest_gap) {
    return :near_a_companion
  }

  is_between = theirs.any(finish => finish.milliseconds < own)
    and theirs.any(finish => finish.milliseconds > own)
  if is_between { :between_companions } else { :apart }
}

// Whether the player finished no more than 10 seconds behind the last of those who were with them
// in `race`, and no more than 10 ahead of the first. That's any `Arrival` but `apart`.
pub spec fn is_near_or_between_companions(race: Race, finishes: [Finish]) -> Bool {
  own = finishes.first_where(finish => finish.id == player) else return false
  (any last in finishes {
    is_companion(race, last.id) and own.milliseconds <= last.milliseconds + 10_000
  })
    and any first in finishes {
      is_companion(race, first.id) and own.milliseconds >= first.milliseconds - 10_000
    }
}

// Whether the player finished within 10 seconds of one of those who were with them in `race`.
pub spec fn is_near_a_companion(race: Race, finishes: [Finish]) -> Bool {
  own = finishes.first_where(finish => finish.id == player) else return false
  any theirs in finishes {
    is_companion(race, theirs.id) and -10_000 <= own.milliseconds - theirs.milliseconds <= 10_000
  }
}

// Whether the player's time in the first of these results is at least as good as in the second.
pub spec fn is_no_later(one: [Finish], other: [Finish]) -> Bool {
  first = one.first_where(finish => finish.id == player) else return false
  second = other.first_where(finish => finish.id == player) else return false
  first.milliseconds <= second.milliseconds
}
