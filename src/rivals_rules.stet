// What rivals see, how they keep count and what they decide, stated of the race itself.
import ./motives { Mood, Outlook }
import ./orders { Orders }
import ./race { Race }
import ./roster { player }
import ./stage { kilometer }

spec fn is_uphill(race: Race, id: Size) -> Bool {
  require id < race.riders.size

  race.stage.slope(race.riders[id].position) >= 40
}

// Only a turn at effort 3 or more counts as work.
spec fn is_towing(race: Race, id: Size) -> Bool {
  require id < race.riders.size

  race.riders[id].activity is :leading
    and race.orders[id].tactic is :work
    and race.orders[id].effort is not :easy | :steady
}

// Whether this is a rival who won't work because of a freeloader. Nobody minds one uphill.
pub spec fn is_refusing(race: Race, moods: [Mood], id: Size) -> Bool {
  require id < race.riders.size and moods.size == race.riders.size

  id != player and moods[id] is :refusing and not is_uphill(race, id)
}

// What one rider owes, over the time that they've spent with another.
spec fn debt(debts: [List<Size>], id: Size, other: Size) -> Int { debts.get(id)?.get(other) else 0 }

// How many more seconds than a rival another rider has sat on, in each other's company.
pub spec fn grudge_in(debts: [List<Size>], id: Size, other: Size) -> Int {
  debt(debts, other, id) - debt(debts, id, other)
}

pub spec fn all_grudges(debts: [List<Size>], members: [Size], other: Size) -> Int {
  opaque

  members.sum(id => grudge_in(debts, id, other))
}

// Whether a second took the debts of the group at `at` from `before` to `after`.
pub spec fn is_counted(race: Race, at: Size, before: [List<Size>], after: [List<Size>]) -> Bool {
  require at < race.groups.size and before.size == after.size == race.riders.size

  every id in race.groups[at].members { is_counted_for(race, at, id, before[id], after[id]) }
}

// The same for one rider's debts, one for each companion. A debt is forgotten if either is in a
// pack, and stands still while they're apart or going uphill. Otherwise a second of being towed
// adds one, and towing pays it off.
pub spec fn is_counted_for(race: Race, at: Size, id: Size, before: [Size], after: [Size]) -> Bool {
  opaque

  require at < race.groups.size

  members = race.groups[at].members
  puller = members.first_where(each => is_towing(race, each))
  after.size == before.size and every other, owed in before {
    is_in_pack = any pack in race.groups { pack.members.size >= 9 and pack.members.has(other) }
    after[other]
      == if members.size >= 9 or is_in_pack {
        0
      } else if not members.has(other) or is_uphill(race, members[0]) or puller is none {
        owed
      } else if puller == id {
        max(owed - 2 * (members.size - 1), 0)
      } else {
        owed + 1
      }
  }
}

// Whether this is how things really stand for a rider in the group at `at`.
pub spec fn is_true_outlook(
  outlook: Outlook,
  race: Race,
  debts: [List<Size>],
  at: Size,
  id: Size,
) -> Bool {
  require at < race.groups.size and id < race.riders.size and debts.size == race.riders.size

  (rider, members) = (race.riders[id], race.groups[at].members)
  outlook.talent == rider.entrant.talent
    and outlook.reserve_percent == 100 * rider.legs.reserve / rider.legs.physique.reserve
    and outlook.freshness_percent == max(1_000_000 - rider.legs.fatigue, 0) / 10_000
    and outlook.meters_done == rider.position / 1000
    and outlook.meters_left == max(race.stage.finish_line() - rider.position, 0) / 1000
    and outlook.is_climbing == is_uphill(race, id)
    and outlook.is_descending == (race.stage.slope(rider.position) <= -40)
    and (outlook.is_climbing or outlook.meters_to_last_summit is none)
    and outlook.group_size == members.size
    and outlook.riders_ahead
      == race.finishes.size + race.groups[..at].sum(group => group.members.size)
    and race.is_gap(race.groups[0].members[0], members[0], outlook.gap_to_first_group)
    and (outlook.gap_behind is none) == (at + 1 == race.groups.size)
    and (if outlook.gap_behind is some(gap) {
      race.is_gap(members[0], race.groups[at + 1].members[0], gap)
    })
    and is_gap_to_marked(race, at, outlook.gap_to_marked)
    and (every other in members { grudge_in(debts, id, other) <= outlook.worst_grudge })
    and any other in members { grudge_in(debts, id, other) == outlook.worst_grudge }
}

// Whether this is the gap from the group at `at` to the foremost one ahead with a marked rider.
spec fn is_gap_to_marked(race: Race, at: Size, gap: Size?) -> Bool {
  require at < race.groups.size

  foremost = race.groups.find_where(group => any id in race.marked { group.members.has(id) })
  if foremost is some(front) and front < at {
    gap is some(seconds)
      and race.is_gap(race.groups[front].members[0], race.groups[at].members[0], seconds)
  } else {
    gap is none
  }
}

// Whether every rival whose time has come has thought, so that they now have these moods and
// orders, and the rest have carried on. A rival who may be sprinting for the line is left out.
pub spec fn have_decided(race: Race, debts: [List<Size>], moods: [Mood], orders: [Orders]) -> Bool {
  require debts.size == moods.size == orders.size == race.riders.size

  every at, group in race.groups {
    every id in group.members {
      has_decided(race, debts, at, id, moods[id], orders[id]) and keeps_racing(race, at, id, orders)
    }
  }
}

// From the foot of the last climb on, a fit rival in a pack only decides to sit in if another rival
// there is working, or was until this second. `orders` are everyone's, once they've thought.
pub spec fn keeps_racing(race: Race, at: Size, id: Size, orders: [Orders]) -> Bool {
  require at < race.groups.size and id < race.riders.size and orders.size == race.riders.size

  (rider, members) = (race.riders[id], race.groups[at].members)
  if id == player or race.stage.finish_line() - rider.position <= 18 * rider.speed { return true }
  if (race.seconds + id) % 4 != 0 or orders[id].tactic is not :sit_in { return true }
  if 2 * rider.legs.reserve < rider.legs.physique.reserve or rider.legs.fatigue > 500_000 {
    return true
  }

  if members.size >= 9 and race.stage.has_reached_last_climb(race.riders[members[0]].position) {
    any other in members {
      other != id
        and other != player
        and (orders[other].tactic is :work or race.orders[other].tactic is :work)
    }
  }
}

pub spec fn has_decided(
  race: Race,
  debts: [List<Size>],
  at: Size,
  id: Size,
  mood: Mood,
  orders: Orders,
) -> Bool {
  require at < race.groups.size and id < race.riders.size and debts.size == race.riders.size

  rider = race.riders[id]
  if id == player or race.stage.finish_line() - rider.position <= 18 * rider.speed { return true }
  if (race.seconds + id) % 4 != 0 { return orders == race.orders[id] }
  is_reasonable(race, debts, at, id, mood) and is_acted_on(race, at, id, mood, orders)
}

// The reasons to work or not, for a rival in the group at `at`.
pub spec fn is_reasonable(race: Race, debts: [List<Size>], at: Size, id: Size, mood: Mood) -> Bool {
  require at < race.groups.size and id < race.riders.size and debts.size == race.riders.size

  (legs, members) = (race.riders[id].legs, race.groups[at].members)
  has_grudge = any other in members { grudge_in(debts, id, other) > 120 }
  if mood is :refusing and not has_grudge { return false }
  if 5 * legs.reserve < legs.physique.reserve or legs.fatigue > 700_000 {
    return not mood.is_working
  }

  if members.size < 2 or members.size > 8 { return true }

  is_fed_up = any other in members { grudge_in(debts, id, other) >= 480 }
  if is_fed_up and not is_uphill(race, id) { return not mood.is_working }
  chasers = race.groups.get(at + 1) else return true

  left = race.stage.finish_line() - race.riders[id].position
  is_leading = at == 0 and race.finishes.is_empty()
  if is_leading and left <= 3 * kilometer and race.was_past(members[0], chasers.members[0], 130) {
    return not mood.is_working
  }

  has_good_legs = 2 * legs.reserve >= legs.physique.reserve and legs.fatigue <= 500_000
  is_content = every other in members { grudge_in(debts, id, other) <= 0 }
  is_hunted = left >= 10 * kilometer and not race.was_past(members[0], chasers.members[0], 50)
  if has_good_legs and is_content and is_hunted and not is_uphill(race, id) { mood.is_working }
}

// An attack or a chase is seen through, and it takes 45% of the reserve to start one. Anyone else
// works just when they're in the mood to, and in a small group their turns are real ones.
pub spec fn is_acted_on(race: Race, at: Size, id: Size, mood: Mood, orders: Orders) -> Bool {
  require at < race.groups.size and id < race.riders.size

  (rider, was) = (race.riders[id], race.orders[id].tactic)
  if was is :attack(_) | :cover(_, _) { return orders.tactic == was }
  may_be_soft = race.groups[at].members.size >= 9 or race.stage.slope(rider.position) <= -40
  match orders.tactic {
    :attack(_) | :cover(_, _) => 100 * rider.legs.reserve >= 45 * rider.legs.physique.reserve
    :sit_in => not mood.is_working
    :work => mood.is_working and (may_be_soft or orders.effort is not :easy | :steady)
  }
}
