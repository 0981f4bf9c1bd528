// Why the rivals' thinking meets its claims.
part of rivals

// The claims on a mood are about an outlook. This carries them over to the race.
proof fn true_outlook_is_reasonable(
  outlook: Outlook,
  race: Race,
  debts: [List<Size>],
  at: Size,
  id: Size,
) {
  require at < race.groups.size and id < race.riders.size and debts.size == race.riders.size
  require is_true_outlook(outlook, race, debts, at, id)
  claim is_reasonable(race, debts, at, id, outlook.mood())
  claim if outlook.reserve_percent >= 45 {
    100 * race.riders[id].legs.reserve >= 45 * race.riders[id].legs.physique.reserve
  }

  legs = race.riders[id].legs
  prove (5 * legs.reserve < legs.physique.reserve) == (outlook.reserve_percent < 20)
}

// Everyone ahead of `place` in the group at `at` has thought, and the rest are as they started.
spec fn is_part_way(
  start: Race,
  race: Race,
  debts: [List<Size>],
  moods: [Mood],
  at: Int,
  place: Int,
) -> Bool {
  is_same_moment(start, race)
    and is_left_alone(start, race, player)
    and debts.size == moods.size == start.riders.size
    and every their_group, group in start.groups {
      every their_place, id in group.members {
        if their_group < at or (their_group == at and their_place < place) {
          has_decided(start, debts, their_group, id, moods[id], race.orders[id])
            and keeps_racing(start, their_group, id, race.orders)
        } else {
          is_left_alone(start, race, id)
        }
      }
    }
}

proof fn one_more_has_thought(
  start: Race,
  before: Race,
  after: Race,
  debts: [List<Size>],
  old_moods: [Mood],
  moods: [Mood],
  at: Size,
  place: Size,
) {
  require at < start.groups.size and place < start.groups[at].members.size

  spec id = start.groups[at].members[place]

  require is_part_way(start, before, debts, old_moods, at, place)
  require moods.size == old_moods.size and moods == old_moods.with_item_at(id, moods[id])
  require has_only_commanded(before, after, id) and if id == player { after == before }
  require has_decided(before, debts, at, id, moods[id], after.orders[id])
  require keeps_racing(before, at, id, after.orders)

  claim is_part_way(start, after, debts, moods, at, place + 1)

  // This rival hadn't thought yet, so they decided from how things stood at the start.
  prove is_left_alone(start, before, id)
  others_make_no_difference(start, before, debts, at, id, moods[id], after.orders[id])
  prove is_same_moment(start, after)
  prove every their_group, group in start.groups {
    every their_place, other in group.members {
      if their_group != at or their_place != place { other != id }
    }
  }

  // Nobody else's orders have changed, so anyone whom a rival has left the work to still counts.
  prove every other in 0..start.riders.size {
    before.orders[other] == if other == id { start.orders[other] } else { after.orders[other] }
  }

  prove every their_group, group in start.groups {
    every other in group.members {
      if other != id and keeps_racing(start, their_group, other, before.orders) {
        keeps_racing(start, their_group, other, after.orders)
      }
    }
  }
}

// What the rivals ahead have just decided has no bearing on this one's reasons.
proof fn others_make_no_difference(
  start: Race,
  race: Race,
  debts: [List<Size>],
  at: Size,
  id: Size,
  mood: Mood,
  orders: Orders,
) {
  require at < start.groups.size and id < start.riders.size and debts.size == start.riders.size
  require is_same_moment(start, race) and is_left_alone(start, race, id)
  require has_decided(race, debts, at, id, mood, orders)
  claim has_decided(start, debts, at, id, mood, orders)
}
