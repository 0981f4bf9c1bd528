// What rivals see and how they keep count, stated of the race itself.
import ./motives { Outlook }
import ./race { Race }

spec fn is_uphill(race: Race, id: Size) -> Bool {
  require id < race.riders.size

  race.stage.slope(race.riders[id].position) >= 40
}

// Only a turn at effort 3 or more counts as work.
spec fn is_towing(race: Race, id: Size) -> Bool {
  require id < race.riders.size

  race.riders[id].activity is :leading
    and race.orders[id].tactic is :work
    and race.orders[id].effort is not :easy | :steady
}

// Whether a second took the debts of the group at `at` from `before` to `after`. The pack forgets,
// and nobody minds uphill. Elsewhere a second of being towed adds one, and towing pays it off.
pub spec fn is_counted(race: Race, at: Size, before: [Size], after: [Size]) -> Bool {
  require at < race.groups.size and before.size == after.size == race.riders.size

  members = race.groups[at].members
  puller = members.first_where(id => is_towing(race, id))
  every id in members {
    after[id]
      == if members.size >= 9 {
        0
      } else if is_uphill(race, members[0]) or puller is none {
        before[id]
      } else if puller == id {
        max(before[id] - 2 * (members.size - 1), 0)
      } else {
        before[id] + 1
      }
  }
}

// Whether this is how things really stand for a rider in the group at `at`.
pub spec fn is_true_outlook(
  outlook: Outlook,
  race: Race,
  debts: [Size],
  at: Size,
  id: Size,
) -> Bool {
  require at < race.groups.size and id < race.riders.size and debts.size == race.riders.size

  (rider, members) = (race.riders[id], race.groups[at].members)
  outlook.talent == rider.entrant.talent
    and outlook.reserve_percent == 100 * rider.legs.reserve / rider.legs.physique.reserve
    and outlook.freshness_percent == max(1_000_000 - rider.legs.fatigue, 0) / 10_000
    and outlook.meters_done == rider.position / 1000
    and outlook.meters_left == max(race.stage.finish_line() - rider.position, 0) / 1000
    and outlook.is_climbing == is_uphill(race, id)
    and outlook.is_descending == (race.stage.slope(rider.position) <= -40)
    and (outlook.is_climbing or outlook.meters_to_last_summit is none)
    and outlook.group_size == members.size
    and outlook.is_in_pack == (members.size >= 9)
    and outlook.riders_ahead
      == race.finishes.size + race.groups[..at].sum(group => group.members.size)
    and race.is_gap(race.groups[0].members[0], members[0], outlook.gap_ahead)
    and (outlook.gap_behind is none) == (at + 1 == race.groups.size)
    and (if outlook.gap_behind is some(gap) {
      race.is_gap(members[0], race.groups[at + 1].members[0], gap)
    })
    and (every other in members { debts[other] <= debts[id] + outlook.grievance })
    and any other in members { debts[other] == debts[id] + outlook.grievance }
}
