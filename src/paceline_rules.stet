// What a rider's orders come to on the road. None of it can tell one rider from another, except by
// their place, their orders and their legs.
import ./ledger { Activity }
import ./orders { Orders }
import ./rider { Rider }

// A group as it stands. `riders` and `orders` have an item for everyone in the race.
pub spec data Bunch { members: [Size], riders: [Rider], orders: [Orders], is_climbing: Bool }

pub spec fn Bunch.is_in_line(self, id: Size) -> Bool {
  @orders.get(id)?.tactic is some(:sit_in | :work)
}

spec fn Bunch.position(self, id: Size) -> Int { @riders.get(id)?.position else 0 }

// A worker who is within 3.5 m of the head of the line.
pub spec fn Bunch.is_ready(self, id: Size) -> Bool {
  @orders.get(id)?.tactic is some(:work) and every other in @members {
    if @is_in_line(other) { @position(other) - @position(id) <= 3500 }
  }
}

// Off the climbs, whoever has waited longer goes first, unless they only offer an easy turn.
pub spec fn Bunch.goes_before(self, one: Size, other: Size) -> Bool {
  first = @orders.get(one) else return false
  second = @orders.get(other) else return false
  not @is_climbing and first.effort is not :easy and first.ticket < second.ticket
}

spec fn Bunch.is_owed_turn(self, id: Size) -> Bool {
  @is_ready(id) and every other in @members {
    if other != id and @is_ready(other) { @goes_before(id, other) }
  }
}

// Nobody else is in the line, and nobody has followed this rider's attack and is still with them.
spec fn Bunch.is_alone(self, id: Size) -> Bool {
  every other in @members {
    (other == id or not @is_in_line(other))
      and not (@orders.get(other)?.tactic is some(:cover(wheel, _)) and wheel == id)
  }
}

// Whether a second of this activity, at these watts, is what the rider's orders call for.
pub spec fn Bunch.is_as_ordered(self, id: Size, activity: Activity, watts: Int) -> Bool {
  require id < @riders.size and id < @orders.size

  (legs, orders) = (@riders[id].legs, @orders[id])
  if orders.tactic is :attack(_) { return activity is :attacking and watts == legs.max_watts() }
  if orders.tactic is :cover(_, _) { return activity is :covering }
  if @is_alone(id) {
    return activity is :alone and watts == orders.effort.watts(legs)
  }

  if activity is :sheltering {
    return not @is_owed_turn(id) and watts <= orders.wheel_effort().watts(legs)
  }

  // Someone who sits in is only on the front for want of a worker, and then rides at effort 1.
  if orders.tactic is :sit_in {
    return activity is :leading
      and 100 * watts <= 55 * legs.threshold()
      and every other in @members { not @is_ready(other) }
  }

  activity is :leading
    and watts == orders.effort.watts(legs)
    and @is_ready(id)
    and every other in @members { not (@is_ready(other) and @goes_before(other, id)) }
}
