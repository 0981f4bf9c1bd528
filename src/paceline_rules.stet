// What a rider's orders come to on the road. None of it can tell one rider from another, except by
// their place, their orders and their legs.
import ./ledger { Activity }
import ./orders { Orders }
import ./rider { Rider }

// A group as it stands. `riders` and `orders` have an item for everyone in the race.
pub spec data Bunch { members: [Size], riders: [Rider], orders: [Orders], is_climbing: Bool }

pub spec fn Bunch.is_in_line(self, id: Size) -> Bool {
  @orders.get(id)?.tactic is some(:sit_in | :work)
}

spec fn Bunch.position(self, id: Size) -> Int { @riders.get(id)?.position else 0 }

// Whether `other` is ahead of this rider, with none of `members` between the two.
pub spec fn is_next_ahead(riders: [Rider], members: [Size], id: Size, other: Size) -> Bool {
  own = riders.get(id)?.position else return false
  theirs = riders.get(other)?.position else return false
  own < theirs and every each in members { not own < (riders.get(each)?.position else 0) < theirs }
}

// A worker who is within 3.5 m of the head of the line.
pub spec fn Bunch.is_ready(self, id: Size) -> Bool {
  @orders.get(id)?.tactic is some(:work) and every other in @members {
    if @is_in_line(other) { @position(other) - @position(id) <= 3500 }
  }
}

// The watts that a rider's legs give at their effort just now.
pub spec fn Bunch.offer(self, id: Size) -> Int {
  rider = @riders.get(id) else return 0
  @orders.get(id)?.effort.watts(rider.legs) else 0
}

// Off the climbs, a rider has had their share of the front once they've worked there for 30 seconds
// since a ready worker, who offers more watts, last finished a turn.
pub spec fn Bunch.must_give_way(self, id: Size) -> Bool {
  own = @orders.get(id) else return false
  not @is_climbing and any other in @members {
    @is_ready(other)
      and @orders.get(other) is some(theirs)
      and @offer(other) > @offer(id)
      and own.pulls.size >= 30
      and own.pulls[own.pulls.size - 30] > theirs.turn_ended
  }
}

// Off the climbs, whoever has waited longer is earlier in the queue, unless they only offer an easy
// turn.
pub spec fn Bunch.is_earlier(self, one: Size, other: Size) -> Bool {
  first = @orders.get(one) else return false
  second = @orders.get(other) else return false
  not @is_climbing and first.effort is not :easy and first.ticket < second.ticket
}

pub spec fn Bunch.may_lead(self, id: Size) -> Bool { @is_ready(id) and not @must_give_way(id) }

// Whether the line is this rider's to lead. That's a worker whom nobody comes before, or for want
// of one, someone who sits in.
pub spec fn Bunch.is_due_to_lead(self, id: Size) -> Bool {
  @members.has(id)
    and if @orders.get(id)?.tactic is some(:work) {
      @may_lead(id)
        and every other in @members { not (@may_lead(other) and @is_earlier(other, id)) }
    } else {
      @is_in_line(id) and every other in @members { not @is_ready(other) }
    }
}

spec fn Bunch.is_owed_turn(self, id: Size) -> Bool {
  @may_lead(id) and every other in @members {
    if other != id and @may_lead(other) { @is_earlier(id, other) }
  }
}

// Nobody else is in the line, and nobody has followed this rider's attack and is still with them.
spec fn Bunch.is_alone(self, id: Size) -> Bool {
  every other in @members {
    (other == id or not @is_in_line(other))
      and not (@orders.get(other)?.tactic is some(:cover(wheel, _)) and wheel == id)
  }
}

// A worker has nobody to wait for if the nearest rider ahead is over 5 m away, or if no worker is
// near enough to the front to lead.
pub spec fn Bunch.has_open_road(self, id: Size) -> Bool {
  has_room = any wheel in @members {
    is_next_ahead(@riders, @members, id, wheel) and @position(wheel) - @position(id) > 5000
  }

  @orders.get(id)?.tactic is some(:work)
    and (has_room or every other in @members { not @is_ready(other) })
}

// Only someone who follows a wheel or an attack ever brakes.
pub spec fn Bunch.may_brake(self, id: Size, activity: Activity) -> Bool {
  activity is :sheltering | :covering and not @has_open_road(id)
}

// Whether a second of this activity, at these watts, is what the rider's orders call for.
pub spec fn Bunch.is_as_ordered(self, id: Size, activity: Activity, watts: Int) -> Bool {
  require id < @riders.size and id < @orders.size

  (legs, orders) = (@riders[id].legs, @orders[id])
  if orders.tactic is :attack(_) { return activity is :attacking and watts == legs.max_watts() }
  if orders.tactic is :cover(_, _) { return activity is :covering }
  if @is_alone(id) {
    return activity is :alone and watts == orders.effort.watts(legs)
  }

  if activity is :sheltering {
    return not @is_owed_turn(id)
      and watts <= orders.wheel_effort().watts(legs)
      and if @has_open_road(id) { watts >= orders.effort.watts(legs) }
  }

  // Someone who sits in is only on the front for want of a worker, and then rides at effort 1.
  if orders.tactic is :sit_in {
    return activity is :leading
      and 100 * watts <= 55 * legs.threshold()
      and every other in @members { not @is_ready(other) }
  }

  activity is :leading
    and watts == orders.effort.watts(legs)
    and @may_lead(id)
    and every other in @members { not (@may_lead(other) and @is_earlier(other, id)) }
}
