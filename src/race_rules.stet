// What the claims on a race mean: a fair second, a command, a gap and a group.
part of race

// Whether one second has passed on the same road, and every rider has paid for it.
pub spec fn is_fair_second(before: Race, after: Race) -> Bool {
  after.stage == before.stage
    and after.marked == before.marked
    and after.seconds == before.seconds + 1
    and after.riders.size == before.riders.size
    and every id, rider in after.riders {
      has_ridden_fairly(before.riders, id, rider, before.stage)
    }
}

// Whether a rider has paid for a second, on the road that was under them and behind the wheels that
// were ahead. One who had finished stays as they were.
spec fn has_ridden_fairly(before: [Rider], id: Size, after: Rider, stage: Stage) -> Bool {
  position = before[id].position
  if position >= stage.length() { return after == before[id] }
  shelter = road.shelter_at(spots(before, stage), position)
  is_paid_for(before[id], after, stage.grade_at(position), shelter)
}

// Whether everyone in `after` has spent the second as their orders said, and someone has led each
// line. Only someone who follows a wheel may have braked.
pub spec fn is_ridden_as_ordered(before: Race, after: [Rider]) -> Bool {
  after.size == before.riders.size and every group in before.groups {
    has_line = any id in group.members { before.bunch(group).is_in_line(id) }
    is_led = any id in group.members { after[id].activity is :leading | :alone }
    (is_led or not has_line) and every id in group.members {
      (was, rider) = (before.riders[id], after[id])
      before.bunch(group).is_as_ordered(id, rider.activity, rider.watts)
        and (before.bunch(group).may_brake(id, rider.activity)
          or is_unbraked(was, rider, before.stage.slope(was.position)))
    }
  }
}

spec fn Race.bunch(self, group: Group) -> Bunch {
  is_climbing = @riders.get(group.members[0]) is some(head) and @stage.slope(head.position) >= 40
  Bunch { members: group.members, riders: @riders, orders: @orders, is_climbing }
}

pub spec fn have_orders_aged(before: Race, after: Race) -> Bool {
  after.orders.size == before.orders.size and every id, orders in before.orders {
    was_pulling = orders.tactic is :work and after.riders[id].activity is :leading | :alone
    has_aged(orders, after.orders[id], after.seconds, was_pulling)
  }
}

// The result so far stands, and whoever has just crossed the line is added to it.
pub spec fn has_timed_finishers(before: Race, after: Race) -> Bool {
  before.finishes.is_prefix_of(after.finishes)
    and are_timed(
      after.finishes[before.finishes.size..],
      before.groups,
      after.riders,
      after.stage,
      after.seconds,
    )
}

// Whether these are just the riders of `groups` who are now past the line, each once, in the order
// that they crossed it, and timed to the millisecond.
spec fn are_timed(
  finishes: [Finish],
  groups: [Group],
  riders: [Rider],
  stage: Stage,
  seconds: Int,
) -> Bool {
  (every finish in finishes {
    riders.get(finish.id) is some(rider)
      and rider.position >= stage.finish_line()
      and rider.speed > 0
      and finish.milliseconds
        == 1000 * seconds - 1000 * (rider.position - stage.finish_line()) / rider.speed
      and any group in groups { group.members.has(finish.id) }
  })
    and (every id, rider in riders {
      if rider.position >= stage.finish_line() and any group in groups { group.members.has(id) } {
        any finish in finishes { finish.id == id }
      }
    })
    and every later, finish in finishes {
      every earlier in finishes[..later] {
        earlier.id != finish.id and earlier.milliseconds <= finish.milliseconds
      }
    }
}

// Whether no time has passed, so that orders and a gel are all that can differ.
pub spec fn is_same_moment(before: Race, after: Race) -> Bool {
  after == Race { ..before, riders: after.riders, orders: after.orders }
    and after.riders.size == before.riders.size
    and after.orders.size == before.orders.size
    and every id, rider in after.riders {
      rider == before.riders[id] or has_only_eaten(before.riders[id], rider)
    }
}

// Whether all that has changed is this one rider's orders, or a gel of theirs.
pub spec fn has_only_commanded(before: Race, after: Race, id: Size) -> Bool {
  is_same_moment(before, after) and every other in 0..after.riders.size {
    if other != id { is_left_alone(before, after, other) }
  }
}

pub spec fn is_left_alone(before: Race, after: Race, id: Size) -> Bool {
  after.riders.get(id) == before.riders.get(id) and after.orders.get(id) == before.orders.get(id)
}

pub spec fn is_obeyed(before: Orders, after: Orders, command: Command) -> Bool {
  match command {
    :set_effort(effort) => after == Orders { ..before, effort }
    :sit_in => after == Orders { ..before, tactic: :sit_in }
    :work => after == Orders { ..before, tactic: :work }
    :take_front => after.ticket < 0
      and after == Orders { ..before, tactic: :work, ticket: after.ticket, seconds_into_turn: 0 }
    :attack => after == Orders { ..before, tactic: :attack(15) }
    :cover => after.tactic is :cover(_, 25) and after == Orders { ..before, tactic: after.tactic }
    :eat => after == before
  }
}

// A trail is where its rider has really been, so it gains their position for each second that they
// start short of the line.
spec fn are_extended(before: [Trail], after: [Trail], riders: [Rider], length: Int) -> Bool {
  before.size == after.size == riders.size and every id, was in before {
    if was.position < length {
      after[id].path == was.path + [riders[id].position]
    } else {
      after[id] == was
    }
  }
}

// Whether it's within 10 of the seconds since one rider passed the spot where the other is now.
pub spec fn Race.is_gap(self, front: Size, back: Size, seconds: Int) -> Bool {
  require front < @riders.size and back < @riders.size

  spot = @riders[back].position
  if spot >= @riders[front].position { return seconds == 0 }
  0 <= seconds <= @seconds and @trails[front].has_passed_near(spot, @seconds - seconds)
}

// Whether one rider was already past the spot where the other is now, this many seconds ago.
pub spec fn Race.was_past(self, front: Size, back: Size, seconds_ago: Int) -> Bool {
  require front < @riders.size and back < @riders.size

  @trails[front].path.get(@seconds - seconds_ago) is some(position)
    and position > @riders[back].position
}

// Whether these are the groups that a spectator would see. They hold everyone who is still racing,
// once and in order, and the line splits wherever there's a gap of more than 15 m.
pub spec fn is_grouped(groups: [Group], riders: [Rider], stage: Stage) -> Bool {
  has_the_racers(groups, riders, stage)
    and (every group in groups { is_together(group.members, riders) })
    and every back, group in groups {
      every front in 0..back { is_apart(groups[front].members, group.members, riders) }
    }
}

spec fn has_the_racers(groups: [Group], riders: [Rider], stage: Stage) -> Bool {
  (every group in groups {
    every id in group.members { id < riders.size and riders[id].position < stage.length() }
  })
    and every id, rider in riders {
      if rider.position < stage.length() {
        any group in groups { group.members.has(id) }
      }
    }
}

spec fn is_together(members: [Size], riders: [Rider]) -> Bool {
  (every later, id in members { not members[..later].has(id) }) and every at in 1..members.size {
    0 <= distance_between(riders, members[at - 1], members[at]) <= 15 * meter
  }
}

spec fn is_apart(front: [Size], back: [Size], riders: [Rider]) -> Bool {
  every one in front {
    every other in back { distance_between(riders, one, other) > 15 * meter }
  }
}

spec fn distance_between(riders: [Rider], one: Size, other: Size) -> Int {
  (riders.get(one)?.position else 0) - (riders.get(other)?.position else 0)
}
