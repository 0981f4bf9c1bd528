// What it means for riders to be in a group, for the claims on a race and on what rivals see.
import ./rider { Rider }
import ./road { Group }
import ./stage { Stage, meter }

// Whether these are the groups that a spectator would see. They hold everyone who is still racing,
// once and in order, and the line splits wherever there's a gap of more than 15 m.
pub spec fn is_grouped(groups: [Group], riders: [Rider], stage: Stage) -> Bool {
  has_the_racers(groups, riders, stage)
    and (every group in groups { is_together(group.members, riders) })
    and every back, group in groups {
      every front in 0..back { is_apart(groups[front].members, group.members, riders) }
    }
}

spec fn has_the_racers(groups: [Group], riders: [Rider], stage: Stage) -> Bool {
  (every group in groups {
    every id in group.members { id < riders.size and riders[id].position < stage.length() }
  })
    and every id, rider in riders {
      if rider.position < stage.length() {
        any group in groups { group.members.has(id) }
      }
    }
}

spec fn is_together(members: [Size], riders: [Rider]) -> Bool {
  (every later, id in members { not members[..later].has(id) }) and every at in 1..members.size {
    0 <= lead(riders, members[at - 1], members[at]) <= 15 * meter
  }
}

spec fn is_apart(front: [Size], back: [Size], riders: [Rider]) -> Bool {
  every one in front {
    every other in back { lead(riders, one, other) > 15 * meter }
  }
}

spec fn lead(riders: [Rider], one: Size, other: Size) -> Int {
  (riders.get(one)?.position else 0) - (riders.get(other)?.position else 0)
}
