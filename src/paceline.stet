// How orders become pedaling. In each group one rider sets the pace, and the others try to hold a
// place in the line behind. This only chooses what each rider attempts, and moves nobody.
import ./orders { Effort, Orders }
import ./paceline_rules { Bunch, is_next_ahead }
import ./physics { Conditions, Speed }
import ./rider { Rider, Stroke }
import ./road { Group }
import ./stage { climbing_grade }

// The first few ride in single file, and the rest bunch up behind them.
const single_file = 4
const wheel_spacing = 2200
const bunch_spacing = 900

// A rider this near to a place in the line can take it.
const reach = 3500

// Uphill, a worker with at least this percentage of the best power for weight takes their turn. The
// margin lets riders who are about equal share a climb, where otherwise the best would lead it all.
const least_climbing_percent = 96

// A worker doesn't wait for a wheel that's farther ahead than this.
const open_road = 5000

// How much faster than an attacker someone may go to catch their wheel, in millimeters a second.
const cover_closing_speed = 3000

// A follower only brakes at this many millimeters a second over the speed that they want, which is
// about 1 km/h. Braking throws away speed that was paid for, so a little extra is left to fade.
const braking_margin = 300

// The race as it stands. Each list has an item for every rider.
pub data Field { riders: [Rider], orders: [Orders], conditions: [Conditions] }

pub spec fn Field.has(self, group: Group) -> Bool {
  @riders.size == @orders.size == @conditions.size and every later, id in group.members {
    id < @riders.size and not group.members[..later].has(id)
  }
}

pub spec fn Field.bunch(self, group: Group) -> Bunch {
  is_climbing = @conditions.get(group.members[0]) is some(head) and head.grade >= 40
  Bunch { members: group.members, riders: @riders, orders: @orders, is_climbing }
}

// The worker whose turn it is, or none if nobody near the front is willing.
fn Field.pacesetter(self, group: Group) -> Size? {
  proved require @has(group)
  spec bunch = @bunch(group)
  claim if result is some(chosen) {
    group.members.has(chosen) and bunch.may_lead(chosen) and every other in group.members {
      not (bunch.may_lead(other) and bunch.is_earlier(other, chosen))
    }
  } else {
    every other in group.members { not bunch.is_ready(other) }
  }

  queue = @turn_order(group)
  front = try queue.map(id => @riders[id].position).max()
  ready = queue.filter(id => @orders[id].tactic is :work and @is_near(id, front))
  prove every id in group.members { ready.has(id) == bunch.is_ready(id) }
  prove every id in ready {
    bunch.must_give_way(id) == ready.any(other => @gives_way(group, id, other))
  }

  prove every later, id in ready {
    every earlier in 0..later { not bunch.is_earlier(id, ready[earlier]) }
  }

  // Someone is left, since whoever offers the most gives way to nobody.
  prove if ready.max_by(id => bunch.offer(id)) is some(keenest) {
    ready.has(keenest) and not bunch.must_give_way(keenest)
  }

  id = try ready.first_where(id => not ready.any(other => @gives_way(group, id, other)))
  id
}

// Whether one worker has to let another have a turn first, wherever the two are in the queue.
fn Field.gives_way(self, group: Group, id: Size, other: Size) -> Bool {
  @orders[id].has_kept_waiting(@orders[other])
    and @offer(other) > @offer(id)
    and not @is_climbing(group)
}

// The watts that a rider's legs give at their effort just now.
fn Field.offer(self, id: Size) -> Size { @orders[id].effort.watts(@riders[id].legs) }

fn Field.milliwatts_per_kilogram(self, id: Size) -> Int {
  1000 * @offer(id) / @riders[id].entrant.mass
}

fn Field.is_climbing(self, group: Group) -> Bool {
  @conditions[group.head()].grade >= climbing_grade
}

fn Field.is_near(self, id: Size, position: Int) -> Bool { position - @riders[id].position <= reach }

// The queue for the front: the workers in the order of their turns, and then those who sit in. A
// worker who would slow the group down waits behind the others. Uphill that goes by power for
// weight, and elsewhere any turn but an easy one will do.
fn Field.turn_order(self, group: Group) -> List<Size> {
  proved require @has(group)
  claim every id in result {
    group.members.has(id) and @orders[id].tactic is :work | :sit_in
  }

  claim every id in group.members {
    if @orders[id].tactic is :work | :sit_in { result.has(id) }
  }

  claim every later, id in result {
    every earlier in 0..later { result[earlier] != id }
  }

  claim every later, id in result {
    every earlier in 0..later {
      if @orders[id].tactic is :work { not @bunch(group).is_earlier(id, result[earlier]) }
    }
  }

  workers = group.members.filter(id => @orders[id].tactic is :work)
  sitters = group.members.filter(id => @orders[id].tactic is :sit_in)
  if not @is_climbing(group) {
    return workers.sorted_by(id => (@orders[id].effort is :easy, @orders[id].ticket)) + sitters
  }

  best = workers.map(id => @milliwatts_per_kilogram(id)).max() else return sitters
  workers.sorted_by(id => {
    (100 * @milliwatts_per_kilogram(id) < least_climbing_percent * best, @orders[id].ticket)
  }) + sitters
}

// The line as it should be on the road. That's the order of turns, except that a worker moves up if
// someone earlier has to give way to them, since they might otherwise never come near enough to
// take over.
fn Field.road_order(self, group: Group) -> List<Size> {
  proved require @has(group)

  queue = @turn_order(group)
  var moving_up = List<Size>()
  for at, id in queue {
    if queue[..at].any(earlier => @gives_way(group, earlier, id)) { moving_up.push(id) }
  }

  queue.sorted_by(id => not moving_up.has(id))
}

// Whether this stroke is as the rider ordered. Only someone who follows a wheel ever brakes.
pub spec fn Field.is_chosen(self, group: Group, id: Size, stroke: Stroke) -> Bool {
  require id < @riders.size and id < @orders.size

  @bunch(group).is_as_ordered(id, stroke.activity, stroke.watts)
    and (stroke.speed_limit is none or @bunch(group).may_brake(id, stroke.activity))
}

// Whether someone is on the front of the group's line, if it has one.
pub spec fn Field.is_led(self, group: Group, strokes: [Stroke]) -> Bool {
  if any id in group.members { @bunch(group).is_in_line(id) } {
    any id in group.members { strokes.get(id)?.activity is some(:leading | :alone) }
  }
}

// Sets the stroke of each rider in the group.
pub fn Field.choose_strokes(self, group: Group, edit strokes: [Stroke]) {
  proved require @has(group) and strokes.size == @riders.size
  claim @is_led(group, strokes)
  claim every id, stroke in strokes {
    if group.members.has(id) { @is_chosen(group, id, stroke) } else { stroke == (old strokes)[id] }
  }

  @choose_for_attacks(group, edit strokes)

  line = @road_order(group)

  // For want of a worker, whoever is farthest along is left on the front.
  leader = @pacesetter(group) else line.max_by(id => @riders[id].position) else return
  prove @bunch(group).is_due_to_lead(leader)
  is_alone = line.size == 1 and not @is_followed(group, leader)
  strokes[leader] = @leading_stroke(leader, is_alone)
  prove if line.size > 1 {
    line[0] != line[1] and group.members.has(line[0]) and group.members.has(line[1])
  }

  prove @is_chosen(group, leader, strokes[leader])

  @choose_for_followers(group, line, leader, edit strokes)
}

// Sets the strokes of those who are out of the line, since they're attacking or following an
// attack.
fn Field.choose_for_attacks(self, group: Group, edit strokes: [Stroke]) {
  proved require @has(group) and strokes.size == @riders.size
  claim every id, stroke in strokes {
    if group.members.has(id) and @orders[id].tactic is :attack(_) | :cover(_, _) {
      @is_chosen(group, id, stroke)
    } else {
      stroke == (old strokes)[id]
    }
  }

  for at, id in group.members {
    invariant every other, stroke in strokes {
      if group.members[..at].has(other) and @orders[other].tactic is :attack(_) | :cover(_, _) {
        @is_chosen(group, other, stroke)
      } else {
        stroke == (old strokes)[other]
      }
    }

    match @orders[id].tactic {
      :attack(_) => strokes[id] = @attacking_stroke(id)
      :cover(attacker, _) => strokes[id] = @covering_stroke(id, attacker)
      :sit_in | :work => {}
    }
  }
}

// Sets the strokes of the rest of the line, who each make for their place behind the leader.
fn Field.choose_for_followers(
  self,
  group: Group,
  line: [Size],
  leader: Size,
  edit strokes: [Stroke],
) {
  proved require @has(group) and strokes.size == @riders.size
  proved require @bunch(group).is_due_to_lead(leader)
  proved require every id in line { group.members.has(id) and @bunch(group).is_in_line(id) }
  claim every id, stroke in strokes {
    if id != leader and line.has(id) {
      @is_chosen(group, id, stroke)
    } else {
      stroke == (old strokes)[id]
    }
  }

  // A rider who can't reach their place leaves it to the next, so the line closes up past them.
  var place = 1
  for at, id in line {
    invariant every other, stroke in strokes {
      if other != leader and line[..at].has(other) {
        @is_chosen(group, other, stroke)
      } else {
        stroke == (old strokes)[other]
      }
    }

    if id == leader { continue }
    position = @riders[leader].position - distance_back(place)
    strokes[id] = @following_stroke(group, id, leader, position)
    if @is_near(id, position) { place += 1 }
  }
}

// Those who followed an attack stay on that wheel, and out of the line, for a while after it ends.
fn Field.is_followed(self, group: Group, id: Size) -> Bool {
  group.members.any(other => @orders[other].tactic is :cover(wheel, _) and wheel == id)
}

// The nearest rider in the group who is ahead of this one.
pub fn next_ahead(riders: [Rider], group: Group, id: Size) -> Size? {
  claim if result is some(wheel) {
    group.members.has(wheel) and is_next_ahead(riders, group.members, id, wheel)
  } else {
    every other in group.members { riders[other].position <= riders[id].position }
  }

  group.members
    .filter(other => riders[other].position > riders[id].position)
    .min_by(other => riders[other].position)
}

pub fn distance_back(place: Size) -> Int {
  min(place, single_file) * wheel_spacing + max(place - single_file, 0) * bunch_spacing
}

// Someone who is left on the front without wanting to be only turns the pedals over.
fn Field.leading_stroke(self, id: Size, is_alone: Bool) -> Stroke {
  effort = if is_alone or @orders[id].tactic is :work { @orders[id].effort } else { Effort.easy }
  Stroke {
    watts: effort.watts(@riders[id].legs),
    activity: if is_alone { :alone } else { :leading },
  }
}

// The stroke that makes for a position in the line. With nobody to wait for, a worker goes at no
// less than their own effort, and stays off the brakes.
fn Field.following_stroke(self, group: Group, id: Size, leader: Size, position: Int) -> Stroke {
  proved require @has(group) and @bunch(group).is_due_to_lead(leader)
  proved require id != leader and group.members.has(id) and @bunch(group).is_in_line(id)
  claim @is_chosen(group, id, result)

  pace = @riders[leader].speed
  speed = @speed_toward(id, position, pace, line_closing_speed(pace))
  watts = min(@watts_toward(id, speed), @orders[id].wheel_effort().watts(@riders[id].legs))
  if @rides_on(group, id, leader) {
    Stroke { watts: max(watts, @offer(id)), activity: :sheltering }
  } else {
    Stroke { watts, activity: :sheltering, speed_limit: speed + braking_margin }
  }
}

// Whether this is a worker with nobody to wait for, since no wheel is near or no worker is leading.
fn Field.rides_on(self, group: Group, id: Size, leader: Size) -> Bool {
  if @orders[id].tactic is not :work { return false }
  if @orders[leader].tactic is not :work { return true }
  wheel = next_ahead(@riders, group, id) else return false
  @riders[wheel].position - @riders[id].position > open_road
}

// How much faster or slower than the line someone goes to reach their place in it, in millimeters a
// second. It's mostly a share of the pace, since a fixed speed would be a sprint on a steep climb
// and a crawl on the flat. The fixed part keeps a slow line closing up.
fn line_closing_speed(pace: Speed) -> Size { 200 + pace / 16 }

fn Field.attacking_stroke(self, id: Size) -> Stroke {
  Stroke { watts: @riders[id].legs.max_watts(), activity: :attacking }
}

fn Field.covering_stroke(self, id: Size, attacker: Size) -> Stroke {
  wheel = @riders[attacker]
  speed = @speed_toward(id, wheel.position - wheel_spacing, wheel.speed, cover_closing_speed)
  Stroke {
    watts: @watts_toward(id, speed),
    activity: :covering,
    speed_limit: speed + braking_margin,
  }
}

// The speed that brings a rider gently to a position that's moving at `pace`.
fn Field.speed_toward(self, id: Size, position: Int, pace: Speed, closing_speed: Size) -> Speed {
  correction = ((position - @riders[id].position) / 6).clamp(-closing_speed, closing_speed)
  (pace + correction).clamp(0, physics.top_speed)
}

// Aiming a third of the way at a time spares the legs a spike at each change of pace.
fn Field.watts_toward(self, id: Size, speed: Speed) -> Size {
  @conditions[id].watts_for((2 * @riders[id].speed + speed) / 3)
}
