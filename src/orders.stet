// What a rider is trying to do. The player and the rivals choose from the same orders.
import ./legs { Legs }

// How hard to ride in the wind, and the most to spend on holding a wheel.
pub table Effort | title: Str | percent_of_threshold: Size {
  easy           | "easy"     | 55
  steady         | "steady"   | 72
  tempo          | "tempo"    | 87
  limit          | "limit"    | 100
  hard           | "hard"     | 112
  flat_out       | "flat out" | 140
}

pub type Tactic =
  | sit_in
  | work  // share turns on the front
  | attack(seconds_left: Size)
  | cover(attacker: Size, seconds_left: Size)

pub const attack_seconds = 15
pub const cover_seconds = 25
pub const turn_seconds = 30

pub data Orders {
  effort: Effort = :limit,
  tactic: Tactic = :sit_in,
  // A place in the queue for turns, the lowest first. The end of a turn sets it to that second,
  // which is the back of the queue, and `take_front` sets it below everyone's.
  ticket: Int = 0,
  seconds_into_turn: Size = 0,
  // Each second that they've worked on the front since their last attack, and when they last saw a
  // turn through. These two say who has to give way. Unlike the ticket, no command changes them, so
  // asking for the front can't wipe them.
  pulls: List<Size> = [],
  turn_ended: Size = 0,
  // This goes on counting when an attack is prolonged.
  seconds_into_attack: Size = 0,
}

pub fn Effort.watts(self, legs: Legs) -> Size {
  claim legs.threshold() <= 2 * result and result <= legs.max_watts()

  // Effort 4 is the limit, so only 5 and 6 drain the reserve.
  claim if not legs.has_kick() or self is :easy | :steady | :tempo {
    result < legs.threshold()
  } else if self is :limit {
    result == legs.threshold()
  } else {
    result > legs.threshold()
  }

  min(legs.threshold() * @percent_of_threshold / 100, legs.max_watts())
}

// The most to spend on holding a wheel. Someone who offers soft turns still means to stay in line.
pub fn Orders.wheel_effort(self) -> Effort {
  claim result == @effort or (@tactic is :work and result is :limit)

  if @tactic is :work and @effort.percent_of_threshold < 100 { :limit } else { @effort }
}

// Starts working, ahead of everyone who is waiting for a turn.
pub fn Orders.take_front(edit self, now: Size) {
  // This ticket is negative even at second 0, so it's before all who have just waited. It falls as
  // the race goes on, so it's also before anyone who asked for the front earlier.
  (@tactic, @ticket, @seconds_into_turn) = (:work, -1 - now, 0)
}

// Whether the other is a worker who hasn't finished a turn in the time that this rider has had a
// whole one.
pub fn Orders.has_kept_waiting(self, other: Orders) -> Bool {
  other.tactic is :work
    and @pulls.get(@pulls.size - turn_seconds) is some(began)
    and began > other.turn_ended
}

// What a second does to orders. A turn ends after 30 seconds on the front, which sends the rider to
// the back of the queue, and only the end of an attack puts someone to work without their asking.
pub spec fn has_aged(before: Orders, after: Orders, now: Int, was_pulling: Bool) -> Bool {
  pulled = before.seconds_into_turn + if was_pulling { 1 } else { 0 }
  if after.turn_ended != (if pulled >= 30 { now } else { before.turn_ended }) { return false }
  if not is_tallied(before, after, now, was_pulling) { return false }
  after.effort == before.effort and match before.tactic {
    :sit_in | :work => after.tactic == before.tactic
      and if pulled >= 30 {
        after.ticket == now and after.seconds_into_turn == 0
      } else {
        after.ticket == before.ticket and after.seconds_into_turn == pulled
      }
    :attack(left) => if left > 1 {
      after.tactic == :attack(left - 1)
    } else {
      after.tactic is :work
    }
    :cover(id, left) => if left > 1 {
      after.tactic == :cover(id, left - 1)
    } else {
      after.tactic is :sit_in
    }
  }
}

// Every second on the front is kept, and only the end of an attack starts the count again.
spec fn is_tallied(before: Orders, after: Orders, now: Int, was_pulling: Bool) -> Bool {
  if before.tactic is :attack(..=1) { return after.pulls.is_empty() }
  if was_pulling { after.pulls == before.pulls + [now] } else { after.pulls == before.pulls }
}

pub fn Orders.pass_second(edit self, now: Size, is_pulling: Bool) {
  claim has_aged(old self, self, now, is_pulling)

  @seconds_into_attack = if @tactic is :attack(_) { @seconds_into_attack + 1 } else { 0 }
  if is_pulling {
    @seconds_into_turn += 1
    @pulls.push(now)
  }

  if @seconds_into_turn >= turn_seconds {
    (@ticket, @turn_ended, @seconds_into_turn) = (now, now, 0)
  }

  match @tactic {
    :sit_in | :work => {}
    :attack(left) if left > 1 => @tactic = :attack(left - 1)
    :attack(_) => {
      @pulls.clear()
      @take_front(now)
    }
    :cover(attacker, left) if left > 1 => @tactic = :cover(attacker, left - 1)
    :cover(_, _) => @tactic = :sit_in
  }
}

test "an attacker goes on to work, and whoever followed goes on to sit in" {
  var attacker = Orders { tactic: :attack(2) }, follower = Orders { tactic: :cover(0, 2) }
  for now in 0..2 {
    expect attacker.tactic is :attack(_) and follower.tactic is :cover(_, _)
    attacker.pass_second(now, false)
    follower.pass_second(now, false)
  }

  expect attacker.tactic == :work and follower.tactic == :sit_in
}
