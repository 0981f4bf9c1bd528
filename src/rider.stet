// A rider on the road. `Rider.ride` is the only way to move one, and it can't tell the player from
// a rival, or the pack from a break.
import ./ledger { Activity, Ledger }
import ./legs { Legs }
import ./physics { Conditions, Shelter, Speed, Watts, microjoules_per_joule }
import ./roster { Entrant }
import ./stage { Grade }

const rolling_start = 9000

// What a rider tries to do for a second. They brake if they would go faster than `speed_limit`.
pub data Stroke { watts: Size, activity: Activity, speed_limit: Size? = none }

pub type Rider {
  pub readonly entrant: Entrant,
  pub readonly legs: Legs,
  pub readonly position: Size,
  pub readonly ledger: Ledger = Ledger.new(),
  // These four describe the last second.
  pub readonly speed: Speed = rolling_start,
  pub readonly watts: Watts = 0,
  pub readonly shelter: Shelter = 0,
  pub readonly activity: Activity = :sheltering,
}
  // The ledger accounts for all of the day's fatigue, once.
  claim @ledger.entries.sum(entry => entry.fatigue) == @legs.fatigue

pub fn Rider.new(entrant: Entrant, position: Size) -> Rider {
  Rider { entrant, legs: Legs.new(entrant.physique), position }
}

pub fn Rider.conditions(self, grade: Grade, shelter: Shelter) -> Conditions {
  Conditions { mass: @entrant.mass, speed: @speed, grade, shelter }
}

// Whether a second took a rider from `before` to `after` with everything paid for: the distance by
// the speed, the speed by the watts, and any watts above the threshold by the reserve.
pub spec fn is_paid_for(before: Rider, after: Rider, grade: Grade, shelter: Shelter) -> Bool {
  after.position == before.position + after.speed
    and before.conditions(grade, shelter).can_afford(after.speed, after.watts)
    and after.legs.reserve <= before.legs.reserve + before.legs.threshold() - after.watts
    and after.legs.fatigue >= before.legs.fatigue
    and after.ledger.joules() == before.ledger.joules() + after.watts
}

// Rides for a second.
pub fn Rider.ride(edit self, stroke: Stroke, grade: Grade, shelter: Shelter) {
  claim is_paid_for(old self, self, grade, shelter)
  claim @watts == min(stroke.watts, (old @legs).max_watts())

  conditions = @conditions(grade, shelter)
  watts = min(stroke.watts, @legs.max_watts())
  speed = conditions.braked_speed(watts, stroke.speed_limit)
  in_the_wind = @conditions(grade, 0).watts_for(speed)

  fatigue_before = @legs.fatigue
  @legs.pedal(watts)
  @ledger.record_second(
    stroke.activity,
    joules: watts,
    fatigue: @legs.fatigue - fatigue_before,
    joules_saved: in_the_wind - conditions.watts_for(speed),
  )

  @position += speed
  (@speed, @watts, @shelter, @activity) = (speed, watts, shelter, stroke.activity)
}

pub fn Rider.eat(edit self) {
  claim @position == old @position and @speed == old @speed and @ledger == old @ledger
  claim @legs.reserve == old @legs.reserve and @legs.fatigue == old @legs.fatigue

  @legs.eat()
}
