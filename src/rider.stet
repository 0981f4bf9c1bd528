// A rider on the road. `Rider.ride` is the only way to move one, and it can't tell the player from
// a rival, or the pack from a break.
import ./ledger { Activity, Ledger }
import ./legs { Legs }
import ./legs_rules { has_eaten, has_pedaled, is_rested }
import ./physics { Conditions, Shelter, Speed, Watts, microjoules_per_joule }
import ./roster { Entrant }
import ./stage { Grade }

const rolling_start = 9000

// What a rider tries to do for a second. They brake if they would go faster than `speed_limit`.
pub data Stroke { watts: Size, activity: Activity, speed_limit: Size? = none }

pub type Rider {
  pub readonly entrant: Entrant,
  pub readonly legs: Legs,
  pub readonly position: Size,
  pub readonly ledger: Ledger = Ledger.new(),
  // These four describe the last second.
  pub readonly speed: Speed = rolling_start,
  pub readonly watts: Watts = 0,
  pub readonly shelter: Shelter = 0,
  pub readonly activity: Activity = :sheltering,
}
  // The ledger accounts for all of the day's fatigue, once, and for none from the day before.
  claim @ledger.entries.sum(entry => entry.fatigue) == @legs.fatigue - @entrant.fatigue
  claim @legs.physique == @entrant.physique

pub fn Rider.new(entrant: Entrant, position: Size) -> Rider {
  claim is_on_start_line(result, entrant, position)

  Rider { entrant, legs: entrant.starting_legs(), position }
}

pub fn Rider.conditions(self, grade: Grade, shelter: Shelter) -> Conditions {
  claim result.mass == @entrant.mass and result.speed == @speed
  claim result.grade == grade and result.shelter == shelter

  Conditions { mass: @entrant.mass, speed: @speed, grade, shelter }
}

// Everyone starts with just the fatigue that they brought, an empty ledger and the same speed.
pub spec fn is_on_start_line(rider: Rider, entrant: Entrant, position: Int) -> Bool {
  rider.entrant == entrant
    and rider.position == position
    and rider.speed == 9000
    and is_rested(rider.legs)
    and rider.legs.fatigue == entrant.fatigue
    and rider.ledger.seconds() == 0
    and rider.ledger.joules() == 0
}

// Whether a second took a rider from `before` to `after` with everything paid for: the distance by
// the speed, the speed by the watts, and the watts by the legs, at the price that anyone pays.
pub spec fn is_paid_for(before: Rider, after: Rider, grade: Grade, shelter: Shelter) -> Bool {
  after.entrant == before.entrant
    and after.position == before.position + after.speed
    and before.conditions(grade, shelter).can_afford(after.speed, after.watts)
    and has_pedaled(before.legs, after.legs, after.watts)
    and before.legs.after_pedaling(after.watts) == after.legs
    and after.shelter == shelter
    and is_recorded(before, after)
}

// Whether the watts wouldn't have paid for any more speed than the rider got.
pub spec fn is_unbraked(before: Rider, after: Rider, grade: Grade) -> Bool {
  after.speed == 30_000
    or not before.conditions(grade, after.shelter).can_afford(after.speed + 1, after.watts)
}

// The ledger has the second once, under what the rider was doing.
spec fn is_recorded(before: Rider, after: Rider) -> Bool {
  (was, now) = (before.ledger.spent_on(after.activity), after.ledger.spent_on(after.activity))
  after.ledger.seconds() == before.ledger.seconds() + 1
    and after.ledger.joules() == before.ledger.joules() + after.watts
    and now.seconds == was.seconds + 1
    and now.joules == was.joules + after.watts
    and now.fatigue == was.fatigue + after.legs.fatigue - before.legs.fatigue
    and every other: Activity {
      if other != after.activity {
        after.ledger.spent_on(other) == before.ledger.spent_on(other)
      }
    }
}

// Whether a gel is all that has changed.
pub spec fn has_only_eaten(before: Rider, after: Rider) -> Bool {
  has_eaten(before.legs, after.legs)
    and after.entrant == before.entrant
    and after.position == before.position
    and after.ledger == before.ledger
    and after.speed == before.speed
    and after.watts == before.watts
    and after.shelter == before.shelter
    and after.activity == before.activity
}

// Rides for a second.
pub fn Rider.ride(edit self, stroke: Stroke, grade: Grade, shelter: Shelter) {
  claim is_paid_for(old self, self, grade, shelter)
  claim @watts == min(stroke.watts, (old @legs).max_watts())
  claim @activity == stroke.activity
  claim if stroke.speed_limit is none { is_unbraked(old self, self, grade) }

  // Shelter is credited with what the same speed would have cost more in the wind.
  claim @ledger.joules_saved - old @ledger.joules_saved
    == (old self).conditions(grade, 0).watts_for(@speed)
      - (old self).conditions(grade, shelter).watts_for(@speed)

  conditions = @conditions(grade, shelter)
  watts = min(stroke.watts, @legs.max_watts())
  speed = conditions.braked_speed(watts, stroke.speed_limit)
  in_the_wind = @conditions(grade, 0).watts_for(speed)

  fatigue_before = @legs.fatigue
  @legs.pedal(watts)
  @ledger.record_second(
    stroke.activity,
    joules: watts,
    fatigue: @legs.fatigue - fatigue_before,
    joules_saved: in_the_wind - conditions.watts_for(speed),
  )

  @position += speed
  (@speed, @watts, @shelter, @activity) = (speed, watts, shelter, stroke.activity)
}

pub fn Rider.eat(edit self) {
  claim succeeds == (old @legs.gels > 0 and old @legs.undigested == 0)
  claim if succeeds { has_only_eaten(old self, self) } else { self == old self }

  @legs.eat()
}

// Two riders with the same weight, legs and speed get just the same from the same effort, whatever
// their names and talents, wherever they are and however they got there.
pub fn is_same_for_both(
  take one: Rider,
  take other: Rider,
  stroke: Stroke,
  grade: Grade,
  shelter: Shelter,
) -> Bool {
  require one.entrant.mass == other.entrant.mass
  require one.legs == other.legs and one.speed == other.speed
  claim result

  one.ride(stroke, grade, shelter)
  other.ride(stroke, grade, shelter)
  one.watts == other.watts and one.legs == other.legs and one.speed == other.speed
}
