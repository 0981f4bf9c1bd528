// What a speed costs. Time moves a second at a time, so a watt here is also a joule.
import ./stage { Grade, meter }

// Millimeters a second. No stage is steep enough for anyone to reach the top of this range.
pub type Speed = Int where 0 <= it <= top_speed
pub type Watts = Int where 0 <= it <= 2000

// The kilograms of a rider and their bike.
pub type Mass = Int where 60 <= it <= 90

// The percentage of the air's drag that the riders ahead take away.
pub type Shelter = Int where 0 <= it <= 55

pub const top_speed = 30_000
pub const microjoules_per_joule = 1_000_000

// Tires hold a rider back as much as this grade would.
const rolling_grade = 4

// A wheel shelters from `nearest_wheel` to `farthest_wheel`, and fully as far as `close_wheel`. A
// rider who is any nearer is alongside.
pub const nearest_wheel = 1 * meter
pub const close_wheel = 3 * meter
pub const farthest_wheel = 12 * meter

// All that decides how fast a rider's next second can be, apart from their legs.
pub data Conditions { mass: Mass, speed: Speed, grade: Grade, shelter: Shelter }

// `distance` is to the nearest wheel ahead, and `riders` counts all who are near enough to help.
pub fn shelter_behind(distance: Int, riders: Size) -> Shelter {
  require nearest_wheel <= distance <= farthest_wheel and riders >= 1
  claim if distance <= close_wheel { result >= 35 }
  claim result <= 31 + 4 * riders and 9000 * result <= 55 * (12_000 - distance)

  full = 35 + 4 * min(riders - 1, 5)
  full * (farthest_wheel - max(distance, close_wheel)) / (farthest_wheel - close_wheel)
}

// The microjoules that a second at this speed loses to the air, with no shelter.
pub fn drag(speed: Speed) -> Int { speed * speed * speed * 18 / 100_000 }

// The microjoules that it takes to ride the next second at `speed`. It's negative if the rider
// would have to brake.
pub fn Conditions.cost(self, speed: Speed) -> Int {
  // Rounding aside, this is the textbook's sum of speeding up, climbing, rolling and drag.
  spec exact = 5_000_000 * @mass * (speed * speed - @speed * @speed)
    + 98_100_000 * @mass * (@grade + 4) * speed
    + 18 * speed * speed * speed * (100 - @shelter)
  claim (10_000_000 * result - exact).abs() < 40_000_000

  acceleration = @mass * (speed * speed - @speed * @speed) / 2
  lift = @mass * 981 * (@grade + rolling_grade) * speed / 100
  acceleration + lift + drag(speed) * (100 - @shelter) / 100
}

pub fn Conditions.can_afford(self, speed: Speed, watts: Watts) -> Bool {
  claim result == (@cost(speed) <= watts * 1_000_000)

  @cost(speed) <= watts * microjoules_per_joule
}

// The fewest watts that pay for `speed`, which may be more than anyone has.
pub fn Conditions.watts_for(self, speed: Speed) -> Int {
  claim result >= 0 and result * microjoules_per_joule >= @cost(speed)

  max(@cost(speed), 0).ceil_div(microjoules_per_joule)
}

pub fn Conditions.speed_from(self, watts: Watts) -> Speed {
  // The speed is paid for, and the watts wouldn't pay for the next one up.
  claim @can_afford(result, watts)
  claim result == top_speed or not @can_afford(result + 1, watts)

  if @can_afford(top_speed, watts) { return top_speed }
  var affordable = 0, too_fast = top_speed
  while too_fast - affordable > 1 {
    invariant 0 <= affordable < too_fast <= top_speed
    invariant @can_afford(affordable, watts) and not @can_afford(too_fast, watts)

    middle = (affordable + too_fast) / 2
    if @can_afford(middle, watts) { affordable = middle } else { too_fast = middle }
  }

  affordable
}

// The speed from these watts, for a rider who brakes rather than pass `limit`.
pub fn Conditions.braked_speed(self, watts: Watts, limit: Size?) -> Speed {
  claim @can_afford(result, watts)

  // Nobody loses speed that they've paid for, unless they brake to their own limit.
  claim result == @speed_from(watts) or (limit == result and result < @speed_from(watts))

  fastest = @speed_from(watts)
  if limit is some(slower) and slower < fastest and @can_afford(slower, watts) { return slower }
  fastest
}

spec fn steady_cost(mass: Mass, speed: Speed, grade: Grade, shelter: Shelter) -> Int {
  Conditions { mass, speed, grade, shelter }.cost(speed)
}

// On the flat at 40 km/h or more, one close wheel saves at least a quarter of the effort.
pub proof fn shelter_matters_on_fast_roads(mass: Mass, speed: Speed, shelter: Shelter) {
  require speed >= 11_111 and shelter >= 35
  claim 100 * steady_cost(mass, speed, 0, shelter) <= 75 * steady_cost(mass, speed, 0, 0)
}

// On 8% or more at up to 20 km/h, even a whole pack saves no more than 6%.
pub proof fn shelter_fades_on_steep_climbs(
  mass: Mass,
  speed: Speed,
  grade: Grade,
  shelter: Shelter,
) {
  require speed <= 5556 and grade >= 80
  claim 100 * steady_cost(mass, speed, grade, shelter) >= 94 * steady_cost(mass, speed, grade, 0)
}
