// The energy model, which is the same for every rider.
//
// A rider can hold their *threshold* without touching the *reserve*. Each watt above it comes out
// of the reserve, which refills below it. All riding adds *fatigue* and burns *fuel*, and either of
// those can lower the threshold.
import ./legs_rules { can_give, has_eaten, has_pedaled, is_rested }
import ./physics { Watts }

// Fatigue and fuel are counted in millionths of this.
pub const whole = 1_000_000

pub const gels_at_start = 3
const gel_fuel = whole / 5
const digestion_per_second = 500
const seconds_to_eat = 20

// With less fuel than this, the threshold starts to fall.
pub const hungry_fuel = whole / 4

// What a second at the threshold costs. Fatigue grows with the cube of the effort.
const fatigue_at_threshold = 170
const fuel_at_threshold = 290

// The percentage of the threshold that's left to a rider who is eating or has blown up.
const limited_effort = 85

// `threshold` is in watts, and `reserve` in joules. Both are for fresh legs.
pub type Threshold = Int where 300 <= it <= 450
pub type Reserve = Int where 10_000 <= it <= 35_000
pub data Physique { threshold: Threshold, reserve: Reserve }

type Share = Int where 0 <= it <= whole

pub type Legs {
  pub readonly physique: Physique,
  pub readonly reserve: Size,
  pub readonly fatigue: Size,
  // From when the reserve runs out until a quarter of it is back.
  pub readonly is_blown: Bool = false,
  pub readonly fuel: Share = whole,
  pub readonly undigested: Share = 0,
  pub readonly gels: Size = gels_at_start,
  pub readonly seconds_of_eating: Size = 0,
}
  claim @reserve <= @physique.reserve
  claim if @reserve == 0 { @is_blown }
  claim if @is_blown { @reserve < @physique.reserve / 4 }

pub table MealRefusal | message: Str {
  no_gels             | "Your pockets are empty."
  still_full          | "The last gel hasn't gone down yet."
}

// `fatigue` is what's left from the day before.
pub fn Legs.new(physique: Physique, fatigue: Size = 0) -> Legs {
  claim is_rested(result) and result.physique == physique and result.fatigue == fatigue

  Legs { physique, reserve: physique.reserve, fatigue }
}

// What a night leaves of the fatigue. Nothing else about the legs carries over to the next day.
pub fn Legs.fatigue_by_morning(self) -> Size { min(@fatigue, whole) / 3 }

pub fn Legs.reserve_percent(self) -> Int { @reserve * 100 / @physique.reserve }
pub fn Legs.fuel_percent(self) -> Int { @fuel * 100 / whole }
pub fn Legs.freshness_percent(self) -> Int { @freshness() * 100 / whole }

fn Legs.freshness(self) -> Share { max(whole - @fatigue, 0) }

// The threshold now. Fatigue can take a quarter of it, and so can hunger.
pub fn Legs.threshold(self) -> Watts {
  spec lost = min(@fatigue, 1_000_000) / 4 + max(250_000 - @fuel, 0)
  claim result == @physique.threshold * (1_000_000 - lost) / 1_000_000
  claim 150 <= result <= @physique.threshold

  hunger = max(hungry_fuel - @fuel, 0)
  @physique.threshold * (whole - (whole - @freshness()) / 4 - hunger) / whole
}

pub fn Legs.has_kick(self) -> Bool { not @is_blown and @seconds_of_eating == 0 }

// The most that these legs can give in the next second. The kick fades as the reserve drains, and
// fatigue can halve it.
pub fn Legs.max_watts(self) -> Watts {
  claim can_give(self, result) and not can_give(self, result + 1)
  claim result <= @threshold() + @reserve

  if not @has_kick() { return @threshold() * limited_effort / 100 }
  kick = (60 + @reserve / 35) * (whole + @freshness()) / (2 * whole)
  @threshold() + min(kick, @reserve)
}

// Pedals for a second.
pub fn Legs.pedal(edit self, watts: Watts) {
  require watts <= @max_watts()
  claim has_pedaled(old self, self, watts)

  threshold = @threshold()
  if watts >= threshold {
    @reserve -= watts - threshold
  } else {
    missing = @physique.reserve - @reserve
    @reserve += ((threshold - watts) * missing).ceil_div(@physique.reserve)
  }

  @is_blown = @reserve == 0 or (@is_blown and @reserve < @physique.reserve / 4)

  effort = watts * 100 / threshold

  // These bounds on the cube keep the proof quick.
  prove if 2 * watts >= threshold { effort >= 50 and effort * effort * effort >= 125_000 }

  @fatigue += fatigue_at_threshold * effort * effort * effort / 1_000_000
  @burn_and_digest(fuel_at_threshold * effort * min(effort, 100) / 10_000)
}

// The legs after a second at `watts`, or none if they can't give that much. Claims use this to say
// that nothing else has a say in what a second costs.
pub fn Legs.after_pedaling(self, watts: Watts) -> Legs? {
  if watts > @max_watts() { return none }
  var after = copy self
  after.pedal(watts)
  after
}

// What's digested while the tank is full goes to waste.
fn Legs.burn_and_digest(edit self, burned: Size) {
  digested = min(@undigested, digestion_per_second)
  @undigested -= digested
  @fuel = (@fuel + digested - burned).clamp(0, whole)
  if @seconds_of_eating > 0 { @seconds_of_eating -= 1 }
}

pub fn Legs.meal_refusal(self) -> MealRefusal? {
  if @gels == 0 { :no_gels } else if @undigested > 0 { :still_full } else { none }
}

pub fn Legs.eat(edit self) {
  claim succeeds == (old @gels > 0 and old @undigested == 0)
  claim if succeeds { has_eaten(old self, self) } else { self == old self }

  if @meal_refusal() is some(refusal) { fail refusal }
  @gels -= 1
  @undigested = gel_fuel
  @seconds_of_eating = seconds_to_eat
}
