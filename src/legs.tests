// The same legs, with these percentages of their reserve and their fuel left.
pub fn drained(legs: Legs, reserve: Size, fuel: Size) -> Legs {
  Legs {
    ..legs,
    reserve: (legs.physique.reserve * reserve).ceil_div(100),
    is_blown: reserve == 0,
    fuel: whole * fuel / 100,
  }
}

fn fresh_legs() -> Legs { Legs.new(Physique { threshold: 360, reserve: 20_000 }) }

// Rides at this percentage of the threshold, or as near to it as the legs allow.
fn Legs.ride_for(edit self, seconds: Int, effort: Int) {
  for _ in 0..seconds { @pedal(min(@threshold() * effort / 100, @max_watts())) }
}

test "a burst drains the reserve, and rest brings back all but the fatigue" {
  var legs = fresh_legs()
  legs.ride_for(15, 400)
  expect 55 <= legs.reserve_percent() <= 65 and 96 <= legs.freshness_percent() <= 98

  fatigue = legs.fatigue
  legs.ride_for(600, 0)
  expect legs.reserve_percent() == 100 and legs.fatigue == fatigue
}

test "the reserve comes back sooner at an easy pace than at a hard one" {
  var easy = fresh_legs()
  easy.ride_for(30, 400)
  var hard = copy easy
  easy.ride_for(120, 50)
  hard.ride_for(120, 95)
  expect easy.reserve_percent() > 75 and hard.reserve_percent() < 50
}

test "a rider who empties the reserve can't reach the threshold until a quarter is back" {
  var legs = fresh_legs()
  while legs.reserve > 0 { legs.ride_for(1, 140) }
  while legs.reserve_percent() < 25 {
    expect legs.is_blown and legs.max_watts() < legs.threshold()
    legs.ride_for(1, 400)
  }

  expect not legs.is_blown and legs.max_watts() > legs.threshold()
}

test "half an hour at the threshold lowers it, and blunts the kick" {
  var legs = fresh_legs()
  legs.ride_for(1800, 100)
  expect legs.reserve_percent() == 100 and legs.freshness_percent() == 69
  expect legs.threshold() == 332
  expect legs.max_watts() - 332 < fresh_legs().max_watts() - 360
}

test "a rider who eats keeps more of the threshold in a long ride" {
  var fed = fresh_legs(), unfed = fresh_legs()
  for _ in 0..3 {
    fed.ride_for(1700, 80)
    unfed.ride_for(1700, 80)
    fed.eat()
  }

  expect fed.fuel > hungry_fuel and unfed.fuel < hungry_fuel
  expect fed.threshold() > unfed.threshold() + 50
}

test "eating holds a rider back for 20 seconds, and a gel takes minutes to count" {
  var legs = fresh_legs()
  legs.ride_for(1800, 100)
  fuel = legs.fuel
  legs.eat()
  legs.ride_for(19, 0)
  expect legs.max_watts() < legs.threshold() and legs.fuel < fuel + gel_fuel / 10
  legs.ride_for(1, 0)
  expect legs.max_watts() > legs.threshold()
  legs.ride_for(380, 0)
  expect legs.fuel == fuel + gel_fuel
}

test "there are three gels, to be eaten one at a time" {
  var legs = fresh_legs()
  for left in reverse 0..3 {
    legs.eat()
    expect legs.gels == left
    if left > 0 { expect legs.eat() fails :still_full }
    legs.ride_for(400, 50)
  }

  expect legs.eat() fails :no_gels
}

fn freshness_after_a_night(fatigue: Size) -> Int {
  evening = Legs { ..fresh_legs(), fatigue }
  Legs.new(evening.physique, evening.fatigue_by_morning()).freshness_percent()
}

test freshness_after_a_night {
  0         => 100
  600_000   => 80
  600_002   => 80
  600_003   => 79
  660_000   => 78
  1_040_000 => 66
  9_000_000 => 66
}

test "a night mends all but a third of the fatigue, which weakens the legs as any fatigue does" {
  physique = Physique { threshold: 376, reserve: 23_000 }
  evening = Legs { physique, reserve: 0, fatigue: 600_000, is_blown: true, fuel: 0, gels: 0 }
  legs = Legs.new(physique, evening.fatigue_by_morning())
  expect legs.freshness_percent() == 80 and legs.threshold() == 357 and legs.has_kick()
  expect legs.reserve_percent() == 100 and legs.fuel_percent() == 100 and legs.gels == 3
}
