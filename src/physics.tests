// The pace that a 75 kg rider settles at, to the nearest km/h.
fn settled_pace(watts: Watts, grade: Grade, shelter: Shelter) -> Int {
  var conditions = Conditions { mass: 75, speed: 0, grade, shelter }
  for _ in 0..200 { conditions.speed = conditions.speed_from(watts) }
  (conditions.speed * 36 + 5000) / 10_000
}

test settled_pace {
  300, 0, 0   => 41
  300, 0, 55  => 53
  370, 80, 0  => 20
  370, 80, 55 => 21
  0, -60, 0   => 54
  0, 50, 0    => 0
}

test shelter_behind {
  2 * meter, 1  => 35
  2 * meter, 3  => 43
  2 * meter, 20 => 55
  7500, 1       => 17
  12 * meter, 9 => 0
}

test "the cost agrees with the textbook's formula" (conditions: Conditions, speed: Speed) {
  mass = F64(conditions.mass)
  (before, after) = (F64(conditions.speed) / 1000.0, F64(speed) / 1000.0)
  joules = 0.5 * mass * (after * after - before * before)
    + mass * 9.81 * (F64(conditions.grade) / 1000.0 + 0.004) * after
    + 0.5 * 1.125 * 0.32 * after.powi(3) * (1.0 - F64(conditions.shelter) / 100.0)
  expect (F64(conditions.cost(speed)) / 1e6 - joules).abs() < 0.001
}

test "more watts are never slower" (conditions: Conditions, a: Watts, b: Watts) {
  expect conditions.speed_from(min(a, b)) <= conditions.speed_from(max(a, b))
}
