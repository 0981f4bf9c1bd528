import ./legs { drained }
import ./roster { entrants, player }

// A rider who is this many meters along the road, with these percentages of reserve and fuel.
pub fn under_way(
  entrant: Entrant,
  meters: Size,
  km_an_hour: Size,
  reserve: Size = 100,
  fuel: Size = 100,
) -> Rider {
  Rider {
    entrant,
    legs: drained(entrant.starting_legs(), reserve, fuel),
    position: 1000 * meters,
    speed: km_an_hour * 10_000 / 36,
  }
}

fn after_a_minute(entrant: Entrant, stroke: Stroke, grade: Grade, shelter: Shelter) -> Rider {
  var rider = Rider.new(entrant, 0)
  for _ in 0..60 { rider.ride(stroke, grade, shelter) }
  rider
}

test "a rival with the player's body gets the same from the same efforts" (
  seconds: List<(Stroke, Grade, Shelter)>,
) {
  var you = Rider.new(entrants[player], 0)
  var twin = Rider.new(Entrant { ..entrants[player], name: "Twin", talent: :diesel }, 0)
  for (stroke, grade, shelter) in seconds {
    you.ride(stroke, grade, shelter)
    twin.ride(stroke, grade, shelter)
    expect you.position == twin.position and you.legs == twin.legs
  }
}

test "the ledger records a minute under its activity" {
  rider = after_a_minute(entrants[player], Stroke { watts: 300, activity: :leading }, 0, 0)
  spent = rider.ledger.spent_on(:leading)
  expect spent.seconds == 60 and spent.joules == 18_000 and spent.fatigue == rider.legs.fatigue
  expect rider.ledger.joules_saved == 0
}

test "the ledger records what shelter saved" {
  stroke = Stroke { watts: 250, activity: :sheltering }
  expect 5500 < after_a_minute(entrants[player], stroke, 0, 35).ledger.joules_saved < 6000
  expect after_a_minute(entrants[player], stroke, 100, 35).ledger.joules_saved < 500
}

test "a rider can brake on a descent, but a speed limit is no help up a climb" {
  stroke = Stroke { watts: 0, activity: :alone, speed_limit: 10_000 }
  expect after_a_minute(entrants[player], stroke, -80, 0).speed == 10_000
  expect after_a_minute(entrants[player], stroke, 80, 0).speed == 0
}

test "the ledger leaves out the fatigue that a rider brought to the start" {
  var rider = Rider.new(Entrant { ..entrants[player], fatigue: 200_000 }, 0)
  expect rider.legs.freshness_percent() == 80 and rider.ledger.fatigue() == 0
  while rider.legs.fatigue < 660_000 { rider.ride(Stroke { watts: 300, activity: :alone }, 0, 0) }
  expect rider.ledger.fatigue() / 1000 == 460
}
