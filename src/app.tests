// The rules of rolling home. The rest of the app is tested by its keys, in view.tests and screens/.
import ./game { game_of }
import ./helpers { Percent, finish_time, others_in_group, quintal, racing_on, ride_to }
import ./orders { Effort }
import ./race { Race, race_of }
import ./rider { under_way }
import ./roster { Entrant, entrants }

// The milliseconds by which the player finished behind each of these riders, the most first.
fn deficits(race: Race, ids: [Size]) -> List<Int> {
  ids.map(id => (finish_time(race) - finish_time(race, id)).ms()).sorted().reversed()
}

// The rest of the race for a player who presses s and one effort's key.
fn sat_in(take game: Game, effort: Effort) -> Race {
  game.command(:sit_in)
  game.command(:set_effort(effort))
  while not game.race.is_over() { game.advance() }
  game.race
}

// The soonest of the nine rides that ends within 10 seconds of one of these riders, or else between
// two of them.
fn soonest_way_home(app: App, others: [Size]) -> Race {
  rides = homeward.paces
    .map(pace => app.trial_ride_home(pace, others).game.race)
    .sorted_by(ride => finish_time(ride))
  rides.first_where(ride => deficits(ride, others).any(gap => gap.abs() <= 10_000))
    else rides.first_where(ride => {
      deficits(ride, others).any(gap => gap > 0) and deficits(ride, others).any(gap => gap < 0)
    })
    else panic("it should have been refused")
}

// Rolls home, and checks all that has to hold whether or not it's refused.
fn App.check_rolling_home(edit self) {
  before = copy self
  others = others_in_group(before.game.race)
  @phase = :abandoning
  @roll_home()
  if @phase is :racing {
    expect @game.race.riders == before.game.race.riders
    expect @game.race.orders == before.game.race.orders
    expect @diary == before.diary and @rolled_home_from is none
    expect (@refusal == "You have no group to roll home with.") == others.is_empty()
    if others.is_empty() { return }
    expect @refusal == "You don't have the legs to stay with this group."
    for effort in Effort.all {
      expect deficits(sat_in(copy before.game, effort), others).all(gap => gap.abs() > 10_000)
    }

    return
  }

  expect @game.race.finishes == soonest_way_home(before, others).finishes
  gaps = deficits(@game.race, others)
  expect @game.race.finishes.size == 24 and gaps[0] >= -10_000 and gaps[gaps.size - 1] <= 10_000
  (was, you) = (before.game.race.riders[player], @game.race.riders[player])
  expect you.legs.gels == was.legs.gels
  expect you.ledger.spent_on(:attacking) == was.ledger.spent_on(:attacking)
  expect you.ledger.spent_on(:covering) == was.ledger.spent_on(:covering)
  expect @game.race.orders[player].pulls == before.game.race.orders[player].pulls
  expect @diary.between(0, you.position + 1).seconds == you.ledger.seconds()
}

type Habits = List<Command> where it.size <= 2
type LastKeys = List<Command> where it.size <= 4

test "rolling home finishes with the group, or is refused for a reason and changes nothing" (
  day: Day,
  percent_left: Percent,
  habits: Habits,
  last_keys: LastKeys,
) {
  set_time_limit(120s)
  var app = racing_on(day % stages.size, day)

  // At 0, there would be no ride left to end.
  ride_to(edit app, :meters_left(440 * max(percent_left, 1)), habits)
  for command in last_keys { app.command(command) }
  app.check_rolling_home()
}

// The player has followed every attack so far, and hasn't eaten.
fn worn_out(day: Day, meters_left: Int) -> App {
  var app = racing_on(day % stages.size, day)
  ride_to(edit app, :meters_left(meters_left), [:cover])
  app
}

test "rolling home is refused when the legs can't hold the group, and the race goes on the same" {
  var app = worn_out(6, 6000)
  untouched = sat_in(copy app.game, :limit)
  app.check_rolling_home()
  expect app.refusal == "You don't have the legs to stay with this group."
  expect sat_in(app.game, :limit).riders == untouched.riders
}

test "a refusal leaves an attack under way" {
  var app = racing_on(0, 0)
  app.command(:set_effort(:hard))
  while not others_in_group(app.game.race).is_empty() {
    app.command(:attack)
    app.beat()
  }

  app.check_rolling_home()
  orders = app.game.race.orders[player]
  expect app.phase is :racing and orders.tactic is :attack(_) and orders.effort is :hard
}

const wouters = 22

// A race with 2.5 km of Pic du Corbeau to go. These riders are 14 m apart, in this order and with
// these percentages of freshness and fuel. The rest are tired, and at this many meters along.
fn on_the_last_climb(group: [(Size, Size, Size)], rest_at: Size) -> App {
  riders = List.filled_by(entrants.size, id => {
    place = group.find_where(each => each.0 == id)
    (_, freshness, fuel) = place.map(at => group[at]) else (id, 40, 100)
    meters = place.map(at => 45_500 - 14 * at) else (rest_at - id)
    entrant = Entrant { ..entrants[id], fatigue: 10_000 * (100 - freshness) }
    under_way(entrant, meters, km_an_hour: 15, fuel: fuel)
  })

  App { ..racing_on(0, 0), game: game_of(race_of(stages[0], riders)) }
}

test "rolling home stays with the group where only sitting in wouldn't" {
  // At effort 4, the player would be dropped, or else would leave a tired companion for the pack.
  is_dropped = each(true, false)
  var app = if is_dropped {
    worn_out(2, 6000)
  } else {
    on_the_last_climb([(player, 100, 100), (quintal, 20, 15)], rest_at: 45_450)
  }

  others = others_in_group(app.game.race)
  gaps = deficits(sat_in(copy app.game, :limit), others)
  expect gaps.all(gap => if is_dropped { gap > 10_000 } else { gap < -10_000 })
  app.check_rolling_home()
  expect deficits(app.game.race, others).any(gap => gap.abs() <= 10_000)
}

// Pic du Corbeau at 40:00 on day 32, for a player who presses f at 3:27 and nothing else.
fn in_the_break() -> App {
  var app = racing_on(0, 32)
  ride_to(edit app, :time(3m + 27s))
  app.command(:cover)
  ride_to(edit app, :time(40m))
  app
}

test "a finish with a part of the group is chosen over a sooner one between two parts" {
  set_time_limit(120s)
  var app = in_the_break()
  others = others_in_group(app.game.race)
  sooner = sat_in(copy app.game, :limit)
  expect homeward.arrival(sooner.finishes, others) is :between_companions
  app.check_rolling_home()
  expect deficits(app.game.race, others).any(gap => gap.abs() <= 10_000)
  expect finish_time(sooner) < finish_time(app.game.race)
}

test "a finish between two parts of the group will do if there's no other" {
  var app =
    on_the_last_climb([(quintal, 100, 100), (player, 66, 100), (wouters, 0, 0)], rest_at: 47_500)
  others = others_in_group(app.game.race)
  app.check_rolling_home()
  expect app.phase is :finished(_)
    and deficits(app.game.race, others).all(gap => gap.abs() > 10_000)
}

test "rolling home on Pic du Corbeau doesn't throw away minutes" {
  set_time_limit(120s)
  day = each(32, 30)
  var app = if day == 32 { in_the_break() } else { racing_on(0, day) }
  others = others_in_group(app.game.race)
  first_pace = app.trial_ride_home(homeward.paces[0], others).game.race
  untouched = sat_in(copy app.game, :limit)
  app.check_rolling_home()
  expect deficits(first_pace, others).any(gap => gap.abs() <= 10_000)
  expect finish_time(app.game.race) < finish_time(first_pace) - 90s

  // On day 32, pressing nothing doesn't end within 10 seconds of any of the group.
  if day == 30 {
    expect deficits(untouched, others).any(gap => gap.abs() <= 10_000)
    expect finish_time(app.game.race) <= finish_time(untouched)
  }
}
