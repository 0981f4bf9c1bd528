import ./app { Day, StageIndex }
import ./helpers {
  Body, Idling, Percent, SittingOn, advance_watching_workers, can_take_over, freeload, game_on,
  last_feet, offer, offers_more,
}
import ./orders { Effort }
import ./race { race_of }
import ./rider { under_way }
import ./rivals { rivals_for, tempers }
import ./stage { kilometer, stages }

// A game that goes on from this race, among these rivals or else new ones.
pub fn game_of(take race: Race, take rivals: Rivals? = none) -> Game {
  Game { rivals: rivals else rivals_for(race), race }
}

test "the same seed gives the same race, and another gives another" {
  races = [7, 7, 8].map(seed => {
    var game = Game.new(stages[0], seed)
    for _ in 0..400 { game.advance() }
    game.race.riders
  })

  expect races[0] == races[1] and races[0] != races[2]
}

test "on every stage a break goes, everyone gets home, and doing nothing doesn't win" {
  set_time_limit(120s)
  var game = Game.new(stages[each(0..stages.size)], 1), longest_lead = 0
  while not game.race.is_over() and game.race.seconds < 7200 {
    game.advance()
    if game.race.groups.find_where(group => group.is_pack()) is some(pack) {
      longest_lead = max(longest_lead, game.race.gap(0, pack))
    }
  }

  expect game.race.finishes.size == entrants.size and longest_lead > 60
  expect game.place() is some(place) and place > 3
}

// Follows the early break, takes turns in it, eats, and sprints.
fn ride_sensibly(edit game: Game) {
  race = game.race
  group = race.groups[race.group_of(player) else return]
  (rider, left) = (race.riders[player], race.distance_left(player))
  is_on_last_climb = race.stage.last_climb_left(rider.position) is not none
  commands: List<Command> = if left < 14 * rider.speed {
    [:attack]
  } else if race.orders[player].tactic is :cover(_, _) {
    []
  } else if group.is_pack() and left > 30 * kilometer and race.attacker_near(player) is not none {
    [:cover]
  } else if group.is_pack() or left < kilometer {
    [:sit_in, :set_effort(:hard)]
  } else {
    [:work, :set_effort(if is_on_last_climb or left < 5 * kilometer { :limit } else { :tempo })]
  }

  wants_food = rider.legs.fuel_percent() < 70 and not is_on_last_climb and left > 5 * kilometer
  for command in commands {
    game.command(command) catch _ {}
  }

  if wants_food {
    game.command(:eat) catch _ {}
  }
}

test "every stage can be won, but the same plan doesn't always win it" {
  set_time_limit(120s)
  (stage, first_day) = each((0, 0), (1, 0), (2, 4))
  places = List.filled_by(8, day => {
    var game = Game.new(stages[stage], first_day + day)
    while game.place() is none {
      ride_sensibly(edit game)
      game.advance()
    }

    game.place()
  })

  expect 1 <= places.count(place => place == 1) < 8
}

test "asking for the front again and again doesn't hold up a chase" {
  set_time_limit(120s)
  effort = each(Effort.steady, Effort.tempo)
  (period, sits_in_at) = each((20, none), (10, some(0)), (20, some(10)))
  var game = Game.new(stages[0], 1), seconds_in_the_way = 0, has_led_a_chase = false
  game.command(:set_effort(effort))
  while game.place() is none {
    if sits_in_at == game.race.seconds % period { game.command(:sit_in) }
    if game.race.seconds % period == 0 { game.command(:take_front) }

    near = List.filled_by(entrants.size, id => Size(id)).filter(id => can_take_over(game.race, id))
    game.advance()
    chasers = near.filter(id => game.rivals.moods[id] is :chasing and offers_more(game.race, id))
    if game.race.riders[player].activity is :leading and not chasers.is_empty() {
      seconds_in_the_way += 1
      has_led_a_chase = true
    } else {
      seconds_in_the_way = 0
    }

    expect seconds_in_the_way <= 30
  }

  // At effort 3 the pack never needs to chase, and 10 seconds of sitting in loses the front.
  if effort is :steady and sits_in_at != 10 { expect has_led_a_chase }
}

test "all over Passo della Volpe, no worker is held back by riders who are well ahead" {
  set_time_limit(120s)
  (day, command) = each((4, Command.take_front), (2, Command.sit_in))
  var game = Game.new(stages[1], day)
  game.command(command)
  while not game.race.is_over() {
    game.rivals.think(edit game.race)
    advance_watching_workers(edit game.race)
  }
}

// Presses 6, and t every 20 seconds, to the line. Returns the most seconds in a row that the player
// led a pack, off the climbs, in which a worker offered a tenth more watts.
fn longest_in_the_way(take game: Game) -> Int {
  var seconds = 0, longest = 0
  game.command(:set_effort(:flat_out))
  while game.race.group_of(player) is some(at) {
    if game.race.seconds % 20 == 0 { game.command(:take_front) }
    group = game.race.groups[at]
    is_off_the_climbs = game.race.grade_under(group.head()) < 40
    game.advance()

    race = game.race
    is_outdone = group.is_pack() and is_off_the_climbs and group.members.any(id => {
      race.orders[id].tactic is :work and 10 * offer(race, id) >= 11 * offer(race, player)
    })

    seconds = if is_outdone and race.riders[player].activity is :leading { seconds + 1 } else { 0 }
    longest = max(longest, seconds)
  }

  longest
}

test "a spent player at effort 6 doesn't keep the front of a pack from stronger workers" {
  set_time_limit(120s)
  expect longest_in_the_way(Game.new(stages[1], each(81, 6, 1))) <= 60
}

test "a blown player on the front of a pack, with 7 km of flat road to go, has just the one turn" {
  riders = List.filled_by(entrants.size, id => {
    left = if id == player { 0 } else { 100 }
    under_way(entrants[id], 41_050 - 2 * id, km_an_hour: 35, reserve: left, fuel: left)
  })

  expect 20 <= longest_in_the_way(game_of(race_of(stages[1], riders))) <= 60
}

test "a fit pack goes on racing from the foot of the pass, even if the player is soft-pedaling" {
  set_time_limit(120s)
  var game = Game.new(stages[1], each(20, 15)), idling = Idling.new(1)
  is_working = each(false, true)
  while not game.race.is_over() {
    if is_working and game.race.riders[player].position >= 24 * kilometer {
      game.command(:set_effort(:easy))
      game.command(:work)
    }

    game.advance()
    idling.expect_racing(game.race)
  }
}

test "whoever is in a pack, it goes on racing from the last climb if any rival is fit to" (
  stage: StageIndex,
  percent_done: Percent,
  bodies: [Body; 10],
  command: Command,
) {
  foot = 1000 * last_feet[stage]
  start = foot - 50 + (stages[stage].length() / 1000 - foot) * percent_done / 100
  riders = List.filled_by(10, id => bodies[id].under_way(start + 2 * id, km_an_hour: 20))
  var game = game_of(race_of(stages[stage], riders)), idling = Idling.new(stage)
  game.command(command) catch _ {}
  for _ in 0..120 {
    game.advance()
    idling.expect_racing(game.race)
  }
}

test "a rival only refuses to tow someone who has sat on in their company" (
  day: Day,
  is_freeloading: Bool,
) {
  set_time_limit(120s)
  var game = game_on(day), sitting_on = SittingOn.new()
  while game.place() is none {
    for at in 0..game.race.groups.size {
      if game.rivals.freeloader(game.race, at) is some(id) {
        expect sitting_on.can_blame(game, at, id)
      }
    }

    sitting_on.watch(game.race)
    (groups, moods) = (game.race.groups, game.rivals.moods)
    if is_freeloading { freeload(edit game) } else { game.advance() }
    for group in groups {
      for rival in group.members {
        if game.rivals.moods[rival] is :refusing and moods[rival] is not :refusing {
          expect group.members.any(id => sitting_on.has_sat_on(id, rival))
        }
      }
    }
  }
}

test "a tour's first stage goes just as a single stage does" (day: Day) {
  var first = Game.new(stages[0], day, Tour.new()), single = Game.new(stages[0], day)
  for _ in 0..600 {
    first.advance()
    single.advance()
  }

  expect first.race.riders == single.race.riders and tempers(first.rivals) == tempers(single.rivals)
}

test "a tour's stages start with the new day's form and places, and a third of the fatigue" {
  set_time_limit(120s)
  var tour = Tour.new(), at_the_line = List.filled(entrants.size, 0)
  for day, stage in stages {
    var game = Game.new(stage, day, tour)
    single = Game.new(stage, day)
    expect tempers(game.rivals) == tempers(single.rivals) and game.race.marked == tour.marked()
    for id, rider in game.race.riders {
      (fresh, fatigue) = (single.race.riders[id], min(at_the_line[id], 1_000_000) / 3)
      expect rider == Rider.new(Entrant { ..fresh.entrant, fatigue }, fresh.position)
    }

    // The player spends all that they can.
    game.command(:set_effort(:flat_out))
    game.command(:take_front)
    while not game.race.is_over() { game.advance() }
    at_the_line = game.race.riders.map(rider => rider.legs.fatigue)
    expect game.race.riders[player].legs.fuel == 0
    tour = tour.after(game.race)
  }

  expect at_the_line[player] > 1_000_000
}
