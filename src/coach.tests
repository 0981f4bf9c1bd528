import ./app { Day }
import ./game { game_of }
import ./helpers { SittingOn, freeload, game_on, rider_ahead, run_for, twins }
import ./orders { Effort }
import ./race { Command, race_of }
import ./rider { under_way }
import ./roster { Entrant, entrants }
import ./stage { Stage, stages }

// Rides until the advice has these words, and says whether that was within so many seconds.
fn hears(edit game: Game, words: Str, seconds: Int) -> Bool {
  for _ in 0..seconds {
    game.advance()
    if advice(game).text.contains(words) { return true }
  }

  false
}

test "the advice follows the player's orders" {
  var game = Game.new(stages[0], 1)
  expect hears(edit game, "Sitting in", 1)
  game.command(:take_front)
  expect hears(edit game, "waiting for your turn", 1) and hears(edit game, "taking the wind", 40)
  game.command(:set_effort(:flat_out))
  game.command(:attack)
  expect hears(edit game, "Attacking", 1) and hears(edit game, "Alone", 20)
  expect hears(edit game, "nearly gone", 200)
  expect hears(edit game, "blown up", 200) and advice(game).is_urgent
}

test "a player who sits in is only said to let others work if someone is working" {
  var race = twins(50_000, 0, List.filled_by(each(2, 9), id => Size(2 * id)))
  race.advance()
  expect advice(game_of(race)).text == "Sitting in, but nobody is working. t to lift the pace."
  race.command(1, :work)
  race.advance()
  expect advice(game_of(race)).text == "Sitting in, and letting others do the work."
}

test "a player who follows the break and sits on is told what the others think" {
  var game = Game.new(stages[0], 1)
  expect hears(edit game, "f to follow", 600)
  game.command(:set_effort(:flat_out))
  game.command(:cover)
  expect hears(edit game, "They won't work until you do", 600)
}

test "a player whose effort is too low for a climb is warned" {
  var game = Game.new(stages[2], 1)
  game.command(:set_effort(:steady))
  expect hears(edit game, "losing the wheel", 1200)
}

test "a freeloader isn't told to take a turn once the pack has caught the break" {
  var game = Game.new(stages[0], 7), was_resented = false
  while game.race.seconds < 50m.seconds() {
    freeload(edit game)
    if advice(game).text.contains("They won't work until you do") {
      was_resented = true
      expect not game.race.groups.any(group => group.is_pack() and group.members.has(player))
    }
  }

  expect was_resented
}

test "a player who is ahead of their whole group isn't told that they're losing the wheel" {
  // The worker who sets the pace is just behind, and going faster than effort 1 can.
  you = entrants[player]
  var race = race_of(Stage.even(5000, 75), [under_way(you, 3, 12), under_way(you, 0, 20)])
  race.command(player, :set_effort(:easy))
  race.command(1, :work)
  race.advance()
  rider = race.riders[player]
  expect race.groups[0].members == [player, 1] and rider.activity is :sheltering
  expect rider.watts >= Effort.easy.watts(rider.legs)
  expect not advice(game_of(race)).text.contains("losing the wheel")
}

test "a player isn't blamed by a rival whom they've only just met" {
  var game = Game.new(stages[1], 14), sitting_on = SittingOn.new()
  while game.race.group_of(player) is some(at) {
    if advice(game).text.contains("They won't work until you do") {
      expect sitting_on.can_blame(game, at, player)
    }

    sitting_on.watch(game.race)
    game.advance()
  }
}

test "a player who is losing the wheel is only told to raise their effort if they can" {
  (effort, expected) = each(
    (Effort.flat_out, "You're losing the wheel, even flat out."),
    (Effort.hard, "You're losing the wheel. Raise your effort, or let it go."),
  )

  // The player is tired, and a fresh rider is climbing flat out.
  tired = Entrant { ..entrants[player], fatigue: 600_000 }
  var race =
    race_of(Stage.even(5000, 75), [under_way(tired, 0, 20), under_way(entrants[player], 6, 20)])
  race.command(1, :set_effort(:flat_out))
  race.command(1, :work)
  race.command(player, :set_effort(effort))
  run_for(edit race, 4)
  expect advice(game_of(race)).text == expected
}

test "a hungry player who is gaining on the wheel ahead is told to eat" {
  you = entrants[player]
  var race =
    race_of(Stage.even(5000, 75), [under_way(you, 0, 20, fuel: 30), under_way(you, 10, 19)])
  race.command(1, :set_effort(:tempo))
  race.command(1, :work)
  race.command(player, :take_front)
  race.advance()
  expect race.groups.size == 1 and race.riders[player].speed > race.riders[1].speed
  expect advice(game_of(race)).text
    == "You're getting hungry, and that will cost you power: e to eat."
}

fn expect_no_false_warning(game: Game) {
  if not advice(game).text.contains("losing the wheel") { return }
  riders = game.race.riders
  expect rider_ahead(game.race, player) is some(id) and riders[id].speed > riders[player].speed
}

test "on day 6 the coach never warns of a wheel that the player has just kept up with" {
  set_time_limit(120s)
  (stage, command) = each((0, Command.take_front), (1, Command.sit_in))
  var game = Game.new(stages[stage], 6)
  game.command(command)
  while game.place() is none {
    expect_no_false_warning(game)
    game.advance()
  }
}

test "a player whom the pack leaves on the first climb is still warned" {
  var game = Game.new(stages[0], 0)
  game.command(:set_effort(:easy))
  while game.race.seconds < (18m + 20s).seconds() { game.advance() }
  expect hears(edit game, "You're losing the wheel. Raise your effort, or let it go.", 10)
}

test "the coach only asks for more effort when there's more, and only says flat out at 6" (
  day: Day,
) {
  set_time_limit(120s)
  var game = game_on(day)
  game.command(:take_front)
  while game.place() is none {
    game.advance()

    // The coach is asked about each effort, and the race goes on at the last of them.
    for effort in Effort.all {
      game.command(:set_effort(effort))
      text = advice(game).text
      if text.contains("Raise your effort") or text.contains("or more") {
        expect effort is not :flat_out
      }

      if text.contains("flat out") { expect effort is :flat_out }
    }
  }
}

test "on any day and at any effort, the coach only warns of a wheel that's going away" (
  day: Day,
  effort: Effort,
  is_working: Bool,
) {
  set_time_limit(120s)
  var game = game_on(day)
  game.command(:set_effort(effort))
  if is_working { game.command(:take_front) }
  while game.place() is none {
    expect_no_false_warning(game)
    game.advance()
  }
}
