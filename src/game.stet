// A race with its rivals, for the player to ride in. The same stage, seed, morning of a tour and
// commands always give the same race.
import random { Rng }
import ./paceline
import ./race {
  Command, Race, has_only_commanded, has_timed_finishers, have_orders_aged, is_fair_second,
  is_left_alone, is_obeyed, is_ridden_as_ordered, is_same_moment,
}
import ./rider { Rider, is_on_start_line }
import ./rivals { Rivals }
import ./rivals_rules { have_decided, is_counted }
import ./roster { Entrant, entrants, player }
import ./stage { Stage }
import ./tour { Tour }

// The player starts with this many riders ahead.
const starting_place = 8

// A rival's threshold varies from day to day by up to this many watts.
const form_watts = 8

pub type Game { pub readonly race: Race, pub readonly rivals: Rivals }
  claim @rivals.debts.size == @race.riders.size

// A single stage has no `tour`.
pub fn Game.new(stage: Stage, seed: Int, tour: Tour? = none) -> Game {
  claim result.race.stage == stage and result.race.seconds == 0
  claim result.race.riders.size == entrants.size
  claim result.race.marked == (tour?.marked() else [])

  // Everyone starts within 26 m, and as the roster has them but for a rival's form that day and the
  // fatigue that a tour has left.
  claim every id, rider in result.race.riders {
    is_on_start_line(rider, rider.entrant, rider.position)
      and rider.position <= 26_000
      and is_in_form(id, rider.entrant, tour)
  }

  // Nobody starts with a grudge.
  claim every debts in result.rivals.debts { debts == List.filled(entrants.size, Size(0)) }

  var rng = random.new(seed)
  var grid = List.filled_by(entrants.size, id => id).filter(id => id != player)
  rng.shuffle(edit grid)
  grid.insert(starting_place, player)

  var starters = List.filled_by(entrants.size, id => (tour?.entrant(id) else entrants[id], Size(0)))
  for place, id in grid {
    invariant every other, starter in starters {
      is_in_form(other, starter.0, tour) and starter.1 <= 26_000
    }

    if id != player {
      starters[id].0.physique.threshold =
        entrants[id].physique.threshold + rng.between(-form_watts, form_watts)
    }

    starters[id].1 = paceline.distance_back(grid.size - 1) - paceline.distance_back(place)
  }

  race = Race.new(stage, starters, tour?.marked() else [])
  Game { race, rivals: Rivals.new(entrants.size, edit rng) }
}

spec fn is_in_form(id: Size, today: Entrant, tour: Tour?) -> Bool {
  require id < entrants.size

  (listed, watts) = (entrants[id], if id == player { 0 } else { 8 })
  today == Entrant { ..listed, physique: today.physique, fatigue: tour?.fatigue[id] else 0 }
    and today.physique.reserve == listed.physique.reserve
    and (today.physique.threshold - listed.physique.threshold).abs() <= watts
}

pub fn Game.command(edit self, command: Command) {
  claim has_only_commanded(old @race, @race, player) and @rivals == old @rivals
  claim if command is not :eat { @race.riders == old @race.riders }
  claim if succeeds {
    is_obeyed((old @race.orders)[player], @race.orders[player], command)
  } else {
    self == old self
  }

  @race.command(player, command)
}

// Runs the race for a second.
pub fn Game.advance(edit self) {
  // All that the rivals' thinking does to the race is to set their own orders, for their own
  // reasons, and eat their own gels. Then everyone rides as they've ordered, and pays for it.
  claim any ready: Race {
    is_same_moment(old @race, ready)
      and is_left_alone(old @race, ready, player)
      and have_decided(old @race, @rivals.debts, @rivals.moods, ready.orders)
      and is_ridden_as_ordered(ready, @race.riders)
      and is_fair_second(ready, @race)
      and have_orders_aged(ready, @race)
      and has_timed_finishers(ready, @race)
  }

  claim every at in 0..(old @race.groups).size {
    is_counted(old @race, at, old @rivals.debts, @rivals.debts)
  }

  // So however they think, nobody gets lighter, stronger, fresher or better fed, or jumps ahead.
  claim @race.seconds == old @race.seconds + 1 and @race.riders.size == (old @race.riders).size
  claim every id, rider in @race.riders { has_gained_nothing((old @race.riders)[id], rider) }

  claim if is_sitting_in(old @race) { has_only_sat_in(old @race, @race) }

  @rivals.think(edit @race)
  spec ready = @race
  @race.advance()
  proof sitting_in_lasts(ready, @race)
}

spec fn has_gained_nothing(before: Rider, after: Rider) -> Bool {
  after.entrant == before.entrant
    and after.legs.physique == before.legs.physique
    and after.legs.fatigue >= before.legs.fatigue
    and after.legs.gels <= before.legs.gels
    and food(after) <= food(before)
    and before.position <= after.position <= before.position + after.speed
}

spec fn food(rider: Rider) -> Int {
  rider.legs.fuel + rider.legs.undigested + 200_000 * rider.legs.gels
}

pub spec fn is_sitting_in(race: Race) -> Bool { race.orders.get(player)?.tactic is some(:sit_in) }

// Whether the player is sitting in, and hasn't since taken a turn, attacked, followed or eaten.
pub spec fn has_only_sat_in(before: Race, after: Race) -> Bool {
  was = before.riders.get(player) else return false
  now = after.riders.get(player) else return false
  is_sitting_in(after)
    and after.orders[player].pulls == before.orders[player].pulls
    and now.ledger.spent_on(:attacking) == was.ledger.spent_on(:attacking)
    and now.ledger.spent_on(:covering) == was.ledger.spent_on(:covering)
    and now.legs.gels == was.legs.gels
}

proof fn sitting_in_lasts(before: Race, after: Race) {
  require is_ridden_as_ordered(before, after.riders) and is_fair_second(before, after)
  require have_orders_aged(before, after)
  claim if is_sitting_in(before) { has_only_sat_in(before, after) }

  if is_sitting_in(before) and before.riders[player].position < before.stage.length() {
    prove any group in before.groups { group.members.has(player) }

    // So the second goes under another entry of the ledger.
    prove after.riders[player].activity is not :attacking | :covering
  }
}

// Where the player finished, counting from 1.
pub fn Game.place(self) -> Size? {
  (try @race.finishes.find_where(finish => finish.id == player)) + 1
}
