// One line on what the player is doing, or on what most needs their attention.
import ./game { Game }
import ./legs { hungry_fuel }
import ./paceline
import ./paceline_rules { is_next_ahead }
import ./physics { close_wheel }
import ./race { Race }
import ./road { Group }
import ./roster { player }
import ./stage { meter }

// A close wheel gives a shelter of 35 or more. It's only below this once a lone wheel is over 4 m
// ahead, so the usual stretching of the line brings no warning.
const shelter_on_a_wheel = 30

pub data Advice { text: Text, is_urgent: Bool = false }

pub fn advice(game: Game) -> Advice {
  race = game.race
  at = race.group_of(player) else return Advice { text: "Finished." }
  if warning(game, at) is some(text) { return Advice { text, is_urgent: true } }
  Advice { text: doing(race, race.groups[at]) }
}

// `at` is the player's group.
fn warning(game: Game, at: Size) -> Text? {
  race = game.race
  (legs, tactic) = (race.riders[player].legs, race.orders[player].tactic)
  if legs.is_blown {
    return "You've blown up! Ease off until a quarter of your reserve is back."
  }

  if tactic is :attack(_) | :cover(_, _) or legs.seconds_of_eating > 0 { return none }
  if race.distance_left(player) < 500 * meter {
    seconds = race.distance_left(player) / max(race.riders[player].speed, 1)
    return "The line is {seconds} s away at this speed. a to sprint, for 15 s at a time."
  }

  if race.attacker_near(player) is some(id) {
    return "{race.riders[id].entrant.name} is attacking: f to follow, or let it go."
  }

  if legs.reserve_percent() < 15 and race.riders[player].watts > legs.threshold() {
    return "Your reserve is nearly gone. Ease to 4 or below, or you'll blow up."
  }

  if is_losing_wheel(race, at) {
    if race.orders[player].effort is :flat_out { return "You're losing the wheel, even flat out." }
    return "You're losing the wheel. Raise your effort, or let it go."
  }

  is_resented = game.rivals.freeloader(race, at) == player
  if tactic is :sit_in and is_resented { return "They won't work until you do: t to take a turn." }

  if is_resented and race.orders[player].effort is :easy | :steady {
    return "They don't count a turn as soft as that. Make it tempo (3) or more."
  }

  if legs.fuel < 3 * hungry_fuel / 2 and legs.meal_refusal() is none {
    return "You're getting hungry, and that will cost you power: e to eat."
  }

  none
}

// Whether a gap is opening ahead although the player is giving all that their effort allows.
fn is_losing_wheel(race: Race, at: Size) -> Bool {
  require at < race.groups.size

  // There has to be a wheel to lose.
  claim if result {
    any id in race.groups[at].members {
      race.riders[id].position > race.riders[player].position + 3 * meter
    }
  }

  // And the nearest one has to be going away.
  claim if result {
    any id in race.groups[at].members {
      is_next_ahead(race.riders, race.groups[at].members, player, id)
        and race.riders[id].speed > race.riders[player].speed
    }
  }

  (rider, orders) = (race.riders[player], race.orders[player])
  wheel = paceline.next_ahead(race.riders, race.groups[at], player) else return false

  // Little shelter means that a gap has opened, unless the player is level with the front. That's
  // measured to the group's head, since the nearest rider may be alongside, coming past to fill it.
  is_near_front = race.riders[race.groups[at].head()].position - rider.position <= close_wheel
  has_gap = rider.shelter < shelter_on_a_wheel and not is_near_front

  // The gap only grows if the nearest rider is faster, whatever the head is doing.
  rider.activity is :sheltering
    and has_gap
    and race.riders[wheel].speed > rider.speed
    and rider.watts >= orders.wheel_effort().watts(rider.legs)
}

fn doing(race: Race, group: Group) -> Text {
  (rider, orders) = (race.riders[player], race.orders[player])
  if rider.legs.seconds_of_eating > 0 {
    return "Eating, for another {rider.legs.seconds_of_eating} s."
  }

  match orders.tactic {
    :attack(left) => "Attacking, for another {left} s. s calls it off."
    :cover(id, _) => "Going after {race.riders[id].entrant.name}."
    _ if group.size() == 1 => "Alone in the wind, so your effort sets your pace."
    :work if rider.activity is :leading =>
      "On the front, taking the wind. s to swing off and sit in."
    :work => "Sharing the work, and waiting for your turn. s to sit in."
    :sit_in if rider.activity is :leading => "On the front and not working. t to lift the pace."
    :sit_in if race.has_worker(group) => "Sitting in, and letting others do the work."
    :sit_in => "Sitting in, but nobody is working. t to lift the pace."
  }
}
