// Small races for the tests to share, and ways to read them.
import ./game { Game }
import ./race { Command, Race }
import ./roster { Entrant, entrants, player }
import ./stage { Grade, Stage, meter }

// Riders who all have the player's body, starting this many meters along an even road.
pub fn twins(road_meters: Int, grade: Grade, starts: [Size]) -> Race {
  Race.new(Stage.even(road_meters, grade), starts.map(start => (entrants[player], start * meter)))
}

pub fn run_for(edit race: Race, seconds: Int) {
  for _ in 0..seconds { race.advance() }
}

// Rides a second in which the player follows any attack, eats, and never takes a turn.
pub fn freeload(edit game: Game) {
  race = game.race
  group = race.groups[race.group_of(player) else panic("the player is still racing")]
  var commands: List<Command> = if race.orders[player].tactic is :cover(_, _) {
    []
  } else if race.attacker_near(player) is not none {
    [:cover]
  } else {
    [:set_effort(if group.size() == 1 { :limit } else { :hard })]
  }

  if race.riders[player].legs.fuel_percent() < 70 { commands.push(:eat) }
  for command in commands {
    game.command(command) catch _ {}
  }

  game.advance()
}

// How many meters the first of these riders is ahead of the second.
pub fn lead(race: Race, first: Size, second: Size) -> Int {
  (race.riders[first].position - race.riders[second].position) / meter
}

// The seconds in a gap as the screen shows it, such as "+2:19".
pub fn shown_gap(text: Str) -> Int? {
  (minutes, seconds) = (try text.strip_prefix("+")).cut(':')
  60 * (try minutes.to_int()) + (try (try seconds).to_int())
}

// Whether this rider is within 3.5 m of the head of the player's line, off the climbs.
pub fn can_take_over(race: Race, id: Size) -> Bool {
  group = race.groups[race.group_of(player) else return false]
  group.members.has(id) and race.grade_under(group.head()) < 40 and group.members.all(other => {
    race.orders[other].tactic is :attack(_) | :cover(_, _)
      or race.riders[other].position - race.riders[id].position <= 3500
  })
}

// Whether this rider is working, at a higher effort than the player's.
pub fn offers_more(race: Race, id: Size) -> Bool {
  race.orders[id].tactic is :work and Int(race.orders[id].effort) > Int(race.orders[player].effort)
}
