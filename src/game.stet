// A race with its rivals, for the player to ride in. The same stage, seed and commands always give
// the same race.
import random { Rng }
import ./paceline
import ./race { Command, Race }
import ./rivals { Rivals }
import ./roster { Entrant, entrants, player }
import ./stage { Stage }

// The player starts with this many riders ahead.
const starting_place = 8

// A rival's threshold varies from day to day by up to this many watts.
const form_watts = 8

pub type Game { pub readonly race: Race, pub readonly rivals: Rivals }

pub fn Game.new(stage: Stage, seed: Int) -> Game {
  var rng = random.new(seed)
  var grid = List.filled_by(entrants.size, id => id).filter(id => id != player)
  rng.shuffle(edit grid)
  grid.insert(starting_place, player)

  var starters = entrants.map(entrant => (entrant, Size(0)))
  for place, id in grid {
    if id != player {
      starters[id].0.physique.threshold += rng.between(-form_watts, form_watts)
    }

    starters[id].1 = paceline.distance_back(grid.size - 1) - paceline.distance_back(place)
  }

  Game { race: Race.new(stage, starters), rivals: Rivals.new(entrants.size, edit rng) }
}

pub fn Game.command(edit self, command: Command) { @race.command(player, command) }

// Runs the race for a second.
pub fn Game.advance(edit self) {
  @rivals.think(edit @race)
  @race.advance()
}

// Where the player finished, counting from 1.
pub fn Game.place(self) -> Size? {
  (try @race.finishes.find_where(finish => finish.id == player)) + 1
}
