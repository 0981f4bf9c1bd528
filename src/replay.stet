// A game played over from its stage, its seed, the morning of any tour and the player's commands,
// with no timer. The game on the screen is proved to be this one.
import ./game { Game }
import ./race { Command }
import ./stage { Stage }
import ./tour { Tour }

pub data Move { second: Size, command: Command }

// The game once the race clock shows `second`. The moves are in order, and none is later than that.
pub spec fn game_at(stage: Stage, seed: Int, tour: Tour?, moves: [Move], second: Int) -> Game? {
  decreases moves.size + max(second, 0)

  if moves.last() is some(move) and move.second >= second {
    return commanded(try game_at(stage, seed, tour, moves[..moves.size - 1], second), move.command)
  }

  if second <= 0 {
    started(stage, seed, tour)
  } else {
    advanced(try game_at(stage, seed, tour, moves, second - 1))
  }
}

// To a proof, each of these is none if the game would panic.
fn started(stage: Stage, seed: Int, tour: Tour?) -> Game? { Game.new(stage, seed, tour) }

fn commanded(take game: Game, command: Command) -> Game? {
  game.command(command) catch _ {}
  game
}

fn advanced(take game: Game) -> Game? {
  game.advance()
  game
}
