// The state of the interface, and what the player can do to it. This knows nothing of the screen.
import ./game { Game }
import ./legs { MealRefusal }
import ./race { Command, Refusal }
import ./roster { player }
import ./stage { meter, stages }
import ./timer { Timer }

// From here on, the timer slows for the sprint.
const sprint_distance = 500 * meter

pub type StageIndex = Int where 0 <= it < stages.size

pub type App {
  pub readonly game: Game,
  pub timer: Timer = Timer.new(),
  // Why the last command was refused.
  pub refusal: Text = "",
}

pub fn App.new(stage: StageIndex, seed: Int) -> App { App { game: Game.new(stages[stage], seed) } }

pub fn App.command(edit self, command: Command) {
  @refusal.clear()
  @game.command(command) catch e {
    @refusal = match e {
      Refusal(reason) => reason.message
      MealRefusal(reason) => reason.message
    }
  }
}

// Whether the player may need to act within a few seconds.
pub fn App.is_tense(self) -> Bool {
  race = @game.race
  race.distance_left(player) <= sprint_distance
    or race.orders[player].tactic is :attack(_)
    or race.attacker_near(player) is not none
}

// Call this at each of the timer's beats.
pub fn App.beat(edit self) {
  claim if old @timer.is_paused { identical(@game, old @game) }

  for _ in 0..@timer.tick(@is_tense()) {
    if @game.place() is none { @game.advance() }
  }
}
