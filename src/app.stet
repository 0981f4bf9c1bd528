// The state of the interface, and what the player can do to it. This knows nothing of the screen.
import ./commentary { Commentary }
import ./game { Game, has_only_sat_in, is_sitting_in }
import ./homeward {
  HomeRefusal, Pace, is_near_a_companion, is_near_or_between_companions, is_no_later,
}
import ./lanes { Lanes }
import ./legs { MealRefusal }
import ./race { Command, Refusal }
import ./recap { Diary }
import ./replay { Move }
import ./roster { player }
import ./stage { meter, stages }
import ./timer { Timer }
import ./tour { Tour }

// From here on, the timer slows for the sprint.
const sprint_distance = 500 * meter

pub type StageIndex = Int where 0 <= it < stages.size

// The number that a recap shows, and that --seed takes.
pub type Day = Int where 0 <= it < day_count
const day_count = 4_294_967_296

pub type Phase =
  | choosing
  | racing
  | reading_help
  | reading_standings
  | abandoning
  | finished(place: Size)
  | after_stage  // the standings that follow a tour's recap

pub type App {
  pub phase: Phase = :choosing,
  pub readonly stage: StageIndex,
  pub readonly seed: Day,
  // How the tour stood this morning, or none for a single stage.
  pub readonly tour: Tour?,
  pub readonly game: Game,
  pub readonly lanes: Lanes,
  pub readonly commentary: Commentary = Commentary.new(),
  pub readonly diary: Diary = Diary.new(),
  // The distance that was still to go, if this ride ended by rolling home.
  pub readonly rolled_home_from: Int? = none,
  pub timer: Timer = Timer.new(),
  // Why the last command was refused.
  pub refusal: Text = "",
  // The player's commands, each with the second of the race at which it was given.
  moves: ProofOnly<List<Move>> = proof_only([]),
}
  // The race follows from the stage, the day, the morning and those commands. So the timer has no
  // say in it.
  claim replay.game_at(stages[@stage], @seed, @tour, @moves, @game.race.seconds) == @game
  claim every move in @moves { move.second <= @game.race.seconds }

  // A tour has counted each stage before this one, and no ride of this one.
  claim if @tour is some(tour) { tour.stages_done == @stage }

// Starts at the menu, with the riders on the start line of this stage.
pub fn App.new(stage: StageIndex, seed: Day, take tour: Tour? = none) -> App {
  require if tour is some(morning) { morning.stages_done == stage }

  game = Game.new(stages[stage], seed, tour)
  App { stage, seed, tour, lanes: Lanes.new(game.race), game }
}

// The menu's choices are the stages, and then the tour.
pub fn App.selection(self) -> Size {
  if @tour is none { @stage } else { stages.size }
}

pub fn App.move_selection(edit self, step: Int) {
  self = at_menu((@selection() + step).floor_mod(stages.size + 1), @seed)
}

// Goes back to the menu, for a race on another day. That ends any tour.
pub fn App.leave_race(edit self) {
  claim @phase is :choosing and @seed == (old @seed + 1) % 4_294_967_296
  claim if @tour is some(tour) { tour.stages_done == 0 }

  self = at_menu(@selection(), day_after(@seed))
}

fn at_menu(selection: Size, seed: Day) -> App {
  if selection < stages.size { App.new(selection, seed) } else { App.new(0, seed, Tour.new()) }
}

fn day_after(day: Day) -> Day { (day + 1) % day_count }

// Starts the same day over.
pub fn App.ride_again(edit self) {
  // The ride that it replaces leaves no trace in a tour.
  claim is_same_morning(old self, self) and @moves.is_empty() and @game.race.seconds == 0
  claim @rolled_home_from is none

  self = App.new(@stage, @seed, @tour)
  @phase = :racing
}

// The tour with the stage that has just finished.
pub fn App.tour_after_stage(self) -> Tour {
  (@tour else panic("only a tour has standings")).after(@game.race)
}

// Lets the result stand, and starts the tour's next stage, or after the last goes back to the menu.
pub fn App.leave_standings(edit self) {
  claim @seed == (old @seed + 1) % 4_294_967_296
  claim @moves.is_empty() and @game.race.seconds == 0 and @rolled_home_from is none
  claim if old @stage < 2 {
    @phase is :racing and @stage == old @stage + 1 and @tour == (old @tour)?.after(old @game.race)
  } else {
    @phase is :choosing
  }

  tour = @tour_after_stage()
  if tour.is_over() { return @leave_race() }
  self = App.new(tour.stages_done, day_after(@seed), tour)
  @phase = :racing
}

spec fn is_same_morning(one: App, other: App) -> Bool {
  one.stage == other.stage and one.seed == other.seed and one.tour == other.tour
}

pub fn App.command(edit self, command: Command) {
  claim @moves == old @moves + [Move { second: old @game.race.seconds, command }]
  claim is_same_morning(old self, self)

  @moves = proof_only(@moves + [Move { second: @game.race.seconds, command }])
  @refusal.clear()
  @game.command(command) catch e {
    @refusal = match e {
      Refusal(reason) => reason.message
      MealRefusal(reason) => reason.message
    }
  }
}

// Whether the player may need to act within a few seconds.
pub fn App.is_tense(self) -> Bool {
  race = @game.race
  race.distance_left(player) <= sprint_distance
    or race.orders[player].tactic is :attack(_)
    or race.attacker_near(player) is not none
}

// Call this at each of the timer's beats.
pub fn App.beat(edit self) {
  claim if old @timer.is_paused or old @phase != :racing { identical(@game, old @game) }
  claim @moves == old @moves and is_same_morning(old self, self)

  // Until the player finishes, the race runs for just as long as the timer says.
  claim if @phase is :racing and not old @timer.is_paused {
    10 * (@game.race.seconds - old @game.race.seconds) + @timer.tenths
      == old @timer.tenths + (old @timer).rate((old self).is_tense())
  }

  if @phase is not :racing { return }
  for _ in 0..@timer.tick(@is_tense()) {
    @ride_second()
    @commentary.observe(@game)
    if @game.place() is some(place) { return @finish(place) }
  }

  @lanes.update(@game.race)
}

// Runs one of the player's seconds, and keeps it for the recap.
fn App.ride_second(edit self) {
  @game.advance()
  @diary.record(@game.race)
}

// Ends the player's ride with their group, or else goes back to the race and says why it can't.
pub fn App.roll_home(edit self) {
  claim if @phase is :racing {
    identical(self, App { ..old self, phase: :racing, refusal: @refusal })
  } else {
    has_ridden_home(old self, self)
      and is_near_or_between_companions(old @game.race, @game.race.finishes)
  }

  // No pace that ends within 10 seconds of one of the group would have been sooner.
  claim every pace in homeward.paces {
    other =
      (old self).trial_ride_home(pace, homeward.companions_in(old @game.race)).game.race.finishes
    if is_near_a_companion(old @game.race, other) {
      @phase is :finished(_) and is_no_later(@game.race.finishes, other)
    }
  }

  self = @best_ride_home() catch e {
    (@phase, @refusal) = (:racing, e.message)
    return
  }
}

// The only way to know whether the legs will hold the group is to ride, so each pace has a trial.
fn App.best_ride_home(self) -> App {
  claim if succeeds {
    has_ridden_home(self, result)
      and is_near_or_between_companions(@game.race, result.game.race.finishes)
  }

  companions = homeward.companions_in(@game.race)
  if companions.is_empty() { fail HomeRefusal.no_group }

  rides = homeward.paces.map(pace => @trial_ride_home(pace, companions))
  best = homeward.best(rides.map(ride => ride.game.race.finishes), companions)
    else fail HomeRefusal.no_legs
  rides[best]
}

// A copy of the app in which the player has sat in to the line at this pace. It gathers no news,
// since it goes straight to the recap, which shows none.
fn App.trial_ride_home(self, pace: Pace, companions: [Size]) -> App {
  claim has_ridden_home(self, result)

  var ride = App { ..self, rolled_home_from: @game.race.distance_left(player) }
  ride.command(:sit_in)
  loop {
    invariant has_only_sat_in(@game.race, ride.game.race)

    ride.command(:set_effort(pace.effort(ride.game.race, companions)))
    ride.ride_second()
    if ride.game.place() is some(place) {
      ride.finish(place)
      return ride
    }
  }
}

spec fn has_ridden_home(before: App, after: App) -> Bool {
  after.phase is :finished(_)
    and is_same_morning(before, after)
    and has_only_sat_in(before.game.race, after.game.race)
}

// The rest of the field comes home at once, so that the recap has the whole result.
fn App.finish(edit self, place: Size) {
  claim @moves == old @moves and is_same_morning(old self, self)
  claim @phase is :finished(_)
  claim if is_sitting_in(old @game.race) { has_only_sat_in(old @game.race, @game.race) }

  while not @game.race.is_over() { @game.advance() }
  @phase = :finished(place)
}

// Whatever their timers have done, two rides with the same commands at the same seconds of the same
// day, from the same morning, are the same race.
pub proof fn timer_never_changes_the_race(one: App, other: App) {
  require is_same_morning(one, other) and one.moves == other.moves
  require one.game.race.seconds == other.game.race.seconds
  claim one.game == other.game
}
