// What the tests share: small races, ways to ride and read them, and checks to make each second.
//
// Only a module's own tests can set its private fields, so the builders that do that can't be here.
// Each is at the top of its module's tests, and is imported from that module:
//
//   legs.tests    `drained`, for legs with less reserve or fuel
//   rider.tests   `under_way`, for a rider at any place and speed
//   race.tests    `race_of` such riders, and a roster `strung_out` or `finished_in` given times
//   rivals.tests  `rivals_for` a race, and those who have `all_decided` or are `after_freeloading`
//   game.tests    `game_of` a race and its rivals
//
// For the whole program and its screen, see screens/screen.tests.
import ./app { App, Day, StageIndex }
import ./game { Game }
import ./race { Command, Race }
import ./rider { Rider, under_way }
import ./roster { Entrant, entrants, player }
import ./stage { Grade, Stage, kilometer, meter, stages }

// Three rivals, by their places in the roster.
pub const quintal = 1
pub const arrieta = 2
pub const ishida = 12

// For tests to draw. A drawn day is the app's own `Day`.
pub type Percent = Int where 0 <= it <= 100
pub type RosterId = Size where it < entrants.size
pub type RiderId = Int where 0 <= it < 4  // in a race of four

// Anyone in the roster, in any state.
pub type Body { id: RosterId, tiredness: Percent, reserve: Percent, fuel: Percent }

pub fn Body.under_way(self, meters: Size, km_an_hour: Size) -> Rider {
  entrant = Entrant { ..entrants[@id], fatigue: 10_000 * @tiredness }
  under_way(entrant, meters, km_an_hour, @reserve, @fuel)
}

// The start of this day's race, on each stage in turn.
pub fn game_on(day: Day) -> Game { Game.new(stages[day % stages.size], day) }

// Riders who all have the player's body, starting this many meters along an even road.
pub fn twins(road_meters: Int, grade: Grade, starts: [Size]) -> Race {
  Race.new(Stage.even(road_meters, grade), starts.map(start => (entrants[player], start * meter)))
}

pub fn run_for(edit race: Race, seconds: Int) {
  for _ in 0..seconds { race.advance() }
}

// The app on the start line of a single stage, with the timer running.
pub fn racing_on(stage: StageIndex, day: Day) -> App {
  var app = App.new(stage, day)
  app.phase = :racing
  app
}

// A point in the player's ride. A time is on the race clock.
pub type Point = time(Duration) | meters_left(Int) | finish

// Runs the timer to this point, or to the finish if that's sooner, giving the commands before each
// beat. At the timer's usual speed, a beat is a second or less.
pub fn ride_to(edit app: App, point: Point, commands: [Command] = []) {
  while app.phase is :racing and is_short_of(app.game.race, point) {
    for command in commands { app.command(command) }
    app.beat()
  }
}

fn is_short_of(race: Race, point: Point) -> Bool {
  match point {
    :time(time) => race.seconds < time.seconds()
    :meters_left(meters) => race.distance_left(player) > meters * meter
    :finish => true
  }
}

// Rides a second in which the player follows any attack, eats, and never takes a turn.
pub fn freeload(edit game: Game) {
  race = game.race
  var commands: List<Command> = if race.orders[player].tactic is :cover(_, _) {
    []
  } else if race.attacker_near(player) is not none {
    [:cover]
  } else {
    [:set_effort(if others_in_group(race).is_empty() { :limit } else { :hard })]
  }

  if race.riders[player].legs.fuel_percent() < 70 { commands.push(:eat) }
  for command in commands {
    game.command(command) catch _ {}
  }

  game.advance()
}

// Who is with the player. Rolling home is checked against this, so it doesn't ask homeward.stet.
pub fn others_in_group(race: Race) -> List<Size> {
  group = race.groups.first_where(each => each.members.has(player)) else panic("they've finished")
  group.members.filter(id => id != player)
}

pub fn finish_time(race: Race, id: Size = player) -> Duration {
  finish = race.finishes.first_where(each => each.id == id) else panic("they're still racing")
  Duration.from_ms(finish.milliseconds)
}

// How many meters the first of these riders is ahead of the second.
pub fn lead(race: Race, first: Size, second: Size) -> Int {
  (race.riders[first].position - race.riders[second].position) / meter
}

// The nearest rider who is ahead of this one, in their group.
pub fn rider_ahead(race: Race, id: Size) -> Size? {
  race.groups[try race.group_of(id)].members.last_where(
    other => race.riders[other].position > race.riders[id].position
  )
}

// Runs the race for a second, and checks that no worker brakes or eases with over 5 m to the
// nearest rider ahead, or while no worker leads their group.
pub fn advance_watching_workers(edit race: Race) {
  (riders, orders, groups) = (race.riders, race.orders, race.groups)
  wheels = List.filled_by(riders.size, id => rider_ahead(race, id))
  race.advance()
  for group in groups {
    workers = group.members.filter(id => orders[id].tactic is :work)
    is_led = workers.any(id => race.riders[id].activity is :leading | :alone)
    for id in workers {
      (was, now) = (riders[id], race.riders[id])
      has_room = wheels[id] is some(wheel) and riders[wheel].position - was.position > 5 * meter
      if is_led and not has_room { continue }
      conditions = was.conditions(race.stage.grade_at(was.position), now.shelter)
      expect now.watts >= orders[id].effort.watts(was.legs)
      expect now.speed == conditions.speed_from(now.watts)
    }
  }
}

// The seconds in a gap as the screen shows it, such as "+2:19".
pub fn shown_gap(text: Str) -> Int? {
  (minutes, seconds) = (try text.strip_prefix("+")).cut(':')
  60 * (try minutes.to_int()) + (try (try seconds).to_int())
}

// Whether this rider is within 3.5 m of the head of the player's line, off the climbs.
pub fn can_take_over(race: Race, id: Size) -> Bool {
  group = race.groups[race.group_of(player) else return false]
  group.members.has(id) and race.grade_under(group.head()) < 40 and group.members.all(other => {
    race.orders[other].tactic is :attack(_) | :cover(_, _)
      or race.riders[other].position - race.riders[id].position <= 3500
  })
}

// The watts that this rider's legs give at their effort just now.
pub fn offer(race: Race, id: Size) -> Int { race.orders[id].effort.watts(race.riders[id].legs) }

// Whether this rider is working, and offers more watts than the player.
pub fn offers_more(race: Race, id: Size) -> Bool {
  race.orders[id].tactic is :work and offer(race, id) > offer(race, player)
}

// For each rider, the seconds that each other has spent in their small group and not on the front,
// since either was last in a pack.
pub type SittingOn { seconds: [[Size; 24]; 24] = [[0; 24]; 24] }

pub fn SittingOn.new() -> SittingOn { SittingOn {} }

// Call this before each second of the race.
pub fn SittingOn.watch(edit self, race: Race) {
  for group in race.groups {
    for id in group.members {
      if group.size() >= 9 {
        @seconds[id] = [0; 24]
        for edit row in @seconds { row[id] = 0 }
      } else if race.riders[id].activity is not :leading {
        for other in group.members { @seconds[other][id] += 1 }
      }
    }
  }
}

pub fn SittingOn.has_sat_on(self, id: Size, rival: Size) -> Bool {
  id != rival and @seconds[rival][id] > 120
}

// Whether a rival who is refusing in the group at `at` has seen this rider sit on for two minutes.
pub fn SittingOn.can_blame(self, game: Game, at: Size, id: Size) -> Bool {
  game.race.groups[at].members.any(rival => {
    game.rivals.moods[rival] is :refusing and @has_sat_on(id, rival)
  })
}

// Where each stage's last climb starts, in kilometers.
pub const last_feet = [41, 24, 38]

// For each rider, the seconds that their pack has gone with no rival working though one is fit to,
// since it reached the last climb.
pub type Idling { foot: Int, seconds: [Size; 24] = [0; 24] }

pub fn Idling.new(stage: Size) -> Idling { Idling { foot: last_feet[stage] * kilometer } }

// Call this after each second of the race.
pub fn Idling.expect_racing(edit self, race: Race) {
  for group in race.groups {
    rivals = group.members.filter(id => id != player)
    is_idle = group.size() >= 9
      and race.riders[group.head()].position >= @foot
      and not rivals.any(id => race.orders[id].tactic is :work)
      and rivals.any(id => {
        legs = race.riders[id].legs
        race.orders[id].tactic is :sit_in
          and legs.reserve_percent() >= 50
          and legs.freshness_percent() >= 50
      })

    for id in group.members {
      @seconds[id] = if is_idle { @seconds[id] + 1 } else { 0 }
      expect @seconds[id] < 10
    }
  }
}
