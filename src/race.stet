// A race, a second at a time. It doesn't know which rider is the player: everyone steers by
// `Race.command`, and only `Race.advance` moves them.
part race_rules

import ./orders { Effort, Orders, attack_seconds, cover_seconds, has_aged }
import ./paceline { Field }
import ./paceline_rules { Bunch }
import ./physics { Conditions }
import ./rider { Rider, Stroke, has_only_eaten, is_on_start_line, is_paid_for, is_unbraked }
import ./road { Group, Spot }
import ./roster { Entrant }
import ./stage { Grade, Stage, meter }
import ./trail { Trail }

// An attack can be followed while it's no farther ahead or behind than this.
const cover_range_ahead = 80 * meter
const cover_range_behind = 30 * meter

pub type Command =
  | set_effort(Effort)
  | sit_in
  | work  // join the back of the queue for turns
  | take_front
  | attack
  | cover
  | eat

pub table Refusal  | message: Str {
  no_kick          | "You have no kick just now."
  nobody_attacking | "There's no attack to follow."
}

pub data Finish { id: Size, milliseconds: Int }

pub type Race {
  pub readonly stage: Stage,
  // The riders whom everyone is watching today, the best placed first.
  pub readonly marked: List<Size>,
  pub readonly seconds: Size = 0,
  // These three have an item for each rider, by id. A trail ends with the second of its finish.
  pub readonly riders: List<Rider>,
  pub readonly orders: List<Orders>,
  trails: List<Trail>,
  // Those who are still racing.
  pub readonly groups: List<Group>,
  // Those who aren't, the winner first.
  pub readonly finishes: List<Finish> = [],
}
  claim @orders.size == @riders.size and @trails.size == @riders.size
  claim is_grouped(@groups, @riders, @stage)
  claim every id, trail in @trails {
    trail.position == @riders[id].position
      and trail.seconds <= @seconds
      and if trail.position < @stage.length() { trail.seconds == @seconds }
  }

  claim every finish in @finishes {
    finish.id < @riders.size and @riders[finish.id].position >= @stage.length()
  }

// Each rider starts at the position that's beside them.
pub fn Race.new(stage: Stage, starters: [(Entrant, Size)], marked: [Size] = []) -> Race {
  claim result.stage == stage and result.seconds == 0 and result.riders.size == starters.size
  claim result.marked == marked
  claim every id, rider in result.riders { is_on_start_line(rider, starters[id].0, starters[id].1) }

  riders = starters.map(((entrant, position)) => Rider.new(entrant, position))
  groups = groups_of(riders, stage)
  trails = riders.map(rider => Trail.new(rider.position))
  Race { stage, marked, riders, orders: List.filled(riders.size, Orders {}), trails, groups }
}

fn groups_of(riders: [Rider], stage: Stage) -> List<Group> {
  claim is_grouped(result, riders, stage)

  racing = spots(riders, stage)
  prove every spot in racing {
    road.position_of(racing, spot.id) == riders[spot.id].position
  }

  road.groups(racing)
}

fn spots(riders: [Rider], stage: Stage) -> List<Spot> {
  // Nobody shelters behind a rider who isn't there.
  claim every spot in result {
    spot.id < riders.size
      and spot.position == riders[spot.id].position
      and spot.position < stage.length()
  }

  claim every later, spot in result {
    every earlier in 0..later { result[earlier].id < spot.id }
  }

  // And everyone who is still racing is there.
  claim every id, rider in riders {
    if rider.position < stage.length() { result.has(Spot { id, position: rider.position }) }
  }

  length = stage.length()
  List
    .filled_by(riders.size, id => Spot { id, position: riders[id].position })
    .filter(spot => spot.position < length)
}

pub fn Race.is_over(self) -> Bool { @groups.is_empty() }
pub fn Race.distance_left(self, id: Size) -> Int { max(@stage.length() - @riders[id].position, 0) }
pub fn Race.grade_under(self, id: Size) -> Grade { @stage.grade_at(@riders[id].position) }

// The rider's place in `groups`, or none once they've finished.
pub fn Race.group_of(self, id: Size) -> Size? { @groups.find_where(group => group.members.has(id)) }

pub fn Race.has_worker(self, group: Group) -> Bool {
  group.members.any(id => @orders[id].tactic is :work)
}

// The foremost group that holds a marked rider, if it's ahead of the one at `at`.
pub fn Race.marked_group_ahead(self, at: Size) -> Size? {
  @groups[..at].find_where(group => @marked.any(id => group.members.has(id)))
}

// The percentage that shelter takes off the cost of holding this rider's speed.
pub fn Race.shelter_saving(self, id: Size) -> Int {
  (rider, grade) = (@riders[id], @grade_under(id))
  in_the_wind = rider.conditions(grade, 0).watts_for(rider.speed)
  sheltered = rider.conditions(grade, rider.shelter).watts_for(rider.speed)
  if in_the_wind == 0 { 0 } else { 100 * (in_the_wind - sheltered) / in_the_wind }
}

// The seconds by which the group at `back` trails the one at `front`, head to head. Both are still
// racing, so once someone has won, `gap(0, at)` isn't the gap to the front of the race.
pub fn Race.gap(self, front: Size, back: Size) -> Int {
  claim @is_gap(@groups[front].head(), @groups[back].head(), result)

  @trails[@groups[front].head()].seconds_since(@riders[@groups[back].head()].position)
}

// The rider at the front of the race, who is the winner once there is one.
pub fn Race.leader(self) -> Size { @finishes.first()?.id else @groups[0].head() }

// How long ago the leader passed the spot where the group at `at` has its first rider.
pub fn Race.gap_to_leader(self, at: Size) -> Int {
  spec leader = if @finishes.is_empty() { @groups[0].head() } else { @finishes[0].id }
  claim @is_gap(leader, @groups[at].head(), result)

  @seconds_since_leader(@riders[@groups[at].head()].position)
}

// The seconds that `gap_to_leader` has grown by in about the last minute.
pub fn Race.gap_growth(self, at: Size) -> Int {
  (position, seconds_ago) = @trails[@groups[at].head()].a_minute_ago()
  @gap_to_leader(at) - (@seconds_since_leader(position) - seconds_ago)
}

// A winner's trail ends at their finish, so the time since then is added.
fn Race.seconds_since_leader(self, point: Size) -> Int {
  trail = @trails[@leader()]
  trail.seconds_since(point) + @seconds - trail.seconds
}

// The nearest other rider whose attack this one could follow.
pub fn Race.attacker_near(self, id: Size) -> Size? {
  position = @riders[id].position
  nearest = try spots(@riders, @stage)
    .filter(spot => spot.id != id and @orders[spot.id].tactic is :attack(_))
    .filter(spot => -cover_range_behind <= spot.position - position <= cover_range_ahead)
    .min_by(spot => (spot.position - position).abs())
  nearest.id
}

pub fn Race.command(edit self, id: Size, command: Command) {
  // No command moves anyone or changes their body, and only eating changes their legs.
  claim has_only_commanded(old self, self, id)
  claim if command is :eat and succeeds {
    has_only_eaten((old @riders)[id], @riders[id])
  } else {
    @riders == old @riders
  }

  claim if succeeds { is_obeyed((old @orders)[id], @orders[id], command) } else { self == old self }

  // Anyone may always choose their effort and whether to work, and attack if they have a kick.
  spec legs = (old @riders).get(id)?.legs
  claim if command is :set_effort(_) | :sit_in | :work | :take_front { succeeds }
  claim if command is :attack { succeeds == (legs?.has_kick() else false) }

  if command is :attack | :cover and not @riders[id].legs.has_kick() { fail Refusal.no_kick }

  match command {
    :set_effort(effort) => @orders[id].effort = effort
    :sit_in => @orders[id].tactic = :sit_in
    :work => @orders[id].tactic = :work
    :take_front => @orders[id].take_front(@seconds)
    :attack => @orders[id].tactic = :attack(attack_seconds)
    :cover => {
      attacker = @attacker_near(id) else fail Refusal.nobody_attacking
      @orders[id].tactic = :cover(attacker, cover_seconds)
    }
    :eat => @riders[id].eat()
  }
}

// Runs the race for a second.
pub fn Race.advance(edit self) {
  claim is_fair_second(old self, self) and is_ridden_as_ordered(old self, @riders)
  claim have_orders_aged(old self, self) and has_timed_finishers(old self, self)
  claim are_extended(old @trails, @trails, @riders, @stage.length())

  conditions = conditions_of(@riders, @stage)
  field = Field { riders: @riders, orders: @orders, conditions }
  strokes = choose_all_strokes(field, @groups)

  ride_all(edit @riders, strokes, @stage)
  prove is_ridden_as_ordered(old self, @riders)
  @seconds += 1
  extend_trails(edit @trails, @riders, @stage.length())
  @finishes += finishers(@groups, @riders, @stage, @seconds)
  @groups = groups_of(@riders, @stage)
  for id, edit orders in @orders {
    is_pulling = orders.tactic is :work and @riders[id].activity is :leading | :alone
    orders.pass_second(@seconds, is_pulling)
  }
}

fn choose_all_strokes(field: Field, groups: [Group]) -> List<Stroke> {
  proved require every group in groups { field.has(group) }
  proved require every later, group in groups {
    every earlier in 0..later {
      every id in group.members { not groups[earlier].members.has(id) }
    }
  }

  claim result.size == field.riders.size
  claim every group in groups { field.is_led(group, result) }
  claim every group in groups {
    every id in group.members { field.is_chosen(group, id, result[id]) }
  }

  var strokes = List.filled(field.riders.size, Stroke { watts: 0, activity: :alone })
  for group in groups { field.choose_strokes(group, edit strokes) }

  strokes
}

fn ride_all(edit riders: List<Rider>, strokes: [Stroke], stage: Stage) {
  proved require strokes.size == riders.size
  claim riders.size == (old riders).size
  claim every id in 0..riders.size { has_ridden_fairly(old riders, id, riders[id], stage) }
  claim every id, was in old riders {
    if was.position < stage.length() {
      riders[id].activity == strokes[id].activity
        and riders[id].watts == min(strokes[id].watts, was.legs.max_watts())
        and (strokes[id].speed_limit is not none
          or is_unbraked(was, riders[id], stage.slope(was.position)))
    }
  }

  racing = spots(riders, stage)
  for id, edit rider in riders {
    if rider.position >= stage.length() { continue }
    rider.ride(strokes[id], stage.grade_at(rider.position), road.shelter_at(racing, rider.position))
  }
}

fn extend_trails(edit trails: List<Trail>, riders: [Rider], length: Int) {
  proved require trails.size == riders.size
  proved require every id, trail in trails { trail.position <= riders[id].position }
  claim are_extended(old trails, trails, riders, length)
  claim every id, was in old trails {
    if was.position < length {
      trails[id].position == riders[id].position and trails[id].seconds == was.seconds + 1
    }
  }

  for id, edit trail in trails {
    if trail.position < length { trail.pass_second(riders[id].position) }
  }
}

// Times those in `groups` who have just crossed the line, by how far beyond it their speed took
// them.
fn finishers(groups: [Group], riders: [Rider], stage: Stage, seconds: Size) -> List<Finish> {
  claim are_timed(result, groups, riders, stage, seconds)

  var finishes = List<Finish>()
  for id, rider in riders {
    invariant every finish in finishes { finish.id < id }
    invariant every later, finish in finishes {
      every earlier in 0..later { finishes[earlier].id < finish.id }
    }

    beyond = rider.position - stage.length()
    if beyond >= 0 and groups.any(group => group.members.has(id)) {
      finishes.push(Finish { id, milliseconds: seconds * 1000 - beyond * 1000 / rider.speed })
    }
  }

  finishes.sorted_by(finish => finish.milliseconds)
}

fn conditions_of(riders: [Rider], stage: Stage) -> List<Conditions> {
  claim result.size == riders.size
  claim every id, rider in riders { result[id].grade == stage.slope(rider.position) }

  racing = spots(riders, stage)
  riders.map(rider => {
    rider.conditions(stage.grade_at(rider.position), road.shelter_at(racing, rider.position))
  })
}
