// The rivals: what each one sees, and the commands that they give as a result.
part proofs/rivals

import random { Rng }
import ./motives { Calm, GroupSize, Mood, Outlook }
import ./orders { Effort, Orders }
import ./race { Command, Race, has_only_commanded, is_left_alone, is_obeyed, is_same_moment }
import ./rivals_rules {
  all_grudges, grudge_in, has_decided, have_decided, is_counted, is_counted_for, is_reasonable,
  is_refusing, is_true_outlook, keeps_racing,
}
import ./road { Group }
import ./roster { player }
import ./stage { climbing_grade, meter }

// A rival thinks this often, so an attack can have a few seconds' start.
const seconds_per_thought = 4

// How long a sprint lasts, for a rider of ordinary calm.
const sprint_seconds = 14

pub type Rivals {
  // Each list has an item for every rider. The player's mood and calm go unused.
  pub readonly moods: List<Mood>,
  calms: List<Calm>,
  // `debts[id][other]` is the seconds that rider `id` has spent in a small group with `other`,
  // without repaying them on the front.
  pub readonly debts: List<List<Size>>,
  // For a rival who is refusing to work, the smallest that their group has been since they began.
  refusing_among: List<GroupSize?>,
  rng: Rng,
}
  claim @moods.size == @calms.size == @debts.size == @refusing_among.size
  claim every debts in @debts { debts.size == @debts.size }

// Part of the rivals' calm is the mood of the day, so some packs give a break too much rope.
pub fn Rivals.new(count: Size, edit rng: Rng) -> Rivals {
  claim result.debts.size == count
    and every debts in result.debts { debts == List.filled(count, Size(0)) }

  day = rng.between(80, 140)
  calms = List.filled_by(count, _ => Calm(day + rng.between(-20, 20)))
  Rivals {
    moods: List.filled(count, Mood.waiting),
    calms,
    debts: List.filled(count, List.filled(count, 0)),
    refusing_among: List.filled(count, none),
    rng,
  }
}

// Call this before each second of the race.
pub fn Rivals.think(edit self, edit race: Race) {
  proved require @debts.size == race.riders.size

  // Rivals can only do what the player can, and only to themselves.
  claim is_same_moment(old race, race) and is_left_alone(old race, race, player)
  claim @debts.size == (old @debts).size
  claim every at in 0..race.groups.size { is_counted(old race, at, old @debts, @debts) }
  claim have_decided(old race, @debts, @moods, race.orders)

  @count_all_turns(race)
  spec counted = @debts
  for at, group in copy race.groups {
    for place, id in group.members {
      // Those ahead have decided, and nothing has happened to the rest.
      invariant @debts == counted and is_part_way(old race, race, counted, @moods, at, place)

      spec before = race
      spec moods = @moods
      if id != player { @think_as(edit race, at, id) }
      proof one_more_has_thought(old race, before, race, counted, moods, @moods, at, place)
    }
  }
}

fn Rivals.think_as(edit self, edit race: Race, at: Size, id: Size) {
  proved require @debts.size == race.riders.size
  proved require at < race.groups.size and race.groups[at].members.has(id)
  claim has_only_commanded(old race, race, id) and @debts == old @debts
  claim @moods == (old @moods).with_item_at(id, @moods[id])
  claim has_decided(old race, @debts, at, id, @moods[id], race.orders[id])
  claim keeps_racing(old race, at, id, race.orders)

  if @should_sprint(race, id) {
    attempt(edit race, id, :attack)
  } else if (race.seconds + id) % seconds_per_thought == 0 {
    outlook = @outlook(race, at, id)
    proof true_outlook_is_reasonable(outlook, race, @debts, at, id)
    @decide(edit race, id, outlook)
  }
}

fn Rivals.count_all_turns(edit self, race: Race) {
  proved require @debts.size == race.riders.size
  claim @debts.size == (old @debts).size and @moods == old @moods
  claim every at in 0..race.groups.size { is_counted(race, at, old @debts, @debts) }

  prove every at, group in race.groups {
    every id in group.members { race.group_of(id) == at }
  }

  for id in 0..@debts.size {
    invariant every later in id..@debts.size { @debts[later] == (old @debts)[later] }
    invariant every done in 0..id {
      if race.group_of(done) is some(at) {
        is_counted_for(race, at, done, (old @debts)[done], @debts[done])
      }
    }

    if race.group_of(id) is some(at) { count_turn(edit @debts[id], race, at, id) }
  }
}

// Counts a second against one rider's debts. Half of a fair share of the work is enough to stay out
// of debt, but a soft turn counts for nothing.
fn count_turn(edit debts: [Size], race: Race, at: Size, id: Size) {
  proved require at < race.groups.size
  claim is_counted_for(race, at, id, old debts, debts)

  group = race.groups[at]
  if group.is_pack() { return debts.fill(0) }

  is_climbing = race.grade_under(group.head()) >= climbing_grade
  puller = group.members.first_where(each => is_pulling_properly(race, each))
  for other, edit debt in debts {
    if race.groups.any(theirs => theirs.is_pack() and theirs.members.has(other)) {
      debt = 0
    } else if group.members.has(other) and not is_climbing and puller is not none {
      debt = if puller == id { max(debt - 2 * (group.size() - 1), 0) } else { debt + 1 }
    }
  }
}

fn is_pulling_properly(race: Race, id: Size) -> Bool {
  orders = race.orders[id]
  race.riders[id].activity is :leading
    and orders.tactic is :work
    and orders.effort.percent_of_threshold >= Effort.tempo.percent_of_threshold
}

// The rider whom the group at `at` is refusing to tow, if there is one.
pub fn Rivals.freeloader(self, race: Race, at: Size) -> Size? {
  proved require @debts.size == race.riders.size
  require at < race.groups.size
  spec members = race.groups[at].members

  // Nobody is blamed unless a rival who is there and refusing to work has seen them sit on for two
  // minutes more than the rival has.
  claim if result is some(blamed) {
    members.has(blamed) and members.size <= 8 and any id in members {
      is_refusing(race, @moods, id) and grudge_in(@debts, id, blamed) > 120
    }
  }

  // And when that comes to eight minutes, someone is, and the group holds at least as much against
  // them.
  claim if members.size <= 8 {
    every id in members {
      every other in members {
        if is_refusing(race, @moods, id) and grudge_in(@debts, id, other) >= 480 {
          result is some(blamed)
            and all_grudges(@debts, members, blamed) >= all_grudges(@debts, members, other)
        }
      }
    }
  }

  group = race.groups[at]
  resented =
    group.members.filter(other => group.members.any(id => @refuses_to_tow(race, at, id, other)))
  resented.max_by(other => @held_against(group.members, other))
}

fn Rivals.held_against(self, members: [Size], other: Size) -> Int {
  claim result == all_grudges(@debts, members, other)

  members.sum(id => @grudge(id, other))
}

// A mood can outlast its group by a few seconds, so the reason for it has to stand as well.
fn Rivals.refuses_to_tow(self, race: Race, at: Size, id: Size, other: Size) -> Bool {
  proved require @debts.size == race.riders.size
  require at < race.groups.size and id < race.riders.size
  spec may_refuse = is_refusing(race, @moods, id) and 2 <= race.groups[at].members.size <= 8
  claim if result { may_refuse and grudge_in(@debts, id, other) > 120 }
  claim if may_refuse and grudge_in(@debts, id, other) >= 480 { result }

  id != player and @moods[id] is :refusing and @outlook(race, at, id).minds(@grudge(id, other))
}

// How many more seconds than this rival the other rider has sat on, in each other's company.
fn Rivals.grudge(self, id: Size, other: Size) -> Int { @debts[other][id] - @debts[id][other] }

// What a rival in the group at `at` can see.
fn Rivals.outlook(self, race: Race, at: Size, id: Size) -> Outlook {
  proved require @debts.size == race.riders.size
  claim is_true_outlook(result, race, @debts, at, id)
  claim result.calm == @calms[id] and result.was_resting == (@moods[id] is :resting)

  (group, rider) = (race.groups[at], race.riders[id])
  Outlook {
    talent: rider.entrant.talent,
    calm: @calms[id],
    reserve_percent: rider.legs.reserve_percent(),
    freshness_percent: rider.legs.freshness_percent(),
    was_resting: @moods[id] is :resting,
    was_going_hard: race.orders[id].effort is :hard,
    meters_done: rider.position / meter,
    meters_left: race.distance_left(id) / meter,
    meters_of_closing_climb: race.stage.closing_climb_left(rider.position) / meter,
    meters_to_last_summit: race.stage.last_climb_left(rider.position).map(left => left / meter),
    is_climbing: race.grade_under(id) >= climbing_grade,
    is_descending: race.grade_under(id) <= -climbing_grade,
    group_size: group.size(),
    needs_stand_in: needs_stand_in(race, group, id),
    riders_ahead: race.finishes.size + race.groups[..at].sum(ahead => ahead.size()),
    gap_to_first_group: race.gap(0, at),
    gap_behind: if at + 1 < race.groups.size { race.gap(at, at + 1) } else { none },
    gap_to_marked: race.marked_group_ahead(at).map(front => race.gap(front, at)),
    worst_grudge: group.members.map(other => @grudge(id, other)).max()
      else panic("a group is never empty"),
    refusing_among: @refusing_among[id],
  }
}

// This goes by the head of the group, so that those at the back don't wait to reach the climb.
fn needs_stand_in(race: Race, group: Group, id: Size) -> Bool {
  race.orders[id].tactic is :sit_in | :work
    and race.stage.has_reached_last_climb(race.riders[group.head()].position)
    and not group.members.any(other => {
      other != id and other != player and race.orders[other].tactic is :work
    })
}

// A calm rider leaves it later.
fn Rivals.should_sprint(self, race: Race, id: Size) -> Bool {
  claim if result {
    race.stage.finish_line() - race.riders[id].position <= 18 * race.riders[id].speed
  }

  race.distance_left(id) <= race.riders[id].speed * sprint_seconds * 200 / (100 + @calms[id])
}

fn Rivals.decide(edit self, edit race: Race, id: Size, outlook: Outlook) {
  spec was = (old race.orders)[id]
  claim has_only_commanded(old race, race, id) and @debts == old @debts
  claim @moods == (old @moods).with_item_at(id, outlook.mood())
  claim race.orders[id].effort == outlook.effort(outlook.mood())
  claim if was.tactic is :attack(_) | :cover(_, _) {
    race.orders[id].tactic == was.tactic
  } else if race.orders[id].tactic is :attack(_) | :cover(_, _) {
    outlook.reserve_percent >= 45
  } else {
    (race.orders[id].tactic is :work) == outlook.mood().is_working
  }

  mood = outlook.mood()
  @moods[id] = mood
  @refusing_among[id] = if mood is :refusing { GroupSize(outlook.sharers()) } else { none }
  attempt(edit race, id, :set_effort(outlook.effort(mood)))
  if race.orders[id].tactic is :attack(_) | :cover(_, _) { return }

  // This comes first, so that it stands if an attack or a chase is refused for want of a kick.
  attempt(edit race, id, if mood.is_working { :work } else { :sit_in })
  if sees_new_attack(race, id) and @rng.below(1000) < outlook.cover_chance() {
    attempt(edit race, id, :cover)
  } else if @rng.below(1000) < outlook.attack_chance(mood) {
    attempt(edit race, id, :attack)
  } else if outlook.wants_food(race.riders[id].legs.fuel_percent()) {
    attempt(edit race, id, :eat)
  }
}

// An attack is new for just one of each rival's thoughts, so each gets one chance to follow it.
fn sees_new_attack(race: Race, id: Size) -> Bool {
  attacker = race.attacker_near(id) else return false
  race.riders[attacker].position > race.riders[id].position - 15 * meter
    and 1 <= race.orders[attacker].seconds_into_attack <= seconds_per_thought
}

// A rival's command can be refused just as the player's can, and then they carry on as they were.
fn attempt(edit race: Race, id: Size, command: Command) {
  claim has_only_commanded(old race, race, id)
  claim is_obeyed((old race.orders)[id], race.orders[id], command)
    or (command is :attack | :cover | :eat and race == old race)

  race.command(id, command) catch _ {}
}
