// The news from the road.
import ./game { Game }
import ./motives { Mood }
import ./race { Race }
import ./road { Group, smallest_pack }
import ./roster { player }
import ./stage { meter }

// Something is news when it hasn't been true for this many seconds.
const seconds_to_forget = 150
const lines_kept = 8

// A line of news has room for this many names in 80 columns.
const most_names = 5

type Topic =
  | attack(Size)
  | refusal(Size)
  | quarrel
  | break_clear
  | caught
  | chase
  | summit(Text)
  | winner

pub data News { seconds: Size, text: Text }

pub type Commentary {
  // The latest is last.
  pub readonly lines: List<News> = [],
  last_true: Map<Topic, Size> = Map(),
  // Those who were last clear at the front, until they're caught.
  escapees: List<Size> = [],
}

pub fn Commentary.new() -> Commentary { Commentary {} }

// Call this after each second of the race.
pub fn Commentary.observe(edit self, game: Game) {
  now = game.race.seconds
  for (topic, text) in @stories(game) {
    if not @is_recent(topic, now) { @lines.push(News { seconds: now, text }) }
    @last_true[topic] = now

    // A break and its catch each make the other news again.
    if topic is :break_clear {
      @escapees = game.race.groups[0].members
      _ = @last_true.swap_remove(:caught)
    } else if topic is :caught {
      @escapees.clear()
      _ = @last_true.swap_remove(:break_clear)
    }
  }

  while @lines.size > lines_kept { @lines.remove(0) }
}

fn Commentary.is_recent(self, topic: Topic, now: Size) -> Bool {
  @last_true.get(topic) is some(seconds) and now - seconds < seconds_to_forget
}

// Everything worth saying that's true now.
fn Commentary.stories(self, game: Game) -> List<(Topic, Text)> {
  race = game.race
  var found = List<(Topic, Text)>()
  for at, group in race.groups {
    if at == 0 or group.members.has(player) { found += group_stories(game, at) }
    if group.is_pack() and race.gap(0, at) >= 20 and count_in_mood(game, group, :chasing) >= 3 {
      found.push((:chase, "The pack lines out and starts to chase."))
    }
  }

  if race.finishes.first() is some(winner) {
    return found + [(Topic.winner, "{name(race, winner.id)} wins the stage.")]
  }

  // It takes a pack to catch a break. A few riders only join it.
  leaders = race.groups[0]
  newcomers = leaders.members.count(id => not @escapees.has(id))
  if not @escapees.is_empty() and newcomers >= smallest_pack {
    found.push((:caught, "The break is caught."))
  } else if not leaders.is_pack() and race.groups.size > 1 and race.gap(0, 1) >= 15 {
    found.push((:break_clear, "Clear at the front: {names(race, leaders)}."))
  }

  for summit in race.stage.summits() {
    if 0 <= race.riders[leaders.head()].position - summit.position < 50 * meter {
      found.push((:summit(summit.name), "First over {summit.name}: {name(race, leaders.head())}."))
    }
  }

  found
}

fn group_stories(game: Game, at: Size) -> List<(Topic, Text)> {
  (race, group) = (game.race, game.race.groups[at])
  var found = List<(Topic, Text)>()
  for id in group.members {
    is_sprinting = race.distance_left(id) < 300 * meter
    if id != player and race.orders[id].seconds_into_attack == 1 and not is_sprinting {
      found.push((:attack(id), "{name(race, id)} attacks!"))
    }
  }

  if game.rivals.freeloader(race, at) is some(shirker) {
    whom = if shirker == player { "you" } else { name(race, shirker) }
    found.push((:refusal(shirker), "Arms are waving. They've had enough of towing {whom}."))
  }

  if count_in_mood(game, group, :scheming) > 0 {
    found.push((:quarrel, "The leaders think that it's won, and start to watch each other."))
  }

  found
}

fn count_in_mood(game: Game, group: Group, mood: Mood) -> Size {
  group.members.count(id => id != player and game.rivals.moods[id] == mood)
}

fn name(race: Race, id: Size) -> Str { race.riders[id].entrant.name }

// The player comes first.
fn names(race: Race, group: Group) -> Text {
  all = group.members.sorted().map(id => name(race, id))
  if all.size <= most_names { return all.join(", ") }
  shown = all.first_items(most_names - 1)
  "{shown.join(", ")} and {all.size - shown.size} more"
}
