// The groups on the road, with their time gaps and what each one is doing.
import extra/term_ui as ui
import extra/tui { Run }
import ./game { Game }
import ./paint { faint, line, run, strong }
import ./race { Race }
import ./road { Group }
import ./roster { player }
import ./words

pub fn show(game: Game, rows: Size) {
  race = game.race
  shown = shown_groups(race.groups.size, race.group_of(player) else 0, rows)
  hidden = race.groups.size - shown.size
  paint.heading("On the road", note: if hidden > 0 { [run(" {hidden} more", faint)] } else { [] })
  ui.column(height: :fixed(rows), () => {
    for at in shown { line(group_runs(game, at)) }
  })
}

// When there isn't room for all, these are the player's group, the leaders and the nearest others.
fn shown_groups(count: Size, yours: Size, rows: Size) -> List<Size> {
  List
    .filled_by(count, at => Size(at))
    .sorted_by(at => (at != yours, at != 0, (at - yours).abs()))
    .first_items(rows)
    .sorted()
}

fn group_runs(game: Game, at: Size) -> List<Run> {
  (race, group) = (game.race, game.race.groups[at])
  style = if group.members.has(player) { paint.you } else { strong }
  runs = [
    run("{at + 1}".pad_start(2), style),
    run(" {title(race, at).pad_end(8)}", style),
    run("{group.size()}".pad_start(2)),
    run(gap_text(race, at).pad_start(7), style),
    run(" {trend(race, at)} "),
    doing(game, at),
  ]

  // The order on the road changes with every turn, and this one keeps still.
  named =
    group.members.sorted_by(id => (id != player, race.marked.find(id) else race.marked.size, id))
  runs + named.map(id => {
    mark = if race.marked.has(id) { "*" } else { "" }
    run(" {race.riders[id].entrant.tag()}{mark}", if id == player { paint.you } else { faint })
  })
}

fn title(race: Race, at: Size) -> Str {
  group = race.groups[at]
  if group.is_pack() { return "Pack" }
  if is_leading(race, at) {
    return if group.size() == 1 { "Leader" } else { "Break" }
  }

  if race.groups[..at].any(ahead => ahead.is_pack()) { "Dropped" } else { "Chase" }
}

fn is_leading(race: Race, at: Size) -> Bool { race.groups[at].head() == race.leader() }

fn gap_text(race: Race, at: Size) -> Text {
  if is_leading(race, at) { "" } else { "+{words.clock(race.gap_to_leader(at))}" }
}

fn trend(race: Race, at: Size) -> Str {
  if is_leading(race, at) { " " } else { arrow_for(race.gap_growth(at)) }
}

table arrow_for(growth: Int) -> Str {
  ..=-2 => "↓"
  2..   => "↑"
  else  => " "
}

fn doing(game: Game, at: Size) -> Run {
  (race, group) = (game.race, game.race.groups[at])
  moods = group.members.filter(id => id != player).map(id => game.rivals.moods[id])
  (text, style) = if group.members.any(id => race.orders[id].tactic is :attack(_)) {
    ("attacking", paint.alert)
  } else if group.size() == 1 {
    ("alone", faint)
  } else if game.rivals.freeloader(race, at) is some(shirker) {
    ("won't tow {race.riders[shirker].entrant.tag()}", paint.caution)
  } else if moods.has(:scheming) {
    ("quarreling", paint.caution)
  } else if not race.has_worker(group) {
    ("nobody working", paint.caution)
  } else if moods.has(:forcing) {
    ("driving hard", paint.plain)
  } else if moods.has(:chasing) {
    (chase_text(race, at), paint.plain)
  } else {
    (if group.is_pack() { "rolling along" } else { "taking turns" }, paint.plain)
  }

  run(text.pad_end(16), style)
}

// A mood can outlast its pack by a few seconds, and only a pack goes after a marked rider.
fn chase_text(race: Race, at: Size) -> Text {
  if not race.groups[at].is_pack() { return "chasing" }
  front = race.marked_group_ahead(at) else return "chasing"
  quarry = race.marked.first_where(id => race.groups[front].members.has(id))
    else panic("that group holds a marked rider")
  "chasing {race.riders[quarry].entrant.tag()}"
}
