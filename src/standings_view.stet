// A tour's standings, on a screen of their own and in a line during the race.
import extra/term_ui as ui
import ./paint { faint, line, run, strong }
import ./roster { entrants, player }
import ./stage { stages }
import ./standings { Standings }
import ./tour { Tour }
import ./words

// All 24 riders fit on the screen in two columns of this width.
const column_width = 40

pub fn show(tour: Tour) {
  ui.column(height: :fill, gap: 1, () => {
    headline(tour)
    half = entrants.size.ceil_div(2)
    ui.row(() => {
      riders(tour, tour.standings.order[..half])
      riders(tour, tour.standings.order[half..])
    })

    if not tour.marked().is_empty() {
      ui.label(" * Marked: a pack chases them at half the usual gap.", style: faint)
    }
  })
}

fn headline(tour: Tour) {
  if tour.is_over() {
    return line([run(" Final standings  ", strong), run(outcome(tour), paint.you)])
  }

  next = tour.stages_done
  line([
    run(" Standings before stage {next + 1} of {stages.size}  ", strong),
    run(stages[next].name),
  ])
}

fn outcome(tour: Tour) -> Text {
  winner = tour.standings.leader()
  place = "{words.ordinal(tour.standings.place(player))} of {entrants.size}"
  if winner == player { return "You win the tour, {place}!" }
  "{entrants[winner].name} wins the tour. You're {place}."
}

fn riders(tour: Tour, ids: [Size]) {
  ui.column(width: :fixed(column_width), () => {
    ui.label(table_row(tour, "", "rider", "talent", "time", "fresh"), style: faint)
    for id in ids {
      ui.label(rider_row(tour, id), style: if id == player { paint.you } else { paint.plain })
    }
  })
}

fn rider_row(tour: Tour, id: Size) -> Text {
  (standings, entrant) = (tour.standings, tour.entrant(id))
  name = if tour.marked().has(id) { "{entrant.name}*" } else { entrant.name }
  time = if id == standings.leader() {
    words.clock(standings.times[id] / 1000)
  } else {
    "+{words.clock(standings.gap(id) / 1000)}"
  }

  freshness = "{entrant.starting_legs().freshness_percent()}%"
  table_row(tour, "{standings.place(id)}", name, entrant.talent.name, time, freshness)
}

// There are no places or times before the first stage, and there's no freshness after the last.
fn table_row(tour: Tour, place: Str, name: Str, talent: Str, time: Str, freshness: Str) -> Text {
  var row = " {name.pad_end(10)}{talent.pad_end(8)}"
  if tour.stages_done > 0 { row = "{place.pad_start(3)}{row}{time.pad_start(9)}" }
  if not tour.is_over() { row.add(freshness.pad_start(7)) }
  row
}

pub fn projection(standings: Standings) -> Text {
  if standings.leader() == player {
    return "If it ended now: you lead by {words.clock(standings.gap(standings.order[1]) / 1000)}"
  }

  (place, gap) = (words.ordinal(standings.place(player)), words.clock(standings.gap(player) / 1000))
  "If it ended now: {place}, {gap} behind {entrants[standings.leader()].name}"
}
