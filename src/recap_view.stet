// The recap: the result, the day along the road, and where the player's strength went.
import extra/term_ui as ui
import extra/tui { Color, Frame, Style }
import ./legs
import ./paint { faint, line, run, strong }
import ./profile_view { blocks }
import ./race { Race }
import ./recap { Diary, Stretch }
import ./rider { Rider }
import ./roster { player }
import ./tour { Tour }
import ./words

const label_width = 11

table Chart | title: Str {
  effort    | "Effort"
  shelter   | "Shelter"
  reserve   | "Reserve"
  freshness | "Freshness"
}

// `place` is the player's, counting from 1.
pub fn show(race: Race, diary: Diary, place: Size, tour: Tour?, rolled_home_from: Int?) {
  ui.with_size((_, rows) => {
    line([run(" {race.stage.name}  ", strong), run(headline(race, place), paint.you)])
    if tour is some(morning) { tour_line(morning, race.riders[player]) }
    ui.row(height: :fill, () => {
      ui.label("", width: :fixed(label_width))
      ui.canvas((edit frame) => profile_view.draw_stage(edit frame, race.stage))
      ui.label("", width: :fixed(1))
    })

    height = (1 + (rows - 23) / 7).clamp(1, 3)
    for chart in Chart.all {
      ui.canvas(height: :fixed(height), (edit frame) => draw_chart(edit frame, chart, race, diary))
    }

    ui.row(() => {
      ui.column(width: :fixed(55), () => spending(race.riders[player]))
      ui.column(width: :fill, () => results(race, place))
    })

    ui.separator()
    if rolled_home_from is some(left) { ui.label(" You rolled home from {words.distance(left)}.") }
    for text in lessons(race, diary) { ui.label(" {text}") }
  })
}

fn tour_line(tour: Tour, you: Rider) {
  freshness = you.entrant.starting_legs().freshness_percent()
  start = if tour.stages_done > 0 { "You started {freshness}% fresh." } else { "" }
  line([run(" {tour.stage_title()}  ", strong), run(start)])
}

fn headline(race: Race, place: Size) -> Text {
  winner = race.finishes[0]
  if place == 1 {
    return "You win, by {margin(race.finishes[1].milliseconds - winner.milliseconds)}!"
  }

  behind = margin(race.finishes[place - 1].milliseconds - winner.milliseconds)
  "{words.ordinal(place)} of {race.riders.size}, {behind} behind {race.riders[winner.id].entrant.name}."
}

fn margin(milliseconds: Int) -> Text {
  if milliseconds < 100 { return "less than a length" }
  if milliseconds < 10_000 {
    "{words.tenths(milliseconds / 100)} s"
  } else {
    words.clock(milliseconds / 1000)
  }
}

// Each column is below the same part of the road in the profile.
fn draw_chart(edit frame: Frame, chart: Chart, race: Race, diary: Diary) {
  frame.put(1, frame.rows - 1, chart.title, paint.plain)
  (columns, length) = (frame.columns - label_width - 1, race.stage.length())
  for column in 0..columns {
    stretch = diary.between(length * column / columns, length * (column + 1) / columns)
    if stretch.seconds == 0 { continue }

    // The top eighth stays empty, to keep one chart apart from the next.
    (percent, color) = reading(chart, stretch)
    eighths = (percent * (8 * frame.rows - 1) + 50) / 100
    for level in 0..eighths.ceil_div(8) {
      block = blocks[min(eighths - 8 * level, 8)]
      frame.put(label_width + column, frame.rows - 1 - level, block, Style { color })
    }
  }
}

// How much of its height a chart fills, and in what color.
fn reading(chart: Chart, stretch: Stretch) -> (Int, Color) {
  match chart {
    :effort => {
      effort = stretch.effort / stretch.seconds
      (
        min(effort * 100 / 120, 100),
        if effort > 100 { :red } else if effort > 75 { :yellow } else { :green },
      )
    }
    :shelter => (min(2 * stretch.saving / stretch.seconds, 100), :blue)
    :reserve => (stretch.lowest_reserve, paint.level_color(stretch.lowest_reserve))
    :freshness => (stretch.freshness, :magenta)
  }
}

fn spending(rider: Rider) {
  ledger = rider.ledger
  paint.heading("Where your strength went")
  line([run(table_row("", "time", "kJ", "fatigue"), faint)])
  rows = recap.rows(ledger)
  for row in rows {
    text = table_row(
      row.activity.title,
      words.clock(row.seconds),
      "{row.kilojoules}",
      "{words.tenths(row.fatigue)}%",
    )
    share = 100 * row.fatigue / max(ledger.fatigue() / 1000, 1)
    line(
      [run(text, if row.seconds == 0 { faint } else { paint.plain })]
        + paint.bar(share, 10, :magenta)
    )
  }

  total = table_row(
    "The whole day",
    words.clock(ledger.seconds()),
    "{ledger.joules() / 1000}",
    "{words.tenths(ledger.fatigue() / 1000)}%",
  )
  line([run(total, strong)])
}

fn table_row(title: Str, time: Str, work: Str, fatigue: Str) -> Text {
  " {title.pad_end(17)}{time.pad_start(8)}{work.pad_start(6)}{fatigue.pad_start(9)} "
}

// The first six, and then the player if they weren't among them.
fn results(race: Race, place: Size) {
  paint.heading("Result")
  winning_time = race.finishes[0].milliseconds
  for at in [0, 1, 2, 3, 4, 5, max(place - 1, 6)] {
    finish = race.finishes[at]
    time = if at == 0 {
      words.clock(winning_time / 1000)
    } else {
      "+{words.clock((finish.milliseconds - winning_time) / 1000)}"
    }

    text = "{"{at + 1}".pad_start(3)} {race.riders[finish.id].entrant.name.pad_end(10)}{time.pad_start(8)}"
    ui.label(text, style: if finish.id == player { paint.you } else { paint.plain })
  }
}

fn lessons(race: Race, diary: Diary) -> List<Text> {
  you = race.riders[player]
  rival = race.riders[race.finishes[if race.finishes[0].id == player { 1 } else { 0 }].id]
  [day_in_a_line(you), day_in_a_line(rival), regret(you, diary)]
}

fn day_in_a_line(rider: Rider) -> Text {
  ledger = rider.ledger
  in_the_wind =
    ledger.seconds() - ledger.spent_on(:sheltering).seconds - ledger.spent_on(:covering).seconds
  "{rider.entrant.name} took the wind for {words.clock(in_the_wind)}, saved {ledger.joules_saved / 1000} kJ in shelter and ended {rider.legs.freshness_percent()}% fresh."
}

fn regret(you: Rider, diary: Diary) -> Text {
  if you.legs.fuel < legs.hungry_fuel {
    return "Hunger cost you power by the end, with {you.legs.gels.with_noun("gel", "gels")} in your pocket."
  }

  if diary.seconds_blown > 30 {
    return "You blew up, and rode for {words.clock(diary.seconds_blown)} with no kick at all."
  }

  kept = diary.reserve_kept else panic("a finisher has ridden the last kilometer")
  finale_in_a_line(kept, you.legs.reserve_percent())
}

fn finale_in_a_line(kept: Int, left: Int) -> Text {
  match recap.finale(kept, left) {
    :used => "You kept something for the finish, and you used it."
    :unspent => "You crossed the line with {left}% of your reserve unspent."
    :too_little => "You had only {kept}% of your reserve left for the last kilometer."
  }
}
