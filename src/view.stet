// What the screen shows, and what each key does.
import extra/term_ui as ui
import extra/tui
import ./app { App }
import ./coach
import ./commentary { Commentary }
import ./dashboard
import ./groups_view
import ./menu_view
import ./paint { faint, key_hints, line, run, strong }
import ./profile_view
import ./race { Command, Race }
import ./recap_view
import ./roster { player }
import ./standings_view
import ./timer
import ./tour { Tour }
import ./wheels_view
import ./words

const command_keys: List<(Char, Command)> = [
  ('1', :set_effort(:easy)),
  ('2', :set_effort(:steady)),
  ('3', :set_effort(:tempo)),
  ('4', :set_effort(:limit)),
  ('5', :set_effort(:hard)),
  ('6', :set_effort(:flat_out)),
  ('t', :take_front),
  ('s', :sit_in),
  ('a', :attack),
  ('f', :cover),
  ('e', :eat),
]

const race_hints = [
  ("1-6", "effort"),
  ("t", "turn"),
  ("s", "sit in"),
  ("a", "attack"),
  ("f", "follow"),
  ("e", "eat"),
  ("?", "help"),
  ("q", "quit"),
]

const refusal_time = 3s

// This runs again after every key or timer, so change the state only inside a handler, such as
// `if ui.is_pressed(…)` or `if ui.every(…)`.
pub fn show(edit app: App) {
  match app.phase {
    :choosing => menu(edit app)
    :racing => {
      race_screen(edit app)
      race_keys(edit app)
    }
    :reading_help => {
      race_screen(edit app)
      help_dialog(edit app)
    }
    :reading_standings => morning_standings(edit app)
    :abandoning => {
      race_screen(edit app)
      abandon_dialog(edit app)
    }
    :finished(place) => recap_screen(edit app, place)
    :after_stage => standings_screen(edit app)
  }
}

fn menu(edit app: App) {
  menu_view.show(app.selection())
  if ui.is_pressed(:up) { app.move_selection(-1) }
  if ui.is_pressed(:down) { app.move_selection(1) }
  if ui.is_pressed(:enter) { app.phase = :racing }
  if is_any_pressed("q") { ui.quit() }
}

// Everything fits in 24 rows, and a taller screen gives each part more room.
fn race_screen(edit app: App) {
  ui.with_size((_, rows) => {
    spare = rows - 24
    header(app)
    if app.tour is some(tour) { tour_line(tour, app.game.race) }
    ui.column(height: :fill, padding: (1, 0), () => {
      ui.canvas((edit frame) => {
        profile_view.draw_road_ahead(edit frame, app.game.race)
        profile_view.draw_race(edit frame, app.game.race)
      })
    })

    groups_view.show(app.game, rows: (4 + spare / 4).clamp(2, 9))
    news(app.commentary, rows: (2 + spare / 6).clamp(1, 5))
    wheels_view.show(app.game.race, app.lanes, is_tall: spare >= 10)
    dashboard.show(app.game.race)
    status(edit app)
    line(key_hints(race_hints))
  })
}

fn recap_screen(edit app: App, place: Size) {
  recap_view.show(app.game.race, app.diary, place, app.tour, app.rolled_home_from)
  next = if app.tour is none { "choose a stage" } else { "standings" }
  line(key_hints([("r", "ride day {app.seed} again"), ("enter", next), ("q", "quit")]))
  if is_any_pressed("r") { app.ride_again() }
  if ui.is_pressed(:enter) {
    if app.tour is none { app.leave_race() } else { app.phase = :after_stage }
  }

  if is_any_pressed("q") { ui.quit() }
}

fn standings_screen(edit app: App) {
  tour = app.tour_after_stage()
  standings_view.show(tour)
  next = if tour.is_over() { "choose a stage" } else { "start the next stage" }
  line(key_hints([("enter", next), ("q", "quit")]))
  if ui.is_pressed(:enter) { app.leave_standings() }
  if is_any_pressed("q") { ui.quit() }
}

fn help_dialog(edit app: App) {
  ui.dialog("help", "The race is waiting", width: :fixed(76), () => {
    menu_view.help()
    line(key_hints([("?", "back to the race")]))
    if is_closed_by('?') { app.phase = :racing }
  })
}

fn morning_standings(edit app: App) {
  standings_view.show(app.tour else panic("only a tour has standings"))
  line(key_hints([("o", "back to the race, which is waiting")]))
  if is_closed_by('o') { app.phase = :racing }
}

fn is_closed_by(key: Char) -> Bool {
  is_any_pressed("{key} q") or ui.is_pressed(:escape) or ui.is_pressed(:enter)
}

// The q key is next to the attack key, so it asks first.
fn abandon_dialog(edit app: App) {
  ui.dialog("abandon", "Abandon the race?", width: :fixed(54), () => {
    leave = if app.tour is none { "choose a stage" } else { "end the tour" }
    line(key_hints([("y", "quit"), ("m", leave), ("h", "roll home"), ("n", "ride on")]))
    if is_any_pressed("y") { ui.quit() }
    if is_any_pressed("m") { app.leave_race() }
    if is_any_pressed("h") { app.roll_home() }
    if is_any_pressed("n") or ui.is_pressed(:escape) { app.phase = :racing }
  })
}

fn race_keys(edit app: App) {
  for (key, command) in command_keys {
    if ui.is_pressed(:char(key)) { app.command(command) }
  }

  if is_any_pressed(" p") { app.timer.toggle_pause() }
  if is_any_pressed("+=") { app.timer.speed_up() }
  if is_any_pressed("-") { app.timer.slow_down() }
  if is_any_pressed("?") { app.phase = :reading_help }
  if app.tour is not none and is_any_pressed("o") { app.phase = :reading_standings }
  if is_any_pressed("q") { app.phase = :abandoning }
  if ui.every("race", timer.beat) { app.beat() }
}

fn is_any_pressed(keys: Str) -> Bool { keys.char_list().any(key => ui.is_pressed(:char(key))) }

fn header(app: App) {
  race = app.game.race
  rate = app.timer.rate(app.is_tense())
  state = if app.timer.is_paused {
    run(" PAUSED {app.timer.chosen_rate()}× ", tui.Style { ..paint.caution, reverse: true })
  } else {
    run("{rate}×", if rate < app.timer.chosen_rate() { paint.caution } else { strong })
  }

  ui.row(() => {
    line([
      run(" {race.stage.name}  ", strong),
      run(words.distance(race.distance_left(player)), paint.you),
      run(" to go  ", faint),
      run(words.clock(race.seconds)),
    ])
    ui.spacer()
    line([state] + key_hints([("+/-", "speed"), ("space", "pause")]))
  })
}

fn tour_line(tour: Tour, race: Race) {
  ui.row(() => {
    ui.label(" {tour.stage_title()}  ", style: strong)
    if tour.stages_done > 0 { ui.label(standings_view.projection(tour.if_it_ended(race))) }
    ui.spacer()
    line(key_hints([("o", "standings")]))
  })
}

fn news(commentary: Commentary, rows: Size) {
  shown = commentary.lines.last_items(rows)
  ui.column(height: :fixed(rows), () => {
    for at, item in shown {
      style = if at == shown.size - 1 { paint.plain } else { faint }
      line([run(words.clock(item.seconds).pad_start(8), faint), run("  {item.text}", style)])
    }
  })
}

fn status(edit app: App) {
  if app.refusal.is_empty() {
    advice = coach.advice(app.game)
    return ui.label(
      " {advice.text}",
      style: if advice.is_urgent { paint.caution } else { paint.plain },
    )
  }

  ui.label(" {app.refusal}", style: paint.alert)

  // The timer is named after the refusal, so a new one gets its full time.
  if ui.after(app.refusal, refusal_time) { app.refusal.clear() }
}
