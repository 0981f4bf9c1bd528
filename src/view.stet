// What the screen shows, and what each key does.
import extra/term_ui as ui
import extra/tui
import ./app { App }
import ./dashboard
import ./paint { faint, key_hints, line, run, strong }
import ./race { Command }
import ./roster { player }
import ./timer
import ./words

const command_keys: List<(Char, Command)> = [
  ('1', :set_effort(:easy)),
  ('2', :set_effort(:steady)),
  ('3', :set_effort(:tempo)),
  ('4', :set_effort(:limit)),
  ('5', :set_effort(:hard)),
  ('6', :set_effort(:flat_out)),
  ('t', :take_front),
  ('s', :sit_in),
  ('a', :attack),
  ('f', :cover),
  ('e', :eat),
]

const race_hints = [
  ("1-6", "effort"),
  ("t", "turn"),
  ("s", "sit in"),
  ("a", "attack"),
  ("f", "follow"),
  ("e", "eat"),
  ("q", "quit"),
]

const refusal_time = 3s

// This runs again after every key or timer, so change the state only inside a handler, such as
// `if ui.is_pressed(…)` or `if ui.every(…)`.
pub fn show(edit app: App) {
  header(app)
  ui.spacer()
  dashboard.show(app.game.race)
  status(edit app)
  line(key_hints(race_hints))

  for (key, command) in command_keys {
    if ui.is_pressed(:char(key)) { app.command(command) }
  }

  if is_any_pressed(" p") { app.timer.toggle_pause() }
  if is_any_pressed("+=") { app.timer.speed_up() }
  if is_any_pressed("-") { app.timer.slow_down() }
  if is_any_pressed("q") { ui.quit() }
  if ui.every("race", timer.beat) { app.beat() }
}

fn is_any_pressed(keys: Str) -> Bool { keys.char_list().any(key => ui.is_pressed(:char(key))) }

fn header(app: App) {
  race = app.game.race
  rate = app.timer.rate(app.is_tense())
  state = if app.timer.is_paused {
    run(" PAUSED {app.timer.chosen_rate()}× ", tui.Style { ..paint.caution, reverse: true })
  } else {
    run("{rate}×", if rate < app.timer.chosen_rate() { paint.caution } else { strong })
  }

  ui.row(() => {
    line([
      run(" {race.stage.name}  ", strong),
      run(words.distance(race.distance_left(player)), paint.you),
      run(" to go  ", faint),
      run(words.clock(race.seconds)),
    ])
    ui.spacer()
    line([state] + key_hints([("+/-", "speed"), ("space", "pause")]))
  })
}

fn status(edit app: App) {
  ui.label(" {app.refusal}", style: paint.alert)

  // The timer is named after the refusal, so a new one gets its full time.
  if not app.refusal.is_empty() and ui.after(app.refusal, refusal_time) { app.refusal.clear() }
}
