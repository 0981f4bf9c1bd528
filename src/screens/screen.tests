// The whole program with no terminal, for tests that press keys and read the screen. Each of the
// other files in this folder tests one subject that way, and view.tests has the keys and dialogs.
import extra/term_ui as ui
import ../app { App, Day, StageIndex }
import ../helpers { ride_to }
import ../timer
import ../view

pub data Screen { app: App, session: ui.Session }

pub fn Screen.new(size: (Int, Int) = (80, 24)) -> Screen {
  Screen { app: App.new(0, 1), session: ui.Session.new(size) }
}

pub fn Screen.racing(size: (Int, Int) = (80, 24)) -> Screen {
  var screen = Screen.new(size)
  _ = screen.press("\r")
  screen
}

pub fn Screen.racing_on(stage: StageIndex, day: Day) -> Screen {
  var screen = Screen { ..Screen.new(), app: App.new(stage, day) }
  _ = screen.press("\r")
  screen
}

pub fn Screen.touring(day: Day) -> Screen {
  var screen = Screen { ..Screen.new(), app: App.new(0, day) }
  _ = screen.press("\x1b[A\r")
  screen
}

pub fn Screen.text(edit self) -> Text {
  var app = @app
  frame = @session.render((edit provider) => with ui.View = edit provider { view.show(edit app) })
  @app = app
  frame.text()
}

// Returns the screen after the keys.
pub fn Screen.press(edit self, keys: Str) -> Text {
  @session.send_keys(keys)
  @text()
}

// Rides until the race clock shows `time`, and returns the screen after any keys there.
pub fn Screen.at(edit self, time: Duration, keys: Str = "") -> Text {
  ride_to(edit @app, :time(time))
  expect @seconds() == time.seconds()
  @press(keys)
}

pub fn Screen.wait(edit self, time: Duration) {
  for _ in 0..time.ms() / timer.beat.ms() {
    @session.advance(timer.beat)
    _ = @text()
  }
}

pub fn Screen.seconds(self) -> Int { @app.game.race.seconds }

// Rides to the end without drawing each beat.
pub fn Screen.finish(edit self) {
  _ = @press("++")
  ride_to(edit @app, :finish)
}

// Rides to the end and starts what comes next. Returns the standings that were shown in between.
pub fn Screen.finish_stage(edit self) -> Text {
  @finish()
  standings = @press("\r")
  _ = @press("\r")
  standings
}

pub fn Screen.draw_at_odd_sizes(edit self) {
  for size in [(0, 0), (1, 1), (11, 5), (13, 30), (60, 20), (700, 200)] {
    @session.resize(size)
    expect @text().lines().size <= size.1
  }
}

// The time, the kilojoules and the tenths of fatigue in a row of the recap's table.
pub fn recap_row(text: Str, title: Str) -> (Text, Int, Int) {
  row = text.lines().first_where(row => row.starts_with(" {title}")) else panic("it's missing")
  cells = row.trim_prefix(" {title}").words().list()
  (some(kilojoules), some(fatigue)) = (
    cells[1].to_int(),
    cells[2].replace(".", "").trim_suffix("%").to_int(),
  ) else panic("it isn't a row of numbers")
  (cells[0], kilojoules, fatigue)
}

// A row for each rider in the standings, in order, with one space between words.
pub fn standings_rows(text: Str) -> List<Text> {
  lines = text.lines()[3..15].map(row => row.pad_end(80))
  (lines.map(row => row[..40]) + lines.map(row => row[40..])).map(
    row => row.words().list().join(" ")
  )
}
