// The stage from the side, with the groups on it.
import extra/tui { Color, Frame, Style }
import ./paint
import ./race { Race }
import ./roster { player }
import ./stage { Grade, Stage }
import ./words

// A cell that's filled from the bottom by this many eighths.
pub const blocks = [" ", "▁", "▂", "▃", "▄", "▅", "▆", "▇", "█"]

table grade_color(grade: Grade) -> Color {
  ..-20   => :blue
  -20..40 => :green
  40..80  => :yellow
  else    => :red
}

// The middle of the road that a column stands for.
pub fn position_at(stage: Stage, column: Int, columns: Int) -> Int {
  stage.length() * (2 * column + 1) / (2 * columns)
}

// A rider who has finished stays in the last column.
pub fn column_of(stage: Stage, position: Int, columns: Int) -> Int {
  min(position * columns / stage.length(), columns - 1)
}

// The height of each column in eighths of a row. The top row is left free for the groups, and the
// bottom one for names.
fn heights(stage: Stage, frame: Frame) -> List<Int> {
  altitudes = List.filled_by(frame.columns, column => {
    stage.altitude_at(position_at(stage, column, frame.columns))
  })

  (some(lowest), some(highest)) = (altitudes.min(), altitudes.max()) else return []
  room = max(8 * (frame.rows - 2) - 2, 0)
  altitudes.map(altitude => 2 + room * (altitude - lowest) / max(highest - lowest, 1))
}

// The road is gray up to `ridden`.
pub fn draw_stage(edit frame: Frame, stage: Stage, ridden: Int = 0) {
  for column, height in heights(stage, frame) {
    position = position_at(stage, column, frame.columns)
    color = if position < ridden { :numbered(244) } else { grade_color(stage.grade_at(position)) }
    for level in 0..height.ceil_div(8) {
      frame.put(column, frame.rows - 2 - level, blocks[min(height - 8 * level, 8)], Style { color })
    }
  }

  for summit in stage.summits() {
    column = column_of(stage, summit.position, frame.columns)
    width = summit.name.char_count() + 1
    frame.put(column - width, frame.rows - 1, "{summit.name} ▲", paint.faint)
  }
}

// Each group is marked by its number in the list of groups, and the player by an arrow.
pub fn draw_race(edit frame: Frame, race: Race) {
  position = race.riders[player].position
  draw_stage(edit frame, race.stage, position)
  for at, group in reverse race.groups {
    if at < 9 and not group.members.has(player) {
      mark(edit frame, race.stage, race.riders[group.head()].position, "{at + 1}", paint.strong)
    }
  }

  mark(edit frame, race.stage, position, "▼", paint.you)
}

// The grade under the player, and how far it is to the next summit.
pub fn draw_road_ahead(edit frame: Frame, race: Race) {
  (position, grade) = (race.riders[player].position, race.grade_under(player))
  frame.put(0, 0, "{words.tenths(grade)}%", Style { color: grade_color(grade), bold: true })
  summit = race.stage.next_summit(position) else return
  frame.put(6, 0, "top in {words.distance(summit.position - position)}", paint.faint)
}

fn mark(edit frame: Frame, stage: Stage, position: Int, symbol: Str, style: Style) {
  column = column_of(stage, position, frame.columns)
  height = heights(stage, frame).get(column) else return
  frame.put(column, frame.rows - 2 - height.ceil_div(8), symbol, style)
}
