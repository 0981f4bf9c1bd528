// The styles and small drawings that the screens share.
import extra/term_ui as ui
import extra/tui { Color, Run, Style }

pub const plain = Style {}
pub const strong = Style { bold: true }
pub const faint = Style { dim: true }
pub const alert = Style { color: :red, bold: true }
pub const caution = Style { color: :yellow, bold: true }

// The player, wherever they appear.
pub const you = Style { color: :cyan, bold: true }
pub const your_jersey = Style { color: :cyan, bold: true, reverse: true }

pub fn run(text: Str, style: Style = Style {}) -> Run { Run { text, style } }

pub fn line(take runs: List<Run>) { ui.styled_text(runs, wraps: false) }

// Green while there's plenty left, and then yellow and red.
pub table level_color(percent: Int) -> Color {
  ..25   => :red
  25..55 => :yellow
  else   => :green
}

pub fn bar(percent: Int, width: Size, color: Color) -> List<Run> {
  filled = (percent * width).ceil_div(100)
  [run("█".repeat(filled), Style { color }), run("░".repeat(width - filled), faint)]
}

pub fn key_hints(hints: [(Str, Str)]) -> List<Run> {
  hints.flat_map(((key, action)) => [run(" {key}", you), run(" {action} ", faint)])
}

// A rule across the screen, with a title at its left end and a note at its right.
pub fn heading(title: Str, note: [Run] = []) {
  ui.canvas(height: :fixed(1), (edit frame) => {
    frame.put(0, 0, "─".repeat(frame.columns), faint)
    if not note.is_empty() {
      frame.put_row(frame.columns - 2 - tui.row_width(note), 0, note)
      frame.put(frame.columns - 2, 0, " ", plain)
    }

    frame.put(1, 0, " {title} ", strong)
  })
}
