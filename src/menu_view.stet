// Choosing a stage or the tour, and the help.
import extra/term_ui as ui
import ./paint { faint, key_hints, line, run, strong }
import ./profile_view
import ./stage { stages }
import ./words

const key_help = [
  ("1-6", "Effort: how hard you ride in the wind, and the most that you'll"),
  ("", "spend to hold a wheel. Above 4, it comes out of your reserve."),
  ("t", "Take a turn at the front, and go on sharing the work."),
  ("s", "Sit in. That saves a lot on fast roads, and little uphill."),
  ("a  f", "Attack or sprint for 15 seconds, or follow someone who does."),
  ("e", "Eat one of your three gels. You can't go hard while you do."),
  ("o", "In a tour, show or close that morning's standings."),
  ("*", "Marks a tour's first three. A pack chases them at half the gap."),
]

const advice = "Your reserve refills when you ease off. Your freshness never does."

const tour_description = "All three, on three days running. Times add up, and so does some fatigue."

// The choices are the stages and then the tour, which has its first stage's profile.
pub fn show(selected: Size) {
  is_tour = selected == stages.size
  first = stages[if is_tour { 0 } else { selected }]
  line([
    run(" MOUNTAIN STAGE TACTICS", paint.you),
    run("   One rider, and too little energy.", faint),
  ])
  ui.column(height: :fill, padding: (1, 0), () => {
    ui.canvas((edit frame) => profile_view.draw_stage(edit frame, first))
  })

  ui.column(padding: (0, 1), () => {
    for at, stage in stages { choice_line(stage.name, stage.length(), at == selected) }
    choice_line("The tour", stages.sum(stage => stage.length()), is_tour)
    ui.label("   {if is_tour { tour_description } else { first.description }}", style: faint)
  })

  help()
  ui.label("")
  line(key_hints([("↑/↓", "choose a stage"), ("enter", "start"), ("q", "quit")]))
}

fn choice_line(name: Str, length: Int, is_selected: Bool) {
  title = "{if is_selected { "►" } else { " " }} {name.pad_end(19)}"
  line([
    run(" {title}", if is_selected { paint.you } else { strong }),
    run(words.distance(length).pad_start(8)),
  ])
}

pub fn help() {
  for (key, text) in key_help { line([run(" {key.pad_end(6)}", paint.you), run(text)]) }
  ui.label(" {advice}")
}
