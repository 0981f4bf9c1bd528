// The player's effort and legs.
import extra/term_ui as ui
import extra/tui { Run, Style }
import ./orders { Effort }
import ./paint { faint, line, run, strong }
import ./race { Race }
import ./roster { player }
import ./words

pub fn show(race: Race) {
  line(effort_runs(race))
  ui.with_size(height: :fixed(1), (columns, _) => line(legs_runs(race, columns)))
}

fn effort_runs(race: Race) -> List<Run> {
  (rider, chosen) = (race.riders[player], race.orders[player].effort)
  var runs = [run(" Effort  ")] + Effort.all.map(effort => {
    run("{Int(effort) + 1}", if effort == chosen { paint.your_jersey } else { faint })
  })

  threshold = rider.legs.threshold()
  runs + [
    run(" {chosen.title.pad_end(9)}", paint.you),
    run("{rider.watts} W".pad_start(6), if rider.watts > threshold { paint.alert } else { strong }),
    run(" (limit {threshold})", faint),
    run(words.pace(rider.speed).pad_start(10), strong),
    run("   Shelter saves "),
    run("{race.shelter_saving(player)}%", strong),
  ]
}

fn legs_runs(race: Race, columns: Size) -> List<Run> {
  legs = race.riders[player].legs
  width = ((columns - 50) / 3).clamp(3, 24)
  gauge("Reserve", legs.reserve_percent(), width)
    + gauge("Freshness", legs.freshness_percent(), width)
    + gauge("Fuel", legs.fuel_percent(), width)
    + [run("◆".repeat(legs.gels), Style { color: :magenta })]
}

fn gauge(title: Str, percent: Int, width: Size) -> List<Run> {
  [run(" {title} ")]
    + paint.bar(percent, width, paint.level_color(percent))
    + [run(" {percent}%".pad_end(6), strong)]
}
