// The close view: the wheels around the player, who rides from left to right.
import extra/term_ui as ui
import extra/tui { Frame, Style }
import ./lanes { Lanes, lane_count }
import ./legs { Legs }
import ./paint { faint, run }
import ./race { Race }
import ./roster { player }
import ./stage { meter }
import ./words

const columns_per_meter = 3

// How a rival looks from the next wheel, which is all that the player knows of their legs. The
// wheels differ too, for a screen with no colors.
table Look    | title: Str    | wheel: Str | color: tui.Color {
  comfortable | "comfortable" | "●"        | :green
  laboring    | "laboring"    | "◐"        | :yellow
  in_trouble  | "in trouble"  | "○"        | :red
}

fn look(legs: Legs) -> Look {
  if legs.is_blown or legs.reserve_percent() < 30 or legs.freshness_percent() < 35 {
    return :in_trouble
  }

  if legs.reserve_percent() < 70 or legs.freshness_percent() < 60 {
    :laboring
  } else {
    :comfortable
  }
}

// With `is_tall`, each lane has a second row, for the rider above the bike.
pub fn show(race: Race, lanes: Lanes, is_tall: Bool) {
  legend = Look.all.map(each => run(" {each.wheel} {each.title}", Style { color: each.color }))
  paint.heading(title(race), note: legend)

  lane_rows = if is_tall { 2 } else { 1 }
  ui.canvas(height: :fixed(lane_count * lane_rows + 1), (edit frame) => {
    draw_roadside(edit frame, race)
    for group in reverse race.groups {
      for id in reverse group.members {
        if id != player {
          draw_rider(edit frame, race, id, (lanes.of(id) + 1) * lane_rows - 1, is_tall)
        }
      }
    }

    draw_rider(edit frame, race, player, (lanes.of(player) + 1) * lane_rows - 1, is_tall)
  })
}

fn title(race: Race) -> Text {
  group = race.groups[race.group_of(player) else return "Around you"]
  place = group.members.find(player) else panic("the player is in their own group")
  if group.size() == 1 {
    "On your own"
  } else {
    "{words.ordinal(place + 1)} wheel of {group.size()}"
  }
}

// The player keeps still on the screen, with more of the road in view ahead than behind.
fn column_of(frame: Frame, race: Race, position: Int) -> Int {
  frame.columns * 2 / 5
    + ((position - race.riders[player].position) * columns_per_meter).floor_div(meter)
}

// Draws the road's edge, which slides by, and on it how far off the next riders out of sight are.
fn draw_roadside(edit frame: Frame, race: Race) {
  (position, edge) = (race.riders[player].position, frame.rows - 1)
  shift = position / (8 * meter)
  for column in 0..frame.columns {
    frame.put(column, edge, if (column + shift) % 16 == 0 { "┴" } else { "─" }, faint)
  }

  for row in 0..edge {
    flag = if row % 2 == 0 { "▚▚" } else { "▞▞" }
    frame.put(column_of(frame, race, race.stage.length()), row, flag, paint.strong)
  }

  others = race.groups.flat_map(group => group.members.map(id => race.riders[id].position))
  if others.filter(other => column_of(frame, race, other) > frame.columns + 4).min()
      is some(ahead) {
    label = " next {words.distance(ahead - position)} ► "
    frame.put(frame.columns - label.char_count(), edge, label, paint.plain)
  }

  if others.filter(other => column_of(frame, race, other) <= 0).max() is some(behind) {
    frame.put(0, edge, " ◄ next {words.distance(position - behind)} ", paint.plain)
  }
}

// A rider's position is that of their front wheel.
fn draw_rider(edit frame: Frame, race: Race, id: Size, row: Int, is_tall: Bool) {
  rider = race.riders[id]
  front = column_of(frame, race, rider.position)
  state = look(rider.legs)
  style = Style { color: state.color, bold: true }
  jersey = if id == player { paint.your_jersey } else { paint.plain }
  is_attacking = rider.activity is :attacking | :covering
  if is_attacking { frame.put(front - 7, row, "»»", paint.alert) }
  if rider.shelter == 0 {
    frame.put(front + 1, row, wind(rider.speed), Style { color: :blue })
  }

  frame.put_row(front - 5, row, [
    run(state.wheel, style),
    run(rider.entrant.tag(), jersey),
    run(state.wheel, style),
  ])
  if is_tall {
    frame.put(
      front - 4,
      row - 1,
      if is_attacking { "_/O" } else { "__o" },
      if id == player { paint.you } else { style },
    )
  }
}

// There's more wind to be seen at speed, as there's more to pay for.
fn wind(speed: Int) -> Text { "≈".repeat(speed / 3500) }
