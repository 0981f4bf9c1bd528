// How a tour stands on one morning, or at its end. Riding a stage doesn't change it: `Tour.after`
// makes the next one, from a result that is to stand.
import ./race { Race }
import ./roster { Entrant, entrants }
import ./stage { stages }
import ./standings { Standings }

const marked_count = 3

pub type Tour {
  pub readonly stages_done: Size,
  pub readonly standings: Standings,
  // What each rider brings to the next start, by id.
  pub readonly fatigue: List<Size>,
}
  claim @fatigue.size == entrants.size

  // However deep they have gone, everyone starts at least two thirds fresh, and stage 1 wholly so.
  claim every kept in @fatigue {
    kept <= if @stages_done == 0 { 0 } else { 333_333 }
  }

pub fn Tour.new() -> Tour {
  claim result.stages_done == 0 and every time in result.standings.times { time == 0 }

  places = List.filled_by(entrants.size, id => Size(id))
  Tour {
    stages_done: 0,
    standings: Standings.new(List.filled(entrants.size, 0), places),
    fatigue: List.filled(entrants.size, 0),
  }
}

pub fn Tour.is_over(self) -> Bool { @stages_done >= stages.size }

// Names the stage that's to be ridden.
pub fn Tour.stage_title(self) -> Text { "Stage {@stages_done + 1} of {stages.size}" }

// The best placed first.
pub fn Tour.marked(self) -> List<Size> {
  claim if 1 <= @stages_done <= 2 { result == @standings.order[..3] } else { result.is_empty() }

  if @stages_done == 0 or @is_over() { return [] }
  copy @standings.order[..marked_count]
}

// A rider as they come to the next start, before that day's form is known.
pub fn Tour.entrant(self, id: Size) -> Entrant { Entrant { ..entrants[id], fatigue: @fatigue[id] } }

// The tour on the morning after this race.
pub fn Tour.after(self, race: Race) -> Tour {
  require race.is_over() and race.riders.size == entrants.size
  claim result.stages_done == @stages_done + 1

  // Each rider's own finishing time is added, once.
  claim every id, time in result.standings.times {
    any finish in race.finishes {
      finish.id == id and time == @standings.times[id] + finish.milliseconds
    }
  }

  // A tie goes to whoever was ahead on this stage.
  claim every later, id in result.standings.order {
    every ahead in result.standings.order[..later] {
      if result.standings.times[ahead] == result.standings.times[id] {
        finished_before(race, ahead, id)
      }
    }
  }

  // Everyone keeps a third of their fatigue, counted up to 100%, and rounded down.
  claim every id, kept in result.fatigue {
    0 <= min(race.riders[id].legs.fatigue, 1_000_000) - 3 * kept < 3
  }

  places: List<Size> = List.filled_by(entrants.size, id => {
    race.finishes.find_where(finish => finish.id == id) else panic("everyone has finished")
  })

  times = List.filled_by(entrants.size, id => {
    @standings.times[id] + race.finishes[places[id]].milliseconds
  })

  Tour {
    stages_done: @stages_done + 1,
    standings: Standings.new(times, places),
    fatigue: race.riders.map(rider => rider.legs.fatigue_by_morning()),
  }
}

spec fn finished_before(race: Race, one: Size, other: Size) -> Bool {
  race.finishes.find_where(finish => finish.id == one) is some(first)
    and race.finishes.find_where(finish => finish.id == other) is some(second)
    and first < second
}

// The standings if the day's race ended with its gaps as they are.
pub fn Tour.if_it_ended(self, race: Race) -> Standings {
  claim every id, time in result.times { time == @standings.times[id] + time_lost(race, id) }

  // Ties keep the morning's order.
  claim every later, id in result.order {
    every ahead in result.order[..later] {
      if result.times[ahead] == result.times[id] { @standings.place(ahead) <= @standings.place(id) }
    }
  }

  times = List.filled_by(entrants.size, id => @standings.times[id] + time_lost(race, id))
  Standings.new(times, List.filled_by(entrants.size, id => @standings.place(id)))
}

// The milliseconds by which a rider's group trails the leader, or by which they finished behind.
fn time_lost(race: Race, id: Size) -> Int {
  if race.group_of(id) is some(at) { return 1000 * race.gap_to_leader(at) }
  finish = race.finishes.first_where(each => each.id == id) else panic("they're in no group")
  finish.milliseconds - race.finishes[0].milliseconds
}
