// What the recap says about the player's day.
import ./ledger { Activity, Ledger }
import ./race { Race }
import ./roster { player }
import ./stage { kilometer, meter }

const stretch_length = 100 * meter

// The player's seconds on one stretch of road. The effort and the saving are sums of percentages.
pub data Stretch {
  seconds: Size = 0,
  effort: Size = 0,
  saving: Size = 0,
  lowest_reserve: Size = 100,
  freshness: Size = 100,
}

// The day from start to finish, for the recap's charts and its last line.
pub type Diary {
  stretches: List<Stretch> = [],
  pub readonly seconds_blown: Size = 0,
  // The percentage of the reserve that was left at the first second with 1 km or less to go.
  pub readonly reserve_kept: Int? = none,
}

pub fn Diary.new() -> Diary { Diary {} }

// Call this after each of the player's seconds.
pub fn Diary.record(edit self, race: Race) {
  spec legs = race.riders[player].legs
  claim @seconds_blown == old @seconds_blown + if legs.is_blown { 1 } else { 0 }

  // The reserve is read once, at the first second with 1 km or less to go.
  spec left = race.stage.finish_line() - race.riders[player].position
  claim if old @reserve_kept is none and left <= 1_000_000 {
    @reserve_kept == 100 * legs.reserve / legs.physique.reserve
  } else {
    @reserve_kept == old @reserve_kept
  }

  rider = race.riders[player]
  at = rider.position / stretch_length
  @stretches.grow_to(at + 1, Stretch {})
  @stretches[at].add(Stretch {
    seconds: 1,
    effort: 100 * rider.watts / rider.legs.threshold(),
    saving: race.shelter_saving(player),
    lowest_reserve: rider.legs.reserve_percent(),
    freshness: rider.legs.freshness_percent(),
  })

  if rider.legs.is_blown { @seconds_blown += 1 }
  if @reserve_kept is none and race.distance_left(player) <= kilometer {
    @reserve_kept = rider.legs.reserve_percent()
  }
}

fn Stretch.add(edit self, other: Stretch) {
  @seconds += other.seconds
  @effort += other.effort
  @saving += other.saving
  @lowest_reserve = min(@lowest_reserve, other.lowest_reserve)
  @freshness = min(@freshness, other.freshness)
}

// All the stretches that touch the road from one position up to another, taken together.
pub fn Diary.between(self, from: Size, to: Size) -> Stretch {
  var total = Stretch {}
  for at, stretch in @stretches {
    if from < (at + 1) * stretch_length and at * stretch_length < to { total.add(stretch) }
  }

  total
}

// What became of the reserve in the last kilometer.
pub type Finale = used | unspent | too_little

// Judges by the percentage that was `kept` for the last kilometer, and that was `left` at the line.
pub fn finale(kept: Int, left: Int) -> Finale {
  // The praise goes to all who spent a real part of their reserve there without holding most of it
  // back, and to nobody else.
  claim (result is :used) == (kept - left >= 15 and left <= 60)

  // Nobody is blamed for leaving a reserve that was nearly gone, or for lacking one that they had.
  claim if result is :unspent { left >= 20 }
  claim if result is :too_little { kept < 35 and left < 20 }

  if left > 60 { return :unspent }
  if kept >= left + 15 { return :used }
  if left >= 20 { :unspent } else { :too_little }
}

// A row of the recap's table. The fatigue is in tenths of a percent.
pub data Row { activity: Activity, seconds: Int, kilojoules: Int, fatigue: Int }

pub fn rows(ledger: Ledger) -> List<Row> {
  claim result.sum(row => row.seconds) == ledger.seconds()
  claim result.sum(row => row.kilojoules) == ledger.joules() / 1000
  claim result.sum(row => row.fatigue) == ledger.fatigue() / 1000

  // Each row is what its activity cost, to within the last digit.
  claim result.size == Activity.all.size
  claim every at, row in result {
    spent = ledger.spent_on(row.activity)
    Int(row.activity) == at
      and row.seconds == spent.seconds
      and (1000 * row.kilojoules - spent.joules).abs() < 1000
      and (1000 * row.fatigue - spent.fatigue).abs() < 1000
  }

  // Rounding the running totals, and not each row, keeps the columns adding up.
  var found = List<Row>(), joules = 0, fatigue = 0
  for activity in Activity.all {
    spent = ledger.spent_on(activity)
    found.push(Row {
      activity,
      seconds: spent.seconds,
      kilojoules: (joules + spent.joules) / 1000 - joules / 1000,
      fatigue: (fatigue + spent.fatigue) / 1000 - fatigue / 1000,
    })

    joules += spent.joules
    fatigue += spent.fatigue
  }

  found
}
