// Where a rider's strength went.

pub table Activity | title: Str {
  sheltering       | "In the wheels"
  leading          | "On the front"
  alone            | "Riding alone"
  attacking        | "Attacking"
  covering         | "Following attacks"
}

pub data Spending { seconds: Size = 0, joules: Size = 0, fatigue: Size = 0 }

pub type Ledger {
  // There's an entry for each Activity, in order.
  pub readonly entries: [Spending; 5] = [Spending {}; 5],
  // What the same speeds would have cost in the wind, less what they did cost.
  pub readonly joules_saved: Size = 0,
}

pub fn Ledger.new() -> Ledger { Ledger {} }

pub fn Ledger.spent_on(self, activity: Activity) -> Spending { @entries[Int(activity)] }

pub fn Ledger.seconds(self) -> Int { @entries.sum(entry => entry.seconds) }
pub fn Ledger.joules(self) -> Int { @entries.sum(entry => entry.joules) }
pub fn Ledger.fatigue(self) -> Int { @entries.sum(entry => entry.fatigue) }

pub fn Ledger.record_second(
  edit self,
  activity: Activity,
  joules: Size,
  fatigue: Size,
  joules_saved: Size,
) {
  claim @seconds() == (old @seconds()) + 1
  claim @joules() == (old @joules()) + joules
  claim @fatigue() == (old @fatigue()) + fatigue
  claim every other: Activity {
    if other != activity { @spent_on(other) == (old self).spent_on(other) }
  }

  edit entry = @entries[Int(activity)]
  entry.seconds += 1
  entry.joules += joules
  entry.fatigue += fatigue
  @joules_saved += joules_saved
}
