// How much race time goes by for each beat of the screen.

pub const beat = 100ms

// Seconds of racing for each real second.
const rates = [2, 5, 10, 20, 60]
const slow_motion_rate = 3

pub type Timer {
  pub readonly is_paused: Bool = false,
  setting: Size = 2,
  // The part of a second that has gone by but hasn't been raced yet.
  pub readonly tenths: Size = 0,
}
  claim @setting < rates.size and @tenths < 10

pub fn Timer.new() -> Timer { Timer {} }

pub fn Timer.toggle_pause(edit self) { @is_paused = not @is_paused }
pub fn Timer.speed_up(edit self) { @setting = min(@setting + 1, rates.size - 1) }
pub fn Timer.slow_down(edit self) { @setting = max(@setting - 1, 0) }

pub fn Timer.chosen_rate(self) -> Size { rates[@setting] }

// The timer slows at a moment that needs quick hands, unless it's at its fastest.
pub fn Timer.rate(self, is_tense: Bool) -> Size {
  claim 2 <= result <= @chosen_rate()

  if is_tense and @setting < rates.size - 1 {
    min(@chosen_rate(), slow_motion_rate)
  } else {
    @chosen_rate()
  }
}

// Returns how many seconds to race in this beat.
pub fn Timer.tick(edit self, is_tense: Bool) -> Size {
  claim if old @is_paused { result == 0 and self == old self }

  // No time is lost or made up, and a running timer never stands still.
  claim if not old @is_paused {
    10 * result + @tenths == old @tenths + (old self).rate(is_tense)
  }

  if @is_paused { return 0 }
  tenths = @tenths + @rate(is_tense)
  @tenths = tenths % 10
  tenths / 10
}

test "ten beats race as many seconds as the rate" {
  var timer = Timer.new()
  timer.slow_down()
  timer.slow_down()
  timer.slow_down()
  for (calm, tense) in [(2, 2), (5, 3), (10, 3), (20, 3), (60, 60), (60, 60)] {
    expect List.filled_by(10, _ => timer.tick(false)).sum() == calm
    expect List.filled_by(10, _ => timer.tick(true)).sum() == tense
    timer.speed_up()
  }
}
