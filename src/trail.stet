// Where a rider has been, from which time gaps are measured as a roadside clock would.

const seconds_per_mark = 10

// `marks` has a position for every tenth second, starting with the first.
pub type Trail { marks: List<Size>, position: Size, pub readonly seconds: Size = 0 }

pub fn Trail.new(start: Size) -> Trail { Trail { marks: [start], position: start } }

pub fn Trail.pass_second(edit self, position: Size) {
  @position = position
  @seconds += 1
  if @seconds % seconds_per_mark == 0 { @marks.push(position) }
}

// How long ago the rider passed `point`, or 0 if they haven't.
pub fn Trail.seconds_since(self, point: Size) -> Int {
  if point >= @position { return 0 }
  next = @marks.partition_point(mark => mark <= point)
  if next == 0 { return @seconds }

  (from, start) = (@marks[next - 1], (next - 1) * seconds_per_mark)
  (to, end) = if next < @marks.size {
    (@marks[next], next * seconds_per_mark)
  } else {
    (@position, @seconds)
  }

  @seconds - start - (end - start) * (point - from) / (to - from)
}

// Where the rider was about a minute ago, and just how many seconds ago that was.
pub fn Trail.a_minute_ago(self) -> (Size, Size) {
  mark = max(@seconds - 60, 0) / seconds_per_mark
  (@marks[mark], @seconds - mark * seconds_per_mark)
}

test "a gap is the time since the rider passed, whatever their speed has done since" {
  var trail = Trail.new(50)
  for second in 1..=20 { trail.pass_second(50 + 100 * second) }
  for second in 1..=25 { trail.pass_second(2050 + 10 * second) }
  expect [0, 550, 2050, 2280, 2300, 9000].map(point => trail.seconds_since(point))
    == [45, 40, 25, 2, 0, 0]
  expect trail.a_minute_ago() == (50, 45)
}
