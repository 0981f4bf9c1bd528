// Where a rider has been, from which time gaps are measured as a roadside clock would.

const seconds_per_mark = 10

pub type Trail {
  pub readonly position: Size,
  pub readonly seconds: Size = 0,
  // Where the rider was at every second, of which `marks` keeps every tenth.
  pub readonly path: ProofOnly<List<Size>>,
  marks: List<Size>,
}
  claim @path.size == @seconds + 1 and @path[@seconds] == @position
  claim every later, position in @path {
    every earlier in 0..later { @path[earlier] <= position }
  }
  claim @marks.size == @seconds / seconds_per_mark + 1
  claim every at, mark in @marks { mark == @path[at * seconds_per_mark] }

pub fn Trail.new(start: Size) -> Trail {
  claim result.path == [start]

  Trail { position: start, path: proof_only([start]), marks: [start] }
}

pub fn Trail.pass_second(edit self, position: Size) {
  proved require position >= @position
  claim @path == old @path + [position]

  @position = position
  @seconds += 1
  @path = proof_only(@path + [position])
  if @seconds % seconds_per_mark == 0 { @marks.push(position) }
}

// Whether the rider passed `point` within 10 seconds of this second of the race.
pub spec fn Trail.has_passed_near(self, point: Int, second: Int) -> Bool {
  every at, position in @path {
    (if at <= second - 10 { position <= point }) and (if at >= second + 10 { position > point })
  }
}

// How long ago the rider passed `point`, or 0 if they haven't.
pub fn Trail.seconds_since(self, point: Size) -> Int {
  claim 0 <= result <= @seconds
  claim if point < @position { @has_passed_near(point, @seconds - result) } else { result == 0 }

  if point >= @position { return 0 }
  next = @marks.partition_point(mark => mark <= point)
  if next == 0 { return @seconds }

  (from, start) = (@marks[next - 1], (next - 1) * seconds_per_mark)
  (to, end) = if next < @marks.size {
    (@marks[next], next * seconds_per_mark)
  } else {
    (@position, @seconds)
  }

  @seconds - start - (end - start) * (point - from) / (to - from)
}

// Where the rider was about a minute ago, and just how many seconds ago that was.
pub fn Trail.a_minute_ago(self) -> (Size, Size) {
  mark = max(@seconds - 60, 0) / seconds_per_mark
  (@marks[mark], @seconds - mark * seconds_per_mark)
}

test "a gap is the time since the rider passed, whatever their speed has done since" {
  var trail = Trail.new(50)
  for second in 1..=20 { trail.pass_second(50 + 100 * second) }
  for second in 1..=25 { trail.pass_second(2050 + 10 * second) }
  expect [0, 550, 2050, 2280, 2300, 9000].map(point => trail.seconds_since(point))
    == [45, 40, 25, 2, 0, 0]
  expect trail.a_minute_ago() == (50, 45)
}
