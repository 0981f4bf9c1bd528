import ./helpers { last_feet }

test "a grade holds from the start of its section up to the next one" {
  stage = stages[0]
  expect stage.grade_at(0) == 0 and stage.grade_at(7 * kilometer - 1) == 0
  expect stage.grade_at(7 * kilometer) == 15
  expect stage.grade_at(stage.length() - 1) == 75 and stage.grade_at(stage.length()) == 0
}

test "the altitude follows the grades" {
  expect stages[0].altitude_at(0) == 420 and stages[0].altitude_at(11 * kilometer) == 480
  expect Stage.even(2000, -50).altitude_at(kilometer) == -50
}

test "the next summit is the first that's still ahead" {
  stage = stages[1]
  expect stage.next_summit(0)?.position == 10 * kilometer
  expect stage.next_summit(10 * kilometer)?.position == 32 * kilometer
  expect stage.next_summit(32 * kilometer) is none
}

test "every summit is at the top of a climb" {
  for stage in stages {
    expect stage.summits().size >= 2
    for summit in stage.summits() {
      expect stage.grade_at(summit.position - 1) >= climbing_grade
      expect stage.grade_at(summit.position) <= 0
    }
  }
}

test "only the last climb counts down to its top" {
  left = [9, 20, 30, 33].map(km => stages[1].last_climb_left(km * kilometer))
  expect left == [none, none, 2 * kilometer, none]
}

test "each last climb counts down from its foot, and no longer at its top" {
  for at, stage in stages {
    (foot, top) = (last_feet[at] * kilometer, [48, 32, 41][at] * kilometer)
    expect [foot - 1, foot, top - 1, top].map(spot => stage.last_climb_left(spot))
      == [none, top - foot, 1, none]
  }
}

test "the last climb is reached at its foot, and stays so to the line" {
  for at, stage in stages {
    foot = last_feet[at] * kilometer
    expect [0, foot - 1, foot, stage.length()].map(spot => stage.has_reached_last_climb(spot))
      == [false, false, true, true]
  }

  expect not Stage.even(1000, 80).has_reached_last_climb(500 * meter)
}

test "a closing climb is one that ends near the line" {
  expect stages.map(stage => stage.closing_climb_left(0) / kilometer) == [7, 0, 3]
  expect [39, 41].map(km => stages[2].closing_climb_left(km * kilometer)) == [2 * kilometer, 0]
}
