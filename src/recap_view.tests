import ./helpers { twins }
import ./orders { Effort }
import ./stage { Grade, kilometer, meter }

test finale_in_a_line {
  75, 60  => "You kept something for the finish, and you used it."
  74, 60  => "You crossed the line with 60% of your reserve unspent."
  100, 61 => "You crossed the line with 61% of your reserve unspent."
  34, 20  => "You crossed the line with 20% of your reserve unspent."
  33, 19  => "You had only 33% of your reserve left for the last kilometer."
  34, 19  => "You kept something for the finish, and you used it."
}

test "the last line goes by what the gauge showed, wherever the effort was made" (
  grade: Grade,
  efforts: [Effort; 6],
) {
  var race = twins(3000, grade, [0]), diary = Diary.new(), gauge = List<Int>()
  while not race.is_over() {
    race.command(player, :set_effort(efforts[race.riders[player].position / (500 * meter)]))
    race.advance()
    diary.record(race)
    if race.distance_left(player) <= kilometer {
      gauge.push(race.riders[player].legs.reserve_percent())
    }
  }

  (kept, left) = (gauge[0], gauge[gauge.size - 1])
  last_line = regret(race.riders[player], diary)
  if diary.seconds_blown > 30 {
    expect last_line.starts_with("You blew up")
  } else {
    expect last_line == finale_in_a_line(kept, left)
    if last_line.contains("you used it") { expect left <= kept - 15 }
  }
}

test "hunger and then blowing up come before any word on the reserve" {
  (meters, start) = each((2000, "You blew up"), (20_000, "Hunger cost you"))
  var race = twins(meters, 80, [0]), diary = Diary.new()
  race.command(player, :set_effort(:flat_out))
  while not race.is_over() {
    race.advance()
    diary.record(race)
  }

  expect diary.seconds_blown > 30 and regret(race.riders[player], diary).starts_with(start)
}

test "blowing up is only mentioned after more than 30 seconds of it" {
  var race = twins(2000, 80, [0]), diary = Diary.new()
  while race.distance_left(player) > kilometer { race.advance() }
  while diary.seconds_blown <= 30 and not race.is_over() {
    race.command(player, :attack) catch _ {}
    race.advance()
    diary.record(race)
    is_mentioned = regret(race.riders[player], diary).starts_with("You blew up")
    expect is_mentioned == (diary.seconds_blown == 31)
  }

  expect diary.seconds_blown == 31
}
