import ./stage { stages }

test "the same seed gives the same race, and another gives another" {
  races = [7, 7, 8].map(seed => {
    var game = Game.new(stages[0], seed)
    for _ in 0..400 { game.advance() }
    game.race.riders
  })

  expect races[0] == races[1] and races[0] != races[2]
}

test "on every stage a break goes, everyone gets home, and doing nothing doesn't win" {
  set_time_limit(120s)
  var game = Game.new(stages[each(0..stages.size)], 1), longest_lead = 0
  while not game.race.is_over() and game.race.seconds < 7200 {
    game.advance()
    if game.race.groups.find_where(group => group.is_pack()) is some(pack) {
      longest_lead = max(longest_lead, game.race.gap(0, pack))
    }
  }

  expect game.race.finishes.size == entrants.size and longest_lead > 60
  expect game.place() is some(place) and place > 3
}
