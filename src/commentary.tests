import ./app { Day }
import ./helpers { freeload, game_on, racing_on, ride_to }
import ./stage { stages }

test "the commentary tells a stage's story, and doesn't repeat itself" {
  set_time_limit(120s)
  var game = Game.new(stages[0], 1), commentary = Commentary.new(), story = List<News>()
  while game.race.finishes.is_empty() {
    game.advance()
    commentary.observe(game)
    story += commentary.lines.filter(news => news.seconds == game.race.seconds)
  }

  expect story[0].text.ends_with("attacks!")
    and story[story.size - 1].text.ends_with("wins the stage.")
  expect story.any(news => news.text.starts_with("Clear at the front"))
  expect story.any(news => news.text.contains("starts to chase"))
  expect story.count(news => news.text.starts_with("First over Col des Ânes")) == 1
  expect story.size < 50 and commentary.lines.size == lines_kept
}

test "a rider who attacks because they're tired of towing isn't then blamed for it" {
  var app = racing_on(0, 23)
  ride_to(edit app, :time(57m + 25s))
  news = app.commentary.lines
  expect news.any(item => item.text == "McCrae attacks!")
  expect not news.any(item => item.text.ends_with("towing McCrae."))
}

test "a break of eight isn't caught by one rider joining it" {
  var game = Game.new(stages[0], 5), commentary = Commentary.new()
  while game.race.seconds < (1h + 2m).seconds() {
    freeload(edit game)
    commentary.observe(game)
  }

  expect game.race.groups.map(group => group.size()) == [9, 15] and game.race.gap(0, 1) > 60
  expect not commentary.lines.any(news => news.text == "The break is caught.")
}

test "a break is said to be caught once the field has swallowed it, and not before" (day: Day) {
  set_time_limit(120s)
  var game = game_on(day), commentary = Commentary.new()
  var last_clear = List<Size>(), is_said_to_be_clear = false
  while game.race.finishes.is_empty() {
    front = game.race.groups[0]
    if front.size() <= 8 and game.race.gap(0, 1) >= 15 { last_clear = front.members }
    for news in commentary.lines.filter(news => news.seconds == game.race.seconds) {
      if news.text.starts_with("Clear at the front") { is_said_to_be_clear = true }
      if news.text == "The break is caught." {
        expect is_said_to_be_clear
        expect 2 * front.members.count(id => last_clear.has(id)) < front.size()
        is_said_to_be_clear = false
      }
    }

    // No break has more than eight riders, so this many can't all be from it, or even most of them.
    if front.size() >= 17 { expect not is_said_to_be_clear }
    freeload(edit game)
    commentary.observe(game)
  }
}
