// The lines of news, as they fit on the screen.
import ../commentary { Commentary }
import ../game { game_of }
import ../helpers { RosterId, ride_to, run_for }
import ../race { Race }
import ../roster { entrants, player }
import ../stage { Stage, kilometer, meter }
import ../view { drawn_news }
import ./screen { Screen }

test "the news of a break of seven fits in 80 columns" {
  var screen = Screen.racing_on(1, 38)
  ride_to(edit screen.app, :time(11m + 35s))
  expect screen.text()
    .lines()
    .has("   11:35  Clear at the front: Lemaire, Carvalho, Ishida, Zielak and 3 more.")
}

// The news in 80 columns once these riders, in this order on the road, are clear of the rest.
fn news_of_break(ids: [Size]) -> Text {
  starters = List.filled_by(entrants.size, id => {
    (entrants[id], Size(ids.find(id).map(place => kilometer - place * meter) else 0))
  })

  var race = Race.new(Stage.even(9000, 0), starters)
  run_for(edit race, 20)
  var commentary = Commentary.new()
  commentary.observe(game_of(race))
  drawn_news(commentary).trim_prefix("0:20  ")
}

test news_of_break {
  [16, 15, 14, 13, 12, 11, 10]   => "Clear at the front: Lemaire, Carvalho, Ishida, Zielak and 3 more."
  [14, 13, 12, 11, 10]           => "Clear at the front: Lemaire, Carvalho, Ishida, Zielak, McCrae."
  // These have the longest names.
  [3, 6, 11, 15, 18]             => "Clear at the front: Belmonte, Fiorelli, Carvalho, Petrescu, Verhulst."
  [3, 6, 11, 15, 18, 19, 20, 21] => "Clear at the front: Belmonte, Fiorelli, Carvalho, Petrescu and 4 more."
}

type Escapees = List<RosterId> where 1 <= it.size <= 8

test "the news of any break is shown whole, accounts for everyone, and names the player first" (
  drawn: Escapees,
) {
  ids = Set.of(drawn.map(id => Size(id))).keys()
  text = news_of_break(ids)
  named = ids.count(id => text.contains(entrants[id].name))
  expect text.ends_with(".") and named == if ids.size <= 5 { ids.size } else { 4 }
  if named < ids.size { expect text.ends_with(" and {ids.size - named} more.") }
  expect text.starts_with("Clear at the front: You") == ids.has(player)
}
