import ./app { Day }
import ./game { game_of }
import ./helpers { arrieta, game_on, ishida, quintal, shown_gap, twins }
import ./orders { Effort }
import ./race { strung_out }
import ./rivals { after_freeloading, all_decided, ride_quietly }
import ./stage { Grade, stages }
import ./tour { Tour }

test shown_groups {
  3, 1, 4 => [0, 1, 2]
  9, 0, 4 => [0, 1, 2, 3]
  9, 6, 4 => [0, 5, 6, 7]
  9, 6, 1 => [6]
  0, 0, 4 => []
}

test "a gap has an arrow once it has changed by 2 seconds" {
  expect [-2, -1, 0, 1, 2].map(growth => arrow_for(growth)) == ["↓", " ", " ", " ", "↑"]
}

test "a row has the group's size, its gap and what it's doing" {
  var game = Game.new(stages[0], 1)
  while game.race.groups.size != 2 or game.race.gap(0, 1) < 40 { game.advance() }
  rows = [0, 1].map(at => group_runs(game, at).map(part => part.text).join(""))
  size = game.race.groups[0].size()
  expect rows[0].starts_with(" 1 Break    {size}          taking turns ")
  expect rows[1].starts_with(" 2 Pack    {24 - size}  +1:29 ↑ rolling along    YOU ")
}

test "a group still won't tow a freeloader once a newcomer is working in it" {
  var (race, rivals) = after_freeloading(chasers: 1)
  while race.groups.size > 1 { ride_quietly(edit race, edit rivals, 1) }
  ride_quietly(edit race, edit rivals, 20)
  expect race.groups[0].head() == 2
  expect doing(game_of(race, rivals), 0).text.trim() == "won't tow YOU"
}

// The list of groups when the pack has 30 km to go, with one space between words.
fn rows_of(gaps: [(Size, Int)], pack_gap: Int, marked: [Size]) -> List<Text> {
  var race = strung_out(stages[1], 30_000 - 10 * pack_gap, gaps, pack_gap, marked)
  rivals = all_decided(edit race)
  game = game_of(race, rivals)
  List.filled_by(race.groups.size, at => {
    group_runs(game, at).map(part => part.text).join("").words().list().join(" ")
  })
}

test "marked riders have a star, and are named first, after the player" {
  rows = rows_of([(ishida, 0), (quintal, 0)], 20, [23, ishida, 20])
  expect rows[0].ends_with(" ISH* QUI") and rows[1].contains(" YOU JUR* EKL* ARR BEL ")
  expect rows_of([], 0, [arrieta, player, ishida])[0].contains(" YOU* ARR* ISH* QUI BEL ")
}

test "a chasing pack names the best placed marked rider in the foremost group that has one" {
  marked: List<Size> = [arrieta, quintal, player]
  expect rows_of([(ishida, 0), (quintal, 24)], 70, marked)[2].contains(" chasing QUI YOU* ARR* ")
  expect rows_of([(ishida, 0), (quintal, 50)], 70, marked)[2].contains(" rolling along YOU* ")
  expect rows_of([(quintal, 0), (arrieta, 0)], 70, marked)[1].contains(" chasing ARR YOU* ")
  expect rows_of([(player, 0), (arrieta, 20)], 70, marked)[2].contains(" chasing YOU QUI* ")
  expect rows_of([(ishida, 0), (quintal, 150)], 100, marked)[1].contains(" chasing YOU* ARR* ")
}

// Every rider's position at every second, as timekeepers all along the road would have it.
type Roadside { positions: List<List<Size>> = [] }

fn Roadside.watch(edit self, race: Race) {
  @positions.grow_to(race.riders.size, [])
  for id, rider in race.riders { @positions[id].push(rider.position) }
}

// At the second `time`, how long it was since `front` had passed the spot where `back` was.
fn Roadside.gap(self, front: Size, back: Size, time: Size) -> Int {
  spot = @positions[back][time]
  time - @positions[front].partition_point(position => position < spot)
}

fn Roadside.expect_true_gaps(self, race: Race) {
  for at, group in race.groups {
    front = race.finishes.first()?.id else race.groups[0].head()
    (back, now) = (group.head(), race.seconds)
    (text, arrow) = (gap_text(race, at), trend(race, at))
    if back == front {
      expect text == "" and arrow == " "
      continue
    }

    gap = @gap(front, back, now)
    expect shown_gap(text) is some(shown) and (shown - gap).abs() <= 5

    // Rivals go by the gaps to the first group on the road, and to the next one.
    if at > 0 {
      for ahead in [0, at - 1] {
        expect (race.gap(ahead, at) - @gap(race.groups[ahead].head(), back, now)).abs() <= 5
      }
    }

    // An arrow looks back 60 to 70 seconds. It has to show a clear change, and never the wrong one.
    if now < 70 { continue }
    growths = List.filled_by(10, more => gap - @gap(front, back, now - 60 - more))
    if growths.all(growth => growth > 5) { expect arrow == "↑" }
    if growths.all(growth => growth < -5) { expect arrow == "↓" }
    if arrow == "↑" { expect growths.any(growth => growth >= 0) }
    if arrow == "↓" { expect growths.any(growth => growth <= 0) }
  }
}

test "all through a stage, each gap and its arrow agree with a roadside clock" (day: Day) {
  set_time_limit(120s)
  var game = game_on(day), roadside = Roadside {}
  while not game.race.is_over() {
    roadside.watch(game.race)
    roadside.expect_true_gaps(game.race)
    game.advance()
  }
}

type Start = Int where 0 <= it <= 1000
type Field = List<(Start, Effort)> where 2 <= it.size <= 5

test "however the riders come home, each gap and its arrow agree with a roadside clock" (
  grade: Grade,
  field: Field,
) {
  var race = twins(1500, grade, field.map(((start, _)) => Size(start))), roadside = Roadside {}
  for id, (_, effort) in field {
    race.command(id, :set_effort(effort))
    race.command(id, :work)
  }

  while not race.is_over() {
    roadside.watch(race)
    roadside.expect_true_gaps(race)
    race.advance()
  }
}

test "all through a tour, the standings on the road go by the gaps that are shown" {
  set_time_limit(120s)
  var tour = Tour.new()
  first_day = each(3, 36, 500)
  for at, stage in stages {
    var game = Game.new(stage, first_day + at, tour)
    while not game.race.is_over() {
      now = tour.if_it_ended(game.race)
      for place, group in game.race.groups {
        gap = shown_gap(gap_text(game.race, place)) else 0
        expect group.members.all(id => now.times[id] == tour.standings.times[id] + 1000 * gap)
      }

      game.advance()
    }

    // Once everyone is home, they're the real ones.
    last = tour.if_it_ended(game.race)
    tour = tour.after(game.race)
    expect last.order.all(id => last.gap(id) == tour.standings.gap(id))
  }
}
