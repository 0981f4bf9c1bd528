// The invented riders.
import ./legs { Legs, Physique, Reserve, Threshold }
import ./physics { Mass }

// A raider looks for the early break, a diesel keeps the pack moving, a climber waits for the last
// climb, and a finisher hangs on for the sprint.
pub type Talent = raider | diesel | climber | finisher

// `mass` includes the bike, and `fatigue` is what the rider brings to the start.
pub data Entrant { name: Text, talent: Talent, mass: Mass, physique: Physique, fatigue: Size = 0 }

pub fn Entrant.starting_legs(self) -> Legs { Legs.new(@physique, @fatigue) }

// The three letters that stand for a rider where there's no room for a name.
pub fn Entrant.tag(self) -> Text { @name.first_bytes(3).upper_ascii() }

fn entrant(
  name: Str,
  talent: Talent,
  mass: Mass,
  threshold: Threshold,
  reserve: Reserve,
) -> Entrant {
  Entrant { name, talent, mass, physique: Physique { threshold, reserve } }
}

// The player's place in `entrants`, and in every list that has an item for each rider.
pub const player = 0

// The player is good at everything and the best at nothing, so following wheels won't be enough.
pub const entrants: List<Entrant> = [
  entrant("You", :raider, 74, 376, 23_000),
  entrant("Quintal", :climber, 66, 343, 17_000),
  entrant("Arrieta", :climber, 68, 350, 19_000),
  entrant("Belmonte", :climber, 65, 332, 18_000),
  entrant("Tesfaye", :climber, 67, 340, 20_000),
  entrant("Novak", :climber, 70, 352, 21_000),
  entrant("Fiorelli", :finisher, 75, 368, 28_000),
  entrant("Dupuis", :finisher, 74, 360, 27_000),
  entrant("Okafor", :finisher, 79, 374, 32_000),
  entrant("Sandvik", :finisher, 80, 372, 33_000),
  entrant("Lemaire", :raider, 73, 364, 22_000),
  entrant("Carvalho", :raider, 72, 357, 21_000),
  entrant("Ishida", :raider, 70, 345, 20_000),
  entrant("Zielak", :raider, 77, 377, 23_000),
  entrant("McCrae", :raider, 76, 369, 24_000),
  entrant("Petrescu", :raider, 75, 360, 22_000),
  entrant("Rojas", :raider, 71, 344, 21_000),
  entrant("Haldane", :diesel, 80, 388, 18_000),
  entrant("Verhulst", :diesel, 82, 392, 19_000),
  entrant("Gruber", :diesel, 81, 383, 18_000),
  entrant("Eklund", :diesel, 84, 392, 20_000),
  entrant("Kowal", :diesel, 79, 368, 17_000),
  entrant("Wouters", :diesel, 83, 382, 19_000),
  entrant("Juric", :diesel, 78, 360, 18_000),
]

test "no two riders have the same tag" {
  expect Set.of(entrants.map(each => each.tag())).size == entrants.size
  expect entrants[player].tag() == "YOU"
}
