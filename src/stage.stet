// The stages, and the shape of their roads.

// Distances along the road are in millimeters, so that a second's riding is a whole number.
pub const meter = 1000
pub const kilometer = 1_000_000

// A slope in tenths of a percent, so 80 is a climb of 8%.
pub type Grade = Int where -150 <= it <= 150

// From this grade up, a road counts as a climb.
pub const climbing_grade = 40

// A last climb closes its stage if it tops out this near to the finish.
const closing_distance = 5 * kilometer

// A stretch of road with one grade. `summit` names the top of the climb that it ends, if any.
data Section { meters: Size, grade: Grade, summit: Text = "" }

pub data Summit { name: Text, position: Int }

data Climb { foot: Int, top: Int }

pub type Stage {
  pub readonly name: Text,
  pub readonly description: Text,
  start_altitude: Int,
  sections: List<Section>,
}

pub const stages: List<Stage> = [
  Stage {
    name: "Pic du Corbeau",
    description: "A col, a long fast valley, and a finish at the top of 7 km at 8%.",
    start_altitude: 420,
    sections: [
      Section { meters: 7000, grade: 0 },
      Section { meters: 4000, grade: 15 },
      Section { meters: 2500, grade: 55 },
      Section { meters: 2500, grade: 70, summit: "Col des Ânes" },
      Section { meters: 6000, grade: -60 },
      Section { meters: 8000, grade: -5 },
      Section { meters: 9000, grade: 5 },
      Section { meters: 2000, grade: 25 },
      Section { meters: 2500, grade: 70 },
      Section { meters: 2000, grade: 100 },
      Section { meters: 2500, grade: 75, summit: "Pic du Corbeau" },
    ],
  },
  Stage {
    name: "Passo della Volpe",
    description: "One great pass, and then 16 km down and along the lake to the line.",
    start_altitude: 260,
    sections: [
      Section { meters: 8000, grade: 0 },
      Section { meters: 2000, grade: 50, summit: "San Tello" },
      Section { meters: 2000, grade: -40 },
      Section { meters: 12_000, grade: 5 },
      Section { meters: 3000, grade: 55 },
      Section { meters: 3000, grade: 75 },
      Section { meters: 2000, grade: 95, summit: "Passo della Volpe" },
      Section { meters: 9000, grade: -65 },
      Section { meters: 7000, grade: 0 },
    ],
  },
  Stage {
    name: "Los Tres Dientes",
    description: "Three short, steep teeth. The last one tops out 4 km from home.",
    start_altitude: 610,
    sections: [
      Section { meters: 8000, grade: 5 },
      Section { meters: 3500, grade: 75, summit: "El Chico" },
      Section { meters: 4000, grade: -55 },
      Section { meters: 7000, grade: 0 },
      Section { meters: 3500, grade: 85, summit: "El Roto" },
      Section { meters: 4500, grade: -60 },
      Section { meters: 7500, grade: 0 },
      Section { meters: 1500, grade: 80 },
      Section { meters: 1500, grade: 120, summit: "El Colmillo" },
      Section { meters: 2500, grade: -45 },
      Section { meters: 1500, grade: 10 },
    ],
  },
]

// A road with one grade from end to end, for trying out a rule by itself.
pub fn Stage.even(meters: Size, grade: Grade) -> Stage {
  Stage { name: "Test", description: "", start_altitude: 0, sections: [Section { meters, grade }] }
}

// Where the section at `at` starts, which is where the one before it ends.
spec fn Stage.start_of(self, at: Int) -> Int {
  require 0 <= at <= @sections.size

  1000 * @sections[..at].sum(section => section.meters)
}

pub spec fn Stage.finish_line(self) -> Int { @start_of(@sections.size) }

// The grade of the first section that ends beyond this position.
pub spec fn Stage.slope(self, position: Int) -> Int {
  opaque

  claim -150 <= result <= 150

  at = range_list(0, @sections.size).find_where(at => position < @start_of(at + 1)) else return 0
  @sections[at].grade
}

pub fn Stage.length(self) -> Int {
  claim result == @finish_line()

  @sections.sum(section => section.meters) * meter
}

// The road is level beyond the finish.
pub fn Stage.grade_at(self, position: Int) -> Grade {
  claim result == @slope(position)
  claim every at, section in @sections {
    if @start_of(at) <= position < @start_of(at + 1) { result == section.grade }
  }

  var end = 0
  for at, section in @sections {
    invariant end == @start_of(at)
    invariant every before in 0..at { @start_of(before + 1) <= position }

    end += section.meters * meter
    if position < end { return section.grade }
  }

  0
}

// Returns meters above the sea.
pub fn Stage.altitude_at(self, position: Int) -> Int {
  var start = 0, millimeters = @start_altitude * meter
  for section in @sections {
    covered = (position - start).clamp(0, section.meters * meter)
    millimeters += covered * section.grade / 1000
    start += section.meters * meter
  }

  millimeters / meter
}

pub fn Stage.summits(self) -> List<Summit> {
  var position = 0, summits = List<Summit>()
  for section in @sections {
    position += section.meters * meter
    if not section.summit.is_empty() { summits.push(Summit { name: section.summit, position }) }
  }

  summits
}

pub fn Stage.next_summit(self, position: Int) -> Summit? {
  @summits().first_where(summit => summit.position > position)
}

// The unbroken climb up to the last summit. The three functions below all go by this.
fn Stage.last_climb(self) -> Climb? {
  claim if result is some(found) { @is_uphill_between(found.foot, found.top) }

  var climb: Climb? = none, foot = 0, position = 0
  for at, section in @sections {
    invariant position == @start_of(at) and @is_uphill_between(foot, position)

    position += section.meters * meter
    if section.grade < climbing_grade { foot = position }
    if not section.summit.is_empty() { climb = Climb { foot, top: position } }
  }

  climb
}

spec fn Stage.is_uphill_between(self, from: Int, to: Int) -> Bool {
  every position in from..to { @slope(position) >= 40 }
}

// How far it is to the top, from a position that's on the last climb.
pub fn Stage.last_climb_left(self, position: Int) -> Size? {
  claim if result is not none { @slope(position) >= 40 }

  climb = try @last_climb()
  if climb.foot <= position < climb.top { climb.top - position } else { none }
}

// Whether this position is at the foot of the last climb, or anywhere beyond it, even over the top.
pub fn Stage.has_reached_last_climb(self, position: Int) -> Bool {
  @last_climb() is some(climb) and position >= climb.foot
}

// How much of the last climb is still ahead, even from before its foot, if it closes the stage.
pub fn Stage.closing_climb_left(self, position: Int) -> Size {
  climb = @last_climb() else return 0
  if @length() - climb.top > closing_distance { return 0 }
  (climb.top - position).clamp(0, climb.top - climb.foot)
}
