// Why a rival works, waits or attacks. A rival knows their own legs, the gaps, who is marked and
// the distance left, and nothing of anyone else's legs.
import ./orders { Effort, turn_seconds }
import ./road { smallest_pack }
import ./roster { Talent }

// A rival's temperament, in percent. The higher it is, the longer they leave a chase, the longer
// they put up with a freeloader and the smaller the lead that they trust.
pub type Calm = Int where 60 <= it <= 160

// The size of a group in which there's someone else to work with.
pub type GroupSize = Size where it >= 2

// A rival is fit to stand in with this much of both their reserve and their freshness.
const fit_percent = 50

pub data Outlook {
  talent: Talent,
  calm: Calm = 100,
  reserve_percent: Size = 100,
  freshness_percent: Size = 100,
  was_resting: Bool = false,
  was_going_hard: Bool = false,
  meters_done: Size = 0,
  meters_left: Size,
  // How much of what's left is a climb that ends at or near the line.
  meters_of_closing_climb: Size = 0,
  // To the top of the last climb, for a rider who is on it.
  meters_to_last_summit: Size? = none,
  is_climbing: Bool = false,
  is_descending: Bool = false,
  group_size: Size,
  // Whether their group has reached the last climb with no other rival working, and they're in its
  // line, free to take that on.
  needs_stand_in: Bool = false,
  riders_ahead: Size = 0,
  // In seconds, to the first group that's still racing and to the next group behind.
  gap_to_first_group: Size = 0,
  gap_behind: Size? = none,
  // To the foremost group ahead that holds a marked rider.
  gap_to_marked: Size? = none,
  // Against anyone in the group. A grudge is how many more seconds than this rider the other has
  // sat on, in each other's company.
  worst_grudge: Size = 0,
  // If they're refusing to work, the smallest that their group has been since they began.
  refusing_among: GroupSize? = none,
}

pub table Mood | is_working: Bool {
  working      | true
  chasing      | true
  forcing      | true  // setting their own pace on the last climb
  waiting      | false
  resting      | false
  refusing     | false  // tired of a freeloader
  scheming     | false  // saving themselves, since the break looks safe
}

pub fn Outlook.mood(self) -> Mood {
  spec is_small = 2 <= @group_size <= 8

  // Nobody works on empty legs.
  claim if @reserve_percent < 20 or @freshness_percent < 30 { not result.is_working }

  // Off the climbs, a small group won't tow anyone for eight minutes.
  claim if is_small and not @is_climbing and @worst_grudge >= 480 { not result.is_working }

  // Nor does anyone in it work with a lead of two minutes and 3 km to go.
  claim if is_small and @riders_ahead == 0 and @meters_left <= 3000 {
    if @gap_behind is some(gap) and gap >= 120 { not result.is_working }
  }

  // But with good legs, no grudge and the chase close behind, everyone does.
  claim if is_small and @reserve_percent >= 50 and @freshness_percent >= 50 {
    if not @is_climbing
        and @meters_to_last_summit is none
        and @worst_grudge == 0
        and @meters_left >= 10_000 {
      if @gap_behind is some(gap) and gap <= 60 { result.is_working }
    }
  }

  // And with such legs, nobody lets a pack idle once it has reached the last climb.
  claim if @group_size >= 9
      and @needs_stand_in
      and @reserve_percent >= 50
      and @freshness_percent >= 50 {
    result.is_working
  }

  // It takes over two minutes of sitting on to make anyone refuse.
  claim if result is :refusing { @worst_grudge > 120 }

  if @needs_rest() { return :resting }
  if @minds(@worst_grudge) { return :refusing }
  if @is_in_small_group() and @looks_safe() { return :scheming }
  if @meters_to_last_summit is not none and @talent is :climber { return :forcing }
  if @is_in_pack() { @mood_in_pack() } else { :working }
}

fn Outlook.is_in_pack(self) -> Bool { @group_size >= smallest_pack }
fn Outlook.is_in_small_group(self) -> Bool { 2 <= @group_size < smallest_pack }

fn Outlook.needs_rest(self) -> Bool {
  @reserve_percent < (if @was_resting { 50 } else { 20 }) or @freshness_percent < 30
}

// Whether this rider has had enough of someone who has sat on for so many more seconds. Sitting on
// is worth little uphill, so nobody minds it there.
pub fn Outlook.minds(self, grudge: Int) -> Bool {
  fair_wait = turn_seconds * (@sharers() - 1)
  @is_in_small_group() and not @is_climbing and grudge > fair_wait + 150 * @calm / 100
}

// How many riders share the work. A newcomer is no excuse for someone whom this rider is already
// refusing to tow.
pub fn Outlook.sharers(self) -> Size { min(@refusing_among else @group_size, @group_size) }

// A chase takes back about 9 seconds a kilometer at best.
fn Outlook.looks_safe(self) -> Bool {
  gap = @gap_behind else return false
  @riders_ahead == 0 and gap * @calm / 100 > 10 + 9 * @meters_left / 1000
}

// The gap to the first group, as a percentage of what this rider thinks can safely be taken back
// later. That's 3 seconds a kilometer, and more up a closing climb. A marked rider's lead counts
// double.
fn Outlook.alarm(self) -> Int {
  leash = 1 + (3 * @meters_left + 12 * @meters_of_closing_climb) * @calm / 100_000
  100 * max(@gap_to_first_group, 2 * (@gap_to_marked else 0)) / leash
}

// Short of a chase, it's the diesels who keep a pack moving. Nobody chases on the last climb
// itself.
fn Outlook.mood_in_pack(self) -> Mood {
  if @meters_to_last_summit is none and @joins_chase() { return :chasing }
  if @talent is :diesel or @stands_in() { :working } else { :waiting }
}

// Those with the most to save for the finish are the last to help.
fn Outlook.joins_chase(self) -> Bool {
  joins_at = match @talent {
    :diesel => 100
    :raider => 140
    :finisher => 180
    :climber => 220
  }

  @alarm() >= joins_at
}

// A pack mustn't idle from the last climb on, so any fit rival does a diesel's job if nobody else
// is working. The first to think takes it, and then the others see that it's being done.
fn Outlook.stands_in(self) -> Bool {
  @needs_stand_in and @reserve_percent >= fit_percent and @freshness_percent >= fit_percent
}

pub fn Outlook.effort(self, mood: Mood) -> Effort {
  // A rival who works in a small group takes real turns, unless the road is going down.
  claim if mood.is_working and @group_size <= 8 and not @is_descending {
    result is not :easy | :steady
  }

  if @group_size > 1 and not mood.is_working { return @wheel_effort() }

  // Watts buy little speed downhill, so that's the place to recover.
  if @is_descending {
    return if @meters_left < 5000 { :tempo } else { :steady }
  }

  if @group_size == 1 { return @lone_effort() }
  if @is_in_pack() and mood is :working {
    return if @is_climbing { :tempo } else { :steady }
  }

  if mood is :forcing and @reserve_percent > (if @was_going_hard { 70 } else { 90 }) {
    return :hard
  }

  if @is_climbing {
    return if mood is :chasing { :limit } else { @lone_effort() }
  }

  // A turn can be harder than a lone pace, because a rest follows it.
  if @reserve_percent <= 50 { return :limit }
  if mood is :chasing and @alarm() >= 180 { return :flat_out }
  if mood is :chasing or @meters_left < 10_000 { :hard } else { :limit }
}

// The pace to hold with no rest in sight, which spends the reserve just before the top or the line.
fn Outlook.lone_effort(self) -> Effort {
  meters_to_relief = @meters_to_last_summit else (@meters_left / 2)
  if meters_to_relief < 20 * @reserve_percent { return :hard }
  if @meters_to_last_summit is not none or @meters_left < 15_000 { :limit } else { :tempo }
}

// The most that a wheel is worth.
fn Outlook.wheel_effort(self) -> Effort {
  if @reserve_percent < 25 {
    :limit
  } else if @reserve_percent < 55 or @is_climbing {
    :hard
  } else {
    :flat_out
  }
}

fn Outlook.wants_early_break(self) -> Bool {
  @talent is :raider
    and @is_in_pack()
    and 2000 <= @meters_done <= 16_000
    and @riders_ahead < 4
    and @gap_to_first_group < 45
}

// The chance of attacking, in thousandths, each time that a rival thinks.
pub fn Outlook.attack_chance(self, mood: Mood) -> Int {
  if @group_size == 1 or @reserve_percent < 70 { return 0 }
  if mood is :refusing { return 25 }
  if mood is :scheming {
    return if @talent is :finisher { 0 } else { 25 }
  }

  if @wants_early_break() { return 8 }
  if @meters_to_last_summit is some(meters) {
    return if @talent is :climber and meters < 4000 { 15 } else { 0 }
  }

  if @is_in_pack() and @is_climbing and @talent is :raider | :climber { return 1 }

  // Whoever can't win a sprint has to go before it.
  if @talent is not :finisher and @meters_left < 6000 and @gap_to_first_group < 30 { 4 } else { 0 }
}

// The chance of following an attack, in thousandths.
pub fn Outlook.cover_chance(self) -> Int {
  if @reserve_percent < 45 { return 0 }
  if @wants_early_break() { return 350 }
  if @meters_to_last_summit is not none {
    return if @talent is :climber { 500 } else { 100 }
  }

  if @is_in_pack() {
    return if @meters_left < 6000 { 200 } else { 0 }
  }

  600
}

// It's best to eat off the climbs, once there's room for a whole gel.
pub fn Outlook.wants_food(self, fuel_percent: Int) -> Bool {
  fuel_percent < (if @is_climbing { 30 } else { 75 }) and @meters_left > 3000
}

// A pack treats a marked rider's lead as it would twice that lead for anyone else, if that's more
// than the gap to the first group.
pub proof fn a_marked_lead_counts_double(plain: Outlook, gap: u32) {
  require plain.gap_to_marked is none and plain.group_size >= 9

  spec watchful = Outlook { ..plain, gap_to_marked: gap }
  spec doubled = Outlook { ..plain, gap_to_first_group: max(plain.gap_to_first_group, 2 * gap) }
  claim watchful.mood() == doubled.mood()
  claim watchful.effort(watchful.mood()) == doubled.effort(doubled.mood())
}

// All that a mark can do is to start a pack's chase or make it harder.
pub proof fn a_mark_only_adds_to_a_chase(watchful: Outlook) {
  spec plain = Outlook { ..watchful, gap_to_marked: none }
  spec mood = watchful.mood()
  claim if mood is :chasing {
    watchful.group_size >= 9
      and plain.mood() is :chasing | :working | :waiting
      and Int(watchful.effort(mood)) >= Int(plain.effort(mood))
  } else {
    mood == plain.mood() and watchful.effort(mood) == plain.effort(mood)
  }

  claim watchful.attack_chance(mood) == plain.attack_chance(plain.mood())
  claim watchful.cover_chance() == plain.cover_chance()
}
