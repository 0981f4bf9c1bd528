# Mountain Stage Tactics

You have one rider, one mountain stage and too little energy to chase everything. Shelter in the
pack, judge the breakaways, work with your rivals for as long as it suits them, and then see in the
recap where your strength went. There are three stages and 23 rivals, and a race takes about ten
minutes.

    stet build
    tmp/main              # best in a terminal of 80 by 24 or more
    tmp/main --seed 5     # the same day again, by the number that a recap shows

| Key | What it does |
|-|-|
| `1` to `6` | Sets your effort: how hard you ride in the wind, and the most that you'll spend to hold a wheel |
| `t` | Takes a turn at the front, and goes on sharing the work |
| `s` | Sits in |
| `a` | Attacks or sprints for 15 seconds |
| `f` | Follows a rival's attack |
| `e` | Eats one of your three gels |
| Space or `p`, `+`, `-` | Pauses the timer, speeds it up or slows it down |
| `?`, `q` | Shows the help, or quits |

Effort 4 is your *limit*. Anything above it drains your *reserve*, which refills when you ease off.
All riding wears down your *freshness*, hard riding much faster, and that never comes back. It also
burns *fuel*. Your limit falls as you tire, and again if you go hungry.

Following wheels all day is unlikely to win. Try going with an early attack, taking just enough
turns to keep the break working, and saving your reserve for the end.

## What's proved
- **Nobody gets free speed.** In every second of a race, each rider moves no faster than their own
  watts pay for, on the grade under them and behind the riders who are really there. Watts above the
  limit come out of the reserve. No command moves a rider or gives back reserve or freshness.
- **The reserve recovers and fatigue stays.** Riding below the limit refills a drained reserve, by
  no more than it saved. Fatigue never falls.
- **Shelter.** At a steady 40 km/h or more on the flat, a close wheel saves at least a quarter of
  the effort. On 8% or more at up to 20 km/h, even a whole pack saves no more than 6%.
- **Rivals' decisions, given what they see.** None chooses to work with under a fifth of their
  reserve. None in a small group chooses to work off the climbs once someone has sat on for eight
  minutes more than they have, or when leading by two minutes with 3 km to go. With good legs, no
  grievance, 10 km or more to go and the chase within a minute, all of them work off the climbs.
- **The recap's table adds up.** Its rows total the time, work and fatigue in the rider's ledger,
  and the ledger has all of their work and fatigue.
- **The recap's praise is earned.** Given your reserve with 1 km to go and at the line, its verdict
  is that you used it just when it fell by 15 points or more, to 60% or less. Otherwise it's unspent
  if 20% or more was left, and too little if not.
- **A beat of the timer doesn't move the race** while it's paused, or while the help is open.

## What's only tested
- That the cost of a speed matches the textbook's formula, and that a rival with your body gets just
  what you would from the same efforts.
- What rivals see (the groups, the gaps and who has been sitting on), and how their decisions become
  turns, attacks and chases.
- That each gap on the screen is within 5 seconds of a roadside clock, before and after the winner
  finishes, and that its arrow points the right way.
- That everyone finishes, that each stage can be won, and that the timer's speed doesn't change the
  race.
- That the recap takes those two readings of the reserve at the right moments, and words its verdict.
- The keys and everything that's drawn, including the recap's charts.

Indexes and number ranges that the compiler couldn't prove are checked as the program runs.
slow/whole_stage.py rides a whole stage in the built program that `PROGRAM` names.
