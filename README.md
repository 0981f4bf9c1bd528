# Mountain Stage Tactics

You have one rider, one mountain stage and too little energy to chase everything. Shelter in the
pack, judge the breakaways, work with your rivals for as long as it suits them, and then see in the
recap where your strength went. There are three stages and 23 rivals, and a race takes about ten
minutes. Ride one stage, or all three as a tour.

    stet build
    tmp/main              # best in a terminal of 80 by 24 or more
    tmp/main --seed 5     # the same day again, by the number that a recap shows

| Key | What it does |
|-|-|
| `1` to `6` | Sets your effort: how hard you ride in the wind, and the most that you'll spend to hold a wheel |
| `t` | Takes a turn at the front, and goes on sharing the work |
| `s` | Sits in |
| `a` | Attacks or sprints for 15 seconds |
| `f` | Follows a rival's attack |
| `e` | Eats one of your three gels |
| `o` | In a tour, shows or closes that morning's standings |
| Space or `p`, `+`, `-` | Pauses the timer, speeds it up or slows it down |
| `?`, `q` | Shows the help, or quits |
| `q` and then `h` | Rolls home with your group, straight to the recap |

Effort 4 is your *limit*. Anything above it drains your *reserve*, which refills when you ease off.
All riding wears down your *freshness*, hard riding much faster, and that stays for the day. It also
burns *fuel*. Your limit falls as you tire, and again if you go hungry.

Following wheels all day is unlikely to win. Try going with an early attack, taking just enough
turns to keep the break working, and saving your reserve for the end.

Once your day is decided, you can *roll home*. You sit in for the rest of the stage, with no more
turns, attacks or gels, and finish no more than 10 seconds behind the last of the riders who were
with you. Your legs still pay for it. The game tries nine paces, and takes the soonest that ends
within 10 seconds of one of those riders, or else between two of them. It's refused if none does,
even if some mix of efforts would have, as it is if you're alone. In a tour, the result counts like
any other.

## The tour
The tour is the three stages on three days running, and the lowest total time wins. `--seed` gives
its first day. Choose your day, because tomorrow counts:

- Everyone keeps a third of their fatigue overnight.
- On stages 2 and 3, the first three overall are *marked* with a `*`, even you. A pack counts a
  marked rider's lead double when it decides whether to chase, and how hard.
- The race screen says where you'd stand overall if the stage ended now.

After a recap, Enter shows the standings, and `r` rides the stage again in place of that result.
Leaving a race for the menu ends the tour.

## What's proved
The rules on racing are proved of each second that the game really runs, in which the rivals think
and then everyone rides. They hold in a single stage and in a tour's alike.

- **Nobody gets free speed.** In every second, each rider moves no faster than their own watts pay
  for by the textbook's formula, on the grade under them and behind the riders who are really there.
  All start at one speed, no more than 26 m apart, and are timed at the line by the same rule.
- **Nobody gets lighter, stronger or fed for nothing.** Everyone starts with the roster's body,
  give or take 8 W for a rival's form, and keeps that mass and physique. They're fresh, but for the
  fatigue that a tour has left them. Fuel only comes from digesting one of three gels. A command can
  only change that rider's orders or eat their gel, and rivals never touch yours.
- **Nobody rides beyond their legs.** The watts are within the limit and the kick, or within 85% of
  the limit for a rider who is blown or eating. Watts above the limit come out of the reserve.
  With a kick, effort 4 is just the limit, and only 5 and 6 are above it. The other efforts' exact
  watts aren't proved.
- **The reserve recovers and fatigue stays.** Riding below the limit refills a drained reserve, by
  no more than it saved. Fatigue never falls. Riding at half the limit or more always adds to it,
  and burns fuel if there's any. How fast the reserve refills is only tested, and the fatigue and
  fuel have a proved minimum but only a tested amount.
- **Everyone pays by the same rules.** What a second costs depends only on the legs and the watts.
  Two riders with the same mass, legs and speed get just the same from the same effort, grade and
  shelter. Only someone who is following a wheel or an attack ever brakes.
- **Shelter.** At a steady 40 km/h or more on the flat, a close wheel saves at least a quarter of
  the effort. On 8% or more at up to 20 km/h, even a whole pack saves no more than 6%.
- **Groups and gaps.** Each rider who is still racing is in just one group, in order, and groups
  split at 15 m. The gaps that are worked out for the rivals and for the screen are within 10
  seconds of how long ago the rider ahead passed that spot.
- **Grudges.** In a small group, of two to eight, each second of being towed adds a second to a
  rider's debt to each companion. Towing pays it off, at two seconds a second for each other rider
  in the group. Only a turn at effort 3 or more, off the climbs, counts as towing. A rival's
  *grudge* is what someone owes them, less what they owe back, so it isn't the difference in their
  times on the front. Debts stand still while two riders are apart, and are wiped when either is in
  a pack.
- **Rivals' reasons.** Each rival decides every fourth second, from their real legs, group, gaps,
  grudges and distance left. None chooses to work with under a fifth of their reserve, or under 30%
  freshness. In a small group, none does off the climbs with a grudge of eight minutes, or anywhere
  when the group leads by over 2:10 with 3 km or less to go. But they all do off the climbs, given
  half their reserve and freshness, no grudge, 10 km or more to go and the chase within 50 seconds.
  This leaves out a rival who is within 18 seconds of the line, and may be sprinting.
- **A fit pack races from the last climb on.** Once a pack's first rider has reached its foot, a
  rival there with half their reserve and freshness only decides to sit in if another rival there is
  working, or was until that second. This too leaves out one who may be sprinting. Where the foot
  is, and that no such pack goes 10 seconds without a rival working, are only tested.
- **A choice becomes a turn, or a refusal.** Unless they're attacking or following an attack, a
  rival who has just decided works or sits in as they chose. Whenever a worker is within 3.5 m of
  the head of the line, a worker leads it at their own effort. Off the climbs, none goes before
  another there who is earlier in the queue, works above effort 1 and needn't give way. A turn ends
  after 30 seconds. Someone who sits in only leads others for want of a worker, and then at effort
  1, even if those others are still following their attack.
- **A worker rides on.** No worker brakes, or rides below their own effort, while the nearest rider
  ahead in their group is over 5 m away, or while no worker leads it.
- **A rider gives way to more watts.** Off the climbs, nobody leads while a worker within those
  3.5 m offers more, if they've worked 30 seconds on the front since that worker last finished a
  turn. An offer is the watts that a rider's legs give at their effort just then. No command changes
  that count, though the end of an attack starts it again.
- **Nobody is blamed without a grudge.** A rival only decides to refuse with a grudge of over two
  minutes against someone in their group. The rider whom a group won't tow is one against whom a
  refusing rival there has such a grudge. Once one comes to eight minutes, someone is blamed, and
  the group holds at least as much against them.
- **The timer doesn't change the race.** The race always follows from the stage, the day, how any
  tour stood that morning, and your commands with the race seconds at which you gave them, however
  the timer was sped up or paused. Rolling home gives such commands for you. The timer doesn't move
  the race while it's paused, or while the help or the standings are open.
- **The recap's table adds up.** Each second that a rider rode is counted once, with its work and
  fatigue, under what they were doing, and the rows add up to the day's totals. None of the day
  before's fatigue is in it.
- **The recap's praise is earned.** Given your reserve with 1 km to go and at the line, its verdict
  is that you used it just when it fell by 15 points or more, to 60% or less. Otherwise it's unspent
  if 20% or more was left, and too little if not.
- **Rolling home is real riding.** The rules on racing hold on the way home. You sit in, and don't
  take a turn, attack, follow or open a gel. If it's refused, the race, the rivals and your orders
  are just as they were. The next stage, or the same one again, starts at 0:00 with none of your
  commands. Your finish is checked each time: it's no more than 10 seconds behind the last of your
  group, and no more than 10 ahead of the first. If any of the nine paces ends within 10 seconds of
  one of your group, it isn't refused, and you finish no later than that pace would. It can be
  refused though your legs could have done it at some other mix of efforts.
- **A tour counts each stage once.** Going on to the next stage adds each rider's own finishing time
  to their total, and a tour has always counted just the stages before the one that's being ridden.
  Riding, or riding again, changes nothing of that morning's times, legs or marks. The final
  standings use the same sum, but that they're given the last stage's result isn't proved.
- **The standings are in order.** They hold each rider once, by overall time, and a tie goes to
  whoever was ahead on the latest stage.
- **Everyone recovers by the same rule.** Each keeps a third of their fatigue, counted up to 100%
  and rounded down, so nobody starts under 66% fresh. All start with a full reserve and tank and
  three gels, and nobody is blown, digesting or holding a grudge.
- **Marks.** The first three overall are marked for the whole of stages 2 and 3, and other races
  have no marks. A rival sees the gap to the foremost group ahead with one of them, to within 10
  seconds. Given what they see, one in a pack chooses their mood and effort as they would for twice
  that gap, if that's more than the gap to the front. A mark can only start a pack's chase or make
  it harder, and doesn't change the chance of an attack or of following one.

## What's only tested
- That a rider who follows a wheel spends what's needed to hold it, whoever they are. It's only
  proved that they stay within their effort. Also which of several workers leads uphill, and that a
  worker who offers more moves up from farther back in the line.
- When rivals attack, follow, sprint and eat, when the pack chases, what they see of the last climb,
  and what they choose between the cases above. That includes going on refusing when someone joins,
  and which of several freeloaders is blamed before eight minutes.
- That each gap is within 5 seconds of a roadside clock, before and after the winner finishes, that
  the screen shows it, and that its arrow points the right way.
- That everyone finishes, that each stage can be won, and when the timer slows.
- That the recap reads your reserve at the right moments, shows your own table and words its
  verdict, and that the timer's speed doesn't change the recap or the commentary.
- What the news and the coach say, such as when a break is caught, and that a break's names fit in
  80 columns. It's proved that the coach only warns of losing a wheel when someone in your group is
  over 3 m ahead, and the nearest rider ahead has just gone faster than you.
- That "If it ended now" adds the right gaps, and that a tour's first stage goes as a single one.
- That rolling home isn't refused when sitting in at any one effort would bring you in with some of
  your group, which pace it takes in a tie or between two parts of the group, which reason a refusal
  gives, and the distance in the recap.
- The keys, `--seed` and everything that's drawn, including the gauges, the recap's charts, the
  standings and whom a pack is said to be chasing.

The proofs are about steps that end, so they don't rule out a panic. Indexes and number ranges that
the compiler couldn't prove are checked as the program runs. slow/whole_stage.py rides a whole stage
and a whole tour in the built program that `PROGRAM` names.
