# Notes

## Rules that must always hold
They hold in a single stage and in a tour's alike.

1. **Nobody gets free speed.** Every rider, in the pack or out of it, goes only as fast as their
   own pedaling, the slope and the wheels ahead allow.
2. **Everyone pays by the same rules.** An effort costs a rival what it would cost me with the same
   legs, and nobody spends a reserve that they don't have.
3. **My reserve comes back when I ease off, but only a night takes any fatigue away.** Between a
   tour's stages, everyone keeps a third of their fatigue at the line, counted up to 100% and
   rounded down to a millionth. Reserve, fuel and gels are full again, and nobody is blown or
   digesting.
4. **Shelter saves me a lot on a fast road, and little on a steep climb.**
5. **Rivals work for their own reasons.** One whose legs are gone stops at their next thought,
   within 4 seconds, though one who is sprinting for the line sees it through. They quarrel once the
   break looks safe.
6. **A break tires of a real freeloader, and of nobody else.** A rival compares their own share with
   another rider's only over the time that the two have spent in the same small group. A grudge is
   remembered if they part, and forgotten once either is in a pack, or overnight. The news, the
   coach and the list of groups blame only a rider against whom a refusing rival there has one.
7. **Off the climbs, no way of pressing `t` and `s` keeps the front from riders who offer more for
   longer than my turn.** An offer is the watts that a rider's legs give at their effort just then.
   After 30 seconds on the front, a rider gives way to each worker who offers more and is within
   3.5 m of the head of the line, until that worker has had a turn. One who is farther back moves
   up. The seconds needn't be in a row: any work on the front counts, even uphill or alone, and an
   attack that's seen through starts the count again. Otherwise `t` takes the front at once.
8. **No worker brakes, or rides below their own effort, on an open road.** That's while the nearest
   rider ahead in their group is over 5 m away, or while no worker leads their group. Rivals move up
   and give way by the same rules as I do.
9. **From the foot of the last climb on, a fit pack races.** Once its first rider is there, none
   goes 10 seconds without a rival working, if it holds one with at least half of their reserve and
   freshness who isn't attacking or following an attack. My own work doesn't count.
10. **A gap means one thing all day.** To within 5 seconds, it's how long ago the rider who leads
    now, or who won, passed the spot where that group's first rider is now, since that's the time to
    make up. Once someone has won, every group on the road has a gap.
11. **The clock doesn't change the race.** Nothing moves while it's paused, and speeding it up only
    makes the same race go by sooner. The same day and the same keys give the same race and result,
    in a tour from the same morning.
12. **The recap is true.** All the strength that I spent that day is in it, once, and none from the
    day before. It says that I used my reserve at the finish only if I did.
13. **Rolling home really rides the rest of that stage, and no other.** I finish no more than 10
    seconds behind the last of those who were still racing in my group, nor more than 10 ahead of
    the first. I never finish later than another of its paces that ends within 10 seconds of one of
    them. If it's refused, the race and my orders are as they were.
14. **Every rider's overall time counts each finished stage exactly once,** however often I ride one
    again.
15. **A tour's first stage goes just as that single stage does.** In both, everyone starts fresh and
    nobody is marked.
16. **Each stage can be won.**

## Other rules that a player would notice

### On the road
- Everyone starts at one speed, within 26 m of each other. A gap of more than 15 m splits a group.
- Shelter depends only on the distance to the riders ahead. The close view's lanes are for show.
- Downhill, a follower may roll up alongside the wheel ahead, and has no shelter while there.
- Uphill, only the strongest workers get a turn. Elsewhere an easy turn is skipped if anyone works
  at a higher effort, unless they have to give way to it. A rival whose turn is cut into finishes
  what's left of it later.
- Between turns, a worker holds the wheel at up to effort 4 even if their effort is lower.
- If nobody in a group works, whoever is on the front rides at effort 1.
- After an attack a rider goes on working, and after following one (25 seconds) they sit in. An
  attack can be followed from 80 m behind it or 30 m ahead of it. A rider isn't alone while someone
  in their group is still following them, so they're taking a turn, or else ride at effort 1.
- A rider who empties the reserve is held to 85% of their limit, and can't attack, until a quarter
  of it is back. Eating holds a rider back in the same way for 20 seconds.
- A gel is a fifth of a tank, and takes 400 seconds to digest. Only then can another be eaten, and
  what doesn't fit in the tank is wasted.

### The rivals
- There are no teams. Each rival has a talent (raider, diesel, climber or finisher), and a temper
  and a form, of up to 8 W either way, that change with the day.
- A rival thinks every 4 seconds, and sprints for the last 11 to 17. If they have no kick for an
  attack or for following one, they work or sit in as their mood says.
- A rival rests with under a fifth of their reserve, or under 30% freshness.
- In a small group, each second of being towed adds a second to a rider's debt to each companion,
  and half of a fair share of the towing pays it off. A grudge is what someone owes a rival, less
  what the rival owes back. Nobody minds a freeloader uphill, and work there pays off no grudge.
- A rival puts up with a longer wait in a larger group, but one who is already refusing doesn't
  relent because someone joins. Of several freeloaders, the one who's blamed is the one against whom
  the group's grudges add up to the most.
- A break feels safe with a lead of about 10 seconds, plus 9 for each kilometer left. The pack
  chases once the gap passes about 3 seconds a kilometer, and more before a closing climb.
- Before the last climb, a pack may idle. From there, the first fit rival to think stands in, for as
  long as they're fit and no other rival works. Like a diesel who isn't chasing, they ride at effort
  3 uphill, and downhill in the last 5 km, and otherwise at effort 2.
- Once the winner is home, rivals race for their places, by the gap to the first group on the road.

### On the screen
- The arrow beside a gap shows that it has grown or shrunk by 2 seconds or more in about a minute.
- A player who sits in behind riders who aren't working is told "Sitting in, but nobody is working.
  t to lift the pace."
- The coach only warns of losing the wheel if someone in the group is over 3 m ahead, and the
  nearest rider ahead went faster than the player in the last second. At effort 6, that warning is
  "You're losing the wheel, even flat out."
- The news names a break of five or fewer in full, and a larger one by four names and "and N more."
  The names are in the roster's order, with the player first, and the line fits in 80 columns.
- The news calls a break caught once nine other riders have reached the front.
- The timer runs at 2, 5, 10, 20 or 60 times real time. Except at 60, it slows to at most 3 while
  the player or someone near attacks, and in the last 500 m. It waits while the help is open.
- When the player finishes, the rest of the race is run at once.
- The recap's "took the wind" is the time on the front, alone and attacking.
- The recap's last line is about hunger at the finish, or else about being blown for over 30
  seconds. Otherwise it goes by K, the reserve at the first second with 1 km or less to go, and L,
  the reserve at the line, in whole percent as the gauge shows them. The first of these that applies
  is shown:
  - L is over 60: "You crossed the line with L% of your reserve unspent."
  - K is at least 15 more than L: "You kept something for the finish, and you used it."
  - L is 20 or more: "You crossed the line with L% of your reserve unspent."
  - Otherwise: "You had only K% of your reserve left for the last kilometer."
- Going back to the menu moves on to the next day, which after 4294967295 is 0. Nothing is saved.

### Rolling home
- All nine paces are tried, whatever effort was set, and a tie goes to the earlier. The first three
  are efforts 4, 5 and 6, ridden with care: never so hard as to empty the reserve, and at effort 1
  while none of the group is with the player and some are behind. The rest are each effort from 1
  to 6, held to the line. If none will do, the refusal is "You don't have the legs to stay with this
  group."
- It's all in the recap. A gel that's already open is still digested, and being left on the front or
  alone still counts as that.
- The recap's sentence on rolling home comes before its other three, and under 1 km it's in meters,
  as the race screen is.

### In a tour
- The stages are in the menu's order. Form, temper and starting places are each day's own, and the
  timer starts each stage at its usual speed.
- Overall time is to the millisecond, with no bonuses. A tie goes to whoever was ahead on the latest
  stage. Times and gaps are rounded down when shown.
- Once the standings after a recap are shown, its result stands. Enter leads from there to the next
  stage, or after the last to the menu. The final standings have no freshness or marks. On either,
  `q` quits without asking.
- The race waits while `o` shows the standings. On stage 1 they're in the roster's order, without
  places or times. They also close as the help does, with Space, `q`, Esc or Enter.
- Marks last all day. A rival in a pack chases by the larger of the gap to the first group on the
  road and twice the gap to the foremost group ahead that holds a marked rider. One who has finished
  doesn't count. Marks have no say in attacks, on the last climb or in a small group.
- The list of groups names the player, then the marked riders in their overall order, and then the
  rest. A chasing pack's line names the best placed marked rider in that foremost group, even if the
  other gap is the larger.
- "If it ended now" adds to each rider's overall time that morning their group's gap in whole
  seconds, or their exact time behind the stage winner if they've finished. Ties keep the morning's
  order. It gives the player's gap to whoever would lead, or their lead over the second rider.
- However a tour ends, the menu moves to the day after the last stage started, with the tour still
  selected.
