# Notes

## Rules that must always hold
1. **Nobody gets free speed.** Every rider, in the pack or out of it, goes only as fast as their
   own pedaling, the slope and the wheels ahead allow.
2. **Everyone pays by the same rules.** An effort costs a rival what it would cost me with the same
   legs, and nobody spends a reserve that they don't have.
3. **My reserve comes back when I ease off, but the day's fatigue never does.** Only a night
   between two stages of a tour takes any away.
4. **Shelter saves me a lot on a fast road, and little on a steep climb.**
5. **Rivals work for their own reasons.** One whose legs are gone stops at their next thought,
   within 4 seconds, though one who is sprinting for the line sees it through. They won't tow a
   freeloader for long, and they quarrel once the break looks safe.
6. **The recap adds up.** All the strength that I spent that day is in it, once, and none from the
   day before.
7. **The clock doesn't change the race.** Nothing moves while it's paused, and speeding it up only
   makes the same race go by sooner. The same day and the same keys give the same race and result,
   in a tour from the same morning.
8. **A gap means one thing all day.** To within 5 seconds, it's how long ago the rider who leads
   now, or who won, passed the spot where that group's first rider is now, since that's the time to
   make up. Once someone has won, every group on the road has a gap.
9. **The recap says that I used my reserve at the finish only if I did.**
10. **Off the climbs, no way of pressing `t` and `s` keeps the front from riders who offer more for
    longer than my turn.** After 30 seconds on the front, a rider gives way to each worker who
    offers more and is near enough to take over, until that worker has had a turn. An offer is the
    watts that a rider's legs give at their effort just then. Otherwise `t` takes the front at once.
11. **A rival only refuses to tow someone who has sat on in their company.** They compare their own
    share with another rider's only over the time that the two have spent in the same small group.
    The news, the coach and the list of groups blame only a rider against whom a refusing rival
    there has such a grudge.
12. **A break tires of a real freeloader, who can't clear the debt by dropping off the back and
    returning.** A grudge is remembered if two riders part, and forgotten once either is in a pack,
    or overnight.
13. **Every rider's overall time counts each finished stage exactly once,** however often I ride one
    again.
14. **Everyone recovers overnight by the same rule,** and within a tour stage every rule above still
    holds. A rider keeps a third of their fatigue at the line, counted up to 100% and rounded down
    to a millionth. Reserve, fuel and gels are full again, and nobody is blown or digesting.
15. **A tour's first stage goes just as that single stage does.** In both, everyone starts fresh and
    nobody is marked.
16. **Rolling home changes no race in which I don't.** If it's refused, the race and my orders are
    as they were.
17. **Rolling home ends only that ride.** The next stage, or the same one again, is mine to ride.
18. **Rolling home never finishes later than another of its paces that ends within 10 seconds of
    one of my group.**
19. **From the foot of the last climb on, a fit pack races.** None goes 10 seconds without a rival
    working, if it holds one with at least half of their reserve and freshness who isn't attacking
    or following an attack. My own work doesn't count.
20. **No worker brakes, or rides below their own effort, on an open road.** That's while the nearest
    rider ahead in their group is over 5 m away, or while no worker leads their group. Rivals move
    up and give way by the same rules as I do.
21. **Each stage can be won.**

## Other rules that a player would notice
- There are no teams. Each rival has a talent (raider, diesel, climber or finisher), and a form and
  a temper that change with the day.
- A gap of more than 15 m splits a group, and nine riders or more are a pack, wherever they are on
  the road.
- The arrow beside a gap shows that it has grown or shrunk by 2 seconds or more in about a minute.
- A rival thinks every 4 seconds, and sprints for the last 11 to 17. If they have no kick for an
  attack or for following one, they work or sit in as their mood says.
- Once the winner is home, rivals race for their places, by the gap to the first group on the road.
- Shelter depends only on the distance to the riders ahead. The lanes in the close view are for show.
- Downhill, a follower may keep rolling up alongside the wheel ahead, and has no shelter while
  there.
- A turn lasts 30 seconds. Uphill, only the strongest workers get one, and elsewhere an easy turn is
  skipped if anyone works at a higher effort, unless they have to give way to it. A rival whose turn
  is cut into finishes what's left of it later.
- A worker is near enough to take over within 3.5 m of the head of the line. One who is farther back
  moves up the line once the rider on the front has to give way to them.
- Rule 10's 30 seconds needn't be in a row. Any second of work on the front counts, even uphill or
  alone, and an attack that's seen through starts the count again.
- Between turns, a worker holds the wheel at up to effort 4 even if their effort is lower.
- If nobody in a group works, whoever is on the front rides at effort 1. A player who sits in behind
  is told "Sitting in, but nobody is working. t to lift the pace."
- Before the last climb, a pack may idle. Once its first rider is at the foot, the first fit rival
  to think stands in, for as long as they're fit and no other rival works. Like a diesel who isn't
  chasing, they ride at effort 3 uphill, and downhill in the last 5 km, and otherwise at effort 2.
- After an attack a rider goes on working, and after following one (25 seconds) they sit in. An
  attack can be followed from 80 m behind it or 30 m ahead of it. A rider isn't alone while someone
  in their group is still following them, so they're taking a turn, or else ride at effort 1.
- In a small group, only a turn at effort 3 or more counts as work, and half of a fair share is
  enough. Nobody minds a freeloader uphill, and work there pays off no grudge.
- A rival puts up with a longer wait in a larger group, but one who is already refusing doesn't
  relent because someone joins. Of several freeloaders, the one who's blamed is the one against whom
  the group's grudges add up to the most.
- The coach only warns of losing the wheel if the nearest rider ahead went faster than the player in
  the last second. At effort 6, that warning is "You're losing the wheel, even flat out."
- The news names a break of five or fewer in full, and a larger one by four names and "and N more."
  The names are in the roster's order, with the player first, and the line fits in 80 columns.
- The news calls a break caught once nine other riders have reached the front.
- A break feels safe with a lead of about 10 seconds, plus 9 for each kilometer left. The pack
  chases once the gap passes about 3 seconds a kilometer, and more before a closing climb.
- A rider who empties the reserve is held to 85% of their limit, and can't attack, until a quarter
  of it is back. Eating holds a rider back in the same way for 20 seconds.
- A gel is a fifth of a tank, and takes 400 seconds to digest. Only then can another be eaten, and
  what doesn't fit in the tank is wasted.
- The timer runs at 2, 5, 10, 20 or 60 times real time. Except at 60, it slows to at most 3 while
  the player or someone near attacks, and in the last 500 m.
- Quitting during a race asks first. When the player finishes, the rest of the race is run at once.
- The recap's "took the wind" is the time on the front, alone and attacking.
- The recap's last line is about hunger at the finish, or else about being blown for over 30 seconds.
  Otherwise it goes by K, the reserve at the first second with 1 km or less to go, and L, the reserve
  at the line, in whole percent as the gauge shows them. The first of these that applies is shown:
  - L is over 60: "You crossed the line with L% of your reserve unspent."
  - K is at least 15 more than L: "You kept something for the finish, and you used it."
  - L is 20 or more: "You crossed the line with L% of your reserve unspent."
  - Otherwise: "You had only K% of your reserve left for the last kilometer."
- Going back to the menu moves on to the next day, which after 4294967295 is 0. Nothing is saved.

### Rolling home
- The rest of the race is really ridden, at once and by every rule above, and it's all in the recap.
  The player sits in and only changes effort. A gel that's already open is still digested, and being
  left on the front or alone still counts as that in the recap.
- The group is whoever is still racing in the player's group at that second. The player finishes no
  more than 10 seconds behind the last of them, nor more than 10 ahead of the first.
- All of nine paces are tried, whatever effort was set. The first three are efforts 4, 5 and 6,
  ridden with care: never so hard as to empty the reserve, and at effort 1 while none of the group
  is with the player and some are behind. The rest are each effort from 1 to 6, held to the line.
- The soonest finish that's within 10 seconds of one of the group is taken, or else the soonest
  between two of its parts. A tie goes to the earlier pace. If there's neither, it's refused with
  "You don't have the legs to stay with this group.", even though a gel or some other mix of
  efforts might have done it.
- The recap's sentence comes before its other three, and under 1 km it's in meters, as the race
  screen is.

### In a tour
- A tour is the three stages in the menu's order, on the current day and the next two. Form, temper
  and starting places are each day's own, and the timer starts each stage at its usual speed.
- Overall time is the sum of a rider's finishing times, to the millisecond and with no bonuses. A
  tie goes to whoever was ahead on the latest stage. Times and gaps are rounded down when shown.
- Enter leads from a recap to the standings, and from there to the next stage, or after the last to
  the menu. The final standings have no freshness or marks. On either, `q` quits without asking.
- `o` shows that morning's standings while the race waits. On stage 1 they're in the roster's order,
  without places or times. They close with `o`, or as the help does, with Space, `q`, Esc or Enter.
- On stages 2 and 3, the first three overall that morning are marked all day, even the player.
- A rival in a pack decides whether to chase, and how hard, by the larger of the gap to the first
  group on the road and twice the gap to the foremost group ahead that holds a marked rider. One who
  has finished doesn't count. Marks have no say in attacks, on the last climb or in a small group.
- The list of groups names the player, then the marked riders in their overall order, and then the
  rest. A chasing pack's line names the best placed marked rider in that foremost group, even if the
  other gap is the larger.
- "If it ended now" adds to each rider's overall time that morning their group's gap in whole
  seconds, or their exact time behind the stage winner if they've finished. Ties keep the morning's
  order. It gives the player's gap to whoever would lead, or their lead over the second rider.
- `r` on a recap rides that stage again from the same morning, and the new result replaces the old.
  Once the standings are shown, the result stands.
- Leaving a race for the menu ends the tour. However it ends, the menu moves to the day after the
  last stage started, with the tour still selected.
