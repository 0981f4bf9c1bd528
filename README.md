# Mountain Stage Tactics

This is a cycle racing game for the terminal. You have one rider, 23 rivals and too little energy to
chase everything. You shelter in the pack, judge which breakaways to join, and work with your rivals
for as long as it suits them. Afterward, a recap shows where your strength went. A stage takes about
ten minutes, and you can ride any of the three, or all of them as a tour.

## Try it
In a terminal of at least 80 by 24, build the game and start it on day 1:

    stet build
    tmp/main --seed 1

Press Enter to start Pic du Corbeau, and then press `+` twice to run the race at full speed. If you
press nothing else, your rider follows the others all day. After a minute and a half, the recap
appears with this at the top:

    Pic du Corbeau  17th of 24, 1:57 behind Quintal.

Its last lines say why:

    You took the wind for 0:13, saved 503 kJ in shelter and ended 69% fresh.
    Quintal took the wind for 17:45, saved 516 kJ in shelter and ended 64% fresh.
    You crossed the line with 100% of your reserve unspent.

Press `r` to try the same day again, or `q` to quit. Without `--seed`, you get a random day.

## How to ride a stage
The screen shows the road's profile, the groups and their time gaps, the news, the riders around you
and the state of your legs. Below those, a coach says what needs your attention.

| Key | What it does |
|-|-|
| `1` to `6` | Sets your effort: how hard you ride in the wind, and the most that you'll spend to keep up |
| `t` | Takes a 30-second turn at the front of your group, and goes on sharing that work |
| `s` | Sits in, which is to shelter behind the others and take no turns |
| `a` | Attacks or sprints for 15 seconds |
| `f` | Follows a rival's attack |
| `e` | Eats one of your three gels |
| Space or `p` | Pauses the race, or goes on with it |
| `+` or `=`, `-` | Speeds the timer up, or slows it down |
| `o` | In a tour, shows or closes that morning's standings |
| `?`, `q` | Shows the help, or asks whether to quit |
| `q` and then `h` | Rolls home with your group, straight to the recap |

Effort 4 is your *limit*. Anything above it drains your *reserve*, which refills when you ease off.
Riding also wears down your *freshness*, which stays lost for the day, and burns *fuel*, which a gel
tops up. Your limit falls as you tire, and again if you go hungry.

Nine riders or more are a *pack*. In a smaller group, rivals expect you to take turns at effort 3 or
more. If you don't, they build up a *grudge*, and in the end they stop working. So try going with an
early attack, taking just enough turns to keep the group working, and saving your reserve for the
end.

### Rolling home
Once your day is decided, you can *roll home*. You sit in for the rest of the stage, with no more
turns, attacks or gels, and your legs still pay for it. The game tries nine paces, and takes the
soonest that finishes within 10 seconds of one of the riders who were with you, or else between two
of them. It's refused if you're alone. It's also refused if none of the nine does that, even if a
gel or some other mix of efforts would have. In a tour, the result counts like any other.

### The tour
The tour is the three stages on three days running, and the lowest total time wins. `--seed` gives
its first day. Everyone keeps a third of their fatigue overnight, so choose when to go deep.

On stages 2 and 3, the first three overall are *marked* with a `*`, even if you're one of them. A
pack counts a marked rider's lead double when it decides whether to chase, and how hard. The race
screen says where you'd stand overall if the stage ended now.

After a recap, Enter shows the standings, and `r` rides the stage again in place of that result.
Leaving a race for the menu ends the tour.

## What's proved
`stet prove` proves these of every race, whatever you choose to do in it.

- **Nobody gets free speed.** Each rider goes no faster than their own pedaling pays for, given the
  slope and the riders ahead.
- **Everyone pays by the same rules.** An effort costs a rival just what it would cost you with the
  same legs, and nobody spends a reserve that they don't have. Easing off refills the reserve, but
  fatigue never falls during a stage.
- **Shelter matters most on fast roads.** At a steady 40 km/h or more on the flat, riding close
  behind someone saves at least a quarter of the effort. On a climb of 8% or more, at up to 20 km/h,
  even a whole pack saves no more than 6%.
- **Rivals have their reasons.** Before the final sprint, none chooses to work on nearly empty legs,
  nor in a small group that leads by over 2:10 in the last 3 km, nor in one off the climbs with a
  grudge of eight minutes. Nobody is blamed unless a rival has a grudge of over two minutes against
  them.
- **The front goes to those who offer more.** Off the climbs, a rider who has had a full turn gives
  way to a waiting rider who would go harder and is near enough to take over.
- **The timer doesn't change the race.** The same start, with the same commands at the same seconds,
  gives the same race however you pause it or speed it up.
- **The recap's table adds up.** Each second that you rode is counted once, with what it cost.
- **Rolling home is real riding,** by the same rules as the rest. If any of its paces ends within 10
  seconds of one of your group, you finish no later than that pace would. If it's refused, the race
  is just as it was. That you finish with your group is checked each time.
- **A tour is counted fairly.** Going on to the next stage adds each rider's time once, and the
  standings are in order of those totals. Everyone recovers overnight by the same rule.

The finer points are in the `claim` lines of the source. The proofs don't rule out a crash.

## What's only tested
`stet test --scripts` tries these on examples and on generated races.

- The tests check that everyone finishes, that each stage can be won, how fast the legs tire and
  recover, and what it costs to keep up with the rider ahead.
- They check when rivals attack, follow, sprint, eat and chase, who leads uphill, how a rider moves
  up to take over, and that a fit pack never idles for 10 seconds from the last climb on.
- They check that a gap on the screen is within 5 seconds of a roadside clock. The proof only says
  that the gap which is worked out is within 10.
- They check which pace rolling home takes when none ends within 10 seconds of one of your group,
  and that a tour's final standings include its last stage.
- They check the keys, `--seed` and all that's drawn, including the news, the coach and the recap.

slow/whole_stage.py rides a stage and a tour in the built program that `PROGRAM` names. NOTES.md has
the rules in detail, and AGENTS.md has a map of the code.
