# Reviews

## 2027-01-07, at 2d5fc9d
Times are on the race clock. Pause the race to press a key at a given second.

### What I tried
- Rolling home from 10,398 moments in a group, on days 0 to 39 of each stage, with six ways of
  riding. I compared each with sitting in to the line. None panicked or finished over 10 seconds
  behind the last of the group.
- 720 tours, with random keys, effort 1 all day, and blowing up. Every race ended, no gap was over 4
  seconds from a roadside clock, and the recap's line on the best rival always fitted in 80 columns.
- 1,080 single stages, to see who is blamed and who holds the front.
- The built program at 80 by 24: a tour from day 4294967295 rolled home from each start line, riding
  again after rolling home, `h` twice, a refusal twice, and `o`. The examples below were seen there
  too. The counts, the times on the front and the gaps to named companions come from a scratch
  caller of the same code.

### Bugs
**1. Rolling home is refused for want of legs when the player has the legs to beat the group.**
- Input: `--seed 39`, Passo della Volpe, no keys until 40:00 (22.7 km to go), and then `q` and `h`.
  The player is with Sandvik, with a full reserve and 91% freshness. It's the same at each half
  minute from 39:00 to 41:00.
- Right answer: the recap, with the player within 10 seconds of Sandvik. README.md says that it's
  refused if the legs can't hold the group, and these can. Sitting in, with no gel, and pressing
  only `5` at 56:00, the player finishes 3 seconds ahead of Sandvik. With `5` at 40:00 it's 16 ahead,
  and with `6` it's 18. NOTES.md allows for missing a mix of efforts, but here one steady effort is
  more than enough, and the ticket asks that the status line say why.
- What it did: went back to the race with "You don't have the legs to stay with this group."
- Also `--seed 38`, Passo della Volpe, `f` at 3:26, and `q` and `h` at 30:00. It's refused in the same
  words, and `5` there finishes 44 seconds ahead of Ishida, the only companion. It's rare: these are
  the only two such moments among the 893 refusals.

### For the owner to decide
Each of these is within NOTES.md's rules, but could hurt a player.
1. **Rolling home can throw away a quarter of an hour, with no warning.** `--seed 32`, Pic du Corbeau,
   `f` at 3:27, and `q` and `h` at 40:00, in a group of three. The player is 24th at 20:16, with a
   full reserve and 63% freshness. Pressing nothing gives 23rd at 4:36, which is also within 10
   seconds of one of that group. Even from the start line it can cost 2:25 (`--seed 30`, Pic du
   Corbeau, from the scratch caller). In a tour that counts, unless the stage is ridden again.
   Should it take the best finish with a part of the group?
2. **A rider who has worked in the break often can't roll home.** This is NOTES.md's open question.
   It was refused at 4 of 2,435 moments for a player who had pressed nothing, but at 383 of 1,144 for
   one who had followed the first attack and then taken turns at effort 4 without eating. Those are
   the decided days that the ticket is about.
3. **One rider can still hold up a chase, at effort 6.** `--seed 81`, Passo della Volpe, `6`, and `t`
   every 20 seconds. At 1:18:24 the player is blown, out of fuel and at 166 W, and still leads a
   "chasing" pack of 16 on the flat. Nobody comes past for 17 minutes. The pack's gap reaches 5:37,
   against 1:27 with no keys. Rule 10 holds, since nobody can offer more than effort 6. Should an
   offer be judged by what the legs really give?
4. **A rider can be blamed by a rival whom they've led for longer.** `--seed 14`, Pic du Corbeau, no
   keys. At 1:00:23 the news says "They've had enough of towing Lemaire." In each other's company,
   Lemaire has led for 15:08, and McCrae, the only one who is refusing, for 10:52. Lemaire's 5:30 on
   the front uphill earned nothing. Should it? README.md called it proved that the blamed rider had
   sat on for two minutes more, which is only so of the game's own count.

## 2027-01-07, at 7f51d23
The last review covered rolling home, the tour and grudges, so this one looked at the racing itself,
the coach and the terminal.

### What I tried
- Several hundred single stages and about 160 tours, second by second, with no keys, `t`, or
  following the first attack. I looked at what happens when groups meet, and compared the coach and
  the news with what the riders were doing.
- Holding `a` down, on 40 days of each stage, which never won. Short bursts of `a` and `s` didn't
  hold up a chase on the four stages tried. Tours over an hour down still fit in 80 columns.
- The built program: bad values of `--seed`, no terminal, resizing from 1 by 1 to 400 by 120, a key
  held down, the timer's real speed, stopping and continuing it, Ctrl-C and SIGTERM. All were fine,
  and nothing panicked.
- The inputs under Bugs and the first question were seen in the built program at 80 by 24. The counts,
  the distances in meters and the other examples come from a scratch caller of the same code.

### Bugs
**1. A working rider brakes to the pace of slower riders who are still up to 15 m ahead.**
- Input: `--seed 4`, Passo della Volpe, `t` at 0:00, and no more keys. At 47:46 the player is climbing
  alone at 20 km/h and 355 W, and catching a pack that's doing 12 km/h with "nobody working".
- Right answer: the player rides on at about their effort, up to the pack and onto its front. They've
  asked for the front, nobody else there wants it, and there's no wheel to hold or shelter to gain.
  No written rule gives the speed for moving up, but README.md says that the effort is "how hard you
  ride in the wind", and that only someone who is following a wheel or an attack brakes.
- What it did: with 13 m of empty road ahead and "Shelter saves 0%", the player drops to 58 W and
  14 km/h at 47:48. They then ride at about 215 W, with "waiting for your turn", and don't lead until
  48:40. The gap to the leaders grows from 0:16 to 0:42. Pressing `6` and `t` at 47:48 gets them
  there no sooner.
- It happens to rivals too, and behind just two riders. With `--seed 2`, Passo della Volpe and no keys,
  Dupuis falls from 17 to 10 km/h at 1:00:10, 13 m behind Carvalho, and is held there for 32 seconds.
  Some rider was held like this for 20 seconds or more in 49 of 180 stages (days 0 to 29, with no keys
  or `t`), so it changes gaps and results.

**2. The coach says "You're losing the wheel" to a player who is gaining on it.**
- Input: `--seed 6`, Pic du Corbeau, `t` at 0:00, and no more keys. Watch from 1:16:05 to 1:17:11.
- Right answer: no such warning. The player has just caught Lemaire, the only other rider in the
  group, and gets closer in every one of those seconds, from 14.7 m to 4.2 m.
- What it did: showed "You're losing the wheel. Raise your effort, or let it go." for all 67 seconds.
  That tells a player who is pacing the last climb well to spend their reserve, and it takes the
  place of the true warning that they're getting hungry. README.md names this gap, since it's only
  proved that someone is over 3 m ahead.
- Also with no keys: `--seed 6`, Passo della Volpe, from 58:48. In 33 of the same 180 stages it was
  shown for 20 seconds or more, by the end of which the player had gained over a meter.

### For the owner to decide
1. **Nine good riders can stop racing for minutes, because nine are a pack.** That's within NOTES.md's
   rules, but it can decide a stage.
   - `--seed 20`, Passo della Volpe, no keys. From 50:43 to 53:17 the player's pack of nine climbs the
     pass at about 11 km/h, while the other groups do 17 to 20. All have over half of their reserve and
     freshness, and their gap grows from 0:23 to 1:27. The list of groups says "nobody working", but
     the coach says "Sitting in, and letting others do the work." A player who pressed nothing was in
     an idle pack for a minute or more in 15 of 180 stages (days 0 to 59).
   - `--seed 15`, Passo della Volpe, no keys. At 1:07:17, with 9 km to go, two working groups join at
     the front of the race. Within 5 seconds all 11 have stopped working, though the chase is 11
     seconds behind, and it catches them two minutes later.

   Should a pack work when it's losing the last climb, or is being chased? And should the coach say
   when nobody is working?
