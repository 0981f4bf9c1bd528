# Reviews

## 2027-01-07, at 2d5fc9d
Times are on the race clock. Pause the race to press a key at a given second.

### What I tried
- Rolling home from 10,398 moments in a group, on days 0 to 39 of each stage, with six ways of
  riding. I compared each with sitting in to the line. None panicked or finished over 10 seconds
  behind the last of the group.
- 720 tours, with random keys, effort 1 all day, and blowing up. Every race ended, no gap was over 4
  seconds from a roadside clock, and the recap's line on the best rival always fitted in 80 columns.
- 1,080 single stages, to see who is blamed and who holds the front.
- The built program at 80 by 24: a tour from day 4294967295 rolled home from each start line, riding
  again after rolling home, `h` twice, a refusal twice, and `o`. The examples below were seen there
  too. The counts, the times on the front and the gaps to named companions come from a scratch
  caller of the same code.

### Bugs
**1. Rolling home is refused for want of legs when the player has the legs to beat the group.**
- Input: `--seed 39`, Passo della Volpe, no keys until 40:00 (22.7 km to go), and then `q` and `h`.
  The player is with Sandvik, with a full reserve and 91% freshness. It's the same at each half
  minute from 39:00 to 41:00.
- Right answer: the recap, with the player within 10 seconds of Sandvik. README.md says that it's
  refused if the legs can't hold the group, and these can. Sitting in, with no gel, and pressing
  only `5` at 56:00, the player finishes 3 seconds ahead of Sandvik. With `5` at 40:00 it's 16 ahead,
  and with `6` it's 18. NOTES.md allows for missing a mix of efforts, but here one steady effort is
  more than enough, and the ticket asks that the status line say why.
- What it did: went back to the race with "You don't have the legs to stay with this group."
- Also `--seed 38`, Passo della Volpe, `f` at 3:26, and `q` and `h` at 30:00. It's refused in the same
  words, and `5` there finishes 44 seconds ahead of Ishida, the only companion. It's rare: these are
  the only two such moments among the 893 refusals.

### For the owner to decide
Each of these is within NOTES.md's rules, but could hurt a player.
1. **Rolling home can throw away a quarter of an hour, with no warning.** `--seed 32`, Pic du Corbeau,
   `f` at 3:27, and `q` and `h` at 40:00, in a group of three. The player is 24th at 20:16, with a
   full reserve and 63% freshness. Pressing nothing gives 23rd at 4:36, which is also within 10
   seconds of one of that group. Even from the start line it can cost 2:25 (`--seed 30`, Pic du
   Corbeau, from the scratch caller). In a tour that counts, unless the stage is ridden again.
   Should it take the best finish with a part of the group?
2. **A rider who has worked in the break often can't roll home.** This is NOTES.md's open question.
   It was refused at 4 of 2,435 moments for a player who had pressed nothing, but at 383 of 1,144 for
   one who had followed the first attack and then taken turns at effort 4 without eating. Those are
   the decided days that the ticket is about.
3. **One rider can still hold up a chase, at effort 6.** `--seed 81`, Passo della Volpe, `6`, and `t`
   every 20 seconds. At 1:18:24 the player is blown, out of fuel and at 166 W, and still leads a
   "chasing" pack of 16 on the flat. Nobody comes past for 17 minutes. The pack's gap reaches 5:37,
   against 1:27 with no keys. Rule 10 holds, since nobody can offer more than effort 6. Should an
   offer be judged by what the legs really give?
4. **A rider can be blamed by a rival whom they've led for longer.** `--seed 14`, Pic du Corbeau, no
   keys. At 1:00:23 the news says "They've had enough of towing Lemaire." In each other's company,
   Lemaire has led for 15:08, and McCrae, the only one who is refusing, for 10:52. Lemaire's 5:30 on
   the front uphill earned nothing. Should it? README.md called it proved that the blamed rider had
   sat on for two minutes more, which is only so of the game's own count.
