# Notes

## Open questions
None. SPEC.md leaves the stages, the riders and the energy model to the builder.

## Rules that must always hold
1. **Nobody gets free speed.** Every rider, in the pack or out of it, goes only as fast as their
   own pedaling, the slope and the wheels ahead allow.
2. **Everyone pays by the same rules.** An effort costs a rival what it would cost me with the same
   legs, and nobody spends a reserve that they don't have.
3. **My reserve comes back when I ease off, but the day's fatigue never does.**
4. **Shelter saves me a lot on a fast road, and little on a steep climb.**
5. **Rivals work for their own reasons.** They stop when their legs are gone, they won't tow a
   freeloader for long, and they quarrel once the break looks safe.
6. **The recap adds up.** All the strength that I spent is in it, once.
7. **The clock doesn't change the race.** Nothing moves while it's paused, and speeding it up only
   makes the same race go by sooner.
