# Notes

## Rules that must always hold
1. The plate gets thinner on every pass, and ends at exactly the thickness that I ordered. Every pass
   ends on a whole gauge step, counted from zero.
2. The plate ends up on the side of the mill that I asked for.
3. I'm never given a schedule that finishes outside my temperature window.
4. No pass asks the mill for more force or torque than it has, for a bite that the rolls can't take,
   or for a gap below zero.
5. A pass's force, flattening, stretch and temperatures agree with each other, so the printed gap
   gives the printed thickness.
6. The steel is never rolled colder, or strained further, than my strength table goes.
7. The plate waits only where and for as long as I allow, and for a whole number of `step_s`, which is
   1 if I leave it out. The printed wait gives the printed temperatures, and every other rule holds
   with it.
8. Without `controlled`, allowing a hold never costs a pass, or turns a schedule into a refusal.
9. If only my timer's steps keep me from a schedule, the refusal names `step_s`. Otherwise, one for
   finishing too cold doesn't.
10. In controlled rolling, no pass enters between my two temperatures, and I always get at least my
    reduction at or below `resume_max_c`.
11. In controlled rolling, asking for less reduction, or allowing a longer wait, doesn't cost me passes
    or the schedule, apart from the rare misses that README.md describes.
12. Finishing starts as late and as thin as the search can make it, even if that loads one stage
    harder than the other. It takes more than its reduction if roughing can't get that thin while
    it's hot, or if that's what saves passes or brings the plate into its window. With as many passes,
    a later start wins unless its hardest pass is nearer a limit, as they're printed to the whole
    percent. An earlier, lighter start is allowed, even with a wait, but isn't required, so a late one
    may stay with a pass at 100% of a limit.

## Other rules
### The job
- A name that a job doesn't have is refused, and so is a number far outside any mill's range.
- An order that isn't a whole number of gauge steps is refused. The slab may have any thickness.
- The strength table must cover the slab's temperature.

### The schedule
- The window includes both its ends, and a pass may use all of a limit. Both are applied before
  rounding for print. A schedule whose load had to be shifted finishes close to the window's edge.
- Without `hold`, the line above the table says what the same number of passes would do with an
  even load.
- The air is at 25 °C. Between passes, the plate cools for the reversal time plus the time that its
  length takes at the mill's speed, and for any wait.

### The wait
- A wait is the timer's shortest setting that serves: with the printed thicknesses, one step less
  leaves the plate too hot. It never goes past `max_s`, so with steps of 30 s a `max_s` of 200 allows
  180 s, and one of 20 is read but allows no wait. The usual time between passes isn't rounded.
- If that setting leaves the plate too cold or too hard, the wait stays as late as `side` allows and
  the thicknesses are planned afresh, for that setting or else for the one before. If neither works,
  the plate waits earlier.
- `side` binds only a wait, so with no wait the stages of controlled rolling may meet on either side.

### Refusals
- A window or a `resume_max_c` that doesn't reach above the strength table's coldest row is refused,
  with exit code 1.
- A refusal names `max_s` if the longest wait leaves the plate too hot, and `min_reduction_percent` if
  the slab is too thin to give it. One for finishing too cold names `resume_max_c` if `finish_min_c`
  is above that.
