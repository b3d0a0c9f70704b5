# Notes

## Open questions about the spec
- **Must finishing start earlier whenever that makes the hardest pass lighter?** We take "may start
  earlier" to allow that, and not to ask for it. So a late start that the search has found stays, even
  with a pass at 100% of a limit, and we don't look for a lighter, earlier one.

## Rules that must always hold
1. The plate gets thinner on every pass, and ends at exactly the thickness that I ordered.
2. Every pass ends on a whole gauge step, counted from zero.
3. The plate ends up on the side of the mill that I asked for.
4. I'm never given a schedule that finishes outside my temperature window.
5. No pass asks the mill for more force or torque than it has, for a bite that the rolls can't take,
   or for a gap below zero.
6. A pass's force, flattening, stretch and temperatures agree with each other, so the printed gap
   gives the printed thickness.
7. The steel is never rolled colder, or strained further, than my strength table goes.
8. In controlled rolling, no pass enters between my two temperatures, and I always get at least my
   reduction at or below `resume_max_c`.
9. The plate waits only where and for as long as I allow. The printed wait gives the printed
   temperatures, and every earlier rule holds with it.
10. Without `controlled`, allowing a hold never costs a pass, or turns a schedule into a refusal.
11. I can set every printed wait on my timer: it's a whole number of `step_s`.
12. Leaving `step_s` out is the same as giving 1.
13. In controlled rolling, asking for less reduction, or allowing a longer wait, doesn't cost me passes
    or the schedule, apart from the rare misses that README.md describes.
14. With as many passes, a later start to finishing wins unless its hardest pass is nearer a limit.
15. If only my timer's steps keep me from a schedule, the refusal names `step_s`.
16. A change to controlled rolling leaves the schedule of a job without `controlled` as it is.

## Other rules
- The strength table must cover the slab's temperature. Steel that rolling heats above the hottest
  row has that row's strength, and strains below the first column have that column's.
- A window that doesn't reach above the strength table's coldest row is refused, with exit code 1.
- An order that isn't a whole number of gauge steps is refused. The slab may have any thickness.
- Without `hold`, the line above the table says what the same number of passes would do with an
  even load.
- The window includes both its ends, and a pass may use all of a limit. There's no safety margin, so
  a schedule that had to be tilted finishes close to the window's edge.
- Limits and the window are applied before rounding for print.
- The air is at 25 °C. Between passes, the plate cools for the reversal time plus the time that its
  length takes at the mill's speed, and for any wait.
- The wait is the shortest that serves: with the printed thicknesses, one step less leaves the plate
  too hot. So a plate that waits finishes within a step's cooling of `finish_max_c`, or has a pass
  enter as near to `resume_max_c`.
- If the wait, rounded up to the timer's steps, leaves the plate too cold or too hard, it stays as late
  as `side` allows and the thicknesses are planned afresh, for that wait or else for one step less.
  If neither works, the plate waits earlier.
- A wait never rounds past `max_s`, so with steps of 30 s a `max_s` of 200 allows 180 s. If it's less
  than one step, the job is read but the plate can't wait.
- In controlled rolling, finishing starts as late and as thin as it can, even if that loads one stage
  harder than the other. It may start earlier, or the plate wait, to keep the load even.
- Two starts' hardest passes are compared as they're printed, to the whole percent, and a tie goes to
  the later start.
- `side` binds only a wait, so with no wait the stages may meet on either side.
- In controlled rolling, finishing takes more than its reduction if roughing can't get that thin
  while it's hot, or if that's what saves passes or brings the plate into its window.
- Passes of a single gauge step may be used in either stage, to let the plate cool.
- Controlled rolling with a `resume_max_c` that isn't above the strength table's coldest row is
  refused, with exit code 1.
- A name that a job doesn't have is refused, and so is a number far outside any mill's range.
