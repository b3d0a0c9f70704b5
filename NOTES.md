# Notes

## Open questions about the spec
- **In controlled rolling, where should finishing start, if the passes leave a choice?** We take "as
  late as `side` allows" to hold here too. Roughing gets as many of the passes as it can, and goes
  as thin as the reduction allows. So one stage may be loaded much harder than the other.
- **Does `side` bind the change of stage if there's no wait?** We say no. Thin plate that cools
  enough in the usual time between passes may start finishing from either side.

## Rules that must always hold
1. The plate gets thinner on every pass, and ends at exactly the thickness that I ordered.
2. Every pass ends on a whole gauge step, counted from zero.
3. The plate ends up on the side of the mill that I asked for.
4. I'm never given a schedule that finishes outside my temperature window.
5. No pass asks the mill for more force or torque than it has, for a bite that the rolls can't take,
   or for a gap below zero.
6. A pass's force, flattening, stretch and temperatures agree with each other, so the printed gap
   gives the printed thickness.
7. The steel is never rolled colder, or strained further, than my strength table goes.
8. In controlled rolling, no pass enters between my two temperatures, and I always get at least my
   reduction at or below `resume_max_c`.
9. The plate waits only where and for as long as I allow. The printed wait gives the printed
   temperatures, and every earlier rule holds with it.
10. Without `controlled`, allowing a hold never costs a pass, or turns a schedule into a refusal.

## Other rules
- The strength table must cover the slab's temperature. Steel that rolling heats above the hottest
  row has that row's strength, and strains below the first column have that column's.
- A window that doesn't reach above the strength table's coldest row is refused, with exit code 1.
- An order that isn't a whole number of gauge steps is refused. The slab may have any thickness.
- Without `hold`, the line above the table says what the same number of passes would do with an
  even load.
- The window includes both its ends, and a pass may use all of a limit. There's no safety margin, so
  a schedule that had to be tilted finishes close to the window's edge.
- Limits and the window are applied before rounding for print.
- The air is at 25 °C. Between passes, the plate cools for the reversal time plus the time that its
  length takes at the mill's speed, and for any wait.
- The wait is the shortest that serves: with the printed thicknesses, one second less breaks a rule.
  So a plate that waits finishes just under `finish_max_c`, or has a pass enter just under
  `resume_max_c`.
- In controlled rolling, finishing takes more than its reduction if roughing can't get that thin
  while it's hot, or if the plate would otherwise finish too cold.
- Controlled rolling with a `resume_max_c` that isn't above the strength table's coldest row is
  refused, with exit code 1.
- A name that a job doesn't have is refused, and so is a number far outside any mill's range.
