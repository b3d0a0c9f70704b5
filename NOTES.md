# Notes

## Open questions about the spec
- **What is a whole gauge step measured from?** We count from zero: every pass ends on a multiple of
  the step, and an order that isn't one is refused. The slab may have any thickness.
- **May the plate wait between passes to cool?** The spec names no holds, so there are none. A plate
  that would finish too hot gets its reduction earlier, or more passes, which may be very light. On
  the sample mill, 300 to 150 mm takes over 140 passes to finish at 780 °C, where a hold would do.
- **Should the limits and the window hold for the plate's ends?** We check only its middle, and
  leave no margin. The end that waits longest comes to the example's last pass about 40 °C colder,
  and would take about 10% more force. For now, give limits and a window that allow for that.
- **Does strain carry over from one pass to the next?** We assume that the steel recrystallizes
  fully, so each pass starts from zero strain. Where it doesn't, as in controlled rolling, the
  strength table has to allow for that.
- **Does "short" mean the shortest?** We look for the fewest passes, but don't try every sequence. So
  a refusal says that no schedule was found, and not that none exists. README.md lists what the
  search is known to miss.

## Rules that must always hold
1. The plate gets thinner on every pass, and ends at exactly the thickness that I ordered.
2. Every pass ends on a whole gauge step.
3. The plate ends up on the side of the mill that I asked for.
4. I'm never given a schedule that finishes outside my temperature window.
5. No pass asks the mill for more force or torque than it has, for a bite that the rolls can't take,
   or for a gap below zero.
6. A pass's force, flattening, stretch and temperatures agree with each other, so the printed gap
   gives the printed thickness.
7. The steel is never rolled colder, or strained further, than my strength table goes.

## Other rules
- The strength table must cover the slab's temperature. Steel that rolling heats above the hottest
  row has that row's strength, and strains below the first column have that column's.
- A window that doesn't reach above the strength table's coldest row is refused, with exit code 1.
- The line above the table says what the same number of passes would do with an even load.
- The window includes both its ends, and a pass may use all of a limit. There's no safety margin, so
  a schedule that had to be tilted finishes close to the window's edge.
- Limits and the window are applied before rounding for print.
- The air is at 25 °C. Between passes, the plate cools for the reversal time plus the time that its
  length takes at the mill's speed.
- A name that a job doesn't have is refused, and so is a number far outside any mill's range.
