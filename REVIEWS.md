# Reviews

## 2027-01-09, at f542d97
One bug was found: a rare wrong refusal. No printed schedule broke a rule.

### What was tried
- **4,700 full-size jobs built around a known schedule,** with and without a hold, stages and a
  timer. None was refused or took more passes. Each printed table was rolled again in a separate
  model, and its forces, temperatures and limits agreed. One step less of each wait left the plate
  too hot.
- **163 jobs with one requirement loosened at a time,** comparing the answers. This found the bug.
- **About 1,100 jobs with settings at the ends of their ranges,** or jagged strength tables. None
  panicked. 38 were stopped after 20 s, and the seven of those nearest to a real mill were run again
  and refused within 40 s.
- **Odd input:** bad values of `step_s`, repeated names, nulls, a byte order mark, a file cut short,
  two jobs in one file, a folder, and the program piped into itself. Each was read rightly or refused.

### Bug: asking for less reduction turns a controlled schedule into a refusal
Take examples/plate.json, keep its `steel`, and replace the rest:

```
"slab": {"thickness_mm": 120, "width_mm": 2000, "length_mm": 2800, "temperature_c": 1200},
"plate": {"thickness_mm": 8, "side": "furnace", "finish_min_c": 895, "finish_max_c": 950},
"mill": {"roll_diameter_mm": 800, "max_force_kn": 60000, "max_torque_knm": 4400,
  "stiffness_kn_per_mm": 7000, "gauge_step_mm": 0.1, "reversal_s": 10},
"hold": {"max_s": 900, "side": "runout",
  "controlled": {"rough_min_c": 970, "resume_max_c": 950, "min_reduction_percent": 50}}
```

**The right answer** is a schedule. With `min_reduction_percent` 62, the program itself prints one:
89.3, 62.7, 44.4, 33.5, 27, 23.2, 21.3, 21.1, 13 and 8 mm, with no wait, finishing from pass 9 and
ending at 901.2 °C. It uses at most 93% of any limit, and 62.1% is at least 50%.

**The program** exits with 1: `no schedule found: the nearest, in 10 passes, finishes at 891.1 °C,
below the window of 895 to 950 °C`.

It's none of the misses that README.md lists: the window is 55 °C wide and far above the table's
coldest row, the gauge is fine, and there's no timer or shortage of `max_s`. With `finish_min_c` 900,
it refuses 50% and 55% but plans 60% and 62%, on a gauge of 0.1 or 0.5 mm.

### For the owner to decide
These are documented or look deliberate, but could hurt a user. Each starts from examples/plate.json.
- **"No wait is needed." when the timer can't be used.** Order 40 mm at 830 to 880 °C, with `max_s`
  20 and `step_s` 30. That line heads 21 passes, 14 of which take 0.1 mm just to kill time, and
  nothing says that `max_s` is below one step. Should such a job be refused, or the line say so?
- **No margin.** The same order with `max_s` 120 uses 100% of the torque on four passes and finishes
  at 880.0 °C. That's for the plate's middle, so its colder end may overload the mill. Only README.md
  warns of this.
- **A refusal can name `step_s` when the timer isn't the trouble.** Order 20 mm at 950 to 1000 °C,
  with `max_s` 900 and `step_s` 10, controlled at 1000 °C, 900 °C and 60%. It ends "after waiting
  230 s with a step_s of 10 s", but the finish is the same 877.5 °C with no timer. The trouble is that
  the window is 50 °C above `resume_max_c`, which isn't mentioned.
- **Such a refusal can be slow.** Take a 250 mm slab at 1200 °C to 60 mm at 880 to 920 °C, with
  `max_s` 120 and `step_s` 30, controlled at 900 °C, 870 °C and 50%. It takes about 50 s, or 74 s on
  a gauge of 0.01 mm.
