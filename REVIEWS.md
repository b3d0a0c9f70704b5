# Reviews

## 2027-01-09, at f542d97
One bug was found: a rare wrong refusal. No printed schedule broke a rule.

### What was tried
- **4,700 full-size jobs built around a known schedule,** with and without a hold, stages and a
  timer. None was refused or took more passes. Each printed table was rolled again in a separate
  model, and its forces, temperatures and limits agreed. One step less of each wait left the plate
  too hot.
- **163 jobs with one requirement loosened at a time,** comparing the answers. This found the bug.
- **About 1,100 jobs with settings at the ends of their ranges,** or jagged strength tables. None
  panicked. 38 were stopped after 20 s, and the seven of those nearest to a real mill were run again
  and refused within 40 s.
- **Odd input:** bad values of `step_s`, repeated names, nulls, a byte order mark, a file cut short,
  two jobs in one file, a folder, and the program piped into itself. Each was read rightly or refused.

### Bug: asking for less reduction turns a controlled schedule into a refusal
Take examples/plate.json, keep its `steel`, and replace the rest:

```
"slab": {"thickness_mm": 120, "width_mm": 2000, "length_mm": 2800, "temperature_c": 1200},
"plate": {"thickness_mm": 8, "side": "furnace", "finish_min_c": 895, "finish_max_c": 950},
"mill": {"roll_diameter_mm": 800, "max_force_kn": 60000, "max_torque_knm": 4400,
  "stiffness_kn_per_mm": 7000, "gauge_step_mm": 0.1, "reversal_s": 10},
"hold": {"max_s": 900, "side": "runout",
  "controlled": {"rough_min_c": 970, "resume_max_c": 950, "min_reduction_percent": 50}}
```

**The right answer** is a schedule. With `min_reduction_percent` 62, the program itself prints one:
89.3, 62.7, 44.4, 33.5, 27, 23.2, 21.3, 21.1, 13 and 8 mm, with no wait, finishing from pass 9 and
ending at 901.2 °C. It uses at most 93% of any limit, and 62.1% is at least 50%.

**The program** exits with 1: `no schedule found: the nearest, in 10 passes, finishes at 891.1 °C,
below the window of 895 to 950 °C`.

It's none of the misses that README.md lists: the window is 55 °C wide and far above the table's
coldest row, the gauge is fine, and there's no timer or shortage of `max_s`. With `finish_min_c` 900,
it refuses 50% and 55% but plans 60% and 62%, on a gauge of 0.1 or 0.5 mm.

### For the owner to decide
These are documented or look deliberate, but could hurt a user. Each starts from examples/plate.json.
- **"No wait is needed." when the timer can't be used.** Order 40 mm at 830 to 880 °C, with `max_s`
  20 and `step_s` 30. That line heads 21 passes, 14 of which take 0.1 mm just to kill time, and
  nothing says that `max_s` is below one step. Should such a job be refused, or the line say so?
- **No margin.** The same order with `max_s` 120 uses 100% of the torque on four passes and finishes
  at 880.0 °C. That's for the plate's middle, so its colder end may overload the mill. Only README.md
  warns of this.
- **A refusal can name `step_s` when the timer isn't the trouble.** Order 20 mm at 950 to 1000 °C,
  with `max_s` 900 and `step_s` 10, controlled at 1000 °C, 900 °C and 60%. It ends "after waiting
  230 s with a step_s of 10 s", but the finish is the same 877.5 °C with no timer. The trouble is that
  the window is 50 °C above `resume_max_c`, which isn't mentioned.
- **Such a refusal can be slow.** Take a 250 mm slab at 1200 °C to 60 mm at 880 to 920 °C, with
  `max_s` 120 and `step_s` 30, controlled at 900 °C, 870 °C and 50%. It takes about 50 s, or 74 s on
  a gauge of 0.01 mm.

## 2027-01-09, second review, at ccef52c
Three bugs were found, all in the search for controlled rolling. In each, the program itself prints a
better schedule when it's given a stricter job. The bug above is still open.

### What was tried
The first review drew schedules and built jobs around them. This one drew jobs in round numbers, with
the example's steel, and gave them to a separate search over 180 thicknesses and every allowed wait.
- **1,288 jobs that this search can plan within 97% of the limits.** Of 480 with a plain hold, none
  was refused, took more passes or waited earlier. Of 808 controlled ones, 2 were refused, 2 took more
  passes, and 16 started finishing earlier than it did, though its loads are less even.
- **287 jobs with and without a timer,** also compared with that search. Without `step_s`, every answer
  and refusal was the same to the byte as from the program before the timer, at 7e7c8c4.
- **The reasons for 61 refusals.** Where one named `max_s`, a schedule exists with a longer wait.
- **Heavy plate with a short `max_s`.** The slowest of 12 jobs was refused in 83 s, as README.md allows.
- **Odd input:** 6,001 strains, a gauge of 0.127 mm, one or two passes, `max_s` on either side of a step,
  links, a slow pipe, CRLF, UTF-16 and an empty file. Each was read rightly or refused.

Each job below is examples/plate.json, with the parts that are shown replaced or added.

### Bug 1: a job is refused for too short a wait, though a shorter one serves
```
"plate": {"thickness_mm": 25, "side": "runout", "finish_min_c": 850, "finish_max_c": 890},
"hold": {"max_s": 120, "side": "furnace",
  "controlled": {"rough_min_c": 900, "resume_max_c": 870, "min_reduction_percent": 30}}
```

**The right answer** is a schedule. With `max_s` 110 and `min_reduction_percent` 43, the program prints
17 passes that wait 110 s at 43.9 mm on the furnace side, and finish at 851.3 °C. They meet this job too.

**The program** exits with 1: `at 35.8 mm and 870.0 °C, the longest wait that max_s and side allow
leaves the plate above the resume_max_c of 870 °C`. It also refuses a `max_s` of 130 or 140, so this
isn't README.md's miss "when `max_s` has no second to spare". As in the first review's bug, asking for
more reduction gets a schedule, but here the plate waits, and the refusal blames the wait.

### Bug 2: 17 passes where 11 will do, and a refusal on a finer gauge
```
"slab": {"thickness_mm": 200, "width_mm": 2400, "length_mm": 2800, "temperature_c": 1150},
"plate": {"thickness_mm": 15, "side": "runout", "finish_min_c": 890, "finish_max_c": 950},
"mill": {"roll_diameter_mm": 800, "max_force_kn": 60000, "max_torque_knm": 6000,
  "stiffness_kn_per_mm": 7000, "gauge_step_mm": 0.5, "reversal_s": 10},
"hold": {"max_s": 120,
  "controlled": {"rough_min_c": 940, "resume_max_c": 910, "min_reduction_percent": 66}}
```

**The right answer** has at most 11 passes, since README.md says that the search takes the fewest that
it can. With `min_reduction_percent` 68, the program prints 166.5, 133, 99.5, 71.5, 53.5, 48, 47.5, 47,
35, 25 and 15 mm, waiting 120 s after pass 8. That finishes at the window's very edge, but the separate
search has 13 passes that finish at 893.6 °C within 94% of the limits.

**The program** prints 17 passes, with no warning. README.md allows for a rare miss on a coarse gauge,
but with `gauge_step_mm` 0.1, which has all the same thicknesses, the job is refused as in bug 1.

### Bug 3: finishing starts early and thick, which puts roughing at the mill's limit
```
"plate": {"thickness_mm": 15, "side": "runout", "finish_min_c": 860, "finish_max_c": 940},
"hold": {"max_s": 900, "step_s": 5, "side": "furnace",
  "controlled": {"rough_min_c": 1090, "resume_max_c": 940, "min_reduction_percent": 30}}
```

**The right answer** starts finishing with pass 9, as the ticket settles that it "starts as late and as
thin as it can". With a weaker mill, of `max_torque_knm` 4000, the program prints just that: 9 passes that
wait 45 s after pass 8, at 21.5 mm, take 30.2% in finishing and use at most 94% of any limit.

**The program** prints 9 passes that wait 80 s after pass 6, at 28.5 mm, and take 47.4% in finishing. All
six roughing passes use 100% of a limit. The table keeps the rules, but neither of NOTES.md's reasons
for taking more than the reduction applies. It happens with no timer too, if `max_force_kn` is 40000.

### For the owner to decide
- **May a plate wait when other thicknesses would need no wait?** Take a slab of 220 × 2000 × 2000 mm at
  1200 °C to 8 mm on the furnace side, at 970 to 1000 °C. The mill has 1200 mm rolls, 60000 kN, 3000 kNm,
  a 1 mm gauge and a `reversal_s` of 4. The hold is 120 s on the furnace side in steps of 15 s,
  controlled at 1080 °C, 1050 °C and 30%. It waits 15 s and takes 61.9% in finishing. With
  `finish_min_c` 980, it takes the same 12 passes with no wait and 33.3%, at up to 89% of the limits.
  The ticket says "A plate that needs no wait gets none", so this may be bug 3 again.
