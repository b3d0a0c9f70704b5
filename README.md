# passes

This command plans the passes that take a hot steel slab down to plate on a reversing mill. You give it
the slab, the order, the mill and the steel's strength. It looks for a short schedule that ends at the
ordered thickness, on the requested side and inside the temperature window, and prints the gap to set
for each pass. The plate may wait once to cool, and may be rolled in two stages for a fine grain.

## Running it
Build it with `stet build`, and give it a job's file, or `-` to read one from standard input.

```
$ tmp/main examples/plate.json
220 mm to 12 mm in 9 passes, ending on the runout side.
Finishes at 1020.4 °C, inside the window of 880 to 1050 °C.
The passes aim for an even load.

Pass  To       Thickness     Gap  Force  Torque  Peak  Flat R      In     Out  Limit   Used
                      mm      mm     kN     kNm   MPa      mm      °C      °C             %
   1  runout       190.1  185.30  33629  3761.1   134     505  1150.0  1150.8  torque    85
   2  furnace      159.6  154.82  33473  3764.9   135     505  1147.5  1148.6  torque    86
   3  runout       128.3  123.57  33116  3772.7   134     505  1144.5  1146.2  torque    86
   4  furnace       97.4   92.63  33369  3769.1   139     505  1141.0  1143.4  torque    86
   5  runout        68.9   63.90  35010  3770.1   159     506  1136.1  1139.3  torque    86
   6  furnace       44.9   39.76  35962  3539.0   191     507  1128.1  1132.1  force     86
   7  runout        28.8   23.96  33865  2709.0   234     510  1112.3  1115.8  strain    85
   8  furnace       18.5   13.74  33331  2110.6   304     516  1079.4  1082.5  strain    85
   9  runout        12.0    6.90  35705  1769.0   425     527  1017.0  1020.4  force     85
```

Gap is what to set on the empty mill, which stretches to Thickness under the force. Peak is the
highest roll pressure, and Flat R is the flattened roll's radius. Limit is the one that the pass comes
closest to, and Used says how close. There are five limits:
- `force` and `torque` are the mill's ratings.
- `bite` means that the steel must meet the rolls at no more than the angle of friction.
- `stretch` means that the gap can't be set below zero.
- `strain` means that a pass can't go beyond the strength table's largest strain.

| Exit code | Meaning |
|-|-|
| 0 | A schedule was printed. |
| 1 | No schedule was found. The message says how near it came, or what stopped it. |
| 2 | The job can't be read. |
| 101 | The output can't be written. |

## Writing a job
Start from [examples/plate.json](examples/plate.json), whose steel and mill are made up. Each name
ends in its unit, and thicknesses may have three decimal places.

| Part | Needed | Optional, with its default |
|-|-|-|
| `slab`, as it enters the first pass from the furnace side | `thickness_mm`, `width_mm`, `length_mm`, `temperature_c` | |
| `plate`, as it leaves the last pass | `thickness_mm`, `side` (`furnace` or `runout`), `finish_min_c`, `finish_max_c` | |
| `mill` | `roll_diameter_mm`, `max_force_kn`, `max_torque_knm` (both rolls together), `stiffness_kn_per_mm`, `gauge_step_mm` | `friction` 0.3, `speed_m_per_s` 2.5, `reversal_s` 6, `roll_modulus_gpa` 200, `roll_temperature_c` 60, `roll_heat_transfer_kw_per_m2_k` 15 |
| `steel` | `strength`: rising `strains`, and `rows` of rising `temperature_c`, each with an `mpa` for every strain | `density_kg_per_m3` 7600, `specific_heat_j_per_kg_k` 650, `emissivity` 0.8 |
| `hold`, which may be left out | `max_s` (whole seconds, 1 to 3600) | `step_s` 1 (whole seconds, 1 to 60), `side` (either), `controlled` (none) |
| `controlled`, inside `hold` | `rough_min_c`, `resume_max_c`, `min_reduction_percent` (a whole number, 1 to 99) | |

Strength is the flow stress in simple compression against true strain, at your mill's strain rates.
Steel that's hotter than the table, or strained less, has the strength at the table's edge.

**Leave room in the limits and the window.** They're applied to the plate's middle, with no margin.
- The plate's colder end comes to the example's last pass about 40 °C colder than the middle, and
  would take about 10% more force.
- Each pass is taken to start from zero strain. In finishing, steel that's too cold to recrystallize
  between passes is harder than that.

### Letting the plate wait
With a `hold`, the plate may wait once between two passes, for up to `max_s`, and only on `side` if
that's given. The wait is added to the usual time between them. It goes as late as it can, and is the
shortest that serves. The load is shifted, or passes are added, only if waiting isn't enough.

If your timer is set in steps, give `step_s`, and the wait will be a whole number of them. One step can
take thin plate right across its window, so a coarse timer can cost an even load, some passes or the
schedule. [This job](examples/hold.json) has steps of 30 s.

```
$ tmp/main examples/hold.json | head -n 4
220 mm to 40 mm in 7 passes, ending on the runout side.
Finishes at 860.7 °C, inside the window of 830 to 880 °C.
Waits 240 s after pass 6, at 47.9 mm on the furnace side.
Takes 292 s from the first pass to the last.
```

### Controlled rolling
With `controlled`, every roughing pass enters at or above `rough_min_c`, and every finishing pass at
or below `resume_max_c`. The first must be above the second, and no higher than the slab's
temperature. Finishing takes at least `min_reduction_percent` off the thickness at which it starts.
The plate can wait only between the stages. Each stage aims for an even load of its own, though some
passes may be very light to let the plate cool. [This job](examples/controlled.json) roughs at 1000 °C
or more, and takes 60% off at 900 °C or less.

```
$ tmp/main examples/controlled.json | head -n 5
220 mm to 20 mm in 9 passes, ending on the runout side.
Finishes at 859.9 °C, inside the window of 800 to 860 °C.
Waits 209 s after pass 5, at 50 mm on the runout side.
Finishing starts with pass 6, and takes 60.0% off the thickness.
Takes 294 s from the first pass to the last.
```

## The model
The pressure comes from von Karman's equation along the arc, with sliding or sticking friction,
hardening through the bite, and Tselikov's correction for thick slabs. The rolls flatten as Hitchcock
has it, and the mill stretches in proportion to the force. The plate has one mean temperature. It loses
heat by radiation, convection and contact with the rolls, and gains it from the work of rolling.

The model leaves out spread, turning the slab, crown, descaling sprays and the heat of phase changes.
It hasn't been compared with a real mill, so check it against one of your logged schedules.

## The search
The search tries the fewest passes first, and spreads the load evenly. If that misses the window, it
uses any wait that's allowed, then moves load toward the first or last passes, and then adds passes.
It also tries uneven loads on a grid of thicknesses: before it refuses a job, and in controlled rolling
to save passes or start finishing later. To read the code, start at [src/search.stet](src/search.stet).

An ordinary job takes about a second or less, and a hard one up to about ten. A refusal usually takes
under 30 s. Heavy plate that needs a hundred passes, or is refused with a `step_s` above 1, can take
more than a minute.

It doesn't try everything, so **a refusal doesn't show that a job is impossible.** It may refuse a job,
take extra passes or start finishing early in these cases:
- Rarely, when a schedule only just works, with a few degrees or 1% of a limit to spare. That's
  likelier on thin plate, a coarse gauge or a coarse timer. In controlled rolling, asking for more
  reduction or a shorter wait may then happen to find it.
- In controlled rolling, when the schedule needs an uneven load over more than 60 passes, steel that's
  hotter in roughing than the slab was, or steel that gets softer as it cools.

## What's proved
The command prints a table only for a schedule that keeps these rules, and prints none when it exits
with 1 or 2. The rules are in [src/rules.stet](src/rules.stet), with formulas of their own.
- The schedule starts from the slab, gets thinner on every pass, and ends at exactly the ordered
  thickness. Every pass ends on a whole gauge step.
- The plate ends on the requested side, and finishes inside the window.
- The first pass enters at the slab's temperature. Each later one enters at what the cooling formula
  gives for the usual time and any wait.
- The plate waits at most once, between two passes, on a side that `hold` allows. The wait is a whole
  number of `step_s`, and no longer than `max_s`.
- No pass goes over the mill's force or torque, or takes so much that the rolls would skid.
- Each gap is the pass's thickness less the mill's stretch under its force, and is never below zero.
- Each flattened radius is Hitchcock's for the pass's force, to a part in 100,000, if that force is
  positive.
- No pass goes beyond the strength table's largest strain, or enters or leaves colder than its coldest
  row.
- In controlled rolling, each stage has at least one pass, and the plate waits only between them.
  Roughing passes enter at or above `rough_min_c`, and finishing passes at or below `resume_max_c`.
  Finishing takes at least `min_reduction_percent`.

The limits, the strength table's edges, the flattening, the window, the wait and the stages are
checked on every run. What's proved is that a schedule that fails a check is never printed.

Two more things are proved, so long as the search runs to its end. Adding a hold without `controlled`
never costs a pass, or turns a schedule into a refusal. And a refusal's text names `step_s` if that's
above 1 and the same job with a `step_s` of 1 gets a schedule.

## What's only tested
- **The force, the torque and the temperature on leaving each pass.** The proofs take these numbers as
  the model gives them. The tests compare pressure with Sims's and Stone's solutions, and whole passes
  with a [plain model](src/plain.tests) that shares no code with the program. The loads agree within
  0.5%, and the temperatures within 0.2 °C. The two have the same physics, so this doesn't show that a
  real mill agrees.
- **Reading the job, and printing the answer.** The [printed text](src/printed.tests) is checked
  against every rule and against the plain model. That the command prints a refusal, and that its
  [reason](src/refusals.tests) is true, are tested too.
- **Finding a good schedule.** The tests check that the passes are few, that the load is even, that the
  wait is the shortest and the latest, and that finishing starts late. They compare the search with
  [trying everything](src/exhaustive.tests) on small jobs, and with [other searches](src/rivals.tests)
  on full-size ones.
