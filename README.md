# passes

Plans the passes that take a hot steel slab down to plate on a reversing mill. It solves each pass's
roll pressure together with roll flattening, mill stretch and cooling, and searches for a short
schedule that ends at the ordered thickness, on the requested side and inside the temperature window.
The plate may wait once to cool, and may be rolled in two stages for a fine grain.

## Running it
Build it with `stet build`, and give it a job, or `-` to read one from standard input.

```
$ tmp/main examples/plate.json
220 mm to 12 mm in 9 passes, ending on the runout side.
Finishes at 1020.4 °C, inside the window of 880 to 1050 °C.
The passes aim for an even load.

Pass  To       Thickness     Gap  Force  Torque  Peak  Flat R      In     Out  Limit   Used
                      mm      mm     kN     kNm   MPa      mm      °C      °C             %
   1  runout       190.1  185.30  33629  3761.1   134     505  1150.0  1150.8  torque    85
   2  furnace      159.6  154.82  33473  3764.9   135     505  1147.5  1148.6  torque    86
   3  runout       128.3  123.57  33116  3772.7   134     505  1144.5  1146.2  torque    86
   4  furnace       97.4   92.63  33369  3769.1   139     505  1141.0  1143.4  torque    86
   5  runout        68.9   63.90  35010  3770.1   159     506  1136.1  1139.3  torque    86
   6  furnace       44.9   39.76  35962  3539.0   191     507  1128.1  1132.1  force     86
   7  runout        28.8   23.96  33865  2709.0   234     510  1112.3  1115.8  strain    85
   8  furnace       18.5   13.74  33331  2110.6   304     516  1079.4  1082.5  strain    85
   9  runout        12.0    6.90  35705  1769.0   425     527  1017.0  1020.4  force     85
```

Gap is what to set on the empty mill, which stretches to Thickness under the force. Peak is the
highest roll pressure, and Flat R the flattened roll's radius. Limit is the one that the pass comes
closest to, and Used says how close:

| Limit | What it is |
|-|-|
| force, torque | The mill's ratings |
| bite | The steel meets the rolls at no more than the angle of friction |
| stretch | The gap can't be set below zero |
| strain | A pass can't go beyond the strength table's largest strain |

It exits with 0 for a schedule, and 2 for a job that can't be read. If it finds no schedule, it exits
with 1 and says how near it came, or what stopped it.

## The job
Start from [examples/plate.json](examples/plate.json), whose steel and mill are made up. Each name
ends in its unit, and thicknesses may have three decimal places.

| Part | Needed | Optional, with its default |
|-|-|-|
| `slab`, as it enters the first pass from the furnace side | `thickness_mm`, `width_mm`, `length_mm`, `temperature_c` | |
| `plate`, as it leaves the last pass | `thickness_mm`, `side` (`furnace` or `runout`), `finish_min_c`, `finish_max_c` | |
| `mill` | `roll_diameter_mm`, `max_force_kn`, `max_torque_knm` (both rolls together), `stiffness_kn_per_mm`, `gauge_step_mm` | `friction` 0.3, `speed_m_per_s` 2.5, `reversal_s` 6, `roll_modulus_gpa` 200, `roll_temperature_c` 60, `roll_heat_transfer_kw_per_m2_k` 15 |
| `steel` | `strength`: rising `strains`, and `rows` of rising `temperature_c`, each with an `mpa` for every strain | `density_kg_per_m3` 7600, `specific_heat_j_per_kg_k` 650, `emissivity` 0.8 |
| `hold`, which may be left out | `max_s` (whole seconds, 1 to 3600) | `step_s` 1 (whole seconds, 1 to 60), `side` (either), `controlled` (none) |
| `controlled`, inside `hold` | `rough_min_c`, `resume_max_c`, `min_reduction_percent` (a whole number, 1 to 99) | |

Strength is the flow stress in simple compression against true strain, at your mill's strain rates.
Gauge steps count from zero.

**Leave room in the limits and the window.** They're applied to the plate's middle, with no margin.
- **For the colder end.** It comes to the example's last pass about 40 °C colder than the middle,
  and would take about 10% more force.
- **For strain that builds up in finishing.** Each pass is taken to start from zero strain. Steel
  that's too cold to recrystallize between passes is harder than that.

### Waiting
With a `hold`, the plate may wait once between two passes, for up to `max_s`, and only on `side` if
that's given. The wait is added to the usual time between them. It goes as late as it can, and is the
shortest that serves. The load is shifted, or passes are added, only if waiting isn't enough.

If your hold timer is set in steps, give `step_s`. The wait goes up to a whole number of them, so
with steps of 10 s, 187 s becomes 190 s. It never goes past `max_s`, and the usual time between passes
isn't rounded. All that's printed is for the wait as it's set, in controlled rolling too.

One step can take thin plate right across its window. The thicknesses are then planned afresh, and if
that isn't enough, the plate waits earlier, while it's thicker. So a coarse timer can cost an even
load, some passes or the schedule. If a `step_s` of 1 would get the job a schedule, the refusal names
`step_s`. Otherwise, one for finishing too cold doesn't.

### Controlled rolling
With `controlled`, every roughing pass enters at or above `rough_min_c`, and every finishing pass at
or below `resume_max_c`. Finishing takes at least `min_reduction_percent` off the thickness at which
it starts. The plate can wait only between the stages, and each aims for an even load of its own,
though some passes may be very light to let the plate cool. With as many passes, a later start to
finishing wins unless its hardest pass is nearer a limit, going by the Used column.
`rough_min_c` must be above `resume_max_c`, and no higher than the slab's temperature.

This is the example, ordered at 20 mm and 800 to 860 °C:

```
"hold": {
  "max_s": 900,
  "controlled": {"rough_min_c": 1000, "resume_max_c": 900, "min_reduction_percent": 60}
}
```
```
220 mm to 20 mm in 9 passes, ending on the runout side.
Finishes at 859.9 °C, inside the window of 800 to 860 °C.
Waits 209 s after pass 5, at 50 mm on the runout side.
Finishing starts with pass 6, and takes 60.0% off the thickness.
Takes 294 s from the first pass to the last.
```

A refusal names `max_s` if the longest wait leaves the plate too hot, and `min_reduction_percent` if
the slab is too thin to give it. One for finishing too cold names `resume_max_c` if `finish_min_c` is
above it.

## The model
- **Pressure:** von Karman's equation along the arc, with sliding or sticking friction, hardening
  through the bite, and Tselikov's correction for thick slabs.
- **Rolls and mill:** Hitchcock's flattening, and stretch in proportion to force.
- **Heat:** one mean temperature, for the middle of the plate's length. It loses heat by radiation,
  convection and contact with the rolls, and gains it from the work of rolling.
- **Left out:** spread, turning the slab, crown, descaling sprays and the heat of phase changes. The
  model hasn't been compared with a real mill, so check it against one of your logged schedules.

The search takes the fewest passes that it can, and spreads the load evenly. If that misses the
window, it moves load toward the first or last passes, and adds passes if the plate is still too hot.
If it's still too cold, and the slab is within 1,000 gauge steps of the order, it works out the
warmest way to each step. If it has jumped over the window, with up to 30 passes, it sweeps the ways
down a ladder of 100 thicknesses before it gives up.

With a hold, it finds the wait and the thicknesses together. Without `controlled`, it also plans the
job as if it had no hold, and takes that if it has fewer passes. In controlled rolling, it starts
finishing as late and as thin as it can. With a timer's steps, it finds the wait to the second, and
then plans the thicknesses for the setting above that, or else the one below.

Controlled rolling is then surveyed for a schedule with fewer passes, or for any if there's none
yet, and for a later start. The survey follows the ways down a grid of thicknesses and waits, with
up to 60 passes, and refines each that comes near on ever finer grids. If the slab is within 48
gauge steps of the order, the first grid has every step.

An ordinary job takes under a second, and a sweep takes up to about five. A job of a hundred passes
or more takes several seconds to plan, and a few times as long to refuse.

With a hold, an ordinary job takes about a second, and one that only the survey can plan up to about
10 s. A refusal usually takes under 30 s. Without `controlled`, it's never quicker than the same job
with no hold. One that still takes a hundred passes can take half a minute to plan, and over a
minute to refuse. A `step_s` above 1 can make a job take a few times as long, and a refused one is
then planned again with a `step_s` of 1, which can take it past a minute.

## What's proved, and what's tested
### Proved
The command prints a table only for a schedule that keeps these rules, and prints none when it exits
with 1 or 2.
- It starts from the slab, gets thinner on every pass, and ends at exactly the ordered thickness.
- Every pass ends on a whole gauge step.
- The plate ends on the requested side, and finishes inside the window.
- The first pass enters at the slab's temperature. Each later one enters at what the cooling formula
  gives for the usual time and any wait.
- The plate waits at most once, between two passes, on a side that `hold` allows. The wait is a whole
  number of `step_s`, and no longer than `max_s`.
- No pass goes over the mill's force or torque, or takes so much that the rolls would skid.
- Each gap is the pass's thickness less the mill's stretch under its force, and is never below zero.
- Each flattened radius is Hitchcock's for the pass's force, to a part in 100,000, if that force is
  positive.
- No pass goes beyond the strength table's largest strain, or enters or leaves colder than its coldest
  row. Steel may be hotter than the table, or strained less, and then has the strength at its edge.
- In controlled rolling, each stage has at least one pass, and the plate waits only between them.
  Roughing passes enter at or above `rough_min_c`, and finishing passes at or below `resume_max_c`.
  Finishing takes at least `min_reduction_percent`.

It's also proved that adding a hold without `controlled` never costs a pass, or turns a schedule
into a refusal, and that a refusal names `step_s` if that's above 1 and the same job with a `step_s`
of 1 gets a schedule. Both hold so long as the search runs to its end. That the command prints those
words is only tested.

The limits, the strength table's edges, the flattening, the window, the wait and the stages are
checked on every run. What's proved is that a schedule that fails a check is never printed.

**Where the proofs stop.** The rules are about the model's own numbers. That the force, the torque
and the temperature on leaving each pass are right is only tested. So are reading the job, and
rounding and laying out the answer. Nor is it proved that a schedule is found when there is one, so a
refusal doesn't show that the job is impossible.

The rules are in [src/rules.stet](src/rules.stet), with formulas of their own.

### Only tested
- **The calculations.** Pressure is compared with Sims's and Stone's solutions. Whole passes are
  compared with a [plain model](src/plain.tests) that shares no code with the program, on jobs in
  which every setting of the mill and the steel is drawn from a plate mill's range, with flow
  curves that start gently or from zero. Force, torque, peak pressure, stretch and flattening agree
  within 0.5%, the exit temperature within 0.05 °C, and the cooling between passes within 0.2 °C.
  The two have the same physics, so this doesn't show that a real mill agrees.
- **Reading the job, and the printed table.** For drawn jobs, and for a pass at each limit, the
  [printed text](src/printed.tests) is checked against every rule and against the plain model.
- **The search.** On a sample of small jobs with a 5 °C window, it matches trying every sequence. On
  about 160 full-size orders that [other searches](src/rivals.tests) have shown to be possible, it
  finds a schedule with no more passes than theirs. A generated job isn't refused if steady
  reductions would finish well inside its window, and the reason for a refusal is checked. On small
  jobs of thin plate near the limits, it plans every 10 °C window that some sequence finishes well
  inside, and the line above the table is checked against even passes.
- **The wait.** That it's the shortest and the latest, that the load is even, the lines above the
  table and the rest of a refusal's reason are only tested. On 300 small jobs with a hold, the search
  matches [trying everything](src/exhaustive.tests). On 40 full-size ones, it needs no more passes
  than a drawn schedule that waits, and one second less of its wait breaks a rule.
- **The timer.** That one step less leaves the plate too hot is only tested. On 300 small jobs with
  steps, the search takes as few passes as trying everything, and without `controlled` it waits as
  late. On 20 [full-size ones](src/timer.tests), it needs no more passes than a drawn schedule. That
  leaving `step_s` out is the same as giving 1 is tested too. On 100 small jobs, each refusal's
  [words](src/report.tests) are checked against the same job with a `step_s` of 1.
- **Controlled rolling's passes and start.** On 120 small jobs and 18 full-size ones, which a [drawn
  schedule](src/controlled.tests) suits with only a degree or two to spare, the search needs no more
  passes than that. With as many, it starts finishing no earlier, unless its hardest pass is
  lighter. The jobs may ask for less reduction than the drawn schedule gives, and allow a longer
  wait.

### What the search can miss
- Rarely, a window of about 5 °C or less for thin plate, near the coldest that it can be rolled. The
  job is then refused, though a schedule exists.
- The fewest passes, when the window only reaches a few degrees past the coldest finish that they
  allow, or rarely on a coarse gauge. It then takes more passes than it needs, usually two.

In controlled rolling, it can miss these. The job then starts finishing earlier, takes more passes or
is refused, and asking for more reduction or a shorter wait may happen to find what was missed.
- Rarely, a schedule that only just works, with about a degree or 1% of a limit to spare. That's
  likelier if several things are that tight at once, if a step of the timer cools the plate by more
  than there is to spare, or on a coarse gauge with more than 20 steps from the slab to the order.
- A schedule of more than 60 passes, unless an even or a shifted load finds it.
- One that needs the steel to be hotter than the slab in roughing, or to get softer as it cools. The
  survey rules out passes that are too heavy at the slab's temperature, or in finishing at
  `resume_max_c`.
