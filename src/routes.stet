// Follows the ways to roll a plate in two stages down a grid of thicknesses, one pass at a time.
//
// Routes that bring the steel to the same thickness at about the same temperature have about the
// same future, so only the best of them goes on. A route may break the limits and the temperatures
// a little, since one that nearly suits a coarse grid shows where to look on a finer one.

import ./estimates { Effect, EstimateCache }
import ./heat
import ./hold
import ./job { Controlled, Job, Millimeters, Thickness, side_after }
import ./pass { Stock }
import ./pressure

// A pass that's 1% over a limit counts for as much as missing a temperature by 2 °C.
const overload_c_per_share = 200.0

// A route's effort is the sum of its loads to this power. That's high enough for the heaviest
// passes to decide it, while the lighter ones still count.
const effort_power = 8

// Where one pass may end, in either stage. Finishing may follow a roughing pass that ends at one of
// the `starts`.
pub data Lane {
  roughing: List<Thickness> = [],
  starts: List<Thickness> = [],
  finishing: List<Thickness> = [],
}

pub data Grid {
  lanes: List<Lane>,
  waits_s: List<Int>,  // from the shortest to the longest
  ceiling: F64,        // the share of the limits that a pass may use
  max_miss_c: F64,     // A route that misses by more is dropped.
  bands: Int,          // how many ranges of temperature are kept apart at each thickness

  // A pass of one gauge step may stay at the same thickness, where the lane skips the step above.
  may_stay: Bool = false,
}

// Less is better, and the first field that differs decides.
pub data Score {
  miss_c: F64 = 0.0,  // how far the route is outside the limits and the temperatures, in all
  start_mm: Millimeters = 0,  // where finishing starts, once it has
  effort: F64 = 0.0,  // a sum over the passes that's least for an even load
}

pub fn Score.beats(self, other: Score) -> Bool {
  (@miss_c, @start_mm, @effort) < (other.miss_c, other.start_mm, other.effort)
}

pub data Route { exits: List<Thickness>, roughing_passes: Int, wait_s: Int, score: Score }

type Stage = roughing | finishing

// The end of a route so far. `trail` is where the walk has its thicknesses, or none at the slab.
type Tip { stock: Stock, wait_s: Int = 0, score: Score = Score {}, trail: Int? = none }
type Trail { exit_mm: Thickness, before: Int? }

// Adds to the route's miss, if `by_c` is positive.
fn Tip.missing(self, by_c: F64) -> Tip {
  Tip { ..self, score: Score { ..@score, miss_c: @score.miss_c + max(by_c, 0.0) } }
}

// The steel as it enters the next pass, in groups of one thickness and rising temperature.
type Front = List<List<Tip>>

// The routes that started finishing after the same number of passes.
type Finishing { roughing_passes: Int, front: Front }

// The routes down a grid, after `done` of its passes.
pub type Walk {
  job: read Job,
  stages: Controlled,
  grid: read Grid,
  done: Int = 0,
  roughing: Front,
  finishing: List<Finishing> = [],  // The earliest start is first.
  trails: List<Trail> = [],
}

pub fn Walk.new(job: Job, stages: Controlled, grid: Grid) -> Walk {
  Walk { job, stages, grid, roughing: [[Tip { stock: pass.slab_stock(job) }]] }
}

// Takes the next pass. Returns the best route that ends with it for each start, earliest first.
pub fn Walk.advance(edit self, edit cache: EstimateCache) -> List<Route> {
  lane = @grid.lanes[@done]
  @done += 1
  found = @advance_finishing(lane, edit cache)
  @advance_roughing(lane, edit cache)
  found
}

fn Walk.advance_finishing(edit self, lane: Lane, edit cache: EstimateCache) -> List<Route> {
  var found = List<Route>()
  for started in replace(edit @finishing, []) {
    var front = Front()
    for exit_mm in lane.finishing {
      left = @rolled(started.front, :finishing, exit_mm, lane.finishing, edit cache)
      if exit_mm > @job.plate.thickness_mm {
        front.push(@returned(@kept(left), :finishing, edit cache))
      } else if side_after(@done) == @job.plate.side and @ended(left) is some(last) {
        found.push(@route_to(last, started.roughing_passes))
      }
    }

    if front.any(tips => not tips.is_empty()) {
      @finishing.push(Finishing { roughing_passes: started.roughing_passes, front })
    }
  }

  found
}

fn Walk.advance_roughing(edit self, lane: Lane, edit cache: EstimateCache) {
  var roughing = Front(), starting = Front()
  for exit_mm in lane.roughing {
    left = @kept(@rolled(@roughing, :roughing, exit_mm, lane.roughing, edit cache))
    roughing.push(@returned(left, :roughing, edit cache))
    if lane.starts.has(exit_mm) { starting.push(@waited(left, edit cache)) }
  }

  @roughing = roughing
  @finishing.push(Finishing { roughing_passes: @done, front: starting })
}

// Every way to get to a thickness in one pass, with the steel as it leaves the rolls.
fn Walk.rolled(
  self,
  front: Front,
  stage: Stage,
  exit_mm: Thickness,
  lane: [Thickness],
  edit cache: EstimateCache,
) -> List<Tip> {
  var left = List<Tip>()
  for tips in front {
    first = tips.first() else continue
    thickness_mm = @entry_mm(first.stock.thickness_mm, exit_mm, lane) else continue
    if @is_too_heavy(stage, thickness_mm, exit_mm, edit cache) { continue }

    for tip in reverse tips {
      // If this is far too hard, so is the rest of its group, which is colder.
      effect = @near_effect(Stock { ..tip.stock, thickness_mm }, exit_mm, edit cache) else break
      next = @scored(tip, exit_mm, effect)
      if @is_near(next) { left.push(next) }
    }
  }

  left
}

// The thickness from which steel at `at_mm` is rolled to `exit_mm`, or none if it can't be. A pass
// that stays at its thickness is taken to come from the gauge step above.
fn Walk.entry_mm(self, at_mm: Thickness, exit_mm: Thickness, lane: [Thickness]) -> Thickness? {
  if at_mm > exit_mm { return at_mm }

  above_mm = exit_mm + @job.mill.gauge_step_mm
  stays = at_mm == exit_mm and @grid.may_stay and lane.all(other_mm => other_mm != above_mm)
  if stays { Thickness(above_mm) } else { none }
}

// Most drafts are far too heavy even for the stage's hottest steel, which is soon known.
fn Walk.is_too_heavy(
  self,
  stage: Stage,
  thickness_mm: Thickness,
  exit_mm: Thickness,
  edit cache: EstimateCache,
) -> Bool {
  temperature_c = match stage {
    :roughing => @job.slab.temperature_c
    :finishing => @stages.resume_max_c
  }

  @near_effect(Stock { thickness_mm, temperature_c }, exit_mm, edit cache) is none
}

// The route after one more pass, which adds to its effort, and to its miss if the pass is over a
// limit or leaves the steel colder than the strength table.
fn Walk.scored(self, tip: Tip, exit_mm: Thickness, effect: Effect) -> Tip {
  var next = tip.missing(@over_c(effect)).missing(@job.steel.strength.coldest_c() - effect.exit_c)
  next.stock = Stock { thickness_mm: exit_mm, temperature_c: effect.exit_c }
  next.score.effort += effect.load.powi(effort_power)
  next
}

// Returns none if the pass doesn't settle, or is too far over the limits for any route.
// This and `entering` are inline because they run for every route on every pass.
inline fn Walk.near_effect(
  self,
  stock: Stock,
  exit_mm: Thickness,
  edit cache: EstimateCache,
) -> Effect? {
  effect = try cache.effect(@job, stock, exit_mm)
  if @over_c(effect) <= @grid.max_miss_c { effect } else { none }
}

fn Walk.over_c(self, effect: Effect) -> F64 { overload_c_per_share * (effect.load - @grid.ceiling) }

// The steel as it comes back for another pass of the same stage.
fn Walk.returned(self, left: [Tip], stage: Stage, edit cache: EstimateCache) -> List<Tip> {
  first = left.first() else return []
  floor_c = match stage {
    :roughing => F64(@stages.rough_min_c)
    :finishing => coldest_finishing_c(@job, first.stock.thickness_mm)
  }

  left.map(tip => @entering(tip, stage, 0, floor_c, edit cache)).filter(tip => @is_near(tip))
}

// The steel as it comes back for finishing, after each wait that's allowed.
fn Walk.waited(self, left: [Tip], edit cache: EstimateCache) -> List<Tip> {
  first = left.first() else return []
  start_mm = first.stock.thickness_mm
  floor_c = coldest_finishing_c(@job, start_mm)
  longest_s = hold.longest_s(@job, :between_stages(@done))
  waits_s = @grid.waits_s.filter(seconds => seconds <= longest_s)
  var tips = List<Tip>()
  for tip in left {
    for wait_s in waits_s {
      starting = Tip { ..tip, wait_s, score: Score { ..tip.score, start_mm } }
      next = @entering(starting, :finishing, wait_s, floor_c, edit cache)
      if @is_near(next) { tips.push(next) }
      if next.stock.temperature_c < floor_c { break }
    }
  }

  @thinned(tips)
}

// Cools the steel until the next pass, which it should enter at or above `floor_c`.
inline fn Walk.entering(
  self,
  left: Tip,
  stage: Stage,
  wait_s: Int,
  floor_c: F64,
  edit cache: EstimateCache,
) -> Tip {
  entry_c = cache.returns_at_c(@job, left.stock, wait_s)
  cooled = Tip { ..left, stock: Stock { ..left.stock, temperature_c: entry_c } }
  tip = cooled.missing(floor_c - entry_c)
  match stage {
    :roughing => tip
    :finishing => tip.missing(entry_c - @stages.resume_max_c)
  }
}

// Steel that's colder than this is outside the strength table, or can't be warmed into the window
// by the work that's left.
fn coldest_finishing_c(job: Job, thickness_mm: Thickness) -> F64 {
  strain = pressure.strain_between(F64(thickness_mm), F64(job.plate.thickness_mm))
  gain_c = heat.gain_c(job, strain * job.steel.strength.strongest_mpa())
  max(job.steel.strength.coldest_c(), job.plate.finish_min_c - gain_c)
}

fn Walk.is_near(self, tip: Tip) -> Bool { tip.score.miss_c <= @grid.max_miss_c }

// Thins the routes that a pass has left, and adds that pass to their trails.
fn Walk.kept(edit self, left: [Tip]) -> List<Tip> {
  var tips = @thinned(left)
  for edit tip in tips {
    @trails.push(Trail { exit_mm: tip.stock.thickness_mm, before: tip.trail })
    tip.trail = @trails.size - 1
  }

  tips
}

// The best in each band of temperature. The coldest and the warmest of those that miss least are
// kept too, as a job that only just works needs one of them.
fn Walk.thinned(self, tips: [Tip]) -> List<Tip> {
  if tips.is_empty() { return [] }

  var coldest = tips[0], warmest = tips[0], low_c = F64.infinity(), high_c = -F64.infinity()
  for tip in tips {
    (miss_c, at_c) = (tip.score.miss_c, tip.stock.temperature_c)
    if (miss_c, at_c) < (coldest.score.miss_c, coldest.stock.temperature_c) { coldest = tip }
    if (miss_c, -at_c) < (warmest.score.miss_c, -warmest.stock.temperature_c) { warmest = tip }
    low_c = min(low_c, at_c)
    high_c = max(high_c, at_c)
  }

  var bands = List<Tip?>.filled(@grid.bands, none)
  for tip in tips {
    share = if high_c > low_c { (tip.stock.temperature_c - low_c) / (high_c - low_c) } else { 0.0 }
    edit band = bands[(share * F64(bands.size)).to_int_clamped(0, bands.size - 1)]
    if band is some(rival) and not tip.score.beats(rival.score) { continue }
    band = tip
  }

  var kept = bands.filter_map(band => band)
  kept.push_unique(coldest)
  kept.push_unique(warmest)
  kept.sorted_by(tip => tip.stock.temperature_c)
}

// The best of the routes that have reached the ordered thickness.
fn Walk.ended(self, left: [Tip]) -> Tip? {
  plate = @job.plate
  var best: Tip? = none
  for tip in left {
    finish_c = tip.stock.temperature_c
    ended = tip.missing(plate.finish_min_c - finish_c).missing(finish_c - plate.finish_max_c)
    if best is some(rival) and not ended.score.beats(rival.score) { continue }
    if @is_near(ended) { best = ended }
  }

  best
}

// Follows a trail back from the ordered thickness to the slab.
fn Walk.route_to(self, last: Tip, roughing_passes: Int) -> Route {
  var exits: List<Thickness> = [@job.plate.thickness_mm], trail = last.trail
  while trail is some(at) {
    exits.push(@trails[at].exit_mm)
    trail = @trails[at].before
  }

  Route { exits: exits.reversed(), roughing_passes, wait_s: last.wait_s, score: last.score }
}
