// Searches for a schedule in two stages: roughing while the steel is hot, and finishing once it has
// cooled.
//
// Roughing gets as many of the passes as it can, and goes as thin as the reduction allows, which is
// where the plate cools soonest. It's balanced as an order of its own, and finishing follows it.

part of search

// Returns the first attempt that keeps every rule, or else the one that came nearest.
fn nearest_in_stages(job: Job, stages: Controlled) -> Attempt {
  claim is_sound(job, result)

  var nearest = Attempt.too_thick, misses = 0, roughings = Roughings {}
  for count in first_count(job)..=drafting.most_passes(job) by 2 {
    roughings.extend_below(job, stages, count)
    if roughings.usable.is_empty() and roughings.is_complete(job, stages) { break }

    // If the heaviest passes leave the plate too thick or too hot, so do any others.
    var splits = List<Split>()
    for roughing in roughings.usable.reversed() {
      after = roughing.size
      heaviest =
        retimed(job, drafting.roll(job, count, index => aim(roughing, index, 1.0), Wait { after }))
      match judge(job, heaviest) {
        :too_thick | :too_hot => nearest = nearer(job, nearest, heaviest)
        :inside | :too_cold => splits.push(Split { stages, count, after })
      }
    }

    attempt = nearest_split(job, splits)
    nearest = nearer(job, nearest, attempt)
    if attempt is not :too_thick { misses += 1 }
    if judge(job, nearest) == :inside or misses == max_straddles { break }
  }

  if nearest is :too_thick and roughings.block is some(block) { :blocked(block) } else { nearest }
}

// The thicknesses of the heaviest roughing, which is also the coldest, for each number of passes
// after which the plate can cool enough to be finished.
data Roughings {
  usable: List<List<Thickness>> = [],
  tried: Int = 0,
  too_cold: Int = 0,
  block: Block? = none,  // what stopped the last one that isn't usable
}

// Once roughing gets too cold on both sides of the mill, more passes leave it no thinner or cooler.
fn Roughings.is_complete(self, job: Job, stages: Controlled) -> Bool {
  @too_cold == 2 or @tried >= most_roughing(job, stages)
}

fn Roughings.extend_below(edit self, job: Job, stages: Controlled, count: Int) {
  while @tried + 1 < count and not @is_complete(job, stages) {
    @tried += 1
    match heaviest_roughing(job, stages, @tried) {
      :too_thick => panic("a pass can always take one step, or is blocked")
      :blocked(block) => {
        @too_cold += 1
        @block = block
      }
      :rolled(passes, _) => {
        if cold_block(stages, passes) is not none { @too_cold += 1 }

        longest_s = hold.longest_s(job, @tried)
        stock = passes[@tried - 1].next_stock(job, longest_s)
        if stock.temperature_c <= stages.resume_max_c {
          @usable.push(exits_of(passes))
        } else if longest_s > 0 {
          @block = Block { stock, obstacle: :hotter_than_finishing }
        }
      }
    }
  }
}

fn heaviest_roughing(job: Job, stages: Controlled, passes: Int) -> Attempt {
  step = least_step(thinnest_step(job, stages), thickest_step(job, passes), step => {
    drafting.roll(roughing_order(job, step), passes, _ => Aim {}) is not :too_thick
  })

  drafting.roll(roughing_order(job, step), passes, _ => Aim {})
}

// Of `count` passes, the first `after` are for roughing.
data Split { stages: Controlled, count: Int, after: Int }

// The splits are in order of preference.
fn nearest_split(job: Job, splits: [Split]) -> Attempt {
  var nearest = Attempt.too_thick
  for split in splits {
    nearest = nearer(job, nearest, split.staged(job, split.thinnest_roughed(job, 0.0), 0.0))
    if judge(job, nearest) == :inside { break }
  }

  nearest
}

// Roughs the slab down to a gauge step with a tilt, and finishes it with an even load.
fn Split.staged(self, job: Job, step: Int, tilt: F64) -> Attempt {
  match @roughed(job, step, tilt) {
    :too_thick => :too_thick
    :blocked(block) => :blocked(block)
    :rolled(passes, _) => balance_with_wait(job, @count, 0.0, @after, exits_of(passes))
  }
}

// The roughing passes alone.
fn Split.roughed(self, job: Job, step: Int, tilt: F64) -> Attempt {
  attempt = balance(roughing_order(job, step), @after, tilt)
  if attempt is :rolled(passes, _) and cold_block(@stages, passes) is some(block) {
    return :blocked(block)
  }

  attempt
}

// The thinnest gauge step that roughing reaches, of those that leave enough for finishing.
fn Split.thinnest_roughed(self, job: Job, tilt: F64) -> Int {
  lowest = max(thinnest_step(job, @stages), drafting.ordered_step(job) + @count - @after)
  least_step(lowest, thickest_step(job, @after), step => @roughed(job, step, tilt) is :rolled(..))
}

fn cold_block(stages: Controlled, roughing: [Pass]) -> Block? {
  cold = try roughing.first_where(rolled => rolled.entry_c < stages.rough_min_c)
  Block { stock: cold.entry(), obstacle: :colder_than_roughing }
}

fn roughing_order(job: Job, step: Int) -> Job {
  Job {
    ..job,
    plate: Plate { ..job.plate, thickness_mm: drafting.thickness_at(job, step) },
    hold: none,
  }
}

// The thinnest gauge step from which finishing takes its reduction.
fn thinnest_step(job: Job, stages: Controlled) -> Int {
  (100 * drafting.ordered_step(job)).ceil_div(100 - stages.min_reduction_percent)
}

// Where some passes end if each goes down by just one gauge step.
fn thickest_step(job: Job, passes: Int) -> Int {
  drafting.ordered_step(job) + drafting.most_passes(job) - passes
}

fn most_roughing(job: Job, stages: Controlled) -> Int {
  thickest_step(job, 0) - thinnest_step(job, stages)
}

// Whether the reduction leaves too few gauge steps for roughing to get to where the plate may wait.
fn is_too_thin(job: Job, stages: Controlled) -> Bool {
  most_roughing(job, stages) < if hold.longest_s(job, 1) > 0 { 1 } else { 2 }
}

// Bisects for the lowest step that's thick enough, and gives `highest` if there's none below that.
fn least_step(lowest: Int, highest: Int, is_enough: fn(Int) -> Bool) -> Int {
  var too_low = lowest - 1, enough = highest
  var step = lowest  // This comes first, because it's usually enough.
  while enough - too_low > 1 {
    if is_enough(step) { enough = step } else { too_low = step }
    step = (too_low + enough) / 2
  }

  enough
}
