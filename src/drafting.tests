import ./helpers { exits_of, words }
import ./plain
import ./samples { job_with }

fn exits(given: Job, count: Int, share: F64) -> Text {
  :rolled(passes, _) = roll(given, count, _ => Aim { share }) else return "not rolled"
  words(exits_of(passes))
}

test "at full share, each pass is the heaviest that the limits allow" {
  sample = samples.plate_job()
  :rolled(passes, _) = roll(sample, 11, _ => Aim {}) else panic("11 passes are enough")
  for rolled in passes.filter(rolled => rolled.exit_mm > 13) {
    heavier = samples.solved(sample, rolled.entry_mm, rolled.exit_mm - 0.1, rolled.entry_c)
    expect limits.exceeded(sample, rolled) is none and limits.exceeded(sample, heavier) is not none
  }
}

test "a share above 1 is no more than the limits" {
  expect exits(samples.plate_job(), 11, 5.0) == exits(samples.plate_job(), 11, 1.0)
}

test "a step is left for each later pass" {
  expect exits(job_with(slab_mm: 30, plate_mm: 25, gauge_mm: 0.5), count: 4, share: 1.0)
    == "26.5 26 25.5 25"
}

test "a pass stops at its aim, unless that leaves it or a later pass no step" {
  aims: List<Millimeters> = [28, 29, 20, 25]
  :rolled(passes, _) = roll(job_with(slab_mm: 30, plate_mm: 25, gauge_mm: 0.5), 4, index => Aim {
    exit_mm: aims[index],
  }) else panic("that can be rolled")

  expect passes.map(rolled => F64(rolled.exit_mm)) == [28.0, 27.5, 25.5, 25.0]
}

test "every pass takes a step, however small its share" {
  expect most_passes(job_with(slab_mm: 30, plate_mm: 28, gauge_mm: 0.5)) == 4
  expect exits(job_with(slab_mm: 30, plate_mm: 28, gauge_mm: 0.5), count: 4, share: 0.0)
    == "29.5 29 28.5 28"
}

test "the first pass brings an odd slab onto a gauge step" {
  expect most_passes(job_with(slab_mm: 30.001, plate_mm: 29, gauge_mm: 0.5)) == 3
  expect exits(job_with(slab_mm: 30.001, plate_mm: 29, gauge_mm: 0.5), count: 3, share: 1.0)
    == "30 29.5 29"
}

test "too few passes, or too small a share, leave the plate too thick" {
  expect roll(samples.plate_job(), 5, _ => Aim {}) is :too_thick
  expect roll(samples.plate_job(), 11, _ => Aim { share: 0.5 }) is :too_thick
}

test "the steel is blocked when it's too cold, or when one step is too much" {
  expect roll(samples.plate_job(), 31, _ => Aim {})
    is :blocked(Block { obstacle: :colder_than_table, .. })
  expect roll(job_with(slab_mm: 220, plate_mm: 55, gauge_mm: 55), 3, _ => Aim {})
    is :blocked(Block { obstacle: :over(:force), .. })
  expect roll(job_with(slab_mm: 0.02, plate_mm: 0.01, gauge_mm: 0.01), 1, _ => Aim {})
    is :blocked(Block { obstacle: :unsettled, .. })
}

test "a wait is added to the time after one pass, and the others cool as usual" {
  (sample, seconds) = each(
    (job_with(slab_mm: 60, plate_mm: 40, gauge_mm: 5), 100),
    (job_with(slab_mm: 20, plate_mm: 8, gauge_mm: 2), 9),
    (job_with(slab_mm: 600, plate_mm: 596, gauge_mm: 1), 3600),
  )
  :rolled(passes, _) = roll(job_with(sample, max_s: seconds), 4, _ => Aim {}, Wait {
    place: :after(2),
    seconds,
  }) else panic("that can be rolled")

  for at, wait_s in [0, seconds, 0] {
    expected_c = plain.cooled(sample, F64(passes[at].exit_mm), passes[at].exit_c, wait_s)
    expect passes[at + 1].entry_c.is_near(expected_c, 0.05)
  }
}
