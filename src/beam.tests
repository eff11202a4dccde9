// These pipelines are too large for the exhaustive search, so their stages are the beam's.
import ./models { chosen_total, missed_seeds }
import ./samples { crowded_pipeline, random_pipeline, wide_pipeline }

test "pipelines with dozens of jobs ready at once get the best possible time" {
  missed = missed_seeds(60, seed => {
    planted = wide_pipeline(seed, 30 + Size(seed))
    chosen_total(planted.pipeline) == planted.minutes
  })

  expect missed == []
}

test "with too many ready jobs to try them all, the time is within 5% of the best" {
  set_time_limit(120s)
  missed = missed_seeds(10, seed => {
    planted = wide_pipeline(seed, 400)
    100 * chosen_total(planted.pipeline) <= 105 * planted.minutes
  })

  expect missed == []
}

// The best times of these aren't known. The limit is what the search reaches today, so that a
// change that makes it worse is noticed.
test "larger pipelines get no slower than they were" {
  set_time_limit(120s)
  var total = 0
  for seed in 0..3 {
    for pipeline in [random_pipeline(u64(seed), 100), crowded_pipeline(u64(seed), 100)] {
      total += chosen_total(pipeline)
    }
  }

  expect total <= 6232
}
