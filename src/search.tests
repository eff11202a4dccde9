import ./models { best_with_priorities, gets_best_plan, merits_of, missed_seeds }
import ./placement { place }
import ./plan { choose_stages }
import ./samples { crowded_pipeline, prioritized, random_pipeline }

test "proposals are safe as they stand, and no stage is empty" (seed: u64, size: u8) {
  plain = each(random_pipeline(seed, size % 13), crowded_pipeline(seed, size % 13))
  pipeline = each(plain, prioritized(plain, seed))
  proposed = propose(pipeline)
  expect place(pipeline, proposed) == proposed
  stage_of = choose_stages(pipeline)
  expect stage_of.all(stage => stage == 0 or stage_of.has(stage - 1))
}

test "these small pipelines get the best possible time, and then the least waiting" {
  expect missed_seeds(200, seed => gets_best_plan(random_pipeline(seed, 8))) == []
}

test "small pipelines whose jobs compete for environments get the best possible plan too" {
  set_time_limit(120s)
  expect missed_seeds(1000, seed => gets_best_plan(crowded_pipeline(seed, 7))) == []
}

test "small pipelines with priorities get the best possible plan" {
  set_time_limit(120s)
  missed = missed_seeds(1000, seed => {
    [random_pipeline(seed, 8), crowded_pipeline(seed, 8)].all(plain => {
      pipeline = prioritized(plain, seed)
      best_with_priorities(pipeline.steps) == merits_of(pipeline, choose_stages(pipeline))
    })
  })

  expect missed == []
}
