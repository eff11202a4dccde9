import ./models { best_possible, best_with_priorities, merits_of, time_and_waiting }
import ./pipeline { Step }
import ./samples {
  crowded_pipeline, prioritized, random_pipeline, tight_pipeline, tricky_pipeline, wide_pipeline,
}

test "a slow job that nothing needs moves beside another slow one" {
  pipeline = Pipeline("shop", [
    Step { name: "build", minutes: 2 },
    Step { name: "audit", minutes: 20 },
    Step { name: "test", minutes: 25, needs: [0] },
    Step { name: "lint", minutes: 1 },
  ])

  expect choose_stages(pipeline) == [0, 1, 1, 0]
}

test "jobs move together when moving any one alone would save nothing" {
  pipeline = Pipeline("shop", [
    Step { name: "build", minutes: 1 },
    Step { name: "test", minutes: 20, needs: [0] },
    Step { name: "deploy", minutes: 1, needs: [1] },
    Step { name: "audit", minutes: 20 },
    Step { name: "docs", minutes: 20 },
    Step { name: "publish", minutes: 1, needs: [4] },
  ])

  expect choose_stages(pipeline) == [0, 1, 2, 1, 1, 2]
}

test "a stage is added if that saves time" {
  pipeline = Pipeline("shop", [
    Step { name: "build", minutes: 1 },
    Step { name: "test", minutes: 30, needs: [0] },
    Step { name: "docs", minutes: 30 },
    Step { name: "publish", minutes: 1, needs: [2] },
  ])

  expect choose_stages(pipeline) == [0, 1, 1, 2]
}

test "an environment goes first to the job that others are waiting for" {
  pipeline = Pipeline("shop", [
    Step { name: "load-test", minutes: 10, environments: ["staging"] },
    Step { name: "smoke-test", minutes: 10, environments: ["staging"] },
    Step { name: "deploy", minutes: 10, needs: [1] },
  ])

  expect choose_stages(pipeline) == [1, 0, 1]
}

// Giving prod to e, which is the more urgent, leaves f a stage of its own and takes 170 minutes.
test "an environment goes to the less urgent job, if the other fits in a later stage" {
  pipeline = Pipeline("shop", [
    Step { name: "a", minutes: 21, environments: ["prod"] },
    Step { name: "b", minutes: 24, needs: [0], environments: ["staging"] },
    Step { name: "c", minutes: 22, needs: [0], environments: ["prod", "db"] },
    Step { name: "ok", minutes: 35, is_approval: true, needs: [1, 2] },
    Step { name: "d", minutes: 58, needs: [3], environments: ["staging"] },
    Step { name: "e", minutes: 34, needs: [1, 2], environments: ["prod", "db"] },
    Step { name: "f", minutes: 32, environments: ["db", "prod", "staging"] },
  ])

  stage_of = choose_stages(pipeline)
  expect stage_of == [0, 1, 1, 2, 3, 3, 2]
  expect timing.in_stages(pipeline.steps, stage_of).total == 138
  expect best_possible(pipeline.steps) == time_and_waiting(pipeline, stage_of)
}

test "a quick job gets a stage to itself, even if many slow ones could start with it" {
  var steps: List<Step> = [
    Step { name: "build", minutes: 2 },
    Step { name: "test", minutes: 90, needs: [0] },
  ]

  for minutes in 50..90 {
    steps.push(Step { name: "scan{minutes}", minutes: u32(minutes) })
  }

  expect timing.stage_minutes(steps, choose_stages(Pipeline("shop", steps))) == [2, 90]
}

test "proposals are safe as they stand, and no stage is empty" (seed: u64, size: u8) {
  plain = each(random_pipeline(seed, size % 13), crowded_pipeline(seed, size % 13))
  pipeline = each(plain, prioritized(plain, seed))
  proposed = search.propose(pipeline)
  expect place(pipeline, proposed) == proposed
  stage_of = choose_stages(pipeline)
  expect stage_of.all(stage => stage == 0 or stage_of.has(stage - 1))
}

test "these small pipelines get the best possible time, and then the least waiting" {
  for seed in 0..200 {
    pipeline = random_pipeline(u64(seed), 8)
    expect best_possible(pipeline.steps) == time_and_waiting(pipeline, choose_stages(pipeline))
  }
}

test "small pipelines whose jobs compete for environments get the best possible plan too" {
  set_time_limit(120s)
  var missed = List<Int>()
  for seed in 0..1000 {
    pipeline = crowded_pipeline(u64(seed), 7)
    found = time_and_waiting(pipeline, choose_stages(pipeline))
    if best_possible(pipeline.steps) != found { missed.push(seed) }
  }

  expect missed == []
}

test "pipelines of sixteen jobs get the best possible time" {
  set_time_limit(120s)
  var missed = List<u64>()
  for seed in u64(0)..250 {
    for pipeline in [
      tight_pipeline(seed, 16),
      tricky_pipeline(seed, 4),
      crowded_pipeline(seed, 16),
      random_pipeline(seed, 16),
    ] {
      (found, _) = time_and_waiting(pipeline, choose_stages(pipeline))
      if best_possible(pipeline.steps)?.0 != found { missed.push(seed) }
    }
  }

  expect missed == []
}

test "the order of the input doesn't hide the best plan" (seed: u64) {
  pipeline = tricky_pipeline(seed, 0)
  expect best_possible(pipeline.steps) == time_and_waiting(pipeline, choose_stages(pipeline))
}

test "these tight pipelines of 17 to 24 jobs get the best possible time too" {
  set_time_limit(120s)
  var missed = List<u64>()
  for seed in u64(0)..200 {
    pipeline = tight_pipeline(seed, 17 + Size(seed % 8))

    // The first five jobs are a chain, which no plan can be quicker than.
    (found, _) = time_and_waiting(pipeline, choose_stages(pipeline))
    if found != pipeline.steps[..5].sum(step => Int(step.minutes)) { missed.push(seed) }
  }

  expect missed == []
}

test "pipelines with dozens of jobs ready at once get the best possible time" {
  var missed = List<Int>()
  for seed in 0..60 {
    planted = wide_pipeline(u64(seed), 30 + seed)
    (found, _) = time_and_waiting(planted.pipeline, choose_stages(planted.pipeline))
    if found != planted.minutes { missed.push(seed) }
  }

  expect missed == []
}

test "with too many ready jobs to try them all, the time is within 5% of the best" {
  set_time_limit(120s)
  var missed = List<Int>()
  for seed in 0..10 {
    planted = wide_pipeline(u64(seed), 400)
    (found, _) = time_and_waiting(planted.pipeline, choose_stages(planted.pipeline))
    if 100 * found > 105 * planted.minutes { missed.push(seed) }
  }

  expect missed == []
}

test "jobs only leave their earliest stages if that saves time or waiting" {
  for seed in 0..200 {
    pipeline = random_pipeline(u64(seed), 8)
    (chosen, earliest) = (choose_stages(pipeline), place_earliest(pipeline))
    expect chosen == earliest
      or time_and_waiting(pipeline, chosen) < time_and_waiting(pipeline, earliest)
  }
}

// The best times of these aren't known. The limit is what the search reaches today, so that a
// change that makes it worse is noticed.
test "larger pipelines get no slower than they were" {
  set_time_limit(120s)
  var total = 0
  for seed in 0..3 {
    for pipeline in [random_pipeline(u64(seed), 100), crowded_pipeline(u64(seed), 100)] {
      total += timing.in_stages(pipeline.steps, choose_stages(pipeline)).total
    }
  }

  expect total <= 6232
}

test "small pipelines with priorities get the best possible plan" {
  set_time_limit(120s)
  var missed = List<u64>()
  for seed in u64(0)..1000 {
    for plain in [random_pipeline(seed, 8), crowded_pipeline(seed, 8)] {
      pipeline = prioritized(plain, seed)
      found = merits_of(pipeline, choose_stages(pipeline))
      if best_with_priorities(pipeline.steps) != found { missed.push(seed) }
    }
  }

  expect missed == []
}

test "a priority that costs nothing doesn't hide the best plan" (seed: u64) {
  plain = tricky_pipeline(seed, 0)
  steps =
    plain.steps.map(step => if step.name == "s0_0" { Step { ..step, priority: 1 } } else { step })
  pipeline = Pipeline("shop", steps)
  expect best_possible(steps) == time_and_waiting(pipeline, choose_stages(pipeline))
}

// The last four jobs take no time, and make this too large for the exhaustive search.
test "a priority doesn't delay its job, even where the search misses the best plan" {
  pipeline = Pipeline("shop", [
    Step { name: "job0", minutes: 30, environments: ["a", "c", "f", "g"] },
    Step { name: "job1", minutes: 2, environments: ["c", "d", "f", "j"] },
    Step { name: "job2", minutes: 2, needs: [0, 1], environments: ["a", "d", "f", "g"] },
    Step { name: "job3", minutes: 480, needs: [0, 1], environments: ["c", "h", "j"] },
    Step { name: "job4", minutes: 480, environments: ["a", "c", "d", "h", "i", "j"] },
    Step { name: "job5", minutes: 480, needs: [2, 4], environments: ["h", "i"] },
    Step { name: "job6", minutes: 13, needs: [1, 5], environments: ["d", "e", "g"] },
    Step { name: "job7", minutes: 8, environments: ["d"] },
    Step { name: "job8", minutes: 3, needs: [7], environments: ["f", "i", "j"] },
    Step { name: "job9", minutes: 1, environments: ["c", "f", "h", "j"] },
    Step { name: "job10", minutes: 1, needs: [0], environments: ["a", "d", "f", "h", "i", "j"] },
    Step { name: "job11", minutes: 0, environments: ["i"] },
    Step { name: "job12", minutes: 2, needs: [0], environments: ["f"] },
    Step { name: "job13", minutes: 480, needs: [3, 11], environments: ["a", "b", "i"] },
    Step { name: "job14", minutes: 30, needs: [8], environments: ["b", "c", "e", "h"] },
    Step { name: "job15", minutes: 5, needs: [0, 1, 7, 9, 11, 13], environments: ["b"] },
    Step { name: "job16", minutes: 480, environments: ["a", "e"] },
    Step { name: "job17", minutes: 1, needs: [0, 2], environments: ["a", "h", "i"] },
    Step { name: "job18", minutes: 8, needs: [7, 11], environments: ["c", "h", "j"] },
    Step { name: "job19", minutes: 2, needs: [9], environments: ["d", "h", "i"] },
    Step { name: "deploy", minutes: 9, needs: List.filled_by(20, id => Size(id)), priority: 1 },
    Step { name: "smoke", minutes: 0, needs: [20] },
    Step { name: "warm", minutes: 0, needs: [20] },
    Step { name: "tag", minutes: 0, needs: [20] },
    Step { name: "announce", minutes: 0, needs: [20] },
  ])

  plan = Plan(pipeline)
  expect merits_of(pipeline, choose_stages(pipeline))[0] == 1992
  expect merits_of(pipeline, plan.without_priorities)[0] == 1990
  expect merits_of(pipeline, plan.stage_of)[0] == 1990
}

test "adapting stages leaves none empty, and delays none of the most important jobs" (
  seed: u64,
  wishes: [u8; 12],
) {
  plain = each(random_pipeline(seed, 12), crowded_pipeline(seed, 12))
  pipeline = prioritized(plain, seed)
  given = place(plain, wishes.map(wish => Size(wish % 6)))
  adapted = adapt(pipeline, given)
  expect adapted.all(stage => stage == 0 or adapted.has(stage - 1))

  lowest = pipeline.steps.filter_map(step => step.priority).min() else return
  (before, after) = (timing.in_stages(plain.steps, given), timing.in_stages(plain.steps, adapted))
  for id, step in pipeline.steps {
    if step.priority == lowest { expect after.starts[id] <= before.starts[id] }
  }
}
