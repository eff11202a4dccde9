import ./models { merits_of, time_and_waiting }
import ./samples { crowded_pipeline, prioritized, random_pipeline }

test "a slow job that nothing needs moves beside another slow one" {
  pipeline = Pipeline("shop", [
    Step { name: "build", minutes: 2 },
    Step { name: "audit", minutes: 20 },
    Step { name: "test", minutes: 25, needs: [0] },
    Step { name: "lint", minutes: 1 },
  ])

  expect choose_stages(pipeline) == [0, 1, 1, 0]
}

test "jobs move together when moving any one alone would save nothing" {
  pipeline = Pipeline("shop", [
    Step { name: "build", minutes: 1 },
    Step { name: "test", minutes: 20, needs: [0] },
    Step { name: "deploy", minutes: 1, needs: [1] },
    Step { name: "audit", minutes: 20 },
    Step { name: "docs", minutes: 20 },
    Step { name: "publish", minutes: 1, needs: [4] },
  ])

  expect choose_stages(pipeline) == [0, 1, 2, 1, 1, 2]
}

test "a stage is added if that saves time" {
  pipeline = Pipeline("shop", [
    Step { name: "build", minutes: 1 },
    Step { name: "test", minutes: 30, needs: [0] },
    Step { name: "docs", minutes: 30 },
    Step { name: "publish", minutes: 1, needs: [2] },
  ])

  expect choose_stages(pipeline) == [0, 1, 1, 2]
}

test "an environment goes first to the job that others are waiting for" {
  pipeline = Pipeline("shop", [
    Step { name: "load-test", minutes: 10, environments: ["staging"] },
    Step { name: "smoke-test", minutes: 10, environments: ["staging"] },
    Step { name: "deploy", minutes: 10, needs: [1] },
  ])

  expect choose_stages(pipeline) == [1, 0, 1]
}

test "jobs only leave their earliest stages if that saves time or waiting" {
  for seed in 0..200 {
    pipeline = random_pipeline(u64(seed), 8)
    (chosen, earliest) = (choose_stages(pipeline), place_earliest(pipeline))
    expect chosen == earliest
      or time_and_waiting(pipeline, chosen) < time_and_waiting(pipeline, earliest)
  }
}

// The last four jobs take no time, and make this too large for the exhaustive search.
test "a priority doesn't delay its job, even where the search misses the best plan" {
  pipeline = Pipeline("shop", [
    Step { name: "job0", minutes: 30, environments: ["a", "c", "f", "g"] },
    Step { name: "job1", minutes: 2, environments: ["c", "d", "f", "j"] },
    Step { name: "job2", minutes: 2, needs: [0, 1], environments: ["a", "d", "f", "g"] },
    Step { name: "job3", minutes: 480, needs: [0, 1], environments: ["c", "h", "j"] },
    Step { name: "job4", minutes: 480, environments: ["a", "c", "d", "h", "i", "j"] },
    Step { name: "job5", minutes: 480, needs: [2, 4], environments: ["h", "i"] },
    Step { name: "job6", minutes: 13, needs: [1, 5], environments: ["d", "e", "g"] },
    Step { name: "job7", minutes: 8, environments: ["d"] },
    Step { name: "job8", minutes: 3, needs: [7], environments: ["f", "i", "j"] },
    Step { name: "job9", minutes: 1, environments: ["c", "f", "h", "j"] },
    Step { name: "job10", minutes: 1, needs: [0], environments: ["a", "d", "f", "h", "i", "j"] },
    Step { name: "job11", minutes: 0, environments: ["i"] },
    Step { name: "job12", minutes: 2, needs: [0], environments: ["f"] },
    Step { name: "job13", minutes: 480, needs: [3, 11], environments: ["a", "b", "i"] },
    Step { name: "job14", minutes: 30, needs: [8], environments: ["b", "c", "e", "h"] },
    Step { name: "job15", minutes: 5, needs: [0, 1, 7, 9, 11, 13], environments: ["b"] },
    Step { name: "job16", minutes: 480, environments: ["a", "e"] },
    Step { name: "job17", minutes: 1, needs: [0, 2], environments: ["a", "h", "i"] },
    Step { name: "job18", minutes: 8, needs: [7, 11], environments: ["c", "h", "j"] },
    Step { name: "job19", minutes: 2, needs: [9], environments: ["d", "h", "i"] },
    Step { name: "deploy", minutes: 9, needs: List.filled_by(20, id => Size(id)), priority: 1 },
    Step { name: "smoke", minutes: 0, needs: [20] },
    Step { name: "warm", minutes: 0, needs: [20] },
    Step { name: "tag", minutes: 0, needs: [20] },
    Step { name: "announce", minutes: 0, needs: [20] },
  ])

  plan = Plan(pipeline)
  expect merits_of(pipeline, choose_stages(pipeline))[0] == 1992
  expect merits_of(pipeline, plan.without_priorities)[0] == 1990
  expect merits_of(pipeline, plan.stage_of)[0] == 1990
}

test "adapting stages leaves none empty, and delays none of the most important jobs" (
  seed: u64,
  wishes: [u8; 12],
) {
  plain = each(random_pipeline(seed, 12), crowded_pipeline(seed, 12))
  pipeline = prioritized(plain, seed)
  given = place(plain, wishes.map(wish => Size(wish % 6)))
  adapted = adapt(pipeline, given)
  expect adapted.all(stage => stage == 0 or adapted.has(stage - 1))

  lowest = pipeline.steps.filter_map(step => step.priority).min() else return
  (before, after) = (timing.in_stages(plain.steps, given), timing.in_stages(plain.steps, adapted))
  for id, step in pipeline.steps {
    if step.priority == lowest { expect after.starts[id] <= before.starts[id] }
  }
}
