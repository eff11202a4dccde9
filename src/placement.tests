import ./samples { prioritized, random_pipeline }

test "a job goes just after the last thing that it needs" {
  pipeline = Pipeline("shop", [
    Step { name: "build", minutes: 5 },
    Step { name: "lint", minutes: 1 },
    Step { name: "sign-off", minutes: 30, is_approval: true, needs: [0] },
    Step { name: "deploy", minutes: 5, needs: [2, 1] },
  ])

  expect place_earliest(pipeline) == [0, 0, 1, 2]
  expect place(pipeline, [0, 1, 0, 0]) == [0, 1, 1, 2]
  expect place(pipeline, [3, 0, 0, 0]) == [3, 0, 4, 5]
}

test "jobs take turns in each environment that they share" {
  pipeline = Pipeline("shop", [
    Step { name: "a", minutes: 1, environments: ["staging"] },
    Step { name: "b", minutes: 1, environments: ["database", "staging"] },
    Step { name: "c", minutes: 1, environments: ["database"] },
    Step { name: "d", minutes: 1, environments: ["database"] },
  ])

  expect place_earliest(pipeline) == [0, 1, 0, 2]
}

test "wishes that are safe already are granted" (seed: u64, wishes: [u8; 12]) {
  pipeline = each(random_pipeline(seed, 12), prioritized(random_pipeline(seed, 12), seed))
  safe = place(pipeline, wishes.map(wish => Size(wish % 6)))
  expect place(pipeline, safe) == safe
}

test "a job ranks as the most important one that depends on it" {
  pipeline = Pipeline("shop", [
    Step { name: "lint", minutes: 1 },
    Step { name: "build", minutes: 2, priority: 99 },
    Step { name: "sign-off", minutes: 30, is_approval: true, needs: [1] },
    Step { name: "deploy", minutes: 8, needs: [2], priority: 2 },
    Step { name: "smoke", minutes: 1, needs: [3] },
    Step { name: "docs", minutes: 1, priority: 10 },
  ])

  expect pipeline.ranks == [unranked, 2, 2, 2, unranked, 10]
  expect place_earliest(pipeline) == [2, 0, 1, 2, 3, 2]
}

test "an environment goes first to the lower rank, whatever is wished" {
  pipeline = Pipeline("shop", [
    Step { name: "reindex", minutes: 20, environments: ["prod"] },
    Step { name: "deploy", minutes: 8, environments: ["prod"], priority: 99 },
  ])

  expect place_earliest(pipeline) == [1, 0]
  expect place(pipeline, [0, 1]) == [2, 1]
}
