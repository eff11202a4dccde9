import ./samples { prioritized, random_pipeline }

test "a job goes just after the last thing that it needs" {
  pipeline = Pipeline("shop", [
    Job { name: "build", minutes: 5 },
    Job { name: "lint", minutes: 1 },
    Job { name: "sign-off", minutes: 30, is_approval: true, needs: [0] },
    Job { name: "deploy", minutes: 5, needs: [2, 1] },
  ])

  expect place_earliest(pipeline) == [0, 0, 1, 2]
  expect place(pipeline, [0, 1, 0, 0]) == [0, 1, 1, 2]
  expect place(pipeline, [3, 0, 0, 0]) == [3, 0, 4, 5]
}

test "jobs take turns in each environment that they share" {
  pipeline = Pipeline("shop", [
    Job { name: "a", minutes: 1, environments: ["staging"] },
    Job { name: "b", minutes: 1, environments: ["database", "staging"] },
    Job { name: "c", minutes: 1, environments: ["database"] },
    Job { name: "d", minutes: 1, environments: ["database"] },
  ])

  expect place_earliest(pipeline) == [0, 1, 0, 2]
}

test "wishes that are safe already are granted" (seed: u64, wishes: [u8; 12]) {
  pipeline = each(random_pipeline(seed, 12), prioritized(random_pipeline(seed, 12), seed))
  safe = place(pipeline, wishes.map(wish => Size(wish % 6)))
  expect place(pipeline, safe) == safe
}

test "a job ranks as the most important one that depends on it" {
  pipeline = Pipeline("shop", [
    Job { name: "lint", minutes: 1 },
    Job { name: "build", minutes: 2, priority: 99 },
    Job { name: "sign-off", minutes: 30, is_approval: true, needs: [1] },
    Job { name: "deploy", minutes: 8, needs: [2], priority: 2 },
    Job { name: "smoke", minutes: 1, needs: [3] },
    Job { name: "docs", minutes: 1, priority: 10 },
  ])

  expect pipeline.ranks == [unranked, 2, 2, 2, unranked, 10]
  expect place_earliest(pipeline) == [2, 0, 1, 2, 3, 2]
}

test "an environment goes first to the lower rank, whatever is wished" {
  pipeline = Pipeline("shop", [
    Job { name: "reindex", minutes: 20, environments: ["prod"] },
    Job { name: "deploy", minutes: 8, environments: ["prod"], priority: 99 },
  ])

  expect place_earliest(pipeline) == [1, 0]
  expect place(pipeline, [0, 1]) == [2, 1]
}
