import ./placement { place, place_earliest }
import ./samples { random_pipeline }

test "a file is carried past another job's file of the same name" {
  pipeline = Pipeline("shop", [
    Step { name: "release", minutes: 1, produces: ["app"] },
    Step { name: "debug", minutes: 1, produces: ["app"] },
    Step { name: "ok", minutes: 1, is_approval: true, needs: [0] },
    Step { name: "deploy", minutes: 1, needs: [2], files_from: [0] },
  ])

  stages = build(pipeline, place(pipeline, [0, 1, 2, 3])).stages
  released = File { name: "app", from: "release" }
  expect stages[0].carry.is_empty() and stages[3].carry.is_empty()
  expect stages[1].carry == [released] and stages[2].carry == [released]
  expect stages[3].jobs[0].receives == [released]
}

test "a job that received one name from two producers still gets both, in the same order" {
  pipeline = Pipeline("shop", [
    Step { name: "unit", minutes: 1, produces: ["log"] },
    Step { name: "browser", minutes: 1, produces: ["log"] },
    Step { name: "merge", minutes: 1, needs: [1, 0], files_from: [1, 0] },
  ])

  expect build(pipeline, place_earliest(pipeline)).stages[1].jobs[0].receives
    == [File { name: "log", from: "browser" }, File { name: "log", from: "unit" }]
}

test "a file is only carried once a stage, and only if a later job receives it" (seed: u64) {
  pipeline = random_pipeline(seed, 15)
  stages = build(pipeline, place_earliest(pipeline)).stages
  for at, stage in stages {
    for file in stage.carry {
      expect stage.carry.count(other => other == file) == 1
      expect stages[at + 1..].any(later => later.jobs.any(job => job.receives.has(file)))
    }
  }
}
