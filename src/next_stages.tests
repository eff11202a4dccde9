import ./models { best_possible, time_and_waiting }
import ./plan { choose_stages }
import ./timing

// Giving prod to e, which is the more urgent, leaves f a stage of its own and takes 170 minutes.
test "an environment goes to the less urgent job, if the other fits in a later stage" {
  pipeline = Pipeline("shop", [
    Step { name: "a", minutes: 21, environments: ["prod"] },
    Step { name: "b", minutes: 24, needs: [0], environments: ["staging"] },
    Step { name: "c", minutes: 22, needs: [0], environments: ["prod", "db"] },
    Step { name: "ok", minutes: 35, is_approval: true, needs: [1, 2] },
    Step { name: "d", minutes: 58, needs: [3], environments: ["staging"] },
    Step { name: "e", minutes: 34, needs: [1, 2], environments: ["prod", "db"] },
    Step { name: "f", minutes: 32, environments: ["db", "prod", "staging"] },
  ])

  stage_of = choose_stages(pipeline)
  expect stage_of == [0, 1, 1, 2, 3, 3, 2]
  expect timing.in_stages(pipeline.steps, stage_of).total == 138
  expect best_possible(pipeline.steps) == time_and_waiting(pipeline, stage_of)
}

test "a quick job gets a stage to itself, even if many slow ones could start with it" {
  var steps: List<Step> = [
    Step { name: "build", minutes: 2 },
    Step { name: "test", minutes: 90, needs: [0] },
  ]

  for minutes in 50..90 {
    steps.push(Step { name: "scan{minutes}", minutes: u32(minutes) })
  }

  expect timing.stage_minutes(steps, choose_stages(Pipeline("shop", steps))) == [2, 90]
}
