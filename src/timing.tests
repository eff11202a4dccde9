import ./placement { place_earliest }
import ./samples { random_pipeline }

test "stages make a job wait for a slower one that it doesn't need" {
  pipeline = Pipeline("shop", [
    Step { name: "quick", minutes: 1 },
    Step { name: "slow", minutes: 10 },
    Step { name: "next", minutes: 5, needs: [0] },
  ])

  expect in_graph(pipeline)
    == OldRun { timeline: Timeline { starts: [0, 0, 1], total: 10 }, turns: [0, 1, 2] }
  expect in_stages(pipeline.steps, [0, 0, 1]) == Timeline { starts: [0, 0, 10], total: 15 }
}

test "an environment goes to the job that has waited longest" {
  pipeline = Pipeline("shop", [
    Step { name: "build", minutes: 2 },
    Step { name: "first", minutes: 10, environments: ["staging"] },
    Step { name: "late", minutes: 1, needs: [0], environments: ["staging"] },
    Step { name: "patient", minutes: 3, environments: ["staging"] },
  ])

  expect in_graph(pipeline)
    == OldRun { timeline: Timeline { starts: [0, 0, 13, 10], total: 14 }, turns: [0, 1, 3, 2] }
}

// Runs the old service a minute at a time.
fn model_starts(steps: [Step]) -> Map<Int, Int> {
  var starts = Map<Int, Int>(), ready_since = Map<Int, Int>(), now = 0
  while starts.size < steps.size {
    var finished = Set<Int>(), busy = Set<Text>(), startable = List<(Int, Int)>()
    for id, start in starts {
      if start + steps[id].minutes <= now {
        finished.add(id)
      } else {
        busy.extend(steps[id].environments)
      }
    }

    for id, step in steps {
      if starts.has(id) or not step.needs.all(need => finished.has(need)) { continue }
      since = ready_since.get_or_insert(id, now)
      if not step.environments.any(environment => busy.has(environment)) {
        startable.push((since, id))
      }
    }

    if startable.min() is some((_, id)) { starts[id] = now } else { now += 1 }
  }

  starts
}

test "the old times match a clock that ticks" (seed: u64) {
  pipeline = random_pipeline(seed, 10)
  OldRun { timeline, turns } = in_graph(pipeline)
  starts = model_starts(pipeline.steps)
  for id, start in starts { expect timeline.starts[id] == start }
  for turn, id in starts.keys() { expect turns[id] == turn }
  expect starts.map((id, start) => start + pipeline.steps[id].minutes).max() == timeline.total
}

test "a job starts just as the last job of the earlier stages ends" (seed: u64) {
  pipeline = random_pipeline(seed, 10)
  stage_of = place_earliest(pipeline)
  timeline = in_stages(pipeline.steps, stage_of)
  ends = List.filled_by(10, id => timeline.starts[id] + pipeline.steps[id].minutes)
  for id, stage in stage_of {
    earlier_ends =
      List.filled_by(10, other => if stage_of[other] < stage { ends[other] } else { 0 })
    expect earlier_ends.max() == timeline.starts[id]
  }

  expect ends.max() == timeline.total
}
