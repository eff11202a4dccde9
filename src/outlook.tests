import ./placement { place_earliest }
import ./timing
import ./samples { crowded_pipeline, random_pipeline }

test "the bound combines chains and environments" {
  jobs = [
    Job { name: "build", minutes: 4 },
    Job { name: "test", minutes: 6, needs: [0] },
    Job { name: "audit", minutes: 9, environments: ["staging"] },
    Job { name: "ping", minutes: 1, environments: ["staging"] },
    Job { name: "probe", minutes: 2, environments: ["staging"] },
  ]

  outlook = Outlook(jobs)
  expect outlook.minutes_from(0) == 6 + 4
  expect outlook.minutes_left(BitSet(), [0, 2, 3, 4]) == 9 + 4 + 1
  expect outlook.minutes_left(BitSet.of([0, 2]), [1, 3, 4]) == 6 + 1
  expect outlook.minutes_left(BitSet.of([0, 1, 2, 3, 4]), []) == 0
}

// The search relies on this to drop a draft without working out its bound.
test "the bound never falls by more than the stage that was added" (seed: u64) {
  pipeline = each(random_pipeline(seed, 12), crowded_pipeline(seed, 12))
  (jobs, stage_of) = (pipeline.jobs, place_earliest(pipeline))
  ids = List.filled_by(jobs.size, id => Size(id))
  lengths = timing.stage_minutes(jobs, stage_of)
  least_totals = List.filled_by(lengths.size + 1, at => {
    placed = BitSet.of(ids.filter(id => stage_of[id] < at))
    ready = ids.filter(id => not placed.has(id) and pipeline.is_ready(id, placed))
    lengths[..at].sum() + Outlook(jobs).minutes_left(placed, ready)
  })

  expect least_totals.is_sorted()
}
