import ./models { best_possible }
import ./placement { place_earliest }
import ./timing
import ./samples { crowded_pipeline, random_pipeline }

test "the bound combines chains and environments" {
  steps = [
    Step { name: "build", minutes: 4 },
    Step { name: "test", minutes: 6, needs: [0] },
    Step { name: "audit", minutes: 9, environments: ["staging"] },
    Step { name: "ping", minutes: 1, environments: ["staging"] },
    Step { name: "probe", minutes: 2, environments: ["staging"] },
  ]

  outlook = Outlook(steps)
  expect outlook.minutes_from(0) == 6 + 4
  expect outlook.profile_left(BitSet(), [0, 2, 3, 4]).sum() == 9 + 4 + 1
  expect outlook.profile_left(BitSet.of([0, 2]), [1, 3, 4]).sum() == 6 + 1
  expect outlook.profile_left(BitSet.of([0, 1, 2, 3, 4]), []).sum() == 0
}

// The search relies on this to drop a draft without working out its bound.
test "the bound never falls by more than `most_saved`, or than the stage that was added" (
  seed: u64,
) {
  pipeline = each(random_pipeline(seed, 12), crowded_pipeline(seed, 12))
  (steps, stage_of) = (pipeline.steps, place_earliest(pipeline))
  ids = List.filled_by(steps.size, id => Size(id))
  lengths = timing.stage_minutes(steps, stage_of)
  profiles = List.filled_by(lengths.size + 1, at => {
    placed = BitSet.of(ids.filter(id => stage_of[id] < at))
    ready = ids.filter(id => not placed.has(id) and pipeline.is_ready(id, placed))
    Outlook(steps).profile_left(placed, ready)
  })

  for at, length in lengths {
    saved = most_saved(profiles[at], Minutes(length))
    expect profiles[at].sum() - profiles[at + 1].sum() <= saved and saved <= length
  }
}

test "the search's lower bound is never above the best possible time" (seed: u64) {
  steps = crowded_pipeline(seed, 7).steps
  ready = List.filled_by(steps.size, id => Size(id)).filter(id => steps[id].needs.is_empty())
  (best, _) = best_possible(steps) else panic("every pipeline has a plan")
  expect Outlook(steps).profile_left(BitSet(), ready).sum() <= best
}
