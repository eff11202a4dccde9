import random
import ./samples { random_pipeline }

test "a chain of retired jobs adds no need that another implies" {
  steps = [
    Step { name: "build", minutes: 1 },
    Step { name: "post-built", minutes: 1, needs: [0] },
    Step { name: "test", minutes: 1, needs: [1] },
    Step { name: "post-tested", minutes: 1, needs: [1, 2] },
    Step { name: "deploy", minutes: 1, needs: [3] },
    Step { name: "archive", minutes: 1, needs: [0, 3] },
  ]

  remainder = Remainder(Frozen.of(Pipeline("shop", steps, ["post-built", "post-tested"])))
  expect remainder.old_ids == [0, 2, 4, 5]
  expect remainder.pipeline.steps.map(step => step.needs.sorted()) == [[], [0], [1], [0, 1]]
}

test "the steps that remain depend on one another just as they did" (seed: u64) {
  var rng = random.new(~seed)
  steps = random_pipeline(seed, 25).steps
  retired =
    steps.filter(step => not step.is_approval and step.produces.is_empty() and rng.chance(0.8))
  before = Pipeline("shop", steps, retired.map(step => step.name))
  Remainder { pipeline, old_ids } = Remainder(Frozen.of(before))
  expect pipeline.steps.size == steps.size - retired.size
  for id, old_id in old_ids {
    for other, old_other in old_ids {
      expect pipeline.waits_for(id, other) == before.waits_for(old_id, old_other)
    }
  }
}
