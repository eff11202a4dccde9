import random
import ./samples { random_pipeline }

test "a chain of retired jobs adds no need that another implies" {
  jobs = [
    Job { name: "build", minutes: 1 },
    Job { name: "post-built", minutes: 1, needs: [0] },
    Job { name: "test", minutes: 1, needs: [1] },
    Job { name: "post-tested", minutes: 1, needs: [1, 2] },
    Job { name: "deploy", minutes: 1, needs: [3] },
    Job { name: "archive", minutes: 1, needs: [0, 3] },
  ]

  remainder = Remainder(Frozen.of(Pipeline("shop", jobs, ["post-built", "post-tested"])))
  expect remainder.old_ids == [0, 2, 4, 5]
  expect remainder.pipeline.jobs.map(job => job.needs.sorted()) == [[], [0], [1], [0, 1]]
}

test "the steps that remain depend on one another just as they did" (seed: u64) {
  var rng = random.new(~seed)
  jobs = random_pipeline(seed, 25).jobs
  retired = jobs.filter(job => not job.is_approval and job.produces.is_empty() and rng.chance(0.8))
  before = Pipeline("shop", jobs, retired.map(job => job.name))
  Remainder { pipeline, old_ids } = Remainder(Frozen.of(before))
  expect pipeline.jobs.size == jobs.size - retired.size
  for id, old_id in old_ids {
    for other, old_other in old_ids {
      expect pipeline.waits_for(id, other) == before.waits_for(old_id, old_other)
    }
  }
}
