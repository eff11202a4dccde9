// Pipelines for the other modules' tests.
import random
import ./pipeline { Job, Minutes, Pipeline, Priority }

// Has few durations and environments, so that ties and clashes are common.
pub fn random_pipeline(seed: u64, job_count: Size) -> Pipeline {
  var rng = random.new(seed), jobs = List<Job>()
  durations: List<Minutes> = [0, 1, 2, 3, 5, 8, 13, 30]
  for id in 0..job_count {
    var job = Job {
      name: "job{id}",
      minutes: durations[rng.below(durations.size)],
      is_approval: rng.chance(0.15),
    }

    for earlier in 0..id {
      if rng.below(2 * id + 4) < 3 { job.needs.push(earlier) }
    }

    if not job.is_approval {
      for environment in ["staging", "live"] {
        if rng.chance(0.2) { job.environments.push(environment) }
      }

      for file in ["app", "log"] {
        if rng.chance(0.5) { job.produces.push(file) }
      }

      for need in job.needs {
        if rng.chance(0.7) { job.files_from.push_unique(need) }
        if rng.choice(jobs[need].needs) is some(indirect) { job.files_from.push_unique(indirect) }
      }
    }

    jobs.push(job)
  }

  Pipeline("random", jobs)
}

// Most of its jobs use an environment or several, so it matters which of two rivals goes first.
// Half of these pipelines have just three durations, so that rivals are often alike.
pub fn crowded_pipeline(seed: u64, job_count: Size) -> Pipeline {
  var rng = random.new(seed), jobs = List<Job>()
  step = if rng.chance(0.5) { 20 } else { 1 }
  for id in 0..job_count {
    var job = Job {
      name: "job{id}",
      minutes: Minutes(step * (1 + rng.below(60 / step))),
      is_approval: rng.chance(0.15),
    }

    for earlier in 0..id {
      if rng.chance(0.25) { job.needs.push(earlier) }
    }

    for environment in ["staging", "live", "db"] {
      if not job.is_approval and rng.chance(0.5) { job.environments.push(environment) }
    }

    jobs.push(job)
  }

  Pipeline("crowded", jobs)
}

// A pipeline that was made to fit stages that take `minutes` in all.
pub data Planted { pipeline: Pipeline, minutes: Int }

// A chain sets the lengths of some quick stages and a slow one. Most of the other jobs are made for
// the slow stage but could start sooner, so dozens of durations are ready at once.
pub fn wide_pipeline(seed: u64, job_count: Size) -> Planted {
  var rng = random.new(seed), jobs = List<Job>(), stage_of = List<Int>()
  var lengths = List.filled_by(2 + rng.below(4), _ => 1 + rng.below(8))
  slow_stage = 1 + rng.below(lengths.size - 1)
  lengths[slow_stage] = 120
  for stage, length in lengths {
    var job = Job { name: "link{stage}", minutes: Minutes(length) }
    if stage > 0 { job.needs.push(stage - 1) }
    jobs.push(job)
    stage_of.push(stage)
  }

  spread = 1 + rng.below(120)
  for id in lengths.size..job_count {
    stage = if rng.chance(0.9) { slow_stage } else { rng.below(lengths.size) }
    minutes = lengths[stage] - rng.below(min(spread, lengths[stage]))
    var job = Job { name: "job{id}", minutes: Minutes(minutes) }
    need = rng.below(id)
    if stage_of[need] < stage { job.needs.push(need) }
    if rng.chance(0.3) { job.environments.push("sandbox{id}") }
    jobs.push(job)
    stage_of.push(stage)
  }

  Planted { pipeline: Pipeline("wide", jobs), minutes: lengths.sum() }
}

// Gives few, some or most of the jobs a priority, out of one, three or all of the numbers.
pub fn prioritized(pipeline: Pipeline, seed: u64) -> Pipeline {
  var rng = random.new(~seed), jobs = pipeline.jobs
  share = [0.15, 0.4, 0.8][rng.below(3)]
  numbers = [1, 3, 99][rng.below(3)]
  for edit job in jobs {
    if not job.is_approval and rng.chance(share) { job.priority = Priority(1 + rng.below(numbers)) }
  }

  Pipeline(pipeline.name, jobs)
}
