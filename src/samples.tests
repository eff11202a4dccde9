// Pipelines for the other modules' tests.
import random
import ./pipeline { Job, Minutes, Pipeline }

// Has few durations and environments, so that ties and clashes are common.
pub fn random_pipeline(seed: u64, job_count: Size) -> Pipeline {
  var rng = random.new(seed), jobs = List<Job>()
  durations: List<Minutes> = [0, 1, 2, 3, 5, 8, 13, 30]
  for id in 0..job_count {
    var job = Job {
      name: "job{id}",
      minutes: durations[rng.below(durations.size)],
      is_approval: rng.chance(0.15),
    }

    for earlier in 0..id {
      if rng.below(2 * id + 4) < 3 { job.needs.push(earlier) }
    }

    if not job.is_approval {
      for environment in ["staging", "live"] {
        if rng.chance(0.2) { job.environments.push(environment) }
      }

      for file in ["app", "log"] {
        if rng.chance(0.5) { job.produces.push(file) }
      }

      for need in job.needs {
        if rng.chance(0.7) { job.files_from.push_unique(need) }
        if rng.choice(jobs[need].needs) is some(indirect) { job.files_from.push_unique(indirect) }
      }
    }

    jobs.push(job)
  }

  Pipeline("random", jobs)
}

// Most of its jobs use an environment or several, so it matters which of two rivals goes first.
// Half of these pipelines have just three durations, so that rivals are often alike.
pub fn crowded_pipeline(seed: u64, job_count: Size) -> Pipeline {
  var rng = random.new(seed), jobs = List<Job>()
  step = if rng.chance(0.5) { 20 } else { 1 }
  for id in 0..job_count {
    var job = Job {
      name: "job{id}",
      minutes: Minutes(step * (1 + rng.below(60 / step))),
      is_approval: rng.chance(0.15),
    }

    for earlier in 0..id {
      if rng.chance(0.25) { job.needs.push(earlier) }
    }

    for environment in ["staging", "live", "db"] {
      if not job.is_approval and rng.chance(0.5) { job.environments.push(environment) }
    }

    jobs.push(job)
  }

  Pipeline("crowded", jobs)
}
