// A pipeline as the old service runs it: a graph of jobs. A job's id is its position in the list.

pub type Minutes = u32

// An approval is a job that a person does. It guards everything that depends on it.
pub data Job {
  name: Text,
  minutes: Minutes,
  is_approval: Bool = false,
  needs: List<Size> = [],
  environments: List<Text> = [],  // These are all exclusive.
}

pub type Pipeline { pub readonly name: Text, pub readonly jobs: List<Job> }
  claim needs_come_first(@jobs)
  claim names_differ(@jobs)

pub spec fn needs_come_first(jobs: [Job]) -> Bool {
  every id, job in jobs {
    every need in job.needs { need < id }
  }
}

pub spec fn names_differ(jobs: [Job]) -> Bool {
  every id, job in jobs {
    every other in 0..id { jobs[other].name != job.name }
  }
}

pub fn Pipeline.new(take name: Text, take jobs: List<Job>) -> Pipeline {
  require every id, job in jobs {
    every need in job.needs { need < id }
  }

  require every id, job in jobs {
    every other in 0..id { jobs[other].name != job.name }
  }

  Pipeline { name, jobs }
}

// Whether one job needs another, directly or through a chain of any length.
pub spec fn depends_on(jobs: [Job], id: Int, other: Int) -> Bool {
  decreases id

  0 <= id < jobs.size and any need in jobs[id].needs {
    need < id and (need == other or depends_on(jobs, need, other))
  }
}

pub spec fn are_rivals(a: Job, b: Job) -> Bool {
  any environment in a.environments { b.environments.has(environment) }
}

pub fn Job.shares_environment(self, other: Job) -> Bool {
  claim result == are_rivals(self, other)

  @environments.any(environment => other.environments.has(environment))
}
