// A pipeline as the old service runs it: a graph of jobs. A job's id is its position in the list.

pub type Minutes = u32

// An approval is a job that a person does. It guards everything that depends on it.
pub data Job {
  name: Text,
  minutes: Minutes,
  is_approval: Bool = false,
  needs: List<Size> = [],
  environments: List<Text> = [],  // These are all exclusive.
}

pub type Pipeline { pub readonly name: Text, pub readonly jobs: List<Job> }
  claim needs_come_first(@jobs)
  claim names_differ(@jobs)

pub spec fn needs_come_first(jobs: [Job]) -> Bool {
  every id, job in jobs {
    every need in job.needs { need < id }
  }
}

pub spec fn names_differ(jobs: [Job]) -> Bool {
  every id, job in jobs {
    every other in 0..id { jobs[other].name != job.name }
  }
}

pub fn Pipeline.new(take name: Text, take jobs: List<Job>) -> Pipeline {
  require every id, job in jobs {
    every need in job.needs { need < id }
  }

  require every id, job in jobs {
    every other in 0..id { jobs[other].name != job.name }
  }

  Pipeline { name, jobs }
}
