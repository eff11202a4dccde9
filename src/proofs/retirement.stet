// Why the steps that remain have the same files and dependencies under their new ids.
part of retirement

spec fn are_inverse(old_ids: [Size], new_ids: [Size?]) -> Bool {
  (every id, old_id in old_ids { old_id < new_ids.size and new_ids[old_id] == id })
    and every old_id, new_id in new_ids {
      if new_id is some(id) { id < old_ids.size and old_ids[id] == old_id }
    }
}

spec fn is_renumbered(job: Job, was: Job, new_ids: [Size?]) -> Bool {
  has_same_details(job, was)
    and (every id in job.files_from {
      any old_id in was.files_from { old_id < new_ids.size and new_ids[old_id] == id }
    })
    and every old_id in was.files_from {
      if old_id < new_ids.size and new_ids[old_id] is some(id) { job.files_from.has(id) }
    }
}

// The old job is one of these needs, or something that one of them depended on.
spec fn is_reached(old_id: Int, needs: [Size], old_ids: [Size], old_jobs: [Job]) -> Bool {
  any need in needs {
    need < old_ids.size and leads_to(old_jobs, old_id, old_ids[need])
  }
}

// The step depended on each of these needs, and on no remaining step that they don't reach.
spec fn are_enough(needs: [Size], id: Int, old_ids: [Size], old_jobs: [Job]) -> Bool {
  0 <= id < old_ids.size
    and (every need in needs {
      need < id and depends_on(old_jobs, old_ids[id], old_ids[need])
    })
    and every other in 0..id {
      if depends_on(old_jobs, old_ids[id], old_ids[other]) {
        is_reached(old_ids[other], needs, old_ids, old_jobs)
      }
    }
}

proof fn dependencies_are_earlier(jobs: [Job], id: Int, other: Int) {
  claim if depends_on(jobs, id, other) { other < id }
  decreases id

  if 0 <= id < jobs.size {
    prove every need in jobs[id].needs {
      if need < id and depends_on(jobs, need, other) { other < need }
    } by {
      dependencies_are_earlier(jobs, need, other)
    }
  }
}

pub proof fn depending_is_transitive(jobs: [Job], id: Int, middle: Int, other: Int) {
  claim if depends_on(jobs, id, middle) and depends_on(jobs, middle, other) {
    depends_on(jobs, id, other)
  }

  decreases id

  if 0 <= id < jobs.size and depends_on(jobs, middle, other) {
    prove every need in jobs[id].needs {
      if need < id and depends_on(jobs, need, middle) { depends_on(jobs, need, other) }
    } by {
      depending_is_transitive(jobs, need, middle, other)
    }
  }
}

proof fn dependency_is_kept(before: Pipeline, jobs: [Job], old_ids: [Size], id: Int, other: Int) {
  require jobs.size == old_ids.size, 0 <= id < jobs.size, 0 <= other < jobs.size
  require are_remaining(old_ids, before)
  require every at, job in jobs { are_enough(job.needs, at, old_ids, before.jobs) }
  claim depends_on(jobs, id, other) == depends_on(before.jobs, old_ids[id], old_ids[other])
  decreases id

  dependencies_are_earlier(before.jobs, old_ids[id], old_ids[other])
  prove every need in jobs[id].needs {
    depends_on(jobs, need, other) == depends_on(before.jobs, old_ids[need], old_ids[other])
  } by {
    dependency_is_kept(before, jobs, old_ids, need, other)
  }

  prove every need in jobs[id].needs {
    if depends_on(jobs, need, other) { depends_on(before.jobs, old_ids[id], old_ids[other]) }
  } by {
    depending_is_transitive(before.jobs, old_ids[id], old_ids[need], old_ids[other])
  }
}

proof fn renumbering_changes_nothing(
  before: Pipeline,
  jobs: [Job],
  old_ids: [Size],
  new_ids: [Size?],
) {
  require jobs.size == old_ids.size, new_ids.size == before.jobs.size
  require are_remaining(old_ids, before), are_inverse(old_ids, new_ids)
  require every at, job in jobs { is_renumbered(job, before.jobs[old_ids[at]], new_ids) }
  require every at, job in jobs { are_enough(job.needs, at, old_ids, before.jobs) }
  claim is_remainder(jobs, old_ids, before)

  prove every id in 0..jobs.size {
    every other in 0..jobs.size {
      depends_on(jobs, id, other) == depends_on(before.jobs, old_ids[id], old_ids[other])
    }
  } by {
    dependency_is_kept(before, jobs, old_ids, id, other)
  }
}
