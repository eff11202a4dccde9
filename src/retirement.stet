// Takes the retired jobs out of a graph. A step still depends on all the others that it did, so a
// job can't escape an approval because the job between them was retired.
part proofs/retirement

import bitset { BitSet }
import ./pipeline { Job, Pipeline, depends_on, leads_to }
import ./transfers { File, is_produced_by_any }

// The steps that remain, in the order that they had, and the id that each had in the old graph.
pub data Remainder { pipeline: Frozen<Pipeline>, old_ids: List<Size> }

// The jobs are just those that aren't retired. Each is as it was, and depends on the same others.
pub spec fn is_remainder(jobs: [Job], old_ids: [Size], before: Pipeline) -> Bool {
  jobs.size == old_ids.size
    and are_remaining(old_ids, before)
    and (every id, job in jobs {
      is_unchanged(job, jobs, before.jobs[old_ids[id]], before.jobs)
    })
    and every id, old_id in old_ids {
      every other, old_other in old_ids {
        depends_on(jobs, id, other) == depends_on(before.jobs, old_id, old_other)
      }
    }
}

pub spec fn are_remaining(old_ids: [Size], before: Pipeline) -> Bool {
  (every id, old_id in old_ids {
    old_id < before.jobs.size and every earlier in 0..id { old_ids[earlier] < old_id }
  }) and every old_id, job in before.jobs { old_ids.has(old_id) != before.retired.has(job.name) }
}

pub spec fn has_same_details(job: Job, was: Job) -> Bool {
  job.name == was.name
    and job.minutes == was.minutes
    and job.is_approval == was.is_approval
    and job.priority == was.priority
    and job.environments == was.environments
    and job.produces == was.produces
    and job.omits_files_from == was.omits_files_from
}

pub spec fn is_unchanged(job: Job, jobs: [Job], was: Job, old_jobs: [Job]) -> Bool {
  has_same_details(job, was) and every file: File {
    is_produced_by_any(file, jobs, job.files_from)
      == is_produced_by_any(file, old_jobs, was.files_from)
  }
}

pub fn Remainder.new(before: Frozen<Pipeline>) -> Remainder {
  claim result.pipeline.name == before.name
  claim is_remainder(result.pipeline.jobs, result.old_ids, before)
  claim if before.retired.is_empty() { identical(result.pipeline, before) }

  (old_ids, new_ids) = renumber(before)
  if before.retired.is_empty() { return Remainder { pipeline: before, old_ids } }

  var jobs = List<Job>()
  for id, old_id in old_ids {
    invariant jobs.size == id
      and every done, job in jobs { is_renumbered(job, before.jobs[old_ids[done]], new_ids) }

    job = before.jobs[old_id]
    jobs.push(Job {
      ..job,
      needs: remaining_needs(before, old_ids, id),
      files_from: job.files_from.filter_map(producer => new_ids[producer]),
    })
  }

  proof renumbering_changes_nothing(before, jobs, old_ids, new_ids)
  pipeline = Pipeline(before.name, jobs) catch _ { panic("a job still depends on its producers") }
  Remainder { pipeline: Frozen.of(pipeline), old_ids }
}

// Gives the old id of each step that remains, and the new id of each old one that isn't retired.
fn renumber(before: Pipeline) -> (List<Size>, List<Size?>) {
  claim are_remaining(result.0, before)
  claim result.1.size == before.jobs.size and are_inverse(result.0, result.1)
  claim if before.retired.is_empty() {
    result.0.size == before.jobs.size and every id, old_id in result.0 { old_id == id }
  }

  var old_ids = List<Size>(), new_ids = List<Size?>.filled(before.jobs.size, none)
  for old_id, job in before.jobs {
    if before.retired.has(job.name) { continue }
    new_ids[old_id] = old_ids.size
    old_ids.push(old_id)
  }

  (old_ids, new_ids)
}

// A step's own needs that remain, and those that it had by way of retired jobs. Of the latter, this
// skips any that another need implies, or a chain of retired jobs would multiply the search's work.
fn remaining_needs(before: Pipeline, old_ids: [Size], id: Size) -> List<Size> {
  claim are_enough(result, id, old_ids, before.jobs)

  own = BitSet.of(before.jobs[old_ids[id]].needs)
  var needs = List<Size>(), implied = BitSet()
  for other in reverse 0..id {
    invariant every old_other: Int {
      if implied.has(old_other) { is_reached(old_other, needs, old_ids, before.jobs) }
    }

    old_id = old_ids[other]
    if before.waits_for(old_ids[id], old_id) and (own.has(old_id) or not implied.has(old_id)) {
      needs.push(other)
      implied.add_all(before.upstream[old_id])
    }
  }

  needs
}
