// Takes the retired jobs out of a graph. A step still depends on all the others that it did, so a
// job can't escape an approval because the job between them was retired.
import bitset { BitSet }
import ./pipeline { Job, Pipeline }

// The steps that remain, in the order that they had, and the id that each had in the old graph.
pub data Remainder { pipeline: Pipeline, old_ids: List<Size> }

pub fn Remainder.new(before: Pipeline) -> Remainder {
  var old_ids = List<Size>(), new_ids = List<Size?>.filled(before.jobs.size, none)
  for old_id, job in before.jobs {
    if before.retired.has(job.name) { continue }
    new_ids[old_id] = old_ids.size
    old_ids.push(old_id)
  }

  if before.retired.is_empty() { return Remainder { pipeline: before, old_ids } }

  var jobs = List<Job>()
  for id, old_id in old_ids {
    job = before.jobs[old_id]
    jobs.push(Job {
      ..job,
      needs: remaining_needs(before, old_ids, id),
      files_from: job.files_from.filter_map(producer => new_ids[producer]),
    })
  }

  pipeline = Pipeline(before.name, jobs) catch _ { panic("a job still depends on its producers") }
  Remainder { pipeline, old_ids }
}

// A step's own needs that remain, and those that it had by way of retired jobs. Of the latter, this
// skips any that another need implies, or a chain of retired jobs would multiply the search's work.
fn remaining_needs(before: Pipeline, old_ids: [Size], id: Size) -> List<Size> {
  own = BitSet.of(before.jobs[old_ids[id]].needs)
  var needs = List<Size>(), implied = BitSet()
  for other in reverse 0..id {
    old_id = old_ids[other]
    if before.waits_for(old_ids[id], old_id) and (own.has(old_id) or not implied.has(old_id)) {
      needs.push(other)
      implied.add_all(before.upstream[old_id])
    }
  }

  needs
}
