// Files don't pass through an approval, so a job that follows one may receive none by mistake.
import ./migration { Migration }
import ./pipeline { Job }

// A job that receives no files, and the producers that it could list in `files_from`.
pub data Hint { job: Size, producers: List<Size> }

// The hints, and the producers in each, are in the schedule's order.
pub fn hints(migration: Migration) -> List<Hint> {
  jobs = migration.before.jobs
  in_order = migration.in_stage_order()
  var found = List<Hint>()
  for id in in_order {
    if not gets_nothing_after_approval(jobs[id], jobs) { continue }
    producers = in_order.filter(other => {
      not jobs[other].produces.is_empty() and migration.before.waits_for(id, other)
    })

    if not producers.is_empty() { found.push(Hint { job: id, producers }) }
  }

  found
}

fn gets_nothing_after_approval(job: Job, jobs: [Job]) -> Bool {
  job.omits_files_from
    and job.needs.any(need => jobs[need].is_approval)
    and job.files_from.all(source => jobs[source].produces.is_empty())
}
