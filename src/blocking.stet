// A failure used to stop only what depended on it. Now it stops every later stage.
import ./migration { Migration }
import ./pipeline { depends_on }
import ./rules { runs_after }

// The jobs that can no longer run unless this one succeeds.
pub fn newly_blocked(migration: Migration, blocker: Size) -> List<Size> {
  require blocker < migration.before.jobs.size
  spec jobs = migration.before.jobs
  claim every id in result { id < jobs.size }
  claim every id, job in jobs {
    result.has(id)
      == (runs_after(migration.after.stages, job, jobs[blocker])
        and not depends_on(jobs, id, blocker))
  }

  stage_of = migration.stage_of
  var blocked = List<Size>()
  for id, stage in stage_of {
    if stage > stage_of[blocker] and not migration.before.waits_for(id, blocker) {
      blocked.push(id)
    }
  }

  blocked
}
