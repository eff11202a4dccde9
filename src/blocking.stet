// A failure used to stop only what depended on it. Now it stops every later stage.
import ./migration { Migration }
import ./pipeline { depends_on }
import ./rules { runs_after }

// The steps that can no longer run unless this one succeeds.
pub fn newly_blocked(migration: Migration, blocker: Size) -> List<Size> {
  require blocker < migration.remaining.steps.size
  spec steps = migration.remaining.steps
  claim every id in result { id < steps.size }
  claim every id, step in steps {
    result.has(id)
      == (runs_after(migration.after.stages, step, steps[blocker])
        and not depends_on(steps, id, blocker))
  }

  stage_of = migration.stage_of
  var blocked = List<Size>()
  for id, stage in stage_of {
    if stage > stage_of[blocker] and not migration.remaining.waits_for(id, blocker) {
      blocked.push(id)
    }
  }

  blocked
}

// The steps that this one now has to wait for, though it doesn't need them, in the schedule's
// order.
pub fn still_behind(migration: Migration, id: Size) -> List<Size> {
  require id < migration.remaining.steps.size
  spec steps = migration.remaining.steps
  claim every other in result { other < steps.size }
  claim every other, step in steps {
    result.has(other)
      == (runs_after(migration.after.stages, steps[id], step) and not depends_on(steps, id, other))
  }

  stage_of = migration.stage_of
  migration.in_stage_order().filter(other => {
    stage_of[other] < stage_of[id] and not migration.remaining.waits_for(id, other)
  })
}
