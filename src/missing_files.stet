// Files don't pass through an approval, so a job that follows one may receive none by mistake.
part proofs/missing_files

import ./migration { Migration }
import ./pipeline { Step, Pipeline, depends_on }
import ./rules
import ./staged { Stage }
import ./transfers { File, is_produced_by_any }

// A job that receives no files, and the producers that it could list in `files_from`.
pub data Hint { job: Size, producers: List<Size> }

spec fn is_right(hint: Hint, migration: Migration) -> Bool {
  is_left_without_files(hint.job, migration) and every other: Size {
    hint.producers.has(other) == is_upstream_producer(other, hint.job, migration.remaining.steps)
  }
}

spec fn is_left_without_files(id: Int, migration: Migration) -> Bool {
  steps = migration.remaining.steps
  is_empty_handed(id, migration)
    and any other in 0..steps.size { is_upstream_producer(other, id, steps) }
}

spec fn is_empty_handed(id: Int, migration: Migration) -> Bool {
  steps = migration.remaining.steps
  0 <= id < steps.size
    and not steps[id].is_approval
    and steps[id].omits_files_from
    and needs_an_approval(migration.old_ids[id], migration.before.steps)
    and receives_nothing(steps[id], migration.after.stages)
}

spec fn needs_an_approval(id: Size, steps: [Step]) -> Bool {
  id < steps.size and any need in steps[id].needs { need < steps.size and steps[need].is_approval }
}

// This goes by the stages that are written, and not by what the graph says a job should receive.
spec fn receives_nothing(step: Step, stages: [Stage]) -> Bool {
  every stage in stages {
    every written in stage.jobs {
      if written.name == step.name { written.receives.is_empty() }
    }
  }
}

spec fn is_upstream_producer(other: Int, id: Int, steps: [Step]) -> Bool {
  0 <= other < steps.size and depends_on(steps, id, other) and steps[other].produces.size > 0
}

// The hints, and the producers in each, are in the schedule's order.
pub fn hints(migration: Migration) -> List<Hint> {
  spec steps = migration.remaining.steps
  claim every hint in result { is_right(hint, migration) }
  claim every id in 0..steps.size {
    if is_left_without_files(id, migration) {
      any hint in result { hint.job == id }
    }
  }

  in_order = migration.in_stage_order()
  var found = List<Hint>()
  for at, id in in_order {
    invariant every done in 0..at {
      if is_left_without_files(in_order[done], migration) {
        any hint in found { hint.job == in_order[done] }
      }
    }

    if not gets_nothing_after_approval(migration, id) { continue }
    producers = upstream_producers(migration.remaining, id, in_order)
    prove if producers.size > 0 { is_upstream_producer(producers[0], id, steps) }
    if not producers.is_empty() { found.push(Hint { job: id, producers }) }
  }

  found
}

fn gets_nothing_after_approval(migration: Migration, id: Size) -> Bool {
  require id < migration.remaining.steps.size
  claim result == is_empty_handed(id, migration)

  steps = migration.remaining.steps
  step = steps[id]
  if step.is_approval { return false }

  proof receives_what_is_produced(migration, id)

  // Only the old graph tells a job's own needs from those that it had by way of retired jobs.
  old_steps = migration.before.steps
  step.omits_files_from
    and old_steps[migration.old_ids[id]].needs.any(need => old_steps[need].is_approval)
    and step.files_from.all(source => steps[source].produces.is_empty())
}

fn upstream_producers(pipeline: Pipeline, id: Size, candidates: [Size]) -> List<Size> {
  claim every other: Size {
    result.has(other) == (candidates.has(other) and is_upstream_producer(other, id, pipeline.steps))
  }

  candidates.filter(other => {
    not pipeline.steps[other].produces.is_empty() and pipeline.waits_for(id, other)
  })
}
