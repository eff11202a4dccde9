// Why the rules about a graph hold of the names in the file that it was read from.
part of conversion

proof fn is_written_unless_retired(migration: Migration, old_id: Size) {
  spec stages = migration.after.stages

  require old_id < migration.before.steps.size

  spec name = migration.before.steps[old_id].name
  claim ran_before(name, stages.size, stages) != migration.before.retired.has(name)

  prove every at in 0..stages.size {
    has_step(stages[at], name) == is_placed(old_id, at, migration)
  }
}

spec fn is_placed(old_id: Int, at: Int, migration: Migration) -> Bool {
  any id, kept in migration.old_ids { kept == old_id and migration.stage_of[id] == at }
}

proof fn step_is_where_it_was_placed(migration: Migration, old_id: Int, at: Int) {
  spec stages = migration.after.stages

  require 0 <= old_id < migration.before.steps.size and 0 <= at < stages.size

  spec name = migration.before.steps[old_id].name
  claim has_step(stages[at], name) == is_placed(old_id, at, migration)
}

proof fn the_rest_are_written(entry: PipelineEntry, migration: Migration) {
  spec steps = migration.before.steps
  spec stages = migration.after.stages

  require describes(entry, migration.before)

  claim only_the_retired_are_left_out(entry, stages)

  prove every id in 0..steps.size {
    ran_before(steps[id].name, stages.size, stages) != migration.before.retired.has(steps[id].name)
  } by {
    is_written_unless_retired(migration, id)
  }
}

proof fn remaining_dependency_ran(migration: Migration, id: Int, other: Size, at: Int) {
  spec steps = migration.before.steps
  spec old_ids = migration.old_ids
  spec stages = migration.after.stages

  require 0 <= id < steps.size and other < steps.size and 0 <= at < stages.size
  require depends_on(steps, id, other), has_step(stages[at], steps[id].name)
  require not migration.before.retired.has(steps[other].name)

  claim ran_before(steps[other].name, at, stages)

  step_is_where_it_was_placed(migration, id, at)
  prove old_ids.has(other)
  prove every later, step in migration.remaining.steps {
    every earlier, need in migration.remaining.steps {
      if old_ids[later] == id and old_ids[earlier] == other {
        rules.runs_after(stages, step, need) and need.name == steps[other].name
      }
    }
  }
}

proof fn dependency_is_met(
  entry: PipelineEntry,
  migration: Migration,
  id: Int,
  other: Size,
  depth: Int,
  at: Int,
) {
  spec steps = migration.before.steps
  spec stages = migration.after.stages

  require describes(entry, migration.before)
  require 0 <= id < steps.size and other < steps.size and 0 <= at < stages.size
  require depends_on(steps, id, other), has_step(stages[at], steps[id].name)

  claim is_met(steps[other].name, depth, at, entry, stages)

  decreases depth

  if not migration.before.retired.has(steps[other].name) {
    remaining_dependency_ran(migration, id, other, at)
  } else {
    prove any job in entry.jobs { job.retired and is_that_job(steps[other], job, steps) }
    if depth > 0 {
      prove every next in steps[other].needs {
        is_met(steps[next].name, depth - 1, at, entry, stages)
      } by {
        depending_is_transitive(steps, id, other, next)
        dependency_is_met(entry, migration, id, next, depth - 1, at)
      }
    }
  }
}

proof fn needs_of_one_step_come_first(
  entry: PipelineEntry,
  migration: Migration,
  id: Int,
  needs: [Name],
  at: Int,
) {
  spec steps = migration.before.steps
  spec stages = migration.after.stages

  require describes(entry, migration.before), 0 <= id < steps.size and 0 <= at < stages.size
  require are_ids_of(steps[id].needs, needs, steps), has_step(stages[at], steps[id].name)

  claim all_ran_before(needs, at, entry, stages)

  prove every need in steps[id].needs {
    every depth: Size { is_met(steps[need].name, depth, at, entry, stages) }
  } by {
    dependency_is_met(entry, migration, id, need, depth, at)
  }
}

proof fn written_needs_come_first(entry: PipelineEntry, migration: Migration) {
  spec steps = migration.before.steps
  spec stages = migration.after.stages

  require describes(entry, migration.before)

  claim nothing_starts_early(entry, stages)

  // Each of the file's jobs is one of the graph's steps, which waits for the same names.
  prove every at in 0..stages.size {
    every job in entry.jobs {
      every id in 0..steps.size {
        if is_that_job(steps[id], job, steps) and has_step(stages[at], job.name) {
          all_ran_before(job.needs, at, entry, stages)
        }
      }
    }
  } by {
    needs_of_one_step_come_first(entry, migration, id, job.needs, at)
  }

  // So is each of its approvals.
  prove every at in 0..stages.size {
    every approval in entry.approvals {
      every id in 0..steps.size {
        if is_that_approval(steps[id], approval, steps) and has_step(stages[at], approval.name) {
          all_ran_before(approval.needs, at, entry, stages)
        }
      }
    }
  } by {
    // The reason is the same as for jobs.
    needs_of_one_step_come_first(entry, migration, id, approval.needs, at)
  }
}

proof fn rivals_have_one_spelling(
  written: InputDocument,
  entry: PipelineEntry,
  migration: Migration,
) {
  spec steps = migration.remaining.steps
  spec stages = migration.after.stages

  require written.pipelines.has(entry), describes(entry, migration.before)
  require spelling.has_no_clash(written.pipelines)

  claim no_environment_is_contested(stages)

  prove every step in steps {
    every environment in step.environments { spelling.is_named(environment, written.pipelines) }
  }

  prove every stage in stages {
    every id in 0..steps.size {
      every other in 0..steps.size {
        if id != other and rules.runs(stage, steps[id]) and rules.runs(stage, steps[other]) {
          are_apart(steps[id].environments, steps[other].environments)
        }
      }
    }
  }
}
