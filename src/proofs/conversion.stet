// Why the rules about a graph hold of the names in the file that it was read from.
part of conversion

proof fn is_written_unless_retired(migration: Migration, old_id: Size) {
  spec stages = migration.after.stages

  require old_id < migration.before.jobs.size

  spec name = migration.before.jobs[old_id].name
  claim ran_before(name, stages.size, stages) != migration.before.retired.has(name)

  prove every at in 0..stages.size {
    has_step(stages[at], name) == is_placed(old_id, at, migration)
  }
}

spec fn is_placed(old_id: Int, at: Int, migration: Migration) -> Bool {
  any id, kept in migration.old_ids { kept == old_id and migration.stage_of[id] == at }
}

proof fn step_is_where_it_was_placed(migration: Migration, old_id: Int, at: Int) {
  spec stages = migration.after.stages

  require 0 <= old_id < migration.before.jobs.size and 0 <= at < stages.size

  spec name = migration.before.jobs[old_id].name
  claim has_step(stages[at], name) == is_placed(old_id, at, migration)
}

proof fn the_rest_are_written(entry: PipelineEntry, migration: Migration) {
  spec jobs = migration.before.jobs
  spec stages = migration.after.stages

  require describes(entry, migration.before)

  claim only_the_retired_are_left_out(entry, stages)

  prove every id in 0..jobs.size {
    ran_before(jobs[id].name, stages.size, stages) != migration.before.retired.has(jobs[id].name)
  } by {
    is_written_unless_retired(migration, id)
  }
}

proof fn remaining_dependency_ran(migration: Migration, id: Int, other: Size, at: Int) {
  spec jobs = migration.before.jobs
  spec old_ids = migration.old_ids
  spec stages = migration.after.stages

  require 0 <= id < jobs.size and other < jobs.size and 0 <= at < stages.size
  require depends_on(jobs, id, other), has_step(stages[at], jobs[id].name)
  require not migration.before.retired.has(jobs[other].name)

  claim ran_before(jobs[other].name, at, stages)

  step_is_where_it_was_placed(migration, id, at)
  prove old_ids.has(other)
  prove every later, job in migration.remaining.jobs {
    every earlier, need in migration.remaining.jobs {
      if old_ids[later] == id and old_ids[earlier] == other {
        rules.runs_after(stages, job, need) and need.name == jobs[other].name
      }
    }
  }
}

proof fn dependency_is_met(
  entry: PipelineEntry,
  migration: Migration,
  id: Int,
  other: Size,
  depth: Int,
  at: Int,
) {
  spec jobs = migration.before.jobs
  spec stages = migration.after.stages

  require describes(entry, migration.before)
  require 0 <= id < jobs.size and other < jobs.size and 0 <= at < stages.size
  require depends_on(jobs, id, other), has_step(stages[at], jobs[id].name)

  claim is_met(jobs[other].name, depth, at, entry, stages)

  decreases depth

  if not migration.before.retired.has(jobs[other].name) {
    remaining_dependency_ran(migration, id, other, at)
  } else {
    prove any job in entry.jobs { job.retired and is_that_job(jobs[other], job, jobs) }
    if depth > 0 {
      prove every next in jobs[other].needs {
        is_met(jobs[next].name, depth - 1, at, entry, stages)
      } by {
        depending_is_transitive(jobs, id, other, next)
        dependency_is_met(entry, migration, id, next, depth - 1, at)
      }
    }
  }
}

proof fn needs_of_one_job_come_first(
  entry: PipelineEntry,
  migration: Migration,
  id: Int,
  needs: [Name],
  at: Int,
) {
  spec jobs = migration.before.jobs
  spec stages = migration.after.stages

  require describes(entry, migration.before), 0 <= id < jobs.size and 0 <= at < stages.size
  require are_ids_of(jobs[id].needs, needs, jobs), has_step(stages[at], jobs[id].name)

  claim all_ran_before(needs, at, entry, stages)

  prove every need in jobs[id].needs {
    every depth: Size { is_met(jobs[need].name, depth, at, entry, stages) }
  } by {
    dependency_is_met(entry, migration, id, need, depth, at)
  }
}

proof fn written_needs_come_first(entry: PipelineEntry, migration: Migration) {
  spec jobs = migration.before.jobs
  spec stages = migration.after.stages

  require describes(entry, migration.before)

  claim nothing_starts_early(entry, stages)

  // Each of the file's jobs is one of the graph's, which waits for the same names.
  prove every at in 0..stages.size {
    every job in entry.jobs {
      every id in 0..jobs.size {
        if is_that_job(jobs[id], job, jobs) and has_step(stages[at], job.name) {
          all_ran_before(job.needs, at, entry, stages)
        }
      }
    }
  } by {
    needs_of_one_job_come_first(entry, migration, id, job.needs, at)
  }

  // So is each of its approvals.
  prove every at in 0..stages.size {
    every approval in entry.approvals {
      every id in 0..jobs.size {
        if is_that_approval(jobs[id], approval, jobs) and has_step(stages[at], approval.name) {
          all_ran_before(approval.needs, at, entry, stages)
        }
      }
    }
  } by {
    // The reason is the same as for jobs.
    needs_of_one_job_come_first(entry, migration, id, approval.needs, at)
  }
}

proof fn rivals_have_one_spelling(
  written: InputDocument,
  entry: PipelineEntry,
  migration: Migration,
) {
  spec jobs = migration.remaining.jobs
  spec stages = migration.after.stages

  require written.pipelines.has(entry), describes(entry, migration.before)
  require spelling.has_no_clash(written.pipelines)

  claim no_environment_is_contested(stages)

  prove every job in jobs {
    every environment in job.environments { spelling.is_named(environment, written.pipelines) }
  }

  prove every stage in stages {
    every id in 0..jobs.size {
      every other in 0..jobs.size {
        if id != other and rules.runs(stage, jobs[id]) and rules.runs(stage, jobs[other]) {
          are_apart(jobs[id].environments, jobs[other].environments)
        }
      }
    }
  }
}
