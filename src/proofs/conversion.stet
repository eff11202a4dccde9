// Why the rules about a graph hold of the names in the file that it was read from.
part of conversion

proof fn needs_of_one_job_come_first(migration: Migration, id: Int, needs: [Name], at: Int) {
  spec jobs = migration.before.jobs
  spec stages = migration.after.stages

  require 0 <= id < jobs.size and 0 <= at < stages.size
  require are_ids_of(jobs[id].needs, needs, jobs), has_step(stages[at], jobs[id].name)

  claim all_ran_before(needs, at, stages)

  prove rules.runs(stages[at], jobs[id])
  prove every need in jobs[id].needs { depends_on(jobs, id, need) }
  prove every need in jobs[id].needs {
    any earlier in 0..at { has_step(stages[earlier], jobs[need].name) }
  }
}

proof fn written_needs_come_first(entry: PipelineEntry, migration: Migration) {
  spec jobs = migration.before.jobs
  spec stages = migration.after.stages

  require describes(entry, migration.before)

  claim nothing_starts_early(entry, stages)

  // Each of the file's jobs is one of the graph's, which waits for the same names.
  prove every at in 0..stages.size {
    every job in entry.jobs {
      every id in 0..jobs.size {
        if is_that_job(jobs[id], job, jobs) and has_step(stages[at], job.name) {
          all_ran_before(job.needs, at, stages)
        }
      }
    }
  } by {
    needs_of_one_job_come_first(migration, id, job.needs, at)
  }

  // So is each of its approvals.
  prove every at in 0..stages.size {
    every approval in entry.approvals {
      every id in 0..jobs.size {
        if is_that_approval(jobs[id], approval, jobs) and has_step(stages[at], approval.name) {
          all_ran_before(approval.needs, at, stages)
        }
      }
    }
  } by {
    needs_of_one_job_come_first(migration, id, approval.needs, at)
  }
}

proof fn rivals_have_one_spelling(written: Document, entry: PipelineEntry, migration: Migration) {
  spec jobs = migration.before.jobs
  spec stages = migration.after.stages

  require written.pipelines.has(entry), describes(entry, migration.before)
  require spelling.has_no_clash(written.pipelines)

  claim no_environment_is_contested(stages)

  prove every job in jobs {
    every environment in job.environments { spelling.is_named(environment, written.pipelines) }
  }

  prove every stage in stages {
    every id in 0..jobs.size {
      every other in 0..jobs.size {
        if id != other and rules.runs(stage, jobs[id]) and rules.runs(stage, jobs[other]) {
          are_apart(jobs[id].environments, jobs[other].environments)
        }
      }
    }
  }
}
