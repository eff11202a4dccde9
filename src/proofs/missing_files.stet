// Why the graph tells which jobs receive no files in the stages that are written.
part of missing_files

proof fn receives_what_is_produced(migration: Migration, id: Int) {
  spec jobs = migration.remaining.jobs
  spec stages = migration.after.stages

  require 0 <= id < jobs.size and not jobs[id].is_approval

  claim receives_nothing(jobs[id], stages)
    == every source in jobs[id].files_from { jobs[source].produces.is_empty() }

  prove every stage in stages {
    every written in stage.jobs {
      if written.name == jobs[id].name { rules.is_same_job(written, jobs[id], jobs) }
    }
  }

  prove rules.runs(stages[migration.stage_of[id]], jobs[id])

  prove every stage in stages {
    every written in stage.jobs {
      if written.name == jobs[id].name and written.receives.size > 0 {
        is_produced_by_any(written.receives[0], jobs, jobs[id].files_from)
      }
    }
  }

  prove every source in jobs[id].files_from {
    every name in jobs[source].produces {
      is_produced_by_any(File { name, from: jobs[source].name }, jobs, jobs[id].files_from)
    }
  }
}
