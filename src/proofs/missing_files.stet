// Why the graph tells which jobs receive no files in the stages that are written.
part of missing_files

proof fn receives_what_is_produced(migration: Migration, id: Int) {
  spec steps = migration.remaining.steps
  spec stages = migration.after.stages

  require 0 <= id < steps.size and not steps[id].is_approval

  claim receives_nothing(steps[id], stages)
    == every source in steps[id].files_from { steps[source].produces.is_empty() }

  prove every stage in stages {
    every written in stage.jobs {
      if written.name == steps[id].name { rules.is_same_job(written, steps[id], steps) }
    }
  }

  prove rules.runs(stages[migration.stage_of[id]], steps[id])

  prove every stage in stages {
    every written in stage.jobs {
      if written.name == steps[id].name and written.receives.size > 0 {
        is_produced_by_any(written.receives[0], steps, steps[id].files_from)
      }
    }
  }

  prove every source in steps[id].files_from {
    every name in steps[source].produces {
      is_produced_by_any(File { name, from: steps[source].name }, steps, steps[id].files_from)
    }
  }
}
