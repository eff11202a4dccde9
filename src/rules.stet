// The rules in NOTES.md, stated between the old jobs and the stages that are written. They find
// jobs by name, as the new service does, and know nothing of how the stages were chosen.
import ./pipeline { Job, depends_on }
import ./staged { Stage }

// An approval only counts if it's still an approval.
pub spec fn runs(stage: Stage, job: Job) -> Bool {
  if job.is_approval {
    any approval in stage.approvals { approval.name == job.name }
  } else {
    any step in stage.jobs { step.name == job.name }
  }
}

pub spec fn each_job_has_one_stage(jobs: [Job], stages: [Stage]) -> Bool {
  every job in jobs {
    (any stage in stages { runs(stage, job) }) and not runs_twice(stages, job)
  }
}

spec fn runs_twice(stages: [Stage], job: Job) -> Bool {
  any at, stage in stages {
    runs(stage, job) and any earlier in 0..at { runs(stages[earlier], job) }
  }
}

// An approval guards all that depends on it, so this also says that none is escaped.
pub spec fn dependencies_run_earlier(jobs: [Job], stages: [Stage]) -> Bool {
  every id, job in jobs {
    every other in 0..jobs.size {
      if depends_on(jobs, id, other) { runs_after(stages, job, jobs[other]) }
    }
  }
}

pub spec fn runs_after(stages: [Stage], job: Job, other: Job) -> Bool {
  every at, stage in stages {
    if runs(stage, job) {
      any earlier in 0..at { runs(stages[earlier], other) }
    }
  }
}

pub spec fn rivals_never_meet(jobs: [Job], stages: [Stage]) -> Bool {
  every stage in stages {
    every id, job in jobs {
      every other in 0..id {
        if runs(stage, job) and runs(stage, jobs[other]) {
          every environment in job.environments { not jobs[other].environments.has(environment) }
        }
      }
    }
  }
}
