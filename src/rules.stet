// The rules in NOTES.md, stated between the old jobs and the stages that are written. They find
// jobs by name, as the new service does, and know nothing of how the stages were chosen.
import ./pipeline { Job, depends_on, leads_to }
import ./staged { StagedApproval, StagedJob, Stage }
import ./transfers { File, is_produced_by_any }

// An approval only counts if it's still an approval.
pub spec fn runs(stage: Stage, job: Job) -> Bool {
  if job.is_approval {
    any written in stage.approvals { written.name == job.name }
  } else {
    any written in stage.jobs { written.name == job.name }
  }
}

pub spec fn each_job_has_one_stage(jobs: [Job], stages: [Stage]) -> Bool {
  every job in jobs {
    (any stage in stages { runs(stage, job) }) and not runs_twice(stages, job)
  }
}

spec fn runs_twice(stages: [Stage], job: Job) -> Bool {
  any at, stage in stages {
    runs(stage, job) and any earlier in 0..at { runs(stages[earlier], job) }
  }
}

pub spec fn repeats_no_step(stage: Stage) -> Bool {
  stage.jobs.all_distinct(job => job.name)
    and stage.approvals.all_distinct(approval => approval.name)
}

pub spec fn no_stage_repeats_a_step(stages: [Stage]) -> Bool {
  every stage in stages { repeats_no_step(stage) }
}

// An approval guards all that depends on it, so this also says that none is escaped.
pub spec fn dependencies_run_earlier(jobs: [Job], stages: [Stage]) -> Bool {
  every id, job in jobs {
    every other in 0..jobs.size {
      if depends_on(jobs, id, other) { runs_after(stages, job, jobs[other]) }
    }
  }
}

pub spec fn runs_after(stages: [Stage], job: Job, other: Job) -> Bool {
  every at, stage in stages {
    if runs(stage, job) {
      any earlier in 0..at { runs(stages[earlier], other) }
    }
  }
}

// Every step in an earlier stage than a priority job is a job at least as important, or something
// that such a job depends on.
pub spec fn priority_jobs_are_clear(jobs: [Job], stages: [Stage]) -> Bool {
  every job in jobs {
    every id, step in jobs {
      if job.priority is some(number) and runs_after(stages, job, step) {
        any other, peer in jobs {
          peer.priority is some(own) and own <= number and leads_to(jobs, id, other)
        }
      }
    }
  }
}

pub spec fn rivals_never_meet(jobs: [Job], stages: [Stage]) -> Bool {
  every stage in stages {
    every id, job in jobs {
      every other in 0..id {
        if runs(stage, job) and runs(stage, jobs[other]) {
          every environment in job.environments { not jobs[other].environments.has(environment) }
        }
      }
    }
  }
}

pub spec fn is_same_job(written: StagedJob, job: Job, jobs: [Job]) -> Bool {
  written.name == job.name
    and written.minutes == job.minutes
    and written.exclusive == job.environments
    and written.produces == job.produces
    and every file: File {
      written.receives.has(file) == is_produced_by_any(file, jobs, job.files_from)
    }
}

pub spec fn jobs_are_unchanged(jobs: [Job], stages: [Stage]) -> Bool {
  every stage in stages {
    every written in stage.jobs {
      any job in jobs { not job.is_approval and is_same_job(written, job, jobs) }
    }
  }
}

pub spec fn is_same_approval(written: StagedApproval, job: Job) -> Bool {
  job.is_approval and written.name == job.name and written.minutes == job.minutes
}

pub spec fn approvals_are_unchanged(jobs: [Job], stages: [Stage]) -> Bool {
  every stage in stages {
    every written in stage.approvals {
      any job in jobs { is_same_approval(written, job) }
    }
  }
}

pub spec fn reads(stage: Stage, file: File) -> Bool {
  stage.carry.has(file) or any job in stage.jobs { job.receives.has(file) }
}

pub spec fn hands_on(stage: Stage, file: File) -> Bool {
  stage.carry.has(file)
    or any job in stage.jobs { job.name == file.from and job.produces.has(file.name) }
}

pub spec fn no_file_is_dropped(stages: [Stage]) -> Bool {
  every at, stage in stages {
    every file: File {
      if reads(stage, file) { at > 0 and hands_on(stages[at - 1], file) }
    }
  }
}

pub spec fn is_received_later(file: File, at: Int, stages: [Stage]) -> Bool {
  any later, stage in stages {
    later > at and any job in stage.jobs { job.receives.has(file) }
  }
}

pub spec fn no_file_is_carried_needlessly(stages: [Stage]) -> Bool {
  every at, stage in stages {
    every file: File {
      if stage.carry.has(file) { is_received_later(file, at, stages) }
    }
  }
}

// The report is made from `stage_of`, so that has to give the stage in which each job is written.
pub spec fn stages_match(jobs: [Job], stage_of: [Size], stages: [Stage]) -> Bool {
  stage_of.size == jobs.size
    and (every at in stage_of { at < stages.size })
    and every at, stage in stages {
      every id, job in jobs { runs(stage, job) == (stage_of[id] == at) }
    }
}

// A stage lasts as long as its longest step.
pub spec fn length_of(stage: Stage) -> Int {
  longest_job = stage.jobs.map(job => job.minutes).max() else 0
  longest_approval = stage.approvals.map(approval => approval.minutes).max() else 0
  max(longest_job, longest_approval)
}

pub spec fn minutes_of(stages: [Stage]) -> Int { stages.map(stage => length_of(stage)).sum() }

pub spec fn all_hold(jobs: [Job], stages: [Stage]) -> Bool {
  each_job_has_one_stage(jobs, stages)
    and no_stage_repeats_a_step(stages)
    and dependencies_run_earlier(jobs, stages)
    and rivals_never_meet(jobs, stages)
    and jobs_are_unchanged(jobs, stages)
    and approvals_are_unchanged(jobs, stages)
    and no_file_is_dropped(stages)
    and no_file_is_carried_needlessly(stages)
}
