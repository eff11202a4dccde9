// The rules in NOTES.md, stated between the old steps and the stages that are written. They find
// steps by name, as the new service does, and know nothing of how the stages were chosen.
import ./pipeline { Step, depends_on, leads_to }
import ./staged { StagedApproval, StagedJob, Stage }
import ./transfers { File, is_produced_by_any }

// An approval only counts if it's still an approval.
pub spec fn runs(stage: Stage, step: Step) -> Bool {
  if step.is_approval {
    any written in stage.approvals { written.name == step.name }
  } else {
    any written in stage.jobs { written.name == step.name }
  }
}

pub spec fn each_step_has_one_stage(steps: [Step], stages: [Stage]) -> Bool {
  every step in steps {
    (any stage in stages { runs(stage, step) }) and not runs_twice(stages, step)
  }
}

spec fn runs_twice(stages: [Stage], step: Step) -> Bool {
  any at, stage in stages {
    runs(stage, step) and any earlier in 0..at { runs(stages[earlier], step) }
  }
}

pub spec fn repeats_no_step(stage: Stage) -> Bool {
  stage.jobs.all_distinct(job => job.name)
    and stage.approvals.all_distinct(approval => approval.name)
}

pub spec fn no_stage_repeats_a_step(stages: [Stage]) -> Bool {
  every stage in stages { repeats_no_step(stage) }
}

// An approval guards all that depends on it, so this also says that none is escaped.
pub spec fn dependencies_run_earlier(steps: [Step], stages: [Stage]) -> Bool {
  every id, step in steps {
    every other in 0..steps.size {
      if depends_on(steps, id, other) { runs_after(stages, step, steps[other]) }
    }
  }
}

pub spec fn runs_after(stages: [Stage], step: Step, other: Step) -> Bool {
  every at, stage in stages {
    if runs(stage, step) {
      any earlier in 0..at { runs(stages[earlier], other) }
    }
  }
}

// Every step in an earlier stage than a priority job is a job at least as important, or something
// that such a job depends on.
pub spec fn priority_jobs_are_clear(steps: [Step], stages: [Stage]) -> Bool {
  every job in steps {
    every id, step in steps {
      if job.priority is some(number) and runs_after(stages, job, step) {
        any other, peer in steps {
          peer.priority is some(own) and own <= number and leads_to(steps, id, other)
        }
      }
    }
  }
}

pub spec fn rivals_never_meet(steps: [Step], stages: [Stage]) -> Bool {
  every stage in stages {
    every id, step in steps {
      every other in 0..id {
        if runs(stage, step) and runs(stage, steps[other]) {
          every environment in step.environments { not steps[other].environments.has(environment) }
        }
      }
    }
  }
}

pub spec fn is_same_job(written: StagedJob, step: Step, steps: [Step]) -> Bool {
  written.name == step.name
    and written.minutes == step.minutes
    and written.exclusive == step.environments
    and written.produces == step.produces
    and every file: File {
      written.receives.has(file) == is_produced_by_any(file, steps, step.files_from)
    }
}

pub spec fn jobs_are_unchanged(steps: [Step], stages: [Stage]) -> Bool {
  every stage in stages {
    every written in stage.jobs {
      any step in steps { not step.is_approval and is_same_job(written, step, steps) }
    }
  }
}

pub spec fn is_same_approval(written: StagedApproval, step: Step) -> Bool {
  step.is_approval and written.name == step.name and written.minutes == step.minutes
}

pub spec fn approvals_are_unchanged(steps: [Step], stages: [Stage]) -> Bool {
  every stage in stages {
    every written in stage.approvals {
      any step in steps { is_same_approval(written, step) }
    }
  }
}

pub spec fn reads(stage: Stage, file: File) -> Bool {
  stage.carry.has(file) or any job in stage.jobs { job.receives.has(file) }
}

pub spec fn hands_on(stage: Stage, file: File) -> Bool {
  stage.carry.has(file)
    or any job in stage.jobs { job.name == file.from and job.produces.has(file.name) }
}

pub spec fn no_file_is_dropped(stages: [Stage]) -> Bool {
  every at, stage in stages {
    every file: File {
      if reads(stage, file) { at > 0 and hands_on(stages[at - 1], file) }
    }
  }
}

pub spec fn is_received_later(file: File, at: Int, stages: [Stage]) -> Bool {
  any later, stage in stages {
    later > at and any job in stage.jobs { job.receives.has(file) }
  }
}

pub spec fn no_file_is_carried_needlessly(stages: [Stage]) -> Bool {
  every at, stage in stages {
    every file: File {
      if stage.carry.has(file) { is_received_later(file, at, stages) }
    }
  }
}

// The report is made from `stage_of`, so that has to give the stage in which each step is written.
pub spec fn stages_match(steps: [Step], stage_of: [Size], stages: [Stage]) -> Bool {
  stage_of.size == steps.size
    and (every at in stage_of { at < stages.size })
    and every at, stage in stages {
      every id, step in steps { runs(stage, step) == (stage_of[id] == at) }
    }
}

// A stage lasts as long as its longest step.
pub spec fn length_of(stage: Stage) -> Int {
  longest_job = stage.jobs.map(job => job.minutes).max() else 0
  longest_approval = stage.approvals.map(approval => approval.minutes).max() else 0
  max(longest_job, longest_approval)
}

pub spec fn minutes_of(stages: [Stage]) -> Int { stages.map(stage => length_of(stage)).sum() }

pub spec fn all_hold(steps: [Step], stages: [Stage]) -> Bool {
  each_step_has_one_stage(steps, stages)
    and no_stage_repeats_a_step(stages)
    and dependencies_run_earlier(steps, stages)
    and rivals_never_meet(steps, stages)
    and jobs_are_unchanged(steps, stages)
    and approvals_are_unchanged(steps, stages)
    and no_file_is_dropped(stages)
    and no_file_is_carried_needlessly(stages)
}
