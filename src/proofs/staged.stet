// What one built stage holds, and why the next one can read all that it needs from it.
part of staged

spec fn has_its_jobs(stage: Stage, at: Int, jobs: [Job], stage_of: [Size]) -> Bool {
  stage_of.size == jobs.size and every id, job in jobs { runs(stage, job) == (stage_of[id] == at) }
}

spec fn has_same_jobs(stage: Stage, jobs: [Job]) -> Bool {
  every written in stage.jobs {
    any job in jobs { not job.is_approval and is_same_job(written, job, jobs) }
  }
}

spec fn has_same_approvals(stage: Stage, jobs: [Job]) -> Bool {
  every written in stage.approvals {
    any job in jobs { is_same_approval(written, job) }
  }
}

spec fn has_its_carries(stage: Stage, at: Int, jobs: [Job], stage_of: [Size]) -> Bool {
  stage_of.size == jobs.size and every file: File {
    stage.carry.has(file) == any id, job in jobs {
      is_produced_by(file, job) and stage_of[id] < at and is_received_after(jobs, stage_of, id, at)
    }
  }
}

spec fn is_built(stage: Stage, at: Int, jobs: [Job], stage_of: [Size]) -> Bool {
  has_its_jobs(stage, at, jobs, stage_of)
    and has_same_jobs(stage, jobs)
    and has_same_approvals(stage, jobs)
    and repeats_no_step(stage)
    and has_its_carries(stage, at, jobs, stage_of)
}

// The file exists by the end of this stage, and a later one receives it.
spec fn is_due(file: File, at: Int, jobs: [Job], stage_of: [Size]) -> Bool {
  stage_of.size == jobs.size and any id, job in jobs {
    is_produced_by(file, job) and stage_of[id] <= at and is_received_after(jobs, stage_of, id, at)
  }
}

proof fn what_is_read_is_due(stage: Stage, at: Int, jobs: [Job], stage_of: [Size], file: File) {
  require is_built(stage, at, jobs, stage_of)
  require every id, job in jobs {
    every producer in job.files_from { producer < id and stage_of[producer] < stage_of[id] }
  }

  claim if reads(stage, file) { is_due(file, at - 1, jobs, stage_of) }
}

proof fn what_is_due_is_handed_on(
  stage: Stage,
  at: Int,
  jobs: [Job],
  stage_of: [Size],
  file: File,
) {
  require is_built(stage, at, jobs, stage_of), names_differ(jobs)
  claim if is_due(file, at, jobs, stage_of) { hands_on(stage, file) }
}

proof fn what_is_carried_is_received(
  stages: [Stage],
  at: Int,
  jobs: [Job],
  stage_of: [Size],
  file: File,
) {
  require 0 <= at < stages.size and stages[at].carry.has(file)
  require has_its_carries(stages[at], at, jobs, stage_of), names_differ(jobs)
  require rules.stages_match(jobs, stage_of, stages), rules.jobs_are_unchanged(jobs, stages)
  claim rules.is_received_later(file, at, stages)

  prove every id, job in jobs {
    if is_produced_by_any(file, jobs, job.files_from) {
      any written in stages[stage_of[id]].jobs { written.receives.has(file) }
    }
  }
}
