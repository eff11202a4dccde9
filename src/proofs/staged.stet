// What one built stage holds, and why the next one can read all that it needs from it.
part of staged

spec fn has_its_steps(stage: Stage, at: Int, steps: [Step], stage_of: [Size]) -> Bool {
  stage_of.size == steps.size
    and every id, step in steps { runs(stage, step) == (stage_of[id] == at) }
}

spec fn has_same_jobs(stage: Stage, steps: [Step]) -> Bool {
  every written in stage.jobs {
    any step in steps { not step.is_approval and is_same_job(written, step, steps) }
  }
}

spec fn has_same_approvals(stage: Stage, steps: [Step]) -> Bool {
  every written in stage.approvals {
    any step in steps { is_same_approval(written, step) }
  }
}

spec fn has_its_carries(stage: Stage, at: Int, steps: [Step], stage_of: [Size]) -> Bool {
  stage_of.size == steps.size and every file: File {
    stage.carry.has(file) == any id, step in steps {
      is_produced_by(file, step)
        and stage_of[id] < at
        and is_received_after(steps, stage_of, id, at)
    }
  }
}

spec fn is_built(stage: Stage, at: Int, steps: [Step], stage_of: [Size]) -> Bool {
  has_its_steps(stage, at, steps, stage_of)
    and has_same_jobs(stage, steps)
    and has_same_approvals(stage, steps)
    and repeats_no_step(stage)
    and has_its_carries(stage, at, steps, stage_of)
}

// The file exists by the end of this stage, and a later one receives it.
spec fn is_due(file: File, at: Int, steps: [Step], stage_of: [Size]) -> Bool {
  stage_of.size == steps.size and any id, step in steps {
    is_produced_by(file, step) and stage_of[id] <= at and is_received_after(steps, stage_of, id, at)
  }
}

proof fn what_is_read_is_due(stage: Stage, at: Int, steps: [Step], stage_of: [Size], file: File) {
  require is_built(stage, at, steps, stage_of)
  require every id, step in steps {
    every producer in step.files_from { producer < id and stage_of[producer] < stage_of[id] }
  }

  claim if reads(stage, file) { is_due(file, at - 1, steps, stage_of) }
}

proof fn what_is_due_is_handed_on(
  stage: Stage,
  at: Int,
  steps: [Step],
  stage_of: [Size],
  file: File,
) {
  require is_built(stage, at, steps, stage_of), names_differ(steps)
  claim if is_due(file, at, steps, stage_of) { hands_on(stage, file) }
}

proof fn what_is_carried_is_received(
  stages: [Stage],
  at: Int,
  steps: [Step],
  stage_of: [Size],
  file: File,
) {
  require 0 <= at < stages.size and stages[at].carry.has(file)
  require has_its_carries(stages[at], at, steps, stage_of), names_differ(steps)
  require rules.stages_match(steps, stage_of, stages), rules.jobs_are_unchanged(steps, stages)
  claim rules.is_received_later(file, at, stages)

  prove every id, step in steps {
    if is_produced_by_any(file, steps, step.files_from) {
      any written in stages[stage_of[id]].jobs { written.receives.has(file) }
    }
  }
}
