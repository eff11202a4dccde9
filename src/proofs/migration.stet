// Why the times that are worked out from `stage_of` are those of the written stages.
part of migration

proof fn length_is_as_written(
  jobs: [Job],
  stage_of: [Size],
  stages: [Stage],
  at: Int,
  minutes: Int,
) {
  require names_differ(jobs), rules.stages_match(jobs, stage_of, stages)
  require rules.jobs_are_unchanged(jobs, stages), rules.approvals_are_unchanged(jobs, stages)
  require 0 <= at < stages.size, timing.is_length(minutes, at, jobs, stage_of)
  claim minutes == rules.length_of(stages[at])

  prove every step in stages[at].jobs { step.minutes <= minutes }
  prove every step in stages[at].approvals { step.minutes <= minutes }
  prove minutes == 0
    or (any step in stages[at].jobs { step.minutes == minutes })
    or any step in stages[at].approvals { step.minutes == minutes }
}

proof fn lengths_are_as_written(jobs: [Job], stage_of: [Size], stages: [Stage], lengths: [Int]) {
  require names_differ(jobs), rules.stages_match(jobs, stage_of, stages)
  require rules.jobs_are_unchanged(jobs, stages), rules.approvals_are_unchanged(jobs, stages)
  require lengths.size == stages.size
  require every at, minutes in lengths { timing.is_length(minutes, at, jobs, stage_of) }
  claim lengths.sum() == rules.minutes_of(stages)
  claim every at in 0..stages.size { lengths[..at].sum() == rules.minutes_of(stages[..at]) }

  prove every at in 0..stages.size { lengths[at] == rules.length_of(stages[at]) } by {
    length_is_as_written(jobs, stage_of, stages, at, lengths[at])
  }

  prove lengths == stages.map(stage => rules.length_of(stage))
}
