// Why the times that are worked out from `stage_of` are those of the written stages.
part of migration

proof fn lengths_are_as_written(steps: [Step], stage_of: [Size], stages: [Stage], lengths: [Int]) {
  require names_differ(steps), rules.stages_match(steps, stage_of, stages)
  require rules.jobs_are_unchanged(steps, stages), rules.approvals_are_unchanged(steps, stages)
  require lengths.size == stages.size
  require every at, minutes in lengths { timing.is_length(minutes, at, steps, stage_of) }
  claim lengths.sum() == rules.minutes_of(stages)
  claim every at in 0..stages.size { lengths[..at].sum() == rules.minutes_of(stages[..at]) }

  prove every at in 0..stages.size { lengths[at] == rules.length_of(stages[at]) }
}
