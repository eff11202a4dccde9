// One pipeline's conversion, from which both the output and the report are made.
part proofs/migration

import ./pipeline { Step, Pipeline, has_no_priorities, names_differ }
import ./placement { place_earliest, stage_count }
import ./plan { Plan, is_better }
import ./retirement { Remainder, is_remainder }
import ./rules
import ./staged { Stage, StagedPipeline }
import ./timing { Timeline }

// Only `before` has the retired jobs. Ids are those of `remaining`, unless they're called old.
pub type Migration {
  pub readonly before: Frozen<Pipeline>,
  pub readonly remaining: Frozen<Pipeline>,  // If no job is retired, the two share one graph.
  pub readonly old_ids: List<Size>,
  pub readonly stage_of: List<Size>,
  pub readonly after: StagedPipeline,
  pub readonly without_priorities: Timeline,
}
  claim @after.name == @before.name
  claim is_remainder(@remaining.steps, @old_ids, @before)
  claim rules.all_hold(@remaining.steps, @after.stages)
  claim rules.priority_jobs_are_clear(@remaining.steps, @after.stages)
  claim rules.stages_match(@remaining.steps, @stage_of, @after.stages)
  claim @after.stages.size == stage_count(@stage_of)

pub fn Migration.new(take pipeline: Pipeline) -> Migration {
  claim result.before.name == old pipeline.name and result.before.steps == old pipeline.steps
  claim result.before.retired == old pipeline.retired

  // Steps only leave their earliest safe stages for a better plan.
  claim result.stage_of == place_earliest(result.remaining)
    or is_better(
      result.remaining.steps,
      result.timeline(),
      timing.in_stages(result.remaining.steps, place_earliest(result.remaining)),
    )

  // Shifting steps never makes a pipeline slower, unless it's for a priority job's sake.
  claim if has_no_priorities(result.remaining.steps) {
    result.timeline().total
      <= timing.in_stages(result.remaining.steps, place_earliest(result.remaining)).total
  }

  before = Frozen.of(pipeline)
  Remainder { pipeline: remaining, old_ids } = Remainder(before)
  plan = Plan(remaining)
  stage_of = plan.stage_of
  without_priorities = timing.in_stages(remaining.steps, plan.without_priorities)
  after = staged.build(remaining, stage_of)
  Migration { before, remaining, old_ids, stage_of, after, without_priorities }
}

// When each step starts in the stages that are written, and when the last of those ends.
pub fn Migration.timeline(self) -> Timeline {
  claim result.total == rules.minutes_of(@after.stages)
  claim result.starts.size == @stage_of.size
    and every id, at in @stage_of { result.starts[id] == rules.minutes_of(@after.stages[..at]) }

  spec lengths = timing.stage_minutes(@remaining.steps, @stage_of)
  proof lengths_are_as_written(@remaining.steps, @stage_of, @after.stages, lengths)
  timing.in_stages(@remaining.steps, @stage_of)
}

// The steps' ids, in the order of the report's schedule.
pub fn Migration.in_stage_order(self) -> List<Size> {
  claim every id: Size { result.has(id) == (id < @stage_of.size) }

  List.filled_by(@stage_of.size, id => Size(id)).sorted_by(id => @stage_of[id])
}
