// One pipeline's conversion, from which both the output and the report are made.
import ./pipeline { Pipeline }
import ./plan
import ./rules
import ./staged { StagedPipeline }

pub type Migration {
  pub readonly before: Pipeline,
  pub readonly stage_of: List<Size>,
  pub readonly after: StagedPipeline,
}
  claim @after.name == @before.name
  claim rules.all_hold(@before.jobs, @after.stages)
  claim rules.stages_match(@before.jobs, @stage_of, @after.stages)

pub fn Migration.new(take pipeline: Pipeline) -> Migration {
  claim result.before.name == old pipeline.name and result.before.jobs == old pipeline.jobs

  stage_of = plan.choose_stages(pipeline)
  after = staged.build(pipeline, stage_of)
  Migration { before: pipeline, stage_of, after }
}
