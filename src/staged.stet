// A pipeline as the new service runs it: each stage finishes before the next begins.
import json { Json }
import ./pipeline { Job, Minutes, Pipeline, depends_on }
import ./placement { dependencies_come_first, is_safe, stage_count }
import ./rules { runs }

pub data StagedPipeline { name: Text, stages: List<Stage> }
pub data Stage { jobs: List<JobStep>, approvals: List<ApprovalStep> }
pub data JobStep { name: Text, minutes: Minutes, exclusive: List<Text> }
pub data ApprovalStep { name: Text, minutes: Minutes }

data Document { pipelines: List<StagedPipeline> }

Document is Json

pub fn to_json(take pipelines: List<StagedPipeline>) -> Text {
  json.pretty(json.encode(Document { pipelines })) + "\n"
}

pub fn build(pipeline: Pipeline, stage_of: [Size]) -> StagedPipeline {
  proved require is_safe(pipeline.jobs, stage_of)
  claim rules.each_job_has_one_stage(pipeline.jobs, result.stages)
  claim rules.dependencies_run_earlier(pipeline.jobs, result.stages)
  claim rules.rivals_never_meet(pipeline.jobs, result.stages)

  jobs = pipeline.jobs
  var stages = List<Stage>()
  for at in 0..stage_count(stage_of) {
    invariant stages.size == at
    invariant every built, stage in stages { has_its_jobs(stage, built, jobs, stage_of) }

    stages.push(build_stage(pipeline, stage_of, at))
  }

  prove every id, job in jobs { runs(stages[stage_of[id]], job) }
  prove every id in 0..jobs.size {
    every other in 0..jobs.size {
      if depends_on(jobs, id, other) { stage_of[other] < stage_of[id] }
    }
  } by {
    dependencies_come_first(jobs, stage_of, id, other)
  }

  StagedPipeline { name: pipeline.name, stages }
}

spec fn has_its_jobs(stage: Stage, at: Int, jobs: [Job], stage_of: [Size]) -> Bool {
  stage_of.size == jobs.size and every id, job in jobs { runs(stage, job) == (stage_of[id] == at) }
}

fn build_stage(pipeline: Pipeline, stage_of: [Size], at: Size) -> Stage {
  require stage_of.size == pipeline.jobs.size
  claim has_its_jobs(result, at, pipeline.jobs, stage_of)

  var stage = Stage { jobs: [], approvals: [] }
  for id, job in pipeline.jobs {
    invariant every other, other_job in pipeline.jobs {
      runs(stage, other_job) == (other < id and stage_of[other] == at)
    }

    if stage_of[id] != at { continue }
    if job.is_approval {
      stage.approvals.push(ApprovalStep { name: job.name, minutes: job.minutes })
    } else {
      stage.jobs.push(JobStep { name: job.name, minutes: job.minutes, exclusive: job.environments })
    }
  }

  stage
}
