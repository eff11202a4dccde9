// A pipeline as the new service runs it: each stage finishes before the next begins.
part proofs/staged

import json { Json }
import ./pipeline { Step, Minutes, Pipeline, depends_on, files_come_from_upstream, names_differ }
import ./placement { dependencies_come_first, is_safe, stage_count }
import ./rules { hands_on, is_same_approval, is_same_job, reads, repeats_no_step, runs }
import ./transfers {
  File, files_of, is_produced_by, is_produced_by_any, is_received_after, producers_to_carry,
}

pub data StagedPipeline { name: Text, stages: List<Stage> }
pub data Stage { jobs: List<StagedJob>, approvals: List<StagedApproval>, carry: List<File> }

pub data StagedJob {
  name: Text,
  minutes: Minutes,
  exclusive: List<Text>,
  produces: List<Text>,
  receives: List<File>,
}

pub data StagedApproval { name: Text, minutes: Minutes }

pub data OutputDocument { pipelines: List<StagedPipeline> }

pub OutputDocument is Json

pub fn to_json(document: OutputDocument) -> Text {
  claim json.means(result, document)

  json.pretty(json.encode(document)) + "\n"
}

pub fn build(pipeline: Pipeline, stage_of: [Size]) -> StagedPipeline {
  proved require is_safe(pipeline.steps, stage_of)
  claim result.name == pipeline.name and result.stages.size == stage_count(stage_of)
  claim rules.stages_match(pipeline.steps, stage_of, result.stages)
  claim rules.each_step_has_one_stage(pipeline.steps, result.stages)
  claim rules.no_stage_repeats_a_step(result.stages)
  claim rules.dependencies_run_earlier(pipeline.steps, result.stages)
  claim rules.rivals_never_meet(pipeline.steps, result.stages)
  claim rules.jobs_are_unchanged(pipeline.steps, result.stages)
  claim rules.approvals_are_unchanged(pipeline.steps, result.stages)
  claim rules.no_file_is_dropped(result.stages)
  claim rules.no_file_is_carried_needlessly(result.stages)

  steps = pipeline.steps
  var stages = List<Stage>()
  for at in 0..stage_count(stage_of) {
    // All the rules follow from what each stage holds by itself.
    invariant every built, stage in stages { is_built(stage, built, steps, stage_of) }

    stages.push(build_stage(pipeline, stage_of, at))
  }

  prove every id, step in steps { runs(stages[stage_of[id]], step) }
  prove every id in 0..steps.size {
    every other in 0..steps.size {
      if depends_on(steps, id, other) { stage_of[other] < stage_of[id] }
    }
  } by {
    dependencies_come_first(steps, stage_of, id, other)
  }

  prove every at in 0..stages.size {
    every file: File {
      if reads(stages[at], file) { at > 0 and hands_on(stages[at - 1], file) }
    }
  } by {
    what_is_read_is_due(stages[at], at, steps, stage_of, file)
    if at > 0 {
      what_is_due_is_handed_on(stages[at - 1], at - 1, steps, stage_of, file)
    }
  }

  prove every at in 0..stages.size {
    every file: File {
      if stages[at].carry.has(file) { rules.is_received_later(file, at, stages) }
    }
  } by {
    what_is_carried_is_received(stages, at, steps, stage_of, file)
  }

  StagedPipeline { name: pipeline.name, stages }
}

fn build_stage(pipeline: Pipeline, stage_of: [Size], at: Size) -> Stage {
  require stage_of.size == pipeline.steps.size
  claim is_built(result, at, pipeline.steps, stage_of)

  steps = pipeline.steps
  var stage = Stage { jobs: [], approvals: [], carry: [] }
  for id, step in steps {
    invariant has_same_jobs(stage, steps) and has_same_approvals(stage, steps)
    invariant every other, other_step in steps {
      runs(stage, other_step) == (other < id and stage_of[other] == at)
    }

    if stage_of[id] != at { continue }
    if step.is_approval {
      stage.approvals.push(StagedApproval { name: step.name, minutes: step.minutes })
    } else {
      stage.jobs.push(staged_job(step, steps))
    }
  }

  stage.carry = files_of(steps, producers_to_carry(steps, stage_of, at))
  stage
}

fn staged_job(step: Step, steps: [Step]) -> StagedJob {
  claim is_same_job(result, step, steps)

  StagedJob {
    name: step.name,
    minutes: step.minutes,
    exclusive: step.environments,
    produces: step.produces,
    receives: files_of(steps, step.files_from),
  }
}
