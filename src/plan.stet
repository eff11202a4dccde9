// Chooses the stages for a pipeline.
import ./pipeline { Pipeline, has_no_priorities, unranked }
import ./placement { is_safe, place, place_earliest, respects_priorities }
import ./search
import ./timing

// Each job's stage, and the one that it would get if every priority were removed.
pub data Plan { stage_of: List<Size>, without_priorities: List<Size> }

pub fn Plan.new(pipeline: Pipeline) -> Plan {
  stage_of = choose_stages(pipeline)
  if not pipeline.has_priorities() { return Plan { stage_of, without_priorities: stage_of } }

  Plan { stage_of, without_priorities: choose_stages(pipeline.without_priorities()) }
}

// Jobs only leave their earliest stages if that's an improvement.
pub fn choose_stages(pipeline: Pipeline) -> List<Size> {
  claim is_safe(pipeline.jobs, result) and respects_priorities(pipeline, result)
  claim if has_no_priorities(pipeline.jobs) {
    timing.in_stages(pipeline.jobs, result).total
      <= timing.in_stages(pipeline.jobs, place_earliest(pipeline)).total
  }

  claim result == place_earliest(pipeline)
    or cost(pipeline, result) < cost(pipeline, place_earliest(pipeline))

  earliest = place_earliest(pipeline)
  shifted = place(pipeline, search.propose(pipeline))
  if cost(pipeline, shifted) < cost(pipeline, earliest) { shifted } else { earliest }
}

// The priority jobs' starts matter most, summed for each number. Then comes the pipeline's time,
// and then how long all its jobs wait to start.
fn cost(pipeline: Pipeline, stage_of: [Size]) -> (List<i128>, Int, i128) {
  timeline = timing.in_stages(pipeline.jobs, stage_of)
  var start_sums = List<i128>.filled(unranked, 0)
  for id, job in pipeline.jobs {
    if job.priority is some(number) { start_sums[number] += timeline.starts[id] }
  }

  (start_sums, timeline.total, timeline.starts.sum(start => i128(start)))
}
