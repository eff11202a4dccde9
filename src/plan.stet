// Chooses the stages for a pipeline.
import ./pipeline { Pipeline }
import ./placement { is_safe, place, place_earliest }
import ./search
import ./timing

// Jobs only leave their earliest stages if that's an improvement.
pub fn choose_stages(pipeline: Pipeline) -> List<Size> {
  claim is_safe(pipeline.jobs, result)
  claim timing.in_stages(pipeline.jobs, result).total
    <= timing.in_stages(pipeline.jobs, place_earliest(pipeline)).total
  claim result == place_earliest(pipeline)
    or cost(pipeline, result) < cost(pipeline, place_earliest(pipeline))

  earliest = place_earliest(pipeline)
  shifted = place(pipeline, search.propose(pipeline.jobs))
  if cost(pipeline, shifted) < cost(pipeline, earliest) { shifted } else { earliest }
}

// The pipeline's time matters most, and then how long all its jobs wait to start.
fn cost(pipeline: Pipeline, stage_of: [Size]) -> (Int, i128) {
  timeline = timing.in_stages(pipeline.jobs, stage_of)
  (timeline.total, timeline.starts.sum(start => i128(start)))
}
