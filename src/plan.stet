// Chooses the stages for a pipeline.
import ./pipeline { Pipeline, has_no_priorities, unranked }
import ./placement { is_safe, place, place_earliest, respects_priorities }
import ./search
import ./timing

// Each job's stage, and the one that it would get if every priority were removed.
pub data Plan { stage_of: List<Size>, without_priorities: List<Size> }

pub fn Plan.new(pipeline: Pipeline) -> Plan {
  stage_of = choose_stages(pipeline)
  if not pipeline.has_priorities() { return Plan { stage_of, without_priorities: stage_of } }

  // The search can miss the best plan, and that mustn't make a priority delay its own jobs.
  without_priorities = choose_stages(pipeline.without_priorities())
  adapted = adapt(pipeline, without_priorities)
  Plan { stage_of: better_of(pipeline, stage_of, adapted), without_priorities }
}

// Moves less important jobs out of the priority jobs' way, and drops any stage that's left empty.
fn adapt(pipeline: Pipeline, stage_of: [Size]) -> List<Size> {
  moved = place(pipeline, stage_of)
  in_use = Set.of(moved).keys().sorted()
  place(pipeline, moved.map(stage => in_use.partition_point(other => other < stage)))
}

// Jobs only leave their earliest stages if that's an improvement.
pub fn choose_stages(pipeline: Pipeline) -> List<Size> {
  claim is_safe(pipeline.jobs, result) and respects_priorities(pipeline, result)
  claim if has_no_priorities(pipeline.jobs) {
    timing.in_stages(pipeline.jobs, result).total
      <= timing.in_stages(pipeline.jobs, place_earliest(pipeline)).total
  }

  claim result == place_earliest(pipeline)
    or cost(pipeline, result) < cost(pipeline, place_earliest(pipeline))

  better_of(pipeline, place_earliest(pipeline), place(pipeline, search.propose(pipeline)))
}

// A tie goes to the first.
fn better_of(pipeline: Pipeline, take first: List<Size>, take second: List<Size>) -> List<Size> {
  if cost(pipeline, second) < cost(pipeline, first) { second } else { first }
}

// The priority jobs' starts matter most, summed for each number. Then comes the pipeline's time,
// and then how long all its jobs wait to start.
fn cost(pipeline: Pipeline, stage_of: [Size]) -> (List<i128>, Int, i128) {
  timeline = timing.in_stages(pipeline.jobs, stage_of)
  var start_sums = List<i128>.filled(unranked, 0)
  for id, job in pipeline.jobs {
    if job.priority is some(number) { start_sums[number] += timeline.starts[id] }
  }

  (start_sums, timeline.total, timeline.starts.sum(start => i128(start)))
}
