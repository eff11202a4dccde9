// Chooses the stages for a pipeline.
import ./pipeline { Step, Pipeline, unranked }
import ./placement { is_safe, place, place_earliest, respects_priorities }
import ./search
import ./timing { Timeline }

// Each step's stage, and the one that it would get if every priority were removed.
pub data Plan { stage_of: List<Size>, without_priorities: List<Size> }

pub fn Plan.new(pipeline: Pipeline) -> Plan {
  claim is_safe(pipeline.steps, result.stage_of) and respects_priorities(pipeline, result.stage_of)
  claim result.stage_of == place_earliest(pipeline)
    or is_better(
      pipeline.steps,
      timing.in_stages(pipeline.steps, result.stage_of),
      timing.in_stages(pipeline.steps, place_earliest(pipeline)),
    )

  stage_of = choose_stages(pipeline)
  if not pipeline.has_priorities() { return Plan { stage_of, without_priorities: stage_of } }

  // The search can miss the best plan, and that mustn't make a priority delay its own jobs.
  without_priorities = choose_stages(pipeline.without_priorities())
  adapted = adapt(pipeline, without_priorities)
  proof better_is_transitive(
    pipeline.steps,
    timing.in_stages(pipeline.steps, adapted),
    timing.in_stages(pipeline.steps, stage_of),
    timing.in_stages(pipeline.steps, place_earliest(pipeline)),
  )

  Plan { stage_of: better_of(pipeline, stage_of, adapted), without_priorities }
}

// Moves less important steps out of the priority jobs' way, and drops any stage that's left empty.
fn adapt(pipeline: Pipeline, stage_of: [Size]) -> List<Size> {
  moved = place(pipeline, stage_of)
  in_use = Set.of(moved).keys().sorted()
  place(pipeline, moved.map(stage => in_use.partition_point(other => other < stage)))
}

// Steps only leave their earliest stages if that's an improvement.
pub fn choose_stages(pipeline: Pipeline) -> List<Size> {
  claim is_safe(pipeline.steps, result) and respects_priorities(pipeline, result)
  claim result == place_earliest(pipeline)
    or is_better(
      pipeline.steps,
      timing.in_stages(pipeline.steps, result),
      timing.in_stages(pipeline.steps, place_earliest(pipeline)),
    )

  better_of(pipeline, place_earliest(pipeline), place(pipeline, search.propose(pipeline)))
}

// A tie goes to the first.
fn better_of(pipeline: Pipeline, take first: List<Size>, take second: List<Size>) -> List<Size> {
  steps = pipeline.steps
  if beats(steps, timing.in_stages(steps, second), timing.in_stages(steps, first)) {
    second
  } else {
    first
  }
}

pub spec fn start_sum(steps: [Step], number: Int, timeline: Timeline) -> Int {
  range_list(0, steps.size).sum(id => {
    if steps.get(id) is some(step) and step.priority == number {
      timeline.starts.get(id) else 0
    } else {
      0
    }
  })
}

pub spec fn are_tied_below(limit: Int, steps: [Step], a: Timeline, b: Timeline) -> Bool {
  every number in 1..limit { start_sum(steps, number, a) == start_sum(steps, number, b) }
}

// The priority jobs' starts matter most, summed for each number. Then comes the pipeline's time,
// and then how long all its steps wait to start.
pub spec fn is_better(steps: [Step], a: Timeline, b: Timeline) -> Bool {
  (any number in 1..100 {
    are_tied_below(number, steps, a, b)
      and start_sum(steps, number, a) < start_sum(steps, number, b)
  })
    or (are_tied_below(100, steps, a, b)
      and (a.total < b.total or (a.total == b.total and a.starts.sum() < b.starts.sum())))
}

proof fn better_is_transitive(steps: [Step], a: Timeline, b: Timeline, c: Timeline) {
  claim if is_better(steps, a, b) and is_better(steps, b, c) { is_better(steps, a, c) }
}

fn beats(steps: [Step], a: Timeline, b: Timeline) -> Bool {
  require a.starts.size == steps.size and b.starts.size == steps.size
  claim result == is_better(steps, a, b)

  for number in 1..unranked {
    (of_a, of_b) = (add_starts(steps, number, a), add_starts(steps, number, b))
    if of_a != of_b { return of_a < of_b }
  }

  (a.total, a.starts.sum(start => i128(start))) < (b.total, b.starts.sum(start => i128(start)))
}

fn add_starts(steps: [Step], number: Int, timeline: Timeline) -> i128 {
  require timeline.starts.size == steps.size
  claim result == start_sum(steps, number, timeline)

  var sum: i128 = 0
  for id, step in steps {
    if step.priority == number { sum += timeline.starts[id] }
  }

  sum
}
