// Chooses the stages for a pipeline.
import ./pipeline { Job, Pipeline, has_no_priorities, unranked }
import ./placement { is_safe, place, place_earliest, respects_priorities }
import ./search
import ./timing { Timeline }

// Each job's stage, and the one that it would get if every priority were removed.
pub data Plan { stage_of: List<Size>, without_priorities: List<Size> }

pub fn Plan.new(pipeline: Pipeline) -> Plan {
  claim is_safe(pipeline.jobs, result.stage_of) and respects_priorities(pipeline, result.stage_of)
  claim result.stage_of == place_earliest(pipeline)
    or is_better(
      pipeline.jobs,
      timing.in_stages(pipeline.jobs, result.stage_of),
      timing.in_stages(pipeline.jobs, place_earliest(pipeline)),
    )

  stage_of = choose_stages(pipeline)
  if not pipeline.has_priorities() { return Plan { stage_of, without_priorities: stage_of } }

  // The search can miss the best plan, and that mustn't make a priority delay its own jobs.
  without_priorities = choose_stages(pipeline.without_priorities())
  adapted = adapt(pipeline, without_priorities)
  proof better_is_transitive(
    pipeline.jobs,
    timing.in_stages(pipeline.jobs, adapted),
    timing.in_stages(pipeline.jobs, stage_of),
    timing.in_stages(pipeline.jobs, place_earliest(pipeline)),
  )

  Plan { stage_of: better_of(pipeline, stage_of, adapted), without_priorities }
}

// Moves less important jobs out of the priority jobs' way, and drops any stage that's left empty.
fn adapt(pipeline: Pipeline, stage_of: [Size]) -> List<Size> {
  moved = place(pipeline, stage_of)
  in_use = Set.of(moved).keys().sorted()
  place(pipeline, moved.map(stage => in_use.partition_point(other => other < stage)))
}

// Jobs only leave their earliest stages if that's an improvement.
pub fn choose_stages(pipeline: Pipeline) -> List<Size> {
  claim is_safe(pipeline.jobs, result) and respects_priorities(pipeline, result)
  claim if has_no_priorities(pipeline.jobs) {
    timing.in_stages(pipeline.jobs, result).total
      <= timing.in_stages(pipeline.jobs, place_earliest(pipeline)).total
  }

  claim result == place_earliest(pipeline)
    or is_better(
      pipeline.jobs,
      timing.in_stages(pipeline.jobs, result),
      timing.in_stages(pipeline.jobs, place_earliest(pipeline)),
    )

  better_of(pipeline, place_earliest(pipeline), place(pipeline, search.propose(pipeline)))
}

// A tie goes to the first.
fn better_of(pipeline: Pipeline, take first: List<Size>, take second: List<Size>) -> List<Size> {
  jobs = pipeline.jobs
  if beats(jobs, timing.in_stages(jobs, second), timing.in_stages(jobs, first)) {
    second
  } else {
    first
  }
}

pub spec fn start_sum(jobs: [Job], number: Int, timeline: Timeline) -> Int {
  range_list(0, jobs.size).sum(id => {
    if jobs.get(id) is some(job) and job.priority == number {
      timeline.starts.get(id) else 0
    } else {
      0
    }
  })
}

pub spec fn are_tied_below(limit: Int, jobs: [Job], a: Timeline, b: Timeline) -> Bool {
  every number in 1..limit { start_sum(jobs, number, a) == start_sum(jobs, number, b) }
}

// The priority jobs' starts matter most, summed for each number. Then comes the pipeline's time,
// and then how long all its jobs wait to start.
pub spec fn is_better(jobs: [Job], a: Timeline, b: Timeline) -> Bool {
  (any number in 1..100 {
    are_tied_below(number, jobs, a, b) and start_sum(jobs, number, a) < start_sum(jobs, number, b)
  })
    or (are_tied_below(100, jobs, a, b)
      and (a.total < b.total or (a.total == b.total and a.starts.sum() < b.starts.sum())))
}

proof fn better_is_transitive(jobs: [Job], a: Timeline, b: Timeline, c: Timeline) {
  claim if is_better(jobs, a, b) and is_better(jobs, b, c) { is_better(jobs, a, c) }
}

fn beats(jobs: [Job], a: Timeline, b: Timeline) -> Bool {
  require a.starts.size == jobs.size and b.starts.size == jobs.size
  claim result == is_better(jobs, a, b)

  for number in 1..unranked {
    (of_a, of_b) = (add_starts(jobs, number, a), add_starts(jobs, number, b))
    if of_a != of_b { return of_a < of_b }
  }

  (a.total, a.starts.sum(start => i128(start))) < (b.total, b.starts.sum(start => i128(start)))
}

fn add_starts(jobs: [Job], number: Int, timeline: Timeline) -> i128 {
  require timeline.starts.size == jobs.size
  claim result == start_sum(jobs, number, timeline)

  var sum: i128 = 0
  for id, job in jobs {
    if job.priority == number { sum += timeline.starts[id] }
  }

  sum
}
