// When each step typically starts, in the old service and in the new one. Times are minutes from
// the start of the pipeline, and both services are taken to have enough runners.
import ./pipeline { Step, Pipeline }
import ./placement { stage_count }

pub data Timeline { starts: List<Int>, total: Int }

// `turns` counts the steps that started before each one, since several can start in one minute.
pub data OldRun { timeline: Timeline, turns: List<Size> }

// In the old service, a step starts once its needs have finished and its environments are free.
pub fn in_graph(pipeline: Pipeline) -> OldRun {
  steps = pipeline.steps
  var starts = List.filled(steps.size, 0), total = 0, turns = List<Size>.filled(steps.size, 0)
  var ends = List<Int?>.filled(steps.size, none)

  // This is when all of each step's environments are free.
  var free_at = List.filled(steps.size, 0)
  for started in 0..steps.size {
    turn = next_turn(steps, ends, free_at) else panic("a graph without cycles has a ready step")
    turns[turn.id] = started
    end = turn.start + steps[turn.id].minutes
    starts[turn.id] = turn.start
    ends[turn.id] = end
    total = max(total, end)
    for rival in pipeline.rivals[turn.id].iter() { free_at[rival] = max(free_at[rival], end) }
  }

  OldRun { timeline: Timeline { starts, total }, turns }
}

// The order of these fields gives a free environment to the step that has been ready longest.
data Turn { start: Int, ready: Int, id: Size }

Turn is Ordered

fn next_turn(steps: [Step], ends: [Int?], free_at: [Int]) -> Turn? {
  var turns = List<Turn>()
  for id, step in steps {
    if ends[id] is not none { continue }
    ready = ready_at(step, ends) else continue
    turns.push(Turn { start: max(ready, free_at[id]), ready, id })
  }

  turns.min()
}

// Returns none if one of the step's needs hasn't started.
fn ready_at(step: Step, ends: [Int?]) -> Int? {
  var ready = 0
  for need in step.needs { ready = max(ready, try ends[need]) }
  ready
}

// A stage lasts as long as its longest step.
pub spec fn is_length(minutes: Int, at: Int, steps: [Step], stage_of: [Size]) -> Bool {
  stage_of.size <= steps.size
    and minutes >= 0
    and (every id, stage in stage_of { stage != at or steps[id].minutes <= minutes })
    and (minutes == 0 or any id, stage in stage_of { stage == at and steps[id].minutes == minutes })
}

pub fn stage_minutes(steps: [Step], stage_of: [Size]) -> List<Int> {
  require stage_of.size == steps.size
  claim result.size == stage_count(stage_of)
  claim every at, minutes in result { is_length(minutes, at, steps, stage_of) }

  var minutes = List.filled(stage_count(stage_of), 0)
  for id, stage in stage_of { minutes[stage] = max(minutes[stage], Int(steps[id].minutes)) }

  minutes
}

pub fn in_stages(steps: [Step], stage_of: [Size]) -> Timeline {
  require stage_of.size == steps.size
  claim result.total == stage_minutes(steps, stage_of).sum()
  claim result.starts.size == steps.size and every id, stage in stage_of {
    result.starts[id] == stage_minutes(steps, stage_of)[..stage].sum()
  }

  lengths = stage_minutes(steps, stage_of)
  var stage_starts = List<Int>(), total = 0
  for at, minutes in lengths {
    invariant stage_starts.size == at and total == lengths[..at].sum()
    invariant every earlier, start in stage_starts { start == lengths[..earlier].sum() }

    stage_starts.push(total)
    total += minutes
  }

  Timeline { starts: stage_of.map(stage => stage_starts[stage]), total }
}
