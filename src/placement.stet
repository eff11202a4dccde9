// Assigns steps to stages. An assignment, `stage_of`, lists each step's stage, counting from 0.
part proofs/placement

import ./environments { are_rivals }
import ./pipeline { Step, Pipeline, depending_is_transitive, depends_on, unranked }

pub spec fn follows_needs(steps: [Step], stage_of: [Size]) -> Bool {
  stage_of.size == steps.size and every id, step in steps {
    every need in step.needs { need < id and stage_of[need] < stage_of[id] }
  }
}

pub spec fn separates_rivals(steps: [Step], stage_of: [Size]) -> Bool {
  stage_of.size == steps.size and every id, step in steps {
    every other in 0..id {
      if are_rivals(step, steps[other]) { stage_of[other] != stage_of[id] }
    }
  }
}

pub spec fn is_safe(steps: [Step], stage_of: [Size]) -> Bool {
  follows_needs(steps, stage_of) and separates_rivals(steps, stage_of)
}

// Only steps of rank N or lower are in an earlier stage than a job of priority N.
pub spec fn respects_priorities(pipeline: Pipeline, stage_of: [Size]) -> Bool {
  stage_of.size == pipeline.steps.size and every id, rank in pipeline.ranks {
    every other, step in pipeline.steps {
      if step.priority is some(number) and stage_of[id] < stage_of[other] { rank <= number }
    }
  }
}

// Steps take turns by rank, and then in the list's order.
pub spec fn goes_before(pipeline: Pipeline, other: Int, rank: Int, id: Int) -> Bool {
  pipeline.ranks.get(other) is some(own) and (own < rank or (own == rank and other < id))
}

// The step needs one that's in this stage or a later one, has a rival in it whose turn came first,
// or would come before a job whose priority number is below its rank.
pub spec fn is_closed_to(pipeline: Pipeline, id: Int, at: Int, stage_of: [Size]) -> Bool {
  steps = pipeline.steps
  stage_of.size == steps.size
    and pipeline.ranks.get(id) is some(rank)
    and any other, step in steps {
      (stage_of[other] >= at and steps[id].needs.has(other))
        or (stage_of[other] == at
          and are_rivals(steps[id], step)
          and goes_before(pipeline, other, rank, id))
        or (stage_of[other] > at and step.priority is some(number) and number < rank)
    }
}

// The step is in the first stage that's open to it, counting from `wish`.
pub spec fn is_first_open(pipeline: Pipeline, id: Int, wish: Int, stage_of: [Size]) -> Bool {
  stage_of.get(id) is some(stage)
    and not is_closed_to(pipeline, id, stage, stage_of)
    and every at in wish..stage { is_closed_to(pipeline, id, at, stage_of) }
}

// No step could go in an earlier stage, given where those whose turns came first are.
pub spec fn is_earliest(pipeline: Pipeline, stage_of: [Size]) -> Bool {
  every id in 0..pipeline.steps.size { is_first_open(pipeline, id, 0, stage_of) }
}

// Puts each step in the first safe stage that isn't before the one wished for it. The result is
// safe whatever the wishes are, so the code that chooses them needn't be trusted.
pub fn place(pipeline: Pipeline, wishes: [Size]) -> List<Size> {
  require wishes.size == pipeline.steps.size
  claim is_safe(pipeline.steps, result) and respects_priorities(pipeline, result)
  claim every id, wish in wishes { is_first_open(pipeline, id, wish, result) }

  var stage_of = List<Size>.filled(wishes.size, 0)
  for rank in 1..unranked + 1 {
    // A step never moves once it's placed, so the steps whose turns are over stay settled.
    invariant are_settled(pipeline, rank, 0, wishes, stage_of)

    for id, wish in wishes {
      invariant are_settled(pipeline, rank, id, wishes, stage_of)

      if pipeline.ranks[id] != rank { continue }
      spec before = stage_of
      stage_of[id] = first_safe_stage(pipeline, id, wish, stage_of)
      proof one_more_is_settled(pipeline, id, wishes, before, stage_of)
    }
  }

  stage_of
}

pub fn place_earliest(pipeline: Pipeline) -> List<Size> {
  claim is_safe(pipeline.steps, result) and respects_priorities(pipeline, result)
  claim is_earliest(pipeline, result)

  place(pipeline, List.filled(pipeline.steps.size, 0))
}

pub fn stage_count(stage_of: [Size]) -> Size {
  claim every stage in stage_of { stage < result }

  if stage_of.max() is some(last) { last + 1 } else { 0 }
}

// This only reads the stages of the steps whose turns came before this one's.
fn first_safe_stage(pipeline: Pipeline, id: Size, wish: Size, stage_of: [Size]) -> Size {
  require stage_of.size == pipeline.steps.size and id < stage_of.size
  claim not is_closed_to(pipeline, id, result, stage_of)
  claim every at in wish..result { is_closed_to(pipeline, id, at, stage_of) }

  steps = pipeline.steps
  step = steps[id]
  rank = pipeline.ranks[id]
  var stage = wish, taken = Set<Size>()
  for other, placed in steps {
    invariant every seen in 0..other {
      if are_rivals(step, steps[seen]) and goes_before(pipeline, seen, rank, id) {
        taken.has(stage_of[seen])
      }
    }

    invariant every seen in 0..other {
      if steps[seen].priority is some(number) and number < rank { stage_of[seen] <= stage }
    }

    invariant every at in taken { is_closed_to(pipeline, id, at, stage_of) }

    if (pipeline.ranks[other], other) >= (rank, id) { continue }
    if pipeline.rivals[id].has(other) { taken.add(stage_of[other]) }
    if placed.priority is some(number) and number < rank { stage = max(stage, stage_of[other]) }
  }

  spec after_priority_jobs = stage
  for need in step.needs {
    invariant stage >= after_priority_jobs

    stage = max(stage, stage_of[need] + 1)
  }

  spec after_needs = stage
  prove every need in step.needs { stage_of[need] < after_needs }
  while taken.has(stage) { stage += 1 }

  stage
}

// An approval guards all that depends on it, however indirectly, so this is why none is escaped.
pub proof fn dependencies_come_first(steps: [Step], stage_of: [Size], id: Int, other: Int) {
  require follows_needs(steps, stage_of)
  claim if depends_on(steps, id, other) { 0 <= other < id and stage_of[other] < stage_of[id] }
  decreases id

  if 0 <= id < steps.size {
    prove every need in steps[id].needs {
      if depends_on(steps, need, other) { 0 <= other < need and stage_of[other] < stage_of[need] }
    } by {
      dependencies_come_first(steps, stage_of, need, other)
    }
  }
}
