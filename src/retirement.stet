// Takes the retired jobs out of a graph. A step still depends on all the others that it did, so a
// job can't escape an approval because the job between them was retired.
part proofs/retirement

import bitset { BitSet }
import ./pipeline {
  Step, Pipeline, dependencies_are_earlier, depending_is_transitive, depends_on, leads_to,
}
import ./transfers { File, is_produced_by_any }

// The steps that remain, in the order that they had, and the id that each had in the old graph.
pub data Remainder { pipeline: Frozen<Pipeline>, old_ids: List<Size> }

// The steps are just those that aren't retired. Each is as it was, and depends on the same others.
pub spec fn is_remainder(steps: [Step], old_ids: [Size], before: Pipeline) -> Bool {
  steps.size == old_ids.size
    and are_remaining(old_ids, before)
    and (every id, step in steps {
      is_unchanged(step, steps, before.steps[old_ids[id]], before.steps)
    })
    and every id, old_id in old_ids {
      every other, old_other in old_ids {
        depends_on(steps, id, other) == depends_on(before.steps, old_id, old_other)
      }
    }
}

pub spec fn are_remaining(old_ids: [Size], before: Pipeline) -> Bool {
  (every id, old_id in old_ids {
    old_id < before.steps.size and every earlier in 0..id { old_ids[earlier] < old_id }
  }) and every old_id, step in before.steps { old_ids.has(old_id) != before.retired.has(step.name) }
}

pub spec fn has_same_details(step: Step, was: Step) -> Bool {
  step.name == was.name
    and step.minutes == was.minutes
    and step.is_approval == was.is_approval
    and step.priority == was.priority
    and step.environments == was.environments
    and step.produces == was.produces
    and step.omits_files_from == was.omits_files_from
}

pub spec fn is_unchanged(step: Step, steps: [Step], was: Step, old_steps: [Step]) -> Bool {
  has_same_details(step, was) and every file: File {
    is_produced_by_any(file, steps, step.files_from)
      == is_produced_by_any(file, old_steps, was.files_from)
  }
}

pub fn Remainder.new(before: Frozen<Pipeline>) -> Remainder {
  claim result.pipeline.name == before.name
  claim is_remainder(result.pipeline.steps, result.old_ids, before)
  claim if before.retired.is_empty() { identical(result.pipeline, before) }

  (old_ids, new_ids) = renumber(before)
  if before.retired.is_empty() { return Remainder { pipeline: before, old_ids } }

  var steps = List<Step>()
  for id, old_id in old_ids {
    invariant steps.size == id
      and every done, step in steps { is_renumbered(step, before.steps[old_ids[done]], new_ids) }

    step = before.steps[old_id]
    steps.push(Step {
      ..step,
      needs: remaining_needs(before, old_ids, id),
      files_from: step.files_from.filter_map(producer => new_ids[producer]),
    })
  }

  proof renumbering_changes_nothing(before, steps, old_ids, new_ids)
  pipeline = Pipeline(before.name, steps) catch _ { panic("a job still depends on its producers") }
  Remainder { pipeline: Frozen.of(pipeline), old_ids }
}

// Gives the old id of each step that remains, and the new id of each old one that isn't retired.
fn renumber(before: Pipeline) -> (List<Size>, List<Size?>) {
  claim are_remaining(result.0, before)
  claim result.1.size == before.steps.size and are_inverse(result.0, result.1)
  claim if before.retired.is_empty() {
    result.0.size == before.steps.size and every id, old_id in result.0 { old_id == id }
  }

  var old_ids = List<Size>(), new_ids = List<Size?>.filled(before.steps.size, none)
  for old_id, step in before.steps {
    if before.retired.has(step.name) { continue }
    new_ids[old_id] = old_ids.size
    old_ids.push(old_id)
  }

  (old_ids, new_ids)
}

// A step's own needs that remain, and those that it had by way of retired jobs. Of the latter, this
// skips any that another need implies, or a chain of retired jobs would multiply the search's work.
fn remaining_needs(before: Pipeline, old_ids: [Size], id: Size) -> List<Size> {
  claim are_enough(result, id, old_ids, before.steps)

  own = BitSet.of(before.steps[old_ids[id]].needs)
  var needs = List<Size>(), implied = BitSet()
  for other in reverse 0..id {
    invariant every old_other: Int {
      if implied.has(old_other) { is_reached(old_other, needs, old_ids, before.steps) }
    }

    old_id = old_ids[other]
    if before.waits_for(old_ids[id], old_id) and (own.has(old_id) or not implied.has(old_id)) {
      needs.push(other)
      implied.add_all(before.upstream[old_id])
    }
  }

  needs
}
