// Why the steps that remain have the same files and dependencies under their new ids.
part of retirement

spec fn are_inverse(old_ids: [Size], new_ids: [Size?]) -> Bool {
  (every id, old_id in old_ids { old_id < new_ids.size and new_ids[old_id] == id })
    and every old_id, new_id in new_ids {
      if new_id is some(id) { id < old_ids.size and old_ids[id] == old_id }
    }
}

spec fn is_renumbered(step: Step, was: Step, new_ids: [Size?]) -> Bool {
  has_same_details(step, was)
    and (every id in step.files_from {
      any old_id in was.files_from { old_id < new_ids.size and new_ids[old_id] == id }
    })
    and every old_id in was.files_from {
      if old_id < new_ids.size and new_ids[old_id] is some(id) { step.files_from.has(id) }
    }
}

// The old step is one of these needs, or something that one of them depended on.
spec fn is_reached(old_id: Int, needs: [Size], old_ids: [Size], old_steps: [Step]) -> Bool {
  any need in needs {
    need < old_ids.size and leads_to(old_steps, old_id, old_ids[need])
  }
}

// The step depended on each of these needs, and on no remaining step that they don't reach.
spec fn are_enough(needs: [Size], id: Int, old_ids: [Size], old_steps: [Step]) -> Bool {
  0 <= id < old_ids.size
    and (every need in needs {
      need < id and depends_on(old_steps, old_ids[id], old_ids[need])
    })
    and every other in 0..id {
      if depends_on(old_steps, old_ids[id], old_ids[other]) {
        is_reached(old_ids[other], needs, old_ids, old_steps)
      }
    }
}

proof fn dependency_is_kept(before: Pipeline, steps: [Step], old_ids: [Size], id: Int, other: Int) {
  require steps.size == old_ids.size, 0 <= id < steps.size, 0 <= other < steps.size
  require are_remaining(old_ids, before)
  require every at, step in steps { are_enough(step.needs, at, old_ids, before.steps) }
  claim depends_on(steps, id, other) == depends_on(before.steps, old_ids[id], old_ids[other])
  decreases id

  dependencies_are_earlier(before.steps, old_ids[id], old_ids[other])
  prove every need in steps[id].needs {
    depends_on(steps, need, other) == depends_on(before.steps, old_ids[need], old_ids[other])
  } by {
    dependency_is_kept(before, steps, old_ids, need, other)
  }

  prove every need in steps[id].needs {
    if depends_on(steps, need, other) { depends_on(before.steps, old_ids[id], old_ids[other]) }
  } by {
    depending_is_transitive(before.steps, old_ids[id], old_ids[need], old_ids[other])
  }
}

proof fn renumbering_changes_nothing(
  before: Pipeline,
  steps: [Step],
  old_ids: [Size],
  new_ids: [Size?],
) {
  require steps.size == old_ids.size, new_ids.size == before.steps.size
  require are_remaining(old_ids, before), are_inverse(old_ids, new_ids)
  require every at, step in steps { is_renumbered(step, before.steps[old_ids[at]], new_ids) }
  require every at, step in steps { are_enough(step.needs, at, old_ids, before.steps) }
  claim is_remainder(steps, old_ids, before)

  prove every id in 0..steps.size {
    every other in 0..steps.size {
      depends_on(steps, id, other) == depends_on(before.steps, old_ids[id], old_ids[other])
    }
  } by {
    dependency_is_kept(before, steps, old_ids, id, other)
  }
}
