// Only `needs` fixes an order, so stages may give an environment to its jobs in a new one.
import ./environments { find_users, is_user }
import ./migration { Migration }
import ./pipeline { Step }
import ./rules { runs_after }

// All the jobs that use an environment, in the order that they got it and in that of the stages.
pub data Reordering { environment: Text, was: List<Size>, now: List<Size> }

// Of two jobs that use the environment, the one whose turn came first is now written later.
spec fn is_reordered(environment: Text, migration: Migration, turns: [Size]) -> Bool {
  steps = migration.remaining.steps
  turns.size == steps.size and any id, step in steps {
    any other, rival in steps {
      is_user(id, environment, steps)
        and is_user(other, environment, steps)
        and turns[id] < turns[other]
        and runs_after(migration.after.stages, step, rival)
    }
  }
}

// The list has just the environment's jobs, in ascending order of their keys.
spec fn lists_users(ids: [Size], environment: Text, steps: [Step], keys: [Size]) -> Bool {
  keys.size == steps.size
    and (every id: Size { ids.has(id) == is_user(id, environment, steps) })
    and is_ascending(ids, keys)
}

spec fn is_ascending(ids: [Size], keys: [Size]) -> Bool {
  (every id in ids { id < keys.size }) and every at, id in ids {
    every earlier in 0..at { keys[ids[earlier]] <= keys[id] }
  }
}

// `turns` has each remaining step's turn in the old service. The environments go by their first use
// in the schedule.
pub fn reorderings(migration: Migration, turns: [Size]) -> List<Reordering> {
  require turns.size == migration.remaining.steps.size
  spec steps = migration.remaining.steps
  claim every change in result {
    lists_users(change.was, change.environment, steps, turns)
      and lists_users(change.now, change.environment, steps, migration.stage_of)
  }

  claim every environment: Text {
    is_reordered(environment, migration, turns)
      == any change in result { change.environment == environment }
  }

  var changes = List<Reordering>()
  for environment, users in find_users(migration.remaining.steps, migration.in_stage_order()) {
    now = users.sorted_by(id => migration.stage_of[id])
    if has_changed(migration, turns, environment, now) {
      changes.push(Reordering { environment, was: now.sorted_by(id => turns[id]), now })
    }
  }

  changes
}

fn has_changed(migration: Migration, turns: [Size], environment: Text, now: [Size]) -> Bool {
  proved require turns.size == migration.remaining.steps.size
  proved require lists_users(now, environment, migration.remaining.steps, migration.stage_of)
  claim result == is_reordered(environment, migration, turns)

  not now.map(id => turns[id]).is_sorted()
}
