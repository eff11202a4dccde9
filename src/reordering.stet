// Only `needs` fixes an order, so stages may give an environment to its jobs in a new one.
import ./migration { Migration }
import ./pipeline { Step }
import ./rules { runs_after }

// All the jobs that use an environment, in the order that they got it and in that of the stages.
pub data Reordering { environment: Text, was: List<Size>, now: List<Size> }

spec fn is_user(id: Int, environment: Text, steps: [Step]) -> Bool {
  0 <= id < steps.size and steps[id].environments.has(environment)
}

// Of two jobs that use the environment, the one whose turn came first is now written later.
spec fn is_reordered(environment: Text, migration: Migration, turns: [Size]) -> Bool {
  steps = migration.remaining.steps
  turns.size == steps.size and any id, step in steps {
    any other, rival in steps {
      is_user(id, environment, steps)
        and is_user(other, environment, steps)
        and turns[id] < turns[other]
        and runs_after(migration.after.stages, step, rival)
    }
  }
}

// The list has just the environment's jobs, in ascending order of their keys.
spec fn lists_users(ids: [Size], environment: Text, steps: [Step], keys: [Size]) -> Bool {
  keys.size == steps.size
    and (every id: Size { ids.has(id) == is_user(id, environment, steps) })
    and is_ascending(ids, keys)
}

spec fn is_ascending(ids: [Size], keys: [Size]) -> Bool {
  (every id in ids { id < keys.size }) and every at, id in ids {
    every earlier in 0..at { keys[ids[earlier]] <= keys[id] }
  }
}

// `turns` has each remaining step's turn in the old service. The environments go by their first use
// in the schedule.
pub fn reorderings(migration: Migration, turns: [Size]) -> List<Reordering> {
  require turns.size == migration.remaining.steps.size
  spec steps = migration.remaining.steps
  claim every change in result {
    lists_users(change.was, change.environment, steps, turns)
      and lists_users(change.now, change.environment, steps, migration.stage_of)
  }

  claim every environment: Text {
    is_reordered(environment, migration, turns)
      == any change in result { change.environment == environment }
  }

  var changes = List<Reordering>()
  for environment, now in users_in_stage_order(migration) {
    if has_changed(migration, turns, environment, now) {
      changes.push(Reordering { environment, was: now.sorted_by(id => turns[id]), now })
    }
  }

  changes
}

fn has_changed(migration: Migration, turns: [Size], environment: Text, now: [Size]) -> Bool {
  proved require turns.size == migration.remaining.steps.size
  proved require lists_users(now, environment, migration.remaining.steps, migration.stage_of)
  claim result == is_reordered(environment, migration, turns)

  not now.map(id => turns[id]).is_sorted()
}

// Each environment's jobs.
type Users = Map<Text, List<Size>>

spec fn is_listed(id: Size, environment: Text, users: Users) -> Bool {
  users.get(environment) is some(ids) and ids.has(id)
}

fn users_in_stage_order(migration: Migration) -> Users {
  spec steps = migration.remaining.steps
  claim every environment, ids in result {
    lists_users(ids, environment, steps, migration.stage_of)
  }

  claim every step in steps {
    every environment in step.environments { result.has(environment) }
  }

  in_order = migration.in_stage_order()
  var users: Users = Map()
  for at, id in in_order {
    invariant every _, ids in users { is_ascending(ids, migration.stage_of) }
    invariant every name: Text {
      every other: Size {
        is_listed(other, name, users) == (in_order[..at].has(other) and is_user(other, name, steps))
      }
    }

    add_user(edit users, migration, id)
  }

  users
}

fn add_user(edit users: Users, migration: Migration, id: Size) {
  spec stage_of = migration.stage_of
  proved require id < stage_of.size and every _, ids in users {
    is_ascending(ids, stage_of) and every other in ids { stage_of[other] <= stage_of[id] }
  }

  claim every _, ids in users { is_ascending(ids, stage_of) }
  claim every name: Text {
    every other: Size {
      is_listed(other, name, users)
        == (is_listed(other, name, old users)
          or (other == id and is_user(id, name, migration.remaining.steps)))
    }
  }

  environments = migration.remaining.steps[id].environments
  for at, environment in environments {
    invariant every _, ids in users {
      is_ascending(ids, stage_of) and every other in ids { stage_of[other] <= stage_of[id] }
    }

    invariant every name: Text {
      every other: Size {
        is_listed(other, name, users)
          == (is_listed(other, name, old users) or (other == id and environments[..at].has(name)))
      }
    }

    users.get_or_insert(environment, []).push(id)
  }
}
