// Which jobs use each exclusive environment. Two jobs that share one are rivals.
import bitset { BitSet }
import ./pipeline { Step, ids_of }

// Each environment's jobs.
pub type Users = Map<Text, List<Size>>

pub spec fn is_user(id: Int, environment: Text, steps: [Step]) -> Bool {
  0 <= id < steps.size and steps[id].environments.has(environment)
}

pub spec fn is_listed(id: Size, environment: Text, users: Users) -> Bool {
  users.get(environment) is some(ids) and ids.has(id)
}

// Groups these steps by environment. The environments go by their first use among `ids`.
pub fn find_users(steps: [Step], ids: [Size]) -> Users {
  claim every name: Text {
    every id: Size {
      is_listed(id, name, result) == (ids.has(id) and is_user(id, name, steps))
    }
  }

  var users: Users = Map()
  for done, id in ids {
    environments = steps[id].environments
    for at, environment in environments {
      invariant every name: Text {
        every other: Size {
          is_listed(other, name, users)
            == ((ids[..done].has(other) and is_user(other, name, steps))
              or (other == id and environments[..at].has(name)))
        }
      }

      users.get_or_insert(environment, []).push(id)
    }
  }

  users
}

pub spec fn are_rivals(a: Step, b: Step) -> Bool {
  any environment in a.environments { b.environments.has(environment) }
}

pub spec fn lists_rivals(rivals: [BitSet], steps: [Step]) -> Bool {
  rivals.size == steps.size and every id, set in rivals {
    every other, step in steps { set.has(other) == are_rivals(steps[id], step) }
  }
}

// A job may lock hundreds of environments, so their names are looked up once, here, and not for
// each pair of jobs.
pub fn find_rivals(steps: [Step]) -> List<BitSet> {
  claim lists_rivals(result, steps)

  var rivals = List.filled(steps.size, BitSet())
  users = find_users(steps, ids_of(steps))
  for _, ids in users {
    invariant rivals.size == steps.size and every id, set in rivals {
      every other, step in steps {
        set.has(other) == any name in steps[id].environments {
          step.environments.has(name) and not _rest.has(name)
        }
      }
    }

    make_rivals(edit rivals, ids)
  }

  rivals
}

// Makes each of these jobs a rival of them all.
fn make_rivals(edit rivals: [BitSet], ids: [Size]) {
  claim every id, set in rivals {
    every other: Size {
      set.has(other) == ((old rivals)[id].has(other) or (ids.has(id) and ids.has(other)))
    }
  }

  group = BitSet.of(ids)
  for at, member in ids {
    invariant every id, set in rivals {
      every other: Size {
        set.has(other) == ((old rivals)[id].has(other) or (ids[..at].has(id) and ids.has(other)))
      }
    }

    rivals[member].add_all(group)
  }
}
