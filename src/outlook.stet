// A lower bound on how long the steps that aren't in a stage yet will take, to guide the search.
//
// The steps of one chain, or of one environment, all need different stages. So a plan's longest
// stage is at least as long as their longest step, its second longest as their second, and so on. A
// profile lists such minimums, longest first.
import bitset { BitSet }
import ./environments { find_users }
import ./pipeline { Minutes, Step, ids_of }

pub type Profile = List<Int>

// A job, and the numbers that an outlook has given to its environments.
data User { id: Size, minutes: Minutes, environments: List<u32> }

pub type Outlook {
  profiles: List<Profile>,  // These cover all the chains that begin at each step.
  users: List<User>,        // The longest is first.
  environment_count: Size,
}

// The bound leaves out the `ignored` steps, and so any chain that passes through one is cut there.
pub fn Outlook.new(steps: [Step], ignored: BitSet = BitSet()) -> Outlook {
  var profiles = List<Profile>.filled(steps.size, [])
  for id, step in reverse steps {
    if ignored.has(id) { continue }
    at = profiles[id].partition_point(minutes => minutes >= step.minutes)
    profiles[id].insert(at, step.minutes)
    profile = profiles[id]
    for need in step.needs { raise(edit profiles[need], profile) }
  }

  // Environments that have the same jobs say the same, so one of them will do.
  groups = Set.of(find_users(steps, ignored.complement(steps.size).list()).values()).keys()
  Outlook { profiles, users: longest_first(steps, groups), environment_count: groups.size }
}

fn longest_first(steps: [Step], groups: [List<Size>]) -> List<User> {
  var users = ids_of(steps).map(id => User { id, minutes: steps[id].minutes, environments: [] })
  for number, ids in groups {
    for id in ids { users[id].environments.push(u32(number)) }
  }

  users.retain(user => not user.environments.is_empty())
  users.sort_by(user => -Int(user.minutes))
  users
}

// The least time from the start of this step's stage until all that depends on it has ended.
pub fn Outlook.minutes_from(self, id: Size) -> Int { @profiles[id].sum() }

// `ready` has the steps that aren't placed, but whose needs all are.
pub fn Outlook.profile_left(self, placed: BitSet, ready: [Size]) -> Profile {
  var profile: Profile = []
  for id in ready { raise(edit profile, @profiles[id]) }

  // The first job to be the Nth of any environment is the longest Nth job of them all.
  var counts = List<u32>.filled(@environment_count, 0), at = 0
  for user in @users {
    if placed.has(user.id) { continue }
    var most: u32 = 0
    for environment in user.environments {
      counts[environment] += 1
      most = max(most, counts[environment])
    }

    if most <= at { continue }
    if at == profile.size { profile.push(0) }
    profile[at] = max(profile[at], user.minutes)
    at += 1
  }

  profile
}

// The most that a stage of this length can take off a profile's sum. It takes one step at most from
// each chain and environment, so the longer minimums stay, and each other is at least the next.
pub fn most_saved(profile: Profile, length: Minutes) -> Int {
  profile.get(profile.partition_point(minutes => minutes > length)) else 0
}

fn raise(edit profile: Profile, other: [Int]) {
  if profile.size < other.size { profile.grow_to(other.size, 0) }
  for at, minutes in other { profile[at] = max(profile[at], minutes) }
}
