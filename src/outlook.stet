// A lower bound on how long the jobs that aren't in a stage yet will take, to guide the search.
//
// The jobs of one chain, or of one environment, all need different stages. So a plan's longest
// stage is at least as long as their longest job, its second longest as their second, and so on. A
// profile lists such minimums, longest first.
import bitset { BitSet }
import ./pipeline { Job }

type Profile = List<Int>

pub type Outlook {
  profiles: List<Profile>,         // These cover all the chains that begin at each job.
  environments: List<List<Size>>,  // These are each environment's jobs, longest first.
}

// The bound leaves out the `ignored` jobs, and so any chain that passes through one is cut there.
pub fn Outlook.new(jobs: [Job], ignored: BitSet = BitSet()) -> Outlook {
  var profiles = List<Profile>.filled(jobs.size, [])
  var users = Map<Text, List<Size>>()
  for id, job in reverse jobs {
    if ignored.has(id) { continue }
    at = profiles[id].partition_point(minutes => minutes >= job.minutes)
    profiles[id].insert(at, job.minutes)
    profile = profiles[id]
    for need in job.needs { raise(edit profiles[need], profile) }
    for environment in job.environments { users.get_or_insert(environment, []).push(id) }
  }

  // Environments that have the same jobs say the same, so one of them will do.
  groups = Set.of(users.values()).keys()
  Outlook { profiles, environments: groups.map(ids => ids.sorted_by(id => -Int(jobs[id].minutes))) }
}

// The least time from the start of this job's stage until all that depends on it has ended.
pub fn Outlook.minutes_from(self, id: Size) -> Int { @profiles[id].sum() }

// `ready` has the jobs that aren't placed, but whose needs all are.
pub fn Outlook.minutes_left(self, jobs: [Job], placed: BitSet, ready: [Size]) -> Int {
  var profile: Profile = []
  for id in ready { raise(edit profile, @profiles[id]) }
  for users in @environments {
    var at = 0
    for id in users {
      if placed.has(id) { continue }
      if at == profile.size { profile.push(0) }
      profile[at] = max(profile[at], jobs[id].minutes)
      at += 1
    }
  }

  profile.sum()
}

fn raise(edit profile: Profile, other: [Int]) {
  if profile.size < other.size { profile.grow_to(other.size, 0) }
  for at, minutes in other { profile[at] = max(profile[at], minutes) }
}
