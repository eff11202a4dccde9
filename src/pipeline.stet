// A pipeline as the old service runs it: a graph of jobs. A job's id is its position in the list.
import bitset { BitSet }

pub type Minutes = u32
pub type Priority = Int where 1 <= it <= 99  // The most important is 1.

// An approval is a job that a person does. It guards everything that depends on it.
pub data Job {
  name: Text,
  minutes: Minutes,
  is_approval: Bool = false,
  priority: Priority? = none,
  needs: List<Size> = [],
  environments: List<Text> = [],  // These are all exclusive.
  produces: List<Text> = [],
  files_from: List<Size> = [],     // It receives all that these jobs produce.
  omits_files_from: Bool = false,  // If the input leaves `files_from` out, that copies `needs`.
} where not is_approval or (produces.is_empty() and files_from.is_empty())

// The lowest priority number among a job and those that depend on it, or else `unranked`.
pub type Rank = Int where 1 <= it <= unranked
pub const unranked = 100

pub type Pipeline {
  pub readonly name: Text,
  pub readonly jobs: List<Job>,
  pub readonly retired: List<Text>,  // These jobs only serve the old service. In the input's order.
  pub readonly ranks: List<Rank>,
  pub readonly upstream: List<BitSet>,
  pub readonly rivals: List<BitSet>,  // A job with any environment is among its own rivals.
}
  claim needs_come_first(@jobs)
  claim names_differ(@jobs)
  claim files_come_from_upstream(@jobs)
  claim retiring_loses_no_file(@jobs, @retired)
  claim @upstream.size == @jobs.size and lists_dependencies(@upstream, @jobs)
  claim lists_rivals(@rivals, @jobs)
  claim @ranks.size == @jobs.size and every id, rank in @ranks { is_rank(rank, id, @jobs) }

// The job doesn't wait for this producer, so even the old service couldn't promise it the files.
pub data UnrelatedProducer { job: Text, producer: Text }

// The job remains, but would lose the files that it gets from this producer.
pub data RetiredProducer { job: Text, producer: Text }

pub spec fn needs_come_first(jobs: [Job]) -> Bool {
  every id, job in jobs {
    every need in job.needs { need < id }
  }
}

pub spec fn names_differ(jobs: [Job]) -> Bool {
  every id, job in jobs {
    every other in 0..id { jobs[other].name != job.name }
  }
}

pub spec fn files_come_from_upstream(jobs: [Job]) -> Bool {
  every id, job in jobs {
    every producer in job.files_from { producer < id and depends_on(jobs, id, producer) }
  }
}

pub spec fn retiring_loses_no_file(jobs: [Job], retired: [Text]) -> Bool {
  every job in jobs {
    retired.has(job.name) or every id in job.files_from {
      id < jobs.size and (jobs[id].produces.is_empty() or not retired.has(jobs[id].name))
    }
  }
}

pub fn Pipeline.new(
  take name: Text,
  take jobs: List<Job>,
  take retired: List<Text> = [],
) -> Pipeline {
  require every id, job in jobs {
    every need in job.needs { need < id }
  }

  require every id, job in jobs {
    every other in 0..id { jobs[other].name != job.name }
  }

  claim if succeeds {
    result.name == old name and result.jobs == old jobs and result.retired == old retired
  }

  upstream = find_upstream(jobs)
  for id, job in jobs {
    if job.files_from.first_where(other => other >= id or not upstream[id].has(other))
        is some(other) {
      fail UnrelatedProducer { job: job.name, producer: jobs[other].name }
    }
  }

  is_withdrawn = jobs.map(job => not job.produces.is_empty() and retired.has(job.name))
  for job in jobs {
    if retired.has(job.name) { continue }
    if job.files_from.first_where(other => is_withdrawn[other]) is some(other) {
      fail RetiredProducer { job: job.name, producer: jobs[other].name }
    }
  }

  Pipeline {
    name,
    ranks: find_ranks(jobs, upstream),
    rivals: find_rivals(jobs),
    jobs,
    retired,
    upstream,
  }
}

pub fn Pipeline.has_priorities(self) -> Bool {
  claim result == not has_no_priorities(@jobs)

  @jobs.any(job => job.priority is not none)
}

pub fn Pipeline.without_priorities(self) -> Pipeline {
  Pipeline(@name, @jobs.map(job => Job { ..job, priority: none }), @retired) catch _ {
    panic("priorities have no bearing on where files come from")
  }
}

// Whether one job needs another, directly or through a chain of any length.
pub spec fn depends_on(jobs: [Job], id: Int, other: Int) -> Bool {
  decreases id

  0 <= id < jobs.size and any need in jobs[id].needs {
    need < id and (need == other or depends_on(jobs, need, other))
  }
}

pub fn Pipeline.waits_for(self, id: Size, other: Size) -> Bool {
  claim result == depends_on(@jobs, id, other)

  @upstream[id].has(other)
}

// Whether all of a job's needs are placed. `placed` has to have all that its own jobs depend on.
pub fn Pipeline.is_ready(self, id: Size, placed: BitSet) -> Bool {
  needs = @jobs[id].needs

  // One retired job can pass on thousands of needs, and sets compare 64 jobs at a time.
  if needs.size > 64 { return placed.has_all(@upstream[id]) }

  needs.all(need => placed.has(need))
}

spec fn lists_dependencies(upstream: [BitSet], jobs: [Job]) -> Bool {
  every id, set in upstream {
    every other: Int { set.has(other) == depends_on(jobs, id, other) }
  }
}

fn find_upstream(jobs: [Job]) -> List<BitSet> {
  proved require needs_come_first(jobs)
  claim result.size == jobs.size and lists_dependencies(result, jobs)

  var upstream = List<BitSet>()
  for id, job in jobs {
    invariant upstream.size == id and lists_dependencies(upstream, jobs)

    var set = BitSet.new()
    for at, need in job.needs {
      invariant every other: Int {
        set.has(other)
          == any seen in job.needs[..at] { seen == other or depends_on(jobs, seen, other) }
      }

      set.add(need)
      set.add_all(upstream[need])
    }

    upstream.push(set)
  }

  upstream
}

pub spec fn has_no_priorities(jobs: [Job]) -> Bool {
  every job in jobs { job.priority is none }
}

// Whether a job is `other` itself, or something that `other` depends on.
pub spec fn leads_to(jobs: [Job], id: Int, other: Int) -> Bool {
  id == other or depends_on(jobs, other, id)
}

pub spec fn is_rank(rank: Int, id: Int, jobs: [Job]) -> Bool {
  (rank == unranked
      or any other, job in jobs { job.priority == rank and leads_to(jobs, id, other) })
    and every other, job in jobs {
      if job.priority is some(number) and leads_to(jobs, id, other) { rank <= number }
    }
}

fn find_ranks(jobs: [Job], upstream: [BitSet]) -> List<Rank> {
  proved require upstream.size == jobs.size and lists_dependencies(upstream, jobs)
  claim result.size == jobs.size and every id, rank in result { is_rank(rank, id, jobs) }

  var ranks = List<Rank>.filled(jobs.size, unranked)
  for other, job in jobs {
    number = job.priority else continue
    for id in 0..jobs.size {
      if number < ranks[id] and (id == other or upstream[other].has(id)) { ranks[id] = number }
    }
  }

  ranks
}

pub spec fn are_rivals(a: Job, b: Job) -> Bool {
  any environment in a.environments { b.environments.has(environment) }
}

spec fn lists_rivals(rivals: [BitSet], jobs: [Job]) -> Bool {
  rivals.size == jobs.size and every id, set in rivals {
    every other, job in jobs { set.has(other) == are_rivals(jobs[id], job) }
  }
}

// A job may lock hundreds of environments, so their names are looked up once, here, and not for
// each pair of jobs.
fn find_rivals(jobs: [Job]) -> List<BitSet> {
  claim lists_rivals(result, jobs)

  users = find_users(jobs)
  jobs.map(job => users_of_any(job.environments, users))
}

// Each environment's jobs.
type Users = Map<Text, BitSet>

spec fn is_listed(id: Int, environment: Text, users: Users) -> Bool {
  users.get(environment) is some(set) and set.has(id)
}

fn find_users(jobs: [Job]) -> Users {
  claim every name: Text {
    every id, job in jobs { is_listed(id, name, result) == job.environments.has(name) }
  }

  var users: Users = Map()
  for id, job in jobs {
    for at, environment in job.environments {
      invariant every name: Text {
        every other, user in jobs {
          is_listed(other, name, users)
            == ((other < id and user.environments.has(name))
              or (other == id and job.environments[..at].has(name)))
        }
      }

      users.get_or_insert(environment, BitSet()).add(id)
    }
  }

  users
}

fn users_of_any(environments: [Text], users: Users) -> BitSet {
  claim every id: Int {
    result.has(id) == any name in environments { is_listed(id, name, users) }
  }

  var set = BitSet()
  for environment in environments {
    set.add_all(users.get(environment) else panic("each environment has its users"))
  }

  set
}
