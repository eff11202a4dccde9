// A pipeline as the old service runs it: a graph of steps. A step's id is its position in the list.
part proofs/pipeline

import bitset { BitSet }
import ./environments { find_rivals, lists_rivals }

pub type Minutes = u32
pub type Priority = Int where 1 <= it <= 99  // The most important is 1.

// A step is a job or an approval. A person gives an approval, which guards all that depends on it.
pub data Step {
  name: Text,
  minutes: Minutes,
  is_approval: Bool = false,
  priority: Priority? = none,
  needs: List<Size> = [],
  environments: List<Text> = [],  // These are all exclusive.
  produces: List<Text> = [],
  files_from: List<Size> = [],     // It receives all that these jobs produce.
  omits_files_from: Bool = false,  // If the input leaves `files_from` out, that copies `needs`.
} where not is_approval or (produces.is_empty() and files_from.is_empty())

// The lowest priority number among a step and those that depend on it, or else `unranked`.
pub type Rank = Int where 1 <= it <= unranked
pub const unranked = 100

pub type Pipeline {
  pub readonly name: Text,
  pub readonly steps: List<Step>,
  pub readonly retired: List<Text>,  // These jobs only serve the old service. In the input's order.
  pub readonly ranks: List<Rank>,
  pub readonly upstream: List<BitSet>,
  pub readonly rivals: List<BitSet>,  // A job with any environment is among its own rivals.
}
  claim needs_come_first(@steps)
  claim names_differ(@steps)
  claim files_come_from_upstream(@steps)
  claim retiring_loses_no_file(@steps, @retired)
  claim @upstream.size == @steps.size and lists_dependencies(@upstream, @steps)
  claim lists_rivals(@rivals, @steps)
  claim @ranks.size == @steps.size and every id, rank in @ranks { is_rank(rank, id, @steps) }

// The job doesn't wait for this producer, so even the old service couldn't promise it the files.
pub data UnrelatedProducer { job: Text, producer: Text }

// The job remains, but would lose the files that it gets from this producer.
pub data RetiredProducer { job: Text, producer: Text }

pub spec fn needs_come_first(steps: [Step]) -> Bool {
  every id, step in steps {
    every need in step.needs { need < id }
  }
}

pub spec fn names_differ(steps: [Step]) -> Bool {
  every id, step in steps {
    every other in 0..id { steps[other].name != step.name }
  }
}

pub spec fn files_come_from_upstream(steps: [Step]) -> Bool {
  every id, step in steps {
    every producer in step.files_from { producer < id and depends_on(steps, id, producer) }
  }
}

pub spec fn retiring_loses_no_file(steps: [Step], retired: [Text]) -> Bool {
  every step in steps {
    retired.has(step.name) or every id in step.files_from {
      id < steps.size and (steps[id].produces.is_empty() or not retired.has(steps[id].name))
    }
  }
}

pub fn Pipeline.new(
  take name: Text,
  take steps: List<Step>,
  take retired: List<Text> = [],
) -> Pipeline {
  // The order comes from a library that isn't proved, so it's checked here on every run. A spec
  // function can't run, which is why these spell out `needs_come_first` and `names_differ`. The
  // claims on Pipeline prove that they ask at least as much.
  require every id, step in steps {
    every need in step.needs { need < id }
  }

  require every id, step in steps {
    every other in 0..id { steps[other].name != step.name }
  }

  claim if succeeds {
    result.name == old name and result.steps == old steps and result.retired == old retired
  }

  upstream = find_upstream(steps)
  for id, step in steps {
    if step.files_from.first_where(other => other >= id or not upstream[id].has(other))
        is some(other) {
      fail UnrelatedProducer { job: step.name, producer: steps[other].name }
    }
  }

  is_withdrawn = steps.map(step => not step.produces.is_empty() and retired.has(step.name))
  for step in steps {
    if retired.has(step.name) { continue }
    if step.files_from.first_where(other => is_withdrawn[other]) is some(other) {
      fail RetiredProducer { job: step.name, producer: steps[other].name }
    }
  }

  Pipeline {
    name,
    ranks: find_ranks(steps, upstream),
    rivals: find_rivals(steps),
    steps: steps,
    retired,
    upstream,
  }
}

pub fn ids_of(steps: [Step]) -> List<Size> { List.filled_by(steps.size, id => Size(id)) }

pub fn Pipeline.has_priorities(self) -> Bool {
  claim result == not has_no_priorities(@steps)

  @steps.any(step => step.priority is not none)
}

pub fn Pipeline.without_priorities(self) -> Pipeline {
  Pipeline(@name, @steps.map(step => Step { ..step, priority: none }), @retired) catch _ {
    panic("priorities have no bearing on where files come from")
  }
}

// Whether one step needs another, directly or through a chain of any length.
pub spec fn depends_on(steps: [Step], id: Int, other: Int) -> Bool {
  decreases id

  0 <= id < steps.size and any need in steps[id].needs {
    need < id and (need == other or depends_on(steps, need, other))
  }
}

pub fn Pipeline.waits_for(self, id: Size, other: Size) -> Bool {
  claim result == depends_on(@steps, id, other)

  @upstream[id].has(other)
}

// Whether all of a step's needs are placed. `placed` has to have all that its own steps depend on.
pub fn Pipeline.is_ready(self, id: Size, placed: BitSet) -> Bool {
  needs = @steps[id].needs

  // One retired job can pass on thousands of needs, and sets compare 64 steps at a time.
  if needs.size > 64 { return placed.has_all(@upstream[id]) }

  needs.all(need => placed.has(need))
}

spec fn lists_dependencies(upstream: [BitSet], steps: [Step]) -> Bool {
  every id, set in upstream {
    every other: Int { set.has(other) == depends_on(steps, id, other) }
  }
}

fn find_upstream(steps: [Step]) -> List<BitSet> {
  proved require needs_come_first(steps)
  claim result.size == steps.size and lists_dependencies(result, steps)

  var upstream = List<BitSet>()
  for id, step in steps {
    invariant upstream.size == id and lists_dependencies(upstream, steps)

    var set = BitSet.new()
    for at, need in step.needs {
      invariant every other: Int {
        set.has(other)
          == any seen in step.needs[..at] { seen == other or depends_on(steps, seen, other) }
      }

      set.add(need)
      set.add_all(upstream[need])
    }

    upstream.push(set)
  }

  upstream
}

pub spec fn has_no_priorities(steps: [Step]) -> Bool {
  every step in steps { step.priority is none }
}

// Whether a step is `other` itself, or something that `other` depends on.
pub spec fn leads_to(steps: [Step], id: Int, other: Int) -> Bool {
  id == other or depends_on(steps, other, id)
}

pub spec fn is_rank(rank: Int, id: Int, steps: [Step]) -> Bool {
  (rank == unranked
      or any other, step in steps { step.priority == rank and leads_to(steps, id, other) })
    and every other, step in steps {
      if step.priority is some(number) and leads_to(steps, id, other) { rank <= number }
    }
}

fn find_ranks(steps: [Step], upstream: [BitSet]) -> List<Rank> {
  proved require upstream.size == steps.size and lists_dependencies(upstream, steps)
  claim result.size == steps.size and every id, rank in result { is_rank(rank, id, steps) }

  var ranks = List<Rank>.filled(steps.size, unranked)
  for other, step in steps {
    number = step.priority else continue
    for id in 0..steps.size {
      if number < ranks[id] and (id == other or upstream[other].has(id)) { ranks[id] = number }
    }
  }

  ranks
}
