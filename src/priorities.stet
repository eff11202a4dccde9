// What priorities mean for the search: which steps may go next, and how soon priority jobs can
// start.
//
// While a step of rank N is left, so is a job of priority N, which no higher rank may come before.
// So a plan works through the ranks in order, and a rank can only begin in the stage that ends the
// one before it, or later.
import bitset { BitSet }
import ./outlook { Outlook }
import ./pipeline { Pipeline, Rank, unranked }

// `ready` has the steps whose needs are placed, in order of rank. This keeps each that can share a
// stage with all that's left of the lower ranks.
pub fn allowed_next(pipeline: Pipeline, placed: BitSet, take ready: List<Size>) -> List<Size> {
  // This spares a pipeline without priorities the work below.
  if ready.is_empty() or pipeline.ranks[ready[0]] == unranked { return ready }

  var allowed = List<Size>(), kept_out = BitSet(), checked = 0
  for peers in ready.chunks_by(id => pipeline.ranks[id]) {
    if not allowed.is_empty() {
      lower_ranked = pipeline.ranks.count(rank => rank < pipeline.ranks[peers[0]])
      if placed.count() + allowed.size < lower_ranked { break }
    }

    for id in allowed[checked..] {
      if kept_out.has(id) { return allowed }
      kept_out.add_all(pipeline.rivals[id])
    }

    checked = allowed.size
    for id in peers {
      if not kept_out.has(id) { allowed.push(id) }
    }
  }

  allowed
}

// For a number, this looks as far as the start of the rank's last stage, since what follows doesn't
// delay its priority jobs. For `unranked`, it looks to the end of the pipeline.
pub fn outlook_for(pipeline: Pipeline, rank: Rank) -> Outlook {
  var counted = BitSet()
  for id, step in pipeline.steps {
    if pipeline.ranks[id] != rank { continue }
    if rank == unranked { counted.add(id) }
    for need in step.needs {
      if pipeline.ranks[need] == rank { counted.add(need) }
    }
  }

  Outlook(pipeline.steps, ignored: counted.complement(pipeline.steps.size))
}

// For each step that isn't placed, a lower bound on how much longer it waits to start. `rank` is
// the lowest that's left, and its last stage is at least `minutes_left` away.
pub fn least_waits(pipeline: Pipeline, placed: BitSet, rank: Rank, minutes_left: Int) -> List<Int> {
  steps = pipeline.steps
  var waits = List.filled(steps.size, minutes_left), latest: Size? = none
  for id, step in steps {
    if pipeline.ranks[id] != rank or placed.has(id) { continue }
    var wait = 0
    if not pipeline.is_ready(id, placed) {
      for need in step.needs {
        if not placed.has(need) { wait = max(wait, waits[need] + steps[need].minutes) }
      }
    }

    waits[id] = wait
    if step.priority == rank and wait >= waits[latest else id] { latest = id }
  }

  // One of the rank's priority jobs is in its last stage.
  if latest is some(id) { waits[id] = max(waits[id], minutes_left) }
  waits
}
