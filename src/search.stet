// Looks for stages that start the priority jobs soon, and finish soon. A stage lasts as long as its
// longest step, so it often pays to hold a slow step back until it can run beside another slow one.
//
// Finding the very best is NP-hard. So a beam search finds a good plan, and for a small pipeline an
// exhaustive one then looks for a better. Nothing here is trusted, since placement.stet makes any
// proposal safe.
import ./beam
import ./drafts { Drafter }
import ./exhaustive
import ./pipeline { Pipeline }

// Returns a stage for each step.
pub fn propose(pipeline: Pipeline) -> List<Size> {
  drafter = Drafter(pipeline)
  found = beam.run(drafter)
  best = exhaustive.improve_on(drafter, found) else found
  best.stage_of
}
