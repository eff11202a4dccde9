import random
import ./next_stages { full_stages }
import ./samples { crowded_pipeline, prioritized, random_pipeline }

// Builds a plan from stages that are chosen at random, and returns each draft on the way.
fn random_drafts(drafter: Drafter, seed: u64) -> List<Draft> {
  var rng = random.new(seed), drafts = List<Draft>(), draft = drafter.first_draft()
  while draft.placed.count() < drafter.pipeline.steps.size {
    stages = full_stages(drafter.pipeline, drafter.candidates(draft))
    drafts.push(draft)
    draft = drafter.extend(draft, stages[rng.below(stages.size)])
  }

  drafts
}

test "a draft has all the ready steps, and the most urgent is first" (seed: u64) {
  plain = each(random_pipeline(seed, 12), crowded_pipeline(seed, 12))
  pipeline = each(plain, prioritized(plain, seed))
  drafter = Drafter(pipeline)
  for draft in random_drafts(drafter, seed) {
    left = drafter.by_urgency.filter(id => not draft.placed.has(id))
    expect draft.ready
      == left.filter(id => pipeline.steps[id].needs.all(need => draft.placed.has(need)))
  }
}

test "a stage is only ruled out if adding it gives no better score" (seed: u64) {
  plain = each(random_pipeline(seed, 12), crowded_pipeline(seed, 12))
  pipeline = each(plain, prioritized(plain, seed))
  drafter = Drafter(pipeline)
  others = random_drafts(drafter, ~seed)
  for draft in random_drafts(drafter, seed) {
    for stage in full_stages(pipeline, drafter.candidates(draft)) {
      longer = drafter.extend(draft, stage)
      for other in others.filter(other => drafter.cannot_beat(other, draft, stage)) {
        expect other.score() <= longer.score()
      }
    }
  }
}
