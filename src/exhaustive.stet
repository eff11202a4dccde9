// The beam search can drop the one draft that leads to the best plan. So for a small pipeline, this
// goes on with every draft and next stage that could still beat what it found.
import ./drafts { Draft, Drafter }
import ./next_stages { full_stages }

// A pipeline of up to this many steps is always searched to the end, unless it has priorities,
// whose bounds rule out too few drafts.
const exact_size = 16

// Others of up to this many are given up after `stage_budget` stages, which cost about as much as
// the beam search did. With more steps, a single draft could have more next stages than that.
const attempted_size = 24
const stage_budget = 20_000

// Returns the best plan, if it starts the priority jobs sooner than `known`, or else ends sooner.
// Less waiting alone isn't looked for, since no bound tells which drafts could lead to it.
pub fn improve_on(drafter: Drafter, known: Draft) -> Draft? {
  pipeline = drafter.pipeline
  size = pipeline.steps.size
  if size > attempted_size { return none }
  may_give_up = size > exact_size or pipeline.has_priorities()

  // For each number of placed steps, this has the best draft for each set of them.
  var by_placed = List<BySet>.filled(size + 1, Map()), tried = 0
  keep_if_best(edit by_placed[0], drafter.first_draft())
  for count in 0..size {
    for _, draft in replace(edit by_placed[count], Map()) {
      if may_give_up and tried > stage_budget { return none }
      for stage in full_stages(pipeline, drafter.candidates(draft)) {
        tried += 1
        longer = drafter.extend(draft, stage)
        if longer.score().least_times >= known.score().least_times { continue }
        keep_if_best(edit by_placed[longer.placed.count()], longer)
      }
    }
  }

  try by_placed[size].values().first()
}

// Drafts, by the key of the set of steps that each has placed.
type BySet = Map<List<u64>, Draft>

fn keep_if_best(edit drafts: BySet, take draft: Draft) {
  key = copy draft.placed.key()
  if drafts.get(key) is some(twin) and twin.score() <= draft.score() { return }
  drafts[key] = draft
}
