// The beam search can drop the one draft that leads to the best plan. So for a small pipeline, this
// goes on with every draft and next stage that could still beat what it found.
part of search

// A pipeline of up to this many steps is always searched to the end, unless it has priorities,
// whose bounds rule out too few drafts.
const exact_size = 16

// Others of up to this many are given up after `stage_budget` stages, which cost about as much as
// the beam search did. With more steps, a single draft could have more next stages than that.
const attempted_size = 24
const stage_budget = 20_000

// Returns the best plan, if it starts the priority jobs sooner than `known`, or else ends sooner.
// Less waiting alone isn't looked for, since no bound tells which drafts could lead to it.
fn Search.improve_on(self, known: Draft) -> Draft? {
  if @steps.size > attempted_size { return none }
  may_give_up = @steps.size > exact_size or @pipeline.has_priorities()

  // For each number of placed steps, this has the best draft for each set of them.
  var by_placed = List<Map<List<u64>, Draft>>.filled(@steps.size + 1, Map()), tried = 0
  by_placed[0][[]] = @first_draft()
  for count in 0..@steps.size {
    for _, draft in replace(edit by_placed[count], Map()) {
      if may_give_up and tried > stage_budget { return none }
      for stage in next_stages.full_stages(@pipeline, draft.ready) {
        tried += 1
        longer = @extend(draft, stage)
        if longer.least_times() >= known.least_times() { continue }
        edit kept = by_placed[longer.placed.count()]
        key = copy longer.placed.key()
        if kept.get(key) is some(twin) and twin.score() <= longer.score() { continue }
        kept[key] = longer
      }
    }
  }

  try by_placed[@steps.size].values().first()
}

fn Draft.least_times(self) -> ([i128], Int) { (@least_start_sums[..], @least_total) }
