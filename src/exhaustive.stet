// The beam search can drop the one draft that leads to the best plan. So for a small pipeline, this
// goes on with every draft and next stage that could still beat what it found.
part of search

// A pipeline of up to this many steps is always searched to the end, unless it has priorities,
// whose bounds rule out too few drafts.
const exact_size = 16

// Others of up to this many are given up after `stage_budget` stages, which cost about as much as
// the beam search did. With more steps, a single draft could have more next stages than that.
const attempted_size = 24
const stage_budget = 20_000

// Returns the best plan, if it starts the priority jobs sooner than `known`, or else ends sooner.
// Less waiting alone isn't looked for, since no bound tells which drafts could lead to it.
fn Search.improve_on(self, known: Draft) -> Draft? {
  if @steps.size > attempted_size { return none }
  may_give_up = @steps.size > exact_size or @pipeline.has_priorities()

  // For each number of placed steps, this has the best draft for each set of them.
  var by_placed = List<Map<List<u64>, Draft>>.filled(@steps.size + 1, Map()), tried = 0
  by_placed[0][[]] = @first_draft()
  for count in 0..@steps.size {
    for _, draft in replace(edit by_placed[count], Map()) {
      if may_give_up and tried > stage_budget { return none }
      for stage in @all_stages(draft.ready) {
        tried += 1
        longer = @extend(draft, stage)
        if longer.least_times() >= known.least_times() { continue }
        edit kept = by_placed[longer.placed.count()]
        key = copy longer.placed.key()
        if kept.get(key) is some(twin) and twin.score() <= longer.score() { continue }
        kept[key] = longer
      }
    }
  }

  try by_placed[@steps.size].values().first()
}

fn Draft.least_times(self) -> ([i128], Int) { (@least_start_sums[..], @least_total) }

// Holding back a step that fits in a stage gains nothing, so these are just the full stages.
fn Search.all_stages(self, ready: [Size]) -> List<Group> {
  var stages = List<Group>()
  for length in Set.of(ready.map(id => @steps[id].minutes)) {
    short_enough = @within_reach(ready, length).filter(id => @steps[id].minutes <= length)
    for members in @full_sets(short_enough, []) {
      if members.any(id => @steps[id].minutes == length) {
        stages.push(Group { members: BitSet.of(members), length })
      }
    }
  }

  stages
}

// Lists the sets of `open` steps that have no two rivals, and leave room for no other step, whether
// it's open or `skipped`. This is the Bron-Kerbosch algorithm.
fn Search.full_sets(self, take open: List<Size>, take skipped: List<Size>) -> List<List<Size>> {
  var sets = List<List<Size>>()
  if open.is_empty() and skipped.is_empty() { sets.push([]) }

  // Each set has this step or one of its rivals.
  pivot = copy (skipped.first() else open.first()) else return sets
  for id in open.filter(id => @excludes(pivot, id)) {
    rest = @full_sets(
      open.filter(other => not @excludes(id, other)),
      skipped.filter(other => not @excludes(id, other)),
    )
    sets.append(rest.map(set => set + [id]))
    open.retain(other => other != id)
    skipped.push(id)
  }

  sets
}

// Whether a stage that takes the one step can't go on to take the other.
fn Search.excludes(self, id: Size, other: Size) -> Bool {
  id == other or @pipeline.rivals[id].has(other)
}
