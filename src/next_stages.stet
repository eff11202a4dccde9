// Lists the stages that could come next. `candidates` are the steps that may go in one, which are
// in order of rank, and then have the most urgent first.
import bitset { BitSet }
import ./pipeline { Minutes, Pipeline, Step }

// Steps that can run side by side. The longest of them takes `length` minutes.
pub data Group { members: BitSet, length: Minutes }

// A few likely stages, each filled around a different leader.
pub fn promising(pipeline: Pipeline, candidates: [Size], leader_limit: Size) -> List<Group> {
  var stages = List<Group>()
  for leader in choose_leaders(pipeline, candidates, leader_limit) {
    length = least_length(pipeline, leader, candidates)
    in_reach = within_reach(pipeline, candidates, length)
    add_if_new(edit stages, fill(pipeline, leader, in_reach, length))
  }

  stages
}

// A step's stage has to take all the candidates of lower ranks too.
fn least_length(pipeline: Pipeline, id: Size, candidates: [Size]) -> Minutes {
  var length = pipeline.steps[id].minutes
  for other in candidates {
    if pipeline.ranks[other] >= pipeline.ranks[id] { break }
    length = max(length, pipeline.steps[other].minutes)
  }

  length
}

// A step that's too long for a stage keeps all the higher ranks out of it.
fn within_reach(pipeline: Pipeline, candidates: [Size], length: Minutes) -> [Size] {
  steps = pipeline.steps
  ranks = pipeline.ranks
  if ranks[candidates[0]] == ranks[candidates[candidates.size - 1]] { return candidates }

  left_out = candidates.first_where(id => steps[id].minutes > length) else return candidates
  candidates[..candidates.partition_point(id => ranks[id] <= ranks[left_out])]
}

// The steps to try as the longest of the next stage. If there are too many, those that are nearly
// as long as another are left out, since the other's stage has time for them and wastes little.
fn choose_leaders(pipeline: Pipeline, candidates: [Size], leader_limit: Size) -> List<Size> {
  steps = pipeline.steps
  var longest_first = candidates.sorted_by(id => -Int(steps[id].minutes))
  longest_first.dedup_by(id => (steps[id].minutes, steps[id].environments[..]))
  if longest_first.size <= leader_limit { return longest_first }

  var gap = 1, leaders = spaced_by(steps, gap, longest_first)
  while leaders.size > leader_limit {
    gap += gap.ceil_div(8)
    leaders = spaced_by(steps, gap, longest_first)
  }

  // Even a little waste beside the most urgent step is likely to add to the total.
  leaders.push_unique(candidates[0])
  leaders
}

// Keeps the first step, and each that's at least `gap` minutes shorter than the last one kept.
fn spaced_by(steps: [Step], gap: Int, longest_first: [Size]) -> List<Size> {
  var kept = List<Size>()
  for id in longest_first {
    if kept.last() is some(last) and steps[last].minutes - steps[id].minutes < gap { continue }
    kept.push(id)
  }

  kept
}

// After `first`, this takes each step that's short enough and whose environments are free.
// Taking a step only costs time if it keeps out a rival that would have been the better choice.
fn fill(pipeline: Pipeline, first: Size, in_order: [Size], length: Minutes) -> Group {
  var members = BitSet.of([first]), kept_out = copy pipeline.rivals[first]
  for id in in_order {
    if kept_out.has(id) or pipeline.steps[id].minutes > length { continue }
    members.add(id)
    kept_out.add_all(pipeline.rivals[id])
  }

  Group { members, length }
}

// The most urgent step isn't always the one to give an environment to, since it may fit better in a
// later stage. So this lets in each step that a rival kept out, and does so in the new stages too.
pub fn add_swaps(
  pipeline: Pipeline,
  edit stages: List<Group>,
  candidates: [Size],
  stage_limit: Size,
  swap_limit: Size,
) {
  var at = 0, swaps = 0
  while at < stages.size {
    Group { members, length } = copy stages[at]
    in_reach = within_reach(pipeline, candidates, length)
    in_order = members.list() + in_reach
    longest = members.list().filter(id => pipeline.steps[id].minutes == length)
    for id in in_reach {
      if stages.size >= stage_limit or swaps >= swap_limit { return }
      step = pipeline.steps[id]
      if members.has(id) or step.minutes > length { continue }

      // Skip a swap that would shorten the stage, since shorter stages have their own leaders.
      if step.minutes < length and longest.all(other => pipeline.rivals[id].has(other)) { continue }

      add_if_new(edit stages, fill(pipeline, id, in_order, length))
      swaps += 1
    }

    at += 1
  }
}

fn add_if_new(edit stages: List<Group>, take stage: Group) {
  key = stage.members.key()
  is_known = stages.any(other => other.length == stage.length and other.members.key() == key)
  if not is_known { stages.push(stage) }
}

// Every stage that has no room for another candidate. Holding back one that fits gains nothing.
pub fn full_stages(pipeline: Pipeline, candidates: [Size]) -> List<Group> {
  var stages = List<Group>()
  for length in Set.of(candidates.map(id => pipeline.steps[id].minutes)) {
    short_enough =
      within_reach(pipeline, candidates, length).filter(id => pipeline.steps[id].minutes <= length)
    for members in full_sets(pipeline, short_enough, []) {
      if members.any(id => pipeline.steps[id].minutes == length) {
        stages.push(Group { members: BitSet.of(members), length })
      }
    }
  }

  stages
}

// Lists the sets of `open` steps that have no two rivals, and leave room for no other step, whether
// it's open or `skipped`. This is the Bron-Kerbosch algorithm.
fn full_sets(
  pipeline: Pipeline,
  take open: List<Size>,
  take skipped: List<Size>,
) -> List<List<Size>> {
  var sets = List<List<Size>>()
  if open.is_empty() and skipped.is_empty() { sets.push([]) }

  // Each set has this step or one of its rivals.
  pivot = copy (skipped.first() else open.first()) else return sets
  for id in open.filter(id => excludes(pipeline, pivot, id)) {
    rest = full_sets(
      pipeline,
      open.filter(other => not excludes(pipeline, id, other)),
      skipped.filter(other => not excludes(pipeline, id, other)),
    )
    sets.append(rest.map(set => set + [id]))
    open.retain(other => other != id)
    skipped.push(id)
  }

  sets
}

// Whether a stage that takes the one step can't go on to take the other.
fn excludes(pipeline: Pipeline, id: Size, other: Size) -> Bool {
  id == other or pipeline.rivals[id].has(other)
}
