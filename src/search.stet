// Looks for stages that start the priority jobs soon, and finish soon. A stage lasts as long as its
// longest step, so it often pays to hold a slow step back until it can run beside another slow one.
//
// Finding the very best is NP-hard, so this is a beam search. It builds drafts a stage at a time,
// and of those that have placed equally many steps, it goes on with only the most promising. It
// can miss the best plan, when there are more drafts or next stages than its Effort allows, so
// exhaustive.stet checks its answer for a small pipeline.
part exhaustive

import bitset { BitSet }
import ./next_stages { Group }
import ./outlook { Outlook }
import ./pipeline { Step, Pipeline, Rank, ids_of, unranked }
import ./priorities

// This is roughly how many steps and needs a search may look at. It isn't a time, so that the same
// input gives the same stages on every machine.
const work_budget = 400_000_000

data Effort {
  drafts: Size,   // This many are kept for each number of placed steps.
  leaders: Size,  // About this many steps are tried as the longest of a draft's next stage.
  choices: Size,  // Swaps add to a draft's next stages until it has this many.
  swaps: Size,    // This many swaps may be tried to find them, since most lead to a known stage.
}

fn effort_for(steps: [Step]) -> Effort {
  graph_size = steps.sum(step => 1 + step.needs.size + step.environments.size)
  tries = work_budget / (1 + steps.size * graph_size)
  choices = tries.clamp(4, 32)
  drafts = (tries / choices).clamp(1, 100)
  Effort { drafts, leaders: max(choices, tries / drafts), choices, swaps: 4 * choices }
}

// The first stages of a plan.
type Draft {
  placed: BitSet,
  stage_of: List<Size>,  // This only has a meaning for the placed steps.
  ready: List<Size>,     // These are tried in the next stage, and the most urgent is first.
  stages: Size = 0,
  minutes: Int = 0,
  least_total: Int = 0,  // No plan that begins with these stages is quicker than this.
  waiting: i128 = 0,     // This adds up how long every step has waited to start, so far.

  // For each priority number in use, these sum the starts of the placed jobs, and then of all its
  // jobs, if the rest start as soon as they possibly could.
  start_sums: List<i128>,
  least_start_sums: List<i128> = [],
}

type Search {
  pipeline: read Pipeline,
  steps: [Step],
  outlooks: Map<Rank, Outlook>,
  by_urgency: List<Size>,         // This goes by rank first.
  by_priority: List<List<Size>>,  // These are the jobs of each number in use, lowest first.
  needed: BitSet,                 // These are the steps that others need.
  effort: Effort,
}

// Returns a stage for each step.
pub fn propose(pipeline: Pipeline) -> List<Size> {
  steps = pipeline.steps
  ranks = pipeline.ranks
  ids = ids_of(steps)
  outlooks = Map.of(Set.of(ranks).keys(), rank => (rank, priorities.outlook_for(pipeline, rank)))
  urgency = ids.map(id => outlook_of(outlooks, ranks[id]).minutes_from(id))
  by_urgency = ids.sorted_by(id => (ranks[id], -urgency[id]))
  numbers = Set.of(steps.filter_map(step => step.priority)).keys().sorted()
  by_priority = numbers.map(number => ids.filter(id => steps[id].priority == number))
  var needed = BitSet()
  for upstream in pipeline.upstream { needed.add_all(upstream) }

  effort = effort_for(steps)
  search = Search { pipeline, steps, outlooks, by_urgency, by_priority, needed, effort }
  found = search.run()
  best = search.improve_on(found) else found
  best.stage_of
}

fn outlook_of(outlooks: Map<Rank, Outlook>, rank: Rank) -> read Outlook {
  outlooks.get(rank) else panic("each rank in use has an outlook")
}

fn Search.first_draft(self) -> Draft {
  Draft {
    placed: BitSet(),
    stage_of: List.filled(@steps.size, 0),
    ready: @worth_trying(BitSet(), @ready_after(BitSet())),
    start_sums: List.filled(@by_priority.size, 0),
  }
}

fn Search.run(self) -> Draft {
  var by_placed = List<List<Draft>>.filled(@steps.size + 1, [])
  by_placed[0].push(@first_draft())
  for count in 0..@steps.size {
    drafts = replace(edit by_placed[count], [])
    for draft in drafts {
      var stages = next_stages.promising(@pipeline, draft.ready, @effort.leaders)

      // Where drafts are being dropped already, swaps would crowd out better ones with near copies.
      if drafts.size < @effort.drafts {
        next_stages.add_swaps(@pipeline, edit stages, draft.ready, @effort.choices, @effort.swaps)
      }

      for stage in stages {
        edit kept = by_placed[count + stage.members.count()]
        if kept.get(@effort.drafts - 1) is some(last) and @cannot_beat(last, draft, stage) {
          continue
        }

        keep_if_promising(edit kept, @extend(draft, stage), @effort.drafts)
      }
    }
  }

  by_placed[@steps.size].first() else panic("a graph without cycles always has a ready step")
}

fn Search.ready_after(self, placed: BitSet) -> List<Size> {
  @by_urgency.filter(id => not placed.has(id) and @pipeline.is_ready(id, placed))
}

// Keeps the ready steps that a best plan may run next. One that's a rival of all that are left gets
// a stage to itself. Such steps can trade places if nothing needs them, so the shortest goes first.
fn Search.worth_trying(self, placed: BitSet, take ready: List<Size>) -> List<Size> {
  var allowed = priorities.allowed_next(@pipeline, placed, ready)
  left = placed.complement(@steps.size)
  queued = allowed.filter(id => not @needed.has(id) and @pipeline.rivals[id].has_all(left))
  shortest = queued.min_by(id => @steps[id].minutes) else return allowed
  is_queued = BitSet.of(queued)
  allowed.retain(id => id == shortest or not is_queued.has(id))
  allowed
}

// Extending a draft is the slow part of the search, and most of the results would be dropped. Once
// the priority jobs are placed their starts are fixed, and a new stage never lowers the bound.
fn Search.cannot_beat(self, other: Draft, draft: Draft, stage: Group) -> Bool {
  if @pipeline.ranks[draft.ready[0]] != unranked { return false }

  other.score()
    <= (draft.start_sums[..], draft.least_total, @waiting_after(draft, stage), draft.stages + 1)
}

fn Search.waiting_after(self, draft: Draft, stage: Group) -> i128 {
  draft.waiting + i128(stage.length) * (@steps.size - draft.placed.count() - stage.members.count())
}

fn Search.extend(self, draft: Draft, stage: Group) -> Draft {
  var placed = draft.placed, stage_of = draft.stage_of
  for id in stage.members.iter() {
    placed.add(id)
    stage_of[id] = draft.stages
  }

  ready = @ready_after(placed)
  minutes = draft.minutes + stage.length
  var minutes_left = 0, waits = List<Int>()
  if ready.first() is some(first) {
    rank = @pipeline.ranks[first]
    minutes_left = outlook_of(@outlooks, rank).minutes_left(placed, ready)
    if rank != unranked {
      waits = priorities.least_waits(@pipeline, placed, rank, minutes_left)
    }
  }

  var start_sums = draft.start_sums, least_start_sums = List<i128>()
  for at, ids in @by_priority {
    start_sums[at] += i128(draft.minutes) * ids.count(id => stage.members.has(id))
    to_come = ids.sum(id => i128(if placed.has(id) { 0 } else { minutes + waits[id] }))
    least_start_sums.push(start_sums[at] + to_come)
  }

  Draft {
    ready: @worth_trying(placed, ready),
    waiting: @waiting_after(draft, stage),
    placed,
    stage_of,
    stages: draft.stages + 1,
    minutes,
    least_total: minutes + minutes_left,
    start_sums,
    least_start_sums,
  }
}

fn Draft.score(self) -> ([i128], Int, i128, Size) {
  (@least_start_sums[..], @least_total, @waiting, @stages)
}

// Keeps the drafts in order of score. Two that have placed the same steps have the same future, so
// only the better one stays.
fn keep_if_promising(edit drafts: List<Draft>, take draft: Draft, limit: Size) {
  at = drafts.partition_point(other => other.score() <= draft.score())
  if at >= limit { return }
  if drafts.find_where(other => other.placed.key() == draft.placed.key()) is some(twin) {
    if twin < at { return }
    _ = drafts.remove(twin)
  }

  drafts.insert(at, draft)
  drafts.truncate(limit)
}
