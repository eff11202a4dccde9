// A draft is the first stages of a plan. This adds stages to drafts, and scores them.
import bitset { BitSet }
import ./next_stages { Group }
import ./outlook { Outlook, Profile, most_saved }
import ./pipeline { Pipeline, Rank, ids_of, unranked }
import ./priorities

pub type Draft {
  pub readonly placed: BitSet,
  pub readonly stage_of: List<Size>,  // This only has a meaning for the placed steps.
  ready: List<Size>,                  // This has all the ready steps, most urgent first.
  profile: Profile = [],              // This covers what's left of the lowest unfinished rank.
  stages: Size = 0,
  minutes: Int = 0,
  least_total: Int = 0,  // No plan that begins with these stages is quicker than this.
  waiting: i128 = 0,     // This adds up how long every step has waited to start, so far.

  // For each priority number in use, these sum the starts of the placed jobs, and then of all its
  // jobs, if the rest start as soon as they possibly could.
  start_sums: List<i128>,
  least_start_sums: List<i128> = [],
}

// The order of these two records' fields is the order of drafts, and the lower score is better.
pub data Score { least_times: Times, waiting: i128, stages: Size }
pub data Times { start_sums: [i128], total: Int }

pub Score is Ordered
pub Times is Ordered

pub fn Draft.score(self) -> Score {
  least_times = Times { start_sums: @least_start_sums, total: @least_total }
  Score { least_times, waiting: @waiting, stages: @stages }
}

// What all of a pipeline's drafts share.
pub type Drafter {
  pub readonly pipeline: read Pipeline,
  outlooks: Map<Rank, Outlook>,
  by_urgency: List<Size>,         // This goes by rank first.
  by_priority: List<List<Size>>,  // These are the jobs of each number in use, lowest first.
  needed: BitSet,                 // These are the steps that others need.
}

pub fn Drafter.new(pipeline: Pipeline) -> Drafter {
  steps = pipeline.steps
  ranks = pipeline.ranks
  ids = ids_of(steps)
  outlooks = Map.of(Set.of(ranks).keys(), rank => (rank, priorities.outlook_for(pipeline, rank)))
  urgency = ids.map(id => outlook_of(outlooks, ranks[id]).minutes_from(id))
  by_urgency = ids.sorted_by(id => (ranks[id], -urgency[id]))
  numbers = Set.of(steps.filter_map(step => step.priority)).keys().sorted()
  by_priority = numbers.map(number => ids.filter(id => steps[id].priority == number))
  var needed = BitSet()
  for upstream in pipeline.upstream { needed.add_all(upstream) }

  Drafter { pipeline, outlooks, by_urgency, by_priority, needed }
}

fn outlook_of(outlooks: Map<Rank, Outlook>, rank: Rank) -> read Outlook {
  outlooks.get(rank) else panic("each rank in use has an outlook")
}

pub fn Drafter.first_draft(self) -> Draft {
  Draft {
    placed: BitSet(),
    stage_of: List.filled(@pipeline.steps.size, 0),
    ready: @ready_after(BitSet()),
    start_sums: List.filled(@by_priority.size, 0),
  }
}

// This allocates only once, where `filter` would grow its list many times.
fn Drafter.ready_after(self, placed: BitSet) -> List<Size> {
  var ready = List<Size>()
  ready.reserve(@by_urgency.size - placed.count())
  for id in @by_urgency {
    if not placed.has(id) and @pipeline.is_ready(id, placed) { ready.push(id) }
  }

  ready
}

// Only a stage with a step that others need can make any more of them ready.
fn Drafter.ready_next(self, draft: Draft, stage: Group, placed: BitSet) -> List<Size> {
  if stage.members.has_any(@needed) { return @ready_after(placed) }

  var ready = copy draft.ready
  ready.retain(id => not stage.members.has(id))
  ready
}

// The ready steps that a best plan may run next. One that's a rival of all that are left gets a
// stage to itself. Such steps can trade places if nothing needs them, so the shortest goes first.
pub fn Drafter.candidates(self, draft: Draft) -> List<Size> {
  var allowed = priorities.allowed_next(@pipeline, draft.placed, draft.ready)
  left = draft.placed.complement(@pipeline.steps.size)
  queued = allowed.filter(id => not @needed.has(id) and @pipeline.rivals[id].has_all(left))
  shortest = queued.min_by(id => @pipeline.steps[id].minutes) else return allowed
  is_queued = BitSet.of(queued)
  allowed.retain(id => id == shortest or not is_queued.has(id))
  allowed
}

pub fn Drafter.extend(self, draft: Draft, stage: Group) -> Draft {
  var placed = draft.placed, stage_of = draft.stage_of
  for id in stage.members.iter() {
    placed.add(id)
    stage_of[id] = draft.stages
  }

  ready = @ready_next(draft, stage, placed)
  minutes = draft.minutes + stage.length
  var profile: Profile = [], waits = List<Int>()
  if ready.first() is some(first) {
    rank = @pipeline.ranks[first]
    profile = outlook_of(@outlooks, rank).profile_left(placed, ready)
    if rank != unranked {
      waits = priorities.least_waits(@pipeline, placed, rank, profile.sum())
    }
  }

  var start_sums = draft.start_sums, least_start_sums = List<i128>()
  for at, ids in @by_priority {
    start_sums[at] += i128(draft.minutes) * ids.count(id => stage.members.has(id))
    to_come = ids.sum(id => i128(if placed.has(id) { 0 } else { minutes + waits[id] }))
    least_start_sums.push(start_sums[at] + to_come)
  }

  Draft {
    placed,
    stage_of,
    ready,
    profile,
    stages: draft.stages + 1,
    minutes,
    least_total: minutes + profile.sum(),
    waiting: draft.waiting_after(stage),
    start_sums,
    least_start_sums,
  }
}

// Extending a draft is the slow part of the search, and most of the results would be dropped. Once
// the priority jobs are placed their starts are fixed, and the stage's length bounds the total.
pub fn Drafter.cannot_beat(self, other: Draft, draft: Draft, stage: Group) -> Bool {
  if @pipeline.ranks[draft.ready[0]] != unranked { return false }

  total = draft.least_total + stage.length - most_saved(draft.profile, stage.length)
  at_best = Score {
    least_times: Times { start_sums: draft.start_sums, total },
    waiting: draft.waiting_after(stage),
    stages: draft.stages + 1,
  }

  other.score() <= at_best
}

fn Draft.waiting_after(self, stage: Group) -> i128 {
  @waiting + i128(stage.length) * (@stage_of.size - @placed.count() - stage.members.count())
}
