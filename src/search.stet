// Looks for the stages that finish soonest. A stage lasts as long as its longest job, so it often
// pays to hold a slow job back until it can run beside another slow one.
//
// Finding the very best is NP-hard, so this is a beam search. It builds drafts a stage at a time,
// and of those that have placed equally many jobs, it goes on with only the most promising.
import bitset { BitSet }
import ./outlook { Outlook }
import ./pipeline { Job }

// This is roughly how many jobs and needs a search may look at. It isn't a time, so that the same
// input gives the same stages on every machine.
const work_budget = 400_000_000

data Effort {
  drafts: Size,   // This many are kept for each number of placed jobs.
  choices: Size,  // This many next stages are tried for each draft.
}

fn effort_for(jobs: [Job]) -> Effort {
  graph_size = jobs.sum(job => 1 + job.needs.size + job.environments.size)
  tries = work_budget / (1 + jobs.size * graph_size)
  choices = tries.clamp(4, 32)
  Effort { drafts: (tries / choices).clamp(1, 100), choices }
}

// The first stages of a plan.
type Draft {
  placed: BitSet,
  stage_of: List<Size>,  // This only has a meaning for the placed jobs.
  ready: List<Size>,     // These could go in the next stage, and the most urgent is first.
  stages: Size = 0,
  minutes: Int = 0,
  least_total: Int = 0,  // No plan that begins with these stages is quicker than this.
  waiting: i128 = 0,     // This adds up how long every job has waited to start, so far.
}

type Search { jobs: [Job], outlook: Outlook, by_urgency: List<Size>, effort: Effort }

// Returns a stage for each job.
pub fn propose(jobs: [Job]) -> List<Size> {
  outlook = Outlook(jobs)
  urgency = List.filled_by(jobs.size, id => outlook.minutes_from(id))
  by_urgency = List.filled_by(jobs.size, id => Size(id)).sorted_by(id => -urgency[id])
  Search { jobs, outlook, by_urgency, effort: effort_for(jobs) }.run()
}

fn Search.run(self) -> List<Size> {
  var by_placed = List<List<Draft>>.filled(@jobs.size + 1, [])
  by_placed[0].push(Draft {
    placed: BitSet(),
    stage_of: List.filled(@jobs.size, 0),
    ready: @ready_after(BitSet()),
  })

  for count in 0..@jobs.size {
    for draft in replace(edit by_placed[count], []) {
      for stage in @next_stages(draft) {
        longer = @extend(draft, stage)
        placed_count = longer.placed.count()
        keep_if_promising(edit by_placed[placed_count], longer, @effort.drafts)
      }
    }
  }

  best = by_placed[@jobs.size].first() else panic("a graph without cycles always has a ready job")
  best.stage_of
}

fn Search.ready_after(self, placed: BitSet) -> List<Size> {
  @by_urgency.filter(id => not placed.has(id) and @jobs[id].needs.all(need => placed.has(need)))
}

// Tries each ready job as the longest of the next stage, or an even spread if there are too many.
fn Search.next_stages(self, draft: Draft) -> List<List<Size>> {
  var leaders = draft.ready.sorted_by(id => -Int(@jobs[id].minutes))
  leaders.dedup_by(id => (@jobs[id].minutes, @jobs[id].environments[..]))
  count = min(leaders.size, @effort.choices)
  List.filled_by(count, pick => @stage_led_by(leaders[pick * leaders.size / count], draft.ready))
}

// Adding a job that doesn't lengthen the stage never costs time, so this adds all that fit.
fn Search.stage_led_by(self, leader: Size, ready: [Size]) -> List<Size> {
  var stage: List<Size> = [leader], in_use = Set.of(@jobs[leader].environments)
  for id in ready {
    job = @jobs[id]
    if id == leader or job.minutes > @jobs[leader].minutes { continue }
    if job.environments.any(environment => in_use.has(environment)) { continue }
    stage.push(id)
    in_use.extend(job.environments)
  }

  stage
}

// The stage's first job is its longest.
fn Search.extend(self, draft: Draft, stage: [Size]) -> Draft {
  var placed = draft.placed, stage_of = draft.stage_of
  for id in stage {
    placed.add(id)
    stage_of[id] = draft.stages
  }

  ready = @ready_after(placed)
  length = @jobs[stage[0]].minutes
  minutes = draft.minutes + length
  least_total = minutes + @outlook.minutes_left(@jobs, placed, ready)
  waiting = draft.waiting + i128(length) * (@jobs.size - placed.count())
  Draft { placed, stage_of, ready, stages: draft.stages + 1, minutes, least_total, waiting }
}

fn Draft.rank(self) -> (Int, i128, Size) { (@least_total, @waiting, @stages) }

// Keeps the drafts in order of rank. Two that have placed the same jobs have the same future, so
// only the better one stays.
fn keep_if_promising(edit drafts: List<Draft>, take draft: Draft, limit: Size) {
  at = drafts.partition_point(other => other.rank() <= draft.rank())
  if at >= limit { return }
  if drafts.find_where(other => other.placed.key() == draft.placed.key()) is some(twin) {
    if twin < at { return }
    _ = drafts.remove(twin)
  }

  drafts.insert(at, draft)
  drafts.truncate(limit)
}
