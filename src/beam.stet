// A beam search builds drafts a stage at a time, and of those that have placed equally many steps,
// it goes on with only the most promising. It can miss the best plan, when there are more drafts or
// next stages than its Effort allows.
import ./drafts { Draft, Drafter }
import ./next_stages
import ./pipeline { Step }

// This is roughly how many steps and needs a search may look at. It isn't a time, so that the same
// input gives the same stages on every machine.
const work_budget = 400_000_000

data Effort {
  drafts: Size,   // This many are kept for each number of placed steps.
  leaders: Size,  // About this many steps are tried as the longest of a draft's next stage.
  choices: Size,  // Swaps add to a draft's next stages until it has this many.
  swaps: Size,    // This many swaps may be tried to find them, since most lead to a known stage.
}

fn effort_for(steps: [Step]) -> Effort {
  graph_size = steps.sum(step => 1 + step.needs.size + step.environments.size)
  tries = work_budget / (1 + steps.size * graph_size)
  choices = tries.clamp(4, 32)
  drafts = (tries / choices).clamp(1, 100)
  Effort { drafts, leaders: max(choices, tries / drafts), choices, swaps: 4 * choices }
}

// Returns the best draft that it finds with every step placed.
pub fn run(drafter: Drafter) -> Draft {
  pipeline = drafter.pipeline
  size = pipeline.steps.size
  effort = effort_for(pipeline.steps)
  var by_placed = List<List<Draft>>.filled(size + 1, [])
  by_placed[0].push(drafter.first_draft())
  for count in 0..size {
    drafts = replace(edit by_placed[count], [])
    for draft in drafts {
      candidates = drafter.candidates(draft)
      var stages = next_stages.promising(pipeline, candidates, effort.leaders)

      // Where drafts are being dropped already, swaps would crowd out better ones with near copies.
      if drafts.size < effort.drafts {
        next_stages.add_swaps(pipeline, edit stages, candidates, effort.choices, effort.swaps)
      }

      for stage in stages {
        edit kept = by_placed[count + stage.members.count()]
        if kept.get(effort.drafts - 1) is some(last) and drafter.cannot_beat(last, draft, stage) {
          continue
        }

        keep_if_promising(edit kept, drafter.extend(draft, stage), effort.drafts)
      }
    }
  }

  by_placed[size].first() else panic("a graph without cycles always has a ready step")
}

// Keeps the drafts in order of score. Two that have placed the same steps have the same future, so
// only the better one stays.
fn keep_if_promising(edit drafts: List<Draft>, take draft: Draft, limit: Size) {
  at = drafts.partition_point(other => other.score() <= draft.score())
  if at >= limit { return }
  if drafts.find_where(other => other.placed.key() == draft.placed.key()) is some(twin) {
    if twin < at { return }
    _ = drafts.remove(twin)
  }

  drafts.insert(at, draft)
  drafts.truncate(limit)
}
