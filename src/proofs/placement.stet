// Why a step's stage only depends on the steps whose turns came first, and why that makes it safe.
part of placement

// Each step whose turn comes before this rank and id is in its first open stage.
spec fn are_settled(
  pipeline: Pipeline,
  rank: Int,
  id: Int,
  wishes: [Size],
  stage_of: [Size],
) -> Bool {
  stage_of.size == wishes.size and every done, wish in wishes {
    if goes_before(pipeline, done, rank, id) { is_first_open(pipeline, done, wish, stage_of) }
  }
}

spec fn differ_only_at(id: Int, before: [Size], after: [Size]) -> Bool {
  after.size == before.size
    and every other, stage in before { other == id or after[other] == stage }
}

proof fn needs_go_first(pipeline: Pipeline, id: Int, need: Size) {
  spec steps = pipeline.steps

  require 0 <= id < steps.size and steps[id].needs.has(need)

  claim goes_before(pipeline, need, pipeline.ranks[id], id)

  prove every top in 0..steps.size {
    if depends_on(steps, top, id) { depends_on(steps, top, need) }
  } by {
    depending_is_transitive(steps, top, id, need)
  }
}

proof fn later_turns_close_nothing(
  pipeline: Pipeline,
  done: Int,
  id: Size,
  before: [Size],
  after: [Size],
) {
  require id < before.size and before.size == pipeline.steps.size, differ_only_at(id, before, after)
  require done == id or goes_before(pipeline, done, pipeline.ranks[id], id)
  claim every at: Int {
    is_closed_to(pipeline, done, at, after) == is_closed_to(pipeline, done, at, before)
  }

  if pipeline.steps[done].needs.has(id) { needs_go_first(pipeline, done, id) }
}

proof fn one_more_is_settled(
  pipeline: Pipeline,
  id: Size,
  wishes: [Size],
  before: [Size],
  after: [Size],
) {
  require id < before.size and before.size == pipeline.steps.size, differ_only_at(id, before, after)
  require are_settled(pipeline, pipeline.ranks[id], id, wishes, before)
  require not is_closed_to(pipeline, id, after[id], before)
  require every at in wishes[id]..after[id] { is_closed_to(pipeline, id, at, before) }
  claim are_settled(pipeline, pipeline.ranks[id], id + 1, wishes, after)

  prove every done in 0..wishes.size {
    if goes_before(pipeline, done, pipeline.ranks[id], id + 1) {
      is_first_open(pipeline, done, wishes[done], after)
    }
  } by {
    later_turns_close_nothing(pipeline, done, id, before, after)
  }
}
