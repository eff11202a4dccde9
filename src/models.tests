// Slow models that find a small pipeline's best plan by trying them all, and ways to compare a plan
// with theirs. The models share no code with the search.
import ./pipeline { Pipeline, Step }
import ./plan { choose_stages }
import ./timing

// Tries every set of ready steps as the next stage after every set of steps. Each set is a mask of
// bits. Returns the least total time, and the least waiting that a plan with that time can have.
pub fn best_possible(steps: [Step]) -> (Int, Int)? {
  // This has each set's length as a stage, or none if two of its jobs share an environment.
  var lengths: List<Int?> = [0]
  for step in steps {
    rivals = mask_of(steps, other => other.environments.any(name => step.environments.has(name)))
    for set in 0..lengths.size {
      length = lengths[set].map(minutes => max(minutes, step.minutes))
      lengths.push(if (set & rivals) == 0 { length } else { none })
    }
  }

  needs = steps.map(step => Set.of(step.needs).keys().sum(need => 1 << need))
  var best = List<(Int, Int)?>.filled(lengths.size, none)
  best[0] = (0, 0)
  for before in 0..best.size {
    (so_far, waiting) = copy best[before] else continue
    ready = mask_of(needs, mask => (mask & ~before) == 0) & ~before
    var stage = ready
    while stage != 0 {
      if lengths[stage] is some(length) {
        done = before | stage
        found = (so_far + length, waiting + length * (steps.size - u64(done).count_ones()))
        if found <= (best[done] else found) { best[done] = found }
      }

      stage = (stage - 1) & ready
    }
  }

  best[best.size - 1]
}

fn mask_of<T>(items: [T], is_in: fn(T) -> Bool) -> Int {
  var mask = 0
  for at, item in items {
    if is_in(item) { mask |= 1 << at }
  }

  mask
}

pub fn time_and_waiting(pipeline: Pipeline, stage_of: [Size]) -> (Int, Int) {
  timeline = timing.in_stages(pipeline.steps, stage_of)
  (timeline.total, timeline.starts.sum())
}

// Like `best_possible`, but with the rule on what may come before a priority job. It uses no ranks.
pub fn best_with_priorities(steps: [Step]) -> List<Int>? {
  all = (1 << steps.size) - 1
  var upstream = List<Int>()
  for step in steps {
    var mask = 0
    for need in step.needs { mask |= upstream[need] | (1 << need) }
    upstream.push(mask)
  }

  var may_precede = List.filled(steps.size, all), rivals = List.filled(steps.size, 0)
  for id, step in steps {
    for other in 0..id {
      if step.environments.any(name => steps[other].environments.has(name)) {
        rivals[id] |= 1 << other
      }
    }

    number = step.priority else continue
    may_precede[id] = 0
    for other, peer in steps {
      if peer.priority is some(own) and own <= number {
        may_precede[id] |= upstream[other] | (1 << other)
      }
    }
  }

  // For each set, these are its best stages' merits, starts and minutes. The rest start after them.
  var best = List<(List<Int>, List<Int>, Int)?>.filled(all + 1, none)
  best[0] = (List<Int>(), List.filled(steps.size, 0), 0)
  ids = List.filled_by(steps.size, id => id)
  for before in 0..all {
    (_, starts, so_far) = copy best[before] else continue
    for stage in 1..=all {
      if (stage & before) != 0 { continue }
      members = ids.filter(id => ((stage >> id) & 1) == 1)
      if members.any(id => (upstream[id] & ~before) != 0 or (rivals[id] & stage) != 0) { continue }
      if members.any(id => (before & ~may_precede[id]) != 0) { continue }
      done = before | stage
      end = so_far + (try members.map(id => steps[id].minutes).max())
      later_starts = ids.map(id => if ((done >> id) & 1) == 1 { starts[id] } else { end })
      found = merits(steps, later_starts, end)
      if best[done] is some((known, _, _)) and known <= found { continue }
      best[done] = (found, later_starts, end)
    }
  }

  (try best[all]).0
}

// The sum of the starts for each priority number in use, then the total, and then the waiting.
fn merits(steps: [Step], starts: [Int], total: Int) -> List<Int> {
  numbers = Set.of(steps.filter_map(step => step.priority)).keys().sorted()
  ids = List.filled_by(steps.size, id => id)
  numbers.map(number => ids.sum(id => if steps[id].priority == number { starts[id] } else { 0 }))
    + [total, starts.sum()]
}

pub fn merits_of(pipeline: Pipeline, stage_of: [Size]) -> List<Int> {
  timeline = timing.in_stages(pipeline.steps, stage_of)
  merits(pipeline.steps, timeline.starts, timeline.total)
}

// The seeds below `count` whose plans aren't good enough.
pub fn missed_seeds<E>(count: u64, is_good: fn(u64) -> Bool fails E) -> List<u64> {
  var missed = List<u64>()
  for seed in 0..count {
    if not is_good(seed) { missed.push(seed) }
  }

  missed
}

pub fn chosen_total(pipeline: Pipeline) -> Int {
  timing.in_stages(pipeline.steps, choose_stages(pipeline)).total
}

// The chosen stages have the least total time, and then the least waiting.
pub fn gets_best_plan(pipeline: Pipeline) -> Bool {
  best_possible(pipeline.steps) == time_and_waiting(pipeline, choose_stages(pipeline))
}
