// Pipelines, and reports on them, for the other modules' tests.
import random
import ./conversion
import ./input
import ./migration { Migration }
import ./pipeline { Step, Minutes, Pipeline, Priority }
import ./report

// Has few durations and environments, so that ties and clashes are common.
pub fn random_pipeline(seed: u64, step_count: Size) -> Pipeline {
  var rng = random.new(seed), steps = List<Step>()
  durations: List<Minutes> = [0, 1, 2, 3, 5, 8, 13, 30]
  for id in 0..step_count {
    var step = Step {
      name: "job{id}",
      minutes: durations[rng.below(durations.size)],
      is_approval: rng.chance(0.15),
    }

    for earlier in 0..id {
      if rng.below(2 * id + 4) < 3 { step.needs.push(earlier) }
    }

    if not step.is_approval {
      for environment in ["staging", "live"] {
        if rng.chance(0.2) { step.environments.push(environment) }
      }

      for file in ["app", "log"] {
        if rng.chance(0.5) { step.produces.push(file) }
      }

      for need in step.needs {
        if rng.chance(0.7) { step.files_from.push_unique(need) }
        if rng.choice(steps[need].needs) is some(indirect) { step.files_from.push_unique(indirect) }
      }
    }

    steps.push(step)
  }

  Pipeline("random", steps)
}

// Most of its jobs use an environment or several, so it matters which of two rivals goes first.
// Half of these pipelines have just three durations, so that rivals are often alike.
pub fn crowded_pipeline(seed: u64, step_count: Size) -> Pipeline {
  var rng = random.new(seed), steps = List<Step>()
  unit = if rng.chance(0.5) { 20 } else { 1 }
  for id in 0..step_count {
    var step = Step {
      name: "job{id}",
      minutes: Minutes(unit * (1 + rng.below(60 / unit))),
      is_approval: rng.chance(0.15),
    }

    for earlier in 0..id {
      if rng.chance(0.25) { step.needs.push(earlier) }
    }

    for environment in ["staging", "live", "db"] {
      if not step.is_approval and rng.chance(0.5) { step.environments.push(environment) }
    }

    steps.push(step)
  }

  Pipeline("crowded", steps)
}

// A pipeline that was made to fit stages that take `minutes` in all.
pub data Planted { pipeline: Pipeline, minutes: Int }

// A chain sets the lengths of some quick stages and a slow one. Most of the other jobs are made for
// the slow stage but could start sooner, so dozens of durations are ready at once.
pub fn wide_pipeline(seed: u64, step_count: Size) -> Planted {
  var rng = random.new(seed), steps = List<Step>(), stage_of = List<Int>()
  var lengths = List.filled_by(2 + rng.below(4), _ => 1 + rng.below(8))
  slow_stage = 1 + rng.below(lengths.size - 1)
  lengths[slow_stage] = 120
  for stage, length in lengths {
    var step = Step { name: "link{stage}", minutes: Minutes(length) }
    if stage > 0 { step.needs.push(stage - 1) }
    steps.push(step)
    stage_of.push(stage)
  }

  spread = 1 + rng.below(120)
  for id in lengths.size..step_count {
    stage = if rng.chance(0.9) { slow_stage } else { rng.below(lengths.size) }
    minutes = lengths[stage] - rng.below(min(spread, lengths[stage]))
    var step = Step { name: "job{id}", minutes: Minutes(minutes) }
    need = rng.below(id)
    if stage_of[need] < stage { step.needs.push(need) }
    if rng.chance(0.3) { step.environments.push("sandbox{id}") }
    steps.push(step)
    stage_of.push(stage)
  }

  Planted { pipeline: Pipeline("wide", steps), minutes: lengths.sum() }
}

// Its first five jobs are a chain, which sets the lengths of five stages. The others were made to
// fill those stages and most of their six environments, so few plans are as quick as the chain.
pub fn tight_pipeline(seed: u64, step_count: Size) -> Pipeline {
  var rng = random.new(seed), steps = List<Step>(), stage_of = List<Int>()
  lengths = List.filled_by(5, _ => [3, 10, 30, 60][rng.below(4)])
  var free = List<List<Text>>.filled(5, ["a", "b", "c", "d", "e", "f"])
  for id in 0..step_count {
    stage = if id < 5 { id } else { rng.below(5) }
    slack = if id < 5 { 0 } else { rng.between(0, lengths[stage] * 2 / 5) }
    var step = Step { name: "job{id}", minutes: Minutes(lengths[stage] - slack) }
    step.environments = rng.sample(free[stage], min(free[stage].size, [1, 2, 2][rng.below(3)]))
    free[stage].retain(name => not step.environments.has(name))
    if id > 0 {
      need = if id < 5 { id - 1 } else { rng.below(id) }
      if stage_of[need] < stage and (id < 5 or rng.chance(0.5)) { step.needs.push(need) }
    }

    steps.push(step)
    stage_of.push(stage)
  }

  Pipeline("tight", steps)
}

// The environments and the needs are names with spaces between them.
data Row { name: Text, minutes: Int, environments: Text = "", needs: Text = "" }

// Sixteen jobs whose best first stages look unpromising.
const tricky_jobs: List<Row> = [
  Row { name: "s0_0", minutes: 30, environments: "f a" },
  Row { name: "s0_2", minutes: 29, environments: "c" },
  Row { name: "s1_0", minutes: 10, environments: "e", needs: "s0_0" },
  Row { name: "s1_1", minutes: 7, environments: "a" },
  Row { name: "s1_2", minutes: 10, environments: "f d" },
  Row { name: "s1_3", minutes: 6, environments: "b c", needs: "s0_0" },
  Row { name: "s2_0", minutes: 60, environments: "c", needs: "s1_0" },
  Row { name: "s2_1", minutes: 49, environments: "a e" },
  Row { name: "s2_2", minutes: 54, environments: "f b" },
  Row { name: "s2_6", minutes: 45, needs: "s0_2" },
  Row { name: "s3_0", minutes: 3, environments: "a", needs: "s2_6 s2_0" },
  Row { name: "s3_4", minutes: 2, environments: "d" },
  Row { name: "s4_0", minutes: 60, environments: "e b", needs: "s0_0 s3_0" },
  Row { name: "s4_1", minutes: 36, environments: "a" },
  Row { name: "s4_3", minutes: 58, environments: "f" },
  Row { name: "s4_5", minutes: 59 },
]

// The jobs are given in any order, and each one's duration is changed by up to `spread` minutes.
pub fn tricky_pipeline(seed: u64, spread: Size) -> Pipeline {
  var rng = random.new(seed), rows = tricky_jobs
  rng.shuffle(edit rows)
  for edit row in rows {
    row.minutes = max(row.minutes + rng.between(-spread, spread), 0)
  }

  read_rows(rows)
}

pub fn tricky_pipeline_in_order(names: Str) -> Pipeline {
  read_rows(names.words().map(name => {
    tricky_jobs.first_where(row => row.name == name) else panic("each name is a tricky job's")
  }))
}

fn read_rows(rows: [Row]) -> Pipeline {
  entries = rows.map(row => {
    "\{\"name\": \"{row.name}\", \"minutes\": {row.minutes}, "
      + "\"exclusive\": [{quoted(row.environments)}], \"needs\": [{quoted(row.needs)}]}"
  })

  source = `{"pipelines": [{"name": "tricky", "jobs": [` + entries.join(", ") + "]}]}"
  (input.read_pipelines(source) catch e { panic("{e.message}") })[0]
}

fn quoted(names: Str) -> Text { names.words().map(name => "\"{name}\"").join(", ") }

// Gives few, some or most of the jobs a priority, out of one, three or all of the numbers.
pub fn prioritized(pipeline: Pipeline, seed: u64) -> Pipeline {
  var rng = random.new(~seed), steps = pipeline.steps
  share = [0.15, 0.4, 0.8][rng.below(3)]
  numbers = [1, 3, 99][rng.below(3)]
  for edit step in steps {
    if not step.is_approval and rng.chance(share) {
      step.priority = Priority(1 + rng.below(numbers))
    }
  }

  Pipeline(pipeline.name, steps)
}

pub fn report_on(steps: [Step]) -> Text { report.render([Migration(Pipeline("shop", steps))]) }

pub fn report_on_entries(jobs: [Str], approvals: [Str]) -> Text {
  members = `"jobs": [` + jobs.join(",") + `], "approvals": [` + approvals.join(",") + `]`
  report.render(conversion.convert(`{"pipelines": [{"name": "shop", ` + members + `}]}`))
}
