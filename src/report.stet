// Tells a person what the move to stages costs. Here, stages are numbered from 1.
import unicode
import ./blocking { newly_blocked, still_behind }
import ./migration { Migration }
import ./missing_files
import ./pipeline { Step }
import ./placement { place_earliest }
import ./reordering { reorderings }
import ./timing { OldRun, Timeline }
import ./transfers { File }

pub fn render(migrations: [Migration]) -> Text {
  if migrations.is_empty() { return "There are no pipelines.\n" }

  sections =
    migrations.flat_map(migration => sections_for(migration)) + [shared_environments(migrations)]
  sections.filter(text => not text.is_empty()).join("\n")
}

// `before` goes by the old ids, and `earliest` has each step's stage before any was shifted.
data Times { before: Timeline, after: Timeline, earliest: List<Size> }

fn sections_for(migration: Migration) -> List<Text> {
  OldRun { timeline: before, turns } = timing.in_graph(migration.before)
  earliest = place_earliest(migration.remaining)
  times = Times { before, after: migration.timeline(), earliest }
  [
    summary(migration, times),
    priority_jobs(migration, times),
    schedule(migration, times),
    reordered_environments(migration, turns),
    carried_files(migration),
    jobs_without_files(migration),
    section(
      "Failures that would now block unrelated work",
      blockers(migration, step => not step.is_approval),
    ),
    section(
      "Approvals that would now block unrelated work, until they're given",
      blockers(migration, step => step.is_approval),
    ),
  ]
}

fn summary(migration: Migration, times: Times) -> Text {
  added = times.after.total - times.before.total
  saved = timing.in_stages(migration.remaining.steps, times.earliest).total - times.after.total
  stages = migration.after.stages.size.with_noun("stage", "stages")
  var lines: List<Text> = [
    "Before: {minutes(times.before.total)}",
    "After:  {minutes(times.after.total)} in {stages}",
    if added >= 0 { "Added:  {minutes(added)}" } else { "Saved:  {minutes(-added)}" },
  ]

  if saved > 0 {
    lines.push("Without shifting jobs, it would take {minutes(saved)} more.")
  }

  longer_by = times.after.total - migration.without_priorities.total
  if longer_by > 0 {
    lines.push("Without priorities, it would take {minutes(longer_by)} less.")
  }

  retired = migration.before.retired
  if not retired.is_empty() { lines.push("Retired: {retired.join(", ")}") }

  section("Pipeline {migration.before.name}", lines)
}

fn priority_jobs(migration: Migration, times: Times) -> Text {
  steps = migration.remaining.steps
  numbered =
    migration.in_stage_order().filter_map(id => steps[id].priority.map(number => (number, id)))
  var lines = List<Text>()
  for (number, id) in numbered.sorted_by(((number, _)) => number) {
    lines.push(
      "{steps[id].name} (priority {number}) starts at minute {times.after.starts[id]}, "
        + "or {migration.without_priorities.starts[id]} without priorities"
    )

    names = still_behind(migration, id).map(other => steps[other].name)
    if not names.is_empty() { lines.push("  still behind: {names.join(", ")}") }
  }

  section("Priority jobs", lines)
}

fn schedule(migration: Migration, times: Times) -> Text {
  steps = migration.remaining.steps
  if steps.is_empty() { return "" }

  var rows: List<List<Text>> = [["Stage", "Job", "Minutes", "Old start", "New start", "Added wait"]]
  for id in migration.in_stage_order() {
    step = steps[id]
    stage = migration.stage_of[id]
    (old_start, new_start) = (times.before.starts[migration.old_ids[id]], times.after.starts[id])
    var row: List<Text> = [
      "{stage + 1}",
      if step.is_approval { "{step.name} (approval)" } else { step.name },
      "{step.minutes}",
      "{old_start}",
      "{new_start}",
      "{new_start - old_start}",
    ]

    if stage != times.earliest[id] { row.push("shifted from stage {times.earliest[id] + 1}") }
    rows.push(row)
  }

  aligned = unicode.format_table(rows, [:right, :left, :right, :right, :right, :right])
  section("Schedule", aligned.lines().map(line => copy line))
}

fn reordered_environments(migration: Migration, old_turns: [Size]) -> Text {
  steps = migration.remaining.steps
  turns = migration.old_ids.map(old_id => old_turns[old_id])
  var lines = List<Text>()
  for change in reorderings(migration, turns) {
    lines.push(change.environment)
    lines.push("  was: {change.was.map(id => steps[id].name).join(", ")}")
    lines.push("  now: {change.now.map(id => steps[id].name).join(", ")}")
  }

  section("Environments whose jobs now run in a different order", lines)
}

fn carried_files(migration: Migration) -> Text {
  var spans = Map<File, (Int, Int)>()
  for at, stage in migration.after.stages {
    for file in stage.carry { spans.get_or_insert(file, (at + 1, at + 1)).1 = at + 1 }
  }

  lines = spans.map((file, (first, last)) => {
    stages = if first == last { "stage {first}" } else { "stages {first} to {last}" }
    "{file.name} from {file.from}, through {stages}"
  })

  section("Files carried", lines)
}

fn jobs_without_files(migration: Migration) -> Text {
  steps = migration.remaining.steps
  lines = missing_files.hints(migration).map(hint => {
    names = hint.producers.map(id => steps[id].name)
    "{steps[hint.job].name} could list in files_from: {names.join(", ")}"
  })

  section("Jobs that follow an approval and receive no files", lines)
}

fn blockers(migration: Migration, is_included: fn(Step) -> Bool) -> List<Text> {
  steps = migration.remaining.steps
  var lines = List<Text>()
  for id in migration.in_stage_order() {
    if not is_included(steps[id]) { continue }
    blocked = newly_blocked(migration, id)
    names = blocked.sorted_by(other => migration.stage_of[other]).map(other => steps[other].name)
    if not names.is_empty() { lines.push("{steps[id].name} blocks {names.join(", ")}") }
  }

  lines
}

// Stages only keep apart the jobs of one pipeline.
fn shared_environments(migrations: [Migration]) -> Text {
  var users = Map<Text, Set<Text>>()
  for migration in migrations {
    for environment in migration.remaining.steps.flat_map(step => step.environments) {
      users.get_or_insert(environment, Set()).add(migration.before.name)
    }
  }

  users.retain((_, pipelines) => pipelines.size > 1)
  section(
    "Environments that still need a lock between pipelines",
    users.map((environment, pipelines) => "{environment} is used by {pipelines.keys().join(", ")}"),
  )
}

// A section with no lines is left out.
fn section(title: Str, lines: [Text]) -> Text {
  if lines.is_empty() { "" } else { "{title}\n" + lines.map(line => "  {line}\n").join("") }
}

fn minutes(count: Int) -> Text { count.with_noun("minute", "minutes") }
