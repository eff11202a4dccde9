// Reads the old pipelines from JSON, and refuses any that couldn't have run.
part proofs/input

import graph
import json
import ./document {
  ApprovalEntry, InputDocument, JobEntry, Name, PipelineEntry, are_ids_of, are_same_names,
  describes, has_the_entries, is_that_approval, is_that_job, names_the_retired,
}
import ./pipeline { Step, Pipeline, RetiredProducer, UnrelatedProducer }
import ./spelling

pub data Invalid { message: Text }

pub fn read_pipelines(source: [u8]) -> List<Pipeline> {
  // Each graph says just what the file said of that pipeline, and no environments clash.
  claim if succeeds {
    any written: InputDocument {
      json.means_strictly(json.unmarked(source), written)
        and spelling.has_no_clash(written.pipelines)
        and result.size == written.pipelines.size
        and every at, entry in written.pipelines { describes(entry, result[at]) }
    }
  }

  // This is strict because a misspelled "needs" would otherwise drop an approval without a word.
  written = json.decode_strict<InputDocument>(source) catch e {
    fail Invalid { message: explain(e) }
  }

  if first_repeated(written.pipelines.map(entry => entry.name)) is some(name) {
    fail Invalid { message: "two pipelines are named \"{name}\"" }
  }

  pipelines = written.pipelines.map(entry => resolve(entry) catch e {
    fail Invalid { message: "pipeline \"{entry.name}\": {e.message}" }
  })

  // This comes last, since every other mistake is reported ahead of it.
  if spelling.first_clash(written.pipelines) is some(clash) {
    fail Invalid {
      message: "environment {clash.later.describe()} is also spelled {clash.earlier.describe()}",
    }
  }

  pipelines
}

// The library gives a priority's range itself, unless the number is too large even for an Int.
fn explain(error: json.Error) -> Text {
  if error.path.ends_with(".priority") and "{error.reason}" == "is out of range" {
    return "\"{error.path}\": must be 1 to 99"
  }

  "{error}"
}

fn first_repeated(names: [Name]) -> Text? {
  claim (result is none) == every at, name in names {
    every earlier in 0..at { names[earlier] != name }
  }

  var seen = Set<Text>()
  for at, name in names {
    invariant every text: Text {
      seen.has(text) == any earlier in 0..at { names[earlier] == text }
    }

    invariant every done in 0..at {
      every earlier in 0..done { names[earlier] != names[done] }
    }

    if not seen.add(name) { return name }
  }

  none
}

// Puts the jobs and approvals in dependency order, and turns the names that link them into ids.
fn resolve(written: PipelineEntry) -> Pipeline {
  claim if succeeds { describes(written, result) }

  retired = retired_names(written.jobs)
  check_producers_exist(written.jobs)
  approval_names = Set.of(written.approvals.map(approval => approval.name))
  unordered = written.jobs + written.approvals.map(approval => as_job(approval))
  entries = in_dependency_order(unordered)
  steps = to_steps(entries, approval_names)
  proof graph_has_the_entries(written, unordered, entries, approval_names, steps)
  proof only_the_retired_are_named(written, unordered, retired)

  Pipeline(written.name, steps, retired) catch e {
    message = match e {
      UnrelatedProducer(link) =>
        "\"{link.job}\" takes files from \"{link.producer}\", but doesn't depend on it"
      RetiredProducer(link) =>
        "\"{link.job}\" takes files from \"{link.producer}\", which is retired"
    }

    fail Invalid { message }
  }
}

fn to_steps(entries: [JobEntry], approval_names: Set<Name>) -> List<Step> {
  claim are_made_from(result, entries, approval_names)

  var ids = Map<Text, Size>()
  for id, entry in entries {
    invariant every name, known in ids { known < id and entries[known].name == name }

    ids[entry.name] = id
  }

  entries.map(entry => Step {
    name: entry.name,
    minutes: entry.minutes,
    is_approval: approval_names.has(entry.name),
    priority: entry.priority,
    needs: to_ids(entry.needs, ids),
    environments: distinct(entry.exclusive),
    produces: distinct(entry.produces),
    files_from: to_ids(entry.listed_producers() else entry.needs, ids),
    omits_files_from: entry.listed_producers() is none,
  })
}

fn retired_names(jobs: [JobEntry]) -> List<Text> {
  claim if succeeds {
    every name: Text {
      result.has(name) == any job in jobs { job.retired and job.name == name }
    }
  }

  var names = List<Text>()
  for job in jobs {
    if not job.retired { continue }
    if job.priority is not none {
      fail Invalid { message: "\"{job.name}\" is retired, so it can't have a priority" }
    }

    names.push(job.name)
  }

  names
}

fn check_producers_exist(jobs: [JobEntry]) {
  names = Set.of(jobs.map(job => job.name))
  for job in jobs {
    producers = job.listed_producers() else continue
    if producers.first_where(producer => not names.has(producer)) is some(unknown) {
      fail Invalid { message: "\"{job.name}\" takes files from \"{unknown}\", which isn't a job" }
    }
  }
}

fn to_ids(names: [Name], ids: Map<Text, Size>) -> List<Size> {
  claim every id in result {
    any name in names { ids.get(name) == id }
  }

  claim every name in names {
    any id in result { ids.get(name) == id }
  }

  distinct(names).map(name => ids.get(name) else panic("unknown names were refused"))
}

fn as_job(approval: ApprovalEntry) -> JobEntry {
  JobEntry {
    name: approval.name,
    minutes: approval.minutes,
    needs: approval.needs,
    files_from: List<Name>(),
  }
}

fn distinct(names: [Name]) -> List<Text> {
  claim are_same_names(result, names)

  var seen = Set<Text>()
  for name in names { seen.add(name) }
  seen.keys()
}

fn in_dependency_order(entries: [JobEntry]) -> List<JobEntry> {
  claim if succeeds {
    is_reordering(result, entries) and has_distinct_names(entries)
  }

  names = entries.map(entry => entry.name)
  if first_repeated(names) is some(name) {
    fail Invalid { message: "two jobs or approvals are named \"{name}\"" }
  }

  by_name = Map.of(entries, entry => (entry.name, entry))
  edges = entries.flat_map(entry => entry.needs.map(need => (entry.name, need)))
  for (name, need) in edges {
    if not by_name.has(need) {
      fail Invalid { message: "\"{name}\" needs \"{need}\", which isn't a job or an approval" }
    }
  }

  match graph.dependency_order(names, edges) {
    :sorted(order) => {
      // The library makes no claim about its order, so this checks that no step was lost.
      ordered = Set.of(order)
      if order.size != names.size or not names.all(name => ordered.has(name)) {
        panic("the order has each name once")
      }

      order.map(name => by_name.get(name) else panic("the needs were checked"))
    }
    :cycle(ring) => {
      chain = (ring + [ring[0]]).map(name => "\"{name}\"").join(" needs ")
      fail Invalid { message: "the dependencies form a cycle: {chain}" }
    }
  }
}
