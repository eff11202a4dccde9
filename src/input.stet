// Reads the old pipelines from JSON, and refuses any that couldn't have run.
import graph
import json { Json }
import ./pipeline { Job, Minutes, Pipeline }

// Names are printed in the report, where a line break or an escape code could forge a line.
type Name = Text
  where not it.is_blank(), "can't be blank",
    not it.chars.any(c => c.is_unsafe_to_print()), "can't have control characters"

data Document { pipelines: List<PipelineEntry> }
data PipelineEntry { name: Name, jobs: List<JobEntry>, approvals: List<ApprovalEntry> = [] }
data ApprovalEntry { name: Name, minutes: Minutes, needs: List<Name> = [] }

data JobEntry {
  name: Name,
  minutes: Minutes,
  needs: List<Name> = [],
  exclusive: List<Name> = [],
  produces: List<Name> = [],
  files_from: List<Name>?,  // If this is left out, it's the same as `needs`.
}

Document is Json

pub data Invalid { message: Text }

pub fn read_pipelines(source: [u8]) -> List<Pipeline> {
  // This is strict because a misspelled "needs" would otherwise drop an approval without a word.
  document = json.decode_strict<Document>(source) catch e { fail Invalid { message: "{e}" } }

  if first_repeated(document.pipelines.map(entry => entry.name)) is some(name) {
    fail Invalid { message: "two pipelines are named \"{name}\"" }
  }

  document.pipelines.map(entry => entry.resolve() catch e {
    fail Invalid { message: "pipeline \"{entry.name}\": {e.message}" }
  })
}

fn first_repeated(names: [Name]) -> Text? {
  var seen = Set<Text>()
  for name in names {
    if not seen.add(name) { return name }
  }

  none
}

// Puts the jobs and approvals in dependency order, and turns the names that link them into ids.
fn PipelineEntry.resolve(self) -> Pipeline {
  check_producers_exist(@jobs)
  approval_names = Set.of(@approvals.map(approval => approval.name))
  entries = in_dependency_order(@jobs + @approvals.map(approval => approval.as_job()))

  var ids = Map<Text, Size>()
  for id, entry in entries { ids[entry.name] = id }

  jobs = entries.map(entry => Job {
    name: entry.name,
    minutes: entry.minutes,
    is_approval: approval_names.has(entry.name),
    needs: to_ids(entry.needs, ids),
    environments: distinct(entry.exclusive),
    produces: distinct(entry.produces),
    files_from: to_ids(entry.files_from else entry.needs, ids),
  })

  Pipeline(@name, jobs) catch e {
    fail Invalid {
      message: "\"{e.job}\" takes files from \"{e.producer}\", but doesn't depend on it",
    }
  }
}

fn check_producers_exist(jobs: [JobEntry]) {
  names = Set.of(jobs.map(job => job.name))
  for job in jobs {
    producers = job.files_from else continue
    if producers.first_where(producer => not names.has(producer)) is some(unknown) {
      fail Invalid { message: "\"{job.name}\" takes files from \"{unknown}\", which isn't a job" }
    }
  }
}

fn to_ids(names: [Name], ids: Map<Text, Size>) -> List<Size> {
  distinct(names).map(name => ids.get(name) else panic("unknown names were refused"))
}

fn ApprovalEntry.as_job(self) -> JobEntry {
  JobEntry { name: @name, minutes: @minutes, needs: @needs, files_from: List<Name>() }
}

fn distinct(names: [Name]) -> List<Text> {
  var seen = Set<Text>()
  for name in names { seen.add(name) }
  seen.keys()
}

fn in_dependency_order(entries: [JobEntry]) -> List<JobEntry> {
  names = entries.map(entry => entry.name)
  if first_repeated(names) is some(name) {
    fail Invalid { message: "two jobs or approvals are named \"{name}\"" }
  }

  by_name = Map.of(entries, entry => (entry.name, entry))
  edges = entries.flat_map(entry => entry.needs.map(need => (entry.name, need)))
  for (name, need) in edges {
    if not by_name.has(need) {
      fail Invalid { message: "\"{name}\" needs \"{need}\", which isn't a job or an approval" }
    }
  }

  match graph.dependency_order(names, edges) {
    :sorted(order) => order.map(name => by_name.get(name) else panic("the needs were checked"))
    :cycle(ring) => {
      chain = (ring + [ring[0]]).map(name => "\"{name}\"").join(" needs ")
      fail Invalid { message: "the dependencies form a cycle: {chain}" }
    }
  }
}
