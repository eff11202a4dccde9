// Why the graph says what the file said, though its jobs are in another order and linked by ids.
part of input

spec fn has_distinct_names(entries: [JobEntry]) -> Bool {
  every at, entry in entries {
    every earlier in 0..at { entries[earlier].name != entry.name }
  }
}

spec fn is_reordering(ordered: [JobEntry], entries: [JobEntry]) -> Bool {
  ordered.size == entries.size
    and (every entry in ordered { entries.has(entry) })
    and every entry in entries { ordered.has(entry) }
}

spec fn is_made_from(job: Job, entry: JobEntry, jobs: [Job]) -> Bool {
  job.name == entry.name
    and job.minutes == entry.minutes
    and job.priority == entry.priority
    and are_ids_of(job.needs, entry.needs, jobs)
    and are_same_names(job.environments, entry.exclusive)
    and are_same_names(job.produces, entry.produces)
    and are_ids_of(job.files_from, entry.listed_producers() else entry.needs, jobs)
    and job.omits_files_from == (entry.listed_producers() is none)
}

spec fn are_made_from(jobs: [Job], entries: [JobEntry], approval_names: Set<Name>) -> Bool {
  jobs.size == entries.size and every id, entry in entries {
    is_made_from(jobs[id], entry, jobs) and jobs[id].is_approval == approval_names.has(entry.name)
  }
}

spec fn stands_for(entry: JobEntry, approval: ApprovalEntry) -> Bool {
  entry.name == approval.name
    and entry.minutes == approval.minutes
    and entry.priority is none
    and entry.needs == approval.needs
    and entry.exclusive.is_empty()
    and entry.listed_producers() is some(producers)
    and producers.is_empty()
}

proof fn graph_has_the_entries(
  written: PipelineEntry,
  unordered: [JobEntry],
  entries: [JobEntry],
  approval_names: Set<Name>,
  jobs: [Job],
) {
  require unordered.size == written.jobs.size + written.approvals.size
  require every at, job in written.jobs { unordered[at] == job }
  require every at, approval in written.approvals {
    stands_for(unordered[written.jobs.size + at], approval)
  }

  require every name: Name {
    approval_names.has(name) == any approval in written.approvals { approval.name == name }
  }

  require has_distinct_names(unordered), is_reordering(entries, unordered)
  require are_made_from(jobs, entries, approval_names)
  claim has_the_entries(jobs, written)

  prove every at in 0..unordered.size {
    approval_names.has(unordered[at].name) == (at >= written.jobs.size)
  }

  prove every at in 0..unordered.size {
    every id in 0..jobs.size {
      if entries[id] == unordered[at] {
        if at < written.jobs.size {
          is_that_job(jobs[id], written.jobs[at], jobs)
        } else {
          is_that_approval(jobs[id], written.approvals[at - written.jobs.size], jobs)
        }
      }
    }
  }
}

proof fn only_the_retired_are_named(written: PipelineEntry, unordered: [JobEntry], names: [Text]) {
  require unordered.size == written.jobs.size + written.approvals.size
  require every at, job in written.jobs { unordered[at] == job }
  require every at, approval in written.approvals {
    stands_for(unordered[written.jobs.size + at], approval)
  }

  require has_distinct_names(unordered)
  require every name: Text {
    names.has(name) == any job in written.jobs { job.retired and job.name == name }
  }

  claim names_the_retired(names, written)
}
