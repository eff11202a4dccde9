// Why the graph says what the file said, though its steps are in another order and linked by ids.
part of input

spec fn has_distinct_names(entries: [JobEntry]) -> Bool {
  every at, entry in entries {
    every earlier in 0..at { entries[earlier].name != entry.name }
  }
}

spec fn is_reordering(ordered: [JobEntry], entries: [JobEntry]) -> Bool {
  ordered.size == entries.size
    and (every entry in ordered { entries.has(entry) })
    and every entry in entries { ordered.has(entry) }
}

spec fn is_made_from(step: Step, entry: JobEntry, steps: [Step]) -> Bool {
  step.name == entry.name
    and step.minutes == entry.minutes
    and step.priority == entry.priority
    and are_ids_of(step.needs, entry.needs, steps)
    and are_same_names(step.environments, entry.exclusive)
    and are_same_names(step.produces, entry.produces)
    and are_ids_of(step.files_from, entry.listed_producers() else entry.needs, steps)
    and step.omits_files_from == (entry.listed_producers() is none)
}

spec fn are_made_from(steps: [Step], entries: [JobEntry], approval_names: Set<Name>) -> Bool {
  steps.size == entries.size and every id, entry in entries {
    is_made_from(steps[id], entry, steps)
      and steps[id].is_approval == approval_names.has(entry.name)
  }
}

spec fn stands_for(entry: JobEntry, approval: ApprovalEntry) -> Bool {
  entry.name == approval.name
    and entry.minutes == approval.minutes
    and entry.priority is none
    and entry.needs == approval.needs
    and entry.exclusive.is_empty()
    and entry.listed_producers() is some(producers)
    and producers.is_empty()
}

proof fn graph_has_the_entries(
  written: PipelineEntry,
  unordered: [JobEntry],
  entries: [JobEntry],
  approval_names: Set<Name>,
  steps: [Step],
) {
  require unordered.size == written.jobs.size + written.approvals.size
  require every at, job in written.jobs { unordered[at] == job }
  require every at, approval in written.approvals {
    stands_for(unordered[written.jobs.size + at], approval)
  }

  require every name: Name {
    approval_names.has(name) == any approval in written.approvals { approval.name == name }
  }

  require has_distinct_names(unordered), is_reordering(entries, unordered)
  require are_made_from(steps, entries, approval_names)
  claim has_the_entries(steps, written)

  prove every at in 0..unordered.size {
    approval_names.has(unordered[at].name) == (at >= written.jobs.size)
  }

  prove every at in 0..unordered.size {
    every id in 0..steps.size {
      if entries[id] == unordered[at] {
        if at < written.jobs.size {
          is_that_job(steps[id], written.jobs[at], steps)
        } else {
          is_that_approval(steps[id], written.approvals[at - written.jobs.size], steps)
        }
      }
    }
  }
}

proof fn only_the_retired_are_named(written: PipelineEntry, unordered: [JobEntry], names: [Text]) {
  require unordered.size == written.jobs.size + written.approvals.size
  require every at, job in written.jobs { unordered[at] == job }
  require every at, approval in written.approvals {
    stands_for(unordered[written.jobs.size + at], approval)
  }

  require has_distinct_names(unordered)
  require every name: Text {
    names.has(name) == any job in written.jobs { job.retired and job.name == name }
  }

  claim names_the_retired(names, written)
}
