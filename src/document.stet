// What the input file says, and what it means for a graph of steps to say the same.
import json { Json }
import ./pipeline { Step, Minutes, Pipeline, Priority }

// Names are printed in the report, where a line break or an escape code could forge a line.
pub type Name = Text
  where not it.is_blank(), "can't be blank",
    not it.chars.any(c => c.is_unsafe_to_print()), "can't have control characters"

pub data InputDocument { pipelines: List<PipelineEntry> }
pub data PipelineEntry { name: Name, jobs: List<JobEntry>, approvals: List<ApprovalEntry> = [] }
pub data ApprovalEntry { name: Name, minutes: Minutes, needs: List<Name> = [] }

pub data JobEntry {
  name: Name,
  minutes: Minutes,
  priority: Priority? = none,
  retired: Bool = false,
  needs: List<Name> = [],
  exclusive: List<Name> = [],
  produces: List<Name> = [],
  files_from: List<Name>??,  // If this is left out or null, it's the same as `needs`.
}

pub InputDocument is Json
pub JobEntry is Json { null_is_none = false }  // A null priority is refused, as null minutes are.

pub fn JobEntry.listed_producers(self) -> List<Name>? { try @files_from }

// The graph has each of the entry's jobs and approvals, as it was written, and nothing else.
pub spec fn describes(entry: PipelineEntry, pipeline: Pipeline) -> Bool {
  pipeline.name == entry.name
    and has_the_entries(pipeline.steps, entry)
    and names_the_retired(pipeline.retired, entry)
}

pub spec fn names_the_retired(names: [Text], entry: PipelineEntry) -> Bool {
  (every name in names {
    any job in entry.jobs { job.name == name }
  })
    and (every job in entry.jobs { names.has(job.name) == job.retired })
    and every approval in entry.approvals { not names.has(approval.name) }
}

pub spec fn has_the_entries(steps: [Step], entry: PipelineEntry) -> Bool {
  steps.size == entry.jobs.size + entry.approvals.size
    and (every written in entry.jobs {
      any step in steps { is_that_job(step, written, steps) }
    })
    and (every written in entry.approvals {
      any step in steps { is_that_approval(step, written, steps) }
    })
    and every step in steps {
      (any written in entry.jobs { is_that_job(step, written, steps) })
        or any written in entry.approvals { is_that_approval(step, written, steps) }
    }
}

pub spec fn is_that_job(step: Step, written: JobEntry, steps: [Step]) -> Bool {
  not step.is_approval
    and step.name == written.name
    and step.minutes == written.minutes
    and step.priority == written.priority
    and are_ids_of(step.needs, written.needs, steps)
    and are_same_names(step.environments, written.exclusive)
    and are_same_names(step.produces, written.produces)
    and are_ids_of(step.files_from, written.listed_producers() else written.needs, steps)
    and step.omits_files_from == (written.listed_producers() is none)
}

pub spec fn is_that_approval(step: Step, written: ApprovalEntry, steps: [Step]) -> Bool {
  step.is_approval
    and step.name == written.name
    and step.minutes == written.minutes
    and step.priority is none
    and are_ids_of(step.needs, written.needs, steps)
    and step.environments.is_empty()
    and step.files_from.is_empty()
}

pub spec fn are_ids_of(ids: [Size], names: [Name], steps: [Step]) -> Bool {
  (every id in ids {
    id < steps.size and any name in names { steps[id].name == name }
  })
    and every name in names {
      any id in ids { steps[id].name == name }
    }
}

pub spec fn are_same_names(kept: [Text], names: [Name]) -> Bool {
  (every text in kept {
    any name in names { name == text }
  }) and every name in names { kept.has(name) }
}
