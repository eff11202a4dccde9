// What the input file says, and what it means for a graph of jobs to say the same.
import json { Json }
import ./pipeline { Job, Minutes, Pipeline, Priority }

// Names are printed in the report, where a line break or an escape code could forge a line.
pub type Name = Text
  where not it.is_blank(), "can't be blank",
    not it.chars.any(c => c.is_unsafe_to_print()), "can't have control characters"

pub data InputDocument { pipelines: List<PipelineEntry> }
pub data PipelineEntry { name: Name, jobs: List<JobEntry>, approvals: List<ApprovalEntry> = [] }
pub data ApprovalEntry { name: Name, minutes: Minutes, needs: List<Name> = [] }

pub data JobEntry {
  name: Name,
  minutes: Minutes,
  priority: Priority? = none,
  retired: Bool = false,
  needs: List<Name> = [],
  exclusive: List<Name> = [],
  produces: List<Name> = [],
  files_from: List<Name>??,  // If this is left out or null, it's the same as `needs`.
}

pub InputDocument is Json
pub JobEntry is Json { null_is_none = false }  // A null priority is refused, as null minutes are.

pub fn JobEntry.listed_producers(self) -> List<Name>? { try @files_from }

// The graph has each of the entry's jobs and approvals, as it was written, and nothing else.
pub spec fn describes(entry: PipelineEntry, pipeline: Pipeline) -> Bool {
  pipeline.name == entry.name
    and has_the_entries(pipeline.jobs, entry)
    and names_the_retired(pipeline.retired, entry)
}

pub spec fn names_the_retired(names: [Text], entry: PipelineEntry) -> Bool {
  (every name in names {
    any job in entry.jobs { job.name == name }
  })
    and (every job in entry.jobs { names.has(job.name) == job.retired })
    and every approval in entry.approvals { not names.has(approval.name) }
}

pub spec fn has_the_entries(jobs: [Job], entry: PipelineEntry) -> Bool {
  jobs.size == entry.jobs.size + entry.approvals.size
    and (every written in entry.jobs {
      any job in jobs { is_that_job(job, written, jobs) }
    })
    and (every written in entry.approvals {
      any job in jobs { is_that_approval(job, written, jobs) }
    })
    and every job in jobs {
      (any written in entry.jobs { is_that_job(job, written, jobs) })
        or any written in entry.approvals { is_that_approval(job, written, jobs) }
    }
}

pub spec fn is_that_job(job: Job, written: JobEntry, jobs: [Job]) -> Bool {
  not job.is_approval
    and job.name == written.name
    and job.minutes == written.minutes
    and job.priority == written.priority
    and are_ids_of(job.needs, written.needs, jobs)
    and are_same_names(job.environments, written.exclusive)
    and are_same_names(job.produces, written.produces)
    and are_ids_of(job.files_from, written.listed_producers() else written.needs, jobs)
    and job.omits_files_from == (written.listed_producers() is none)
}

pub spec fn is_that_approval(job: Job, written: ApprovalEntry, jobs: [Job]) -> Bool {
  job.is_approval
    and job.name == written.name
    and job.minutes == written.minutes
    and job.priority is none
    and are_ids_of(job.needs, written.needs, jobs)
    and job.environments.is_empty()
    and job.files_from.is_empty()
}

pub spec fn are_ids_of(ids: [Size], names: [Name], jobs: [Job]) -> Bool {
  (every id in ids {
    id < jobs.size and any name in names { jobs[id].name == name }
  })
    and every name in names {
      any id in ids { jobs[id].name == name }
    }
}

pub spec fn are_same_names(kept: [Text], names: [Name]) -> Bool {
  (every text in kept {
    any name in names { name == text }
  }) and every name in names { kept.has(name) }
}
