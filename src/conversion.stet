// Joins the proofs about the input file to those about the stages.
part proofs/conversion

import json
import parallel
import ./document {
  InputDocument, Name, PipelineEntry, describes, has_the_entries, is_that_approval, is_that_job,
  are_ids_of,
}
import ./input
import ./migration { Migration }
import ./pipeline { Step, depending_is_transitive, depends_on }
import ./rules
import ./spelling
import ./staged { Stage }

// Each pipeline in the source has its migration, in the same order.
pub spec fn converts(source: [u8], migrations: [Migration]) -> Bool {
  any written: InputDocument {
    json.means_strictly(json.unmarked(source), written)
      and spelling.has_no_clash(written.pipelines)
      and migrations.size == written.pipelines.size
      and every at, entry in written.pipelines {
        describes(entry, migrations[at].before)
          and only_the_retired_are_left_out(entry, migrations[at].after.stages)
          and nothing_starts_early(entry, migrations[at].after.stages)
          and no_environment_is_contested(migrations[at].after.stages)
      }
  }
}

pub spec fn only_the_retired_are_left_out(entry: PipelineEntry, stages: [Stage]) -> Bool {
  (every job in entry.jobs { ran_before(job.name, stages.size, stages) != job.retired })
    and every approval in entry.approvals { ran_before(approval.name, stages.size, stages) }
}

// This is the harm that matters most, such as a deployment before its approval. So it's stated
// again in the two files' own words, with no graph between them.
pub spec fn nothing_starts_early(entry: PipelineEntry, stages: [Stage]) -> Bool {
  every at, stage in stages {
    (every job in entry.jobs {
      if has_step(stage, job.name) { all_ran_before(job.needs, at, entry, stages) }
    })
      and every approval in entry.approvals {
        if has_step(stage, approval.name) { all_ran_before(approval.needs, at, entry, stages) }
      }
  }
}

pub spec fn all_ran_before(needs: [Name], at: Int, entry: PipelineEntry, stages: [Stage]) -> Bool {
  every need in needs {
    every depth: Size { is_met(need, depth, at, entry, stages) }
  }
}

// The need has run, or else it's a retired job whose own needs are met, looking `depth` jobs back.
pub spec fn is_met(need: Str, depth: Int, at: Int, entry: PipelineEntry, stages: [Stage]) -> Bool {
  decreases depth

  ran_before(need, at, stages) or any job in entry.jobs {
    job.retired
      and job.name == need
      and (depth <= 0 or every next in job.needs { is_met(next, depth - 1, at, entry, stages) })
  }
}

pub spec fn ran_before(name: Str, at: Int, stages: [Stage]) -> Bool {
  any earlier in 0..min(at, stages.size) { has_step(stages[earlier], name) }
}

pub spec fn has_step(stage: Stage, name: Str) -> Bool {
  (any job in stage.jobs { job.name == name })
    or any approval in stage.approvals { approval.name == name }
}

// Two jobs of a stage never use one environment, even if each were to spell it in its own way.
pub spec fn no_environment_is_contested(stages: [Stage]) -> Bool {
  every stage in stages {
    every job in stage.jobs {
      every other in stage.jobs {
        if job.name != other.name { are_apart(job.exclusive, other.exclusive) }
      }
    }
  }
}

pub spec fn are_apart(environments: [Text], others: [Text]) -> Bool {
  every a in environments {
    every b in others { a != b and not spelling.clashes(a, b) }
  }
}

pub fn convert(source: [u8]) -> List<Migration> {
  claim if succeeds { converts(source, result) }

  pipelines = input.read_pipelines(source)
  migrations = parallel.filled_by(pipelines.size, at => Migration(pipelines[at]))
  prove every migration in migrations {
    every entry: PipelineEntry {
      if describes(entry, migration.before) {
        only_the_retired_are_left_out(entry, migration.after.stages)
          and nothing_starts_early(entry, migration.after.stages)
      }
    }
  } by {
    the_rest_are_written(entry, migration)
    written_needs_come_first(entry, migration)
  }

  prove every migration in migrations {
    every written: InputDocument {
      every entry in written.pipelines {
        if spelling.has_no_clash(written.pipelines) and describes(entry, migration.before) {
          no_environment_is_contested(migration.after.stages)
        }
      }
    }
  } by {
    rivals_have_one_spelling(written, entry, migration)
  }

  migrations
}
