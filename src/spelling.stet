// Environments are told apart by their exact names, so two jobs that spelled one differently could
// share a stage. This finds such names.
import ./document { PipelineEntry }

// One place where the file names an environment.
pub data Use { environment: Text, job: Text, pipeline: Text }

pub data Clash { earlier: Use, later: Use }

pub spec fn clashes(a: Str, b: Str) -> Bool {
  a != b and a.trim_chars(" ").lower_ascii() == b.trim_chars(" ").lower_ascii()
}

pub spec fn has_no_clash(pipelines: [PipelineEntry]) -> Bool {
  every a: Text {
    every b: Text {
      if is_named(a, pipelines) and is_named(b, pipelines) { not clashes(a, b) }
    }
  }
}

pub spec fn is_named(environment: Str, pipelines: [PipelineEntry]) -> Bool {
  any pipeline in pipelines {
    any job in pipeline.jobs {
      any name in job.exclusive { name == environment }
    }
  }
}

// Finds the first name that clashes with an earlier one, and the first use of that earlier one.
pub fn first_clash(pipelines: [PipelineEntry]) -> Clash? {
  claim (result is none) == has_no_clash(pipelines)

  uses = uses_in(pipelines)
  var first_uses = Map<Text, Use>()
  for at, later in uses {
    invariant every key, first in first_uses {
      is_named(first.environment, pipelines) and key == key_of(first.environment)
    }

    invariant every seen in 0..at {
      first_uses.get(key_of(uses[seen].environment)) is some(first)
        and first.environment == uses[seen].environment
    }

    earlier = first_uses.get_or_insert(key_of(later.environment), later)
    if earlier.environment != later.environment { return Clash { earlier, later } }
  }

  none
}

fn key_of(environment: Str) -> Text { environment.trim_chars(" ").lower_ascii() }

// These are in the file's order, which isn't that of the graphs' steps.
fn uses_in(pipelines: [PipelineEntry]) -> List<Use> {
  claim every environment: Text {
    is_named(environment, pipelines) == any use in result { use.environment == environment }
  }

  pipelines.flat_map(pipeline => pipeline.jobs.flat_map(job => {
    job.exclusive.map(environment => Use { environment, job: job.name, pipeline: pipeline.name })
  }))
}

pub fn Use.describe(self) -> Text {
  "\"{@environment}\" (job \"{@job}\" of pipeline \"{@pipeline}\")"
}
