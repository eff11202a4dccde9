// Environments are told apart by their exact names, so two jobs that spelled one differently could
// share a stage. This finds such names.
import ./document { PipelineEntry }

// One place where the file names an environment.
pub data Use { environment: Text, job: Text, pipeline: Text }

pub data Clash { earlier: Use, later: Use }

// Finds the first name that clashes with an earlier one, and the first use of that earlier one.
pub fn first_clash(pipelines: [PipelineEntry]) -> Clash? {
  var first_uses = Map<Text, Use>()
  for later in uses_in(pipelines) {
    earlier = first_uses.get_or_insert(later.environment.trim_chars(" ").lower_ascii(), later)
    if earlier.environment != later.environment { return Clash { earlier, later } }
  }

  none
}

// These are in the file's order, which isn't that of the graphs' jobs.
fn uses_in(pipelines: [PipelineEntry]) -> List<Use> {
  pipelines.flat_map(pipeline => pipeline.jobs.flat_map(job => {
    job.exclusive.map(environment => Use { environment, job: job.name, pipeline: pipeline.name })
  }))
}

pub fn Use.describe(self) -> Text {
  "\"{@environment}\" (job \"{@job}\" of pipeline \"{@pipeline}\")"
}
