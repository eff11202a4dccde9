// A failure used to stop only what depended on it. Now it stops every later stage.
import ./pipeline { Pipeline, depends_on }

// The jobs that can no longer run unless this one succeeds.
pub fn newly_blocked(pipeline: Pipeline, stage_of: [Size], blocker: Size) -> List<Size> {
  require stage_of.size == pipeline.jobs.size, blocker < stage_of.size
  claim every id in result { id < stage_of.size }
  claim every id, stage in stage_of {
    result.has(id) == (stage > stage_of[blocker] and not depends_on(pipeline.jobs, id, blocker))
  }

  var blocked = List<Size>()
  for id, stage in stage_of {
    if stage > stage_of[blocker] and not pipeline.waits_for(id, blocker) { blocked.push(id) }
  }

  blocked
}
