// Assigns jobs to stages. An assignment, `stage_of`, lists each job's stage, counting from 0.
import ./pipeline { Job, Pipeline, are_rivals, depends_on }

pub spec fn follows_needs(jobs: [Job], stage_of: [Size]) -> Bool {
  stage_of.size == jobs.size and every id, job in jobs {
    every need in job.needs { need < id and stage_of[need] < stage_of[id] }
  }
}

pub spec fn separates_rivals(jobs: [Job], stage_of: [Size]) -> Bool {
  stage_of.size == jobs.size and every id, job in jobs {
    every other in 0..id {
      if are_rivals(job, jobs[other]) { stage_of[other] != stage_of[id] }
    }
  }
}

pub spec fn is_safe(jobs: [Job], stage_of: [Size]) -> Bool {
  follows_needs(jobs, stage_of) and separates_rivals(jobs, stage_of)
}

// The job needs one of the placed jobs that's in this stage or a later one, or has a rival in it.
pub spec fn is_closed_to(job: Job, at: Int, placed: [Job], stage_of: [Size]) -> Bool {
  placed.size <= stage_of.size
    and ((any need in job.needs { need < placed.size and stage_of[need] >= at })
      or any id, other in placed { stage_of[id] == at and are_rivals(job, other) })
}

// No job could go in an earlier stage, given where the jobs before it in the list are.
pub spec fn is_earliest(jobs: [Job], stage_of: [Size]) -> Bool {
  stage_of.size == jobs.size and every id, job in jobs {
    every at in 0..stage_of[id] { is_closed_to(job, at, jobs[..id], stage_of) }
  }
}

// Puts each job in the first safe stage that isn't before the one wished for it. The result is safe
// whatever the wishes are, so the code that chooses them needn't be trusted.
pub fn place(pipeline: Pipeline, wishes: [Size]) -> List<Size> {
  require wishes.size == pipeline.jobs.size
  claim is_safe(pipeline.jobs, result)
  claim every id, job in pipeline.jobs {
    every at in wishes[id]..result[id] { is_closed_to(job, at, pipeline.jobs[..id], result) }
  }

  var stage_of = List<Size>()
  for id, job in pipeline.jobs {
    // A job never moves once it's placed, so the jobs so far stay safe.
    invariant is_safe(pipeline.jobs[..id], stage_of)
    invariant every done in 0..id {
      every at in wishes[done]..stage_of[done] {
        is_closed_to(pipeline.jobs[done], at, pipeline.jobs[..done], stage_of)
      }
    }

    stage_of.push(first_safe_stage(job, wishes[id], pipeline.jobs[..id], stage_of))
  }

  stage_of
}

pub fn place_earliest(pipeline: Pipeline) -> List<Size> {
  claim is_safe(pipeline.jobs, result) and is_earliest(pipeline.jobs, result)

  place(pipeline, List.filled(pipeline.jobs.size, 0))
}

pub fn stage_count(stage_of: [Size]) -> Size {
  claim every stage in stage_of { stage < result }

  if stage_of.max() is some(last) { last + 1 } else { 0 }
}

fn first_safe_stage(job: Job, wish: Size, placed: [Job], stage_of: [Size]) -> Size {
  require stage_of.size == placed.size
  claim every need in job.needs { stage_of[need] < result }
  claim every id, other in placed {
    if are_rivals(job, other) { stage_of[id] != result }
  }

  claim every at in wish..result { is_closed_to(job, at, placed, stage_of) }

  var taken = Set<Size>()
  for id, other in placed {
    invariant every seen in 0..id {
      if are_rivals(job, placed[seen]) { taken.has(stage_of[seen]) }
    }

    invariant every at in taken {
      any seen in 0..id { stage_of[seen] == at and are_rivals(job, placed[seen]) }
    }

    if job.shares_environment(other) { taken.add(stage_of[id]) }
  }

  var stage = wish
  for need in job.needs { stage = max(stage, stage_of[need] + 1) }
  while taken.has(stage) { stage += 1 }
  stage
}

// An approval guards all that depends on it, however indirectly, so this is why none is escaped.
pub proof fn dependencies_come_first(jobs: [Job], stage_of: [Size], id: Int, other: Int) {
  require follows_needs(jobs, stage_of)
  claim if depends_on(jobs, id, other) { 0 <= other < id and stage_of[other] < stage_of[id] }
  decreases id

  if 0 <= id < jobs.size {
    prove every need in jobs[id].needs {
      if depends_on(jobs, need, other) { 0 <= other < need and stage_of[other] < stage_of[need] }
    } by {
      dependencies_come_first(jobs, stage_of, need, other)
    }
  }
}
