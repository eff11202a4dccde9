// A stage can only read what the stage just before it produced or carried, so a file has to be
// carried through each stage between its producer and its last receiver.
import ./pipeline { Job }

// A file is known by its producer too, so that another job's file of that name can't replace it.
pub data File { name: Text, from: Text }

pub spec fn is_produced_by(file: File, job: Job) -> Bool {
  file.from == job.name and job.produces.has(file.name)
}

pub spec fn is_produced_by_any(file: File, jobs: [Job], producers: [Size]) -> Bool {
  any id in producers { id < jobs.size and is_produced_by(file, jobs[id]) }
}

pub fn files_of(jobs: [Job], producers: [Size]) -> List<File> {
  claim every file: File {
    result.has(file) == is_produced_by_any(file, jobs, producers)
  }

  producers.flat_map(id => jobs[id].produces.map(name => File { name, from: jobs[id].name }))
}

pub spec fn is_received_after(jobs: [Job], stage_of: [Size], producer: Int, at: Int) -> Bool {
  stage_of.size == jobs.size and any id, job in jobs {
    stage_of[id] > at and any source in job.files_from { source == producer }
  }
}

// The jobs before this stage whose files are received after it.
pub fn producers_to_carry(jobs: [Job], stage_of: [Size], at: Size) -> List<Size> {
  require stage_of.size == jobs.size
  claim every id: Size {
    result.has(id)
      == (id < jobs.size and stage_of[id] < at and is_received_after(jobs, stage_of, id, at))
  }

  var producers = Set<Size>()
  for id, job in jobs {
    invariant every producer: Size {
      producers.has(producer)
        == any seen in 0..id { stage_of[seen] > at and jobs[seen].files_from.has(producer) }
    }

    if stage_of[id] > at { producers.extend(job.files_from) }
  }

  producers.keys().filter(id => stage_of[id] < at).sorted()
}
