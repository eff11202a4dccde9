// A stage can only read what the stage just before it produced or carried, so a file has to be
// carried through each stage between its producer and its last receiver.
import ./pipeline { Step }

// A file is known by its producer too, so that another job's file of that name can't replace it.
pub data File { name: Text, from: Text }

pub spec fn is_produced_by(file: File, step: Step) -> Bool {
  file.from == step.name and step.produces.has(file.name)
}

pub spec fn is_produced_by_any(file: File, steps: [Step], producers: [Size]) -> Bool {
  any id in producers { id < steps.size and is_produced_by(file, steps[id]) }
}

pub fn files_of(steps: [Step], producers: [Size]) -> List<File> {
  claim every file: File {
    result.has(file) == is_produced_by_any(file, steps, producers)
  }

  producers.flat_map(id => steps[id].produces.map(name => File { name, from: steps[id].name }))
}

pub spec fn is_received_after(steps: [Step], stage_of: [Size], producer: Int, at: Int) -> Bool {
  stage_of.size == steps.size and any id, step in steps {
    stage_of[id] > at and any source in step.files_from { source == producer }
  }
}

// The jobs before this stage whose files are received after it.
pub fn producers_to_carry(steps: [Step], stage_of: [Size], at: Size) -> List<Size> {
  require stage_of.size == steps.size
  claim every id: Size {
    result.has(id)
      == (id < steps.size and stage_of[id] < at and is_received_after(steps, stage_of, id, at))
  }

  var producers = Set<Size>()
  for id, step in steps {
    invariant every producer: Size {
      producers.has(producer)
        == any seen in 0..id { stage_of[seen] > at and steps[seen].files_from.has(producer) }
    }

    if stage_of[id] > at { producers.extend(step.files_from) }
  }

  producers.keys().filter(id => stage_of[id] < at).sorted()
}
