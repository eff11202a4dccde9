// Facts about `depends_on` that hold in any graph, for the other modules' proofs.
part of pipeline

pub proof fn dependencies_are_earlier(steps: [Step], id: Int, other: Int) {
  claim if depends_on(steps, id, other) { other < id }
  decreases id

  if 0 <= id < steps.size {
    prove every need in steps[id].needs {
      if need < id and depends_on(steps, need, other) { other < need }
    } by {
      dependencies_are_earlier(steps, need, other)
    }
  }
}

pub proof fn depending_is_transitive(steps: [Step], id: Int, middle: Int, other: Int) {
  claim if depends_on(steps, id, middle) and depends_on(steps, middle, other) {
    depends_on(steps, id, other)
  }

  decreases id

  if 0 <= id < steps.size and depends_on(steps, middle, other) {
    prove every need in steps[id].needs {
      if need < id and depends_on(steps, need, middle) { depends_on(steps, need, other) }
    } by {
      depending_is_transitive(steps, need, middle, other)
    }
  }
}
