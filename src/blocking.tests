import ./pipeline { Job }

test "only unrelated jobs in later stages are newly blocked" {
  pipeline = Pipeline("shop", [
    Job { name: "build", minutes: 1 },
    Job { name: "lint", minutes: 1 },
    Job { name: "test", minutes: 1, needs: [0] },
    Job { name: "deploy", minutes: 1, needs: [2] },
  ])

  stage_of: List<Size> = [0, 0, 1, 2]
  expect newly_blocked(pipeline, stage_of, 1) == [2, 3]
  expect newly_blocked(pipeline, stage_of, each(0, 2, 3)).is_empty()
}
