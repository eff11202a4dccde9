import ./pipeline { Step, Pipeline }

test "only unrelated jobs in later stages are newly blocked" {
  pipeline = Pipeline("shop", [
    Step { name: "build", minutes: 1 },
    Step { name: "lint", minutes: 1 },
    Step { name: "test", minutes: 1, needs: [0] },
    Step { name: "deploy", minutes: 1, needs: [2] },
  ])

  migration = Migration(pipeline)
  expect migration.stage_of == [0, 0, 1, 2]
  expect newly_blocked(migration, 1) == [2, 3]
  expect newly_blocked(migration, each(0, 2, 3)).is_empty()
}
