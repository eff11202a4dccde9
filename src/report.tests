import ./pipeline { Job, Pipeline }

fn report_on(jobs: [Job]) -> Text { render([Migration(Pipeline("shop", jobs))]) }

test "there may be nothing to convert" {
  expect render([]) == "There are no pipelines.\n"
  expect report_on([])
    == "Pipeline shop\n  Before: 0 minutes\n  After:  0 minutes in 0 stages\n  Added:  0 minutes\n"
}

test "stages can save time, by using an environment in a better order" {
  report = report_on([
    Job { name: "load-test", minutes: 10, environments: ["staging"] },
    Job { name: "smoke-test", minutes: 10, environments: ["staging"] },
    Job { name: "deploy", minutes: 10, needs: [1] },
  ])

  expect report.contains(
    "Before: 30 minutes\n  After:  20 minutes in 2 stages\n  Saved:  10 minutes"
  )
  expect report.contains(
    "deploy           10         20         10         -10  shifted from stage 3"
  )
}

test "the longest durations add up exactly" {
  report = report_on([
    Job { name: "build", minutes: 4_294_967_295, produces: ["app"] },
    Job { name: "test", minutes: 4_294_967_295, needs: [0] },
    Job { name: "deploy", minutes: 1, needs: [1], files_from: [0] },
  ])

  expect report.contains("After:  8,589,934,591 minutes in 3 stages\n  Added:  0 minutes\n\n")
  expect report.ends_with("Files carried\n  app from build, through stage 2\n")
}

test "an environment that several pipelines use is pointed out" {
  deploy = Job { name: "deploy", minutes: 1, environments: ["live"] }
  smoke = Job { name: "smoke", minutes: 1, environments: ["staging"] }
  report = render([
    Migration(Pipeline("shop", [deploy, smoke, Job { ..smoke, name: "load" }])),
    Migration(Pipeline("search", [deploy])),
  ])

  expect report.ends_with("need a lock between pipelines\n  live is used by shop, search\n")
}
