import ./pipeline { Step, Pipeline }
import ./samples { report_on }

test "there may be nothing to convert" {
  expect render([]) == "There are no pipelines.\n"
  expect report_on([])
    == "Pipeline shop\n  Before: 0 minutes\n  After:  0 minutes in 0 stages\n  Added:  0 minutes\n"
}

test "stages can save time, by using an environment in a better order" {
  report = report_on([
    Step { name: "load-test", minutes: 10, environments: ["staging"] },
    Step { name: "smoke-test", minutes: 10, environments: ["staging"] },
    Step { name: "deploy", minutes: 10, needs: [1] },
  ])

  expect report.contains(
    "Before: 30 minutes\n  After:  20 minutes in 2 stages\n  Saved:  10 minutes"
  )
  expect report.contains(
    "deploy           10         20         10         -10  shifted from stage 3"
  )
}

test "the longest durations add up exactly" {
  report = report_on([
    Step { name: "build", minutes: 4_294_967_295, produces: ["app"] },
    Step { name: "test", minutes: 4_294_967_295, needs: [0] },
    Step { name: "deploy", minutes: 1, needs: [1], files_from: [0] },
  ])

  expect report.contains("After:  8,589,934,591 minutes in 3 stages\n  Added:  0 minutes\n\n")
  expect report.ends_with("Files carried\n  app from build, through stage 2\n")
}

test "an environment that several pipelines use is pointed out" {
  deploy = Step { name: "deploy", minutes: 1, environments: ["live"] }
  smoke = Step { name: "smoke", minutes: 1, environments: ["staging"] }
  report = render([
    Migration(Pipeline("shop", [deploy, smoke, Step { ..smoke, name: "load" }])),
    Migration(Pipeline("search", [deploy])),
  ])

  expect report.ends_with("need a lock between pipelines\n  live is used by shop, search\n")
}

test "the cost of priorities ends the summary, and their starts have no commas" {
  report = report_on([
    Step { name: "build", minutes: 2 },
    Step { name: "assets", minutes: 1800 },
    Step { name: "test", minutes: 2000, needs: [0] },
    Step { name: "deploy", minutes: 8, needs: [1, 2], priority: 1 },
    Step { name: "docs", minutes: 9 },
  ])

  expect report.contains(
    "  Without shifting jobs, it would take 1,798 minutes more.\n"
      + "  Without priorities, it would take 1 minute less.\n\n"
      + "Priority jobs\n"
      + "  deploy (priority 1) starts at minute 2002, or 2002 without priorities\n\n"
  )
}
