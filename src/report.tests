import ./pipeline { Step, Pipeline }
import ./samples { report_on, report_on_entries }

test "there may be nothing to convert" {
  expect render([]) == "There are no pipelines.\n"
  expect report_on([])
    == "Pipeline shop\n  Before: 0 minutes\n  After:  0 minutes in 0 stages\n  Added:  0 minutes\n"
}

test "stages can save time, by using an environment in a better order" {
  report = report_on([
    Step { name: "load-test", minutes: 10, environments: ["staging"] },
    Step { name: "smoke-test", minutes: 10, environments: ["staging"] },
    Step { name: "deploy", minutes: 10, needs: [1] },
  ])

  expect report.contains(
    "Before: 30 minutes\n  After:  20 minutes in 2 stages\n  Saved:  10 minutes"
  )
  expect report.contains(
    "deploy           10         20         10         -10  shifted from stage 3"
  )
}

test "the longest durations add up exactly" {
  report = report_on([
    Step { name: "build", minutes: 4_294_967_295, produces: ["app"] },
    Step { name: "test", minutes: 4_294_967_295, needs: [0] },
    Step { name: "deploy", minutes: 1, needs: [1], files_from: [0] },
  ])

  expect report.contains("After:  8,589,934,591 minutes in 3 stages\n  Added:  0 minutes\n\n")
  expect report.ends_with("Files carried\n  app from build, through stage 2\n")
}

test "an environment that several pipelines use is pointed out" {
  deploy = Step { name: "deploy", minutes: 1, environments: ["live"] }
  smoke = Step { name: "smoke", minutes: 1, environments: ["staging"] }
  report = render([
    Migration(Pipeline("shop", [deploy, smoke, Step { ..smoke, name: "load" }])),
    Migration(Pipeline("search", [deploy])),
  ])

  expect report.ends_with("need a lock between pipelines\n  live is used by shop, search\n")
}

test "the cost of priorities ends the summary, and their starts have no commas" {
  report = report_on([
    Step { name: "build", minutes: 2 },
    Step { name: "assets", minutes: 1800 },
    Step { name: "test", minutes: 2000, needs: [0] },
    Step { name: "deploy", minutes: 8, needs: [1, 2], priority: 1 },
    Step { name: "docs", minutes: 9 },
  ])

  expect report.contains(
    "  Without shifting jobs, it would take 1,798 minutes more.\n"
      + "  Without priorities, it would take 1 minute less.\n\n"
      + "Priority jobs\n"
      + "  deploy (priority 1) starts at minute 2002, or 2002 without priorities\n\n"
  )
}

test "sixteen jobs that compete for environments get their best plan" {
  report = report_on_entries(
    [
      `{"name": "s1_0", "minutes": 10, "needs": ["s0_0"], "exclusive": ["e"]}`,
      `{"name": "s4_3", "minutes": 58, "exclusive": ["f"]}`,
      `{"name": "s1_2", "minutes": 10, "exclusive": ["f", "d"]}`,
      `{"name": "s4_0", "minutes": 60, "needs": ["s0_0", "s3_0"], "exclusive": ["e", "b"]}`,
      `{"name": "s2_0", "minutes": 60, "needs": ["s1_0"], "exclusive": ["c"]}`,
      `{"name": "s2_1", "minutes": 49, "exclusive": ["a", "e"]}`,
      `{"name": "s4_1", "minutes": 36, "exclusive": ["a"]}`,
      `{"name": "s0_0", "minutes": 30, "exclusive": ["f", "a"]}`,
      `{"name": "s0_2", "minutes": 29, "exclusive": ["c"]}`,
      `{"name": "s3_0", "minutes": 3, "needs": ["s2_6", "s2_0"], "exclusive": ["a"]}`,
      `{"name": "s4_5", "minutes": 59, "exclusive": []}`,
      `{"name": "s3_4", "minutes": 2, "exclusive": ["d"]}`,
      `{"name": "s2_2", "minutes": 54, "exclusive": ["f", "b"]}`,
      `{"name": "s1_3", "minutes": 6, "needs": ["s0_0"], "exclusive": ["b", "c"]}`,
      `{"name": "s2_6", "minutes": 45, "needs": ["s0_2"], "exclusive": []}`,
      `{"name": "s1_1", "minutes": 7, "exclusive": ["a"]}`,
    ],
    [],
  )

  expect report == """
    Pipeline shop
      Before: 212 minutes
      After:  163 minutes in 5 stages
      Saved:  49 minutes
      Without shifting jobs, it would take 128 minutes more.

    Schedule
      Stage  Job   Minutes  Old start  New start  Added wait
          1  s0_0       30          0          0           0
          1  s0_2       29          0          0           0
          1  s3_4        2          0          0           0
          2  s1_0       10         79         30         -49
          2  s1_2       10         88         30         -58  shifted from stage 3
          2  s1_3        6         30         30           0
          2  s1_1        7        115         30         -85  shifted from stage 5
          3  s2_6       45         29         40          11  shifted from stage 2
          3  s2_0       60         89         40         -49
          3  s2_1       49         30         40          10
          3  s4_5       59          0         40          40  shifted from stage 1
          3  s2_2       54         98         40         -58  shifted from stage 4
          4  s3_0        3        149        100         -49
          5  s4_3       58         30        103          73  shifted from stage 2
          5  s4_0       60        152        103         -49
          5  s4_1       36         79        103          24  shifted from stage 2

    Environments whose jobs now run in a different order
      f
        was: s0_0, s4_3, s1_2, s2_2
        now: s0_0, s1_2, s2_2, s4_3
      a
        was: s0_0, s2_1, s4_1, s1_1, s3_0
        now: s0_0, s1_1, s2_1, s3_0, s4_1
      e
        was: s2_1, s1_0, s4_0
        now: s1_0, s2_1, s4_0

    Failures that would now block unrelated work
      s0_0 blocks s1_2, s1_1, s2_6, s2_1, s4_5, s2_2, s4_3, s4_1
      s0_2 blocks s1_0, s1_2, s1_3, s1_1, s2_0, s2_1, s4_5, s2_2, s4_3, s4_1
      s3_4 blocks s1_0, s1_2, s1_3, s1_1, s2_6, s2_0, s2_1, s4_5, s2_2, s3_0, s4_3, s4_0, s4_1
      s1_0 blocks s2_6, s2_1, s4_5, s2_2, s4_3, s4_1
      s1_2 blocks s2_6, s2_0, s2_1, s4_5, s2_2, s3_0, s4_3, s4_0, s4_1
      s1_3 blocks s2_6, s2_0, s2_1, s4_5, s2_2, s3_0, s4_3, s4_0, s4_1
      s1_1 blocks s2_6, s2_0, s2_1, s4_5, s2_2, s3_0, s4_3, s4_0, s4_1
      s2_6 blocks s4_3, s4_1
      s2_0 blocks s4_3, s4_1
      s2_1 blocks s3_0, s4_3, s4_0, s4_1
      s4_5 blocks s3_0, s4_3, s4_0, s4_1
      s2_2 blocks s3_0, s4_3, s4_0, s4_1
      s3_0 blocks s4_3, s4_1

    """
}
