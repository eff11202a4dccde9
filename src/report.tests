import ./conversion
import ./pipeline { Step, Pipeline }
import ./samples { report_on, report_on_entries }

test "there may be nothing to convert" {
  expect render([]) == "There are no pipelines.\n"
  expect report_on([])
    == "Pipeline shop\n  Before: 0 minutes\n  After:  0 minutes in 0 stages\n  Added:  0 minutes\n"
}

test "stages can save time, by using an environment in a better order" {
  report = report_on([
    Step { name: "load-test", minutes: 10, environments: ["staging"] },
    Step { name: "smoke-test", minutes: 10, environments: ["staging"] },
    Step { name: "deploy", minutes: 10, needs: [1] },
  ])

  expect report.contains(
    "Before: 30 minutes\n  After:  20 minutes in 2 stages\n  Saved:  10 minutes"
  )
  expect report.contains(
    "deploy           10         20         10         -10  shifted from stage 3"
  )
}

test "the longest durations add up exactly" {
  report = report_on([
    Step { name: "build", minutes: 4_294_967_295, produces: ["app"] },
    Step { name: "test", minutes: 4_294_967_295, needs: [0] },
    Step { name: "deploy", minutes: 1, needs: [1], files_from: [0] },
  ])

  expect report.contains("After:  8,589,934,591 minutes in 3 stages\n  Added:  0 minutes\n\n")
  expect report.ends_with("Files carried\n  app from build, through stage 2\n")
}

test "an environment that several pipelines use is pointed out" {
  deploy = Step { name: "deploy", minutes: 1, environments: ["live"] }
  smoke = Step { name: "smoke", minutes: 1, environments: ["staging"] }
  report = render([
    Migration(Pipeline("shop", [deploy, smoke, Step { ..smoke, name: "load" }])),
    Migration(Pipeline("search", [deploy])),
  ])

  expect report.ends_with("need a lock between pipelines\n  live is used by shop, search\n")
}

test "the cost of priorities ends the summary, and their starts have no commas" {
  report = report_on([
    Step { name: "build", minutes: 2 },
    Step { name: "assets", minutes: 1800 },
    Step { name: "test", minutes: 2000, needs: [0] },
    Step { name: "deploy", minutes: 8, needs: [1, 2], priority: 1 },
    Step { name: "docs", minutes: 9 },
  ])

  expect report.contains(
    "  Without shifting jobs, it would take 1,798 minutes more.\n"
      + "  Without priorities, it would take 1 minute less.\n\n"
      + "Priority jobs\n"
      + "  deploy (priority 1) starts at minute 2002, or 2002 without priorities\n\n"
  )
}

test "retired jobs only count in the old times, and are named in the input's order" {
  report = report_on_entries(
    [
      `{"name": "post-status", "minutes": 2, "needs": ["deploy"], "retired": true}`,
      `{"name": "warm-cache", "minutes": 6, "retired": true}`,
      `{"name": "build", "minutes": 5, "needs": ["warm-cache"], "produces": ["shop.tar"]}`,
      `{"name": "test", "minutes": 10, "needs": ["build"]}`,
      `{"name": "deploy", "minutes": 8, "needs": ["test"], "files_from": ["build"]}`,
    ],
    [],
  )

  expect report == """
    Pipeline shop
      Before: 31 minutes
      After:  23 minutes in 3 stages
      Saved:  8 minutes
      Retired: post-status, warm-cache

    Schedule
      Stage  Job     Minutes  Old start  New start  Added wait
          1  build         5          6          0          -6
          2  test         10         11          5          -6
          3  deploy        8         21         15          -6

    Files carried
      shop.tar from build, through stage 2

    """
}

test "no approval waits for a retired job, and no file is carried for one" {
  report = report_on_entries(
    [
      `{"name": "build", "minutes": 5, "produces": ["shop.tar"]}`,
      `{"name": "lint", "minutes": 2, "produces": ["lint.log"], "retired": false}`,
      `{"name": "book-slot", "minutes": 9, "retired": true}`,
      `{"name": "deploy", "minutes": 8, "needs": ["release"], "files_from": ["build"]}`,
      `{"name": "archive-logs", "minutes": 3, "needs": ["deploy", "lint"], "retired": true}`,
    ],
    [`{"name": "release", "minutes": 30, "needs": ["build", "book-slot"]}`],
  )

  expect report == """
    Pipeline shop
      Before: 50 minutes
      After:  43 minutes in 3 stages
      Saved:  7 minutes
      Retired: book-slot, archive-logs

    Schedule
      Stage  Job                 Minutes  Old start  New start  Added wait
          1  build                     5          0          0           0
          1  lint                      2          0          0           0
          2  release (approval)       30          9          5          -4
          3  deploy                    8         39         35          -4

    Files carried
      shop.tar from build, through stage 2

    Failures that would now block unrelated work
      lint blocks release, deploy

    """
}

test "the times without priorities leave the retired jobs out too" {
  report = report_on_entries(
    [
      `{"name": "warm-cache", "minutes": 3, "retired": true}`,
      `{"name": "build", "minutes": 5, "needs": ["warm-cache"], "produces": ["shop.tar"]}`,
      `{"name": "test", "minutes": 10, "needs": ["build"]}`,
      `{"name": "scan", "minutes": 9, "needs": ["build"]}`,
      `{"name": "deploy", "minutes": 8, "needs": ["test"], "files_from": ["build"],`
        + `"priority": 1}`,
      `{"name": "feed", "minutes": 4, "needs": ["legal"]}`,
    ],
    [`{"name": "legal", "minutes": 480, "needs": ["build"]}`],
  )

  expect report == """
    Pipeline shop
      Before: 492 minutes
      After:  499 minutes in 4 stages
      Added:  7 minutes
      Without priorities, it would take 6 minutes less.
      Retired: warm-cache

    Priority jobs
      deploy (priority 1) starts at minute 15, or 485 without priorities

    Schedule
      Stage  Job               Minutes  Old start  New start  Added wait
          1  build                   5          3          0          -3
          2  test                   10          8          5          -3
          3  scan                    9          8         15           7
          3  deploy                  8         18         15          -3
          3  legal (approval)      480          8         15           7
          4  feed                    4        488        495           7

    Files carried
      shop.tar from build, through stage 2

    Jobs that follow an approval and receive no files
      feed could list in files_from: build

    Failures that would now block unrelated work
      test blocks scan, legal, feed
      scan blocks feed
      deploy blocks feed

    """
}

test "a retired job takes no environment, and needs no lock" {
  source = `{"pipelines": [{"name": "shop", "jobs": [`
    + `{"name": "reset-agent", "minutes": 7, "exclusive": ["staging", "agents"], "retired": true},`
    + `{"name": "migrate", "minutes": 4, "exclusive": ["staging"]},`
    + `{"name": "deploy", "minutes": 6, "needs": ["migrate"], "exclusive": ["prod"]}]},`
    + `{"name": "search", "jobs": [{"name": "index", "minutes": 9, "exclusive": ["agents"]},`
    + `{"name": "publish", "minutes": 2, "needs": ["index"], "exclusive": ["prod"]}]}]}`
  report = render(conversion.convert(source))
  expect report == """
    Pipeline shop
      Before: 17 minutes
      After:  10 minutes in 2 stages
      Saved:  7 minutes
      Retired: reset-agent

    Schedule
      Stage  Job      Minutes  Old start  New start  Added wait
          1  migrate        4          7          0          -7
          2  deploy         6         11          4          -7

    Pipeline search
      Before: 11 minutes
      After:  11 minutes in 2 stages
      Added:  0 minutes

    Schedule
      Stage  Job      Minutes  Old start  New start  Added wait
          1  index          9          0          0           0
          2  publish        2          9          9           0

    Environments that still need a lock between pipelines
      prod is used by shop, search

    """
}

test "an approval still guards what follows retired jobs, and no file passes through them" {
  report = report_on_entries(
    [
      `{"name": "build", "minutes": 5, "produces": ["shop.tar"]}`,
      `{"name": "book", "minutes": 1, "needs": ["sign-off"], "retired": true}`,
      `{"name": "warm", "minutes": 2, "needs": ["book", "build"], "retired": true}`,
      `{"name": "deploy", "minutes": 8, "needs": ["warm"], "priority": 1}`,
    ],
    [`{"name": "sign-off", "minutes": 30, "needs": ["build"]}`],
  )

  expect report == """
    Pipeline shop
      Before: 46 minutes
      After:  43 minutes in 3 stages
      Saved:  3 minutes
      Retired: book, warm

    Priority jobs
      deploy (priority 1) starts at minute 35, or 35 without priorities

    Schedule
      Stage  Job                  Minutes  Old start  New start  Added wait
          1  build                      5          0          0           0
          2  sign-off (approval)       30          5          5           0
          3  deploy                     8         38         35          -3

    """
}

test "retiring a job doesn't reorder the steps that it needs" {
  report = report_on_entries(
    [
      `{"name": "post", "minutes": 1, "needs": ["docs"], "retired": ` + each("true}", "false}"),
      `{"name": "lint", "minutes": 2}`,
      `{"name": "docs", "minutes": 2}`,
    ],
    [],
  )

  expect report.contains("1  docs        2          0          0           0\n      1  lint")
}

test "sixteen jobs that compete for environments get their best plan" {
  report = report_on_entries(
    [
      `{"name": "s1_0", "minutes": 10, "needs": ["s0_0"], "exclusive": ["e"]}`,
      `{"name": "s4_3", "minutes": 58, "exclusive": ["f"]}`,
      `{"name": "s1_2", "minutes": 10, "exclusive": ["f", "d"]}`,
      `{"name": "s4_0", "minutes": 60, "needs": ["s0_0", "s3_0"], "exclusive": ["e", "b"]}`,
      `{"name": "s2_0", "minutes": 60, "needs": ["s1_0"], "exclusive": ["c"]}`,
      `{"name": "s2_1", "minutes": 49, "exclusive": ["a", "e"]}`,
      `{"name": "s4_1", "minutes": 36, "exclusive": ["a"]}`,
      `{"name": "s0_0", "minutes": 30, "exclusive": ["f", "a"]}`,
      `{"name": "s0_2", "minutes": 29, "exclusive": ["c"]}`,
      `{"name": "s3_0", "minutes": 3, "needs": ["s2_6", "s2_0"], "exclusive": ["a"]}`,
      `{"name": "s4_5", "minutes": 59, "exclusive": []}`,
      `{"name": "s3_4", "minutes": 2, "exclusive": ["d"]}`,
      `{"name": "s2_2", "minutes": 54, "exclusive": ["f", "b"]}`,
      `{"name": "s1_3", "minutes": 6, "needs": ["s0_0"], "exclusive": ["b", "c"]}`,
      `{"name": "s2_6", "minutes": 45, "needs": ["s0_2"], "exclusive": []}`,
      `{"name": "s1_1", "minutes": 7, "exclusive": ["a"]}`,
    ],
    [],
  )

  expect report == """
    Pipeline shop
      Before: 212 minutes
      After:  163 minutes in 5 stages
      Saved:  49 minutes
      Without shifting jobs, it would take 128 minutes more.

    Schedule
      Stage  Job   Minutes  Old start  New start  Added wait
          1  s0_0       30          0          0           0
          1  s0_2       29          0          0           0
          1  s3_4        2          0          0           0
          2  s1_0       10         79         30         -49
          2  s1_2       10         88         30         -58  shifted from stage 3
          2  s1_3        6         30         30           0
          2  s1_1        7        115         30         -85  shifted from stage 5
          3  s2_6       45         29         40          11  shifted from stage 2
          3  s2_0       60         89         40         -49
          3  s2_1       49         30         40          10
          3  s4_5       59          0         40          40  shifted from stage 1
          3  s2_2       54         98         40         -58  shifted from stage 4
          4  s3_0        3        149        100         -49
          5  s4_3       58         30        103          73  shifted from stage 2
          5  s4_0       60        152        103         -49
          5  s4_1       36         79        103          24  shifted from stage 2

    Environments whose jobs now run in a different order
      f
        was: s0_0, s4_3, s1_2, s2_2
        now: s0_0, s1_2, s2_2, s4_3
      a
        was: s0_0, s2_1, s4_1, s1_1, s3_0
        now: s0_0, s1_1, s2_1, s3_0, s4_1
      e
        was: s2_1, s1_0, s4_0
        now: s1_0, s2_1, s4_0

    Failures that would now block unrelated work
      s0_0 blocks s1_2, s1_1, s2_6, s2_1, s4_5, s2_2, s4_3, s4_1
      s0_2 blocks s1_0, s1_2, s1_3, s1_1, s2_0, s2_1, s4_5, s2_2, s4_3, s4_1
      s3_4 blocks s1_0, s1_2, s1_3, s1_1, s2_6, s2_0, s2_1, s4_5, s2_2, s3_0, s4_3, s4_0, s4_1
      s1_0 blocks s2_6, s2_1, s4_5, s2_2, s4_3, s4_1
      s1_2 blocks s2_6, s2_0, s2_1, s4_5, s2_2, s3_0, s4_3, s4_0, s4_1
      s1_3 blocks s2_6, s2_0, s2_1, s4_5, s2_2, s3_0, s4_3, s4_0, s4_1
      s1_1 blocks s2_6, s2_0, s2_1, s4_5, s2_2, s3_0, s4_3, s4_0, s4_1
      s2_6 blocks s4_3, s4_1
      s2_0 blocks s4_3, s4_1
      s2_1 blocks s3_0, s4_3, s4_0, s4_1
      s4_5 blocks s3_0, s4_3, s4_0, s4_1
      s2_2 blocks s3_0, s4_3, s4_0, s4_1
      s3_0 blocks s4_3, s4_1

    """
}

test "an approval stays, and holds up other work, even if all that it guarded is retired" {
  report = report_on_entries(
    [
      `{"name": "build", "minutes": 10}`,
      `{"name": "deploy", "minutes": 8, "needs": ["build"]}`,
      `{"name": "old-feed", "minutes": 4, "needs": ["legal"], "retired": true}`,
    ],
    [`{"name": "legal", "minutes": 480}`],
  )

  expect report == """
    Pipeline shop
      Before: 484 minutes
      After:  488 minutes in 2 stages
      Added:  4 minutes
      Retired: old-feed

    Schedule
      Stage  Job               Minutes  Old start  New start  Added wait
          1  build                  10          0          0           0
          1  legal (approval)      480          0          0           0
          2  deploy                  8         10        480         470

    Approvals that would now block unrelated work, until they're given
      legal blocks deploy

    """
}
