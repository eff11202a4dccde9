import random
import ./conversion
import ./report { render }
import ./samples { random_pipeline, report_on_entries }

test "a chain of retired jobs adds no need that another implies" {
  steps = [
    Step { name: "build", minutes: 1 },
    Step { name: "post-built", minutes: 1, needs: [0] },
    Step { name: "test", minutes: 1, needs: [1] },
    Step { name: "post-tested", minutes: 1, needs: [1, 2] },
    Step { name: "deploy", minutes: 1, needs: [3] },
    Step { name: "archive", minutes: 1, needs: [0, 3] },
  ]

  remainder = Remainder(Frozen.of(Pipeline("shop", steps, ["post-built", "post-tested"])))
  expect remainder.old_ids == [0, 2, 4, 5]
  expect remainder.pipeline.steps.map(step => step.needs.sorted()) == [[], [0], [1], [0, 1]]
}

test "the steps that remain depend on one another just as they did" (seed: u64) {
  var rng = random.new(~seed)
  steps = random_pipeline(seed, 25).steps
  retired =
    steps.filter(step => not step.is_approval and step.produces.is_empty() and rng.chance(0.8))
  before = Pipeline("shop", steps, retired.map(step => step.name))
  Remainder { pipeline, old_ids } = Remainder(Frozen.of(before))
  expect pipeline.steps.size == steps.size - retired.size
  for id, old_id in old_ids {
    for other, old_other in old_ids {
      expect pipeline.waits_for(id, other) == before.waits_for(old_id, old_other)
    }
  }
}

test "retired jobs only count in the old times, and are named in the input's order" {
  report = report_on_entries(
    [
      `{"name": "post-status", "minutes": 2, "needs": ["deploy"], "retired": true}`,
      `{"name": "warm-cache", "minutes": 6, "retired": true}`,
      `{"name": "build", "minutes": 5, "needs": ["warm-cache"], "produces": ["shop.tar"]}`,
      `{"name": "test", "minutes": 10, "needs": ["build"]}`,
      `{"name": "deploy", "minutes": 8, "needs": ["test"], "files_from": ["build"]}`,
    ],
    [],
  )

  expect report == """
    Pipeline shop
      Before: 31 minutes
      After:  23 minutes in 3 stages
      Saved:  8 minutes
      Retired: post-status, warm-cache

    Schedule
      Stage  Job     Minutes  Old start  New start  Added wait
          1  build         5          6          0          -6
          2  test         10         11          5          -6
          3  deploy        8         21         15          -6

    Files carried
      shop.tar from build, through stage 2

    """
}

test "no approval waits for a retired job, and no file is carried for one" {
  report = report_on_entries(
    [
      `{"name": "build", "minutes": 5, "produces": ["shop.tar"]}`,
      `{"name": "lint", "minutes": 2, "produces": ["lint.log"], "retired": false}`,
      `{"name": "book-slot", "minutes": 9, "retired": true}`,
      `{"name": "deploy", "minutes": 8, "needs": ["release"], "files_from": ["build"]}`,
      `{"name": "archive-logs", "minutes": 3, "needs": ["deploy", "lint"], "retired": true}`,
    ],
    [`{"name": "release", "minutes": 30, "needs": ["build", "book-slot"]}`],
  )

  expect report == """
    Pipeline shop
      Before: 50 minutes
      After:  43 minutes in 3 stages
      Saved:  7 minutes
      Retired: book-slot, archive-logs

    Schedule
      Stage  Job                 Minutes  Old start  New start  Added wait
          1  build                     5          0          0           0
          1  lint                      2          0          0           0
          2  release (approval)       30          9          5          -4
          3  deploy                    8         39         35          -4

    Files carried
      shop.tar from build, through stage 2

    Failures that would now block unrelated work
      lint blocks release, deploy

    """
}

test "the times without priorities leave the retired jobs out too" {
  report = report_on_entries(
    [
      `{"name": "warm-cache", "minutes": 3, "retired": true}`,
      `{"name": "build", "minutes": 5, "needs": ["warm-cache"], "produces": ["shop.tar"]}`,
      `{"name": "test", "minutes": 10, "needs": ["build"]}`,
      `{"name": "scan", "minutes": 9, "needs": ["build"]}`,
      `{"name": "deploy", "minutes": 8, "needs": ["test"], "files_from": ["build"],`
        + `"priority": 1}`,
      `{"name": "feed", "minutes": 4, "needs": ["legal"]}`,
    ],
    [`{"name": "legal", "minutes": 480, "needs": ["build"]}`],
  )

  expect report == """
    Pipeline shop
      Before: 492 minutes
      After:  499 minutes in 4 stages
      Added:  7 minutes
      Without priorities, it would take 6 minutes less.
      Retired: warm-cache

    Priority jobs
      deploy (priority 1) starts at minute 15, or 485 without priorities

    Schedule
      Stage  Job               Minutes  Old start  New start  Added wait
          1  build                   5          3          0          -3
          2  test                   10          8          5          -3
          3  scan                    9          8         15           7
          3  deploy                  8         18         15          -3
          3  legal (approval)      480          8         15           7
          4  feed                    4        488        495           7

    Files carried
      shop.tar from build, through stage 2

    Jobs that follow an approval and receive no files
      feed could list in files_from: build

    Failures that would now block unrelated work
      test blocks scan, legal, feed
      scan blocks feed
      deploy blocks feed

    """
}

test "a retired job takes no environment, and needs no lock" {
  source = `{"pipelines": [{"name": "shop", "jobs": [`
    + `{"name": "reset-agent", "minutes": 7, "exclusive": ["staging", "agents"], "retired": true},`
    + `{"name": "migrate", "minutes": 4, "exclusive": ["staging"]},`
    + `{"name": "deploy", "minutes": 6, "needs": ["migrate"], "exclusive": ["prod"]}]},`
    + `{"name": "search", "jobs": [{"name": "index", "minutes": 9, "exclusive": ["agents"]},`
    + `{"name": "publish", "minutes": 2, "needs": ["index"], "exclusive": ["prod"]}]}]}`
  report = render(conversion.convert(source))
  expect report == """
    Pipeline shop
      Before: 17 minutes
      After:  10 minutes in 2 stages
      Saved:  7 minutes
      Retired: reset-agent

    Schedule
      Stage  Job      Minutes  Old start  New start  Added wait
          1  migrate        4          7          0          -7
          2  deploy         6         11          4          -7

    Pipeline search
      Before: 11 minutes
      After:  11 minutes in 2 stages
      Added:  0 minutes

    Schedule
      Stage  Job      Minutes  Old start  New start  Added wait
          1  index          9          0          0           0
          2  publish        2          9          9           0

    Environments that still need a lock between pipelines
      prod is used by shop, search

    """
}

test "an approval still guards what follows retired jobs, and no file passes through them" {
  report = report_on_entries(
    [
      `{"name": "build", "minutes": 5, "produces": ["shop.tar"]}`,
      `{"name": "book", "minutes": 1, "needs": ["sign-off"], "retired": true}`,
      `{"name": "warm", "minutes": 2, "needs": ["book", "build"], "retired": true}`,
      `{"name": "deploy", "minutes": 8, "needs": ["warm"], "priority": 1}`,
    ],
    [`{"name": "sign-off", "minutes": 30, "needs": ["build"]}`],
  )

  expect report == """
    Pipeline shop
      Before: 46 minutes
      After:  43 minutes in 3 stages
      Saved:  3 minutes
      Retired: book, warm

    Priority jobs
      deploy (priority 1) starts at minute 35, or 35 without priorities

    Schedule
      Stage  Job                  Minutes  Old start  New start  Added wait
          1  build                      5          0          0           0
          2  sign-off (approval)       30          5          5           0
          3  deploy                     8         38         35          -3

    """
}

test "an approval stays, and holds up other work, even if all that it guarded is retired" {
  report = report_on_entries(
    [
      `{"name": "build", "minutes": 10}`,
      `{"name": "deploy", "minutes": 8, "needs": ["build"]}`,
      `{"name": "old-feed", "minutes": 4, "needs": ["legal"], "retired": true}`,
    ],
    [`{"name": "legal", "minutes": 480}`],
  )

  expect report == """
    Pipeline shop
      Before: 484 minutes
      After:  488 minutes in 2 stages
      Added:  4 minutes
      Retired: old-feed

    Schedule
      Stage  Job               Minutes  Old start  New start  Added wait
          1  build                  10          0          0           0
          1  legal (approval)      480          0          0           0
          2  deploy                  8         10        480         470

    Approvals that would now block unrelated work, until they're given
      legal blocks deploy

    """
}

test "retiring a job doesn't reorder the steps that it needs" {
  report = report_on_entries(
    [
      `{"name": "post", "minutes": 1, "needs": ["docs"], "retired": ` + each("true}", "false}"),
      `{"name": "lint", "minutes": 2}`,
      `{"name": "docs", "minutes": 2}`,
    ],
    [],
  )

  expect report.contains("1  docs        2          0          0           0\n      1  lint")
}
