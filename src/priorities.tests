import ./migration { Migration }
import ./pipeline { Priority, Step }
import ./report { render }
import ./samples { report_on_entries }

test "a priority job doesn't wait for an unrelated approval, or a job that would cost no time" {
  report = report_on_entries(
    [
      `{"name": "build", "minutes": 5, "produces": ["shop.tar"]}`,
      `{"name": "test", "minutes": 10, "needs": ["build"]}`,
      `{"name": "scan", "minutes": 9, "needs": ["build"]}`,
      `{"name": "deploy", "minutes": 8, "needs": ["test"], "files_from": ["build"],`
        + `"priority": 1}`,
      `{"name": "feed", "minutes": 4, "needs": ["legal"]}`,
    ],
    [`{"name": "legal", "minutes": 480, "needs": ["build"]}`],
  )

  expect report == """
    Pipeline shop
      Before: 489 minutes
      After:  499 minutes in 4 stages
      Added:  10 minutes
      Without priorities, it would take 6 minutes less.

    Priority jobs
      deploy (priority 1) starts at minute 15, or 485 without priorities

    Schedule
      Stage  Job               Minutes  Old start  New start  Added wait
          1  build                   5          0          0           0
          2  test                   10          5          5           0
          3  scan                    9          5         15          10
          3  deploy                  8         15         15           0
          3  legal (approval)      480          5         15          10
          4  feed                    4        485        495          10

    Files carried
      shop.tar from build, through stage 2

    Jobs that follow an approval and receive no files
      feed could list in files_from: build

    Failures that would now block unrelated work
      test blocks scan, legal, feed
      scan blocks feed
      deploy blocks feed

    """
}

test "a priority job gets its environment first, but not in the old times" {
  report = report_on_entries(
    [
      `{"name": "build", "minutes": 5}`,
      `{"name": "reindex", "minutes": 20, "exclusive": ["prod"]}`,
      `{"name": "docs", "minutes": 3}`,
      `{"name": "deploy", "minutes": 8, "needs": ["build"], "exclusive": ["prod"], "priority": 1}`,
    ],
    [],
  )

  expect report == """
    Pipeline shop
      Before: 28 minutes
      After:  33 minutes in 3 stages
      Added:  5 minutes
      Without priorities, it would take 5 minutes less.

    Priority jobs
      deploy (priority 1) starts at minute 5, or 20 without priorities

    Schedule
      Stage  Job      Minutes  Old start  New start  Added wait
          1  build          5          0          0           0
          2  docs           3          0          5           5
          2  deploy         8         20          5         -15
          3  reindex       20          0         13          13

    Environments whose jobs now run in a different order
      prod
        was: reindex, deploy
        now: deploy, reindex

    Failures that would now block unrelated work
      build blocks docs, reindex
      docs blocks reindex
      deploy blocks reindex

    """
}

test "a job that a more important one depends on goes by that one's rank" {
  report = report_on_entries(
    [
      `{"name": "lint", "minutes": 1}`,
      `{"name": "build", "minutes": 2, "priority": 99}`,
      `{"name": "assets", "minutes": 18}`,
      `{"name": "test", "minutes": 20, "needs": ["build"]}`,
      `{"name": "deploy", "minutes": 8, "needs": ["sign-off"], "priority": 1}`,
    ],
    [`{"name": "sign-off", "minutes": 30, "needs": ["test", "assets"]}`],
  )

  expect report == """
    Pipeline shop
      Before: 60 minutes
      After:  60 minutes in 4 stages
      Added:  0 minutes
      Without shifting jobs, it would take 16 minutes more.

    Priority jobs
      deploy (priority 1) starts at minute 52, or 52 without priorities
      build (priority 99) starts at minute 0, or 0 without priorities

    Schedule
      Stage  Job                  Minutes  Old start  New start  Added wait
          1  build                      2          0          0           0
          2  assets                    18          0          2           2  shifted from stage 1
          2  test                      20          2          2           0
          3  sign-off (approval)       30         22         22           0
          4  lint                       1          0         52          52
          4  deploy                     8         52         52           0

    Failures that would now block unrelated work
      build blocks assets, lint
      assets blocks lint
      test blocks lint

    Approvals that would now block unrelated work, until they're given
      sign-off blocks lint

    """
}

test "jobs are shifted for a priority job's sake, even if the total grows" {
  report = report_on_entries(
    [
      `{"name": "migrate", "minutes": 30, "exclusive": ["prod"], "priority": 1}`,
      `{"name": "hotfix", "minutes": 2, "exclusive": ["prod"], "priority": 1}`,
      `{"name": "verify", "minutes": 3, "needs": ["migrate"]}`,
    ],
    [],
  )

  expect report == """
    Pipeline shop
      Before: 33 minutes
      After:  35 minutes in 3 stages
      Added:  2 minutes
      Without priorities, it would take 2 minutes less.

    Priority jobs
      hotfix (priority 1) starts at minute 0, or 30 without priorities
      migrate (priority 1) starts at minute 2, or 0 without priorities
        still behind: hotfix

    Schedule
      Stage  Job      Minutes  Old start  New start  Added wait
          1  hotfix         2         30          0         -30  shifted from stage 2
          2  migrate       30          0          2           2  shifted from stage 1
          3  verify         3         30         32           2  shifted from stage 2

    Environments whose jobs now run in a different order
      prod
        was: migrate, hotfix
        now: hotfix, migrate

    Failures that would now block unrelated work
      hotfix blocks migrate, verify

    """
}

fn regions(name: Str, eu: Priority?, us: Priority?) -> Migration {
  Migration(Pipeline(name, [
    Step { name: "test-eu", minutes: 10 },
    Step { name: "test-us", minutes: 12 },
    Step { name: "eu", minutes: 5, needs: [0], priority: eu },
    Step { name: "us", minutes: 6, needs: [1], priority: us },
  ]))
}

test "priorities may be equal or not, and only affect their own pipeline" {
  report = render([regions("equal", 1, 1), regions("ranked", 10, 2), regions("plain", none, none)])
  expect report == """
    Pipeline equal
      Before: 18 minutes
      After:  18 minutes in 2 stages
      Added:  0 minutes

    Priority jobs
      eu (priority 1) starts at minute 12, or 12 without priorities
        still behind: test-us
      us (priority 1) starts at minute 12, or 12 without priorities
        still behind: test-eu

    Schedule
      Stage  Job      Minutes  Old start  New start  Added wait
          1  test-eu       10          0          0           0
          1  test-us       12          0          0           0
          2  eu             5         10         12           2
          2  us             6         12         12           0

    Failures that would now block unrelated work
      test-eu blocks us
      test-us blocks eu

    Pipeline ranked
      Before: 18 minutes
      After:  27 minutes in 3 stages
      Added:  9 minutes
      Without priorities, it would take 9 minutes less.

    Priority jobs
      us (priority 2) starts at minute 12, or 12 without priorities
      eu (priority 10) starts at minute 22, or 12 without priorities
        still behind: test-us, us

    Schedule
      Stage  Job      Minutes  Old start  New start  Added wait
          1  test-us       12          0          0           0
          2  test-eu       10          0         12          12
          2  us             6         12         12           0
          3  eu             5         10         22          12

    Failures that would now block unrelated work
      test-us blocks test-eu, eu
      us blocks eu

    Pipeline plain
      Before: 18 minutes
      After:  18 minutes in 2 stages
      Added:  0 minutes

    Schedule
      Stage  Job      Minutes  Old start  New start  Added wait
          1  test-eu       10          0          0           0
          1  test-us       12          0          0           0
          2  eu             5         10         12           2
          2  us             6         12         12           0

    Failures that would now block unrelated work
      test-eu blocks us
      test-us blocks eu

    """
}

fn approved_regions(name: Str, eu: Priority, us: Priority, jp: Priority) -> Migration {
  Migration(Pipeline(name, [
    Step { name: "ok-eu", minutes: 480, is_approval: true },
    Step { name: "deploy-eu", minutes: 5, needs: [0], priority: eu },
    Step { name: "ok-us", minutes: 480, is_approval: true },
    Step { name: "deploy-us", minutes: 5, needs: [2], priority: us },
    Step { name: "ok-jp", minutes: 480, is_approval: true },
    Step { name: "deploy-jp", minutes: 5, needs: [4], priority: jp },
  ]))
}

test "different priority numbers make unrelated approvals wait in turn" {
  report = render([approved_regions("ranked", 1, 2, 3), approved_regions("equal", 1, 1, 1)])
  expect report == """
    Pipeline ranked
      Before: 485 minutes
      After:  1,445 minutes in 4 stages
      Added:  960 minutes
      Without priorities, it would take 960 minutes less.

    Priority jobs
      deploy-eu (priority 1) starts at minute 480, or 480 without priorities
      deploy-us (priority 2) starts at minute 960, or 480 without priorities
        still behind: ok-eu, deploy-eu
      deploy-jp (priority 3) starts at minute 1440, or 480 without priorities
        still behind: ok-eu, deploy-eu, ok-us, deploy-us

    Schedule
      Stage  Job               Minutes  Old start  New start  Added wait
          1  ok-eu (approval)      480          0          0           0
          2  deploy-eu               5        480        480           0
          2  ok-us (approval)      480          0        480         480
          3  deploy-us               5        480        960         480
          3  ok-jp (approval)      480          0        960         960
          4  deploy-jp               5        480       1440         960

    Failures that would now block unrelated work
      deploy-eu blocks deploy-us, ok-jp, deploy-jp
      deploy-us blocks deploy-jp

    Approvals that would now block unrelated work, until they're given
      ok-eu blocks ok-us, deploy-us, ok-jp, deploy-jp
      ok-us blocks ok-jp, deploy-jp

    Pipeline equal
      Before: 485 minutes
      After:  485 minutes in 2 stages
      Added:  0 minutes

    Priority jobs
      deploy-eu (priority 1) starts at minute 480, or 480 without priorities
        still behind: ok-us, ok-jp
      deploy-us (priority 1) starts at minute 480, or 480 without priorities
        still behind: ok-eu, ok-jp
      deploy-jp (priority 1) starts at minute 480, or 480 without priorities
        still behind: ok-eu, ok-us

    Schedule
      Stage  Job               Minutes  Old start  New start  Added wait
          1  ok-eu (approval)      480          0          0           0
          1  ok-us (approval)      480          0          0           0
          1  ok-jp (approval)      480          0          0           0
          2  deploy-eu               5        480        480           0
          2  deploy-us               5        480        480           0
          2  deploy-jp               5        480        480           0

    Approvals that would now block unrelated work, until they're given
      ok-eu blocks deploy-us, deploy-jp
      ok-us blocks deploy-eu, deploy-jp
      ok-jp blocks deploy-eu, deploy-us

    """
}
