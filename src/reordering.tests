import ./pipeline { Pipeline }
import ./report { render }
import ./samples { report_on_entries }

test "an environment whose jobs change order is listed, with both orders" {
  report = report_on_entries(
    [
      `{"name": "build-a", "minutes": 6}`,
      `{"name": "deploy-a", "minutes": 2, "needs": ["build-a"], "exclusive": ["staging"]}`,
      `{"name": "test-a", "minutes": 5, "needs": ["deploy-a"], "exclusive": ["staging"]}`,
      `{"name": "build-b", "minutes": 9}`,
      `{"name": "deploy-b", "minutes": 3, "needs": ["build-b"], "exclusive": ["staging"]}`,
      `{"name": "test-b", "minutes": 6, "needs": ["deploy-b"], "exclusive": ["staging"]}`,
    ],
    [],
  )

  expect report == """
    Pipeline shop
      Before: 22 minutes
      After:  25 minutes in 5 stages
      Added:  3 minutes

    Schedule
      Stage  Job       Minutes  Old start  New start  Added wait
          1  build-a         6          0          0           0
          1  build-b         9          0          0           0
          2  deploy-a        2          6          9           3
          3  deploy-b        3         13         11          -2  shifted from stage 4
          4  test-a          5          8         14           6  shifted from stage 3
          5  test-b          6         16         19           3

    Environments whose jobs now run in a different order
      staging
        was: deploy-a, test-a, deploy-b, test-b
        now: deploy-a, deploy-b, test-a, test-b

    Failures that would now block unrelated work
      build-a blocks deploy-b, test-b
      build-b blocks deploy-a, test-a
      deploy-a blocks deploy-b, test-b
      deploy-b blocks test-a
      test-a blocks test-b

    """
}

test "only `needs` fixes the order of an environment's jobs" {
  migrate = Step { name: "migrate", minutes: 20, environments: ["prod"] }
  deploy = Step { name: "deploy", minutes: 5, environments: ["prod"] }
  report = render([
    Migration(Pipeline("loose", [migrate, deploy])),
    Migration(Pipeline("fixed", [migrate, Step { ..deploy, needs: [0] }])),
  ])

  expect report == """
    Pipeline loose
      Before: 25 minutes
      After:  25 minutes in 2 stages
      Added:  0 minutes

    Schedule
      Stage  Job      Minutes  Old start  New start  Added wait
          1  deploy         5         20          0         -20  shifted from stage 2
          2  migrate       20          0          5           5  shifted from stage 1

    Environments whose jobs now run in a different order
      prod
        was: migrate, deploy
        now: deploy, migrate

    Failures that would now block unrelated work
      deploy blocks migrate

    Pipeline fixed
      Before: 25 minutes
      After:  25 minutes in 2 stages
      Added:  0 minutes

    Schedule
      Stage  Job      Minutes  Old start  New start  Added wait
          1  migrate       20          0          0           0
          2  deploy         5         20         20           0

    Environments that still need a lock between pipelines
      prod is used by loose, fixed

    """
}

test "leaving out a retired job doesn't count as a change of order" {
  report = report_on_entries(
    [
      `{"name": "backup", "minutes": 30, "produces": ["dump.sql"], `
        + `"exclusive": ["db", "prod", "vault"]}`,
      `{"name": "warm-cache", "minutes": 4, "retired": true, "exclusive": ["prod", "cdn"]}`,
      `{"name": "patch", "minutes": 3, "exclusive": ["prod", "db", "db"]}`,
      `{"name": "purge", "minutes": 2, "exclusive": ["cdn"]}`,
      `{"name": "rotate", "minutes": 6, "needs": ["backup"], "exclusive": ["vault"]}`,
      `{"name": "verify", "minutes": 7, "needs": ["rotate"], "files_from": ["backup"]}`,
    ],
    [],
  )

  expect report == """
    Pipeline shop
      Before: 43 minutes
      After:  43 minutes in 3 stages
      Added:  0 minutes
      Retired: warm-cache

    Schedule
      Stage  Job     Minutes  Old start  New start  Added wait
          1  backup       30          0          0           0
          1  purge         2          0          0           0
          2  patch         3         34         30          -4
          2  rotate        6         30         30           0
          3  verify        7         36         36           0

    Files carried
      dump.sql from backup, through stage 2

    Failures that would now block unrelated work
      backup blocks patch
      purge blocks patch, rotate, verify
      patch blocks verify

    """
}

test "the old order is that of the turns, even if two jobs start at one minute" {
  report = report_on_entries(
    [
      `{"name": "deploy", "minutes": 9, "needs": ["build"], "exclusive": ["prod"]}`,
      `{"name": "hold", "minutes": 10, "exclusive": ["prod"]}`,
      `{"name": "build", "minutes": 4}`,
      `{"name": "lint", "minutes": 2}`,
      `{"name": "tag", "minutes": 0, "needs": ["lint"], "exclusive": ["prod"]}`,
      `{"name": "announce", "minutes": 20, "needs": ["deploy"]}`,
    ],
    [],
  )

  expect report == """
    Pipeline shop
      Before: 39 minutes
      After:  33 minutes in 4 stages
      Saved:  6 minutes
      Without shifting jobs, it would take 6 minutes more.

    Schedule
      Stage  Job       Minutes  Old start  New start  Added wait
          1  build           4          0          0           0
          1  lint            2          0          0           0
          2  tag             0         10          4          -6  shifted from stage 3
          3  deploy          9         10          4          -6  shifted from stage 2
          4  hold           10          0         13          13  shifted from stage 1
          4  announce       20         19         13          -6  shifted from stage 3

    Environments whose jobs now run in a different order
      prod
        was: hold, tag, deploy
        now: tag, deploy, hold

    Failures that would now block unrelated work
      build blocks tag, hold
      lint blocks deploy, hold, announce
      tag blocks deploy, hold, announce
      deploy blocks hold

    """
}

test "reordered environments go by their first use in the schedule" {
  report = report_on_entries(
    [
      `{"name": "backup", "minutes": 30, "exclusive": ["db", "prod"]}`,
      `{"name": "warm-cache", "minutes": 4, "retired": true, "exclusive": ["prod"]}`,
      `{"name": "patch", "minutes": 3, "exclusive": ["prod", "db", "db"]}`,
      `{"name": "build", "minutes": 4, "produces": ["shop.tar"]}`,
      `{"name": "test", "minutes": 28, "needs": ["build"]}`,
      `{"name": "deploy", "minutes": 8, "needs": ["test"], "files_from": ["build"], `
        + `"exclusive": ["prod"]}`,
    ],
    [],
  )

  expect report == """
    Pipeline shop
      Before: 45 minutes
      After:  42 minutes in 3 stages
      Saved:  3 minutes
      Without shifting jobs, it would take 24 minutes more.
      Retired: warm-cache

    Schedule
      Stage  Job     Minutes  Old start  New start  Added wait
          1  patch         3         34          0         -34  shifted from stage 2
          1  build         4          0          0           0
          2  backup       30          0          4           4  shifted from stage 1
          2  test         28          4          4           0
          3  deploy        8         37         34          -3

    Environments whose jobs now run in a different order
      prod
        was: backup, patch, deploy
        now: patch, backup, deploy
      db
        was: backup, patch
        now: patch, backup

    Files carried
      shop.tar from build, through stage 2

    Failures that would now block unrelated work
      patch blocks backup, test, deploy
      build blocks backup
      backup blocks deploy

    """
}
