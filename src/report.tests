import ./conversion
import ./pipeline { Job, Pipeline }

fn report_on(jobs: [Job]) -> Text { render([Migration(Pipeline("shop", jobs))]) }

fn report_on_entries(jobs: [Str], approvals: [Str]) -> Text {
  members = `"jobs": [` + jobs.join(",") + `], "approvals": [` + approvals.join(",") + `]`
  render(conversion.convert(`{"pipelines": [{"name": "shop", ` + members + `}]}`))
}

test "there may be nothing to convert" {
  expect render([]) == "There are no pipelines.\n"
  expect report_on([])
    == "Pipeline shop\n  Before: 0 minutes\n  After:  0 minutes in 0 stages\n  Added:  0 minutes\n"
}

test "stages can save time, by using an environment in a better order" {
  report = report_on([
    Job { name: "load-test", minutes: 10, environments: ["staging"] },
    Job { name: "smoke-test", minutes: 10, environments: ["staging"] },
    Job { name: "deploy", minutes: 10, needs: [1] },
  ])

  expect report.contains(
    "Before: 30 minutes\n  After:  20 minutes in 2 stages\n  Saved:  10 minutes"
  )
  expect report.contains(
    "deploy           10         20         10         -10  shifted from stage 3"
  )
}

test "the longest durations add up exactly" {
  report = report_on([
    Job { name: "build", minutes: 4_294_967_295, produces: ["app"] },
    Job { name: "test", minutes: 4_294_967_295, needs: [0] },
    Job { name: "deploy", minutes: 1, needs: [1], files_from: [0] },
  ])

  expect report.contains("After:  8,589,934,591 minutes in 3 stages\n  Added:  0 minutes\n\n")
  expect report.ends_with("Files carried\n  app from build, through stage 2\n")
}

test "an environment that several pipelines use is pointed out" {
  deploy = Job { name: "deploy", minutes: 1, environments: ["live"] }
  smoke = Job { name: "smoke", minutes: 1, environments: ["staging"] }
  report = render([
    Migration(Pipeline("shop", [deploy, smoke, Job { ..smoke, name: "load" }])),
    Migration(Pipeline("search", [deploy])),
  ])

  expect report.ends_with("need a lock between pipelines\n  live is used by shop, search\n")
}

test "a job that receives nothing after an approval is told whose files it could list" {
  report = report_on_entries(
    [
      `{"name": "build", "minutes": 5, "produces": ["shop.tar"]}`,
      `{"name": "test", "minutes": 10, "needs": ["build"], "produces": ["junit.xml"]}`,
      `{"name": "deploy", "minutes": 8, "needs": ["sign-off"]}`,
    ],
    [`{"name": "sign-off", "minutes": 30, "needs": ["test"]}`],
  )

  expect report == """
    Pipeline shop
      Before: 53 minutes
      After:  53 minutes in 4 stages
      Added:  0 minutes

    Schedule
      Stage  Job                  Minutes  Old start  New start  Added wait
          1  build                      5          0          0           0
          2  test                      10          5          5           0
          3  sign-off (approval)       30         15         15           0
          4  deploy                     8         45         45           0

    Jobs that follow an approval and receive no files
      deploy could list in files_from: build, test

    """
}

test "a job isn't listed if it has files_from, receives a file or needs no approval itself" {
  report = report_on_entries(
    [
      `{"name": "mirror", "minutes": 4, "needs": ["last-word"]}`,
      `{"name": "package", "minutes": 3, "needs": ["build"], "produces": ["shop.deb"]}`,
      `{"name": "build", "minutes": 5, "produces": ["shop.tar"]}`,
      `{"name": "docs", "minutes": 2, "produces": ["docs.zip"]}`,
      `{"name": "check", "minutes": 6, "needs": ["package"]}`,
      `{"name": "deploy", "minutes": 8, "needs": ["sign-off", "check"]}`,
      `{"name": "announce", "minutes": 1, "needs": ["sign-off"], "files_from": []}`,
      `{"name": "upload", "minutes": 2, "needs": ["sign-off", "package"]}`,
      `{"name": "smoke", "minutes": 3, "needs": ["deploy"]}`,
    ],
    [
      `{"name": "sign-off", "minutes": 30, "needs": ["check"]}`,
      `{"name": "last-word", "minutes": 10, "needs": ["deploy"]}`,
    ],
  )

  expect report == """
    Pipeline shop
      Before: 66 minutes
      After:  66 minutes in 7 stages
      Added:  0 minutes

    Schedule
      Stage  Job                   Minutes  Old start  New start  Added wait
          1  build                       5          0          0           0
          1  docs                        2          0          0           0
          2  package                     3          5          5           0
          3  check                       6          8          8           0
          4  sign-off (approval)        30         14         14           0
          5  deploy                      8         44         44           0
          5  announce                    1         44         44           0
          5  upload                      2         44         44           0
          6  last-word (approval)       10         52         52           0
          6  smoke                       3         52         52           0
          7  mirror                      4         62         62           0

    Files carried
      shop.deb from package, through stages 3 to 4

    Jobs that follow an approval and receive no files
      deploy could list in files_from: build, package
      mirror could list in files_from: build, package

    Failures that would now block unrelated work
      docs blocks package, check, sign-off, deploy, announce, upload, last-word, smoke, mirror
      announce blocks last-word, smoke, mirror
      upload blocks last-word, smoke, mirror
      smoke blocks mirror

    """
}

test "a job isn't listed if nothing that it depends on produces a file" {
  report = report_on_entries(
    [
      `{"name": "docs", "minutes": 5, "produces": ["docs.zip"]}`,
      `{"name": "check", "minutes": 5}`,
      `{"name": "restart", "minutes": 2, "needs": ["sign-off"]}`,
    ],
    [`{"name": "sign-off", "minutes": 30, "needs": ["check"]}`],
  )

  expect report == """
    Pipeline shop
      Before: 37 minutes
      After:  37 minutes in 3 stages
      Added:  0 minutes

    Schedule
      Stage  Job                  Minutes  Old start  New start  Added wait
          1  docs                       5          0          0           0
          1  check                      5          0          0           0
          2  sign-off (approval)       30          5          5           0
          3  restart                    2         35         35           0

    Failures that would now block unrelated work
      docs blocks sign-off, restart

    """
}
