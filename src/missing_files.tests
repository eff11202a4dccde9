import ./samples { report_on_entries }

test "a job that receives nothing after an approval is told whose files it could list" {
  report = report_on_entries(
    [
      `{"name": "build", "minutes": 5, "produces": ["shop.tar"]}`,
      `{"name": "test", "minutes": 10, "needs": ["build"], "produces": ["junit.xml"]}`,
      `{"name": "deploy", "minutes": 8, "needs": ["sign-off"]}`,
    ],
    [`{"name": "sign-off", "minutes": 30, "needs": ["test"]}`],
  )

  expect report == """
    Pipeline shop
      Before: 53 minutes
      After:  53 minutes in 4 stages
      Added:  0 minutes

    Schedule
      Stage  Job                  Minutes  Old start  New start  Added wait
          1  build                      5          0          0           0
          2  test                      10          5          5           0
          3  sign-off (approval)       30         15         15           0
          4  deploy                     8         45         45           0

    Jobs that follow an approval and receive no files
      deploy could list in files_from: build, test

    """
}

test "a job isn't listed if it has files_from, receives a file or needs no approval itself" {
  report = report_on_entries(
    [
      `{"name": "mirror", "minutes": 4, "needs": ["last-word"]}`,
      `{"name": "package", "minutes": 3, "needs": ["build"], "produces": ["shop.deb"]}`,
      `{"name": "build", "minutes": 5, "produces": ["shop.tar"]}`,
      `{"name": "docs", "minutes": 2, "produces": ["docs.zip"]}`,
      `{"name": "check", "minutes": 6, "needs": ["package"]}`,
      `{"name": "deploy", "minutes": 8, "needs": ["sign-off", "check"]}`,
      `{"name": "announce", "minutes": 1, "needs": ["sign-off"], "files_from": []}`,
      `{"name": "upload", "minutes": 2, "needs": ["sign-off", "package"]}`,
      `{"name": "smoke", "minutes": 3, "needs": ["deploy"]}`,
    ],
    [
      `{"name": "sign-off", "minutes": 30, "needs": ["check"]}`,
      `{"name": "last-word", "minutes": 10, "needs": ["deploy"]}`,
    ],
  )

  expect report == """
    Pipeline shop
      Before: 66 minutes
      After:  66 minutes in 7 stages
      Added:  0 minutes

    Schedule
      Stage  Job                   Minutes  Old start  New start  Added wait
          1  build                       5          0          0           0
          1  docs                        2          0          0           0
          2  package                     3          5          5           0
          3  check                       6          8          8           0
          4  sign-off (approval)        30         14         14           0
          5  deploy                      8         44         44           0
          5  announce                    1         44         44           0
          5  upload                      2         44         44           0
          6  last-word (approval)       10         52         52           0
          6  smoke                       3         52         52           0
          7  mirror                      4         62         62           0

    Files carried
      shop.deb from package, through stages 3 to 4

    Jobs that follow an approval and receive no files
      deploy could list in files_from: build, package
      mirror could list in files_from: build, package

    Failures that would now block unrelated work
      docs blocks package, check, sign-off, deploy, announce, upload, last-word, smoke, mirror
      announce blocks last-word, smoke, mirror
      upload blocks last-word, smoke, mirror
      smoke blocks mirror

    """
}

test "a job isn't listed if nothing that it depends on produces a file" {
  report = report_on_entries(
    [
      `{"name": "docs", "minutes": 5, "produces": ["docs.zip"]}`,
      `{"name": "check", "minutes": 5}`,
      `{"name": "restart", "minutes": 2, "needs": ["sign-off"]}`,
    ],
    [`{"name": "sign-off", "minutes": 30, "needs": ["check"]}`],
  )

  expect report == """
    Pipeline shop
      Before: 37 minutes
      After:  37 minutes in 3 stages
      Added:  0 minutes

    Schedule
      Stage  Job                  Minutes  Old start  New start  Added wait
          1  docs                       5          0          0           0
          1  check                      5          0          0           0
          2  sign-off (approval)       30          5          5           0
          3  restart                    2         35         35           0

    Failures that would now block unrelated work
      docs blocks sign-off, restart

    """
}

test "a null files_from takes the files of `needs`, and doesn't keep a job off the list" {
  report = report_on_entries(
    [
      `{"name": "build", "minutes": 5, "produces": ["shop.tar"]}`,
      `{"name": "lint", "minutes": 7, "needs": ["build"]}`,
      `{"name": "test", "minutes": 10, "needs": ["build", "lint"], "files_from": null}`,
      `{"name": "deploy", "minutes": 8, "needs": ["sign-off"], "files_from": null}`,
    ],
    [`{"name": "sign-off", "minutes": 30, "needs": ["test"]}`],
  )

  expect report == """
    Pipeline shop
      Before: 60 minutes
      After:  60 minutes in 5 stages
      Added:  0 minutes

    Schedule
      Stage  Job                  Minutes  Old start  New start  Added wait
          1  build                      5          0          0           0
          2  lint                       7          5          5           0
          3  test                      10         12         12           0
          4  sign-off (approval)       30         22         22           0
          5  deploy                     8         52         52           0

    Files carried
      shop.tar from build, through stage 2

    Jobs that follow an approval and receive no files
      deploy could list in files_from: build

    """
}

test "no job is told to list a retired producer" {
  report = report_on_entries(
    [
      `{"name": "build", "minutes": 5, "produces": ["shop.tar"]}`,
      `{"name": "warm", "minutes": 2, "needs": ["build"], "produces": ["log"], "retired": true}`,
      `{"name": "book", "minutes": 1, "produces": ["slot"], "retired": true}`,
      `{"name": "deploy", "minutes": 8, "needs": ["sign-off"]}`,
      `{"name": "restart", "minutes": 8, "needs": ["go"]}`,
    ],
    [
      `{"name": "sign-off", "minutes": 30, "needs": ["warm"]}`,
      `{"name": "go", "minutes": 30, "needs": ["book"]}`,
    ],
  )

  expect report.contains("receive no files\n  deploy could list in files_from: build\n\n")
}
