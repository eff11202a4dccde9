// These tests run the real main on a simulated machine.
import json
import server/scenarios {
  CommandResult, check_all_or_nothing, check_concurrent, read_file, run_command, write_file,
}
import ./transfers { File }

const example: [u8] = embed "../example/pipelines.json"
const example_report: [u8] = embed "../example/report.txt"
const readme: [u8] = embed "../README.md"

const small = `{"pipelines": [{"name": "shop", "jobs": [`
  + `{"name": "build", "minutes": 9, "produces": ["app"]},`
  + `{"name": "deploy", "minutes": 5, "needs": ["ok", "build"], "exclusive": ["live"]}],`
  + `"approvals": [{"name": "ok", "minutes": 30, "needs": ["build"]}]}]}`

const small_in_stages = `{"pipelines":[{"name":"shop","stages":[`
  + `{"jobs":[{"name":"build","minutes":9,"exclusive":[],"produces":["app"],"receives":[]}],`
  + `"approvals":[],"carry":[]},`
  + `{"jobs":[],"approvals":[{"name":"ok","minutes":30}],"carry":[{"name":"app","from":"build"}]},`
  + `{"jobs":[{"name":"deploy","minutes":5,"exclusive":["live"],"produces":[],`
  + `"receives":[{"name":"app","from":"build"}]}],"approvals":[],"carry":[]}]}]}`

const empty = `{"pipelines": [{"name": "idle", "jobs": []}]}`

const second_is_invalid = `{"pipelines": [{"name": "good", "jobs": []},`
  + `{"name": "bad", "jobs": [{"name": "a", "minutes": 1, "needs": ["a"]}]}]}`

const two_spellings = `{"pipelines": [{"name": "shop", "jobs": [`
  + `{"name": "migrate", "minutes": 5, "exclusive": ["prod"]},`
  + `{"name": "deploy", "minutes": 8, "exclusive": ["Prod"]}]}]}`

const one_spelling_each = `{"pipelines": [{"name": "shop", "jobs": [`
  + `{"name": "migrate", "minutes": 5, "exclusive": ["prod", "Pre Prod "]},`
  + `{"name": "deploy", "minutes": 8, "exclusive": ["production", "preprod"]},`
  + `{"name": "warm", "minutes": 2, "needs": ["deploy"], "exclusive": ["Pre Prod "]}]}]}`

fn with_tool(scene: fn()) {
  files: [(Str, [u8])] = [
    ("example", example),
    ("small", small),
    ("empty", empty),
    ("invalid", second_is_invalid),
    ("out", "earlier"),
  ]
  scenarios.run(main, autostart: false, files: files, scene)
}

fn run_on(source: Str) -> CommandResult {
  write_file("in.json", source)
  run_command("in.json out")
}

test "the new pipelines are written" with scenarios {
  with_tool(() => {
    expect run_command("small out").exit_code == 0
    expect read_file("out") == json.pretty(small_in_stages) + "\n"
    expect run_command("empty new").exit_code == 0
    expect read_file("new") == json.pretty(`{"pipelines":[{"name":"idle","stages":[]}]}`) + "\n"
  })
}

test "the example's report is printed" with scenarios {
  with_tool(() => {
    expect run_command("example out") == CommandResult { stdout: example_report.utf8_lossy() }
  })
}

test "README.md shows the example and its report as they are" {
  shown = readme.utf8_lossy().replace("\n    ", "\n")
  expect shown.contains(each(example, example_report).utf8_lossy())
}

test "one invalid pipeline leaves the output as it was" with scenarios {
  with_tool(() => {
    expect run_command("invalid out") == CommandResult {
      exit_code: 1,
      stderr: `restage: invalid: pipeline "bad": the dependencies form a cycle: "a" needs "a"`
        + "\n",
    }

    expect read_file("out") == "earlier"
  })
}

test "an environment that's spelled two ways is refused, and nothing is written" with scenarios {
  with_tool(() => {
    expect run_on(two_spellings) == CommandResult {
      exit_code: 1,
      stderr: `restage: in.json: environment "Prod" (job "deploy" of pipeline "shop") is also `
        + `spelled "prod" (job "migrate" of pipeline "shop")`
        + "\n",
    }

    expect read_file("out") == "earlier"
  })
}

test "an environment that's always spelled one way is written as it is" with scenarios {
  report = """
    Pipeline shop
      Before: 10 minutes
      After:  10 minutes in 2 stages
      Added:  0 minutes

    Schedule
      Stage  Job      Minutes  Old start  New start  Added wait
          1  migrate        5          0          0           0
          1  deploy         8          0          0           0
          2  warm           2          8          8           0

    Failures that would now block unrelated work
      migrate blocks warm

    """

  with_tool(() => {
    expect run_on(one_spelling_each) == CommandResult { stdout: report }
    expect read_file("out")?.count(`"Pre Prod "`) == 2
  })
}

test "the input is never overwritten" with scenarios {
  with_tool(() => {
    expect run_command("small ./small")
      == CommandResult { exit_code: 2, stderr: "restage: the output would overwrite the input\n" }
    expect read_file("small") == small
  })
}

test "files that can't be read or written have their own exit codes" with scenarios {
  with_tool(() => {
    expect run_command("x out")
      == CommandResult { exit_code: 2, stderr: "restage: \"x\": no such file or folder\n" }
    expect run_command("small").exit_code == 2
    expect run_command("small nowhere/out").exit_code == 3
  })
}

test "whatever fails, the output is the old one or the new one" with scenarios {
  with_tool(() => check_all_or_nothing("small out"))
}

test "two runs at once act as if one ran after the other" with scenarios {
  with_tool(() => check_concurrent("small out", "empty out"))
}

test "damaged input is refused or converted, and never crashes" (position: u16, new_byte: u8?) {
  var source = copy example
  index = Int(position) % source.size
  if new_byte is some(byte) { source[index] = byte } else { source.truncate(index) }
  migrations = conversion.convert(source) catch e {
    expect not e.message.is_empty()
    return
  }

  expect report.render(migrations).starts_with("Pipeline ")
}

test "a pipeline whose jobs are all retired is written with no stages" with scenarios {
  source = `{"pipelines": [{"name": "upkeep", "jobs": [`
    + `{"name": "prune-cache", "minutes": 4, "produces": ["pruned.txt"], "retired": true},`
    + `{"name": "post-status", "minutes": 1, "needs": ["prune-cache"], "retired": true}]}]}`
  report = """
    Pipeline upkeep
      Before: 5 minutes
      After:  0 minutes in 0 stages
      Saved:  5 minutes
      Retired: prune-cache, post-status

    """

  with_tool(() => {
    expect run_on(source) == CommandResult { stdout: report }
    expect read_file("out") == json.pretty(`{"pipelines":[{"name":"upkeep","stages":[]}]}`) + "\n"
  })
}

test "a file with no pipelines is converted" with scenarios {
  with_tool(() => {
    expect run_on(`{"pipelines": []}`) == CommandResult { stdout: "There are no pipelines.\n" }
    expect read_file("out") == json.pretty(`{"pipelines":[]}`) + "\n"
  })
}

test "a cycle through an approval is refused, and nothing is written" with scenarios {
  source = `{"pipelines": [{"name": "shop", "jobs": [`
    + `{"name": "build", "minutes": 5, "needs": ["sign-off"]},`
    + `{"name": "test", "minutes": 10, "needs": ["build"]}],`
    + `"approvals": [{"name": "sign-off", "minutes": 30, "needs": ["test"]}]}]}`
  with_tool(() => {
    expect run_on(source) == CommandResult {
      exit_code: 1,
      stderr: `restage: in.json: pipeline "shop": the dependencies form a cycle: `
        + `"build" needs "sign-off" needs "test" needs "build"`
        + "\n",
    }

    expect read_file("out") == "earlier"
  })
}

test "files from an unrelated job are refused, and nothing is written" with scenarios {
  source = `{"pipelines": [{"name": "shop", "jobs": [`
    + `{"name": "build", "minutes": 5, "produces": ["shop.tar"]},`
    + `{"name": "deploy", "minutes": 8, "files_from": ["build"]}]}]}`
  with_tool(() => {
    expect run_on(source) == CommandResult {
      exit_code: 1,
      stderr: `restage: in.json: pipeline "shop": "deploy" takes files from "build", `
        + "but doesn't depend on it\n",
    }

    expect read_file("out") == "earlier"
  })
}

test "a job can receive two files of one name, with no warning" with scenarios {
  source = `{"pipelines": [{"name": "shop", "jobs": [`
    + `{"name": "build", "minutes": 5, "produces": ["app.tar"]},`
    + `{"name": "sign", "minutes": 2, "needs": ["build"], "produces": ["app.tar"]},`
    + `{"name": "book-slot", "minutes": 1, "needs": ["sign-off"], "retired": true},`
    + `{"name": "deploy", "minutes": 8, "needs": ["build", "sign", "book-slot"]}],`
    + `"approvals": [{"name": "sign-off", "minutes": 30, "needs": ["sign"]}]}]}`
  report = """
    Pipeline shop
      Before: 46 minutes
      After:  45 minutes in 4 stages
      Saved:  1 minute
      Retired: book-slot

    Schedule
      Stage  Job                  Minutes  Old start  New start  Added wait
          1  build                      5          0          0           0
          2  sign                       2          5          5           0
          3  sign-off (approval)       30          7          7           0
          4  deploy                     8         38         37          -1

    Files carried
      app.tar from build, through stages 2 to 3
      app.tar from sign, through stage 3

    """

  with_tool(() => {
    expect run_on(source) == CommandResult { stdout: report }
    written = json.decode<staged.OutputDocument>(read_file("out") else "")
    expect written.pipelines[0].stages[3].jobs[0].receives
      == [File { name: "app.tar", from: "build" }, File { name: "app.tar", from: "sign" }]
  })
}
