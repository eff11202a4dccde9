fn document(members: Str) -> Text { `{"pipelines": [{"name": "shop", ` + members + `}]}` }

fn steps_of(members: Str) -> List<Step> { read_pipelines(document(members))[0].steps }

fn refusal(source: Str) -> Text {
  _ = read_pipelines(source) catch e { return e.message }
  "accepted"
}

fn refusal_of_jobs(jobs: Str) -> Text { refusal(document(`"jobs": [` + jobs + `]`)) }

test "jobs and approvals are put after what they need" {
  steps = steps_of(
    `"jobs": [{"name": "deploy", "minutes": 5, "needs": ["ok", "ok"], "exclusive": ["live"]},`
      + `{"name": "build", "minutes": 9}],`
      + `"approvals": [{"name": "ok", "minutes": 30, "needs": ["build"]}]`
  )

  expect steps == [
    Step { name: "build", minutes: 9, omits_files_from: true },
    Step { name: "ok", minutes: 30, is_approval: true, needs: [0] },
    Step {
      name: "deploy",
      minutes: 5,
      needs: [1],
      environments: ["live"],
      files_from: [1],
      omits_files_from: true,
    },
  ]
}

test "a job keeps all its needs, even if the approval is the last of many" {
  steps = steps_of(
    `"jobs": [{"name": "a", "minutes": 1}, {"name": "b", "minutes": 1},`
      + `{"name": "c", "minutes": 1},`
      + `{"name": "deploy", "minutes": 5, "needs": ["a", "b", "c", "ok"]}],`
      + `"approvals": [{"name": "ok", "minutes": 30}]`
  )

  expect steps.map(step => step.name).join(" ") == "a b c ok deploy"
  expect steps[4].needs == [0, 1, 2, 3]
}

test "a graph that couldn't have run is refused" {
  expect refusal_of_jobs(`{"name": "a", "minutes": 1, "needs": ["b"]}`)
    == `pipeline "shop": "a" needs "b", which isn't a job or an approval`
  expect refusal_of_jobs(`{"name": "a", "minutes": 1, "needs": ["a"]}`)
    == `pipeline "shop": the dependencies form a cycle: "a" needs "a"`
  expect refusal_of_jobs(
    `{"name": "a", "minutes": 1, "needs": ["b"]}, {"name": "b", "minutes": 1, "needs": ["a"]}`
  ) == `pipeline "shop": the dependencies form a cycle: "a" needs "b" needs "a"`
}

test "a name that's used twice is refused" {
  expect refusal(
    document(`"jobs": [{"name": "a", "minutes": 1}], "approvals": [{"name": "a", "minutes": 1}]`)
  ) == `pipeline "shop": two jobs or approvals are named "a"`
  expect refusal(`{"pipelines": [{"name": "a", "jobs": []}, {"name": "a", "jobs": []}]}`)
    == `two pipelines are named "a"`
}

test "a field that's misspelled, missing or out of range is refused" {
  expect refusal_of_jobs(`{"name": "a", "minutes": 1, "need": ["ok"]}`)
    == `"pipelines[0].jobs[0]": line 1: need isn't allowed here. Did you mean needs?`
  expect refusal_of_jobs(`{"name": "a"}`) == `"pipelines[0].jobs[0].minutes": is needed`
  expect refusal_of_jobs(`{"name": "a", "minutes": -1}`).ends_with("must be 0 to 4294967295")
  expect refusal_of_jobs(`{"name": "a", "minutes": 1.5}`).ends_with("must be a whole number")
  expect refusal_of_jobs(`{"name": " ", "minutes": 1}`).ends_with("can't be blank")
  expect refusal_of_jobs(`{"name": "a\nb", "minutes": 1}`).ends_with("have control characters")
}

test "a job takes files from what it needs, unless it names its producers" {
  steps = steps_of(
    `"jobs": [{"name": "build", "minutes": 1, "produces": ["app", "app"]},`
      + `{"name": "test", "minutes": 1, "needs": ["build"]},`
      + `{"name": "deploy", "minutes": 1, "needs": ["test"], "files_from": ["build"]},`
      + `{"name": "notify", "minutes": 1, "needs": ["build"], "files_from": []}]`
  )

  expect steps[0].produces == ["app"]
  expect steps[1].files_from == [0]
  expect steps[2].files_from == [0]
  expect steps[3].files_from.is_empty()
}

test "files can only come from a job that's sure to have finished" {
  expect refusal_of_jobs(`{"name": "a", "minutes": 1, "files_from": ["b"]}`)
    == `pipeline "shop": "a" takes files from "b", which isn't a job`
  expect refusal_of_jobs(`{"name": "a", "minutes": 1, "files_from": ["a"]}`)
    == `pipeline "shop": "a" takes files from "a", but doesn't depend on it`
  expect refusal_of_jobs(
    `{"name": "b", "minutes": 1}, {"name": "a", "minutes": 1, "files_from": ["b"]}`
  ) == `pipeline "shop": "a" takes files from "b", but doesn't depend on it`
  expect refusal(
    document(
      `"jobs": [{"name": "a", "minutes": 1, "needs": ["ok"], "files_from": ["ok"]}],`
        + `"approvals": [{"name": "ok", "minutes": 1}]`
    )
  ) == `pipeline "shop": "a" takes files from "ok", which isn't a job`
}

fn refusal_of_environments(names: Str) -> Text {
  refusal_of_jobs(`{"name": "a", "minutes": 1, "exclusive": [` + names + `]}`)
}

test "environments clash if they differ only in the case of A to Z, or in spaces at their ends" {
  other = each("Prod", "proD", " prod", "prod ", "  PROD  ")
  expect refusal_of_environments("\"prod\", \"{other}\"")
    == "environment \"{other}\" (job \"a\" of pipeline \"shop\") is also spelled "
      + `"prod" (job "a" of pipeline "shop")`
}

test "environments that differ in any other way, or not at all, are accepted" {
  names = each(
    `"Prod ", "Prod "`,
    `"prod", "production"`,
    `"pre prod", "preprod", "pre  prod"`,
    `"école", "École"`,
    `"prod", "prod\u00a0"`,
    `"[prod]", "{prod}"`,
  )

  expect refusal_of_environments(names) == "accepted"
}

test "the first clash in the file's order is reported, with the earlier name's first use" {
  expect refusal(
    `{"pipelines": [{"name": "shop", "jobs": [`
      + `{"name": "deploy", "minutes": 8, "needs": ["migrate"], "exclusive": ["db", "prod"]},`
      + `{"name": "migrate", "minutes": 5, "exclusive": ["prod"]}]},`
      + `{"name": "blog", "jobs": [`
      + `{"name": "publish", "minutes": 2, "needs": ["backup"], "exclusive": [" prod "]},`
      + `{"name": "backup", "minutes": 3, "exclusive": ["DB"]}]}]}`
  )
    == `environment " prod " (job "publish" of pipeline "blog") is also spelled `
      + `"prod" (job "deploy" of pipeline "shop")`
}

test "every other mistake is reported ahead of a clash" {
  clashing = `{"pipelines": [{"name": "shop", "jobs": [`
    + `{"name": "migrate", "minutes": 5, "exclusive": ["prod"]},`
    + `{"name": "deploy", "minutes": 8, "exclusive": ["Prod"]}]},`
  publish = clashing + `{"name": "blog", "jobs": [{"name": "publish", "minutes": 2, `
  expect refusal(publish + `"needs": ["render"]}]}]}`)
    == `pipeline "blog": "publish" needs "render", which isn't a job or an approval`
  expect refusal(publish + `"files_from": ["publish"]}]}]}`)
    == `pipeline "blog": "publish" takes files from "publish", but doesn't depend on it`
  expect refusal(clashing + `{"name": "shop", "jobs": []}]}`) == `two pipelines are named "shop"`
}

fn refusal_of_priority(value: Str) -> Text {
  refusal_of_jobs(
    `{"name": "build", "minutes": 5},`
      + `{"name": "deploy", "minutes": 8, "needs": ["build"], "priority": `
      + value
      + `}`
  )
}

test "a job may have a priority from 1 to 99" {
  steps = steps_of(
    `"jobs": [{"name": "a", "minutes": 1, "priority": 1}, {"name": "b", "minutes": 1},`
      + `{"name": "c", "minutes": 1, "priority": 99}, {"name": "d", "minutes": 1, "priority": 99}]`
  )

  expect steps.map(step => step.priority) == [1, none, 99, 99]
}

test "any other priority is refused as bad minutes are" {
  place = `"pipelines[0].jobs[1].priority": `
  for number in ["0", "100", "-1", "5000000000", "99999999999999999999", "-99999999999999999999"] {
    expect refusal_of_priority(number) == place + "must be 1 to 99"
  }

  for value in ["1.5", `"1"`, "true", "[1]"] {
    expect refusal_of_priority(value) == place + "must be a whole number"
  }

  expect refusal_of_priority("1.0") == place + "must be a whole number, without a point"
  expect refusal_of_priority("1e30") == place + "can't have an exponent"
  expect refusal_of_priority("null") == place + "is null"
}

test "a bad priority is reported ahead of a clash" {
  expect refusal_of_jobs(
    `{"name": "build", "minutes": 5, "exclusive": ["prod"]},`
      + `{"name": "deploy", "minutes": 8, "needs": ["build"], "exclusive": ["Prod"],`
      + `"priority": 100}`
  ) == `"pipelines[0].jobs[1].priority": must be 1 to 99`
}

test "an approval can't have a priority" {
  expect refusal(
    document(
      `"jobs": [{"name": "build", "minutes": 5}],`
        + `"approvals": [{"name": "sign-off", "minutes": 30, "needs": ["build"], "priority": 1}]`
    )
  ) == `"pipelines[0].approvals[0]": line 1: the name at column 145 isn't allowed here`
}

test "a null files_from counts as left out, though a null priority doesn't" {
  start = `"jobs": [{"name": "a", "minutes": 1}, {"name": "b", "minutes": 1, "needs": ["a"]`
  expect steps_of(start + `, "files_from": null}]`) == steps_of(start + `}]`)
}

test "retired jobs are listed in the input's order, and false is the same as leaving it out" {
  start = `"jobs": [{"name": "post", "minutes": 1, "needs": ["warm"], "retired": true},`
    + `{"name": "warm", "minutes": 1, "retired": true},`
    + `{"name": "build", "minutes": 1, "priority": 1`
  ending = each(`}]`, `, "retired": false}]`)
  expect read_pipelines(document(start + ending))[0].retired == ["post", "warm"]
}

test "retired can only be true or false" {
  start = `{"name": "warm-cache", "minutes": 6, "retired": `
  place = `"pipelines[0].jobs[0].retired": `
  for value in [`"yes"`, `"true"`, "1", "0", "[]"] {
    expect refusal_of_jobs(start + value + `}, {"name": "build", "minutes": 5}`)
      == place + "must be true or false"
  }

  expect refusal_of_jobs(start + `null}`) == place + "is null"
}

test "an approval can't say whether it's retired" {
  start = `"jobs": [], "approvals": [{"name": "ok", "minutes": 30, "retired": `
  expect refusal(document(start + each("true", "false", "null") + `}]`))
    == `"pipelines[0].approvals[0]": line 1: the name at column 89 isn't allowed here`
}

test "a retired job can't have a priority" {
  expect refusal_of_jobs(
    `{"name": "warm-cache", "minutes": 6, "priority": 1, "retired": true},`
      + `{"name": "build", "minutes": 5}`
  ) == `pipeline "shop": "warm-cache" is retired, so it can't have a priority`
}

test "a retired job's other fields are checked as any job's are" {
  start = `{"name": "build", "minutes": 5, "exclusive": ["prod"]},`
    + `{"name": "post-status", "minutes": 1, "retired": true, `
  expect refusal_of_jobs(start + `"needs": ["biuld"]}`)
    == `pipeline "shop": "post-status" needs "biuld", which isn't a job or an approval`
  expect refusal_of_jobs(start + `"needs": ["post-status"]}`)
    == `pipeline "shop": the dependencies form a cycle: "post-status" needs "post-status"`
  expect refusal_of_jobs(start + `"files_from": ["build"]}`)
    == `pipeline "shop": "post-status" takes files from "build", but doesn't depend on it`
  expect refusal_of_jobs(start + `"exclusive": ["Prod"]}`)
    == `environment "Prod" (job "post-status" of pipeline "shop") is also spelled `
      + `"prod" (job "build" of pipeline "shop")`
}

fn refusal_after_retired_producer(fields: Str) -> Text {
  refusal_of_jobs(
    `{"name": "pack", "minutes": 5, "produces": ["shop.tar"], "retired": true},`
      + `{"name": "warm", "minutes": 1, "needs": ["pack"], "retired": true},`
      + `{"name": "deploy", "minutes": 8, `
      + fields
      + `}`
  )
}

test "a job that remains can't lose its files to a retirement" {
  fields = each(
    `"needs": ["pack"]`,
    `"needs": ["pack"], "files_from": null`,
    `"needs": ["warm"], "files_from": ["warm", "pack"]`,
  )

  expect refusal_after_retired_producer(fields)
    == `pipeline "shop": "deploy" takes files from "pack", which is retired`
}

test "a producer may be retired if no job that remains receives its files" {
  fields = each(
    `"needs": ["pack"], "retired": true`,
    `"needs": ["pack"], "files_from": []`,
    `"needs": ["warm"]`,
    `"needs": ["warm"], "files_from": ["warm"]`,
  )

  expect refusal_after_retired_producer(fields) == "accepted"
}

test "even a log that only comes by way of `needs` keeps its producer from being retired" {
  jobs = `{"name": "warm-cache", "minutes": 4, "produces": ["warm.log"], "retired": true},`
    + `{"name": "deploy", "minutes": 8, "needs": ["warm-cache"]}`
  expect refusal_of_jobs(jobs)
    == `pipeline "shop": "deploy" takes files from "warm-cache", which is retired`
}
