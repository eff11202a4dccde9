# restage

restage is a command for moving deployment pipelines to a service that runs them in stages, where each stage must finish before the next begins. In the old service, a job starts as soon as the jobs and approvals that it needs are done. restage assigns those to stages, shifts flexible ones to cut waiting, and carries files through the stages in between. It writes the new pipelines, and reports the added minutes and the failures that would now block unrelated work.

On this page, a *step* is a job or an approval.

## Running it
Build the program, and give it the file to read and the file to write:

    stet build
    tmp/main example/pipelines.json tmp/staged.json

That reads [this input](example/pipelines.json):

    {
      "pipelines": [
        {
          "name": "storefront",
          "jobs": [
            {"name": "build", "minutes": 6, "produces": ["shop.tar"]},
            {"name": "lint", "minutes": 2},
            {"name": "licenses", "minutes": 18},
            {"name": "checkout-test", "minutes": 20, "needs": ["build"], "exclusive": ["staging"]},
            {"name": "load-test", "minutes": 22, "needs": ["build"], "exclusive": ["staging"]},
            {"name": "deploy", "minutes": 9, "needs": ["sign-off"], "files_from": ["build"],
             "exclusive": ["production"]},
            {"name": "load-report", "minutes": 3, "needs": ["load-test"]}
          ],
          "approvals": [
            {"name": "sign-off", "minutes": 15, "needs": ["checkout-test", "lint"]}
          ]
        }
      ]
    }

It writes the new pipelines to tmp/staged.json, and prints [this report](example/report.txt):

    Pipeline storefront
      Before: 51 minutes
      After:  57 minutes in 4 stages
      Added:  6 minutes
      Without shifting jobs, it would take 12 minutes more.

    Schedule
      Stage  Job                  Minutes  Old start  New start  Added wait
          1  build                      6          0          0           0
          1  lint                       2          0          0           0
          2  licenses                  18          0          6           6  shifted from stage 1
          2  checkout-test             20          6          6           0
          3  load-test                 22         26         26           0
          3  sign-off (approval)       15         26         26           0
          4  deploy                     9         41         48           7
          4  load-report                3         48         48           0

    Files carried
      shop.tar from build, through stages 2 to 3

    Failures that would now block unrelated work
      build blocks licenses
      lint blocks licenses, checkout-test, load-test, load-report
      licenses blocks load-test, sign-off, deploy, load-report
      checkout-test blocks load-test, load-report
      load-test blocks deploy

    Approvals that would now block unrelated work, until they're given
      sign-off blocks load-report

The command exits with 0 if it succeeds, 1 for invalid pipelines, 2 for wrong arguments or an unreadable input, and 3 if it can't write. Nothing is written unless every pipeline is valid. It also writes nothing, and exits with 2, if the output would replace the input or the file that standard output goes to, by any name or link.

Large pipelines can be costly. Carrying many files through many stages can make an output of gigabytes, and some pipelines of thousands of jobs with priorities take minutes to convert.

## Reading the report
**The summary** compares the pipeline's typical time in the old service with its time in stages. A stage lasts as long as its longest step, so stages usually add minutes. If they take fewer, it says "Saved" in place of "Added".

**The schedule** has a row for each step, in the order of the stages. "Old start" and "New start" count minutes from the start of the pipeline. "Added wait" is the difference, which is negative if the step now starts sooner. A step is *shifted* if it isn't in the earliest stage that was safe for it. Here, `licenses` could have run in stage 1, but would have made that stage last 18 minutes in place of 6. Beside `checkout-test`, it costs no time.

**Files carried** names each file that passes through stages on its way to a later job. Here, `deploy` in stage 4 receives `shop.tar` from stage 1.

**The lists of what's blocked** show what stages put at risk. A failure used to stop only what depended on it. Now it stops every later stage, while the rest of its own stage finishes. So `load-test blocks deploy` means that if `load-test` fails, `deploy` won't run, though it doesn't depend on it. Likewise, `sign-off blocks load-report` means that `load-report` now waits until that approval is given. Steps that already depended on the blocker aren't listed.

A job may be shifted behind an approval that it doesn't need, unless priorities forbid it. It then never runs if that approval is refused, so read the list of approvals with care.

A section is left out if it has nothing to list. The others are described under [Output](#output), [Order in an environment](#order-in-an-environment) and [Priorities](#priorities). If several pipelines use one environment, the report ends by naming it. Stages only keep apart the jobs of one pipeline, so the new service still has to lock it.

## Input
The file is `{"pipelines": [...]}`, as in the example. Each pipeline has a `name`, `jobs` and optional `approvals`.

| A job's field | Meaning |
|-|-|
| `name` | Required, and unique among the pipeline's jobs and approvals. |
| `minutes` | Required. Its typical duration, in whole minutes. |
| `needs` | The jobs and approvals that have to finish first. |
| `produces` | The files that it makes. |
| `files_from` | The jobs whose files it receives, which it has to depend on, directly or not. Without this, it receives the files of the jobs in `needs`. `null` counts as leaving the field out. |
| `exclusive` | The environments that it can't share. |
| `priority` | A whole number from 1, the most important, to 99. See [Priorities](#priorities). |
| `retired` | `true` leaves the job out of the new pipeline. See [Retired jobs](#retired-jobs). |

An approval has just `name`, `minutes` (the typical wait for a person) and `needs`. It guards everything that depends on it.

An environment has to be spelled one way throughout the file, and is written as it's spelled. The file is refused if two environments' names differ only in the case of A to Z, or in spaces at their ends, as `prod` and `Prod` do. No other likeness is noticed, so `prod` and `production` are still two environments.

## Output
The file is `{"pipelines": [...]}`, and each pipeline has a `name` and its `stages` in order. A stage has three lists, and its jobs and approvals all run side by side:

- Each of its `jobs` has `name`, `minutes`, `exclusive`, `produces` and the files that it `receives`.
- Each of its `approvals` has `name` and `minutes`. Later stages wait until they're given.
- `carry` has the files that it passes on untouched, since a stage can only read what the one just before it produced or carried.

A file in `receives` or `carry` is `{"name": "shop.tar", "from": "build"}`, so two jobs' files of one name stay apart. **A job can receive two files of one name, with no warning.** If `build` and `sign` both produce `app.tar`, and `deploy` needs both jobs, it receives both files. To choose one, give it a `files_from`.

Files don't pass through an approval. So the report lists each job that has no `files_from`, has an approval in its own `needs` and receives no files, though it depends on jobs that produce some:

    Jobs that follow an approval and receive no files
      deploy could list in files_from: build, test

Any list in `files_from`, even `[]`, keeps a job off that list. A job that receives some file is never listed, even if it lacks the one that it needs.

## Order in an environment
Stages keep an environment's jobs apart, but may run them in a new order. The old order rests on typical durations, so a slow or quick run of the old service could change it too. **Only `needs` fixes an order.** The report lists each environment whose order differs, with all of the pipeline's remaining jobs that use it:

    Environments whose jobs now run in a different order
      staging
        was: deploy-a, test-a, deploy-b, test-b
        now: deploy-a, deploy-b, test-a, test-b

Here, `test-a` would test the wrong release. To prevent that, add `test-a` to the `needs` of `deploy-b`.

## Priorities
Stages are chosen for total time, which can leave a release waiting behind unrelated work. A `priority` prevents that. Here, `deploy` would otherwise wait eight hours for `legal`:

    {"pipelines": [{"name": "shop",
      "jobs": [
        {"name": "build", "minutes": 5, "produces": ["shop.tar"]},
        {"name": "test", "minutes": 10, "needs": ["build"]},
        {"name": "scan", "minutes": 9, "needs": ["build"]},
        {"name": "deploy", "minutes": 8, "needs": ["test"], "files_from": ["build"], "priority": 1},
        {"name": "feed", "minutes": 4, "needs": ["legal"]}],
      "approvals": [{"name": "legal", "minutes": 480, "needs": ["build"]}]}]}

The report begins:

    Pipeline shop
      Before: 489 minutes
      After:  499 minutes in 4 stages
      Added:  10 minutes
      Without priorities, it would take 6 minutes less.

    Priority jobs
      deploy (priority 1) starts at minute 15, or 485 without priorities

A step's *rank* is the lowest priority number among itself and the jobs that depend on it, directly or not. If there's none, it ranks after every number. Only steps of rank N or lower may be in an earlier stage than a job of priority N. Others share its stage or follow it, even where running earlier would cost no time. Jobs may share a number, and priorities only affect their own pipeline.

Among such plans, restage prefers, in this order:

1. The least sum of the starts of the jobs with the lowest priority number, and then likewise for each next number.
2. The shortest total time.
3. The least waiting, summed over all steps.

A priority job can still follow one that's at least as important, and what that one depends on. A `still behind:` line then names every step in an earlier stage that the job doesn't depend on.

**Different priority numbers make unrelated approvals wait in turn, so equal numbers are often better.** Suppose that three deployments each need their own approval of 480 minutes. With priorities 1, 2 and 3, they start at minutes 480, 960 and 1,440. With priority 1 for all three, they all start at minute 480.

**What follows a priority job, such as its smoke test, isn't kept clear unless it's given a priority too.**

## Retired jobs
Give `"retired": true` to a job that only serves the old service. It isn't written to the output, takes no time and no environment there, and no file is carried for it. A pipeline with nothing left is written with no stages. `false` is the same as leaving the field out. Any other value, even `null`, is refused, and so is the field on an approval. The job's other fields are checked as usual, and it can't have a priority.

Other steps may still name it in `needs`. They no longer wait for it, but **they still wait for the remaining steps that it depended on**. So if `deploy` needs the retired `warm-cache`, which needs `sign-off`, then `deploy` still follows `sign-off`.

**An approval stays even if all that it guarded is retired,** and can still hold up other work. If nobody needs it any more, remove it from the input, and from the `needs` that name it.

**No job that remains may lose a file.** If one would receive files from a retired job, by `files_from` or just by `needs`, the input is refused:

    pipeline "shop": "deploy" takes files from "warm-cache", which is retired

If `deploy` can do without those files, give it a `files_from` that leaves `warm-cache` out.

In the report, "Before", "Old start" and the order in `was` are those of the old pipeline, in which the retired jobs ran. All the rest covers only the steps that remain. The summary's last line names the retired jobs, in the input's order:

    Retired: post-status, warm-cache

## What's proved, and what's tested
### Proved
These hold of every input that's accepted, from the bytes that are read to the JSON that's handed over to be saved. Here, retired jobs don't count as steps.

- The output has each of the input's pipelines, by the same name and in the same order, and no others.
- Every step is written exactly once, with its own minutes. No other job or approval is written.
- A step is in a later stage than every step that it depends on, even by way of retired jobs. So no job escapes an approval.
- Every job that's written keeps its environments and produced files, and receives exactly the same files from the same producers.
- Each file that a stage receives or carries is handed on by the stage before. None is carried unless a later job receives it.
- No two environments' names in the file differ only in the case of A to Z, or in spaces at their ends.
- Jobs that share an exclusive environment never share a stage. That only keeps apart the jobs of one pipeline, so an environment that several pipelines use still needs a lock.
- Every step in an earlier stage than a priority job is a job at least as important, or something that such a job depends on.
- Steps are only shifted if that beats putting each, in turn, in the first stage that these rules allow. Plans are compared as under [Priorities](#priorities), so shifting never makes a pipeline without priorities take longer.

No file but the output is written, and only after the system has said that it isn't the input. A conversion only exits with 0 if that write succeeded.

The report is made from the stages that were saved. These numbers and lists are proved to be worked out correctly, but printing them is only tested:

- The list of retired jobs has exactly those that weren't written.
- The new total adds up all the stages, and a step's new start adds up those before its own. A stage lasts as long as its longest step.
- The list of environments in a different order has exactly those in which two jobs' written stages go against their turns in the old times. `was` and `now` each have just the environment's jobs, in the order of those turns and of the written stages. Working out the turns is only tested.
- The list of what a step's failure newly blocks has exactly the steps in later stages that don't depend on it.
- The list of what a priority job is still behind has exactly the steps in earlier stages that it doesn't depend on.
- The list of jobs that follow an approval and receive no files has exactly those described under [Output](#output), each with exactly the producers that it depends on. It leaves out retired jobs, even as producers.

The proofs are about runs that finish, so they don't rule out a crash or a wrong refusal.

### Checked on every run
A library puts the steps in dependency order, and isn't proved to. If its answer lost or repeated a step, or put one before its needs, the program would stop before it wrote anything.

### Only tested
Tests check the following, but no proof does:

- That valid input is accepted, and invalid input is refused with the right message and exit code.
- That the JSON's fields have the names and defaults above, and that a `files_from` is noticed when it's given. The proved rules rely on both.
- That the output never replaces the file that the report goes to. It's proved that this is asked before every write, and test/redirects.py checks the answer for links, streams and devices.
- That the file is saved whole. test/large_output.py reads back one of 134 MB.
- That the steps of a stage keep their order when jobs are retired.
- That a pipeline gets the same stages alone as in a file with others.
- How quickly a file converts. test/speed.py allows ten seconds for 200 pipelines of 100 jobs in one environment, and for 3,000 jobs that each lock 50.
- That no stage is empty, and no file is listed twice.
- The old times, against a minute-by-minute model. So "Before", "Added", "Saved", "Old start", "Added wait" and the order in `was` aren't proved.
- The list of environments that need a lock between pipelines.
- All of the report's text, including which numbers and lists it prints, and their order. test/replay.py compares each line with test/model.py's, for up to 3,000 jobs in a pipeline.
- That the times "without priorities" are those of the same file with its priorities removed, and that the jobs with the lowest number never start later, in sum, than they do there.
- How quick the stages are:
  - For up to 16 steps without priorities, every plan that could be quicker is tried. The total matches that of an exhaustive model on 1,000 pipelines of 16 steps. The waiting matches too on 200 of 8 steps, and on 1,000 of 7 that compete for environments, but it may not be the least on others.
  - For up to 24 steps, with or without priorities, the same is tried with a limit on the work. It finds the best total for 200 pipelines of 17 to 24 jobs that were made to fit known stages. With priorities, it matches an exhaustive model on 2,000 pipelines of 8 steps.
  - Beyond that, the search is a heuristic. Of wide pipelines that were made to fit known stages, it finds the best total for 60 of 30 to 89 jobs, and comes within 5% for 10 of 400 jobs.
  - **A pipeline of more than 16 steps, or with priorities, can still miss its best total,** and nothing bounds by how much.

## Working on it
Run `stet prove --thorough` and `stet test --thorough --scripts` to check a change. [NOTES.md](NOTES.md) has the rules that must always hold, and the details that this page leaves out.

The modules in src/ follow a conversion from start to end:

1. input.stet reads each pipeline into the graph of pipeline.stet, and document.stet says what it means for the two to agree.
2. retirement.stet takes out the retired jobs.
3. plan.stet chooses the stages. search.stet proposes them, using beam.stet and exhaustive.stet, which both build on drafts.stet and next_stages.stet. The search isn't proved, so placement.stet makes any proposal safe.
4. staged.stet builds the output, and rules.stet states what has to hold of it.
5. report.stet writes the report, from timing.stet, blocking.stet, reordering.stet and missing_files.stet.

migration.stet, conversion.stet and main.stet join those parts and their proofs. A module's tests are beside it, and its longer proofs are in src/proofs/. The tests share samples.tests and models.tests, and the scripts in test/ try the built program.
