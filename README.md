# restage

Converts deployment pipelines whose jobs form a dependency graph into stages that run one after another. It shifts flexible jobs to cut waiting, adds steps that carry files between stages, and reports the added minutes and the failures that would now block unrelated work.

    stet build
    tmp/main example/pipelines.json tmp/staged.json

That writes the new pipelines to the second file, and prints [this report](example/report.txt). It exits with 1 for invalid pipelines, 2 for wrong arguments or an unreadable input, and 3 if it can't write. Nothing is written unless every pipeline is valid. It also writes nothing, and exits with 2, if the output would replace the input or the file that standard output goes to, by any name or link.

## Input
The file is `{"pipelines": [...]}`, as in [the example](example/pipelines.json). Each pipeline has a `name`, `jobs` and optional `approvals`.

| A job's field | Meaning |
|-|-|
| `name` | Required, and unique among the pipeline's jobs and approvals. |
| `minutes` | Required. Its typical duration, in whole minutes. |
| `needs` | The jobs and approvals that have to finish first. |
| `produces` | The files that it makes. |
| `files_from` | The jobs whose files it receives, which it has to depend on, directly or not. Without this, it receives the files of the jobs in `needs`. |
| `exclusive` | The environments that it can't share. |
| `priority` | A whole number from 1, the most important, to 99. See [Priorities](#priorities). |
| `retired` | `true` leaves the job out of the new pipeline. See [Retired jobs](#retired-jobs). |

An approval has just `name`, `minutes` (the typical wait for a person) and `needs`. It guards everything that depends on it.

An environment has to be spelled one way throughout the file, and is written as it's spelled. The file is refused if two environments' names differ only in the case of A to Z, or in spaces at their ends, as `prod` and `Prod` do. No other likeness is noticed, so `prod` and `production` are still two environments.

## Output
The file is `{"pipelines": [...]}`, and each pipeline has a `name` and its `stages` in order. A stage has three lists, whose steps all run side by side:

- `jobs`, each with `name`, `minutes`, `exclusive`, `produces` and the files that it `receives`.
- `approvals`, each with `name` and `minutes`. Later stages wait until they're given.
- `carry`, the files that it passes on untouched, since a stage can only read what the one just before it produced or carried.

A file in `receives` or `carry` is `{"name": "shop.tar", "from": "build"}`, so two jobs' files of one name stay apart.

Files don't pass through an approval. So the report lists each job that has no `files_from`, has an approval in its own `needs` and receives no files, though it depends on jobs that produce some:

    Jobs that follow an approval and receive no files
      deploy could list in files_from: build, test

Any `files_from`, even `[]`, keeps a job off that list. A job that receives some file is never listed, even if it lacks the one that it needs.

## Order in an environment
Stages keep an environment's jobs apart, but may run them in a new order. The old order rests on typical durations, so a slow or quick run of the old service could change it too. **Only `needs` fixes an order.** The report lists each environment whose order differs, with all of the pipeline's remaining jobs that use it:

    Environments whose jobs now run in a different order
      staging
        was: deploy-a, test-a, deploy-b, test-b
        now: deploy-a, deploy-b, test-a, test-b

Here, `test-a` would test the wrong release. To prevent that, add `test-a` to the `needs` of `deploy-b`.

## Priorities
Stages are chosen for total time, which can leave a release waiting behind unrelated work. A `priority` prevents that. Here, `deploy` would otherwise wait eight hours for `legal`:

    {"pipelines": [{"name": "shop",
      "jobs": [
        {"name": "build", "minutes": 5, "produces": ["shop.tar"]},
        {"name": "test", "minutes": 10, "needs": ["build"]},
        {"name": "scan", "minutes": 9, "needs": ["build"]},
        {"name": "deploy", "minutes": 8, "needs": ["test"], "files_from": ["build"], "priority": 1},
        {"name": "feed", "minutes": 4, "needs": ["legal"]}],
      "approvals": [{"name": "legal", "minutes": 480, "needs": ["build"]}]}]}

The report begins:

    Pipeline shop
      Before: 489 minutes
      After:  499 minutes in 4 stages
      Added:  10 minutes
      Without priorities, it would take 6 minutes less.

    Priority jobs
      deploy (priority 1) starts at minute 15, or 485 without priorities

A step is a job or an approval. Its *rank* is the lowest priority number among itself and the jobs that depend on it, directly or not. If there's none, it ranks after every number. Only steps of rank N or lower may be in an earlier stage than a job of priority N. Others share its stage or follow it, even where running earlier would cost no time. Jobs may share a number, and priorities only affect their own pipeline.

Among such plans, restage prefers, in this order:

1. The least sum of the starts of the jobs with the lowest priority number, and then likewise for each next number.
2. The shortest total time.
3. The least waiting, summed over all steps.

A priority job can still follow one that's at least as important, and what that one depends on. A `still behind:` line then names every step in an earlier stage that the job doesn't depend on.

**What follows a priority job, such as its smoke test, isn't kept clear unless it's given a priority too.**

## Retired jobs
Give `"retired": true` to a job that only serves the old service. It isn't written to the output, takes no time and no environment there, and no file is carried for it. A pipeline with nothing left is written with no stages. `false` is the same as leaving the field out. Any other value, even `null`, is refused, and so is the field on an approval. The job's other fields are checked as usual, and it can't have a priority.

Other steps may still name it in `needs`. They no longer wait for it, but **they still wait for the remaining steps that it depended on**. So if `deploy` needs the retired `warm-cache`, which needs `sign-off`, then `deploy` still follows `sign-off`.

**No job that remains may lose a file.** If one would receive files from a retired job, by `files_from` or just by `needs`, the input is refused:

    pipeline "shop": "deploy" takes files from "warm-cache", which is retired

If `deploy` can do without those files, give it a `files_from` that leaves `warm-cache` out.

In the report, "Before", "Old start" and the order in `was` are those of the old pipeline, in which the retired jobs ran. All the rest covers only the steps that remain. The summary's last line names the retired jobs, in the input's order:

    Retired: post-status, warm-cache

## What's proved, and what's tested
### Proved
These hold of every input that's accepted, from the bytes that are read to the JSON that's handed over to be saved. Here, a *step* is an approval or a job that isn't retired.

- The output has each of the input's pipelines, by the same name and in the same order, and no others.
- Every step is written exactly once, with its own minutes. No other job or approval is written.
- A step is in a later stage than every step that it depends on, even by way of retired jobs. So no job escapes an approval.
- Every job that's written keeps its environments and produced files, and receives exactly the same files from the same producers.
- Each file that a stage receives or carries is handed on by the stage before. None is carried unless a later job receives it.
- No two environments' names in the file differ only in the case of A to Z, or in spaces at their ends.
- Jobs that share an exclusive environment never share a stage. That only keeps apart the jobs of one pipeline, so an environment that several pipelines use still needs a lock.
- Every step in an earlier stage than a priority job is a job at least as important, or something that such a job depends on.
- Steps are only shifted if that beats putting each, in turn, in the first stage that these rules allow. Plans are compared as under [Priorities](#priorities), so shifting never makes a pipeline without priorities take longer.

No file but the output is written, and only after the system has said that it isn't the input. A conversion only exits with 0 if that write succeeded.

The report is made from the stages that were saved. These numbers and lists are proved to be worked out correctly, but printing them is only tested:

- The list of retired jobs has exactly those that weren't written.
- The new total adds up all the stages, and a step's new start adds up those before its own. A stage lasts as long as its longest step.
- The list of environments in a different order has exactly those in which two jobs' written stages go against their turns in the old times. `was` and `now` each have just the environment's jobs, in the order of those turns and of the written stages. Working out the turns is only tested.
- The list of what a step's failure newly blocks has exactly the steps in later stages that don't depend on it.
- The list of what a priority job is still behind has exactly the steps in earlier stages that it doesn't depend on.
- The list of jobs that follow an approval and receive no files has exactly those described under [Output](#output), each with exactly the producers that it depends on. It leaves out retired jobs, even as producers.

src/document.stet ties the input to a graph, src/retirement.stet ties that to the steps that remain, src/rules.stet ties those to the stages, and src/conversion.stet and src/main.stet join them. The proofs are about runs that finish, so they don't rule out a crash or a wrong refusal.

### Checked on every run
A library puts the jobs in dependency order, and isn't proved to. If its answer lost or repeated a job, or put one before its needs, the program would stop before it wrote anything.

### Only tested
- That valid input is accepted, and invalid input is refused with the right message and exit code.
- That the JSON's fields have the names and defaults above, and that a `files_from` is noticed when it's given. The proved rules rely on both.
- That the output never replaces the file that the report goes to. It's proved that this is asked before every write, and test/redirects.py checks the answer for links, streams and devices.
- That the file is saved whole. test/large_output.py reads back one of 134 MB.
- That the steps of a stage keep their order when jobs are retired.
- That a pipeline gets the same stages alone as in a file with others.
- How quickly a file converts. test/speed.py allows ten seconds for 200 pipelines of 100 jobs in one environment, and for 3,000 jobs that each lock 50.
- That no stage is empty, and no file is listed twice.
- The old times, against a minute-by-minute model. So "Before", "Added", "Saved", "Old start", "Added wait" and the order in `was` aren't proved.
- The list of environments that need a lock between pipelines.
- All of the report's text, including which numbers and lists it prints, and their order. test/replay.py compares each line with a model's, for up to 3,000 jobs in a pipeline.
- That the times "without priorities" are those of the same file with its priorities removed, and that the jobs with the lowest number never start later, in sum, than they do there.
- How quick the stages are:
  - For up to 16 steps without priorities, every plan that could be quicker is tried. The total matches that of an exhaustive model on 1,000 pipelines of 16 steps. The waiting matches too on 200 of 8 steps, and on 1,000 of 7 that compete for environments, but it may not be the least on others.
  - For up to 24 steps, with or without priorities, the same is tried with a limit on the work. It finds the best total for 200 pipelines of 17 to 24 jobs that were made to fit known stages. With priorities, it matches an exhaustive model on 2,000 pipelines of 8 steps.
  - Beyond that, the search is a heuristic. Of wide pipelines that were made to fit known stages, it finds the best total for 60 of 30 to 89 jobs, and comes within 5% for 10 of 400 jobs.
  - **A pipeline of more than 16 steps, or with priorities, can still miss its best total,** and nothing bounds by how much.
