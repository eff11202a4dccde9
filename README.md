# restage

Converts deployment pipelines whose jobs form a dependency graph into stages that run one after another. It shifts flexible jobs to cut waiting, adds steps that carry files between stages, and reports the added minutes and the failures that would now block unrelated work.

    stet build
    tmp/main example/pipelines.json tmp/staged.json

That writes the new pipelines to the second file, and prints [this report](example/report.txt). It exits with 1 for invalid pipelines, 2 for wrong arguments or an unreadable input, and 3 if it can't write. Nothing is written unless every pipeline is valid.

## Input
The file is `{"pipelines": [...]}`, as in [the example](example/pipelines.json). Each pipeline has a `name`, `jobs` and optional `approvals`.

| A job's field | Meaning |
|-|-|
| `name` | Required, and unique among the pipeline's jobs and approvals. |
| `minutes` | Required. Its typical duration, in whole minutes. |
| `needs` | The jobs and approvals that have to finish first. |
| `produces` | The files that it makes. |
| `files_from` | The jobs whose files it receives, which it has to depend on, directly or not. Without this, it receives the files of the jobs in `needs`. |
| `exclusive` | The environments that it can't share. |

An approval has just `name`, `minutes` (the typical wait for a person) and `needs`. It guards everything that depends on it.

## Output
The file is `{"pipelines": [...]}`, and each pipeline has a `name` and its `stages` in order. A stage has three lists, whose steps all run side by side:

- `jobs`, each with `name`, `minutes`, `exclusive`, `produces` and the files that it `receives`.
- `approvals`, each with `name` and `minutes`. Later stages wait until they're given.
- `carry`, the files that it passes on untouched, since a stage can only read what the one just before it produced or carried.

A file in `receives` or `carry` is `{"name": "shop.tar", "from": "build"}`, so two jobs' files of one name stay apart.

## What's proved, and what's tested
These are proved for every pipeline once it has been read, of the stages before they're turned into JSON (src/rules.stet):

- Every job and approval is in exactly one stage, which is later than all that it depends on, directly or not. So no job escapes an approval.
- Every job keeps its duration, environments and produced files, and receives exactly the same files from the same producers. Each file that a stage receives or carries is handed on by the stage before.
- Jobs that share an exclusive environment never share a stage.

Two things behind the report are proved too. The list of what a failure newly blocks has exactly the jobs and approvals in later stages that don't depend on it. And the chosen stages take no longer than putting each job in its earliest safe stage, by the program's own timing.

The rest is only tested: reading and refusing input, writing the JSON, the timing (against a minute-by-minute model), printing the report, and that no step is repeated or needless. The tests go up to 1,000 jobs in a pipeline. The search for quick stages is a heuristic: it matches an exhaustive search on 200 pipelines of 8 jobs, and on 1,000 of 7 jobs that compete for environments. It can miss the best on others, above all on large ones, and nothing bounds by how much.
