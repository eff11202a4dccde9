# Notes

## Open questions about the spec
- **Which formats do the two services use?** The spec names neither, so both files are JSON of our own design.
- **Which files did a job receive before?** The spec lists only what jobs produce. We take it to be all the files of the jobs that it needs directly, unless it names its producers. Files don't pass through an approval by themselves.
- **Can the new service keep apart two files of one name?** We assume so, and always identify a file by its producer and its name. A job that received one name from two producers still receives both.
- **Is an environment exclusive across pipelines too?** Stages can only separate the jobs of one pipeline. Each job keeps its environments in the output, so that the new service can lock them.
- **May an approval hold up work that it didn't guard?** We allow it, since stages can't always avoid it, and report each case. Stages are chosen for time alone.

## Rules that must always hold
1. Every job and approval is in the new pipeline exactly once.
2. Every job runs in a later stage than everything it depends on.
3. Every job receives its files from the same producers as before, and no file is dropped on the way.
4. No job escapes an approval that used to guard it.
5. Jobs that share an exclusive environment never share a stage.
6. Shifting jobs never makes a pipeline slower.
7. The report names every failure that would now block unrelated work, and no others.
