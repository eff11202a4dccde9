# Notes

## Open questions about the spec
- **Which formats do the two services use?** The spec names neither, so both files are JSON of our own design.
- **Which files did a job receive before?** The spec lists only what jobs produce. We take it to be all the files of the jobs that it needs directly, unless it names its producers. Files don't pass through an approval by themselves, so a deployment that needs only its approval receives nothing, with no warning. The alternative is to pass on the files of what the approval needs.
- **Can the new service keep apart two files of one name?** We assume so, and always identify a file by its producer and its name. A job that received one name from two producers still receives both.
- **Is an environment exclusive across pipelines too?** Stages can only separate the jobs of one pipeline. Each job keeps its environments in the output, so that the new service can lock them.
- **May an approval hold up work that it didn't guard?** We allow it, since stages can't always avoid it, and report each case. Stages are chosen for time alone, so a job may be shifted behind an approval that it could have run before. The alternative is to forbid that, and take longer.
- **Are `prod`, `Prod` and `prod ` one environment?** We compare names byte by byte, and environments aren't declared. So two jobs that spell one differently may share a stage, with no warning. The alternatives are to ignore case and spaces, or to have the input list its environments.
- **May a name have a comma, or end in "(approval)"?** We accept it and print it as it is, so in the report, `lint blocks build, test` could mean one job or two. The alternative is to quote such names. The JSON is never ambiguous.
- **How large can a pipeline be?** We assume a few thousand jobs at most, and refuse none. Time and memory grow with the square of the size: a chain of 5,000 jobs takes 200 MB, and one of 20,000 takes 3 GB.

## Rules that must always hold
1. Every job and approval is in the new pipeline exactly once.
2. Every job runs in a later stage than everything it depends on.
3. Every job receives its files from the same producers as before, and no file is dropped on the way.
4. No job escapes an approval that used to guard it.
5. Jobs that share an exclusive environment never share a stage.
6. Shifting jobs never makes a pipeline slower.
7. The report names every failure that would now block unrelated work, and no others.
8. The report's new times and stages are those of the pipelines that are written.

## Other rules
- Of the plans that the search finds, the one with the shortest total time is chosen, and then the one with the least waiting summed over all jobs. The search's effort is limited, so a quicker plan may exist. The chosen one may have more stages than the fewest possible. The same input always gives the same stages.
- A job counts as shifted if it isn't in its earliest safe stage, where jobs that share an environment take turns in the input's order, with each one's needs moved ahead of it.
- All times assume enough runners, and that carrying a file takes no time.
- The old times include waiting for exclusive environments. A free one goes to the job that has been ready longest, and ties go by the same order. Stages may find a better order, and then the report says "Saved" in place of "Added".
- A failure used to stop only what depended on it. Now it stops all later stages, while the rest of its own stage finishes.
- The report lists each environment that several pipelines use.
- Input is refused for an unknown field, an unknown or cyclic dependency, a name that two pipelines or two jobs of a pipeline share, or a name that's blank or has control characters. Only the first mistake is reported.
- Minutes are whole numbers from 0 to 4,294,967,295. A name that's repeated in one of a job's lists counts once.
- An existing output file is replaced all at once, unless it's the input, which is refused.
- If the report's reader closes its pipe, as `head` does, the command ends quietly with 141. The output file is saved by then.
