# Notes
A *step* is a job or an approval. It *remains* unless it's a retired job.

## Rules that must always hold
1. Every step that remains is in the new pipeline exactly once. No retired job is, and the report's "Retired" line names exactly those.
2. Every step runs in a later stage than every remaining step that it depends on, even by way of retired jobs. So no job escapes an approval that used to guard it.
3. Every job that remains receives its files from the same producers as before, and no file is dropped on the way. So input is refused if one would receive files from a retired job, even just by `needs`.
4. Jobs that share an exclusive environment never share a stage. So input is refused if two environments' names differ only in the case of A to Z, or in spaces at their ends.
5. Every step in an earlier stage than a priority job is a job at least as important, or something that such a job depends on.
6. The chosen plan is never worse than the earliest safe stages, by README.md's order of preference. So shifting steps never makes a pipeline without priorities slower.
7. A pipeline always gets the same stages, whether it's alone or in a file with others.
8. The report's new times, stages and orders are those of the pipelines that are written.
9. The report names every failure that would now block unrelated work, and no others.
10. The report lists exactly the environments whose jobs changed order.
11. The report lists each remaining job that has no `files_from`, has an approval in its own `needs`, receives no files, and depends, directly or not, on a remaining job that produces some. It lists no other job there.
12. A run that exits with 0 hasn't overwritten its own report.

## Other rules
### Input
- Input is refused for an unknown field, an unknown or cyclic dependency, a name that two pipelines share, or a name that's blank or has control characters. Only the first mistake is reported, and the output's path isn't looked at.
- An environment that's spelled two ways is reported only if the file has no other mistake. The message gives the first name, in the file's order, that clashes with an earlier one, and then the first use of that earlier one.
- Only U+0020 counts as a space at the ends of an environment's name, so `prod` with a no-break space after it is another environment.
- Minutes are from 0 to 4,294,967,295. A `null` for `minutes` or `priority` is refused.
- A name that's repeated in one of a step's lists counts once.
- `files_from` may name a retired job that produces nothing.
- No pipeline is refused for its size, though none is expected to have more than a few thousand jobs. One of 100 jobs can take a few tenths of a second, and a file's pipelines are shared among the cores. Beyond that size, time and memory grow with the square of the size. Time can grow with its cube if a thousand jobs each need a thousand others, even by way of one retired job.

### Stages
- *Dependency order* is the input's order, jobs before approvals, with each step's needs moved ahead of it. That includes a retired job's needs, so retiring a job doesn't reorder the rest. The steps of a stage are in this order.
- A step counts as shifted if it isn't in its earliest safe stage. For those stages, steps take turns by rank, and then in dependency order. Each takes the first stage that follows its needs, has its environments free, and isn't before any job whose priority number is below its rank.
- The chosen plan may have more stages than the fewest possible.
- The jobs with the lowest priority number never start later, in sum, than without priorities. One of them may, and so may those with higher numbers.
- A dependency by way of retired jobs still counts for ranks, "still behind" and what a failure newly blocks. It brings no files, and doesn't put an approval in a job's own `needs`.

### The report
- All times assume enough runners, and that carrying a file takes no time.
- The old times include waiting for exclusive environments, and ignore priorities. A free environment goes to the job that has been ready longest, and ties go by dependency order.
- The environments in a different order come just after "Schedule", and the jobs that receive no files just after the place of "Files carried".
- The environments in a different order go by their first use in the schedule, and then by that job's `exclusive`. `was` is the order in which the jobs got the environment, even if jobs of 0 minutes start at the same minute.
- The jobs that receive no files, and the producers that are named for each, go in the schedule's order.
- Names are printed as they are, even with commas.

### Saving and printing
- An existing output file is replaced all at once.
- If standard output goes to the file that would be replaced, the message is `restage: the output would overwrite the report`. Every other refusal comes first. Nothing is replaced if the output is a device or a pipe, or is /dev/stdout, /dev/stderr, /dev/fd/N or a direct link to one, so those get the stages and then the report.
- If the report's reader closes its pipe, as `head` does, the command ends quietly with 141. The output file is saved by then.
