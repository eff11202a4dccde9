# Notes

## Rules that must always hold
1. Every approval, and every job that isn't retired, is in the new pipeline exactly once. No retired job is.
2. Every job runs in a later stage than every remaining step that it depends on, even by way of retired jobs.
3. Every job that remains receives its files from the same producers as before, and no file is dropped on the way. So input is refused if one would receive files from a retired job, even just by `needs`.
4. No job escapes an approval that used to guard it.
5. Jobs that share an exclusive environment never share a stage.
6. The chosen plan is never worse than the earliest safe stages, by the order of preference below. So shifting jobs never makes a pipeline without priorities slower.
7. The report names every failure that would now block unrelated work, and no others.
8. The report's new times and stages are those of the pipelines that are written.
9. No accepted file has two environment names that differ only in the case of A to Z, or in spaces at their ends.
10. The report lists each remaining job that has no `files_from`, has an approval in its own `needs`, receives no files, and depends, directly or not, on a remaining job that produces some. It lists no other job there.
11. Every step in an earlier stage than a priority job is a job at least as important, or something that such a job depends on.
12. Priorities change nothing for a pipeline that has none: not its stages, its report or how quickly it converts.
13. The "Retired" line names exactly the jobs that were left out.
14. Retiring changes nothing for a file that has no retired jobs: not its output, its report or how quickly it converts.
15. The report lists exactly the environments whose jobs changed order, and `now` is the order in the written stages.
16. A pipeline gets the same stages alone as in a file with others.
17. Converting faster doesn't make the pipelines in test/speed.py, or ordinary ones on the whole, any longer.
18. A run that exits with 0 hasn't overwritten its own report.

## Other rules
- Both files are JSON of our own design, as README.md gives them.
- A job receives the files of its direct needs, unless it has `files_from`. Files don't pass through an approval.
- A file is known by its producer and its name, so a job that received one name from two producers still receives both.
- A dependency by way of retired jobs still counts for ranks, "still behind" and what a failure newly blocks. It brings no files, and doesn't put an approval in a job's own `needs`.
- The steps that remain keep the order that they'd have if no job were retired, both within a stage and in taking turns. So a retired job's needs are still moved ahead of its place in the input.
- `files_from` may name a retired job that produces nothing. A retired job's environments still have to be spelled as the others are.
- An approval may hold up work that it didn't guard, and the report lists each case. A job may be shifted behind an approval that it could have run before, unless priorities forbid it.
- Names are printed as they are, even with commas.
- Pipelines have a few thousand jobs at most, and none is refused for its size. A pipeline of 100 jobs can take a few tenths of a second, and a file's pipelines are shared among the cores. Beyond that size, time and memory grow with the square of the size. Time can grow with its cube if a thousand jobs each need a thousand others, even by way of one retired job.
- Of the plans that the search finds, the order of preference is the least sum of starts for the jobs of each priority number, lowest number first, then the shortest total time, and then the least waiting summed over all jobs. Up to 16 steps without priorities get their best total. For others the search's effort is limited, so a quicker plan may exist. The chosen one may have more stages than the fewest possible. The same input always gives the same stages.
- The stages without priorities are one of the plans that are tried, with less important steps moved out of the way. So the jobs with the lowest number never start later, in sum, than without priorities. One of them may, and so may those with higher numbers.
- A job counts as shifted if it isn't in its earliest safe stage, where steps take turns by rank, and then in the input's order, with each one's needs moved ahead of it. Each takes the first stage that follows its needs, has its environments free, and isn't before any job whose priority number is below its rank.
- All times assume enough runners, and that carrying a file takes no time.
- The old times include waiting for exclusive environments. They ignore priorities. A free environment goes to the job that has been ready longest, and ties go by the input's order, with each one's needs moved ahead of it. Stages may find a better order, and then the report says "Saved" in place of "Added".
- The environments in a different order come just after "Schedule", and the section is left out if it's empty. They go by their first use in the schedule, and then by that job's `exclusive`. `was` is the order in which the jobs got the environment, even if jobs of 0 minutes start at the same minute.
- A failure used to stop only what depended on it. Now it stops all later stages, while the rest of its own stage finishes.
- An environment that several pipelines use is only reported. Each job keeps its environments in the output, so that the new service can lock them.
- The line for a job that follows an approval and receives no files names all the producers that it depends on. Lines and names go in the schedule's order. The section comes just after the place of "Files carried", and is left out if it's empty.
- Input is refused for an unknown field, an unknown or cyclic dependency, a name that two pipelines or two jobs of a pipeline share, or a name that's blank or has control characters. Only the first mistake is reported.
- An environment that's spelled two ways is reported only if the file has no other mistake. The message gives the first name, in the file's order, that clashes with an earlier one, and then the first use of that earlier one. As with any invalid input, the output's path isn't looked at.
- Only U+0020 counts as a space at the ends of an environment's name, so `prod` with a no-break space after it is another environment.
- A `priority` of `null` is refused, as `null` minutes are.
- Minutes are whole numbers from 0 to 4,294,967,295. A name that's repeated in one of a job's lists counts once.
- An existing output file is replaced all at once, unless it's the input, which is refused.
- If standard output goes to the file that would be replaced, the message is `restage: the output would overwrite the report`. Every other refusal comes first. Nothing is replaced if the output is a device or a pipe, or is /dev/stdout, /dev/stderr, /dev/fd/N or a direct link to one, so those get the stages and then the report.
- If the report's reader closes its pipe, as `head` does, the command ends quietly with 141. The output file is saved by then.
