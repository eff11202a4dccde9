# Reviews

## 2027-01-08, at 3fde180
I found no wrong answer, lost data or panic. Two kinds of input take minutes where seconds would do.

### What I tried
- 25,660 random pipelines of 0 to 200 steps, mixing approvals, environments, files, priorities, retired jobs, ties and durations of 0 and 4,294,967,295. The stages kept every rule, and each pipeline's report matched a model of my own, line by line.
- 300 pipelines that were built from known stages, and 1,000 with and without their priorities.
- Odd JSON and names: nulls, repeated fields, escapes, emoji, a byte-order mark, bad UTF-8, and files that were doubled or cut short.
- An output that's the input, a link, a folder, a device or standard output.
- About 20 shapes of 3,000 to 6,000 jobs, and files of 100 or 200 pipelines.

### Bugs
The inputs are given in Python. The times are those of `stet build`'s program, running alone.

**1. Jobs that each lock many environments take three minutes.** One pipeline has 3,000 jobs, and each locks the 50 stores of one of 20 regions:

    jobs = [{"name": f"a{i}", "minutes": i % 59 + 1,
             "exclusive": [f"store-{i % 20 * 50 + k:04}" for k in range(50)]} for i in range(3000)]
    jobs[0]["priority"] = 1
    file = {"pipelines": [{"name": "p0", "jobs": jobs}]}

It should take seconds. With `range(1)` for `range(50)`, exactly the same jobs compete, and it takes 3 s to find 4,635 minutes in 150 stages. With 50 it took **183 s** to find the same totals. Without the priority, a like file took 90 s, and one of 1,000 jobs took 12 s.

**2. A file of 200 modest pipelines takes two minutes.** Each has 100 jobs that take turns in one environment:

    jobs = [{"name": f"a{i}", "minutes": i % 60 + 1, "exclusive": ["prod"]} for i in range(100)]
    file = {"pipelines": [{"name": f"p{i}", "jobs": jobs} for i in range(200)]}

It should take seconds. One such pipeline of 3,000 jobs takes 3 s, and NOTES.md says that time grows with the square of the size, by which these 200 are less work. It took **126 s**.

### For the owner to decide
README.md or NOTES.md allows each of these. I saw each one, and each could hurt a user.

1. **Environments that look the same can share a stage.** Jobs on `prod`, and on `prod` followed by a no-break or zero-width space, ran side by side with no warning. So did jobs on the two Unicode spellings of `café`. Should those be refused, as `Prod` is?
2. **A deployment can receive no build, and not be listed.** `build` produces a file, and the approval `ok` needs `build`. A `deploy` that needs `ok` by way of a retired job isn't under "Jobs that follow an approval and receive no files". Nor is one that needs `ok` and gets only a log from `lint`. Neither received the build in the old pipeline.
3. **An approval stays when all that it guarded is retired.** Take `build` (10 minutes), then `deploy` (8), and an approval (480) that only a retired job needs. `deploy` now starts at minute 480, not 10. The report says that the approval blocks it, but not that it guards nothing.
4. **A job can be shifted behind an approval that it doesn't need.** With `build` (5), an approval (1) and `deploy` (20) in a chain, an unrelated `docs` (20) moves behind the approval, and never runs if that's refused. The report lists it.
5. **A priority can part a deployment from its smoke test.** Beside an unrelated approval of 480 minutes, `deploy` (priority 1) started at minute 15, and `smoke` at 495.
6. **A retired job that produces a file can't simply be named in `needs`,** though the ticket allows it. Even a log gets the input refused. This is the open question in NOTES.md.
7. **The search can miss by a quarter on just 16 jobs.** The jobs below got 205 minutes, though these five stages take 163. Each has its minutes, its environments (a letter each) and its needs. Of 300 pipelines built that way, 7 missed by over 15%, and the worst by 31%.

        s0_0 30 fa;  s0_2 29 c
        s1_0 10 e (s0_0);  s1_1 7 a;  s1_2 10 fd;  s1_3 6 bc (s0_0)
        s2_0 60 c (s1_0);  s2_1 49 ae;  s2_2 54 fb;  s2_6 45 (s0_2)
        s3_0 3 a (s2_6, s2_0);  s3_4 2 d
        s4_0 60 eb (s0_0, s3_0);  s4_1 36 a;  s4_3 58 f;  s4_5 59

        The input's order: s1_0 s4_3 s1_2 s4_0 s2_0 s2_1 s4_1 s0_0 s0_2 s3_0 s4_5 s3_4 s2_2 s1_3 s2_6 s1_1

8. **Some large pipelines take up to a minute.** The case in NOTES.md, a retired job between 1,500 jobs in one environment and 1,500 priority jobs, took 38 s, against 3 s with nothing retired. A shape that NOTES.md doesn't name is slow with few needs: 2,500 jobs in one environment, and then a chain of 2,500 that ends in a priority job, took 61 s, against 1 s with no environment.
9. **A name with a comma reads as two.** Retiring the job `a, b` prints `Retired: a, b`, even if a job `a` remains.
