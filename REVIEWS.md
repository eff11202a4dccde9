# Reviews

## 2027-01-08, at 3fde180
I found no wrong answer, lost data or panic. Two kinds of input take minutes where seconds would do.

### What I tried
- 25,660 random pipelines of 0 to 200 steps, mixing approvals, environments, files, priorities, retired jobs, ties and durations of 0 and 4,294,967,295. The stages kept every rule, and each pipeline's report matched a model of my own, line by line.
- 300 pipelines that were built from known stages, and 1,000 with and without their priorities.
- Odd JSON and names: nulls, repeated fields, escapes, emoji, a byte-order mark, bad UTF-8, and files that were doubled or cut short.
- An output that's the input, a link, a folder, a device or standard output.
- About 20 shapes of 3,000 to 6,000 jobs, and files of 100 or 200 pipelines.

### Bugs
The inputs are given in Python. The times are those of `stet build`'s program, running alone.

**1. Jobs that each lock many environments take three minutes.** One pipeline has 3,000 jobs, and each locks the 50 stores of one of 20 regions:

    jobs = [{"name": f"a{i}", "minutes": i % 59 + 1,
             "exclusive": [f"store-{i % 20 * 50 + k:04}" for k in range(50)]} for i in range(3000)]
    jobs[0]["priority"] = 1
    file = {"pipelines": [{"name": "p0", "jobs": jobs}]}

It should take seconds. With `range(1)` for `range(50)`, exactly the same jobs compete, and it takes 3 s to find 4,635 minutes in 150 stages. With 50 it took **183 s** to find the same totals. Without the priority, a like file took 90 s, and one of 1,000 jobs took 12 s.

**2. A file of 200 modest pipelines takes two minutes.** Each has 100 jobs that take turns in one environment:

    jobs = [{"name": f"a{i}", "minutes": i % 60 + 1, "exclusive": ["prod"]} for i in range(100)]
    file = {"pipelines": [{"name": f"p{i}", "jobs": jobs} for i in range(200)]}

It should take seconds. One such pipeline of 3,000 jobs takes 3 s, and NOTES.md says that time grows with the square of the size, by which these 200 are less work. It took **126 s**.

### For the owner to decide
README.md or NOTES.md allows each of these. I saw each one, and each could hurt a user.

1. **Environments that look the same can share a stage.** Jobs on `prod`, and on `prod` followed by a no-break or zero-width space, ran side by side with no warning. So did jobs on the two Unicode spellings of `café`. Should those be refused, as `Prod` is?
2. **A deployment can receive no build, and not be listed.** `build` produces a file, and the approval `ok` needs `build`. A `deploy` that needs `ok` by way of a retired job isn't under "Jobs that follow an approval and receive no files". Nor is one that needs `ok` and gets only a log from `lint`. Neither received the build in the old pipeline.
3. **An approval stays when all that it guarded is retired.** Take `build` (10 minutes), then `deploy` (8), and an approval (480) that only a retired job needs. `deploy` now starts at minute 480, not 10. The report says that the approval blocks it, but not that it guards nothing.
4. **A job can be shifted behind an approval that it doesn't need.** With `build` (5), an approval (1) and `deploy` (20) in a chain, an unrelated `docs` (20) moves behind the approval, and never runs if that's refused. The report lists it.
5. **A priority can part a deployment from its smoke test.** Beside an unrelated approval of 480 minutes, `deploy` (priority 1) started at minute 15, and `smoke` at 495.
6. **A retired job that produces a file can't simply be named in `needs`,** though the ticket allows it. Even a log gets the input refused. This is the open question in NOTES.md.
7. **The search can miss by a quarter on just 16 jobs.** The jobs below got 205 minutes, though these five stages take 163. Each has its minutes, its environments (a letter each) and its needs. Of 300 pipelines built that way, 7 missed by over 15%, and the worst by 31%.

        s0_0 30 fa;  s0_2 29 c
        s1_0 10 e (s0_0);  s1_1 7 a;  s1_2 10 fd;  s1_3 6 bc (s0_0)
        s2_0 60 c (s1_0);  s2_1 49 ae;  s2_2 54 fb;  s2_6 45 (s0_2)
        s3_0 3 a (s2_6, s2_0);  s3_4 2 d
        s4_0 60 eb (s0_0, s3_0);  s4_1 36 a;  s4_3 58 f;  s4_5 59

        The input's order: s1_0 s4_3 s1_2 s4_0 s2_0 s2_1 s4_1 s0_0 s0_2 s3_0 s4_5 s3_4 s2_2 s1_3 s2_6 s1_1

8. **Some large pipelines take up to a minute.** The case in NOTES.md, a retired job between 1,500 jobs in one environment and 1,500 priority jobs, took 38 s, against 3 s with nothing retired. A shape that NOTES.md doesn't name is slow with few needs: 2,500 jobs in one environment, and then a chain of 2,500 that ends in a priority job, took 61 s, against 1 s with no environment.
9. **A name with a comma reads as two.** Retiring the job `a, b` prints `Retired: a, b`, even if a job `a` remains.

## 2027-01-08, a second review, at 6423e62
I looked where the review above didn't, and found no new bug. The code is the same, so its two bugs stand. The first also shows on a smaller pipeline: 300 jobs that each lock the 250 stores of one of 4 regions took 41 s, against 5 s with one environment for each region.

### What I tried
- 12,000 small pipelines beside a good one, half of them with one or more mistakes. Just the invalid ones were refused. Each message about a pipeline named a real mistake or cycle, and the old output was left alone.
- Changing one thing and comparing. Retiring a job never made a pipeline longer (600 pipelines). Adding less important priorities never delayed the jobs of priority 1, in sum (1,000). Adding 600 or 2,600 unrelated jobs delayed a priority job by about 2% at most (700).
- 1,500 pipelines of up to about 2,000 steps, against a known plan or one made by hand: many services with approvals and locks, durations from a minute to a day, and many priority jobs. None was more than about 4% worse.
- Pipes, standard input, hard and looping links, eight runs on one output, a write that fails halfway, and signals while saving. The output was never left half written, and the next run removed an interrupted one's temporary file.
- About 75 more shapes and sizes, including 20,000 small pipelines, 99 priority numbers, a chain and a cycle of 5,000, and an output of 4.5 GB, which I didn't read back. None took a minute.

### For the owner to decide
SPEC.md, README.md or NOTES.md allows each of the first five. I saw each one, and each could hurt a user.

1. **Shifting can change the order of the jobs in one environment, even if that makes the pipeline no shorter.** The report marks them as shifted, but doesn't say that their order changed. Should it, or should the old order be kept?
   - `migrate` (20 minutes) and `deploy` (5) both lock `prod`, and have no needs. They used to run in that order. Now `deploy` is first, and the total is still 25.
   - Services a and b each have a chain of build (5 for a, 10 for b), deploy (2) and test (5). The deploys and tests lock `staging`. The old order, and that of the earliest safe stages, is `deploy-a`, `test-a`, `deploy-b`, `test-b`. The new one is `deploy-a`, `deploy-b`, `test-a`, `test-b`, so `test-a` runs against what `deploy-b` left.
2. **Different priority numbers make approvals wait in turn.** Three deployments (5 minutes) each need an approval of their own (480). With no priorities, or with 1 for all, they start at minute 480. With 1, 2 and 3 they start at 480, 960 and 1,440, so none gains. The report gives those times. A pipeline of 500 services with 99 numbers went from 555 minutes in the old service to 53,131.
3. **A job can receive two files of one name, with no warning.** `build` and `sign` both produce `app.tar`, and `deploy` needs both. It receives the unsigned file and the signed one, and nothing says which it should use.
4. **Case is only noticed from A to Z.** Jobs on `MÜNCHEN` and `München` share a stage with no warning, though `Prod` and `prod` are refused.
5. **Carrying files can take gigabytes.** 3,000 jobs take turns in one environment and produce 3 files each, and a last job needs them all. That input of 434 KB gave an output of 1.3 GB, and took about 5 GB of memory. With 1,000 jobs of 10 files, it was 490 MB and 1.8 GB.
6. **`"files_from": null` is taken as leaving the field out,** so the job receives the files of its needs, and can be listed as following an approval with no files. A null `priority` or `retired` is refused. Only a comment in src/document.stet gives this rule, and README.md says that "any `files_from`" keeps a job off that list.
