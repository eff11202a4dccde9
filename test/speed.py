#!/usr/bin/env python3
"""Checks that large inputs convert in seconds, and that their plans don't pay for it."""
import random

import restage

# This is processor time, since other scripts run beside this one.
LIMIT_SECONDS = 10


def convert(what, pipelines):
    """Takes each pipeline's jobs, and returns each one's stages."""
    entries = [{"name": f"p{at}", "jobs": jobs} for at, jobs in enumerate(pipelines)]
    written, _ = restage.convert(entries, what, cpu_seconds=LIMIT_SECONDS)
    return [pipeline["stages"] for pipeline in written]


def total(stages):
    return sum(max(job["minutes"] for job in stage["jobs"]) for stage in stages)


def job(number, minutes, exclusive):
    return {"name": f"a{number}", "minutes": minutes, "exclusive": exclusive}


def stores(numbers):
    return [f"store-{number:04}" for number in numbers]


def check_queues():
    rng = random.Random(0)
    for what, minutes in ("rising", lambda i: i % 60 + 1), ("random", lambda _: rng.randint(1, 60)):
        pipelines = [[job(i, minutes(i), ["prod"]) for i in range(100)] for _ in range(200)]
        written = convert(f"200 pipelines in prod, with {what} durations", pipelines)
        for jobs, stages in zip(pipelines, written, strict=True):
            lengths = [total([stage]) for stage in stages]
            assert lengths == sorted(entry["minutes"] for entry in jobs), "shortest first is best"


def modest_pipeline(rng, environments, needs_share, priority_share):
    """Has about 100 jobs, each in one of the environments."""
    jobs, longest = [], rng.choice([10, 60, 1000])
    for i in range(rng.randint(80, 120)):
        jobs.append(job(i, rng.randint(0, longest), [f"env{rng.randrange(environments)}"]))
        if i > 0 and rng.random() < needs_share:
            jobs[i]["needs"] = [f"a{rng.randrange(i)}"]
        if rng.random() < priority_share:
            jobs[i]["priority"] = rng.randint(1, 3)
    return jobs


def check_modest(seed, count, minutes, **shape):
    """The best totals aren't known, so `minutes` is their sum from a slower search."""
    rng = random.Random(seed)
    pipelines = [modest_pipeline(rng, **shape) for _ in range(count)]
    written = convert(f"{count} pipelines with {shape}", pipelines)
    assert sum(map(total, written)) <= minutes, sum(map(total, written))
    for at in 0, count // 2, count - 1:
        assert convert("one pipeline", [pipelines[at]]) == [written[at]], "it differs when alone"


def check_regions():
    jobs = [job(i, i % 59 + 1, stores(i % 20 * 50 + k for k in range(50))) for i in range(3000)]
    [plain] = convert("50 stores each", [jobs])
    jobs[0]["priority"] = 1
    [prioritized] = convert("50 stores each, and a priority", [jobs])
    assert total(plain) == total(prioritized) == 4635


def check_many_locks(seed, size, groups, group_size, locks):
    """Each job locks some or all of one group's stores, so its rivals may share any few of them."""
    rng, jobs = random.Random(seed), []
    for i in range(size):
        first = rng.randrange(groups) * group_size
        chosen = rng.sample(range(first, first + group_size), locks)
        jobs.append(job(i, rng.randint(1, 60), stores(chosen)))
        jobs[i]["needs"] = [f"a{rng.randrange(i)}"] if i > 0 and rng.random() < 0.2 else []
    rng.choice(jobs)["priority"] = 1
    [stages] = convert(f"{size} jobs that each lock {locks} of {group_size} stores", [jobs])
    for stage in stages:
        locked = [store for step in stage["jobs"] for store in step["exclusive"]]
        assert len(set(locked)) == len(locked)


check_queues()
check_modest(1, 200, minutes=3_591_614, environments=1, needs_share=0, priority_share=0.5)
check_modest(2, 60, minutes=801_419, environments=1, needs_share=0.05, priority_share=0)
check_modest(3, 40, minutes=364_682, environments=2, needs_share=0, priority_share=0)
check_modest(4, 30, minutes=160_339, environments=5, needs_share=0.2, priority_share=0)
check_regions()
check_many_locks(1, size=2000, groups=20, group_size=50, locks=40)
check_many_locks(2, size=2000, groups=1, group_size=1000, locks=50)
check_many_locks(3, size=2000, groups=1, group_size=100_000, locks=50)
check_many_locks(4, size=400, groups=4, group_size=500, locks=500)
