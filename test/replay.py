#!/usr/bin/env python3
"""Converts random pipelines with the built program, and replays what it wrote against the input.

This covers what the proofs don't: that valid input is accepted, the names of the JSON's fields,
printing the report, and finishing at a size far beyond that of a real pipeline.
"""
import json
import os
import random
import re
import subprocess

FILES = ["app", "log", "docs", 'a "b"\\c', "größe"]
ENVIRONMENTS = ["staging", "live", "db", "cdn", "queue"]


def random_pipeline(seed, size, reach):
    """Each job needs some of the `reach` jobs before it, and they're listed in any order."""
    rng = random.Random(seed)

    def some_of(choices, usual_count):
        """A tenth of the lists may be long, and a tenth have a name twice."""
        count = rng.randint(0, 20) if rng.random() < 0.1 else usual_count
        chosen = rng.sample(choices, min(len(choices), count))
        return chosen + chosen[:1] if rng.random() < 0.1 else chosen

    jobs, approvals, upstream = [], [], {}
    for number in range(size):
        nearby = list(upstream)[max(number - reach, 0):]
        needs = some_of(nearby, rng.randint(0, 3))
        is_approval = rng.random() < 0.1
        name = f"gate{number}" if is_approval else f"job{number}"
        upstream[name] = set(needs).union(*(upstream[need] for need in needs))
        entry = {"name": name, "minutes": rng.randint(0, 45), "needs": needs}
        if is_approval:
            approvals.append(entry)
            continue
        entry["produces"] = some_of(FILES, rng.randint(0, 2))
        entry["exclusive"] = some_of(ENVIRONMENTS, rng.choice([0, 0, 0, 1, 2]))
        if rng.random() < 0.4:
            producers = sorted(other for other in upstream[name] if other.startswith("job"))
            entry["files_from"] = some_of(producers, rng.randint(0, 2))
        jobs.append(entry)
    rng.shuffle(jobs)
    rng.shuffle(approvals)
    return {"name": f"pipeline{seed}", "jobs": jobs, "approvals": approvals}, upstream


def distinct(items):
    return list(dict.fromkeys(items))


def names(entries):
    return sorted(entry["name"] for entry in entries)


def files(entries):
    return [(entry["from"], entry["name"]) for entry in entries]


def steps(stage):
    return stage["jobs"] + stage["approvals"]


def check_stages(old, upstream, stages):
    for kind in ("jobs", "approvals"):
        assert names(step for stage in stages for step in stage[kind]) == names(old[kind])
    before = {entry["name"]: entry for entry in steps(old)}
    finished, available = set(), set()
    for stage in stages:
        assert steps(stage)
        for step in steps(stage):
            assert upstream[step["name"]] <= finished
            assert step["minutes"] == before[step["name"]]["minutes"]
        handed_on, environments = set(files(stage["carry"])), []
        assert handed_on <= available
        for step in stage["jobs"]:
            job = before[step["name"]]
            expected = [
                (producer, file)
                for producer in distinct(job.get("files_from", job["needs"]))
                for file in distinct(before[producer].get("produces", []))
            ]
            assert files(step["receives"]) == expected and set(expected) <= available
            assert step["produces"] == distinct(job["produces"])
            assert step["exclusive"] == distinct(job["exclusive"])
            handed_on.update((job["name"], file) for file in job["produces"])
            environments += distinct(job["exclusive"])
        assert len(set(environments)) == len(environments)
        finished.update(names(steps(stage)))
        available = handed_on


def check_report(upstream, stages, report):
    total = sum(max(step["minutes"] for step in steps(stage)) for stage in stages)
    assert f"After:  {total:,} minute" in report
    expected, earlier = {}, set()
    for stage in stages:
        for name in names(steps(stage)):
            for blocker in earlier - upstream[name]:
                expected.setdefault(blocker, set()).add(name)
        earlier.update(names(steps(stage)))
    lines = re.findall(r"^  (\S+) blocks (.*)$", report, re.MULTILINE)
    assert {blocker: set(blocked.split(", ")) for blocker, blocked in lines} == expected


def convert_and_check(cases):
    with open("old.json", "w") as file:
        json.dump({"pipelines": [old for old, _ in cases]}, file)
    printed = subprocess.check_output([os.environ["PROGRAM"], "old.json", "new.json"], text=True)
    with open("new.json") as file:
        written = json.load(file)["pipelines"]
    reports = printed.split("Pipeline ")[1:]
    for (old, upstream), new, report in zip(cases, written, reports, strict=True):
        assert new["name"] == old["name"]
        check_stages(old, upstream, new["stages"])
        check_report(upstream, new["stages"], report)


convert_and_check([random_pipeline(seed, size=seed % 40, reach=seed % 23) for seed in range(300)])
convert_and_check([random_pipeline(reach, size=1000, reach=reach) for reach in (0, 4, 1000)])
