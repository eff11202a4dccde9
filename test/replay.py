#!/usr/bin/env python3
"""Converts random pipelines with the built program, and replays what it wrote against the input.

This covers what the proofs don't: that valid input is accepted, the names of the JSON's fields,
printing the report, and finishing at a size far beyond that of a real pipeline.
"""
import random

from model import (
    Conversion, distinct, expected_locks, files, in_turn_order, merits, names, priorities_of,
    remaining,
)
from restage import convert, steps

FILES = ["app", "log", "docs", 'a "b"\\c', "größe"]
ENVIRONMENTS = ["staging", "live", "db", "cdn", "queue"]


def random_pipeline(seed, size, reach):
    """Each job needs some of the `reach` jobs before it, and they're listed in any order."""
    rng = random.Random(seed)

    def some_of(choices, usual_count):
        """A tenth of the lists may be long, and a tenth have a name twice."""
        count = rng.randint(0, 20) if rng.random() < 0.1 else usual_count
        chosen = rng.sample(choices, min(len(choices), count))
        return chosen + chosen[:1] if rng.random() < 0.1 else chosen

    jobs, approvals, upstream = [], [], {}
    for number in range(size):
        nearby = list(upstream)[max(number - reach, 0):]
        needs = some_of(nearby, rng.randint(0, 3))
        is_approval = rng.random() < 0.1
        name = f"gate{number}" if is_approval else f"job{number}"
        upstream[name] = set(needs).union(*(upstream[need] for need in needs))
        entry = {"name": name, "minutes": rng.randint(0, 45), "needs": needs}
        if is_approval:
            approvals.append(entry)
            continue
        entry["produces"] = some_of(FILES, rng.randint(0, 2))
        entry["exclusive"] = some_of(ENVIRONMENTS, rng.choice([0, 0, 0, 1, 2]))
        if rng.random() < 0.4:
            producers = sorted(other for other in upstream[name] if other.startswith("job"))
            entry["files_from"] = some_of(producers, rng.randint(0, 2))
        jobs.append(entry)
    rng.shuffle(jobs)
    rng.shuffle(approvals)
    return {"name": f"pipeline{seed}", "jobs": jobs, "approvals": approvals}, upstream


def with_priorities(case, share, numbers):
    """Gives about that share of the jobs a priority from 1 to `numbers`."""
    old, _ = case
    rng = random.Random(old["name"])
    for job in old["jobs"]:
        if rng.random() < share:
            job["priority"] = rng.randint(1, numbers)
    return case


def with_retired(case, share):
    """Retires about that share of the jobs, and stops the others from taking their files."""
    old, _ = case
    rng = random.Random("retire " + old["name"])
    for job in old["jobs"]:
        job["retired"] = "priority" not in job and rng.random() < share
    withdrawn = {job["name"] for job in old["jobs"] if job["retired"] and job["produces"]}
    usable = set(names(old["jobs"])) - withdrawn
    for job in remaining(old["jobs"]):
        producers = job.get("files_from", job["needs"])
        if withdrawn.intersection(producers):
            job["files_from"] = [name for name in producers if name in usable]
    return case


def without_priorities(old):
    jobs = [{key: job[key] for key in job if key != "priority"} for job in old["jobs"]]
    return {**old, "jobs": jobs}


def check_stages(old, upstream, stages):
    for kind in ("jobs", "approvals"):
        written = [step for stage in stages for step in stage[kind]]
        assert names(written) == names(remaining(old[kind]))
    before = {entry["name"]: entry for entry in steps(old)}
    priorities, may_precede, so_far = priorities_of(before), {}, set()
    for name in sorted(priorities, key=priorities.get):
        so_far = may_precede[priorities[name]] = so_far | upstream[name] | {name}
    retired = {job["name"] for job in old["jobs"] if job.get("retired")}
    turns = {name: turn for turn, name in enumerate(in_turn_order(old))}
    finished, available = set(), set()
    for stage in stages:
        assert steps(stage)
        for kind in ("jobs", "approvals"):
            assert stage[kind] == sorted(stage[kind], key=lambda step: turns[step["name"]])
        for step in steps(stage):
            assert upstream[step["name"]] - retired <= finished
            assert step["minutes"] == before[step["name"]]["minutes"]
        handed_on, environments = set(files(stage["carry"])), []
        assert handed_on <= available
        for step in stage["jobs"]:
            job = before[step["name"]]
            assert list(step) == ["name", "minutes", "exclusive", "produces", "receives"]
            assert "priority" not in job or finished <= may_precede[job["priority"]]
            expected = [
                (producer, file)
                for producer in distinct(job.get("files_from", job["needs"]))
                for file in distinct(before[producer].get("produces", []))
            ]
            assert files(step["receives"]) == expected and set(expected) <= available
            assert step["produces"] == distinct(job["produces"])
            assert step["exclusive"] == distinct(job["exclusive"])
            handed_on.update((job["name"], file) for file in job["produces"])
            environments += distinct(job["exclusive"])
        assert len(set(environments)) == len(environments)
        finished.update(names(steps(stage)))
        available = handed_on


def check_choice(conversion):
    """Steps are only shifted for a better plan, and priorities never delay the most important."""
    chosen, earliest, plain = (
        merits(conversion.entries, stage_of)
        for stage_of in (conversion.stage_of, conversion.earliest, conversion.plain_stage_of)
    )
    assert conversion.stage_of == conversion.earliest or chosen < earliest
    assert chosen[0] <= plain[0]


def check_report(sections, printed):
    """Compares every line, but not the spaces that line up its columns."""
    expected = [line for title, lines in sections if lines for line in [title, *lines, ""]]
    for line, expected_line in zip(printed.split("\n"), expected, strict=True):
        assert " ".join(line.split()) == expected_line, (line, expected_line)


def convert_and_check(cases):
    pipelines = [old for old, _ in cases]
    written, printed = convert(pipelines)
    assert convert(pipelines) == (written, printed), "a second run gave another answer"
    stripped = [without_priorities(old) for old in pipelines]
    written_plain = written if stripped == pipelines else convert(stripped)[0]
    sections = []
    for (old, upstream), new, plain in zip(cases, written, written_plain, strict=True):
        assert new["name"] == old["name"]
        assert new == plain or old != without_priorities(old)
        check_stages(old, upstream, new["stages"])
        conversion = Conversion(old, upstream, new["stages"], plain["stages"])
        check_choice(conversion)
        sections += conversion.sections()
    check_report(sections + [expected_locks(pipelines)], printed)


convert_and_check([random_pipeline(seed, size=seed % 40, reach=seed % 23) for seed in range(300)])
convert_and_check([random_pipeline(reach, size=1000, reach=reach) for reach in (0, 4, 1000)])
convert_and_check([
    with_priorities(
        random_pipeline(seed, size=seed % 31, reach=seed % 23),
        share=[0, 0.1, 0.4, 1][seed % 4],
        numbers=[1, 3, 99][seed % 3],
    )
    for seed in range(300)
])
convert_and_check([with_priorities(random_pipeline(1, size=3000, reach=3000), 0.3, numbers=99)])
convert_and_check([
    with_retired(
        with_priorities(
            random_pipeline(seed, size=seed % 37, reach=seed % 23),
            share=[0, 0, 0.2][seed % 3],
            numbers=3,
        ),
        share=[0, 0.1, 0.4, 0.7, 1][seed % 5],
    )
    for seed in range(300)
])
convert_and_check([with_retired(random_pipeline(2, size=500, reach=50), share=0.5)])
