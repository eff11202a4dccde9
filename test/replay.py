#!/usr/bin/env python3
"""Converts random pipelines with the built program, and replays what it wrote against the input.

This covers what the proofs don't: that valid input is accepted, the names of the JSON's fields,
printing the report, and finishing at a size far beyond that of a real pipeline.
"""
import itertools
import math
import random

from restage import convert, steps

FILES = ["app", "log", "docs", 'a "b"\\c', "größe"]
ENVIRONMENTS = ["staging", "live", "db", "cdn", "queue"]


def random_pipeline(seed, size, reach):
    """Each job needs some of the `reach` jobs before it, and they're listed in any order."""
    rng = random.Random(seed)

    def some_of(choices, usual_count):
        """A tenth of the lists may be long, and a tenth have a name twice."""
        count = rng.randint(0, 20) if rng.random() < 0.1 else usual_count
        chosen = rng.sample(choices, min(len(choices), count))
        return chosen + chosen[:1] if rng.random() < 0.1 else chosen

    jobs, approvals, upstream = [], [], {}
    for number in range(size):
        nearby = list(upstream)[max(number - reach, 0):]
        needs = some_of(nearby, rng.randint(0, 3))
        is_approval = rng.random() < 0.1
        name = f"gate{number}" if is_approval else f"job{number}"
        upstream[name] = set(needs).union(*(upstream[need] for need in needs))
        entry = {"name": name, "minutes": rng.randint(0, 45), "needs": needs}
        if is_approval:
            approvals.append(entry)
            continue
        entry["produces"] = some_of(FILES, rng.randint(0, 2))
        entry["exclusive"] = some_of(ENVIRONMENTS, rng.choice([0, 0, 0, 1, 2]))
        if rng.random() < 0.4:
            producers = sorted(other for other in upstream[name] if other.startswith("job"))
            entry["files_from"] = some_of(producers, rng.randint(0, 2))
        jobs.append(entry)
    rng.shuffle(jobs)
    rng.shuffle(approvals)
    return {"name": f"pipeline{seed}", "jobs": jobs, "approvals": approvals}, upstream


def with_priorities(case, share, numbers):
    """Gives about that share of the jobs a priority from 1 to `numbers`."""
    old, _ = case
    rng = random.Random(old["name"])
    for job in old["jobs"]:
        if rng.random() < share:
            job["priority"] = rng.randint(1, numbers)
    return case


def with_retired(case, share):
    """Retires about that share of the jobs, and stops the others from taking their files."""
    old, _ = case
    rng = random.Random("retire " + old["name"])
    for job in old["jobs"]:
        job["retired"] = "priority" not in job and rng.random() < share
    withdrawn = {job["name"] for job in old["jobs"] if job["retired"] and job["produces"]}
    usable = set(names(old["jobs"])) - withdrawn
    for job in remaining(old["jobs"]):
        producers = job.get("files_from", job["needs"])
        if withdrawn.intersection(producers):
            job["files_from"] = [name for name in producers if name in usable]
    return case


def remaining(entries):
    return [entry for entry in entries if not entry.get("retired")]


def without_priorities(old):
    jobs = [{key: job[key] for key in job if key != "priority"} for job in old["jobs"]]
    return {**old, "jobs": jobs}


def priorities_of(entries):
    return {name: entry["priority"] for name, entry in entries.items() if "priority" in entry}


def distinct(items):
    return list(dict.fromkeys(items))


def names(entries):
    return sorted(entry["name"] for entry in entries)


def files(entries):
    return [(entry["from"], entry["name"]) for entry in entries]


def check_stages(old, upstream, stages):
    for kind in ("jobs", "approvals"):
        written = [step for stage in stages for step in stage[kind]]
        assert names(written) == names(remaining(old[kind]))
    before = {entry["name"]: entry for entry in steps(old)}
    priorities, may_precede, so_far = priorities_of(before), {}, set()
    for name in sorted(priorities, key=priorities.get):
        so_far = may_precede[priorities[name]] = so_far | upstream[name] | {name}
    retired = {job["name"] for job in old["jobs"] if job.get("retired")}
    turns = {name: turn for turn, name in enumerate(in_turn_order(old))}
    finished, available = set(), set()
    for stage in stages:
        assert steps(stage)
        for kind in ("jobs", "approvals"):
            assert stage[kind] == sorted(stage[kind], key=lambda step: turns[step["name"]])
        for step in steps(stage):
            assert upstream[step["name"]] - retired <= finished
            assert step["minutes"] == before[step["name"]]["minutes"]
        handed_on, environments = set(files(stage["carry"])), []
        assert handed_on <= available
        for step in stage["jobs"]:
            job = before[step["name"]]
            assert list(step) == ["name", "minutes", "exclusive", "produces", "receives"]
            assert "priority" not in job or finished <= may_precede[job["priority"]]
            expected = [
                (producer, file)
                for producer in distinct(job.get("files_from", job["needs"]))
                for file in distinct(before[producer].get("produces", []))
            ]
            assert files(step["receives"]) == expected and set(expected) <= available
            assert step["produces"] == distinct(job["produces"])
            assert step["exclusive"] == distinct(job["exclusive"])
            handed_on.update((job["name"], file) for file in job["produces"])
            environments += distinct(job["exclusive"])
        assert len(set(environments)) == len(environments)
        finished.update(names(steps(stage)))
        available = handed_on


def in_turn_order(old):
    """The input's order, with each one's needs moved ahead of it."""
    by_name, ordered = {entry["name"]: entry for entry in steps(old)}, {}

    def visit(name):
        if name not in ordered:
            for need in by_name[name]["needs"]:
                visit(need)
            ordered[name] = by_name[name]

    for name in by_name:
        visit(name)
    return ordered


def earliest_stages(entries, upstream):
    priorities, ranks = priorities_of(entries), dict.fromkeys(entries, math.inf)
    for job in sorted(priorities, key=priorities.get, reverse=True):
        ranks.update(dict.fromkeys(upstream[job] | {job}, priorities[job]))
    stage_of, taken = {}, set()
    for name in sorted(entries, key=ranks.get):
        entry, rank = entries[name], ranks[name]
        ahead = [stage_of[job] for job, number in priorities.items() if number < rank]
        after_needs = [stage_of[other] + 1 for other in upstream[name] if other in entries]
        stage = max(after_needs + ahead, default=1)
        while any((stage, environment) in taken for environment in entry.get("exclusive", [])):
            stage += 1
        stage_of[name] = stage
        taken.update((stage, environment) for environment in entry.get("exclusive", []))
    return stage_of


def old_starts(entries):
    """Runs the old service on a clock, and returns the starts in the order that they happen."""
    starts, ends, free_at, now = {}, {}, {}, 0
    while len(starts) < len(entries):
        startable = [
            (max((ends[need] for need in entry["needs"]), default=0), turn, name)
            for turn, (name, entry) in enumerate(entries.items())
            if name not in starts
            and all(need in ends and ends[need] <= now for need in entry["needs"])
            and all(free_at.get(used, 0) <= now for used in entry.get("exclusive", []))
        ]
        if not startable:
            now = min(end for end in ends.values() if end > now)
            continue
        _, _, name = min(startable)
        starts[name], ends[name] = now, now + entries[name]["minutes"]
        free_at.update((used, ends[name]) for used in entries[name].get("exclusive", []))
    return starts


def stage_lengths(entries, stage_of):
    lengths = [0] * max(stage_of.values(), default=0)
    for name, stage in stage_of.items():
        lengths[stage - 1] = max(lengths[stage - 1], entries[name]["minutes"])
    return lengths


def stage_numbers(stages):
    return {step["name"]: at for at, stage in enumerate(stages, 1) for step in steps(stage)}


def merits(entries, stage_of):
    """The sum of the starts for each priority number, then the total, and then the waiting."""
    begins = [0, *itertools.accumulate(stage_lengths(entries, stage_of))]
    sums = {}
    for name, number in priorities_of(entries).items():
        sums[number] = sums.get(number, 0) + begins[stage_of[name] - 1]
    waiting = sum(begins[stage - 1] for stage in stage_of.values())
    return [sums[number] for number in sorted(sums)] + [begins[-1], waiting]


def counted(number, noun):
    return f"{number:,} {noun}" + ("" if number == 1 else "s")


def expected_report(old, upstream, stages, plain_stages):
    """Returns each section's title and lines, as the input and the written stages imply them."""
    old_entries, approvals = in_turn_order(old), set(names(old["approvals"]))
    entries = {entry["name"]: entry for entry in remaining(old_entries.values())}
    stage_of, plain_stage_of = stage_numbers(stages), stage_numbers(plain_stages)
    in_order = sorted(entries, key=stage_of.get)
    earliest, starts = earliest_stages(entries, upstream), old_starts(old_entries)
    lengths = stage_lengths(entries, stage_of)
    plain_lengths = stage_lengths(entries, plain_stage_of)

    before = max((starts[name] + old_entries[name]["minutes"] for name in old_entries), default=0)
    after, unshifted = sum(lengths), sum(stage_lengths(entries, earliest))
    assert stage_of == earliest or merits(entries, stage_of) < merits(entries, earliest)
    assert merits(entries, stage_of)[0] <= merits(entries, plain_stage_of)[0]
    summary = [
        f"Before: {counted(before, 'minute')}",
        f"After: {counted(after, 'minute')} in {counted(len(stages), 'stage')}",
        f"{'Added' if after >= before else 'Saved'}: {counted(abs(after - before), 'minute')}",
    ]
    if after < unshifted:
        saved = counted(unshifted - after, "minute")
        summary.append(f"Without shifting jobs, it would take {saved} more.")
    if sum(plain_lengths) < after:
        longer_by = counted(after - sum(plain_lengths), "minute")
        summary.append(f"Without priorities, it would take {longer_by} less.")
    if retired := [job["name"] for job in old["jobs"] if job.get("retired")]:
        summary.append(f"Retired: {', '.join(retired)}")

    priorities, priority_jobs = priorities_of(entries), []
    for name in sorted((name for name in in_order if name in priorities), key=priorities.get):
        stage = stage_of[name]
        priority_jobs.append(
            f"{name} (priority {priorities[name]}) starts at minute {sum(lengths[:stage - 1])}, "
            f"or {sum(plain_lengths[:plain_stage_of[name] - 1])} without priorities"
        )
        earlier = [other for other in in_order if stage_of[other] < stage]
        if behind := [other for other in earlier if other not in upstream[name]]:
            priority_jobs.append(f"still behind: {', '.join(behind)}")

    schedule = ["Stage Job Minutes Old start New start Added wait"] if entries else []
    failures, waits = [], []
    for name in in_order:
        stage, start = stage_of[name], sum(lengths[:stage_of[name] - 1])
        label = f"{name} (approval)" if name in approvals else name
        times = f"{entries[name]['minutes']} {starts[name]} {start} {start - starts[name]}"
        shift = "" if stage == earliest[name] else f" shifted from stage {earliest[name]}"
        schedule.append(f"{stage} {label} {times}{shift}")
        later = [other for other in in_order if stage_of[other] > stage]
        if blocked := [other for other in later if name not in upstream[other]]:
            (waits if name in approvals else failures).append(f"{name} blocks {', '.join(blocked)}")

    written = [step for stage in stages for step in stage["jobs"]]
    reordered = []
    for used in distinct(used for step in written for used in step["exclusive"]):
        was = [name for name in starts if used in entries.get(name, {}).get("exclusive", [])]
        now = [step["name"] for step in written if used in step["exclusive"]]
        if was != now:
            reordered += [used, f"was: {', '.join(was)}", f"now: {', '.join(now)}"]

    carriers = {}
    for at, stage in enumerate(stages, 1):
        for file in files(stage["carry"]):
            carriers.setdefault(file, []).append(at)
    carried = [
        f"{file} from {producer}, through "
        + (f"stage {span[0]}" if len(span) == 1 else f"stages {span[0]} to {span[-1]}")
        for (producer, file), span in carriers.items()
    ]

    received = {step["name"]: step["receives"] for step in written}
    without_files = []
    for name in in_order:
        entry = entries[name]
        if name in approvals or "files_from" in entry or received[name]:
            continue
        earlier = [other for other in in_order if other in upstream[name]]
        producers = [other for other in earlier if entries[other].get("produces")]
        if producers and approvals.intersection(entry["needs"]):
            without_files.append(f"{name} could list in files_from: {', '.join(producers)}")

    return [
        (f"Pipeline {old['name']}", summary),
        ("Priority jobs", priority_jobs),
        ("Schedule", schedule),
        ("Environments whose jobs now run in a different order", reordered),
        ("Files carried", carried),
        ("Jobs that follow an approval and receive no files", without_files),
        ("Failures that would now block unrelated work", failures),
        ("Approvals that would now block unrelated work, until they're given", waits),
    ]


def expected_locks(pipelines):
    users = {}
    for old in pipelines:
        entries = remaining(in_turn_order(old).values())
        for environment in distinct(used for job in entries for used in job.get("exclusive", [])):
            users.setdefault(environment, []).append(old["name"])
    lines = [f"{used} is used by {', '.join(by)}" for used, by in users.items() if len(by) > 1]
    return "Environments that still need a lock between pipelines", lines


def check_report(sections, printed):
    """Compares every line, but not the spaces that line up its columns."""
    expected = [line for title, lines in sections if lines for line in [title, *lines, ""]]
    for line, expected_line in zip(printed.split("\n"), expected, strict=True):
        assert " ".join(line.split()) == expected_line, (line, expected_line)


def convert_and_check(cases):
    pipelines = [old for old, _ in cases]
    written, printed = convert(pipelines)
    assert convert(pipelines) == (written, printed), "a second run gave another answer"
    stripped = [without_priorities(old) for old in pipelines]
    written_plain = written if stripped == pipelines else convert(stripped)[0]
    sections = []
    for (old, upstream), new, plain in zip(cases, written, written_plain, strict=True):
        assert new["name"] == old["name"]
        assert new == plain or old != without_priorities(old)
        check_stages(old, upstream, new["stages"])
        sections += expected_report(old, upstream, new["stages"], plain["stages"])
    check_report(sections + [expected_locks(pipelines)], printed)


convert_and_check([random_pipeline(seed, size=seed % 40, reach=seed % 23) for seed in range(300)])
convert_and_check([random_pipeline(reach, size=1000, reach=reach) for reach in (0, 4, 1000)])
convert_and_check([
    with_priorities(
        random_pipeline(seed, size=seed % 31, reach=seed % 23),
        share=[0, 0.1, 0.4, 1][seed % 4],
        numbers=[1, 3, 99][seed % 3],
    )
    for seed in range(300)
])
convert_and_check([with_priorities(random_pipeline(1, size=3000, reach=3000), 0.3, numbers=99)])
convert_and_check([
    with_retired(
        with_priorities(
            random_pipeline(seed, size=seed % 37, reach=seed % 23),
            share=[0, 0, 0.2][seed % 3],
            numbers=3,
        ),
        share=[0, 0.1, 0.4, 0.7, 1][seed % 5],
    )
    for seed in range(300)
])
convert_and_check([with_retired(random_pipeline(2, size=500, reach=50), share=0.5)])
