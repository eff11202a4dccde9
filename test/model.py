"""Works out what the report should say, from the input and the written stages, for replay.py."""
import itertools
import math

from restage import steps


def remaining(entries):
    return [entry for entry in entries if not entry.get("retired")]


def priorities_of(entries):
    return {name: entry["priority"] for name, entry in entries.items() if "priority" in entry}


def distinct(items):
    return list(dict.fromkeys(items))


def names(entries):
    return sorted(entry["name"] for entry in entries)


def files(entries):
    return [(entry["from"], entry["name"]) for entry in entries]


def in_turn_order(old):
    """The input's order, with each one's needs moved ahead of it."""
    by_name, ordered = {entry["name"]: entry for entry in steps(old)}, {}

    def visit(name):
        if name not in ordered:
            for need in by_name[name]["needs"]:
                visit(need)
            ordered[name] = by_name[name]

    for name in by_name:
        visit(name)
    return ordered


def earliest_stages(entries, upstream):
    priorities, ranks = priorities_of(entries), dict.fromkeys(entries, math.inf)
    for job in sorted(priorities, key=priorities.get, reverse=True):
        ranks.update(dict.fromkeys(upstream[job] | {job}, priorities[job]))
    stage_of, taken = {}, set()
    for name in sorted(entries, key=ranks.get):
        entry, rank = entries[name], ranks[name]
        ahead = [stage_of[job] for job, number in priorities.items() if number < rank]
        after_needs = [stage_of[other] + 1 for other in upstream[name] if other in entries]
        stage = max(after_needs + ahead, default=1)
        while any((stage, environment) in taken for environment in entry.get("exclusive", [])):
            stage += 1
        stage_of[name] = stage
        taken.update((stage, environment) for environment in entry.get("exclusive", []))
    return stage_of


def old_starts(entries):
    """Runs the old service on a clock, and returns the starts in the order that they happen."""
    starts, ends, free_at, now = {}, {}, {}, 0
    while len(starts) < len(entries):
        startable = [
            (max((ends[need] for need in entry["needs"]), default=0), turn, name)
            for turn, (name, entry) in enumerate(entries.items())
            if name not in starts
            and all(need in ends and ends[need] <= now for need in entry["needs"])
            and all(free_at.get(used, 0) <= now for used in entry.get("exclusive", []))
        ]
        if not startable:
            now = min(end for end in ends.values() if end > now)
            continue
        _, _, name = min(startable)
        starts[name], ends[name] = now, now + entries[name]["minutes"]
        free_at.update((used, ends[name]) for used in entries[name].get("exclusive", []))
    return starts


def stage_lengths(entries, stage_of):
    lengths = [0] * max(stage_of.values(), default=0)
    for name, stage in stage_of.items():
        lengths[stage - 1] = max(lengths[stage - 1], entries[name]["minutes"])
    return lengths


def stage_numbers(stages):
    return {step["name"]: at for at, stage in enumerate(stages, 1) for step in steps(stage)}


def merits(entries, stage_of):
    """The sum of the starts for each priority number, then the total, and then the waiting."""
    begins = [0, *itertools.accumulate(stage_lengths(entries, stage_of))]
    sums = {}
    for name, number in priorities_of(entries).items():
        sums[number] = sums.get(number, 0) + begins[stage_of[name] - 1]
    waiting = sum(begins[stage - 1] for stage in stage_of.values())
    return [sums[number] for number in sorted(sums)] + [begins[-1], waiting]


def counted(number, noun):
    return f"{number:,} {noun}" + ("" if number == 1 else "s")


class Conversion:
    """One pipeline. `plain_stages` are those that it gets with its priorities removed."""

    def __init__(self, old, upstream, stages, plain_stages):
        self.old, self.upstream, self.stages = old, upstream, stages
        self.approvals = set(names(old["approvals"]))
        self.old_entries = in_turn_order(old)
        self.old_starts = old_starts(self.old_entries)
        self.entries = {entry["name"]: entry for entry in remaining(self.old_entries.values())}
        self.written_jobs = [job for stage in stages for job in stage["jobs"]]
        self.stage_of, self.plain_stage_of = stage_numbers(stages), stage_numbers(plain_stages)
        self.earliest = earliest_stages(self.entries, upstream)
        self.in_order = sorted(self.entries, key=self.stage_of.get)
        self.lengths = stage_lengths(self.entries, self.stage_of)
        self.plain_lengths = stage_lengths(self.entries, self.plain_stage_of)

    def start(self, name):
        return sum(self.lengths[:self.stage_of[name] - 1])

    def sections(self):
        """Returns each section's title and lines."""
        jobs = self.entries.keys() - self.approvals
        return [
            (f"Pipeline {self.old['name']}", self.summary()),
            ("Priority jobs", self.priority_jobs()),
            ("Schedule", self.schedule()),
            ("Environments whose jobs now run in a different order", self.reordered()),
            ("Files carried", self.carried()),
            ("Jobs that follow an approval and receive no files", self.without_files()),
            ("Failures that would now block unrelated work", self.blockers(jobs)),
            (
                "Approvals that would now block unrelated work, until they're given",
                self.blockers(self.approvals),
            ),
        ]

    def summary(self):
        ends = [self.old_starts[name] + old["minutes"] for name, old in self.old_entries.items()]
        before, after = max(ends, default=0), sum(self.lengths)
        unshifted, plain = sum(stage_lengths(self.entries, self.earliest)), sum(self.plain_lengths)
        lines = [
            f"Before: {counted(before, 'minute')}",
            f"After: {counted(after, 'minute')} in {counted(len(self.stages), 'stage')}",
            f"{'Added' if after >= before else 'Saved'}: {counted(abs(after - before), 'minute')}",
        ]
        if after < unshifted:
            saved = counted(unshifted - after, "minute")
            lines.append(f"Without shifting jobs, it would take {saved} more.")
        if plain < after:
            longer_by = counted(after - plain, "minute")
            lines.append(f"Without priorities, it would take {longer_by} less.")
        if retired := [job["name"] for job in self.old["jobs"] if job.get("retired")]:
            lines.append(f"Retired: {', '.join(retired)}")
        return lines

    def priority_jobs(self):
        priorities, lines = priorities_of(self.entries), []
        numbered = [name for name in self.in_order if name in priorities]
        for name in sorted(numbered, key=priorities.get):
            plain_start = sum(self.plain_lengths[:self.plain_stage_of[name] - 1])
            lines.append(
                f"{name} (priority {priorities[name]}) starts at minute {self.start(name)}, "
                f"or {plain_start} without priorities"
            )
            stage = self.stage_of[name]
            earlier = [other for other in self.in_order if self.stage_of[other] < stage]
            if behind := [other for other in earlier if other not in self.upstream[name]]:
                lines.append(f"still behind: {', '.join(behind)}")
        return lines

    def schedule(self):
        lines = ["Stage Job Minutes Old start New start Added wait"] if self.entries else []
        for name in self.in_order:
            stage, earliest = self.stage_of[name], self.earliest[name]
            old_start, start = self.old_starts[name], self.start(name)
            label = f"{name} (approval)" if name in self.approvals else name
            times = f"{self.entries[name]['minutes']} {old_start} {start} {start - old_start}"
            shift = "" if stage == earliest else f" shifted from stage {earliest}"
            lines.append(f"{stage} {label} {times}{shift}")
        return lines

    def reordered(self):
        in_turn = [self.entries[name] for name in self.old_starts if name in self.entries]
        lines = []
        for used in distinct(used for job in self.written_jobs for used in job["exclusive"]):
            was = [entry["name"] for entry in in_turn if used in entry.get("exclusive", [])]
            now = [job["name"] for job in self.written_jobs if used in job["exclusive"]]
            if was != now:
                lines += [used, f"was: {', '.join(was)}", f"now: {', '.join(now)}"]
        return lines

    def carried(self):
        carriers = {}
        for at, stage in enumerate(self.stages, 1):
            for file in files(stage["carry"]):
                carriers.setdefault(file, []).append(at)
        return [
            f"{file} from {producer}, through "
            + (f"stage {span[0]}" if len(span) == 1 else f"stages {span[0]} to {span[-1]}")
            for (producer, file), span in carriers.items()
        ]

    def without_files(self):
        received, lines = {job["name"]: job["receives"] for job in self.written_jobs}, []
        for name in self.in_order:
            entry = self.entries[name]
            if name in self.approvals or "files_from" in entry or received[name]:
                continue
            earlier = [other for other in self.in_order if other in self.upstream[name]]
            producers = [other for other in earlier if self.entries[other].get("produces")]
            if producers and self.approvals.intersection(entry["needs"]):
                lines.append(f"{name} could list in files_from: {', '.join(producers)}")
        return lines

    def blockers(self, included):
        lines = []
        for name in (name for name in self.in_order if name in included):
            later = [other for other in self.in_order if self.stage_of[other] > self.stage_of[name]]
            if blocked := [other for other in later if name not in self.upstream[other]]:
                lines.append(f"{name} blocks {', '.join(blocked)}")
        return lines


def expected_locks(pipelines):
    users = {}
    for old in pipelines:
        entries = remaining(in_turn_order(old).values())
        for environment in distinct(used for job in entries for used in job.get("exclusive", [])):
            users.setdefault(environment, []).append(old["name"])
    lines = [f"{used} is used by {', '.join(by)}" for used, by in users.items() if len(by) > 1]
    return "Environments that still need a lock between pipelines", lines
