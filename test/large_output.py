#!/usr/bin/env python3
"""Checks that a large output is saved whole: 1,500 files that cross 1,000 jobs take 134 MB."""
import os

import restage

files = [f"f{number}" for number in range(1, 1501)]
jobs = [{"name": "build", "minutes": 1, "produces": files}]
for number in range(1, 1001):
    jobs.append({"name": f"s{number}", "minutes": 1, "needs": [jobs[-1]["name"]]})
jobs[-1]["files_from"] = ["build"]

[pipeline], printed = restage.convert([{"name": "big", "jobs": jobs}])
assert os.path.getsize(restage.OUTPUT) > 130_000_000, "the output is too small"

stages = pipeline["stages"]
built = [{"name": name, "from": "build"} for name in files]
assert len(stages) == 1001
for at, (stage, job) in enumerate(zip(stages, jobs)):
    assert [step["name"] for step in stage["jobs"]] == [job["name"]]
    assert stage["carry"] == (built if 0 < at < 1000 else [])
assert stages[-1]["jobs"][0]["receives"] == built

assert printed.splitlines() == [
    "Pipeline big",
    "  Before: 1,001 minutes",
    "  After:  1,001 minutes in 1,001 stages",
    "  Added:  0 minutes",
    "",
    "Schedule",
    "  Stage  Job    Minutes  Old start  New start  Added wait",
    *(f"{at + 1:7}  {job['name']:5}{1:9}{at:11}{at:11}{0:12}" for at, job in enumerate(jobs)),
    "",
    "Files carried",
    *(f"  {name} from build, through stages 2 to 1000" for name in files),
]
