#!/usr/bin/env python3
"""Retires the one job between 1,500 approvals and 1,500 deployments, which then need them all."""
import restage

gates = [f"gate{number}" for number in range(1500)]
deployments = [f"deploy{number}" for number in range(1500)]
jobs = [{"name": "hub", "minutes": 7, "needs": gates, "retired": True}]
for name in deployments:
    jobs.append({"name": name, "minutes": 1, "needs": ["hub"], "exclusive": ["eu"], "priority": 1})

# The last approval follows the first, so no deployment is ready after just one stage.
approvals = [{"name": name, "minutes": 10} for name in gates]
approvals[-1]["needs"] = gates[:1]

[pipeline], printed = restage.convert([{"name": "wide", "jobs": jobs, "approvals": approvals}])
written = [[step["name"] for step in restage.steps(stage)] for stage in pipeline["stages"]]
assert written == [gates[:-1], gates[-1:], *([name] for name in deployments)]
assert printed.splitlines()[:5] == [
    "Pipeline wide",
    "  Before: 1,527 minutes",
    "  After:  1,520 minutes in 1,502 stages",
    "  Saved:  7 minutes",
    "  Retired: hub",
]
