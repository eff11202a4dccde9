"""Runs the built program for the scripts beside this file. Each starts in an empty folder."""
import json
import os
import resource
import subprocess

OUTPUT = "out.json"


def run(source, output, stdout=subprocess.PIPE, stderr=subprocess.PIPE, cpu_seconds=None):
    """Returns the exit code, the report and the messages. What's sent elsewhere is None."""

    def limit_time():
        if cpu_seconds:
            resource.setrlimit(resource.RLIMIT_CPU, (cpu_seconds, cpu_seconds + 1))

    command = [os.environ["PROGRAM"], source, output]
    done = subprocess.run(command, stdout=stdout, stderr=stderr, timeout=60, preexec_fn=limit_time)
    printed = [None if text is None else text.decode() for text in (done.stdout, done.stderr)]
    return done.returncode, *printed


def convert(pipelines, what="the conversion", cpu_seconds=None):
    """Returns the pipelines that are written, and the report."""
    with open("in.json", "w") as file:
        json.dump({"pipelines": pipelines}, file)
    code, report, messages = run("in.json", OUTPUT, cpu_seconds=cpu_seconds)
    assert code >= 0, f"{what}: stopped by signal {-code}, with cpu_seconds={cpu_seconds}"
    assert code == 0, f"{what}: exited with {code}: {messages}"
    with open(OUTPUT, encoding="utf-8") as file:
        return json.load(file)["pipelines"], report


def steps(holder):
    """The jobs and approvals of a stage, or of a pipeline in the input."""
    return holder["jobs"] + holder["approvals"]
