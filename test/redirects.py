#!/usr/bin/env python3
"""Pairs each way to name the output with each place that the report could go to."""
import itertools
import os
import pathlib
import pty
import socket
import subprocess
import tempfile

import restage

SOURCE = '{"pipelines": [{"name": "shop", "jobs": [{"name": "build", "minutes": 9}]}]}'
REFUSAL = "restage: the output would overwrite the report\n"
HARD_LINK_NOTE = (
    "A saved file had other names (hard links), which still have the old contents. "
    "(said once an hour)\n"
)

# These all lead to one file.
NAMES = ["out", "./out", "sub/../out", "sub/up/out", "link", "sub/link-to-link", "hard"]
STREAMS = ["/dev/stdout", "/dev/fd/1", "/proc/self/fd/1", "//dev/fd/1", "link-to-stdout"]


def start_again():
    os.chdir(tempfile.mkdtemp(dir=TOP))
    os.mkdir("sub")
    for name, text in {"in": SOURCE, "invalid": "{", "out": "earlier", "other": "earlier"}.items():
        pathlib.Path(name).write_text(text)
    os.symlink("out", "link")
    os.symlink("../link", "sub/link-to-link")
    os.symlink("..", "sub/up")
    os.symlink("/dev/stdout", "link-to-stdout")


def read(name):
    return pathlib.Path(name).read_text()


def run(source, output, stdout, stderr=subprocess.PIPE):
    code, _, messages = restage.run(source, output, stdout, stderr)
    return code, messages


TOP = os.getcwd()
start_again()
with open("other", "w") as file:
    assert run("in", "out", file) == (0, "")
stages, report = read("out"), read("other")

outputs = NAMES + STREAMS + ["other", "new", "/dev/null"]
for case in itertools.product(outputs, NAMES + ["other"], ["w", "a"]):
    output, destination, mode = case
    start_again()
    if "hard" in case:
        os.link("out", "hard")
    with open(destination, mode) as file:
        had, names = read(destination), sorted(os.listdir())
        ending = run("in", output, file)
    if output == destination or (output in NAMES and destination in NAMES):
        assert ending == (2, REFUSAL), (case, ending)
        assert read(output) == read(destination) == had and sorted(os.listdir()) == names, case
    else:
        # Stet's test build notes that a file with a second name was replaced.
        assert ending == (0, "") or (output, *ending) == ("hard", 0, HARD_LINK_NOTE), (case, ending)
        assert read(destination) == had + (stages if output in STREAMS else "") + report, case
        assert output in STREAMS + ["/dev/null"] or read(output) == stages, case

# Nothing is replaced where both go to a device, a pipe or a socket, or share one open file.
start_again()
with open("/dev/null", "w") as null:
    assert run("in", "/dev/null", null) == run("in", "out", null) == (0, "")
for _, writer in pty.openpty(), os.pipe(), socket.socketpair():
    assert run("in", "/dev/stdout", writer) == run("in", "out", writer) == (0, "")
with open("other", "w") as file:
    assert run("in", "/dev/stderr", file, stderr=file) == (0, None)
assert read("other") == stages + report

# The other refusals come first.
with open("out", "a") as file:
    assert run("invalid", "out", file)[0] == 1
    assert run("missing", "out", file) == (2, 'restage: "missing": no such file or folder\n')
with open("in", "a") as file:
    assert run("in", "in", file) == (2, "restage: the output would overwrite the input\n")
