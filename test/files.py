#!/usr/bin/env python3
"""Tries the built program on files that it shares with others, under each kind of name."""
import os
import subprocess
from itertools import product
from pathlib import Path

HISTORY = b"version 1  field a text  version 2  rename a to b\n"
GOOD, CONVERTED, BAD = b'{"a":"x"}\n', b'{"b":"x","v":"2"}\n', b'{"a":1}\n'
PROGRAM = os.environ["PROGRAM"]
FEED = [PROGRAM, "feed", "history", "2", "--stamp", "v", "--unstamped", "1"]
REASON, TOTAL = b"upgrades: line 2: a can't be 1\n", b"upgrades: refused 1 event\n"


def check_rejects(rejects, role, way, old, options):
    """Whatever the rejects are called, none of the run's other files loses a byte."""
    header = b"header\n" if way == "partly read" else b""
    before = {"history": HISTORY, "events": header + GOOD + BAD, "output": old, "log": old}
    for name, contents in before.items():
        Path(name).write_bytes(contents)
        Path(f"hard_{name}").unlink(missing_ok=True)
        os.link(name, f"hard_{name}")

    command = FEED + ["--rejects", rejects, *options] + ["events"] * (way == "named")
    mode = "r+" if way == "writable" else "r"
    with open("events", mode) as events, open("output", "a") as output, open("log", "a") as log:
        os.lseek(events.fileno(), len(header), os.SEEK_SET)
        source = subprocess.DEVNULL if way == "named" else events
        code = subprocess.run(command, stdin=source, stdout=output, stderr=log).returncode

    after = {name: Path(name).read_bytes() for name in before}
    # A link to the log is written through standard error, and so replaces nothing.
    if rejects in ["/dev/stderr", "/dev/fd/2", "soft_stderr", "soft_log"]:
        counts = b"version 1: 1 converted, 1 refused\n" if "--counts" in options else b""
        added = {"output": CONVERTED, "log": REASON + BAD + TOTAL + counts}
        assert code == 1, (command, after)
    else:
        added = {"log": f"upgrades: writing {rejects} would replace the {role}\n".encode()}
        assert code == 2, (command, after)
    assert after == {name: before[name] + added.get(name, b"") for name in before}, (command, after)


def check_all_rejects():
    roles = {"history": "history", "events": "events", "output": "output", "log": "error output"}
    os.symlink(".", "here")
    os.symlink("/dev/stderr", "soft_stderr")
    for name in roles:
        os.symlink(name, f"soft_{name}")

    spellings = ["", "./", f"{os.getcwd()}/", "here/", "hard_", "soft_"]
    names = {spelling + name: roles[name] for spelling, name in product(spellings, roles)}
    names |= dict.fromkeys(["/dev/stdout", "/dev/fd/1"], "output")
    names |= dict.fromkeys(["/dev/stderr", "/dev/fd/2", "soft_stderr"], "error output")
    ways = ["named", "redirected", "writable", "partly read"]
    for name, *case in product(names, ways, [b"old\n", b""], [[], ["--counts"]]):
        check_rejects(name, names[name], *case)


def add(contents, name="events"):
    with open(name, "ab") as file:
        file.write(contents)


def rotate():
    os.replace("events", "rotated")
    add(GOOD * 100_000)


# What may happen to the input during a run, and whether that leaves some of it unread.
CHANGES = [
    (lambda: None, False),
    (lambda: os.utime("events"), False),
    (rotate, False),
    (lambda: add(GOOD * 5), True),
    (lambda: add(BAD), True),
    (lambda: add(b"{"), True),
    (lambda: (rotate(), add(GOOD, "rotated")), True),
    (lambda: (add(GOOD), os.remove("events")), True),
]


def run_during(change, command, contents, operands):
    """The output is more than a pipe holds, so the run can't end before the change is made."""
    Path("events").write_bytes(contents)
    Path("rejects").write_bytes(b"old\n")
    with open("events") as events, open("log", "w") as log:
        source = subprocess.DEVNULL if operands == ["events"] else events
        streams = {"stdin": source, "stdout": subprocess.PIPE, "stderr": log}
        with subprocess.Popen(command + operands, **streams) as run:
            first = run.stdout.readline()
            change()
            output = first + run.stdout.read()
    return run.returncode, output, Path("rejects").read_bytes(), Path("log").read_bytes()


def check_growth(command, contents, operands):
    """A run says so and fails exactly if it left part of its file unread. The rest is the same."""
    code, output, rejects, log = undisturbed = run_during(lambda: None, command, contents, operands)
    assert code == (BAD in contents) and output.count(b"\n") == contents.count(GOOD)
    name = operands[0] if operands else "standard input"
    warning = f'upgrades: "{name}" grew during the run, and what was added wasn\'t read\n'.encode()
    reasons = REASON * contents.count(BAD)
    warned = 1, output, rejects, reasons + warning + log.removeprefix(reasons)
    for number, (change, leaves_some) in enumerate(CHANGES):
        found = run_during(change, command, contents, operands)
        assert found == (warned if leaves_some else undisturbed), (command, number, found[::3])


def check_all_growth():
    Path("history").write_bytes(HISTORY)
    subprocess.run([PROGRAM, "compile", "history", "1:2", "--out", "out"], check=True)
    commands = [
        [PROGRAM, "convert", "out/1-to-2.json"],
        [PROGRAM, "replay", "history", "1:2"],
        FEED,
        FEED + ["--rejects", "rejects", "--counts"],
    ]
    inputs = [GOOD * 30_000, GOOD + BAD + GOOD * 30_000]
    for case in product(commands, inputs, [["events"], ["/dev/stdin"], []]):
        check_growth(*case)


check_all_rejects()
check_all_growth()
