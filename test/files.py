#!/usr/bin/env python3
"""Tries the built program on files that it shares with others, under each kind of name."""
import os
import subprocess
from itertools import product
from pathlib import Path

HISTORY = b"version 1  field a text  version 2  rename a to b\n"
GOOD, CONVERTED, BAD = b'{"a":"x"}\n', b'{"b":"x","v":"2"}\n', b'{"a":1}\n'
FEED = [os.environ["PROGRAM"], "feed", "history", "2", "--stamp", "v", "--unstamped", "1"]
REASON, TOTAL = b"upgrades: line 2: a can't be 1\n", b"upgrades: refused 1 event\n"


def check_rejects(rejects, has_named_events):
    """Whatever the rejects are called, none of the run's other files loses a byte."""
    before = {"history": HISTORY, "events": GOOD + BAD, "output": b"old\n", "log": b"old\n"}
    for name, contents in before.items():
        Path(name).write_bytes(contents)
        Path(f"hard_{name}").unlink(missing_ok=True)
        os.link(name, f"hard_{name}")

    command = FEED + ["--rejects", rejects] + ["events"] * has_named_events
    with open("events") as events, open("output", "a") as output, open("log", "a") as log:
        source = subprocess.DEVNULL if has_named_events else events
        code = subprocess.run(command, stdin=source, stdout=output, stderr=log).returncode

    after = {name: Path(name).read_bytes() for name in before}
    # A link to the log is written through standard error, and so replaces nothing.
    if rejects in ["/dev/stderr", "/dev/fd/2", "soft_stderr", "soft_log"]:
        added = {"output": CONVERTED, "log": REASON + BAD + TOTAL}
        assert code == 1, (command, after)
    else:
        added = {"log": after["log"].splitlines(keepends=True)[-1]}
        assert code == 2 and b" would replace the " in added["log"], (command, after)
    assert after == {name: before[name] + added.get(name, b"") for name in before}, (command, after)


def check_all_rejects():
    files = ["history", "events", "output", "log"]
    os.symlink(".", "here")
    os.symlink("/dev/stderr", "soft_stderr")
    for name in files:
        os.symlink(name, f"soft_{name}")

    spellings = ["", "./", f"{os.getcwd()}/", "here/", "hard_", "soft_"]
    names = [spelling + name for spelling, name in product(spellings, files)]
    names += ["/dev/stdout", "/dev/fd/1", "/dev/stderr", "/dev/fd/2", "soft_stderr"]
    for rejects, has_named_events in product(names, [True, False]):
        check_rejects(rejects, has_named_events)


check_all_rejects()
