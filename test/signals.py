#!/usr/bin/env python3
"""Stops the built program's feed at all sorts of moments, and checks that its accounts agree."""
import os
import pty
import random
import re
import subprocess
import time
from collections import Counter
from concurrent.futures import ThreadPoolExecutor
from contextlib import suppress
from itertools import count, islice, product
from pathlib import Path
from signal import SIG_DFL, SIGCONT, SIGHUP, SIGINT, SIGPIPE, SIGSTOP, SIGTERM, signal
from threading import Thread

SIGNALS = [SIGINT, SIGTERM, SIGHUP]
PROGRAM = os.environ["PROGRAM"]


def lines_of(seed, size):
    """Yields a feed's lines, each with its version and what's printed, or none if it's refused."""
    draw = random.Random(seed)
    for number in count(1):
        text = f"{number:0{size}}"
        yield draw.choice(
            [(f'{{"v":1,"a":"{text}"}}\n', "version 1", f'{{"b":"{text}","v":"2"}}\n')] * 9
            + [(f'{{"v":2,"b":"{text}"}}\n', "version 2", f'{{"b":"{text}","v":"2"}}\n')] * 9
            + [(f'{{"v":1,"a":{number}}}\n', "version 1", None), (f"{text}\n", "no version", None)]
        )


def summary(lines):
    """Returns the total and the counts of a run that has dealt with just these lines."""
    converted = Counter(version for _, version, printed in lines if printed)
    refused = Counter(version for _, version, printed in lines if not printed)
    total = sum(refused.values())
    return (
        [f"upgrades: refused {total:,} event{'s' * (total != 1)}"] * (total > 0)
        + [
            f"{version}: {converted[version]} converted, {refused[version]} refused"
            for version in ["version 1", "version 2"]
            if converted[version] + refused[version]
        ]
        + [f"no version: {refused['no version']} refused"] * (refused["no version"] > 0)
    )


def check_accounts(folder, source, output):
    """The output, the refusals, the rejects and the counts all cover the same first lines."""
    log = (folder / "log").read_text().splitlines()
    refusals = [re.match(r"upgrades: line (\d+):", line) for line in log]
    reported = [int(refusal[1]) for refusal in refusals if refusal]
    lines = list(islice(source, output.count("\n") + len(reported)))
    assert output == "".join(printed for _, _, printed in lines if printed)
    assert reported == [number for number, (_, _, printed) in enumerate(lines, 1) if not printed]
    assert (folder / "rejects").read_text() == "".join(lines[number - 1][0] for number in reported)
    assert log[len(reported) :] == summary(lines), (log[len(reported) :], summary(lines))
    assert not list(folder.glob(".*"))
    return len(lines)


def start(folder, history="history", target="2", before=(), **streams):
    folder.mkdir(exist_ok=True)
    (folder / "rejects").write_text("old\n")
    command = [*before, PROGRAM, "feed", history, target, "--stamp", "v", "--counts"]
    with open(folder / "log", "w") as log:
        return subprocess.Popen(command + ["--rejects", folder / "rejects"], stderr=log, **streams)


def wait_until(is_done):
    deadline = time.monotonic() + 60
    while not is_done():
        assert time.monotonic() < deadline
        time.sleep(0.01)


def has_refused(folder):
    return "upgrades: line" in (folder / "log").read_text()


def check_end(run, code):
    try:
        assert run.wait(60) == code, (run.args, run.returncode)
    finally:
        run.kill()


def send(pipe, source):
    with suppress(BrokenPipeError), pipe:
        for line, _, _ in source:
            pipe.write(line.encode())


def check_busy(seed, source, reader, size):
    """The signal finds the feed reading, converting or waiting for its output's reader."""
    folder, stop = Path(f"busy{seed}"), SIGNALS[seed % 3]
    folder.mkdir()

    def feed_lines():
        yield "x\n", "no version", None
        yield from lines_of(seed, size)

    lines = islice(feed_lines(), 2_000_000 // (size + 15) if source == "file" else 0)
    (folder / "events").write_text("".join(line for line, _, _ in lines))
    with open(folder / "events") as events:
        stdin = events if source == "file" else subprocess.PIPE
        run = start(folder, stdin=stdin, stdout=subprocess.PIPE)
    if source == "pipe":
        Thread(target=send, args=(run.stdin, feed_lines()), daemon=True).start()

    wait_until(lambda: has_refused(folder))
    output = run.stdout.read(random.Random(seed).randrange(500_000))
    if reader != "prompt":
        time.sleep(0.3)
    run.send_signal(stop)
    if reader != "prompt":
        time.sleep(0.5)
        run.send_signal(stop)  # As an impatient user would.
    if reader == "late":
        time.sleep(2.5)
    if reader != "stalled":
        output += run.stdout.read()
    check_end(run, -stop)
    output += run.stdout.read()

    # Only an event that's too long for one write can be cut short, by a reader that never takes it.
    if reader == "stalled" and size > 4096:
        output = output[: output.rfind(b"\n") + 1]
    dealt_with = check_accounts(folder, feed_lines(), output.decode())
    assert source == "pipe" or dealt_with < 2_000_000 // (size + 15)


def check_pipeline(seed, closes_input, closes_output):
    """Ctrl-C also ends the programs at each side of the feed, which leaves a line unfinished."""
    folder, stop = Path(f"pipeline{seed}"), SIGNALS[seed % 3]
    first = [("x\n", "no version", None)]
    run = start(folder, stdin=subprocess.PIPE, stdout=subprocess.PIPE, bufsize=0)
    run.stdin.write(b'x\n{"v":1,"a":"x"}')
    wait_until(lambda: has_refused(folder))
    run.send_signal(SIGSTOP)
    os.waitpid(run.pid, os.WUNTRACED)
    if closes_output:
        run.stdin.write(b"\ny\n")
        run.stdout.close()
    if closes_input:
        run.stdin.close()
    run.send_signal(stop)
    run.send_signal(SIGCONT)
    check_end(run, -stop)
    assert check_accounts(folder, first, "" if closes_output else run.stdout.read().decode()) == 1


def check_hangup(seed, stream):
    """A terminal fails before its shell passes the HUP on."""
    folder, (outside, terminal) = Path(f"hangup{seed}"), pty.openpty()
    streams = {"stdin": subprocess.PIPE, "stdout": subprocess.DEVNULL, stream: terminal}
    run = start(folder, bufsize=0, **streams)
    os.write(outside if stream == "stdin" else run.stdin.fileno(), b"x\n")
    wait_until(lambda: has_refused(folder))
    os.close(outside)
    if stream == "stdout":
        run.stdin.write(b'{"v":1,"a":"x"}\n')
    time.sleep(0.05)
    run.send_signal(SIGHUP)
    check_end(run, -SIGHUP)
    check_accounts(folder, [("x\n", "no version", None)], "")


def check_slow_history():
    """Lines that have been read can't hold a feed up for long, even if each compiles a version."""
    folder = Path("slow")
    versions = [f'version {n} map a "x{n}" => "y"' for n in range(1, 4001)]
    Path("long").write_text("\n".join(["version 0 field a text", *versions]))
    run = start(folder, "long", "4000", stdin=subprocess.PIPE, stdout=subprocess.PIPE, bufsize=0)
    run.stdin.write(b"x\n" + "".join(f'{{"v":{n},"a":""}}\n' for n in range(200)).encode())
    wait_until(lambda: has_refused(folder))
    run.send_signal(SIGTERM)
    check_end(run, -SIGTERM)
    printed = run.stdout.read().count(b"\n")
    assert 0 < printed < 200 and (folder / "rejects").read_text() == "x\n"
    assert (folder / "log").read_text().count(": 1 converted") == printed


def check_unchanged():
    """An ignored signal is still ignored, and a closed output still ends the run by itself."""
    folder, ignoring = Path("unchanged"), ["sh", "-c", 'trap "" INT HUP; exec "$@"', "sh"]
    run = start(folder, before=ignoring, stdin=subprocess.PIPE, stdout=subprocess.PIPE, bufsize=0)
    run.stdin.write(b"x\n")
    wait_until(lambda: has_refused(folder))
    run.send_signal(SIGINT)
    run.send_signal(SIGHUP)
    run.stdout.close()
    run.stdin.write(b'{"v":1,"a":"x"}\n')
    check_end(run, -SIGPIPE)
    assert (folder / "rejects").read_text() == "old\n"
    assert (folder / "log").read_text().count("\n") == 1


for number in SIGNALS:
    signal(number, SIG_DFL)  # The feed would go on ignoring one that this script was told to.
Path("history").write_text("version 1  field a text  version 2  rename a to b")
with ThreadPoolExecutor(20) as pool:
    busy = product(["file", "pipe"], ["prompt", "prompt", "late", "stalled"], [1, 100_000])
    checks = [pool.submit(check_busy, seed, *case) for seed, case in enumerate(busy)]
    checks.append(pool.submit(check_slow_history))
for check in checks:
    check.result()

# These close a pipe, so they run alone. A child that's starting would hold it open for a moment.
check_unchanged()
for seed, case in enumerate(list(product([False, True], repeat=2)) * 3):
    check_pipeline(seed, *case)
for seed, stream in enumerate(["stdin", "stdout"]):
    check_hangup(seed, stream)
