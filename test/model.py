#!/usr/bin/env python3
"""Compares the built program with a model that shares no code with it, on random histories.

The model is in language.py, and histories.py draws what it's tried on.
"""
import os
import subprocess
from pathlib import Path

from histories import History
from language import spell


def attempt(*arguments, lines=()):
    command = [os.environ["PROGRAM"], *arguments]
    return subprocess.run(command, input="\n".join(lines), capture_output=True, encoding="utf-8")


def run(*arguments, lines=()):
    done = attempt(*arguments, lines=lines)
    assert done.returncode == 0, (arguments, done.stderr)
    return done.stdout.splitlines()


def save(name, lines):
    Path(name).write_text("\n".join(lines), encoding="utf-8")


def check_pair(history, old, new, event_count, is_lossless):
    run("compile", "history", f"{old}:{new}", "--out", "out")
    events = [history.event(old) for _ in range(event_count)]
    originals = [spell(event) for event in events]
    upgraded = [spell(history.upgraded(event, old, new)) for event in events]
    assert run("convert", f"out/{old}-to-{new}.json", lines=originals) == upgraded
    assert run("replay", "history", f"{old}:{new}", lines=originals) == upgraded

    reverse = f"out/{new}-to-{old}.json"
    if is_lossless or os.path.exists(reverse):
        assert run("convert", reverse, lines=upgraded) == originals


def check_mistakes(history):
    for count, mistake in history.mistakes[-8:]:
        save("mistaken", history.lines[:count] + [f"version next {mistake}"])
        done = attempt("report", "mistaken", "0:1")
        assert done.returncode == 2, mistake
        assert done.stderr.startswith(f"upgrades: mistaken:{count + 1}:"), (mistake, done.stderr)


def check(seed, versions, event_count, is_lossless):
    print(f"seed {seed}, with {versions} versions", flush=True)
    history = History(seed, versions, is_lossless)
    save("history", history.lines)
    middle, later = sorted(history.random.sample(range(versions + 1), 2))
    for old, new in sorted({(0, versions), (middle, later), (max(versions - 4, 0), versions)}):
        check_pair(history, old, new, event_count, is_lossless)
    check_mistakes(history)


for seed in range(120):
    check(seed, versions=1 + seed // 2, event_count=100, is_lossless=seed % 2 == 0)
for is_lossless in [True, False]:
    check(0, versions=10_000, event_count=200, is_lossless=is_lossless)
