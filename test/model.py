#!/usr/bin/env python3
"""Compares the built program with a model that shares no code with it, on random histories.

The model is in language.py, and histories.py draws what it's tried on.
"""
import os
import subprocess

from histories import History
from language import spell


def run(*arguments, lines=()):
    command = [os.environ["PROGRAM"], *arguments]
    done = subprocess.run(command, input="\n".join(lines), capture_output=True, encoding="utf-8")
    assert done.returncode == 0, (arguments, done.stderr)
    return done.stdout.splitlines()


def check_pair(history, old, new, event_count, is_lossless):
    run("compile", "history", f"{old}:{new}", "--out", "out")
    events = [history.event(old) for _ in range(event_count)]
    originals = [spell(event) for event in events]
    upgraded = [spell(history.upgraded(event, old, new)) for event in events]
    assert run("convert", f"out/{old}-to-{new}.json", lines=originals) == upgraded
    assert run("replay", "history", f"{old}:{new}", lines=originals) == upgraded

    reverse = f"out/{new}-to-{old}.json"
    if is_lossless or os.path.exists(reverse):
        assert run("convert", reverse, lines=upgraded) == originals


def check(seed, versions, event_count, is_lossless):
    print(f"seed {seed}, with {versions} versions", flush=True)
    history = History(seed, versions, is_lossless)
    with open("history", "w", encoding="utf-8") as file:
        file.write("\n".join(history.lines))
    check_pair(history, 0, versions, event_count, is_lossless)


for seed in range(120):
    check(seed, versions=1 + seed // 2, event_count=100, is_lossless=seed % 2 == 0)
for is_lossless in [True, False]:
    check(0, versions=10_000, event_count=200, is_lossless=is_lossless)
