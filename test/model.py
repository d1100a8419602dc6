#!/usr/bin/env python3
"""Compares the built program with a model that shares no code with it, on long random histories.

The model changes the events as it writes each statement, so it has no parser or compiler.
"""
import json
import os
import random
import subprocess

NAMES = [group + leaf for group in ["", "g.", "g.h.", "k."] for leaf in "abcdeé"]
WORDS = ["", "x", "y", "/", "--", "-", "é", '"', "\n"]


def run(*arguments, lines=""):
    command = [os.environ["PROGRAM"], *arguments]
    done = subprocess.run(command, input=lines, capture_output=True, encoding="utf-8")
    assert done.returncode == 0, (arguments, done.stderr)
    return done.stdout


def nested(event):
    top = {}
    for name, value in event.items():
        *groups, leaf = name.split(".")
        inner = top
        for group in groups:
            inner = inner.setdefault(group, {})
        inner[leaf] = value
    return top


def parsed(lines):
    return [json.loads(line) for line in lines.splitlines()]


class Model:
    """Each method but the first two makes one change to every event, and returns its statement."""

    def __init__(self, seed, event_count):
        self.random = random.Random(seed)
        self.is_optional = {name: True for name in self.random.sample(NAMES, 8)}
        self.events = [
            {name: self.text() for name in self.is_optional if self.random.random() < 0.8}
            for _ in range(event_count)
        ]

    def text(self):
        return "".join(self.random.choices(WORDS, k=self.random.choice([1, 1, 3, 8])))

    def move(self, name, free):
        self.is_optional[free] = self.is_optional.pop(name)
        for event in self.events:
            if name in event:
                event[free] = event.pop(name)
        return f"move {name} to {free}"

    def split(self, name, free):
        separator = self.random.choice(["/", "--"])
        self.is_optional[free] = True
        for event in self.events:
            if name in event:
                event.update(zip([name, free], event[name].split(separator, 1)))
        return f'split {name} at "{separator}" into {name}, {free}'

    def shuffle(self, name, _, merges=False):
        old = self.random.sample(WORDS, 3)
        codes = dict(zip(old, self.random.sample(WORDS if merges else old, 3)))
        for event in self.events:
            if event.get(name) in codes:
                event[name] = codes[event[name]]
        entries = [f"{json.dumps(code)} => {json.dumps(new)}" for code, new in codes.items()]
        return f"map {name} {' '.join(entries)}"

    def merge(self, name, free):
        return self.shuffle(name, free, merges=True)

    def default(self, name, _):
        if not self.is_optional[name]:
            return ""
        self.is_optional[name] = False
        value = self.text()
        for event in self.events:
            event.setdefault(name, value)
        return f"default {name} = {json.dumps(value)}"

    def recreate(self, name, _):
        self.is_optional[name] = True
        for event in self.events:
            event.pop(name, None)
        return f"delete {name}  add {name} text"


def check(seed, versions, event_count, is_lossless):
    model = Model(seed, event_count)
    originals = [nested(event) for event in model.events]
    changes = [model.move, model.split, model.shuffle]
    if not is_lossless:
        changes += [model.merge, model.default, model.recreate]

    history = ["version 0"] + [f"field {name} optional text" for name in model.is_optional]
    for version in range(1, versions + 1):
        free = [name for name in NAMES if name not in model.is_optional]
        change = model.random.choice(changes)
        if change == model.split and len(free) == 1:
            change = model.move
        name = model.random.choice(list(model.is_optional))
        history += [f"version {version}", change(name, model.random.choice(free))]
    with open("history", "w", encoding="utf-8") as file:
        file.write("\n".join(history))

    run("compile", "history", f"0:{versions}", "--out", "out")
    lines = "\n".join(json.dumps(event) for event in originals)
    converted = run("convert", f"out/0-to-{versions}.json", lines=lines)
    assert parsed(converted) == [nested(event) for event in model.events], seed
    assert converted == run("replay", "history", f"0:{versions}", lines=lines), seed

    reverse = f"out/{versions}-to-0.json"
    if is_lossless or os.path.exists(reverse):
        assert parsed(run("convert", reverse, lines=converted)) == originals, seed


for seed in range(120):
    check(seed, versions=1 + seed // 2, event_count=100, is_lossless=seed % 2 == 0)
for is_lossless in [True, False]:
    check(0, versions=10_000, event_count=200, is_lossless=is_lossless)
