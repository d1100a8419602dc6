#!/usr/bin/env python3
"""Compares the built program with a model that shares no code with it, on random histories.

The model is in language.py and extras.py, and histories.py draws what it's tried on.
"""
import json
import os
import re
import subprocess
from itertools import product
from pathlib import Path

import extras
from histories import VALUES, History
from language import MISSING, Field, Mistake, Raw, fits, leaves, nested, read, spell

REFUSED = "refused"
SKIPPED = "skipped"
STAMPS = ["v", "ba", "g.v", "g.h.v", "k.m.n.v", "a", "g", "g.h", "k.k", "gh.v"]


def run(*arguments, lines=()):
    command = [os.environ["PROGRAM"], *arguments]
    return subprocess.run(command, input="\n".join(lines), capture_output=True, encoding="utf-8")


def save(name, lines):
    Path(name).write_text("\n".join(lines), encoding="utf-8")


def outcomes(command, lines, counts=()):
    """Returns what became of each line, and checks that the run accounts for them all."""
    done = run(*command, lines=lines)
    errors = done.stderr.splitlines()
    for count in reversed(counts):
        assert errors.pop() == count, (counts, done.stderr)
    refused = [int(re.fullmatch(r"upgrades: line (\d+): .+", error)[1]) for error in errors[:-1]]
    total = f"upgrades: refused {len(refused)} event{'' if len(refused) == 1 else 's'}"
    assert (done.returncode, errors[-1:]) == ((1, [total]) if refused else (0, [])), done.stderr

    numbers = [number for number, line in enumerate(lines, 1) if line.strip()]
    assert refused == sorted(set(refused).intersection(numbers))
    found = dict.fromkeys(refused, REFUSED)
    converted = [number for number in numbers if number not in found]
    found.update(zip(converted, done.stdout.splitlines(), strict=True))
    return [found.get(number, SKIPPED) for number in range(1, len(lines) + 1)]


def check_mix(history, version, commands, good):
    """Sends the good lines alone, and then among bad and blank ones. Each has its outcome."""
    bad = [(history.bad_line(version), REFUSED) for _ in range(history.random.choice([1, 30]))]
    mix = good + bad + [("", SKIPPED), (" \t\r", SKIPPED)]
    history.random.shuffle(mix)
    for command, cases in product(commands, [good, mix]):
        for (line, expected), found in zip(cases, outcomes(command, [line for line, _ in cases])):
            assert found == expected, (command, line, expected, found)


def check_newer_events(history, old, new, command):
    """An event from a newer scanner may be refused, but it never goes back as something else."""
    lines = [spell(history.event(new)) for _ in range(20)]
    for line, found in zip(lines, outcomes(command, lines)):
        if found != REFUSED:
            restored = read(found, history.fields[old])
            assert fits(restored, history.fields[old]), line
            assert spell(history.upgraded(restored, old, new)) == line


def check_fate(history, old, new, name, fate, details):
    """Upgrades many values of one field, and sees which of them can still be told apart."""
    field = leaves(history.fields[old])[name]
    values = field.listed.union(filter(field.holds, VALUES))
    values |= {history.value(field) for _ in range(30)}
    alike = {}
    for value in values:
        alike.setdefault(spell(history.upgraded(nested({name: value}), old, new)), []).append(value)

    if fate == "survives":
        assert len(alike) == len(values), name
    elif fate == "disappears":
        assert len(alike) == 1 < len(values), name
    elif field.kind == "codes":  # Every value has been tried, so the merges are known exactly.
        merges = {frozenset(map(spell, group)) for group in alike.values() if len(group) > 1}
        listed = re.findall(r"no longer told apart: (.+)", details)
        assert fate == "merges" and merges, name
        assert {frozenset(group.split(", ")) for group in listed} == merges, name
    else:
        assert fate == ("partly disappears" if "loses the part" in details else "merges"), name


def check_report(history, old, new, has_reverse):
    report = Path(f"out/{old}-to-{new}.txt").read_text(encoding="utf-8")
    entries = re.findall(r"^  (\S+): (.+)\n((?:    .+\n)*)", report, re.MULTILINE)
    assert [name for name, _, _ in entries] == sorted(leaves(history.fields[old]))
    for entry in entries:
        check_fate(history, old, new, *entry)
    assert has_reverse == all(fate == "survives" for _, fate, _ in entries)
    assert has_reverse == report.endswith("Reverse converter: offered, since nothing is lost\n")


def check_pair(history, old, new, event_count, is_lossless):
    compiled = run("compile", "history", f"{old}:{new}", "--out", "out")
    assert compiled.returncode == 0, compiled.stderr
    events = [history.event(old) for _ in range(event_count)]
    upgrades = [(spell(event), spell(history.upgraded(event, old, new))) for event in events]
    forward = [("convert", f"out/{old}-to-{new}.json"), ("replay", "history", f"{old}:{new}")]
    check_mix(history, old, forward, upgrades)

    reverse = f"out/{new}-to-{old}.json"
    check_report(history, old, new, os.path.exists(reverse))
    if is_lossless or os.path.exists(reverse):
        backward = ("convert", reverse)
        check_mix(history, new, [backward], [(after, before) for before, after in upgrades])
        check_newer_events(history, old, new, backward)


def check_mistakes(history):
    for count, mistake in history.mistakes[-8:]:
        save("mistaken", history.lines[:count] + [f"version next {mistake}"])
        done = run("report", "mistaken", "0:1")
        assert done.returncode == 2, mistake
        assert done.stderr.startswith(f"upgrades: mistaken:{count + 1}:"), (mistake, done.stderr)


def clashes(stamp, fields):
    return any(
        f"{name}.".startswith(f"{stamp}.") or stamp.startswith(f"{name}.") for name in leaves(fields)
    )


def stamped(event, stamp, value):
    return spell(nested({**leaves(event), stamp: value}))


def feed_cases(history, version, target):
    """Returns events of this version, each with what it is in the target version, or REFUSED."""
    events = [history.event(version) for _ in range(10)]
    if version <= target:
        return [(event, history.upgraded(event, version, target)) for event in events]

    assert run("compile", "history", f"{target}:{version}", "--out", "out").returncode == 0
    originals = [history.event(target) for _ in range(10)]
    upgraded = [history.upgraded(original, target, version) for original in originals]
    reverse = f"out/{version}-to-{target}.json"
    if not os.path.exists(reverse):
        return [(event, REFUSED) for event in events + upgraded]

    found = outcomes(("convert", reverse), list(map(spell, events)))
    restored = [line if line == REFUSED else read(line, history.fields[target]) for line in found]
    return list(zip(events + upgraded, restored + originals))


def feed_lines(history, version, target, stamp, spellings):
    """Returns this version's lines of a feed, each with its outcome."""
    cases = feed_cases(history, version, target) + [({"extra": "x"}, REFUSED)]
    return [
        (
            stamped(event, stamp, history.random.choice(spellings)),
            outcome if outcome == REFUSED else stamped(outcome, stamp, str(target)),
        )
        for event, outcome in cases
    ]


def check_feed(history, stamp):
    versions = range(len(history.fields))
    target = history.random.choice(versions)
    command = ("feed", "history", str(target), "--stamp", stamp)
    if any(clashes(stamp, fields) for fields in history.fields):
        done = run(*command)
        assert done.returncode == 2 and "bad stamp" in done.stderr, stamp
        return

    met = sorted({target, min(target + 1, versions[-1]), *history.random.choices(versions, k=3)})
    unstamped = history.random.choice(met + [None])
    mix, counts = [], []
    for version in met:
        spellings = [str(version), Raw(str(version))] + [MISSING] * (version == unstamped)
        cases = feed_lines(history, version, target, stamp, spellings)
        refused = sum(outcome == REFUSED for _, outcome in cases)
        counts.append(f"version {version}: {len(cases) - refused} converted, {refused} refused")
        mix += cases

    no_versions = [Raw("null"), Raw(f"{target}.0"), f"0{target}"] + [MISSING] * (unstamped is None)
    untold = [stamped(history.event(target), stamp, value) for value in no_versions] + ["[]", "{"]
    counts.append(f"no version: {len(untold)} refused")
    mix += [(line, REFUSED) for line in untold] + [("", SKIPPED), (" \t", SKIPPED)]
    history.random.shuffle(mix)

    lines = [line + history.random.choice(["", "\r"]) for line, _ in mix]
    options = ["--rejects", "rejects", "--counts"]
    options += [] if unstamped is None else ["--unstamped", str(unstamped)]
    found = outcomes((*command, *options), lines, counts)
    for (line, expected), outcome in zip(mix, found):
        assert outcome == expected, (command, options, line, expected, outcome)

    rejects = [f"{line}\n" for line, outcome in zip(lines, found) if outcome == REFUSED]
    assert Path("rejects").read_bytes() == "".join(rejects).encode()
    printed = [outcome for outcome in found if outcome not in (REFUSED, SKIPPED)]
    assert outcomes(command, printed) == printed


def carried(*arguments):
    try:
        return extras.carried(*arguments)
    except Mistake:
        return REFUSED


def check_kept(command, cases):
    """Runs the command with --keep-extras. Returns the pairs of a line and what it printed."""
    found = outcomes((*command, "--keep-extras"), [line for line, _ in cases])
    for (line, expected), outcome in zip(cases, found):
        assert outcome == expected, (command, line, expected, outcome)
    return [(line, outcome) for line, outcome in cases if outcome != REFUSED]


def trip(history, event, fields, converted, target):
    """Returns a line with extras, its outcome, and what it is once it has come back again."""
    drawn = extras.draw(history.random, leaves(fields))
    line, outcome = extras.line_of(event, drawn), carried(converted, drawn, target)
    # An object that joins a group gets that group's order of keys. Nothing else may change.
    joined = drawn if outcome == REFUSED else extras.opened(drawn, target)
    return line, outcome, line if joined == drawn else extras.carried(event, joined, fields)


def check_trips(there, back, trips):
    """An event that went one way can always come back."""
    check_kept(there, [(line, outcome) for line, outcome, _ in trips])
    if back:
        check_kept(back, [(outcome, again) for _, outcome, again in trips if outcome != REFUSED])


def check_pair_with_extras(history, old, new):
    older, newer = history.fields[old], history.fields[new]
    forward, backward = [], []
    for _ in range(100):
        event = history.event(old)
        upgraded = history.upgraded(event, old, new)
        forward.append(trip(history, event, older, upgraded, newer))
        backward.append(trip(history, upgraded, newer, event, older))

    check_trips(("replay", "history", f"{old}:{new}"), None, forward)
    upgrade, reverse = ("convert", f"out/{old}-to-{new}.json"), f"out/{new}-to-{old}.json"
    restore = ("convert", reverse) if os.path.exists(reverse) else None
    check_trips(upgrade, restore, forward)
    if restore:
        check_trips(restore, upgrade, backward)


def has_key(node, keys):
    for key in keys:
        if not isinstance(node, dict) or key not in node:
            return False
        node = node[key]
    return True


def check_feed_with_extras(history, stamp):
    if any(clashes(stamp, fields) for fields in history.fields):
        return

    versions = range(len(history.fields))
    target, unstamped, other = history.random.choices(versions, k=3)
    names = leaves(history.fields[target])
    fields = nested({**names, stamp: Field("text", frozenset())})
    cases = []
    for version, value in [(unstamped, MISSING), (target, str(target)), (other, str(other))]:
        own = [*leaves(history.fields[version])] + [stamp] * (value is not MISSING)
        for event, outcome in feed_cases(history, version, target):
            drawn = extras.draw(history.random, own)
            if outcome != REFUSED:
                converted = nested({**leaves(outcome), stamp: str(target)})
                outcome = carried(converted, drawn, fields)
            line = extras.line_of(nested({**leaves(event), stamp: value}), drawn)
            # A drawn key may happen to be the stamp, and then it's no extra.
            if has_key(json.loads(line), stamp.split(".")) == (value is not MISSING):
                cases.append((line, outcome))

    history.random.shuffle(cases)
    command = ("feed", "history", str(target), "--stamp", stamp)
    printed = check_kept((*command, "--unstamped", str(unstamped)), cases)
    check_kept(command, [(line, line) for _, line in printed])


def check(seed, versions, event_count, is_lossless):
    print(f"seed {seed}, with {versions} versions", flush=True)
    history = History(seed, versions, is_lossless)
    save("history", history.lines)
    middle, later = sorted(history.random.sample(range(versions + 1), 2))
    for old, new in sorted({(0, versions), (middle, later), (max(versions - 4, 0), versions)}):
        check_pair(history, old, new, event_count, is_lossless)
    check_mistakes(history)
    for stamp in ["m.v", *history.random.sample(STAMPS, 2)]:
        check_feed(history, stamp)
    check_pair_with_extras(history, middle, later)
    check_feed_with_extras(history, history.random.choice(["m.v", "g.v", "g.h.v", "k.m.n.v", "v"]))


for seed in range(120):
    check(seed, versions=1 + seed // 2, event_count=100, is_lossless=seed % 2 == 0)
for is_lossless in [True, False]:
    check(0, versions=10_000, event_count=200, is_lossless=is_lossless)
