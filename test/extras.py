"""Draws a vendor's extras, and says what becomes of them, from README.md and NOTES.md.

Extras are kept by their whole names.
"""
from collections import defaultdict

from histories import KEYS, VALUES
from language import Field, Raw, copied, leaves, put, read, require, spell

ANY = Field("any", frozenset())
ODD_KEYS = ["", "g h", "g!", "k-", "h-", '"#,=\n', "m", "v", "z"]


def groups_of(names):
    return {name[:at] for name in names for at, char in enumerate(name) if char == "."}


def draw_value(random):
    if random.random() < 0.7:
        return random.choice(VALUES)
    keys = random.sample(KEYS + ODD_KEYS, random.randint(1, 2))
    return Raw("{" + ",".join(f"{spell(key)}:{spell(draw_value(random))}" for key in keys) + "}")


def draw(random, names):
    """Draws extras for an event whose fields, and stamp if it has one, have these names."""
    groups = groups_of(names)
    prefixes = ["", *sorted(f"{group}." for group in groups)]
    keys = random.choices(KEYS + ODD_KEYS * 2, k=random.choice([0, 1, 1, 2, 5]))
    drawn = {random.choice(prefixes) + key: draw_value(random) for key in keys}
    return {name: value for name, value in drawn.items() if name not in {*names, *groups}}


def line_of(event, extras):
    tree = copied(event)
    for name, value in extras.items():
        put(tree, name, value)
    return spell(tree)


def opened(extras, fields):
    """Takes apart each object that's in the place of a group of the version with these fields."""
    found, groups = {}, groups_of(leaves(fields))
    for name, value in extras.items():
        if name in groups and spell(value).startswith('{"'):
            members = read(value.source, defaultdict(lambda: ANY))
            require(not any("." in key for key in members))
            found.update(opened({f"{name}.{key}": below for key, below in members.items()}, fields))
        else:
            found[name] = value
    return found


def as_read_by(tree, fields):
    """A group that the version lacks is a single value to it."""
    if not isinstance(tree, dict):
        return tree
    if fields is None:
        return Raw(spell(tree))
    return {key: as_read_by(node, fields.get(key)) for key, node in tree.items()}


def carried(converted, extras, fields):
    """Returns the line that's printed in the version with these fields, or raises a Mistake."""
    tree, taken = copied(converted), copied(fields)
    for name, value in opened(extras, fields).items():
        put(taken, name, ANY)
        put(tree, name, value)
    return spell(as_read_by(tree, fields))
