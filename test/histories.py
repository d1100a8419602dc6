"""Draws random histories and events. They use few names and codes, so that changes often meet."""
import random
from dataclasses import replace

from language import MISSING, Add, Default, Delete, Field, Map, Mistake, Move, Rename, Split
from language import copied, leaves, nested

KEYS = ["a", "b", "c", "é", "g", "g-1", "gh", "h", "k"]  # Some start as a group's name does.
GROUPS = ["", "g.", "g.h.", "k."]
WORDS = ["", "x", "y", "/", "--", "-", "é", '"', "\n"]
SEPARATORS = ["/", "--", "é"]
MAX_FIELDS = 24
MAX_DEPTH = 5


class History:
    """Version n has the fields `fields[n]`, which `statements[n]` made from those before."""

    def __init__(self, seed, versions, is_lossless):
        self.random = random.Random(seed)
        names = self.random.sample([group + key for group in GROUPS for key in KEYS[:4]], 8)
        first = {name: self.maybe_optional(self.field()) for name in names}
        self.fields = [nested(first)]
        self.statements = [[]]
        self.lines = ["version 0"] + [
            f"field {name} {'optional ' if field.holds(MISSING) else ''}{field}"
            for name, field in first.items()
        ]

        draws = [self.move, self.rename, self.split, self.shuffle, self.add]
        if not is_lossless:
            draws += [self.merge, self.default, self.delete, self.recreate]
        while len(self.fields) <= versions:
            self.add_version(self.random.choice(draws)())

    def add_version(self, statements):
        fields = copied(self.fields[-1])
        try:
            for statement in statements:
                statement.declare(fields)
        except Mistake:
            return

        names = leaves(fields)
        if 0 < len(names) <= MAX_FIELDS and all(name.count(".") < MAX_DEPTH for name in names):
            self.lines += [f"version {len(self.fields)}", *map(str, statements)]
            self.fields.append(fields)
            self.statements.append(statements)

    def upgraded(self, original, old, new):
        event = copied(original)
        for statements in self.statements[old + 1 : new + 1]:
            for statement in statements:
                statement.upgrade(event)
        return event

    def event(self, version):
        fields = leaves(self.fields[version])
        return nested({name: self.value(field) for name, field in fields.items()})

    def text(self):
        return "".join(self.random.choices(WORDS, k=self.random.choice([1, 1, 3, 8, 20])))

    def value(self, field):
        return MISSING if field.holds(MISSING) and self.random.random() < 0.2 else self.text()

    def field(self):
        return Field("text", frozenset())

    def maybe_optional(self, field):
        return self.random.choice([field, replace(field, listed=field.listed | {MISSING})])

    def some_field(self):
        return self.random.choice(list(leaves(self.fields[-1]).items()))

    def some_field_or_group(self):
        keys = self.some_field()[0].split(".")
        return ".".join(keys[: self.random.randint(1, len(keys) + 1)])

    def some_name(self):
        return self.random.choice(GROUPS) + self.random.choice(KEYS)

    # Each of the rest draws the statements of one version, which may have a mistake.

    def move(self):
        return [Move(self.some_field_or_group(), self.some_name())]

    def rename(self):
        return [Rename(self.some_field_or_group(), self.random.choice(KEYS))]

    def split(self):
        name, _ = self.some_field()
        parts = [self.some_name() for _ in range(self.random.randint(2, 5))]
        if self.random.random() < 0.5:
            parts[self.random.randrange(len(parts))] = name
        return [Split(name, self.random.choice(SEPARATORS), parts)]

    def shuffle(self):
        name, _ = self.some_field()
        old = self.random.sample(WORDS, 3)
        return [Map(name, dict(zip(old, self.random.sample(old, len(old)))))]

    def merge(self):
        name, _ = self.some_field()
        return [Map(name, {old: self.random.choice(WORDS) for old in self.random.sample(WORDS, 3)})]

    def add(self):
        field = self.field()
        return [Add(self.some_name(), field, self.random.choice([MISSING, self.value(field)]))]

    def default(self):
        name, _ = self.some_field()
        return [Default(name, self.text())]

    def delete(self):
        return [Delete(self.some_field_or_group())]

    def recreate(self):
        gone = self.some_field_or_group()
        names = [name for name in leaves(self.fields[-1]) if f"{name}.".startswith(f"{gone}.")]
        return [Delete(gone)] + [Add(name, self.field()) for name in names]
