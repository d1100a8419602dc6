"""Draws random histories and events. They use few names and codes, so that changes often meet."""
import random
from dataclasses import replace

from language import MISSING, Field, Mistake, Raw, copied, fits, leaves, nested, spell
from language import Add, Allow, Default, Delete, Map, Move, Rename, Split

KEYS = ["a", "b", "c", "é", "g", "g-1", "gh", "h", "k"]  # Some start as a group's name does.
GROUPS = ["", "g.", "g.h.", "k."]
WORDS = ["", "x", "y", "/", "--", "-", "é", '"', "\n"]
TEXT_CODES = WORDS + ["10", "x/y", "x/", "y/y--x", "x/y/x/y", "x---éy"]
CODES = TEXT_CODES + [Raw(source) for source in ["10", "10.0", "-1E2", "true", "null"]]
VALUES = CODES + [Raw(source) for source in ["{}", '{"b":1,"a":{"x.y":null}}', '[1.50,"/"]']]
SEPARATORS = ["/", "--", "é"]
MAX_FIELDS = 24
MAX_DEPTH = 5


class History:
    """Version n has the fields `fields[n]`, which `statements[n]` made from those before."""

    def __init__(self, seed, versions, is_lossless):
        self.random = random.Random(seed)
        names = self.random.sample([group + key for group in GROUPS for key in KEYS[:4]], 8)
        first = {name: self.maybe_optional(self.field()) for name in names}
        self.fields = [nested(first)]
        self.statements = [[]]
        self.mistakes = []  # Each is a count of the history's lines, and a line that can't follow.
        self.lines = ["version 0"] + [
            f"field {name} {'optional ' if field.holds(MISSING) else ''}{field}"
            for name, field in first.items()
        ]

        # Most splits are mistakes, so they're drawn more often.
        draws = [self.move, self.rename, self.shuffle, self.add, self.allow] + [self.split] * 4
        if not is_lossless:
            draws += [self.merge, self.default, self.delete, self.recreate]
        while len(self.fields) <= versions:
            self.add_version(self.random.choice(draws)())

    def add_version(self, statements):
        fields = copied(self.fields[-1])
        try:
            for statement in statements:
                statement.declare(fields)
        except Mistake:
            self.mistakes.append((len(self.lines), " ".join(map(str, statements))))
            return

        names = leaves(fields)
        if 0 < len(names) <= MAX_FIELDS and all(name.count(".") < MAX_DEPTH for name in names):
            self.lines += [f"version {len(self.fields)}", *map(str, statements)]
            self.fields.append(fields)
            self.statements.append(statements)

    def upgraded(self, original, old, new):
        event = copied(original)
        for statements in self.statements[old + 1 : new + 1]:
            for statement in statements:
                statement.upgrade(event)
        return event

    def event(self, version):
        fields = leaves(self.fields[version])
        return nested({name: self.value(field) for name, field in fields.items()})

    def bad_line(self, version):
        """Spoils one of the version's events in a way that has to be refused."""
        fields, event = self.fields[version], self.event(version)
        line, name = spell(event), self.random.choice(list(leaves(fields)))
        key = spell(name.split(".")[0])
        misfits = [
            nested({**leaves(event), name: MISSING}),
            nested({**leaves(event), name: self.random.choice(VALUES)}),
            {**event, "extra": Raw("null")},
            leaves(event),
        ]
        broken = [line[:-1], line + line, f"[{line}]", f'{{{key}:"x",{key}:"x"}}', "\0"]
        misfit_lines = [spell(misfit) for misfit in misfits if not fits(misfit, fields)]
        return self.random.choice(misfit_lines + [self.random.choice(broken)])

    def text(self):
        return "".join(self.random.choices(WORDS, k=self.random.choice([1, 1, 3, 8, 20])))

    def value(self, field):
        if field.kind == "codes" or (field.listed and self.random.random() < 0.3):
            return self.random.choice(sorted(field.listed, key=spell))
        if field.kind == "any" and self.random.random() < 0.7:
            return self.random.choice(VALUES)
        return self.text()

    def codes(self, field):
        """Draws up to three of a field's codes, or now and then some that it may not have."""
        held = sorted(set(filter(field.holds, CODES)) | (field.listed - {MISSING}), key=spell)
        choices = held if held and self.random.random() < 0.9 else CODES
        return self.random.sample(choices, min(3, len(choices)))

    def field(self):
        kind = self.random.choice(["text", "text", "codes", "codes", "any"])
        count = self.random.randint(1, 5) if kind == "codes" else 0
        codes = self.random.sample(self.random.choice([TEXT_CODES, CODES]), count)
        return Field(kind, frozenset(codes))

    def maybe_optional(self, field):
        return self.random.choice([field, replace(field, listed=field.listed | {MISSING})])

    def some_field(self):
        return self.random.choice(list(leaves(self.fields[-1]).items()))

    def some_field_or_group(self):
        keys = self.some_field()[0].split(".")
        return ".".join(keys[: self.random.randint(1, len(keys) + 1)])

    def some_name(self):
        return self.random.choice(GROUPS) + self.random.choice(KEYS)

    # Each of the rest draws the statements of one version, which may have a mistake.

    def move(self):
        return [Move(self.some_field_or_group(), self.some_name())]

    def rename(self):
        return [Rename(self.some_field_or_group(), self.random.choice(KEYS))]

    def split(self):
        name, _ = self.some_field()
        parts = [self.some_name() for _ in range(self.random.randint(2, 5))]
        if self.random.random() < 0.5:
            parts[self.random.randrange(len(parts))] = name
        return [Split(name, self.random.choice(SEPARATORS), parts)]

    def shuffle(self):
        name, field = self.some_field()
        old = self.codes(field)
        return [Map(name, dict(zip(old, self.random.sample(old, len(old)))))]

    def merge(self):
        name, field = self.some_field()
        new = self.random.choice([CODES, self.codes(field)])
        return [Map(name, {old: self.random.choice(new) for old in self.codes(field)})]

    def add(self):
        field = self.field()
        return [Add(self.some_name(), field, self.random.choice([MISSING, self.codes(field)[0]]))]

    def allow(self):
        name, _ = self.some_field()
        return [Allow(name, self.random.sample(CODES, 2))]

    def default(self):
        name, field = self.some_field()
        return [Default(name, self.codes(field)[0])]

    def delete(self):
        return [Delete(self.some_field_or_group())]

    def recreate(self):
        gone = self.some_field_or_group()
        names = [name for name in leaves(self.fields[-1]) if f"{name}.".startswith(f"{gone}.")]
        return [Delete(gone)] + [Add(name, self.field()) for name in names]
