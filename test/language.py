"""What each statement of a history means, written from README.md and NOTES.md.

The program keeps flat names, and breaks a statement into single changes. This model does neither.
An event is a tree of dicts, so a group moves in one piece, and a text is split in one go. A
version's fields are a tree too, with a Field at each leaf.
"""
import json
from dataclasses import dataclass, replace

MISSING = None


@dataclass(frozen=True)
class Raw:
    """A JSON value that isn't a text. It's compared by its spelling."""

    source: str


@dataclass(frozen=True)
class Field:
    kind: str  # text, any or codes
    listed: frozenset  # What it holds besides the values of its kind, with MISSING if it's optional.

    def holds(self, value):
        if value in self.listed:
            return True
        return isinstance(value, {"text": str, "any": (str, Raw), "codes": ()}[self.kind])

    def __str__(self):
        return f"codes {spell_all(self.listed - {MISSING})}" if self.kind == "codes" else self.kind


class Mistake(Exception):
    """The statement doesn't suit the fields that it meets, so its history has to be refused."""


def require(condition):
    if not condition:
        raise Mistake


def spell(node):
    """Spells a value, or an event with its fields in the order of their whole names."""
    if isinstance(node, dict):
        keys = sorted(node, key=lambda key: key + "." if isinstance(node[key], dict) else key)
        return "{" + ",".join(f"{spell(key)}:{spell(node[key])}" for key in keys) + "}"
    if node is MISSING:
        return "missing"
    return node.source if isinstance(node, Raw) else json.dumps(node, ensure_ascii=False)


def spell_all(values):
    return ", ".join(sorted(map(spell, values)))


def copied(tree):
    return {key: copied(node) if isinstance(node, dict) else node for key, node in tree.items()}


def leaves(tree, prefix=""):
    """Returns the tree's leaves by their whole names."""
    found = {}
    for key, node in tree.items():
        name = prefix + key
        found.update(leaves(node, name + ".") if isinstance(node, dict) else {name: node})
    return found


def take(tree, name):
    """Removes a field or a group and returns it. A group that's left empty goes too."""
    key, _, below = name.partition(".")
    if not below:
        return tree.pop(key, MISSING)
    if not isinstance(tree.get(key), dict):
        return MISSING
    node = take(tree[key], below)
    if not tree[key]:
        del tree[key]
    return node


def put(tree, name, node):
    if node is MISSING:
        return
    *groups, key = name.split(".")
    for group in groups:
        tree = tree.setdefault(group, {})
        require(isinstance(tree, dict))
    require(key not in tree)
    tree[key] = node


def nested(flat):
    tree = {}
    for name, node in flat.items():
        put(tree, name, node)
    return tree


def fits(node, fields):
    if isinstance(fields, Field):
        return fields.holds(node)
    group = {} if node is MISSING else node
    return (
        isinstance(group, dict)
        and group.keys() <= fields.keys()
        and all(fits(group.get(key), below) for key, below in fields.items())
    )


def read(line, fields):
    """Reads an event that has no spaces between its tokens, and keeps each value's spelling."""
    token_at = json.JSONDecoder().raw_decode

    def node_at(at, layout):
        if isinstance(layout, Field):
            value, end = token_at(line, at)
            return value if isinstance(value, str) else Raw(line[at:end]), end
        if line.startswith("{}", at):
            return {}, at + 2
        group = {}
        while line[at] != "}":
            key, at = token_at(line, at + 1)
            group[key], at = node_at(at + 1, layout[key])
        return group, at + 1

    return node_at(0, fields)[0]


def take_field(fields, name):
    field = take(fields, name)
    require(isinstance(field, Field))
    return field


# Each statement prints as it's written. `declare` applies it to a version's fields, and `upgrade`
# to an event.


@dataclass
class Move:
    name: str
    to: str

    def __str__(self):
        return f"move {self.name} to {self.to}"

    def declare(self, fields):
        before = copied(fields)
        node = take(fields, self.name)
        require(node is not MISSING)
        if isinstance(node, dict):
            put(before, self.to, node)  # A group's new name has to be free before it leaves.
            require(not self.to.startswith(self.name + "."))
        put(fields, self.to, node)

    def upgrade(self, event):
        put(event, self.to, take(event, self.name))


class Rename(Move):
    def __init__(self, name, key):
        super().__init__(name, ".".join(name.split(".")[:-1] + [key]))
        self.key = key

    def __str__(self):
        return f"rename {self.name} to {self.key}"


@dataclass
class Delete:
    name: str

    def __str__(self):
        return f"delete {self.name}"

    def declare(self, fields):
        require(take(fields, self.name) is not MISSING)

    def upgrade(self, event):
        take(event, self.name)


@dataclass
class Default:
    name: str
    value: object

    def __str__(self):
        return f"default {self.name} = {spell(self.value)}"

    def declare(self, fields):
        field = take_field(fields, self.name)
        require(field.holds(MISSING) and field.holds(self.value))
        put(fields, self.name, replace(field, listed=field.listed - {MISSING}))

    def upgrade(self, event):
        value = take(event, self.name)
        put(event, self.name, self.value if value is MISSING else value)


@dataclass
class Add:
    name: str
    field: Field
    default: object = MISSING

    def __str__(self):
        default = "" if self.default is MISSING else f" = {spell(self.default)}"
        return f"add {self.name} {self.field}{default}"

    def declare(self, fields):
        require(self.default is MISSING or self.field.holds(self.default))
        put(fields, self.name, replace(self.field, listed=self.field.listed | {self.default}))

    def upgrade(self, event):
        put(event, self.name, self.default)


@dataclass
class Allow:
    name: str
    codes: list

    def __str__(self):
        return f"allow {self.name} {spell_all(self.codes)}"

    def declare(self, fields):
        field = take_field(fields, self.name)
        put(fields, self.name, replace(field, listed=field.listed.union(self.codes)))

    def upgrade(self, event):
        pass


@dataclass
class Map:
    name: str
    codes: dict

    def __str__(self):
        sources = {}
        for old, new in self.codes.items():
            sources.setdefault(new, []).append(old)
        entries = [f"{spell_all(olds)} => {spell(new)}" for new, olds in sources.items()]
        return f"map {self.name} {' '.join(entries)}"

    def declare(self, fields):
        field = take_field(fields, self.name)
        require(all(map(field.holds, self.codes)))
        listed = field.listed.difference(self.codes).union(self.codes.values())
        put(fields, self.name, replace(field, listed=listed))

    def upgrade(self, event):
        value = take(event, self.name)
        put(event, self.name, self.codes.get(value, value))


@dataclass
class Split:
    name: str
    separator: str
    parts: list

    def __str__(self):
        return f"split {self.name} at {spell(self.separator)} into {', '.join(self.parts)}"

    def pieces(self, text):
        found = [] if text is MISSING else text.split(self.separator, len(self.parts) - 1)
        return found + [MISSING] * (len(self.parts) - len(found))

    def declare(self, fields):
        field = take_field(fields, self.name)
        require(field.kind != "any" and not any(isinstance(code, Raw) for code in field.listed))
        # Free text may have no separator, and then it reaches only the first part.
        texts = field.listed | {""} if field.kind == "text" else field.listed
        for part, pieces in zip(self.parts, zip(*map(self.pieces, texts))):
            put(fields, part, Field(field.kind, frozenset(pieces)))

    def upgrade(self, event):
        for part, piece in zip(self.parts, self.pieces(take(event, self.name))):
            put(event, part, piece)
