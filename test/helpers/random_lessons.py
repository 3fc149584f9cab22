"""Generates lessons that define, use and declare a few similar names in every way that Python has."""
import re

# A lesson takes its names from one family, so that they often meet. The second `len` has a Cyrillic е.
FAMILIES = [
    ["CAT", "ᏟAT", "ᎠᎹ", "DᎹ"],
    ["CAT", "ᏟAT", "CᎪᎢ", "HAT", "ACT", "ᎣᏏᏲ"],
    ["A", "Ꭺ", "B", "ᎣᏏ", "ᎣᏏᏲ"],
    ["__A", "__Ꭺ", "B", "CAT", "CATS"],
    ["len", "lеn", "lem", "ᎠᎹ", "ᎠᏓ"],
    ["lem", "lеn", "ᎠᎹ", "DᎹ"],
]

# <n> is a name, and <e> an expression. Every scope has a lookup of its own.
EXPRESSIONS = [
    "(<e>, <e>)", "<n>(<e>)", "(<e> if <e> else <e>)", "(<n> := <e>)", "f'CAT { <e> }'",
    "(lambda: (<n>, <e>))", "(lambda <n>=<e>: (<n>, <e>))",
    "[(<n>, <e>) for <n> in <e>]", "[(<n>, <n> := <e>) for <n> in <e> if <e>]",
    "{<n>: <e> for <n> in <e>}", "{<n> for <n> in <e> if <e> for <n> in <e>}", "(<n> for <n> in <e>)",
]

STATEMENTS = [
    "<e>", "<n>('ᏟAT', ᏟAT=<e>).ᏟAT  # ᏟAT", "<n> = <e>", "<n>, *<n> = <e>",
    "<n>: <n>", "<n>: <n> = <e>", "@<e>\ndef <n>(<n>: <n>) -> <n>:\n  <n>", "@<e>\nclass <n>:\n  <n>",
    "<n> += <e>", "<n> += <n>", "del <n>", "global <n>", "nonlocal <n>", "nonlocal <n>\n<n> = <e>",
    "import <n>.ᏟAT", "from CAT import <n>", "from ᏟAT import CAT as <n>",
    "def <n>():\n  <n>", "def <n>(<n>):\n  <n>\n  def <n>():\n    <n>", "def <n>(<n>=<e>, *, <n>):\n  <n>",
    "def <n>(<n>):\n  <n> += <n>\n  def <n>():\n    nonlocal <n>\n    <n>",
    "class <n>:\n  <n>", "class <n>(<e>):\n  <n>\n  def <n>(<n>):\n    <n>",
    "for <n> in <e>:\n  <n>", "with <e> as <n>:\n  <n>", "try:\n  <n>\nexcept <e> as <n>:\n  <n>",
    "match <e>:\n  case [<n>, *<n>] if <e>:\n    <n>",
]


def fill(rng, names, template, depth=0):
    def part(match):
        is_name = match[0] == "<n>" or depth == 2 or rng.random() < 0.6
        return rng.choice(names) if is_name else fill(rng, names, rng.choice(EXPRESSIONS), depth + 1)

    return re.sub("<[ne]>", part, template)


def lesson(rng):
    """Adds statements at random places, most often deep ones, and keeps each that Python accepts."""
    names = rng.choice(FAMILIES)
    lines = [rng.choice(names)]
    for _ in range(rng.randrange(4, 20)):
        places = [(at, re.match(" *", line)[0]) for at, line in enumerate(lines) if not line.endswith(":")]
        [(at, indent)] = rng.choices(places, weights=[1 + len(indent) for _, indent in places])
        statement = [indent + line for line in fill(rng, names, rng.choice(STATEMENTS)).split("\n")]
        longer = lines[:at + 1] + statement + lines[at + 1:]
        try:
            compile("\n".join(longer), "<lesson>", "exec")
            lines = longer
        except SyntaxError:
            pass
    return "\n".join(lines) + "\n"


def lessons(rng, count):
    """Returns the text of each file in a folder of lessons."""
    return {f"lessons/{index}.py": lesson(rng) for index in range(count)}
