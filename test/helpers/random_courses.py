"""Generates small courses, whose files import, define and use a few similar names."""
import re

MODULES = ["quiz", "words", "kit"]

# A course takes its members' names from one family, so that they often meet.
FAMILIES = [["CAT", "ᏟAT", "CᎪᎢ"], ["CAT", "ᏟAT", "HAT", "ACT"], ["ᎠᎹ", "DᎹ", "ᎠᏓ", "__DᎹ", "_DᎹ"], ["A", "Ꭺ", "CAT", "ᏟAT", "CᎪᎢ"]]
FAMILIES += [["am\xe1", "ama\u030b", "am\u1ea1\u0301", "ama"]]

# <n> is a member's name, <m> a module's, <o> one that may lead to an owner, and <s> a first parameter.
USES = [
    "<m>.<n>", "<o>.<n>", "<m>.<n> += 1", "del <m>.<n>", "f'<n> {<m>.<n>}'", "<n>", "<n>  # <m>.<n>",
    "<o>(<n>=1)", "<o>(<n>='<n>=')", "<o>(1, <n>=1)", "<o>(<n>=1, <n>=2)", "<o>(*[], 1, 2, <n>=1, **{})", "f'{<o>(<n>=1)}'",
    "<m>.<o>(<n>=1)", "<m>.<o>(1, <n>=<m>.<n>)",
]

IN_METHOD = ["<s>.<n> = 1", "<s>.<n>", "<s>.<n>", "<s>.<n> += 1", "lambda: <s>.<n>", "lambda <s>: <s>.<n>", "f'{<s>.<n>}'"]

IMPORTS = [
    "import <m>", "import <m> as <o>", "from <m> import <n>", "from .<m> import <n>", "from <m> import <n> as <n>",
    "from <m> import <o>", "from <m> import <o> as <o>", "from <m> import <m>", "from random import <n>",
]

RARE = [
    "from os import *", "setattr", "vars()", "def __getattr__(name): pass", "<o> = 1", "<o> += 1", "del <o>", "<o>: int", "<s> = 1",
    "<o>.<n> = 1", "<m>.<n> = 1", "from ..<m> import <n>", "import <m>.<n>", "from . import <m>", "<m>.<m>.<n>",
]

PARAMETERS = ["<n>", "<n>", "<n>, <n>", "first, /, <n>", "<n>, /, <n>", "*<n>, <n>", "first, *, <n>", "<n>, **options"]


def block(rng, kind, depth=0):
    """Yields the statements of a file, a class or a function. The inner lines are indented."""
    def nested(header, inner):
        decorator = rng.choices(["", "@print\n", "@staticmethod\n"], [16, 1, 1])[0]
        return decorator + header + "".join(f"\n{each}" for each in block(rng, inner, depth + 1)).replace("\n", "\n  ")

    for _ in range(rng.randrange(4, 10) if kind == "file" else rng.randrange(1, 4)):
        roll = rng.random()
        if roll < 0.04:
            yield rng.choice(RARE)
        elif kind == "class" and roll < 0.8:
            yield nested(f"def {rng.choice(['__init__', '__init__', 'show', '<n>'])}(<s>, {rng.choice(PARAMETERS)}):", "method")
        elif kind == "method" and roll < 0.85:
            yield rng.choice(IN_METHOD)
        elif roll < 0.17 and depth < 2:
            yield nested(f"def <o>({rng.choice(PARAMETERS)}):", "function")
        elif roll < 0.3 and depth < 2:
            yield nested(f"class <o>{rng.choices(['', '(dict)', '(metaclass=type)'], [12, 1, 1])[0]}:", "class")
        else:
            yield rng.choice(rng.choice([IMPORTS, USES, USES, ["<n> = 1"]]))


def course(rng):
    """Returns each module's text. A statement that Python refuses is left out."""
    choices = {"<n>": rng.choice(FAMILIES), "<m>": MODULES, "<o>": ["ask", "Card"], "<s>": ["self"] * 5 + ["me"]}
    texts = dict.fromkeys(MODULES, "")
    for module in MODULES:
        for template in [*(f"import {each}" for each in MODULES if rng.random() < 0.6), *block(rng, "file")]:
            statement = re.sub("<[nmos]>", lambda match: rng.choice(choices[match[0]]), template) + "\n"
            try:
                compile(statement, "<lesson>", "exec")
                texts[module] += statement
            except SyntaxError:
                pass
    return texts
