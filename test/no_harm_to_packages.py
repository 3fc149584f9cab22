#!/usr/bin/env python3
"""Has Python import generated packages before and after their patch, to see that the patch did no harm.

This has no opinion on which names an import defines. Set SEED to try other packages.
"""
import builtins
import re
import sys
from importlib import import_module
from importlib.machinery import ModuleSpec

from helpers.fitting import looks_same
from helpers.program import patch_files
from helpers.seed import seeded_rng

# Each family begins with the member of words.py. One of those is also a builtin.
FAMILIES = [["card", "Card", "cards"], ["CAT", "ᏟAT", "ᏟAT", "HAT"], ["ᎠᎹ", "DᎹ", "ᎠᏓ"], ["open", "opеn"]]

# <n> is a name, <p> the package's own, and <i> a number that's used nowhere else.
IMPORTS = [
    "from .<n> import <n>", "from .<n> import <n> as <n>", "from .<n>.<n> import <n>", "from . import <n>", "from . import <n> as <n>",
    "from course.<p>.<n> import <n>", "from course.<p> import <n> as <n>", "from ..<p>.<n> import <n>", "from ..<n> import <n>",
    "import course.<p>.<n>", "import course.<p>.<n>.<n> as <n>", "from course.<n> import <n>", "from .words import <n>",
]
HEADS = ["", "", "", "def f():", "def f(<n>=<i>):", "class f:"]
USE = "try: print(<i>, <n>)\nexcept NameError: pass"


def package(rng, name):
    choices, numbers = {"<n>": rng.choice(FAMILIES), "<p>": [name]}, iter(range(1000))
    templates = [rng.choice(["<n> = <i>", USE])]
    for _ in range(rng.randrange(1, 3)):
        # Python refuses `import a.b.c as d` once an earlier line has given `a.b` another value.
        head, statement = rng.choice(HEADS), f"try: {rng.choice(IMPORTS)}\nexcept ImportError: pass"
        templates += [f"{head}\n{statement}".replace("\n", "\n  ") + "\nf()" if head else statement, USE, USE]
    text = re.sub("<[npi]>", lambda it: str(next(numbers)) if it[0] == "<i>" else rng.choice(choices[it[0]]), "\n".join(templates))
    return {"__init__.py": text + "\n", "words.py": f"{choices['<n>'][0]} = 1\n"}


class Finder:
    """Every module in the course exists, and is an empty package unless `texts` has it."""

    texts, values = {}, {}

    def find_spec(self, name, *_):
        return ModuleSpec(name, self, is_package=True) if name.split(".")[0] == "course" else None

    def create_module(self, spec):
        return None

    def exec_module(self, module):
        module.__builtins__ = vars(builtins) | {"print": self.values.__setitem__}
        exec(self.texts.get(module.__name__, ""), vars(module))


def printed(name, text):
    """Returns what each `print` that ran was given."""
    Finder.texts, Finder.values = {f"course.{name}": text}, {}
    import_module(f"course.{name}")
    for each in [each for each in sys.modules if each.split(".")[0] == "course"]:
        del sys.modules[each]
    return {number: getattr(value, "__name__", value) for number, value in Finder.values.items()}


def count_safe_corrections(name, before, after):
    old, new = printed(name, before), printed(name, after)
    for number, value in old.items():
        assert new.get(number) == value, f"print {number} was given {value}, and now {new.get(number)}"

    changed = [(was, now) for was, now in zip(before.split("\n"), after.split("\n"), strict=True) if was != now]
    for was, now in changed:
        assert looks_same(was, now), f"more than a lookalike changed in {was}"
        assert not any(f"print({number}," in was for number in old), f"the name had a value in {was}"
    return len(changed)


sys.meta_path.insert(0, Finder())
rng, total = seeded_rng(), 0
packages = {f"unit{index}": package(rng, f"unit{index}") for index in range(1000)}
files = {f"{name}/{file}": text for name, texts in packages.items() for file, text in texts.items()}
for options in [], ["--members"]:
    _, patched = patch_files(files, *options, ".")
    for name, texts in packages.items():
        before, after = texts["__init__.py"], patched[f"{name}/__init__.py"]
        try:
            total += count_safe_corrections(name, before, after)
        except AssertionError as error:
            raise SystemExit(f"{error}\n{before}\nbecame\n\n{after}")
assert total > 300, f"only {total} names were corrected"
