#!/usr/bin/env python3
"""Puts odd but valid names in every place that Python has for one, to see that each file is still checked.

Set SEED to try other lessons.
"""
import keyword
import re
import sys
import warnings

from helpers.program import findings_in, run, write_files
from helpers.random_lessons import STATEMENTS, fill
from helpers.seed import seeded_rng

IN_NAMES = [char for char in map(chr, range(sys.maxunicode + 1)) if f"a{char}".isidentifier()]

# These are the characters that tokenize doesn't take for part of a name.
UNUSUAL = [char for char in IN_NAMES if not re.match(r"\w", char)]

# Each of these could be taken for part of a number, a string or a keyword.
PIECES = ["1", "0", "1_0", "0x", "e", "e5", "j", "J", "_", "__", "f", "rb", "if", "or", "Ꭰ", "\u0301", "१", "℘", "\u1885", "·"]

# With a full-width first letter, a keyword is a name. Python's compiler gives the others to scopes and variables of its own.
WHOLE = [chr(ord(each[0]) + 0xFEE0) + each[1:] for each in keyword.kwlist] + ["match", "case", "top", "listcomp", "__class__", "__all__"]

TEMPLATES = STATEMENTS + [
    "<n>.<n>(<n>=<n>.<n>)", "<n>.<n>.<n> = <n>.<n>", "<n>.<n>-5", "del <n>.<n>", "1if <n>.<n> else 0x1for <n>", "f'{<n>.<n>(<n>=1):{<n>}}'",
    "import <n>.<n> as <n>", "from .<n>.<n> import <n>", "from <n> import <n>, <n> as <n>", "match <n>:\n  case <n>.<n>(<n>={**<n>}): pass",
    "class <n>:\n  def <n>(<n>, <n>):\n    <n>.<n> = <n>.<n>",
] * 3

warnings.simplefilter("ignore", SyntaxWarning)
warnings.simplefilter("ignore", DeprecationWarning)


def name(rng):
    while True:
        found = "".join(rng.choice(rng.choice([PIECES] * 4 + [UNUSUAL, IN_NAMES])) for _ in range(rng.randrange(1, 5)))
        if found.isidentifier():
            return rng.choice(WHOLE) if rng.random() < 0.2 else found


def lesson(rng):
    """Keeps each statement that Python accepts."""
    names, text = [name(rng) for _ in range(4)], ""
    for _ in range(10):
        try:
            compile(longer := text + fill(rng, names, rng.choice(TEMPLATES)) + "\n", "<lesson>", "exec")
            text = longer
        except SyntaxError:
            pass
    return text


rng = seeded_rng()
texts = {f"{index}/__init__.py" if index % 2 else f"{index}/quiz.py": lesson(rng) for index in range(1000)}
texts["unusual/quiz.py"] = "".join(f"a{char}1.join\n" for char in UNUSUAL)
write_files({file: f"WORD = 1\n{text}ᎳORD\n" for file, text in texts.items()})

for options in [], ["--members"]:
    found = {
        (file, each.line) for file, findings in findings_in(run(*options, ".").stdout).items()
        for each in findings if (each.column, each.title) == (1, "ᎳORD isn't defined here")
    }
    assert found == {(f"./{file}", text.count("\n") + 2) for file, text in texts.items()}, "a file's last line wasn't checked"
