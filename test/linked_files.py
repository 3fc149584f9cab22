#!/usr/bin/env python3
"""Reaches lessons through links, in every order, to see that the same siblings and packages are found."""
import re
from itertools import permutations
from pathlib import Path

from helpers.program import run, write_files

write_files({"unit/quiz.py": "import words\nwords.ᏟAT\n", "shared/vocab.py": "CAT = 1\n", "old/words.py": "CᎪᎢ = 1\n"})
Path("unit/words.py").symlink_to("../shared/vocab.py")
Path("shared/words.py").hardlink_to("shared/vocab.py")
Path("shared/quiz.py").hardlink_to("unit/quiz.py")
Path("old/quiz.py").symlink_to("../unit/quiz.py")
Path("archive").symlink_to("old")


def expect_corrections(paths, expected):
    for order in permutations(paths.split()):
        outcome = run("--members", *order, exit_codes=[1 if expected else 0])
        assert not outcome.stderr and re.findall("correction: (.*)", outcome.stdout) == expected, f"{order}: {outcome}"


expect_corrections("unit/quiz.py shared/vocab.py old/words.py", [])
expect_corrections("unit/quiz.py unit/words.py shared/vocab.py", ["CAT"])
expect_corrections("unit/quiz.py shared", ["CAT"])
expect_corrections("unit/quiz.py old/quiz.py old/words.py", ["CᎪᎢ"])
expect_corrections("archive/quiz.py ./archive/words.py", ["CᎪᎢ"])

# The quiz is in two folders, which have different words.
expect_corrections("unit/quiz.py unit/words.py old/quiz.py old/words.py", [])

# A package is one under any of its names.
write_files({"unit/__init__.py": "from .card import Card\ncard\n"})
Path("shared/start.py").hardlink_to("unit/__init__.py")
Path("old/start.py").symlink_to("../unit/__init__.py")
expect_corrections("shared/start.py unit/__init__.py", [])
expect_corrections("old/start.py", [])
