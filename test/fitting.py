"""The models' plain version of which names look the same, which are one slip apart, and which are mixed."""
import string
import unicodedata
from functools import cache

AS_LATIN = str.maketrans("ᏟᎪᎢᎠᏏе", "CATDbe")


def looks_same(a, b):
    return a.translate(AS_LATIN) == b.translate(AS_LATIN)


def is_mixed(name):
    return any(char in string.ascii_letters for char in name) and any(ord(char) > 127 for char in name)


def slips_of(name, letters):
    for at in range(len(name) + 1):
        before, after = name[:at], name[at:]
        yield from (before + letter + rest for letter in letters for rest in (after, after[1:]))
        yield before + after[1:]
        yield before + after[1:2] + after[:1] + after[2:]


def size_without_marks(name):
    return sum(not unicodedata.category(char).startswith("M") for char in name)


@cache
def fits(typed, meant):
    return looks_same(typed, meant) or (min(size_without_marks(typed), size_without_marks(meant)) > 1 and typed in slips_of(meant, typed))
