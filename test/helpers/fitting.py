"""The models' plain version of which names look the same, which are one slip apart, and which are mixed."""
import re
import string
import unicodedata
from functools import cache
from itertools import permutations, product

AS_LATIN = str.maketrans("ᏟᎪᎢᎠᏏе", "CATDbe")


def looks_same(a, b):
    return a.translate(AS_LATIN) == b.translate(AS_LATIN)


def is_mixed(name):
    return any(char in string.ascii_letters for char in name) and any(ord(char) > 127 for char in name)


def slips_of(name, letters):
    for at in range(len(name) + 1):
        before, after = name[:at], name[at:]
        yield from (before + letter + rest for letter in letters for rest in (after, after[1:]))
        yield before + after[1:]
        yield before + after[1:2] + after[:1] + after[2:]


def size_without_marks(name):
    return sum(not unicodedata.category(char).startswith("M") for char in name)


def typings(name):
    """Returns each way to type the name with its letters and marks apart."""
    split = unicodedata.normalize("NFD", name)
    letters = re.findall(r"\w\W*", split)
    orders = product(*([letter[0] + "".join(marks) for marks in permutations(letter[1:])] for letter in letters))
    return {typing for typing in map("".join, orders) if unicodedata.normalize("NFD", typing) == split}


def is_one_mark_off(typed, meant):
    def less_a_mark(name):
        return {(each[:at], each[at + 1:]) for each in typings(name) for at in range(len(each)) if not size_without_marks(each[at])}

    def whole(name):
        return {(each[:at], each[at:]) for each in typings(name) for at in range(len(each) + 1)}

    return bool(less_a_mark(typed) & (less_a_mark(meant) | whole(meant)) or whole(typed) & less_a_mark(meant))


def is_one_slip(typed, meant):
    forms = [(unicodedata.normalize(form, typed), unicodedata.normalize(form, meant)) for form in ("NFC", "NFD")]
    return any(one in slips_of(other, one) for one, other in forms) or is_one_mark_off(typed, meant)


@cache
def fits(typed, meant):
    return looks_same(typed, meant) or (min(size_without_marks(typed), size_without_marks(meant)) > 1 and is_one_slip(typed, meant))
