#!/usr/bin/env python3
"""Reads each corrected lesson with Python's compiler, to see that the patch did no harm.

This has no opinion on what should be corrected, so it doesn't share a mistake in those rules.
"""
import builtins
import io
import tokenize

from helpers.bytecode import Variable, accesses
from helpers.program import patch_files
from helpers.random_lessons import lessons
from helpers.seed import seeded_rng


def text_around_names(source):
    lines = source.split("\n")
    for token in reversed(list(tokenize.generate_tokens(io.StringIO(source).readline))):
        if token.type == tokenize.NAME:
            (row, start), (_, end) = token.start, token.end
            lines[row - 1] = lines[row - 1][:start] + "<name>" + lines[row - 1][end:]
    return lines


def count_safe_corrections(before, after):
    assert text_around_names(before) == text_around_names(after), "more than names changed"

    old, new = (list(accesses(compile(source, "<lesson>", "exec"))) for source in (before, after))
    defined = {each.variable for each in old if each.kind == "define"} | {Variable((), name) for name in dir(builtins)}
    corrections = 0
    for was, now in zip(old, new, strict=True):
        if was.variable in defined:
            assert now == was, f"{was} had a definition, and became {now}"
        elif now.variable.name == was.variable.name:
            assert now.variable not in defined, f"{was} wasn't corrected, but now means {now}"
        else:
            corrections += 1
    return corrections


texts = lessons(seeded_rng(), 1000)
_, patched = patch_files(texts, "lessons")
total = 0
for file, before in texts.items():
    after = patched[file]
    try:
        total += count_safe_corrections(before, after)
    except (AssertionError, SyntaxError) as error:
        raise SystemExit(f"{file}: {error}\n{before}\nbecame\n\n{after}")
assert total > 1000, f"only {total} names were corrected"
