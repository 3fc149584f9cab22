#!/usr/bin/env python3
"""Compares the built program with a plain model, on generated lessons.

The model knows nothing about scopes. It runs each lesson, and sees which names have a value where.
"""
import re
from itertools import combinations

from helpers.fitting import fits, looks_same
from helpers.program import findings_in, patch_files
from helpers.seed import seeded_rng

NAMES = ["CAT", "ᏟAT", "CᎪᎢ", "HAT", "CATS", "ACT", "ᎠᎹ", "DᎹ", "ᎠᏓ", "ᎣᏏᏲ", "ᎣᏏ", "A", "Ꭺ", "B"]
NAMES += ["Ꭰ\u0301", "Ꮉ\u0301", "Ꭰ\u0331\u0301", "ᎠᎹ\u0301", "ᎠᎹ\u0300"]

# Each is written as Python reads it.
TONES = ["ama", "am\xe1", "am\xe0", "ama\u030b", "am\u1ea1\u0301", "am\xe1\u0300", "am\xe0\u0302", "amv\u0301", "a\u1e3fa", "\xe1", "v\u0301"]
TONES += ["ᎠᎹ\u0323\u0301", "ᎠᎹ\u0301\u0300", "ᎠᎹ\u0300\u0302", "ᎠᎹ\u0301"]


def add_scope(rng, family, lines, depth):
    """Adds a scope whose variables each hold the number of the line that defines them."""
    indent = "  " * depth
    names = rng.sample(family, rng.randrange(5))
    if depth and names and rng.random() < 0.4:
        lines.append(f"{indent}global {names.pop()}")
    for name in names:
        lines.append(f"{indent}{name} = {len(lines) + 1}")
    for _ in range(rng.randrange(3) if depth < 3 else 0):
        name, is_class = f"scope_{len(lines)}", rng.random() < 0.4
        lines.append(f"{indent}class {name}:" if is_class else f"{indent}def {name}():")
        add_scope(rng, family, lines, depth + 1)
        if not is_class:
            lines.append(f"{indent}{name}()")
    lines.append(f"{indent}USE")


def visible_at_each_use(family, lines):
    """Runs the lesson. Returns, for the line of each USE, the names that have a value there."""
    seen, probing = {}, []
    for number, line in enumerate(lines, 1):
        if not line.endswith("USE"):
            probing.append(line)
            continue
        seen[number], indent = {}, line.removesuffix("USE")
        for name in family:
            probing += [f"{indent}try: seen[{number}]['{name}'] = {name}", f"{indent}except NameError: pass"]
    exec("\n".join(probing), {"seen": seen})
    return seen


def make_lesson(rng, family, file):
    """Returns a lesson, the same lesson once it's patched, and the findings that it should have."""
    lines = []
    add_scope(rng, family, lines, 0)
    seen = visible_at_each_use(family, lines)
    typed_on = {number: rng.choice(family) for number in seen}

    # A global declaration is a use too. Its scope ends with the next USE at its depth.
    declarations = {}
    for number, line in enumerate(lines, 1):
        if declaration := re.fullmatch(r"( *)global (.*)", line):
            indent, typed = declaration.groups()
            declarations[number] = typed, seen[min(end for end in seen if end > number and lines[end - 1] == f"{indent}USE")]

    uses = [*((typed_on[number], seen[number]) for number in seen), *declarations.values()]
    has_stray = any(typed not in visible and not any(fits(typed, name) for name in visible) for typed, visible in uses)

    patched, findings = list(lines), set()
    for number, visible in seen.items():
        for (a, line_a), (b, line_b) in combinations(sorted(visible.items(), key=lambda item: item[1]), 2):
            if looks_same(a, b):
                findings.add((file, line_b, b, ((a, line_a),), "no correction"))

        typed = corrected = typed_on[number]
        fitting = sorted((name, line) for name, line in visible.items() if fits(typed, name))
        if typed not in visible and fitting:
            if len(fitting) > 1:
                advice = "no correction"
            elif has_stray and not looks_same(typed, fitting[0][0]):
                advice = "correction by hand"
            else:
                advice, corrected = "correction", fitting[0][0]
            findings.add((file, number, typed, tuple(fitting), advice))
        template = lines[number - 1].replace("USE", f"print({{}}, '{typed}')  # {typed}")
        lines[number - 1], patched[number - 1] = template.format(typed), template.format(corrected)

    # A declaration is never patched.
    for number, (typed, visible) in declarations.items():
        fitting = sorted((name, line) for name, line in visible.items() if fits(typed, name))
        if typed not in visible and fitting:
            findings.add((file, number, typed, tuple(fitting), "correction by hand" if len(fitting) == 1 else "no correction"))
    return "\n".join(lines) + "\n", "\n".join(patched) + "\n", findings


def summary(file, finding):
    others = sorted((other, int(at)) for other, at in re.findall(r"(\S+) \(line (\d+)\)", finding.title + finding.details))
    return file, finding.line, finding.name, tuple(others), finding.advice.split(":")[0]


rng, texts, expected_texts, expected = seeded_rng(), {}, {}, set()
for index in range(1500):
    file = f"lessons/{index}.py"
    texts[file], expected_texts[file], findings = make_lesson(rng, NAMES if index < 1000 else TONES, file)
    expected |= findings

report, patched = patch_files(texts, "lessons")
actual = [summary(file, each) for file, findings in findings_in(report).items() for each in findings]
assert sorted(actual) == sorted(expected), f"missed {sorted(expected - {*actual})[:3]}, added {sorted({*actual} - expected)[:3]}"
assert {finding[-1] for finding in actual} == {"correction", "correction by hand", "no correction"}

for file, text in expected_texts.items():
    assert patched[file] == text, f"{file} was patched wrongly"
