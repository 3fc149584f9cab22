#!/usr/bin/env python3
"""Runs generated courses with and without their imports' corrections, to see that those did no harm.

It also runs them after a patch without --members, to see that no use was corrected to a misspelled import.
This has no opinion on which imports should be corrected. Set SEED to try other courses.
"""
import builtins
import re
from types import ModuleType

from helpers.fitting import looks_same
from helpers.program import patch_files
from helpers.seed import seeded_rng

LIBRARIES, LESSONS = ["words", "pets"], ["kit", "quiz", "game"]

# Each family begins with the libraries' member. One of those is also a builtin.
FAMILIES = [["CAT", "ᏟAT", "ᏟAT", "CᎪᎢ"], ["CAT", "ᏟAT", "ᏟAT", "CAB"], ["open", "opеn"]]

# <n> is a name, <l> a library, <e> an earlier lesson and <i> a number that's used nowhere else.
ANYWHERE = ["from <l> import <n>"] * 3 + ["from <l> import (<n> ,<n>,)  # <n>", "print(<i>, <n>)", "print(<i>, <n>)", "<n> = <i>"]
FROM_LESSON = ["from <e> import *", "from <e> import *", "from <e> import <n>", "print(<i>, <e>.<n>)"]
EXPORTS = ["__all__ = ['<n>']", "__all__: tuple = ('<n>', '<n>')", "__all__ = []; __all__ += ['<n>']", "__all__ = names = [] + ['<n>']"]
HEADS = ["def f():", "def f():", "def f(<n>=<i>):", "def f():\nglobal <n>", "def f():\nnonlocal <n>", "class f:"]


def block(rng, choices, depth=0):
    for _ in range(rng.randrange(1, 4)):
        if depth < 2 and rng.random() < 0.3:
            # A name that any class defined would open the siblings of every course in the run.
            head = rng.choice(HEADS)
            body = block(rng, ["print(<i>, <n>)"] if head == "class f:" else ANYWHERE, depth + 1)
            yield "\n".join([head, *body]).replace("\n", "\n  ") + "\nf()"
        else:
            yield f"try: {rng.choice(choices)}\nexcept Exception: pass"


def course(rng):
    """Returns each module's text. A statement that Python refuses is left out."""
    family, numbers = rng.choice(FAMILIES), iter(range(1000))
    texts = {each: f"{family[0]} = '{each}'\n" for each in LIBRARIES}
    for at, module in enumerate(LESSONS):
        choices = {"<n>": family, "<l>": LIBRARIES, "<e>": LESSONS[:at]}
        texts[module] = "".join(f"import {each}\n" for each in LESSONS[:at])
        for template in [*block(rng, ANYWHERE + FROM_LESSON * at), *rng.sample(EXPORTS, rng.random() < 0.2)]:
            statement = re.sub("<[nlei]>", lambda it: str(next(numbers)) if it[0] == "<i>" else rng.choice(choices[it[0]]), template)
            try:
                compile(statement, "<lesson>", "exec")
                texts[module] += statement + "\n"
            except SyntaxError:
                pass
    return texts


def printed(texts, misspelled=None):
    """Returns what each `print` that ran was given, and the value of each name in an `__all__`.

    A library answers to its member's lookalikes, so that a faulty import sets its variable too. Their value is
    `misspelled`, if that's given. What a lesson lacks is None.
    """
    modules, values = {}, {}
    supplied = vars(builtins) | {"print": values.__setitem__, "__import__": lambda name, *_: modules[name]}
    for name, text in texts.items():
        module = modules[name] = ModuleType(name)
        module.__builtins__, module.__getattr__ = supplied, lambda name: getattr(object(), name) if name == "__all__" else None
        exec(text, vars(module))
        values.update({f"{name}.{each}": getattr(module, each) for each in vars(module).get("__all__", [])})
        if name in LIBRARIES:
            member = text.split()[0]
            vars(module).update({each: misspelled or name for family in FAMILIES for each in family if each != member and looks_same(each, member)})
    return values


def words_in(text):
    return set(re.findall(r"\w+", text))


def count_safe_corrections(before, after):
    count, with_old_imports = 0, {}
    for module, text in before.items():
        lines = []
        for old, new in zip(text.split("\n"), after[module].split("\n"), strict=True):
            is_import = " import " in old
            lines.append(old if is_import else new)
            if is_import and old != new:
                count += 1
                assert looks_same(old, new) and old.partition("#")[2] == new.partition("#")[2], f"more than a lookalike changed in {old}"
                assert words_in(new) - words_in(old) <= words_in(before[old.split()[2]]), f"the sibling has no such name: {new}"
        with_old_imports[module] = "\n".join(lines)

    now = printed(after)
    for place, value in printed(with_old_imports).items():
        assert value is None or now.get(place) == value, f"{place} had the value {value}, and now {now.get(place)}"
    return count


def count_corrected_uses(before, after):
    values = printed(after, misspelled="misspelled")
    corrected = [
        int(match[1]) for module in LESSONS for match in re.finditer(r"print\((\d+), .*", after[module]) if match[0] not in before[module]
    ]
    for number in corrected:
        assert values.get(number) != "misspelled", f"print {number} was corrected to a misspelled import"
    return len(corrected)


def patch_and_count(courses, options, count):
    files = {f"{folder}/{module}.py": text for folder, texts in courses.items() for module, text in texts.items()}
    _, patched = patch_files(files, *options, ".")
    total = 0
    for folder, before in courses.items():
        after = {module: patched[f"{folder}/{module}.py"] for module in before}
        try:
            total += count(before, after)
        except (AssertionError, SyntaxError) as error:
            raise SystemExit(f"{error}\n" + "".join(f"# {each}.py\n{before[each]}# became\n{after[each]}" for each in LESSONS))
    return total


rng = seeded_rng()
courses = {str(index): course(rng) for index in range(1000)}
assert (total := patch_and_count(courses, ["--members"], count_safe_corrections)) > 500, f"only {total} imports were corrected"
assert (total := patch_and_count(courses, [], count_corrected_uses)) > 100, f"only {total} uses were corrected"
