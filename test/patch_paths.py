#!/usr/bin/env python3
"""Names lessons by every kind of path, to see that a patch applies and that a path is refused only if it has to be."""
import os
import subprocess
from itertools import product
from pathlib import Path

from helpers.program import apply_patch, complaints_in, read_files, run, write_files

WRONG, RIGHT = "WORD = 1\nᎳORD\n", "WORD = 1\nWORD\n"
FILES = {"a.py": WRONG, "unit/b.py": WRONG, "unit/more../c...py": WRONG, "unit/clean.py": RIGHT}

Path("here/unit/more..").mkdir(parents=True)
Path("here/empty").mkdir()
os.chdir("here")
subprocess.run(["git", "init", "-q"], check=True)

STARTS = ["", "./", ".//", "../here/", "unit/../", f"{os.getcwd()}/", f"/{os.getcwd()}/"]
ENDS = [".", "a.py", "unit/", "unit/./b.py", "unit/more..", "unit/more../c...py", "unit/..", "unit/clean.py", "empty"]


def check(path):
    write_files(FILES)
    is_refused = Path(path).is_absolute() or ".." in Path(path).parts
    reached = {file for file in FILES if Path(file).resolve().is_relative_to(Path(path).resolve())}
    mistakes = sum(FILES[file] == WRONG for file in reached)
    assert run(path, exit_codes=[1 if mistakes else 0]).stdout.count("correction: WORD") == mistakes, "the report is wrong"

    # a.py is patched even if a refused path reached it first.
    patching = run("--patch", path, "a.py", exit_codes=[2 if is_refused else 1])
    corrected = {"a.py"} if is_refused else {"a.py", *reached}
    for tool in (["git", "apply"], ["patch", "-s", "-t", "-p1"]):
        write_files(FILES)
        apply_patch(patching.stdout, tool)
        for file, text in read_files(FILES).items():
            assert text == (RIGHT if file in corrected else FILES[file]), f"{file} is wrong"

    refusal = f"lookalike: {path}: with --patch, name it by a path below the current folder"
    assert complaints_in(patching) == ([refusal] if is_refused else []), complaints_in(patching)


for path in [*map("".join, product(STARTS, ENDS)), "..", "../"]:
    try:
        check(path)
    except AssertionError as error:
        raise SystemExit(f"{path}: {error}")
