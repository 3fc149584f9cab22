#!/usr/bin/env python3
"""Names lessons by every kind of path, to see that a patch applies and that a path is refused only if it has to be."""
import os
import subprocess
from itertools import product
from pathlib import Path

WRONG, RIGHT = "WORD = 1\nᎳORD\n", "WORD = 1\nWORD\n"
FILES = {"a.py": WRONG, "unit/b.py": WRONG, "unit/more../c...py": WRONG, "unit/clean.py": RIGHT}

Path("here/unit/more..").mkdir(parents=True)
Path("here/empty").mkdir()
os.chdir("here")
subprocess.run(["git", "init", "-q"], check=True)

STARTS = ["", "./", ".//", "../here/", "unit/../", f"{os.getcwd()}/", f"/{os.getcwd()}/"]
ENDS = [".", "a.py", "unit/", "unit/./b.py", "unit/more..", "unit/more../c...py", "unit/..", "unit/clean.py", "empty"]


def write_files():
    for file, text in FILES.items():
        Path(file).write_text(text, encoding="utf-8")


def run(*args):
    return subprocess.run([os.environ["PROGRAM"], *args], capture_output=True)


def check(path):
    write_files()
    is_refused = Path(path).is_absolute() or ".." in Path(path).parts
    reached = {file for file in FILES if Path(file).resolve().is_relative_to(Path(path).resolve())}
    assert run(path).stdout.count(b"correction: WORD") == sum(FILES[file] == WRONG for file in reached), "the report is wrong"

    # a.py is patched even if a refused path reached it first.
    patching = run("--patch", path, "a.py")
    corrected = {"a.py"} if is_refused else {"a.py", *reached}
    for tool in (["git", "apply"], ["patch", "-s", "-t", "-p1"]):
        write_files()
        assert subprocess.run(tool, input=patching.stdout).returncode == 0, f"{tool[0]} refused the patch"
        for file, text in FILES.items():
            assert Path(file).read_text(encoding="utf-8") == (RIGHT if file in corrected else text), f"{file} is wrong"

    complaints = [line for line in patching.stderr.decode().splitlines() if line.startswith("lookalike:")]
    refusal = f"lookalike: {path}: with --patch, name it by a path below the current folder"
    assert (patching.returncode, complaints) == ((2, [refusal]) if is_refused else (1, [])), complaints


for path in [*map("".join, product(STARTS, ENDS)), "..", "../"]:
    try:
        check(path)
    except AssertionError as error:
        raise SystemExit(f"{path}: {error}")
