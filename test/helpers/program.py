"""Writes lessons, runs the built program on them, applies its patch and reads its report."""
import os
import re
import subprocess
from collections import defaultdict, namedtuple
from pathlib import Path

Run = namedtuple("Run", "exit_code stdout stderr")


class Finding(namedtuple("Finding", "line column title details advice")):
    """`title` is the first line after its place, `advice` is the last line, and `details` has those between."""

    @property
    def name(self):
        return self.title.split()[0]


def write_files(texts):
    for file, text in texts.items():
        Path(file).parent.mkdir(parents=True, exist_ok=True)
        Path(file).write_bytes(text.encode())


def read_files(files):
    return {file: Path(file).read_bytes().decode() for file in files}


def run(*args, exit_codes=(1,)):
    """Fails unless the program ends with one of `exit_codes`."""
    result = subprocess.run([os.environ["PROGRAM"], *args], capture_output=True)
    outcome = Run(result.returncode, result.stdout.decode(), result.stderr.decode())
    assert outcome.exit_code in exit_codes, f"{args} exited with {outcome.exit_code}: {complaints_in(outcome)[:3] or outcome.stderr[-1000:]}"
    return outcome


def complaints_in(outcome):
    return re.findall("(?m)^lookalike:.*", outcome.stderr)


def apply_patch(patch, tool=("patch", "-s", "-p1")):
    assert subprocess.run(tool, input=patch.encode()).returncode == 0, f"{tool[0]} refused the patch"


def patch_files(texts, *args):
    """Writes the files, and has the program patch them. Returns its report, and each file's new text."""
    write_files(texts)
    outcome = run("--patch", *args)
    apply_patch(outcome.stdout)
    return outcome.stderr, read_files(texts)


def findings_in(report):
    """Returns each file's findings, in the report's order."""
    findings = defaultdict(list)
    for file, line, column, title, details, advice in re.findall(r"(?m)^(\S+):(\d+):(\d+): (.*)\n((?: .*\n)*) +(.*)\n", report):
        findings[file].append(Finding(int(line), int(column), title, details, advice))
    return findings
