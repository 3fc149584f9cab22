#!/usr/bin/env python3
"""Patches a file that's far larger than any lesson: 50,000 lines, with 1,000 slips and a long f-string."""
import os
import subprocess
from pathlib import Path


def lesson(word):
    functions = "".join(
        f"def WORD_{i}_{i}(ᎠᎹ):\n"
        f"    '''ᎳOᎡᎠ_{i}_{i}'''\n"
        f"    # ᎳOᎡᎠ_{i}_{i}\n"
        f"    return [{word if i % 12 == 0 else 'WORD'}_{i}_{i}(each) for each in ᎠᎹ]\n"
        for i in range(12_000)
    )
    return (functions + "ᎠᎹ = f'''" + "{ᎠᎹ} and some words\n" * 2000 + "'''\n").encode()


Path("large.py").write_bytes(lesson("ᎳOᎡᎠ"))
run = subprocess.run([os.environ["PROGRAM"], "--patch", "large.py"], capture_output=True)
assert run.returncode == 1 and run.stderr.count(b"  correction: ") == 1000, run.stderr[-1000:]
subprocess.run(["patch", "-s", "-p1"], input=run.stdout, check=True)
assert Path("large.py").read_bytes() == lesson("WORD")
