#!/usr/bin/env python3
"""Patches a course that's far larger than any real one: 60,000 lines, 2,000 lookalikes and a chain of 1,000 siblings."""
import os
import subprocess
from pathlib import Path

COUNT, CHAIN = 10_000, 1000


def course(word):
    typed = [(i, word if i % 20 == 0 else "WORD") for i in range(COUNT)]
    return {
        "words.py": "".join(f"def WORD_{i}_{i}(WORD):\n    pass\n" for i in range(COUNT)),
        "card.py": "class Card:\n" + "".join(f"    def WORD_{i}_{i}(self):\n        self.{each}_{i}_{i}\n" for i, each in typed),
        "quiz.py": f"from kit{CHAIN - 1} import words, ᎳORD_1_1\nWORD_1_1\n"
        + "".join(f"words.{each}_{i}_{i}, words.WORD_{i}_{i}({each}=1)\n" for i, each in typed),
        "drill.py": "".join(f"from words import {each}_{i}_{i}\n" for i, each in typed),
        "review.py": "from drill import *\nWORD_0_0\n",
        "kit0.py": "import words\nfrom words import ᎳORD_1_1\n",
        **{f"kit{i}.py": f"from kit{i - 1} import words, ᎳORD_1_1\n" for i in range(1, CHAIN)},
    }


for file, text in course("ᎳOᎡᎠ").items():
    Path(file).write_text(text, encoding="utf-8")
run = subprocess.run([os.environ["PROGRAM"], "--members", "--patch", "."], capture_output=True)
assert run.returncode == 1 and run.stderr.count(b"  correction: ") == 2000, run.stderr[-1000:]
assert run.stderr.count(b"mend the import") == run.stderr.count(b"also names a variable") == 1
subprocess.run(["patch", "-s", "-p1"], input=run.stdout, check=True)
assert all(Path(file).read_text(encoding="utf-8") == text for file, text in course("WORD").items())
