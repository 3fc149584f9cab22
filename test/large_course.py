#!/usr/bin/env python3
"""Patches a course that's far larger than any real one: 60,000 lines, 2,000 lookalikes and a chain of 1,000 siblings."""
from helpers.program import patch_files

COUNT, CHAIN = 10_000, 1000


def course(word):
    typed = [(i, word if i % 20 == 0 else "WORD") for i in range(COUNT)]
    return {
        "words.py": "".join(f"def WORD_{i}_{i}(WORD):\n    pass\n" for i in range(COUNT)),
        "card.py": "class Card:\n" + "".join(f"    def WORD_{i}_{i}(self):\n        self.{each}_{i}_{i}\n" for i, each in typed),
        "quiz.py": f"from kit{CHAIN - 1} import words, ᎳORD_1_1\nWORD_1_1\n"
        + "".join(f"words.{each}_{i}_{i}, words.WORD_{i}_{i}({each}=1)\n" for i, each in typed),
        "drill.py": "".join(f"from words import {each}_{i}_{i}\n" for i, each in typed),
        "review.py": "from drill import *\nWORD_0_0\n",
        "kit0.py": "import words\nfrom words import ᎳORD_1_1\n",
        **{f"kit{i}.py": f"from kit{i - 1} import words, ᎳORD_1_1\n" for i in range(1, CHAIN)},
    }


report, patched = patch_files(course("ᎳOᎡᎠ"), "--members", ".")
assert report.count("  correction: ") == 2000, report[-1000:]
assert report.count("mend the import") == report.count("also names a variable") == 1
assert patched == course("WORD")
