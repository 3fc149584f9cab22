#!/usr/bin/env python3
"""Patches a file that's far larger than any lesson: 50,000 lines, with 1,000 slips and a long f-string."""
from helpers.program import patch_files


def lesson(word):
    functions = "".join(
        f"def WORD_{i}_{i}(ᎠᎹ):\n"
        f"    '''ᎳOᎡᎠ_{i}_{i}'''\n"
        f"    # ᎳOᎡᎠ_{i}_{i}\n"
        f"    return [{word if i % 12 == 0 else 'WORD'}_{i}_{i}(each) for each in ᎠᎹ]\n"
        for i in range(12_000)
    )
    return functions + "ᎠᎹ = f'''" + "{ᎠᎹ} and some words\n" * 2000 + "'''\n"


report, patched = patch_files({"large.py": lesson("ᎳOᎡᎠ")}, "large.py")
assert report.count("  correction: ") == 1000, report[-1000:]
assert patched["large.py"] == lesson("WORD")
