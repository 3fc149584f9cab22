# Notes

## Rules that must always hold
1. My name is never flagged just because it's Cherokee or mixes scripts. There's always another name, visible in the same place,
   that it could be taken for.
2. If two different names look the same and are visible in the same place, I'm told, and shown the characters that differ.
3. I'm offered a correction only when exactly one visible definition fits.
4. A patch changes only the names that it corrects. My strings, comments and all other text stay exactly as they were.
5. A patch never changes a name that already has a definition, or what any other name means.
6. The command never writes to my files, and never runs them.
7. A patch never corrects a mere slip toward a builtin, or in a file that has a stray.
8. Leaving a correction out of the patch never hides its finding, and every other safe correction is still made.

## Other rules
- Files are read as Python 3.11. One that its parser, tokenize or symtable refuses is reported, and the others are still checked. But a
  `nonlocal` that has no definition is taken as a use, and other mistakes, such as a `return` outside a function, aren't looked for.
- Spellings that Python reads as one name, such as `A` and a full-width `Ａ`, are one name. A name looks like its first definition's spelling.
- A variable is one definition however often it's assigned, and one that's hidden by a nearer one isn't visible. Builtins are definitions.
- `x += 1`, `del x`, `global x` and `nonlocal x` are uses, and don't define `x`. Only `global x` hides anything: an enclosing function's `x`.
- Attributes and keyword arguments aren't checked, so `self.ᏟAT`, `f(ᏟAT=1)` and a method `__inіt__` with a Cyrillic `і` aren't reported.
- `__class__`, `__module__` and `__qualname__` aren't compared with other names. After `from __future__ import annotations`, nor is
  anything in an annotation's lambda or comprehension.
- The code between an f-string's braces is part of the string. A use there is reported, and left out of the patch.
- Accents count, but not the order in which one above and one below a letter were typed. An accented letter that's in the table is
  compared whole.
- An invisible character, such as the variation selector U+FE0F, doesn't change how a name looks, unless it's in the table. The report
  shows each one that a lookalike has.
- A use that has no definition *fits* a definition if the two look the same by the table, or are one *slip* apart: one character is
  wrong, missing or extra, or two neighbors are swapped. A whole syllable typed in Latin letters (`tsa` for `Ꮳ`) is more than one slip.
  A *mere slip* is one that doesn't also look the same.
- A lookalike doesn't outrank a slip. `ᏟAT` gets no correction where both `CAT` and `HAT` are visible, and both are shown.
- A slip needs two characters or more in both names, not counting combining marks (Unicode's category M). So a name such as `Ꭰ` or `Ꭰ́`
  fits another only if they look the same. In longer names, a wrong, missing or extra mark is a slip.
- A *stray* is a use that has no definition and that no visible definition fits. It isn't reported. `__class__`, `__module__` and
  `__qualname__` are never strays.
- Two confusable definitions get no correction, since either could be the one that was meant.
- In a file with `import *`, a use is reported only if it looks the same as a definition, and is never corrected.
- A correction is shown, but left out of the patch, if:
  - it's in an f-string, or in a `global` or `nonlocal` statement
  - the file's text isn't UTF-8
  - the file reads the builtin `exec`, `globals`, `locals` or `vars` anywhere, since those can make names as it runs
  - it's a `+=` or a `del` that would need a `global` or a `nonlocal` to reach the definition
  - it's a `+=` or a `del` of a name that's also in a `nonlocal` statement, anywhere in the file
  - the use runs before the definition, as in `verbs = verb.split()`, or comes before its `global` or `nonlocal`. A comprehension's
    loops run before its item, and the `b` of `a if b else c` runs first. What an inner function assigns may be set at any time.
    An annotation runs before its value, and one with no value, as in `verbs: list`, sets nothing.
  - it's a mere slip toward a builtin, `True`, `False` or `None`, as from `point` to `print`. A use that looks the same as one is patched.
  - it's a mere slip, and the file has a stray anywhere. The reason names the first stray in the text, and is given only if no other
    applies. A use that looks the same as its definition is still patched.
- If Python couldn't parse the corrected file, that's reported in place of the file's findings and patch. This is the one exception
  to rule 8.
- In a folder, only `.py` files are checked. Links, hidden files and folders, and `site-packages` are skipped. No file is checked twice.
- `--table` replaces the standard table, and doesn't add to it.
