# Notes

These rules are in the voice of a lesson's author. README.md explains the terms that they use, and has the limits that they point to.

## Rules that must always hold
They cover variables and members alike.

1. My name is never flagged just because it's Cherokee or mixes scripts. There's always another name, visible in the same place,
   that it could be taken for.
2. If two different names look the same and are visible in the same place, I'm told, and shown the characters that differ. The
   exceptions are under [Not reported](README.md#not-reported).
3. I'm offered a correction only when exactly one visible definition fits.
4. A patch changes only the names that it corrects, and adds no `as` to an import. My strings, comments, layout and all other text stay
   exactly as they were.
5. A patch never changes a name that already has a definition, even one that only the file's own imports give it. Nor does it change
   what any other name means, though a corrected import may give a definition to a name that had none. The exceptions are under
   [May be patched wrongly](README.md#may-be-patched-wrongly) and [Imports](README.md#imports).
6. The command never writes to my files, and never runs them.
7. A patch never corrects a mere slip toward a builtin, or in a file that has a stray.
8. Leaving a correction out of the patch never hides its finding, and every other safe correction is still made. But if Python couldn't
   parse the corrected file, that's reported in place of the file's findings and patch. The other exceptions are under
   [Left by hand, though harmless](README.md#left-by-hand-though-harmless).
9. A member's use is corrected only to a member of its own owner, and never if that owner is open. An import is patched only to a
   member of its own sibling that looks the same.
10. A patch never corrects anything to the variable of an import that's unchecked or, with `--members`, in doubt.
    [Imports](README.md#imports) says which misspelled imports this misses.
11. The order in which I name files changes no file's findings.
12. Whether one wrong, missing or extra mark is a slip doesn't depend on the letter under it.
13. No valid name stops a file from being checked.

## Other rules

### Files
- Files are read as Python 3.11. One that its parser, tokenize or symtable refuses is reported, and the others are still checked. But a
  `nonlocal` that has no definition is taken as a use, and other mistakes, such as a `return` outside a function, aren't looked for.
- In a folder, only `.py` files are checked. Links, hidden files and folders, and `site-packages` are skipped. No file is checked twice.
- A file is an `__init__.py` if I name it so, or if its links lead to one.

### Definitions and uses
- Spellings that Python reads as one name, such as `A` and a full-width `Ａ`, are one name. A name looks like its first definition's spelling.
- A variable is one definition however often it's assigned, and one that's hidden by a nearer one isn't visible. Builtins are definitions.
- `x += 1`, `del x`, `global x` and `nonlocal x` are uses, and don't define `x`. Only `global x` hides anything: an enclosing function's `x`.
- In an `__init__.py`, an import from `.card` or `.card.deck`, in any scope, also defines `card` at the top level, unless the file defines
  that name there itself. That `card` counts as imported without `as`.
- `__class__`, `__module__` and `__qualname__` aren't compared with other names, and are never strays. After
  `from __future__ import annotations`, nothing in an annotation's lambda or comprehension is compared.
- In a file with `import *`, a use is reported only if it looks the same as a definition, and is never corrected.

### Lookalikes and slips
- Accents count, but not the order in which one above and one below a letter were typed. An accented letter that's in the table is
  compared whole.
- An invisible character, such as the variation selector U+FE0F, doesn't change how a name looks, unless it's in the table. The report
  shows each one that a lookalike has.
- Two names are also one slip apart if they are so once each accented letter is split into its letter and marks, however it was typed.
  The report then shows them split, with the letter or mark that differs. A Korean syllable isn't split. One wrong mark is a slip even if
  it's below its letter and the right one is above, whatever other marks that letter has.
- A slip needs two characters or more in both names, not counting combining marks (Unicode's category M). So a name such as `Ꭰ` or `Ꭰ́`
  fits another only if they look the same.
- A whole syllable typed in Latin letters (`tsa` for `Ꮳ`) is more than one slip.
- A lookalike doesn't outrank a slip. `ᏟAT` gets no correction where both `CAT` and `HAT` are visible, and both are shown.

### A variable's correction
It's shown, but left out of the patch, if:
- it's between an f-string's braces, or in a `global` or `nonlocal` statement
- the file's text isn't UTF-8
- the file reads the builtin `exec`, `globals`, `locals` or `vars` anywhere, since those can make names as it runs
- it's a `+=` or a `del` that would need a `global` or a `nonlocal` to reach the definition
- it's a `+=` or a `del` of a name that's also in a `nonlocal` statement, anywhere in the file
- the use runs before the definition, as in `verbs = verb.split()`, or comes before its `global` or `nonlocal`. A comprehension's
  loops run before its item, and the `b` of `a if b else c` runs first. What an inner function assigns may be set at any time.
  An annotation runs before its value, and one with no value, as in `verbs: list`, sets nothing.
- it's a mere slip toward a builtin, `True`, `False` or `None`, as from `point` to `print`

If none of those applies, it's left out with the first of these reasons that does:
- It's a mere slip, and the file has a stray anywhere. The reason names the first stray in the text.
- It's in an `__init__.py`, and is a mere slip or has the name of a module that the file's imports may load from its own package. So
  even a lookalike `ᏟAT` is left to me after `from unit.ᏟAT import x` or `from . import ᏟAT as c`.
- It's to the variable of an unchecked import. Whether that name mixes ASCII letters with other characters goes by how Python reads it.

### Owners and members
- A use is compared with the members of its owner alone. It's reported if it's no member and one fits it, and it's never a stray.
  Assigning an attribute isn't a use, but `+=` and `del` are.
- A file that can't be read is no sibling.
- A file is in the folder that I name it by, and in the one that its links lead to. If those have different files called words.py,
  neither is its sibling.
- `self` is a method's first parameter, by any name, if it's never set again. A method is a `def` in the class's body that isn't static.
  An annotated `self.X` is a member too. Two members that look the same are reported once, as a pair, even if the class is open.
- Calling a class goes by its own `__init__`, less `self`, only if that's set just once, by `def`. Otherwise its keywords aren't checked.
- A name leads to an owner only if its variable is set just once: by `def`, `class`, `import words` or an import from a sibling, with or
  without `as`, through any chain of siblings.
  - `+=` sets a variable. `del`, an annotation with no value, and `words.ask = ...` don't.
  - A name leads nowhere while it still means something else: a global or a builtin before a class's body sets it, or a builtin before
    the file does.
  - `from . import words` and `kit.words.X` aren't checked.
- An owner is open to a use if:
  - the owner, or the `__init__` called, has a decorator, a base class (even `object`), a metaclass, `__getattr__` or a `**` parameter
  - its file or the use's has `import *`, or reads the builtin `exec`, `globals`, `locals`, `vars` or `setattr`
  - the use isn't a keyword, and any checked file assigns an attribute of that name, or defines it in a class's body

### A member's correction
It's left out of the patch, with the first reason that applies, if:
- it's in an f-string, or the file isn't UTF-8. A file of plain ASCII that declares another encoding takes only ASCII corrections.
- it's a mere slip
- it's an import without `as`, and renaming its variable could change what another name means (see below)
- it's a keyword, and the call would give that parameter twice once all of its keywords were corrected, by hand or not. Only the
  arguments that are written out count, and not `*rest` or `**options`.
- the member is the variable of an unchecked import

### A reported import
- If an import is in doubt, so is each variable that's imported from its own under the same name, through any chain of siblings. A use,
  of a member or not, whose correction would be such a variable gets none. I'm told to mend the import, in place of any other reason.
- Correcting `from words import ᎳORDS` to `WORDS` is left to me, as "it also names a variable here", if:
  - the file uses, declares or sets that variable anywhere else, except in imports that get the same correction. It isn't the same if
    an unchecked import holds back one and not the other.
  - it's a top-level variable, and its name is a string anywhere in the value of a top-level `=` or `+=` of `__all__`, in its file or in
    a sibling that gets it by `import *`
  - the import would set a `WORDS` that's already defined, unless that's set just once, by importing the same member, and is no builtin's name
  - it's in an `__init__.py` whose other imports may load a module `WORDS` from its own package
  - the import would hide an outer or builtin `WORDS` from a use of it, even one that the patch itself corrects to `WORDS`
  - two different variables would become one, and their imports aren't all from one sibling
  - a sibling imports that variable, or uses it as `quiz.ᎳORDS`, even after `from . import quiz`
  - a sibling gets the variable by `import *`, through any chain, and has a `ᎳORDS` that may mean it, or a top-level or builtin `WORDS`.
    If any of those siblings has a second `import *`, a `WORDS` with no definition counts too.

Both rules have exceptions, under [Imports](README.md#imports).
