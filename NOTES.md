# Notes

## Open questions
- Should a lookalike in unit/\_\_init\_\_.py be patched even if the file's own import defines it, as `from unit.ᏟAT import x` defines `ᏟAT`?
  The ticket says that a lookalike is still patched, but that would break a working package, against rules 5 and 14. So it's left to me.

## Rules that must always hold
1. My name is never flagged just because it's Cherokee or mixes scripts. There's always another name, visible in the same place,
   that it could be taken for.
2. If two different names look the same and are visible in the same place, I'm told, and shown the characters that differ.
3. I'm offered a correction only when exactly one visible definition fits.
4. A patch changes only the names that it corrects. My strings, comments and all other text stay exactly as they were.
5. A patch never changes a name that already has a definition, or what any other name means.
6. The command never writes to my files, and never runs them.
7. A patch never corrects a mere slip toward a builtin, or in a file that has a stray.
8. Leaving a correction out of the patch never hides its finding, and every other safe correction is still made.
9. A member's use is corrected only to a member of its own owner, and never if that owner is open.
10. With `--members`, a patch never spreads the spelling of an import that's in doubt.
11. The order in which I name files changes no file's findings.
12. An import is corrected only to a member of its own sibling that looks the same.
13. A patch adds no `as`, and leaves an import's layout and comments as they were.
14. A patch never changes a use of a name that the file's own imports define.
15. A patch never corrects anything to the variable of an unchecked import.
16. Whether one wrong, missing or extra mark is a slip doesn't depend on the letter under it.
17. No valid name stops a file from being checked.

Rules 1 to 8 cover members too. Under rule 5, a corrected import may give a definition to a name that had none.

## Other rules
- Files are read as Python 3.11. One that its parser, tokenize or symtable refuses is reported, and the others are still checked. But a
  `nonlocal` that has no definition is taken as a use, and other mistakes, such as a `return` outside a function, aren't looked for.
- Spellings that Python reads as one name, such as `A` and a full-width `Ａ`, are one name. A name looks like its first definition's spelling.
- A variable is one definition however often it's assigned, and one that's hidden by a nearer one isn't visible. Builtins are definitions.
- `x += 1`, `del x`, `global x` and `nonlocal x` are uses, and don't define `x`. Only `global x` hides anything: an enclosing function's `x`.
- In an `__init__.py`, an import from `.card` or `.card.deck`, in any scope, also defines `card` at the top level, unless the file defines
  that name there itself. A file is an `__init__.py` if I name it so, or if its links lead to one.
- Attributes and keyword arguments are checked only with `--members`. A method `__inіt__` with a Cyrillic `і` is never reported.
- `__class__`, `__module__` and `__qualname__` aren't compared with other names. After `from __future__ import annotations`, nor is
  anything in an annotation's lambda or comprehension.
- The code between an f-string's braces is part of the string. A use there is reported, and left out of the patch.
- Accents count, but not the order in which one above and one below a letter were typed. An accented letter that's in the table is
  compared whole.
- An invisible character, such as the variation selector U+FE0F, doesn't change how a name looks, unless it's in the table. The report
  shows each one that a lookalike has.
- A use that has no definition *fits* a definition if the two look the same by the table, or are one *slip* apart: one character is
  wrong, missing or extra, or two neighbors are swapped. A whole syllable typed in Latin letters (`tsa` for `Ꮳ`) is more than one slip.
  A *mere slip* is one that doesn't also look the same.
- Two names are also one slip apart if they are so once each accented letter is split into its letter and marks, however it was typed.
  The report then shows them split, with the letter or mark that differs. A Korean syllable isn't split. One wrong mark is a slip even if
  it's below its letter and the right one is above, whatever other marks that letter has.
- A lookalike doesn't outrank a slip. `ᏟAT` gets no correction where both `CAT` and `HAT` are visible, and both are shown.
- A slip needs two characters or more in both names, not counting combining marks (Unicode's category M). So a name such as `Ꭰ` or `Ꭰ́`
  fits another only if they look the same. In longer names, a wrong, missing or extra mark is a slip.
- A *stray* is a use that has no definition and that no visible definition fits. It isn't reported. `__class__`, `__module__` and
  `__qualname__` are never strays.
- Two confusable definitions get no correction, since either could be the one that was meant.
- In a file with `import *`, a use is reported only if it looks the same as a definition, and is never corrected.
- A correction is shown, but left out of the patch, if:
  - it's in an f-string, or in a `global` or `nonlocal` statement
  - the file's text isn't UTF-8
  - the file reads the builtin `exec`, `globals`, `locals` or `vars` anywhere, since those can make names as it runs
  - it's a `+=` or a `del` that would need a `global` or a `nonlocal` to reach the definition
  - it's a `+=` or a `del` of a name that's also in a `nonlocal` statement, anywhere in the file
  - the use runs before the definition, as in `verbs = verb.split()`, or comes before its `global` or `nonlocal`. A comprehension's
    loops run before its item, and the `b` of `a if b else c` runs first. What an inner function assigns may be set at any time.
    An annotation runs before its value, and one with no value, as in `verbs: list`, sets nothing.
  - it's a mere slip toward a builtin, `True`, `False` or `None`, as from `point` to `print`. A use that looks the same as one is patched.
  - it's a mere slip, and the file has a stray anywhere. The reason names the first stray in the text, and is given only if none
    above applies. A use that looks the same as its definition is still patched.
  - it's in an `__init__.py`, and is a mere slip or has the name of a module that the file's other imports may load from its own package,
    as `from unit.card import Card` and `from . import card as c` do. This reason too is given only if none above applies.
  - it's to the variable of an unchecked import, and no other reason applies
- An import without `as` is *unchecked* if its variable's name, as Python reads it, has both an ASCII letter and a character outside
  ASCII, unless `--members` finds that the sibling it names defines that name at the top level, other than by an import. The `card` that an
  `__init__.py` gets from `.card` counts as imported without `as`.
- If Python couldn't parse the corrected file, that's reported in place of the file's findings and patch. This is the one exception
  to rule 8.
- In a folder, only `.py` files are checked. Links, hidden files and folders, and `site-packages` are skipped. No file is checked twice.
- `--table` replaces the standard table, and doesn't add to it.

## Rules for `--members`
- A use is compared with the *members* of its *owner* alone. It's reported if it's no member and one fits it, and it's never a stray.
  Assigning an attribute isn't a use, but `+=` and `del` are. Names that begin with two underscores aren't compared.
- A *sibling* owns `words.X`, `from words import X` and `from .words import X`. Its members are its top-level definitions. It's the
  words.py in the same folder, if that's being checked and can be read.
  - A file is in the folder that I name it by, and in the one that its links lead to. If those have different files called words.py,
    neither is its sibling.
- A class owns `self.X`, where `self` is a method's first parameter, by any name, and is never set again. A method is a `def` in the
  class's body that isn't static. The members are the body's definitions and each `self.X` that's assigned or annotated. Two that look
  the same are reported once, as a pair, even if the class is open.
- A function owns the keywords in `ask(...)` and `words.ask(...)`. Its members are the parameters that a keyword can give. Calling a class
  goes by its own `__init__`, less `self`, if that's set just once, by `def`. Otherwise its keywords aren't checked.
- A name leads to an owner only if its variable is set just once: by `def`, `class`, `import words` or an import from a sibling, with or
  without `as`, through any chain of siblings.
  - `+=` sets a variable. `del`, an annotation with no value, and `words.ask = ...` don't.
  - A name leads nowhere while it still means something else: a global or a builtin before a class's body sets it, or a builtin before
    the file does.
  - `from . import words`, `kit.words.X`, `Card.X` and the keywords of `self.show(...)` aren't checked.
- An owner is *open* to a use in the cases below. Then the use is reported only if it looks the same as a member, and is never corrected.
  - The owner, or the `__init__` called, has a decorator, a base class (even `object`), a metaclass, `__getattr__` or a `**` parameter.
  - Its file or the use's has `import *`, or reads the builtin `exec`, `globals`, `locals`, `vars` or `setattr`.
  - The use isn't a keyword, and any checked file assigns an attribute of that name, or defines it in a class's body.
- If exactly one member fits, it's patched. But it's left out of the patch, with the first reason that applies, if:
  - it's in an f-string, or the file isn't UTF-8. A file of plain ASCII that declares another encoding takes only ASCII corrections.
  - it's a mere slip
  - it's an import without `as`, and renaming its variable could change what another name means (see the last rule)
  - it's a keyword, and the call would give that parameter twice once all of its keywords were corrected, by hand or not. Only the
    arguments that are written out count, and not `*rest` or `**options`.
  - the member is the variable of an unchecked import
- The variable of a reported import that has no `as` is *in doubt* for that run, patched or not. So is one that's imported from it under
  the same name, through any chain of siblings. A use, of a member or not, whose correction would be such a variable gets none, and I'm
  told to mend the import.
- Correcting `from words import ᎳORDS` renames its variable to `WORDS`. It's left to me, as "it also names a variable here", if:
  - the file uses, declares or sets that variable anywhere else, except in imports that get the same correction. It isn't the same if
    an unchecked import holds back one and not the other.
  - it's a top-level variable, and its name is a string anywhere in the value of a top-level `=` or `+=` of `__all__`, in its file or in
    a sibling that gets it by `import *`. Other strings hold nothing back.
  - the import would set a `WORDS` that's already defined, unless that's set just once, by importing the same member, and is no builtin's name
  - it's in an `__init__.py` whose other imports may load a module `WORDS` from its own package
  - the import would hide an outer or builtin `WORDS` from a use of it, even one that the patch itself corrects to `WORDS`
  - two different variables would become one, and their imports aren't all from one sibling
  - a sibling imports that variable, or uses it as `quiz.ᎳORDS`, even after `from . import quiz`
  - a sibling gets the variable by `import *`, through any chain, and has a `ᎳORDS` that may mean it, or a top-level or builtin `WORDS`.
    If any of those siblings has a second `import *`, a `WORDS` with no definition counts too.
