# Reviews

Bugs 2, 4 and 5 are mended. The owner has answered questions 1 and 2, and the part of question 3 about `__all__`. In bug 1, the correction
is now left by hand if the name has both an ASCII letter and a character outside ASCII, but doubt still stops at an `import *`.

## 2027-01-07, at f7e723f

I found three bugs. All need `--members`, and none is in a common kind of lesson.

### What I tried
- About 40 small courses, many of them run before and after their patch: imports in lists, functions and `try`, chains of siblings,
  `import *`, `__all__`, packages, and a sibling that's cut short.
- About 70 odd but valid pieces of Python, with tone marks, f-strings, full-width letters, form feeds and each line ending.
- 4,374 lookalikes planted in 214 files of Python's standard library. The patch restored 1,806. Its only other changes were to 181 lines,
  where it spread a lookalike that I'd planted in an import (question 1 below).
- Links, hard links, a folder named twice, pipes, odd file names, a full disk, bad tables, and lessons named like the modules that the
  command uses. Also four of the generated tests with a new SEED, which passed.
- Large input: a dictionary of 200,000 lines took 21 seconds, 30,000 corrections in one file took 3, and 5,000 files took 2.

### Bugs
Unless it's shown, words.py is `WORDS = ['osiyo']`. Each course was checked with `--members --patch .`.

**1. The patch spreads the spelling of an import that's in doubt, if the chain of siblings has an `import *`.**

    # quiz.py
    from words import ᎳORDS
    # kit.py
    from quiz import *
    # game.py
    from kit import ᎳORDS
    print(WORDS)

- Right: game.py is left alone, with `no correction: mend the import of ᎳORDS first`. Rule 10 in NOTES.md says that a patch never spreads
  such a spelling, and doubt passes "through any chain of siblings". That's the answer when kit.py says `from quiz import ᎳORDS`.
- Seen: quiz.py's import is reported, and the same run's patch turns game.py's correct `print(WORDS)` into `print(ᎳORDS)`. Once quiz.py
  is mended by hand, game.py fails with an ImportError, and the command finds nothing and exits with 0.

**2. A valid file can't be checked if a name with a tone mark ends in a digit, and `.join` follows it.**

    # a.py, where Ꭰ́ is U+13A0 and then U+0301
    WORD = 'osiyo'
    Ꭰ́1 = ', '
    print(Ꭰ́1.join([ᎳORD]))

- Right: `ᎳORD` is reported and patched, with exit code 1, as it is without `--members`. Python accepts the file.
- Seen: `lookalike: ./a.py: the check broke: AssertionError: expected join on line 3`, no findings, and exit code 2. So it is for
  `.json`, `.jump`, `.J` and `.e5`, but not `.name`, and for `सूची1.join(x)`.
- The file then isn't a sibling either. With such a line in words.py, the patch for `from words import ᎳORDS` and `print(WORDS)` misspells
  the second line, and leaves the first.

**3. The patch merges two variables that come from different siblings, through a `nonlocal`.**

    # a.py is WORDS = 'a', and b.py is WORDS = 'b'
    def outer():
        from a import ᎳORDS
        def inner():
            nonlocal WORDS
            from b import ᎳORDS
        inner()
        print(WORDS)

- Right: by NOTES.md's last rule, an import is left to the author if "two different variables would become one, and their imports aren't
  all from one sibling". Both are left when the first is at the top level and the second follows `global WORDS`.
- Seen: both get `correction: WORDS` and are patched, so that `inner` overwrites `outer`'s variable. The harm is slight, since the file
  didn't compile before, and its author may have meant this.

### For the owner to decide
README.md or NOTES.md allows each of these. I saw each one happen, and each could hurt a user.

1. **Should the patch ever correct a use to an imported name that it couldn't check?** `from random import chоice` (Cyrillic `о`) with
   `choice([1])` has the correct use misspelled, and the faulty import isn't reported. So does `import wоrds` with `words.WORDS`, though
   words.py is being checked. It also happens to an import from a sibling that can't be read, to a slip from an open sibling, and to any
   import without `--members`. This is the gap that a user is likeliest to meet.
2. **Should a lookalike import be patched when the file uses the same misspelling?** `from words import ᎳORDS` with `print(ᎳORDS)`, as an
   editor's completion would write it, is left by hand, though the ticket has no such exception. This is NOTES.md's open question.
3. **Should these hold back an import's correction?** Each lesson still fails after the patch, and a second run finds nothing.
   - quiz.py has `__all__ = ['ᎳORDS']` beside its import, and a sibling has `from quiz import *`.
   - A sibling reads `q.ᎳORDS`, where `q` is set by both `from . import quiz as q` and a fallback `import quiz as q`.

   An import in unit/\_\_init\_\_.py is also patched while another checked file has `from unit import ᎳORDS`.
4. **Should a mere slip be patched where the checked files show that the name is supplied?** quiz.py has `scores = [1]` and a function
   that prints `score`, and a sibling sets `quiz.score = 3`. The working lesson prints `[1]` for `3` after the patch, even with `--members`.
   A file's own `setattr(sys.modules[__name__], 'cat', 1)` beside `cats` goes the same way.
5. **Should `self.__dict__` make a class open?** With `self.WORD = 1` and `self.__dict__.update(options)`, a working `self.ᎳORD` is patched,
   and silently reads the other value.
6. **Should words.py be a sibling when there's a package words/ beside it?** Python imports the package. A working `words.ᎳORDS` from
   there is patched to words.py's `WORDS`, and then fails.
7. **Should a folder with nothing to check say so?** One that's empty, or whose lessons are all links, prints nothing and exits with 0,
   just as a clean one does.

## 2027-01-07, second review, at 3f6c053

I found three more bugs. None needs `--members`. The code hasn't changed since the review above, so its bugs and questions still stand,
and the numbers below go on from its own.

### What I tried
- About 60 small lessons and courses, many run before and after their patch: tone marks on Latin letters, `__init__.py`, lazy annotations,
  subclasses, `import *`, corrections that affect each other, one unit inside another, and edited tables.
- 1,340 generated lessons with f-strings that are nested, joined or on several lines. Every use had the right line and column.
- About 13,000 files of Python's standard library and installed packages, as they are. Nothing was patched, and no check broke.
- Odd settings of Python's environment variables, and deep nesting. A chain of 2,900 `elif`s is checked, and one that's too deep for
  Python is refused while the next file is still checked.
- Large input: a line with 50,000 entries, a string of 200,000 lines, 20 MB of bytes and a class of 10,000 methods each took under
  5 seconds. 40,000 definitions that use names from an `import *` took 20.

### Bugs
Each was checked with `--patch .`, with or without `--members`.

**4. The patch breaks a working `__init__.py` that uses one of its package's modules by name.**

    # unit/card.py
    LIMIT = 3
    class Card:
        LIMIT = 10
    # unit/__init__.py
    from .card import Card
    print(card.LIMIT)

- Right: nothing is patched. In an `__init__.py`, that import defines `card` as well as `Card`, and `import unit` prints 3. Rule 5 says
  that a patch never changes a name that has a definition. README.md's limit is for names that other code supplies, but this one comes
  from the file's own import.
- Seen: `card isn't defined here`, with `correction: Card`. After the patch, `import unit` prints 10, with no error. Likewise
  `__all__ = card.__all__` is patched and then fails, and `del card` becomes `del Card`, which breaks `from unit import Card`.

**5. A wrong or missing tone mark on a Latin letter isn't always a slip, so it's missed, or patched to another word.**

    # a.py, where the marks are U+030B, U+0300 and U+0301
    ama̋ = 'water'
    amà = 'salt'
    print(amá)

- Right: both are shown, with `no correction: 2 definitions fit`. NOTES.md says that "a wrong, missing or extra mark is a slip", and
  rule 3 allows a correction only if exactly one definition fits. That's the answer for `ᎠᎹ̋`, `ᎠᎹ̀` and `ᎠᎹ́`, which have the same marks.
- Seen: only `amà` is shown, and the patch makes the lesson print `salt`. It's the same whether `á` is typed as one character or two.
- Without the line for `amà`, nothing is reported and the exit code is 0. So it is for a missing dot (`áma` for `ạ́ma`), for a wrong
  letter under the right mark (`sági` for `sv́gi`), and, even with `--members`, for `from words import amá` where words.py has `ama̋`.

**6. A safe correction in an annotation that never runs is left out of the patch.**

    from __future__ import annotations
    class Card:
        def copy(self) -> Ꮯard:
            return self

- Right: `correction: Card`, and it's patched. NOTES.md holds a use back if it "runs before the definition", but this one never runs, and
  rule 8 says that every other safe correction is made. Naming a class inside itself is a main use of that import.
- Seen: `correction by hand: Card (it's defined or declared only further on)`, and no patch. The harm is slight, since it's reported.

### For the owner to decide
README.md or NOTES.md allows each of these. I saw each one happen, and each could hurt a user.

8. **Should `--members` look through a sibling's `import *`?** With `from words import *` and `print(ᎳORDS)`, the lesson stops with a
   NameError, but nothing is reported and the exit code is 0, though words.py is being checked. Of these four, a user is likeliest to
   meet this one.
9. **Should a lookalike of an inherited or a sibling's member be reported?** A class sets `self.SCORE` and has a method `show`. Its
   subclass in the same file reads or sets `self.ᏚCORE`, or defines `shоw` (Cyrillic `о`), and nothing is reported. Nor is
   `words.ᎳORDS = 2` beside words.py's `WORDS`. The assignments and the method give no error when they run, so nothing else shows them.
10. **Should a lookalike of `globals` or `setattr` count as the builtin that it's corrected to?** With `glоbals()['score'] = 3` (Cyrillic
    `о`), `scores = [1]` and `print(score)`, one patch mends `globals` and changes `score` to `scores`, so the lesson prints `[1]` for `3`.
    With `globals` spelled correctly, that slip is left by hand. A misspelled `setattr` likewise leaves its class closed.
11. **Should a mere slip be patched under `except NameError`?** With `song = 'x'`, a working `try: integer = long` that falls back to
    `integer = int` is patched to `integer = song`.
