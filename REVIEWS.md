# Reviews

## 2027-01-07, at f7e723f

I found three bugs. All need `--members`, and none is in a common kind of lesson.

### What I tried
- About 40 small courses, many of them run before and after their patch: imports in lists, functions and `try`, chains of siblings,
  `import *`, `__all__`, packages, and a sibling that's cut short.
- About 70 odd but valid pieces of Python, with tone marks, f-strings, full-width letters, form feeds and each line ending.
- 4,374 lookalikes planted in 214 files of Python's standard library. The patch restored 1,806. Its only other changes were to 181 lines,
  where it spread a lookalike that I'd planted in an import (question 1 below).
- Links, hard links, a folder named twice, pipes, odd file names, a full disk, bad tables, and lessons named like the modules that the
  command uses. Also four of the generated tests with a new SEED, which passed.
- Large input: a dictionary of 200,000 lines took 21 seconds, 30,000 corrections in one file took 3, and 5,000 files took 2.

### Bugs
Unless it's shown, words.py is `WORDS = ['osiyo']`. Each course was checked with `--members --patch .`.

**1. The patch spreads the spelling of an import that's in doubt, if the chain of siblings has an `import *`.**

    # quiz.py
    from words import ᎳORDS
    # kit.py
    from quiz import *
    # game.py
    from kit import ᎳORDS
    print(WORDS)

- Right: game.py is left alone, with `no correction: mend the import of ᎳORDS first`. Rule 10 in NOTES.md says that a patch never spreads
  such a spelling, and doubt passes "through any chain of siblings". That's the answer when kit.py says `from quiz import ᎳORDS`.
- Seen: quiz.py's import is reported, and the same run's patch turns game.py's correct `print(WORDS)` into `print(ᎳORDS)`. Once quiz.py
  is mended by hand, game.py fails with an ImportError, and the command finds nothing and exits with 0.

**2. A valid file can't be checked if a name with a tone mark ends in a digit, and `.join` follows it.**

    # a.py, where Ꭰ́ is U+13A0 and then U+0301
    WORD = 'osiyo'
    Ꭰ́1 = ', '
    print(Ꭰ́1.join([ᎳORD]))

- Right: `ᎳORD` is reported and patched, with exit code 1, as it is without `--members`. Python accepts the file.
- Seen: `lookalike: ./a.py: the check broke: AssertionError: expected join on line 3`, no findings, and exit code 2. So it is for
  `.json`, `.jump`, `.J` and `.e5`, but not `.name`, and for `सूची1.join(x)`.
- The file then isn't a sibling either. With such a line in words.py, the patch for `from words import ᎳORDS` and `print(WORDS)` misspells
  the second line, and leaves the first.

**3. The patch merges two variables that come from different siblings, through a `nonlocal`.**

    # a.py is WORDS = 'a', and b.py is WORDS = 'b'
    def outer():
        from a import ᎳORDS
        def inner():
            nonlocal WORDS
            from b import ᎳORDS
        inner()
        print(WORDS)

- Right: by NOTES.md's last rule, an import is left to the author if "two different variables would become one, and their imports aren't
  all from one sibling". Both are left when the first is at the top level and the second follows `global WORDS`.
- Seen: both get `correction: WORDS` and are patched, so that `inner` overwrites `outer`'s variable. The harm is slight, since the file
  didn't compile before, and its author may have meant this.

### For the owner to decide
README.md or NOTES.md allows each of these. I saw each one happen, and each could hurt a user.

1. **Should the patch ever correct a use to an imported name that it couldn't check?** `from random import chоice` (Cyrillic `о`) with
   `choice([1])` has the correct use misspelled, and the faulty import isn't reported. So does `import wоrds` with `words.WORDS`, though
   words.py is being checked. It also happens to an import from a sibling that can't be read, to a slip from an open sibling, and to any
   import without `--members`. This is the gap that a user is likeliest to meet.
2. **Should a lookalike import be patched when the file uses the same misspelling?** `from words import ᎳORDS` with `print(ᎳORDS)`, as an
   editor's completion would write it, is left by hand, though the ticket has no such exception. This is NOTES.md's open question.
3. **Should these hold back an import's correction?** Each lesson still fails after the patch, and a second run finds nothing.
   - quiz.py has `__all__ = ['ᎳORDS']` beside its import, and a sibling has `from quiz import *`.
   - A sibling reads `q.ᎳORDS`, where `q` is set by both `from . import quiz as q` and a fallback `import quiz as q`.

   An import in unit/\_\_init\_\_.py is also patched while another checked file has `from unit import ᎳORDS`.
4. **Should a mere slip be patched where the checked files show that the name is supplied?** quiz.py has `scores = [1]` and a function
   that prints `score`, and a sibling sets `quiz.score = 3`. The working lesson prints `[1]` for `3` after the patch, even with `--members`.
   A file's own `setattr(sys.modules[__name__], 'cat', 1)` beside `cats` goes the same way.
5. **Should `self.__dict__` make a class open?** With `self.WORD = 1` and `self.__dict__.update(options)`, a working `self.ᎳORD` is patched,
   and silently reads the other value.
6. **Should words.py be a sibling when there's a package words/ beside it?** Python imports the package. A working `words.ᎳORDS` from
   there is patched to words.py's `WORDS`, and then fails.
7. **Should a folder with nothing to check say so?** One that's empty, or whose lessons are all links, prints nothing and exits with 0,
   just as a clean one does.
