# lookalike

This command is for people who switch keyboards as they write Python, such as volunteers who build Cherokee lessons. It finds names that
look alike but differ, such as `WORD` and `ᎳORD` (whose first letter is Cherokee), and works out which definition the author meant. It
shows the characters that differ, and offers a patch. It never changes or runs your files.

## Checking your lessons

Build it with `stet build`, on a machine that has Python 3.11 and a C compiler. That writes tmp/main, and the folder
tmp/main.foreign, which has to stay beside it. Then give it files or folders:

    $ tmp/main examples
    examples/greeting.py:3:7: ᎳORD isn't defined here
      WORD (line 1) looks the same
        [Ꮃ]ORD  U+13B3 CHEROKEE LETTER LA
        [W]ORD  U+0057 LATIN CAPITAL LETTER W
      correction: WORD

It checks variables, functions, classes, parameters and imported names, one file at a time, and reports two things:

- Two different definitions look the same, and are visible in the same place. Either could be the one that you meant, so you have to
  rename one by hand.
- A use has no definition, but a visible one *fits* it, which means that the two look the same or are one *slip* apart. In a slip, one
  character is wrong, missing or extra, or two neighbors are swapped. If exactly one definition fits, it's offered as the correction.

It exits with 0 if it found nothing, 1 if it found something, and 2 if something couldn't be checked.

### Making the corrections

`--patch` prints the corrections as a patch, and moves the report to standard error. Read the patch, and apply it with `patch -p1` or
`git apply`:

    $ tmp/main --patch examples > names.patch 2> report.txt
    $ patch -p1 < names.patch
    patching file examples/greeting.py

A correction that might do harm is left out of the patch, and the report says `correction by hand`, with the reason. For example, other
code can supply names to a lesson, as Pygame Zero supplies `screen` and `keys`. The sign of that is a *stray*, which is a use that has no
definition and fits none. A stray isn't reported, but in its file each *mere slip*, which is one that doesn't also look the same, is left
to you. NOTES.md lists all of the reasons.

### Checking imports, attributes and keyword arguments

`--members` also checks the names that one file takes from another, the attributes of `self`, and keyword arguments. Name all of a unit's
files in one run, or their folder:

    $ tmp/main --members examples/unit
    examples/unit/quiz.py:3:13: ᎳORDS isn't defined in words
      WORDS (words.py line 1) looks the same
        [Ꮃ]ORDS  U+13B3 CHEROKEE LETTER LA
        [W]ORDS  U+0057 LATIN CAPITAL LETTER W
      correction: WORDS
    examples/unit/quiz.py:4:11: DᏓ isn't a parameter of ask
      ᎠᏓ (words.py line 4) looks the same
        [D]Ꮣ  U+0044 LATIN CAPITAL LETTER D
        [Ꭰ]Ꮣ  U+13A0 CHEROKEE LETTER A
      correction: ᎠᏓ

Each of these uses is compared with the *members* of its *owner*:

| The use | Its owner | The members |
|-|-|-|
| `words.X`, `from words import X`, `from .words import X` | The *sibling* words.py, if it's in the same folder and is being checked | Its top-level definitions |
| `self.X` | The method's class | Its body's definitions, and each `self.X` that's assigned |
| `ask(X=1)`, `words.ask(X=1)`, `Card(X=1)` | The function, or the class by its own `__init__` | The parameters that a keyword can give |

With `--patch`, only a lookalike of a member is patched, and a mere slip is left to you. An owner is *open* if it may have other members,
as a class with a base class may. Then only lookalikes are reported, and none is corrected.

`from words import ᎳORDS` is patched too, which renames its variable. So it's left to you if that could change what another name means,
as when the file goes on to use `ᎳORDS`, lists it in `__all__`, or has a `WORDS` of its own. Either way, a reported import without `as` is
*in doubt*, and nothing is corrected to its spelling in that run. Run the command again once the import is mended.

### Choosing what looks alike

The standard table of lookalikes, src/lookalikes.txt, has Cherokee, Greek and Cyrillic letters that resemble Latin ones. Fonts differ,
so you can edit a copy, which `--table` uses in place of the standard one. Each line is a group of characters that look the same:

    $ tmp/main --print-table > ours.txt
    $ echo 'Ꮎ Ꮻ' >> ours.txt
    $ echo 'Ꮎ = Ꮻ = 1' > twins.py
    $ tmp/main --table ours.txt twins.py
    twins.py:1:5: Ꮻ looks like Ꮎ (line 1), but is a different name
        [Ꮻ]  U+13EB CHEROKEE LETTER WI
        [Ꮎ]  U+13BE CHEROKEE LETTER NA
      no correction: both are defined, so rename one by hand

## Limits

### Not reported
- `--members` checks no other attributes and keywords, such as `card.X`, `Card.X`, `self.show(X=1)` and those of a library. Nor does it
  check names that begin with two underscores, such as a method `__inіt__` with a Cyrillic `і`, or uses through a variable that's set more
  than once.
- A lookalike isn't reported if the name that it resembles is an inherited member, or comes only from a sibling's `import *`. Nor is one
  that's assigned to a sibling's attribute, as in `words.ᎳORDS = 2`.
- A folder with nothing to check exits with 0, just as a clean one does.

### May be patched wrongly
- In a file with no stray, a name that other code supplies can be taken for a mistake, as `keys` would be for `key`. So can one that a
  sibling or `setattr` supplies, or one that's tried under `except NameError`.
- A file that reads `globals` or `setattr` gets fewer corrections, since those can make names. If that word is itself misspelled, the
  file's other names are patched as though it weren't there.
- A member that's made in a way that the command doesn't follow, such as through `__dict__` or by a file that isn't checked, is unknown.
  So a correct use of it can be taken for a known member.
- A sibling is taken for any library or package of the same name. If you check a random.py, `random.X` in its folder is compared with that
  file. A member of a package words/ is likewise compared with a words.py beside it.

### Imports
- An import may itself be the misspelling, as in `from random import chоice` with a Cyrillic `о`. So an import without `as` is *unchecked*
  if its name has both an ASCII letter and a character outside ASCII, unless `--members` finds that its sibling defines that name at the
  top level, other than by an import. A correction to its variable is left to you. This rule goes by the characters alone, so it holds
  back a correct `ᎠᎹ_list` from a library, and it misses `chioce`, or `ᏟᎪᎢ` for `CAT`. Unless `--members` reports such an import, the patch
  can misspell your uses to match it.
- Doubt follows a name from sibling to sibling, but stops at an `import *`.
- Correcting two imports from different siblings can merge their variables through a `nonlocal`.
- Only checked siblings can hold back an import's correction. If another file takes the misspelled variable from quiz.py, or a sibling does
  so in a way that isn't followed, such as `from unit.quiz import ᎳORDS`, mend that by hand. A sibling's `q.ᎳORDS` holds nothing back
  either if `q` is set twice.
- `__all__` holds an import back only if a top-level `=` or `+=` writes out the name as a string of its own. If it gets there another way,
  such as by `append`, `extend`, `"ᎳORDS SIZE".split()` or another variable, the import is patched and you have to mend the string. So it
  is for any other string, as in `getattr(quiz, "ᎳORDS")`.

### Left by hand, though harmless
- After `from __future__ import annotations`, an annotation never runs. A use in one is still left to you if it's ahead of its definition.
- In an `__init__.py`, a lookalike import of `greet` from `.greet` is left to you, because `greet` is defined there as the module.

### Paths and memory
- With `--patch`, name lessons by paths below the current folder. A path that's absolute or has `..` as a part is refused, whatever it
  holds. The other paths are still checked, and the exit code is 2. A path through a link isn't refused, but its patch may not apply, so
  name the file itself.
- With `--members`, all of the files are held in memory at once. Python's standard library, with its tests, takes about 650 MB and a minute.

## What's proved, and what's tested

In short, it's proved that a name is flagged only when another could be taken for it, that a correction is the only definition that
fits, and that nothing else in the corrected file changes. Reading your Python, and writing out the report and the patch, are only tested.

### Proved
The proofs start from the *outline* that Python gives for a file: its scopes, and each name's spelling, place and role. They end at the
list of findings and at the corrected file's bytes.

- **What a name means.** The definitions are exactly the outline's variables and the builtins, each once. A name means the variable
  that Python's scope rules give, as src/scoping.stet states them. That's never one from an unrelated function or a surrounding class.
  A variable of the scope itself or of the file is never overlooked, and nor is an enclosing function's, unless a `global` skips it.
- **What looks the same.** Once two spellings are split into their visible letters, they look the same just when they differ only at
  letters that the table groups together. A letter's script counts for nothing.
- **Confusable definitions.** Two definitions are flagged just when they're different names that look the same and are visible
  together in some scope, unless both are builtins.
- **Uses.** A use is flagged only if it has no definition and a visible one fits it. It gets a correction only when exactly one fits.
  Unless the file has an `import *`, every such use is flagged, and gets its correction if just one fits.
- **The corrected file** is the bytes that were read, in order, except that some of those uses have their one definition's spelling.
  With `--members`, so may some members' uses. Nothing else is added or dropped.
- **A variable's correction in the patch** is never:
  - in an f-string, or in a `global` or `nonlocal` statement
  - ahead of its scope's `global` or `nonlocal` for the new name
  - a `+=` or a `del`, unless its scope already owns or declares the new name, and no `nonlocal` has the old one
  - in a file that reads `exec`, `globals`, `locals` or `vars`
  - a mere slip toward a builtin, or a mere slip in a file that has a stray or was found to be an `__init__.py`
- **Every correction is made,** a variable's or a member's, unless the code finds a reason to leave it out. That it finds only the reasons
  in NOTES.md is mostly just tested.
- **Each file's report and patch** are given exactly that file's findings, and the patch is made from its bytes and the corrected ones.
  The command's Stet code writes no file and starts no program.

The proofs for `--members` take three things as given, which are only tested: which owner each use has, what that owner's members are,
and which variable an import reads and sets, before and after its correction. Names that begin with two underscores are left out.

- **Members' uses.** A use is flagged just when it's no member and a member fits it. It gets a correction just when exactly one fits and
  the owner isn't open. If it's open, only a lookalike is flagged.
- **Open owners.** An owner is open to a use if either one's file has `import *`, or reads `exec`, `globals`, `locals`, `vars` or `setattr`.
  It's also open to an attribute or an import if any checked file sets an attribute of that name. Otherwise it's open only if its own
  definition makes it so, as a base class does.
- **Confusable members.** Two members of a class are flagged just when they look the same.
- **A member's correction in the patch** replaces just the use, with a member of its owner that looks the same. It isn't in an
  f-string, and suits the file's encoding.
- **An import without `as`** isn't patched if its file mentions its variable anywhere but in imports that get the same correction. Nor is
  it patched if it would overwrite or hide a definition that the file's other names mean, unless the code finds that this is another
  import of the same member. Nor is it patched if its variable is among the names that were found in its file's `__all__`. Finding
  those is only tested.
- **Imports in doubt.** The patch corrects nothing to the variable of a reported import without `as`, nor to one that siblings import from
  it by that name. This doesn't hold once the name has passed through an `import *`.
- **Unchecked imports.** With or without `--members`, the patch corrects nothing to a variable that an import without `as` sets, if its
  name has both an ASCII letter and a character outside ASCII and that import's sibling doesn't define it, other than by an import. Telling
  which names have such characters, and which come from an import, is only tested.

### Only tested
Tests check each of these, and no proof does.

- **The outline is right.** So strings and comments are never taken for names, and the scope rules are Python's. The outline also tells
  that a file is a package's `__init__.py`, and which names its imports define there.
- **Every other name still means what it did** when Python compiles the corrected file. Only some of the conditions for that
  are proved above.
- **Each use has the right owner, with the right members,** and that owner is open if its own definition makes it so. That includes finding
  siblings, telling that a variable is set just once, and following it through imports. No member is checked without `--members`.
- **Every file that you name is checked, and the exit code is right.** The order of the files changes no file's findings.
- The patch leaves a correction out if the use runs too early, and leaves out no `+=` or `del` needlessly.
- A corrected import changes no name in a sibling. It hides nothing from another correction, or from a class's body that reads a
  global before setting its own. Corrected imports merge no variables from different siblings, except through a `nonlocal`.
- An import is held back only as NOTES.md says, and nothing is needlessly in doubt.
- A patched call gives no parameter twice.
- Each of several definitions that fit is rightly called a lookalike or a slip, and lookalikes are reported after an `import *`.
- An accented letter is split from its marks, and a bad mark is found even if Unicode's order has moved it past others.
- The table is read correctly, and a spelling is split into its visible letters. The command tells which characters are marks, and which
  names are private to a class.
- The report's text is right, including the differing characters, the definitions and the reasons that it gives. It shows a pair once.
- The diff is written correctly, and it and the report are printed. Paths are refused and folders are searched as described, and Python
  never runs a lesson.

The .tests files in src/ try the modules on examples, and src/main.tests and src/scenes/ run the whole command on a simulated
machine. The scripts in test/ run the built program, and share the code in test/helpers/. `stet prove` checks the proofs, and
`stet test --scripts` runs all of the tests. Set SEED to have the scripts generate other lessons.

| Script | What it does |
|-|-|
| model_by_compiling.py | It compares each finding, its differing characters, its reason and the patched text with a model's, on 1,000 lessons that have every kind of scope. The model asks Python's compiler what's visible. |
| model_by_running.py | It compares the findings and the patch with a model's, on 1,500 simpler lessons, some with tone marks. The model runs each lesson to learn what's visible. |
| model_of_members.py | It compares the report and the patch for `--members` with a model's, on about 300 courses of three files, each named in two orders. |
| no_harm_to_meanings.py | It checks that 1,000 patched lessons compile, that only names changed, and that no name which had a definition means anything else. |
| no_harm_to_imports.py | It runs 1,000 courses with and without their imports' corrections, to see that every name keeps its value, even in `__all__`. It also sees that a patch without `--members` corrects no use to a misspelled import. |
| no_harm_to_packages.py | It imports 1,000 packages before and after their patch, to see that every name that had a value keeps it. |
| odd_names.py | It puts odd but valid names in every place in 1,000 lessons, to see that each file is still checked. |
| linked_files.py | It reaches siblings and packages through links, in every order. |
| patch_paths.py | It names lessons by each kind of path, and applies their patches with both tools. |
| exit_codes_and_patch_tools.sh | It checks each exit code, and that both tools apply a patch whatever the file's name and line endings. |
| large_file.py | It patches a file of 50,000 lines with 1,000 slips, which takes 10 to 15 seconds. |
| large_course.py | It patches a course of 60,000 lines with a chain of 1,000 siblings, which takes about 20 seconds. |

### Checked on every run
The outline's scopes have to form a tree, with each name in one of them. Before a patch is printed, its edits have to be in order and
point at their names' bytes, and Python has to parse the corrected file. The program's limits let it read only what the command line
names, and its Python runs in a sandbox.
