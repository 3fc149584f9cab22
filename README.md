# lookalike

Finds Python names that look alike but differ, such as `WORD` and `ᎳORD` (whose first letter is Cherokee), and works out which
definition the author meant. It reports two things:

- different definitions that look the same and are visible in the same place
- uses that have no definition, but look the same as a visible one or are one keyboard slip from it

It checks variables, functions, classes, parameters and imported names, one file at a time. With `--members`, it also checks imports,
attributes and keyword arguments. It never changes or runs your files.

## Running it

Build it with `stet build`, on a machine that has Python 3.11 and a C compiler. That writes tmp/main, and the folder
tmp/main.foreign, which has to stay beside it. Give it files or folders:

    $ tmp/main examples
    examples/greeting.py:3:7: ᎳORD isn't defined here
      WORD (line 1) looks the same
        [Ꮃ]ORD  U+13B3 CHEROKEE LETTER LA
        [W]ORD  U+0057 LATIN CAPITAL LETTER W
      correction: WORD

It exits with 0 if it found nothing, 1 if it found something, and 2 if something couldn't be checked.

`--patch` prints the corrections as a patch, and moves the report to standard error. Read the patch, and apply it with `patch -p1` or
`git apply`:

    tmp/main --patch examples > names.patch
    patch -p1 < names.patch

With `--patch`, name lessons by paths below the current folder. A path that's absolute or has `..` as a part is refused, whatever it
holds. The other paths are still checked, and the exit code is 2. A path through a link isn't refused, but its patch may not apply, so
name the file itself.

Other code can supply names to a lesson, as Pygame Zero supplies `screen` and `keys`. So if a file has a *stray*, which is a use that
has no definition and fits none, its mere slips are shown but left out of the patch. In a file with no stray, a supplied name can still
be corrected wrongly, as `keys` would be to `key`. A package's modules supply names to its `__init__.py`, so a mere slip there is
never patched. A lookalike is patched, unless it's the name of a module that the file itself imports from its package.

An import may itself be the misspelling, as in `from random import chоice` with a Cyrillic `о`. So if an import without `as` sets a name
that has both an ASCII letter and a character outside ASCII, a correction to it is left to you, unless `--members` finds that the sibling
in each such import defines it, other than by an import. This rule goes by the characters alone. It holds back a correct `ᎠᎹ_list` from a
library, and it misses an import that's misspelled wholly in ASCII or with no ASCII letter, such as `chioce`, or `ᏟᎪᎢ` for `CAT`. Unless
`--members` reports that import, the patch can still misspell your uses to match it.

The standard table of lookalikes, src/lookalikes.txt, has Cherokee, Greek and Cyrillic letters that resemble Latin ones. Fonts differ,
so you can edit a copy. Each line is a group of characters that look the same:

    tmp/main --print-table > ours.txt
    echo 'Ꮎ Ꮻ' >> ours.txt
    tmp/main --table ours.txt examples

NOTES.md has the finer rules, such as when a correction is left for you to make by hand.

### Imports, attributes and keyword arguments

`--members` also compares each of these uses with the *members* of its *owner*. Name all of a unit's files in one run, or their folder.

| The use | Its owner | The members |
|-|-|-|
| `words.X`, `from words import X`, `from .words import X` | The *sibling* words.py, if it's in the same folder and is being checked | Its top-level definitions |
| `self.X` | The method's class | Its body's definitions, and each `self.X` that's assigned |
| `ask(X=1)`, `words.ask(X=1)`, `Card(X=1)` | The function, or the class by its own `__init__` | The parameters that a keyword can give |

Only a lookalike of a member is patched, and a mere slip is left to you. If an owner may have other members, as a class with a base class
may, only lookalikes are reported and none is corrected.

`from words import ᎳORDS` is patched too, which renames its variable. So it's left to you if that could change what another name means,
as when the file goes on to use `ᎳORDS`, lists it in `__all__`, or has a `WORDS` of its own. Either way, nothing is corrected to `ᎳORDS`
in that run. Run the command again once the import is mended.

It has these limits:
- Other attributes and keywords stay unchecked, such as `card.X`, `Card.X`, `self.show(X=1)` and those of a library. So do names that
  begin with two underscores, and uses through a variable that's set more than once.
- A sibling is taken for any library of the same name. If you check a random.py, `random.X` in its folder is compared with that file.
- A member that's made in a way that NOTES.md doesn't list, such as through `__dict__` or by a file that isn't checked, is unknown.
  So a correct use of it can be taken for a known member.
- Only checked siblings can hold back an import's correction. If another file takes the misspelled variable from quiz.py, or a sibling does
  so in an unchecked way such as `from unit.quiz import ᎳORDS`, mend that by hand.
- `__all__` holds an import back only if a top-level `=` or `+=` writes out the name as a string of its own. If it gets there another way,
  such as by `append`, `extend`, `"ᎳORDS SIZE".split()` or another variable, the import is patched and you have to mend the string. So it
  is for any other string, as in `getattr(quiz, "ᎳORDS")`.
- All of the files are held in memory at once. Python's standard library, with its tests, takes about 650 MB and a minute.

## What's proved, and what's tested

### Proved
The proofs start from the *outline* that Python gives for a file: its scopes, and each name's spelling, place and role. They end at the
list of findings and at the corrected file's bytes.

- **What a name means.** The definitions are exactly the outline's variables and the builtins, each once. A name means the variable
  that Python's scope rules give, as src/scoping.stet states them. That's never one from an unrelated function or a surrounding class.
  A variable of the scope itself or of the file is never overlooked, and nor is an enclosing function's, unless a `global` skips it.
- **What looks the same.** Once two spellings are split into their visible letters, they look the same just when they differ only at
  letters that the table groups together. A letter's script counts for nothing.
- **Confusable definitions.** Two definitions are flagged just when they're different names that look the same and are visible
  together in some scope, unless both are builtins.
- **Uses.** A use is flagged only if it has no definition and a visible one fits it. It gets a correction only when exactly one fits.
  Unless the file has an `import *`, every such use is flagged, and gets its correction if just one fits.
- **The corrected file** is the bytes that were read, in order, except that some of those uses have their one definition's spelling.
  With `--members`, so may some members' uses. Nothing else is added or dropped.
- **A variable's correction in the patch** is never:
  - in an f-string, or in a `global` or `nonlocal` statement
  - ahead of its scope's `global` or `nonlocal` for the new name
  - a `+=` or a `del`, unless its scope already owns or declares the new name, and no `nonlocal` has the old one
  - in a file that reads `exec`, `globals`, `locals` or `vars`
  - a mere slip toward a builtin, or a mere slip in a file that has a stray or was found to be an `__init__.py`
- **Every correction is made,** a variable's or a member's, unless the code finds a reason to leave it out. That it finds only the reasons
  in NOTES.md is mostly just tested.
- **Each file's report and patch** are given exactly that file's findings, and the patch is made from its bytes and the corrected ones.
  The command's Stet code writes no file and starts no program.

The proofs for `--members` take three things as given, which are only tested: which owner each use has, what that owner's members are,
and which variable an import reads and sets, before and after its correction. Names that begin with two underscores are left out.

- **Members' uses.** A use is flagged just when it's no member and a member fits it. It gets a correction just when exactly one fits and
  the owner isn't *open*, which means that it may have other members. If it's open, only a lookalike is flagged.
- **Open owners.** An owner is open to a use if either one's file has `import *`, or reads `exec`, `globals`, `locals`, `vars` or `setattr`.
  It's also open to an attribute or an import if any checked file sets an attribute of that name. Otherwise it's open only if its own
  definition makes it so, as a base class does.
- **Confusable members.** Two members of a class are flagged just when they look the same.
- **A member's correction in the patch** replaces just the use, with a member of its owner that looks the same. It isn't in an
  f-string, and suits the file's encoding.
- **An import without `as`** isn't patched if its file mentions its variable anywhere but in imports that get the same correction. Nor is
  it patched if it would overwrite or hide a definition that the file's other names mean, unless the code finds that this is another
  import of the same member. Nor is it patched if its variable is among the names that were found in its file's `__all__`. Finding
  those is only tested.
- **Imports in doubt.** The patch corrects nothing to the variable of a reported import without `as`, nor to one that siblings import from
  it by that name. This doesn't hold once the name has passed through an `import *` (see REVIEWS.md).
- **Unchecked imports.** With or without `--members`, the patch corrects nothing to a variable that an import without `as` sets, if its
  name has both an ASCII letter and a character outside ASCII and that import's sibling doesn't define it, other than by an import. Telling
  which names have such characters, and which come from an import, is only tested.

### Only tested
- **That the outline is right,** and so that strings and comments are never taken for names, and that the scope rules are Python's.
- **That every other name still means what it did** when Python compiles the corrected file. Only some of the conditions for that
  are proved above.
- Telling that a file is a package's `__init__.py`, and which names its imports define there.
- That the patch leaves a correction out if the use runs too early, and leaves out no `+=` or `del` needlessly.
- **Which owner a use has, what its members are, and whether its own definition makes it open.** That includes finding siblings, telling
  that a variable is set just once, and following it through imports.
- **That every file that you name is checked, and that the exit code is right.**
- **That the order of the files changes no file's findings.**
- That a corrected import changes no name in a sibling, and hides nothing from another correction, or from a class's body that reads a
  global before setting its own.
- That corrected imports merge no variables from different siblings. Through a `nonlocal`, they can (see REVIEWS.md).
- That no import is held back but as NOTES.md says.
- That a patched call gives no parameter twice, that nothing is needlessly in doubt, and that no member is checked without `--members`.
- Whether each of several definitions that fit is called a lookalike or a slip, and that lookalikes are reported after an `import *`.
- Splitting an accented letter from its marks, and finding a bad mark that Unicode's order has moved past others.
- Reading the table, splitting a spelling into its visible letters, and telling which characters are marks and which names are private
  to a class.
- The report's text, including the differing characters, the definitions and reasons that it gives, and that a pair is shown once.
- Writing the diff, printing it and the report, refusing paths, searching folders, and that Python never runs a lesson.

Besides the examples in src/*.tests, three scripts each give the built program 1,000 or more generated lessons. Set SEED to try others in
the first two, whose lessons have parameters, `global`, `nonlocal`, classes, lambdas, comprehensions, `:=`, `+=`, `del`, imports,
f-strings, decorators and annotations.

| Script | What it checks |
|-|-|
| test/findings.py | Each finding, a lookalike's differing characters, each reason and the patched text, against a model that asks Python's compiler what's visible |
| test/meanings.py | That the patched lesson compiles, that only names changed, and that no name which had a definition means anything else |
| test/model.py | The findings and the patch on simpler lessons, some with tone marks, learning what's visible by running each one |

test/members.py compares the report and the patch for `--members` with a model's, on about 300 generated courses of three files, each
named in two orders. It takes SEED too. test/siblings.py reaches siblings through links, in every order. test/imports.py runs 1,000
generated courses with and without their imports' corrections, to see that every name that had a value keeps it, even in `__all__`. It
also sees that a patch without `--members` corrects no use to a misspelled import. test/packages.py has Python import 1,000 generated
packages before and after their patch, to see that every name that had a value keeps it. Both take SEED.

test/identifiers.py puts odd but valid names in every place in 1,000 lessons, to see that each file is still checked, and takes SEED.
test/paths.py names lessons by each kind of path, and applies their patches with both tools.
A file of 50,000 lines with 1,000 slips takes 10 to 15 seconds to patch (test/large.py). With `--members`, a course of 60,000 lines with
a chain of 1,000 siblings takes about 20 (test/large_course.py).

### Checked on every run
The outline's scopes have to form a tree, with each name in one of them. Before a patch is printed, its edits have to be in order and
point at their names' bytes, and Python has to parse the corrected file. The program's limits let it read only what the command line
names, and its Python runs in a sandbox.
