# lookalike

Finds Python names that look alike but differ, such as `WORD` and `ᎳORD` (whose first letter is Cherokee), and works out which
definition the author meant. It reports two things:

- different definitions that look the same and are visible in the same place
- uses that have no definition, but look the same as a visible one or are one keyboard slip from it

It checks variables, functions, classes, parameters and imported names, one file at a time. It doesn't check attributes
(`lesson.WORD`) or keyword arguments. It never changes or runs your files.

## Running it

Build it with `stet build`, on a machine that has Python 3.11 and a C compiler. That writes tmp/main, and the folder
tmp/main.foreign, which has to stay beside it. Give it files or folders:

    $ tmp/main examples
    examples/greeting.py:3:7: ᎳORD isn't defined here
      WORD (line 1) looks the same
        [Ꮃ]ORD  U+13B3 CHEROKEE LETTER LA
        [W]ORD  U+0057 LATIN CAPITAL LETTER W
      correction: WORD

It exits with 0 if it found nothing, 1 if it found something, and 2 if something couldn't be checked.

`--patch` prints the corrections as a patch, and moves the report to standard error. Name files by paths below the current folder,
read the patch, and apply it with `patch -p1` or `git apply`:

    tmp/main --patch examples > names.patch
    patch -p1 < names.patch

The standard table of lookalikes, src/lookalikes.txt, has Cherokee, Greek and Cyrillic letters that resemble Latin ones. Fonts differ,
so you can edit a copy. Each line is a group of characters that look the same:

    tmp/main --print-table > ours.txt
    echo 'Ꮎ Ꮻ' >> ours.txt
    tmp/main --table ours.txt examples

NOTES.md has the finer rules, such as when a correction is left for you to make by hand.

## What's proved, and what's tested

The proofs take as given where the names are, which definitions are visible, and which spellings look the same. Finding those is only
tested. Given them, it's proved that:

- A definition is flagged only together with a different name that looks the same and is visible in the same scope.
- A use is flagged only if it has no definition and a visible one fits it. Unless the file has an `import *`, every such use is flagged.
- A use gets a correction only when exactly one visible definition fits, and without an `import *` it then always gets one.
- Each edit covers exactly one such use, which isn't in an f-string, and puts the definition's spelling there.
- Making the edits keeps every other byte, in order, and adds nothing else.

These proofs are about the functions that decide. Passing their answers along to the report and the patch is only tested. So are
finding *every* confusable pair, the reasons for leaving a correction out of the patch, reading the table and searching folders.
test/model.py compares the built program with a model on 1,000 generated lessons, learning what's visible by running each one.

Checked on every run: before a patch is printed, each edit has to point at its name's bytes, and Python has to parse the corrected
file. The program's limits let it read only what the command line names and write no file, and its Python runs in a sandbox.

A file of 50,000 lines with 1,000 slips takes a few seconds (test/large.py).
