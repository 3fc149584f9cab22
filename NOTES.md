# Notes

## Open questions
- **What is "one keyboard slip"?** SPEC.md doesn't say, and names no keyboard layout. Here a use that has no definition fits a
  definition if the two look the same by the table, or if one character is wrong, missing or extra, or two neighbors are swapped.
  A whole syllable typed in Latin letters (`tsa` for `Ꮳ`) is more than one slip.
- **Does a lookalike outrank a slip?** Here it doesn't. `ᏟAT` gets no correction where both `CAT` and `HAT` are visible, since two
  definitions fit. Both are shown.
- **Is the code between an f-string's braces part of the string?** Here it is. A slip there is reported, and left out of the patch.

## Rules that must always hold
1. My name is never flagged just because it's Cherokee or mixes scripts. There's always another name, visible in the same place,
   that it could be taken for.
2. If two different names look the same and are visible in the same place, I'm told, and shown the characters that differ.
3. I'm offered a correction only when exactly one visible definition fits.
4. A patch changes only the names that it corrects. My strings, comments and all other text stay exactly as they were.
5. A patch never changes a name that already has a definition, or what any other name means.
6. The command never writes to my files, and never runs them.
