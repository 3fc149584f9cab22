// Words a file's findings for its author.
import ./confusables { Pair }
import ./corrections
import ./lookalikes { Table, code_of }
import ./names { Definition, Names }
import ./outline { Occurrence, Python }
import ./slips { SlipKind }
import ./uses { Candidate, Suspect, Undefined }

// One finding's lines, and the place in the file that they're about.
data Entry { start: Size, line: Size, text: Text }

fn describe(char: Char) -> Text {
  if Python.character_name(char) is some(name) { "{code_of(char)} {name}" } else { code_of(char) }
}

fn spell(letters: [Char]) -> Text { letters.map(letter => "{letter}").join("") }

// Brackets mark the letters, since a terminal may not draw Cherokee at the width of a caret.
fn marked_row(letters: [Char], at: Size, count: Size) -> Text {
  marked = letters[at..at + count]
  word = "{spell(letters[..at])}[{spell(marked)}]{spell(letters[at + count..])}"
  description = if marked.is_empty() { "nothing" } else { marked.map(describe).join(", ") }
  "    {word}  {description}\n"
}

fn invisible_rows(lookalikes: Table, spelling: Str) -> Text {
  chars = spelling.char_list()
  var rows = ""
  for at, char in chars {
    if lookalikes.is_invisible(char) { rows += marked_row(chars, at, 1) }
  }

  rows
}

// Two rows for each letter at which a pair of lookalikes differ, and one for each invisible
// character.
fn lookalike_rows(lookalikes: Table, spelling: Str, other_spelling: Str) -> Text {
  letters = lookalikes.letters(spelling)
  others = lookalikes.letters(other_spelling)
  var rows = ""
  for at, letter in letters {
    if letter != others[at] {
      rows += marked_row(letters, at, 1) + marked_row(others, at, 1)
    }
  }

  rows + invisible_rows(lookalikes, spelling) + invisible_rows(lookalikes, other_spelling)
}

// How to word a slip, and how many characters to mark in the typed name and in the one meant.
table slip_style(kind: SlipKind) -> (Str, Size, Size) {
  :wrong   => ("one character is different", 1, 1)
  :missing => ("one character is missing", 0, 1)
  :extra   => ("one character is extra", 1, 0)
  :swapped => ("two characters are swapped", 2, 2)
}

fn mention(definition: Definition) -> Text {
  place = if definition.site is some(site) { "line {site.line}" } else { "built in" }
  "{definition.spelling} ({place})"
}

fn pair_entry(names: Names, lookalikes: Table, pair: Pair) -> Entry {
  first = names.definitions[pair.first]
  second = names.definitions[pair.second]
  site = second.site else panic("a builtin is never the second of a pair")
  text = "{second.spelling} looks like {mention(first)}, but is a different name\n"
    + lookalike_rows(lookalikes, second.spelling, first.spelling)
    + "  no correction: both are defined, so rename one by hand\n"

  Entry { start: site.start, line: site.line, text }
}

fn candidate_lines(names: Names, lookalikes: Table, use: Occurrence, candidate: Candidate) -> Text {
  meant = names.definitions[candidate.id]
  match candidate.fit {
    :looks_same => "  {mention(meant)} looks the same\n"
      + lookalike_rows(lookalikes, use.spelling, meant.spelling)
    :slip(slip) => {
      (wording, typed_count, meant_count) = slip_style(slip.kind)
      "  {mention(meant)} is one slip away: {wording}\n"
        + marked_row(use.name.char_list(), slip.at, typed_count)
        + marked_row(meant.name.char_list(), slip.at, meant_count)
    }
  }
}

fn advice(names: Names, first_stray: Occurrence?, suspect: Suspect) -> Text {
  match suspect.verdict {
    :meant(only) => {
      spelling = names.definitions[only.id].spelling
      obstacle = corrections.obstacle(names, first_stray, suspect.use, only)
        else return "correction: {spelling}"
      "correction by hand: {spelling} ({obstacle.reason()})"
    }
    :several_fit => "no correction: {suspect.candidates.size} definitions fit"
    :may_be_imported => "no correction: an `import *` may define this name, or another like it"
  }
}

fn suspect_entry(
  names: Names,
  lookalikes: Table,
  first_stray: Occurrence?,
  suspect: Suspect,
) -> Entry {
  use = suspect.use
  text = "{use.spelling} isn't defined here\n"
    + suspect.candidates.map(each => candidate_lines(names, lookalikes, use, each)).join("")
    + "  {advice(names, first_stray, suspect)}\n"

  Entry { start: use.start, line: use.line, text }
}

// Counts characters from 1, as an editor does.
fn column_at(text: Str, offset: Size) -> Int {
  line_end = text.bytes[..offset].find_last_where(byte => byte is '\n' | '\r')
  line_start = if line_end is some(at) { at + 1 } else { 0 }
  text[line_start..offset].trim_prefix("\u{feff}").char_count() + 1
}

pub fn write(
  file: Str,
  names: Names,
  lookalikes: Table,
  pairs: [Pair],
  undefined: Undefined,
) -> Text {
  var entries = pairs.map(pair => pair_entry(names, lookalikes, pair))
  entries += undefined.suspects.map(
    suspect => suspect_entry(names, lookalikes, undefined.first_stray, suspect)
  )
  entries.sort_by_int(entry => entry.start)
  entries
    .map(entry => "{file}:{entry.line}:{column_at(names.outline.text, entry.start)}: {entry.text}")
    .join("")
}
