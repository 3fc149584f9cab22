// Words a file's findings for its author.
import ./confusables { Pair }
import ./lookalikes { Table, code_of }
import ./names { Definition, Names }
import ./outline { Python }

// One finding's lines, and the place in the file that they're about.
data Entry { start: Size, line: Size, text: Text }

fn describe(char: Char) -> Text {
  if Python.character_name(char) is some(name) { "{code_of(char)} {name}" } else { code_of(char) }
}

fn spell(letters: [Char]) -> Text { letters.map(letter => "{letter}").join("") }

// Brackets mark the letters, since a terminal may not draw Cherokee at the width of a caret.
fn marked_row(letters: [Char], at: Size, count: Size) -> Text {
  marked = letters[at..at + count]
  word = "{spell(letters[..at])}[{spell(marked)}]{spell(letters[at + count..])}"
  "    {word}  {marked.map(describe).join(", ")}\n"
}

// Two rows for each letter at which a pair of lookalikes differ.
fn lookalike_rows(lookalikes: Table, spelling: Str, other_spelling: Str) -> Text {
  letters = lookalikes.letters(spelling)
  others = lookalikes.letters(other_spelling)
  var rows = ""
  for at, letter in letters {
    if letter != others[at] {
      rows += marked_row(letters, at, 1) + marked_row(others, at, 1)
    }
  }

  rows
}

fn mention(definition: Definition) -> Text {
  place = if definition.site is some(site) { "line {site.line}" } else { "built in" }
  "{definition.spelling} ({place})"
}

fn pair_entry(names: Names, lookalikes: Table, pair: Pair) -> Entry {
  first = names.definitions[pair.first]
  second = names.definitions[pair.second]
  site = second.site else panic("a builtin is never the second of a pair")
  text = "{second.spelling} looks like {mention(first)}, but is a different name\n"
    + lookalike_rows(lookalikes, second.spelling, first.spelling)
    + "  no correction: both are defined, so rename one by hand\n"

  Entry { start: site.start, line: site.line, text }
}

// Counts characters from 1, as an editor does.
fn column_at(text: Str, offset: Size) -> Int {
  line_end = text.bytes[..offset].find_last_where(byte => byte is '\n' | '\r')
  line_start = if line_end is some(at) { at + 1 } else { 0 }
  text[line_start..offset].trim_prefix("\u{feff}").char_count() + 1
}

pub fn write(file: Str, names: Names, lookalikes: Table, pairs: [Pair]) -> Text {
  var entries = pairs.map(pair => pair_entry(names, lookalikes, pair))
  entries.sort_by_int(entry => entry.start)
  entries
    .map(entry => "{file}:{entry.line}:{column_at(names.outline.text, entry.start)}: {entry.text}")
    .join("")
}
