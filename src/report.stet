// Words a file's findings for its author.
import printf
import ./confusables { Pair }
import ./courses { Course, FileId }
import ./fitting { Fit, Slip, SlipKind, Verdict }
import ./lookalikes { Table, code_of }
import ./marks
import ./member_pairs
import ./members
import ./names { Definition, Names }
import ./obstacles { Obstacle, Survey, member_obstacle, variable_obstacle }
import ./outline { Occurrence, Python, Word }
import ./owners { Owner }
import ./uses { Suspect, Undefined }

// One finding's lines, and the place in the file that they're about.
data Entry { start: Size, line: Size, text: Text }

fn describe(char: Char) -> Text {
  if Python.character_name(char) is some(name) { "{code_of(char)} {name}" } else { code_of(char) }
}

fn spell(letters: [Char]) -> Text { letters.map(letter => "{letter}").join("") }

// Brackets mark the letters, since a terminal may not draw Cherokee at the width of a caret.
fn marked_row(letters: [Char], at: Size, count: Size) -> Text {
  marked = letters[at..at + count]
  word = "{spell(letters[..at])}[{spell(marked)}]{spell(letters[at + count..])}"
  description = if marked.is_empty() { "nothing" } else { marked.map(describe).join(", ") }
  "    {word}  {description}\n"
}

fn invisible_rows(lookalikes: Table, spelling: Str) -> Text {
  chars = spelling.char_list()
  var rows = ""
  for at, char in chars {
    if lookalikes.is_invisible(char) { rows += marked_row(chars, at, 1) }
  }

  rows
}

// Two rows for each letter at which a pair of lookalikes differ, and one for each invisible
// character.
fn lookalike_rows(lookalikes: Table, spelling: Str, other_spelling: Str) -> Text {
  letters = lookalikes.letters(spelling)
  others = lookalikes.letters(other_spelling)
  var rows = ""
  for at, letter in letters {
    if letter != others[at] {
      rows += marked_row(letters, at, 1) + marked_row(others, at, 1)
    }
  }

  rows + invisible_rows(lookalikes, spelling) + invisible_rows(lookalikes, other_spelling)
}

// How to word a slip, and how many characters to mark in the typed name and in the one meant.
table slip_style(kind: SlipKind) -> (Str, Size, Size) {
  :wrong   => ("one character is different", 1, 1)
  :missing => ("one character is missing", 0, 1)
  :extra   => ("one character is extra", 1, 0)
  :swapped => ("two characters are swapped", 2, 2)
}

// A definition or a member, and where it's defined.
data Mention { spelling: Text, name: Text, place: Text }

fn Mention.text(self) -> Text { "{@spelling} ({@place})" }

fn mention(definition: Definition) -> Mention {
  place = if definition.site is some(site) { "line {site.line}" } else { "built in" }
  Mention { spelling: definition.spelling, name: definition.name, place }
}

fn member_mention(owner: Owner, id: Size, from: FileId) -> Mention {
  member = owner.members[id]
  file = if owner.target.module is some(module) and owner.target.file != from {
    "{module}.py "
  } else {
    ""
  }

  Mention { spelling: member.spelling, name: member.name, place: "{file}line {member.line}" }
}

fn pair_text(lookalikes: Table, first: Mention, second: Str) -> Text {
  "{second} looks like {first.text()}, but is a different name\n"
    + lookalike_rows(lookalikes, second, first.spelling)
    + "  no correction: both are defined, so rename one by hand\n"
}

fn pair_entry(names: Names, lookalikes: Table, pair: Pair) -> Entry {
  second = names.definitions[pair.second]
  site = second.site else panic("a builtin is never the second of a pair")
  text = pair_text(lookalikes, mention(names.definitions[pair.first]), second.spelling)
  Entry { start: site.start, line: site.line, text }
}

fn member_pair_entry(lookalikes: Table, owner: Owner, pair: member_pairs.Pair) -> Entry {
  first = member_mention(owner, pair.first, owner.target.file)
  second = owner.members[pair.second]
  Entry {
    start: second.start,
    line: second.line,
    text: pair_text(lookalikes, first, second.spelling),
  }
}

fn compared(name: Str, slip: Slip) -> List<Char> {
  if slip.is_split { marks.split(name) } else { name.char_list() }
}

fn candidate_lines(lookalikes: Table, word: Word, meant: Mention, fit: Fit) -> Text {
  match fit {
    :looks_same => "  {meant.text()} looks the same\n"
      + lookalike_rows(lookalikes, word.spelling, meant.spelling)
    :slip(slip) => {
      (wording, typed_count, meant_count) = slip_style(slip.kind)
      "  {meant.text()} is one slip away: {wording}\n"
        + marked_row(compared(word.name, slip), slip.typed_at, typed_count)
        + marked_row(compared(meant.name, slip), slip.meant_at, meant_count)
    }
  }
}

// All that's said about a use, whether it's a variable's or a member's.
data Complaint {
  word: read Word,
  problem: Text,
  candidates: List<(Mention, Fit)>,
  verdict: Verdict,
  obstacle: Obstacle?,  // To its correction, if it has one.
  why_open: Text,       // This is given if the verdict is that there may be other names.
}

fn variable_complaint(
  course: Course,
  id: FileId,
  survey: Survey,
  first_stray: Occurrence?,
  suspect: Suspect,
) -> Complaint {
  definitions = course.files[id].names.definitions
  Complaint {
    word: suspect.use.word,
    problem: "isn't defined here",
    candidates: suspect.candidates.map(each => (mention(definitions[each.id]), each.fit)),
    verdict: suspect.verdict,
    obstacle: if suspect.verdict is :meant(only) {
      variable_obstacle(course, id, survey.distrusted, first_stray, suspect.use, only)
    } else {
      none
    },
    why_open: "an `import *` may define this name, or another like it",
  }
}

fn member_complaint(course: Course, survey: Survey, suspect: members.Suspect) -> Complaint {
  use = suspect.use
  owner = survey.members.owners[suspect.owner]
  relation = if use.form is :keyword(_) { "a parameter of" } else { "defined in" }
  Complaint {
    word: use.word,
    problem: "isn't {relation} {owner.name}",
    candidates: suspect.candidates.map(
      each => (member_mention(owner, each.id, use.file), each.fit)
    ),
    verdict: suspect.verdict,
    obstacle: if suspect.verdict is :meant(only) {
      member_obstacle(course, survey, suspect, only)
    } else {
      none
    },
    why_open: "{owner.name} may have other members",
  }
}

fn offer(spelling: Str, obstacle: Obstacle?) -> Text {
  found = obstacle else return "correction: {spelling}"
  reason = found.reason(spelling)
  if found is :in_doubt {
    "no correction: {reason}"
  } else {
    "correction by hand: {spelling} ({reason})"
  }
}

fn Complaint.advice(self) -> Text {
  (first, _) = @candidates[0]
  match @verdict {
    :meant(_) => offer(first.spelling, @obstacle)
    :several_fit => "no correction: {@candidates.size} definitions fit"
    :may_have_others => "no correction: {@why_open}"
  }
}

fn Complaint.entry(self, lookalikes: Table) -> Entry {
  var text = "{@word.spelling} {@problem}\n"
  for (meant, fit) in @candidates { text += candidate_lines(lookalikes, @word, meant, fit) }
  text += "  {@advice()}\n"
  Entry { start: @word.start, line: @word.line, text }
}

// Counts characters from 1, as an editor does.
fn column_at(text: Str, offset: Size) -> Int {
  line_end = text.bytes[..offset].find_last_where(byte => byte is '\n' | '\r')
  line_start = if line_end is some(at) { at + 1 } else { 0 }
  text[line_start..offset].trim_prefix("\u{feff}").char_count() + 1
}

pub fn write(
  course: Course,
  id: FileId,
  lookalikes: Table,
  pairs: [Pair],
  undefined: Undefined,
  survey: Survey,
) -> Text {
  file = printf.replace_control_chars(course.files[id].name)
  names = course.files[id].names
  var entries = pairs.map(pair => pair_entry(names, lookalikes, pair))
  for suspect in undefined.suspects {
    complaint = variable_complaint(course, id, survey, undefined.first_stray, suspect)
    entries.push(complaint.entry(lookalikes))
  }

  for pair in survey.members.pairs {
    owner = survey.members.owners[pair.owner]
    if owner.target.file == id { entries.push(member_pair_entry(lookalikes, owner, pair)) }
  }

  for suspect in survey.members.suspects {
    if suspect.use.file == id {
      entries.push(member_complaint(course, survey, suspect).entry(lookalikes))
    }
  }

  entries.sort_by_int(entry => entry.start)
  entries
    .map(entry => "{file}:{entry.line}:{column_at(names.outline.text, entry.start)}: {entry.text}")
    .join("")
}
