// The editable table of characters that look alike, and what a name looks like by that table.
import unicode

pub const standard_text: Str = embed "lookalikes.txt"

// Maps each listed character to the first one in its group.
pub type Table { leaders: Map<Char, Char> }
  claim leaders_are_listed(@leaders)

// So a letter that isn't listed never gets the shape of one that is.
spec fn leaders_are_listed(leaders: Map<Char, Char>) -> Bool {
  every _, leader in leaders { leaders.get(leader) == leader }
}

pub type Mistake = not_a_character(Text) | listed_twice(Char) | alone(Char)
pub data InvalidTable { line: Int, mistake: Mistake }

pub fn Mistake.message(self) -> Text {
  match self {
    :not_a_character(word) => "expected one character or a code such as U+13A0, but found {word}"
    :listed_twice(char) => "{char} ({code_of(char)}) is already in a group"
    :alone(char) => "{char} ({code_of(char)}) has no lookalike on its line"
  }
}

pub fn code_of(char: Char) -> Text { "U+{Int(char).hex(4).upper_ascii()}" }

fn parse_character(word: Str) -> Char? {
  if word.char_list() is [char] { return char }
  digits = try word.strip_prefix("U+")
  Char.of(try u32.of(try digits.parse_digits(16)))
}

pub fn Table.parse(text: Str) -> Table {
  var leaders = Map<Char, Char>()
  plain = text.trim_prefix("\u{feff}").replace("\r\n", "\n").replace("\r", "\n")
  for index, row in plain.lines() {
    invariant leaders_are_listed(leaders)

    line = index + 1
    var group = List<Char>()
    for word in row.cut('#').0.words() {
      invariant leaders_are_listed(leaders)
      invariant group.is_empty() or leaders.get(group[0]) == group[0]

      char = parse_character(word) else fail InvalidTable { line, mistake: :not_a_character(word) }
      if leaders.has(char) { fail InvalidTable { line, mistake: :listed_twice(char) } }
      group.push(char)
      leaders[char] = group[0]
    }

    if group is [char] { fail InvalidTable { line, mistake: :alone(char) } }
  }

  // Spellings are compared in NFC, which turns the ohm sign into Ω. So Ω joins that sign's group.
  listed = copy leaders
  for char, leader in listed {
    invariant leaders_are_listed(leaders)
    invariant every each, first in listed { leaders.get(each) == first }

    if unicode.nfc("{char}").char_list() is [normal] { _ = leaders.get_or_insert(normal, leader) }
  }

  Table { leaders }
}

pub fn Table.standard() -> Table {
  Table.parse(standard_text) catch _ { panic("the standard table is valid") }
}

// Python allows a few characters in names that nothing is drawn for, such as variation selectors.
pub fn Table.is_invisible(self, char: Char) -> Bool {
  unicode.is_default_ignorable(char) and not @leaders.has(char)
}

// Splits a spelling into the letters that a reader sees. An accent is a letter of its own, so that
// Á can be compared with an accented Ꭺ, and a variant such as a full-width Ａ counts as the plain
// letter. A listed character is kept as it is, since it may not look like its plain form: ϲ is a
// variant of ς.
pub fn Table.letters(self, spelling: Str) -> List<Char> {
  var visible = ""
  for char in spelling.chars {
    if not @is_invisible(char) { visible.push_char(char) }
  }

  // A run of other characters is split as a whole, which puts a letter's accents in one order.
  var letters = List<Char>(), unlisted = ""
  for char in unicode.nfc(visible).chars {
    if @leaders.has(char) {
      letters += unicode.nfkd(unlisted).char_list()
      letters.push(char)
      unlisted.clear()
    } else {
      unlisted.push_char(char)
    }
  }

  letters + unicode.nfkd(unlisted).char_list()
}

// Two spellings look the same if their shapes are equal.
pub fn Table.shape(self, spelling: Str) -> List<Char> {
  @letters(spelling).map(letter => @leaders.get(letter) else letter)
}

spec fn Table.are_in_one_group(self, one: Char, other: Char) -> Bool {
  @leaders.get(one) is some(leader) and @leaders.get(other) == leader
}

// Shapes are equal just when the spellings differ only at letters that the table groups together.
// So a letter's script counts for nothing.
pub proof fn only_the_table_decides(lookalikes: Table, one: Str, other: Str) {
  spec letters = lookalikes.letters(one)
  spec others = lookalikes.letters(other)
  claim (lookalikes.shape(one) == lookalikes.shape(other))
    == (letters.size == others.size and every at in 0..letters.size {
      letters[at] == others[at] or lookalikes.are_in_one_group(letters[at], others[at])
    })
}
