import unicode

fn slip_in(typed: Str, meant: Str) -> Slip? { slip_between(typed.char_list(), meant.char_list()) }

test slip_in {
  "ᎣᏏᏯ", "ᎣᏏᏲ"    => Slip { kind: :wrong, typed_at: 2, meant_at: 2, is_split: false }
  "oᏏᏲ", "ᎣᏏᏲ"    => Slip { kind: :wrong, typed_at: 0, meant_at: 0, is_split: false }
  "prnt", "print" => Slip { kind: :missing, typed_at: 2, meant_at: 2, is_split: false }
  "word", "words" => Slip { kind: :missing, typed_at: 4, meant_at: 4, is_split: false }
  "worrd", "word" => Slip { kind: :extra, typed_at: 3, meant_at: 3, is_split: false }
  "wodr", "word"  => Slip { kind: :swapped, typed_at: 2, meant_at: 2, is_split: false }
  "word", "word"  => none
  "dorw", "word"  => none
  "owdr", "word"  => none
  "wo", "word"    => none
  "", ""          => none
}

// Unicode joins some of these letters to some of these marks, and sorts the marks by their place.
table Letter | text: Str {
  cherokee   | "Ꮉ"
  latin_a    | "a"
  latin_u    | "u"
  latin_v    | "v"
  latin_q    | "q"
  greek      | "α"
  cyrillic   | "и"
}

table Mark     | text: Str {
  acute        | "\u{301}"
  grave        | "\u{300}"
  double_acute | "\u{30b}"
  circumflex   | "\u{302}"
  diaeresis    | "\u{308}"
  dot_below    | "\u{323}"
  line_below   | "\u{331}"
  ogonek       | "\u{328}"
  selector     | "\u{fe0f}"
  spacing      | "\u{903}"
}

fn look_of(letter: Letter, stack: [Mark?], is_last: Bool) -> Look {
  marked = letter.text + stack.filter_map(mark => mark?.text).join("")
  spelling = if is_last { "x{marked}" } else { "{marked}x" }
  Look.of(Table.standard(), spelling, unicode.nfkc(spelling))
}

test "one wrong, missing or extra mark fits, on any letter and among any other marks" (
  letter: Letter,
  before: [Mark?; 2],
  after: [Mark?; 2],
  typed: Mark?,
  meant: Mark?,
  is_last: Bool,
) {
  one = look_of(letter, [before[0], before[1], typed, after[0], after[1]], is_last)
  other = look_of(letter, [before[0], before[1], meant, after[0], after[1]], is_last)
  expect fit_of(one, other) is not none
}
