fn look_the_same(first: Str, second: Str) -> Bool {
  standard = Table.standard()
  standard.shape(first) == standard.shape(second)
}

test look_the_same {
  "CAT", "ᏟᎪᎢ"       => true
  "WORD", "ᎳOᎡᎠ"     => true
  "ᎡᎳ", "ᏒᏔ"         => true
  "cat", "\u{3f2}at" => true
  "Á", "Ꭺ\u{301}"    => true
  "\u{ff21}", "Ꭺ"    => true
  "Á", "Ꭺ"           => false
  "cat", "ᏟᎪᎢ"       => false
  "ᎣᏏᏲ", "ᏩᏙ"        => false
  "CAT", "CATS"      => false
  "l1", "ll"         => false
}

test "a table has groups, codes and comments" {
  custom = Table.parse("\u{feff}# Ours\r\n\r\nl 1\tU+0049  # and I\r\nᎾ Ꮻ")
  expect custom.shape("l1I") == custom.shape("lll")
  expect custom.shape("Ꮎ") == custom.shape("Ꮻ")
  expect custom.shape("Ꮎ") != custom.shape("l")
  expect custom.shape("Ꭺ") != custom.shape("A")
}

test "a table's lines can end with CR, as a lesson's can" {
  custom = Table.parse("# Ours\rA Ꭺ\rB Ᏼ\r")
  expect custom.shape("Ꭺ") == custom.shape("A")
}

test "a listed accented letter is found however it's written" {
  custom = Table.parse("é è")
  expect custom.shape("e\u{301}") == custom.shape("è")
}

test "an invisible character that's listed is compared as a letter" {
  custom = Table.parse("_ U+3164")
  expect custom.shape("a\u{3164}b") == custom.shape("a_b")
}

test "a mistake in a table is reported with its line" {
  expect Table.parse("a b\nrn m") fails InvalidTable { line: 2, mistake: :not_a_character("rn") }
  expect Table.parse(["a b", "", "c a"].join(each("\n", "\r\n", "\r"))) fails InvalidTable {
    line: 3,
    mistake: :listed_twice('a'),
  }

  expect Table.parse("a # b") fails InvalidTable { line: 1, mistake: :alone('a') }

  code = each("U+", "U+D800", "U+110000", "U+FFFFFFFFFFFFFFFFF", "U+-41")
  expect Table.parse("a {code}") fails InvalidTable { line: 1, mistake: :not_a_character(_) }
}

test "a listed character is found even if Unicode has another code for it" {
  custom = Table.parse("U+2126 Ꮨ\nK U+212A Ꮶ")  // The signs for ohms and kelvins.
  expect custom.shape(each("\u{2126}", "\u{3a9}")) == custom.shape("Ꮨ")
  expect custom.shape("\u{212a}") == custom.shape("Ꮶ")
}

test "a letter with two tone marks looks the same in either script" {
  expect look_the_same("A\u{331}\u{301}", each("Ꭺ\u{331}\u{301}", "Ꭺ\u{301}\u{331}"))
  expect not look_the_same("A\u{301}\u{308}", "Ꭺ\u{308}\u{301}")
}

// Something to type, and how to type what looks the same with only Latin letters and marks.
table Piece   | typed: Str | latin: Str {
  latin_a     | "A"        | "A"
  cherokee_a  | "Ꭺ"        | "A"
  wide_a      | "\u{ff21}" | "A"
  accented_a  | "Á"        | "A\u{301}"
  cyrillic_yo | "\u{451}"  | "e\u{308}"
  cyrillic_ie | "\u{435}"  | "e"
  unlisted    | "Ꮉ"        | "Ꮉ"
  acute       | "\u{301}"  | "\u{301}"
  diaeresis   | "\u{308}"  | "\u{308}"
  dot_below   | "\u{323}"  | "\u{323}"
  line_below  | "\u{331}"  | "\u{331}"
  selector    | "\u{fe0f}" | ""
  joiner      | "\u{34f}"  | ""
  filler      | "\u{3164}" | ""
}

test "a spelling's shape is its Latin letters and marks" (pieces: List<Piece>) {
  typed = pieces.map(piece => piece.typed).join("")
  latin = pieces.map(piece => piece.latin).join("")
  standard = Table.standard()
  expect standard.shape(typed) == unicode.nfd(latin).char_list()

  // Different names have different letters or an invisible character, so a report has some to show.
  letters = standard.letters(typed).map(letter => "{letter}").join("")
  visible = pieces.filter(piece => piece.latin != "").map(piece => piece.typed).join("")
  expect unicode.nfkc(letters) == unicode.nfkc(visible)
}

type Line = Int where 0 <= it <= 3

test "two characters look the same only if they're on one line" (lines: [Line; 8]) {
  chars = "aAᎠᎹ1_ϲя".char_list()
  var rows: List<Text> = ["p q", "r s", "t u", "v w"]
  for at, line in lines { rows[line].add(" {chars[at]}") }

  separator = each("", " # a comment") + each("\n", "\r\n", "\r")
  custom = Table.parse(rows.join(separator))
  for at, char in chars {
    expect custom.shape("{char}") != custom.shape("z")
    for other_at, other in chars {
      expect (custom.shape("{char}") == custom.shape("{other}")) == (lines[at] == lines[other_at])
    }
  }
}
