fn look_the_same(first: Str, second: Str) -> Bool {
  standard = Table.standard()
  standard.shape(first) == standard.shape(second)
}

test look_the_same {
  "CAT", "ᏟᎪᎢ"       => true
  "WORD", "ᎳOᎡᎠ"     => true
  "ᎡᎳ", "ᏒᏔ"         => true
  "cat", "\u{3f2}at" => true
  "Á", "Ꭺ\u{301}"    => true
  "\u{ff21}", "Ꭺ"    => true
  "Á", "Ꭺ"           => false
  "cat", "ᏟᎪᎢ"       => false
  "ᎣᏏᏲ", "ᏩᏙ"        => false
  "CAT", "CATS"      => false
  "l1", "ll"         => false
}

test "a table has groups, codes and comments" {
  custom = Table.parse("\u{feff}# Ours\r\n\r\nl 1\tU+0049  # and I\r\nᎾ Ꮻ")
  expect custom.shape("l1I") == custom.shape("lll")
  expect custom.shape("Ꮎ") == custom.shape("Ꮻ")
  expect custom.shape("Ꮎ") != custom.shape("l")
  expect custom.shape("Ꭺ") != custom.shape("A")
}

test "a listed accented letter is found however it's written" {
  custom = Table.parse("é è")
  expect custom.shape("e\u{301}") == custom.shape("è")
}

test "a mistake in a table is reported with its line" {
  expect Table.parse("a b\nrn m") fails InvalidTable { line: 2, mistake: :not_a_character("rn") }
  expect Table.parse("a b\n\nc a") fails InvalidTable { line: 3, mistake: :listed_twice('a') }
  expect Table.parse("a # b") fails InvalidTable { line: 1, mistake: :alone('a') }

  code = each("U+", "U+D800", "U+110000", "U+FFFFFFFFFFFFFFFFF", "U+-41")
  expect Table.parse("a {code}") fails InvalidTable { line: 1, mistake: :not_a_character(_) }
}
