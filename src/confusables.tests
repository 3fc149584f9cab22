import ./helpers { names_in }

fn pairs_in(source: Str) -> Text {
  names = names_in(source)
  find(names, Table.standard())
    .map(pair => [pair.first, pair.second].map(id => names.definitions[id].spelling).join("~"))
    .sorted()
    .join(" ")
}

test "lookalikes that are visible together are found, each pair once" {
  expect pairs_in("CAT = 1\nᏟAT = 2\nCAT = ᏟAT = 3") == "CAT~ᏟAT"
  expect pairs_in("R = Ꭱ = Ꮢ = 1") == "R~Ꭱ R~Ꮢ Ꭱ~Ꮢ"
  expect pairs_in("def f(ᎠOG): pass\nDOG = 1") == "ᎠOG~DOG"
  expect pairs_in("A = 1\nclass C:\n  Ꭺ = 2") == "A~Ꭺ"
  expect pairs_in("class ᏙalueError: pass") == "ValueError~ᏙalueError"
}

test "lookalikes that are never visible together are left alone" {
  expect pairs_in("def f(A): pass\ndef g(Ꭺ): pass") == ""
  expect pairs_in("class C:\n  A = 1\n  def f(Ꭺ): pass") == ""
  expect pairs_in("CAT = 1  # ᏟAT\nprint('ᏟAT')") == ""
}

test "a hidden definition isn't paired, unless a global declaration uncovers it" {
  source = "A = 1\ndef f(A, Ꭺ):\n  def g():\n    "
  expect pairs_in(source + "pass") == "A~Ꭺ"
  expect pairs_in(source + "global A") == "A~Ꭺ A~Ꭺ"
}

test "a name isn't flagged for its script" {
  expect pairs_in("ᎣᏏᏲ = ᏩᏙ = ᏣᎳᎩ_word = ᏟAT = ᎠᎹ = ᎠᏓ = 1") == ""
}

test "two spellings that Python reads as one name aren't a pair" {
  expect pairs_in("A = 1\n\u{ff21} = 2\ndef f(\u{ff21}): pass") == ""
}

test "the original spelling is what's compared" {
  expect pairs_in("cat = \u{3f2}at = 1") == "cat~\u{3f2}at"
  expect pairs_in("cat = \u{3c2}at = 1") == ""
}
