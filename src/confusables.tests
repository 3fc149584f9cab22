import ./helpers { names_in }

fn pairs_in(source: Str) -> Text {
  names = names_in(source)
  find(names, Table.standard())
    .map(pair => [pair.first, pair.second].map(id => names.definitions[id].spelling).join("~"))
    .sorted()
    .join(" ")
}

test "lookalikes that are visible together are found, each pair once" {
  expect pairs_in("CAT = 1\nᏟAT = 2\nCAT = ᏟAT = 3") == "CAT~ᏟAT"
  expect pairs_in("R = Ꭱ = Ꮢ = 1") == "R~Ꭱ R~Ꮢ Ꭱ~Ꮢ"
  expect pairs_in("def f(ᎠOG): pass\nDOG = 1") == "ᎠOG~DOG"
  expect pairs_in("A = 1\nclass C:\n  Ꭺ = 2") == "A~Ꭺ"
  expect pairs_in("class ᏙalueError: pass") == "ValueError~ᏙalueError"
}

test "lookalikes that are never visible together are left alone" {
  expect pairs_in("def f(A): pass\ndef g(Ꭺ): pass") == ""
  expect pairs_in("class C:\n  A = 1\n  def f(Ꭺ): pass") == ""
  expect pairs_in("CAT = 1  # ᏟAT\nprint('ᏟAT')") == ""
}

test "a hidden definition isn't paired, unless a global declaration uncovers it" {
  source = "A = 1\ndef f(A, Ꭺ):\n  def g():\n    "
  expect pairs_in(source + "pass") == "A~Ꭺ"
  expect pairs_in(source + "global A") == "A~Ꭺ A~Ꭺ"
}

test "a pair is found where it's visible, though neither is assigned there" {
  // In f, the comprehension's A doesn't hide the file's.
  expect pairs_in("A = 1\ndef f():\n  [(Ꭺ := 1) for A in []]") == "A~Ꭺ Ꭺ~A"

  // Each parameter hides one of the globals, so the two only meet in the class's body.
  source = "class C:\n  def f(__Ꭺ): global __A; __A = 1\n  def g(__A): global __Ꭺ; __Ꭺ = 1"
  expect pairs_in(source) == "__A~__Ꭺ __A~__Ꭺ __Ꭺ~__A"
}

test "a name isn't flagged for its script" {
  expect pairs_in("ᎣᏏᏲ = ᏩᏙ = ᏣᎳᎩ_word = ᏟAT = ᎠᎹ = ᎠᏓ = 1") == ""
}

test "two spellings that Python reads as one name aren't a pair" {
  expect pairs_in("A = 1\n\u{ff21} = 2\ndef f(\u{ff21}): pass") == ""
}

test "the original spelling is what's compared" {
  expect pairs_in("cat = \u{3f2}at = 1") == "cat~\u{3f2}at"
  expect pairs_in("cat = \u{3c2}at = 1") == ""
}
