import ./helpers { course_of, file_of }
import ./lookalikes { Table }
import ./obstacles { Survey }

// Returns the lines that first define those of quiz.py's variables that can be renamed.
fn renamed_lines(quiz: Str, kit: Str = "", words: Str = "CAT = open = 1") -> List<Int> {
  course = Course(course_of(quiz, words, kit).files + [file_of("pets.py", "CAT = 1")])
  Survey(course, Table.standard()).renamable
    .filter(each => each.file == 0)
    .filter_map(each => course.files[0].names.definitions[each.id].site?.line)
    .sorted()
}

const faulty = "from words import ᏟAT"

test "a variable is renamed only to a lookalike that's not in doubt" {
  expect renamed_lines(faulty) == [1]
  expect renamed_lines(each("from words import CTA", "{faulty} as ᏟAT")) == []
  expect renamed_lines(faulty, words: each("CAT = HAT = 1", "CAT = globals()")) == []
  expect renamed_lines("from kit import CAT", faulty) == []
}

test "a variable isn't renamed if anything else means it" {
  other = each(
    "ᏟAT",
    "f'\{ᏟAT}'",
    "ᏟAT = []",
    "ᏟAT: list",
    "ᏟAT += 1",
    "del ᏟAT",
    "def f(): return ᏟAT",
    "def f(): global ᏟAT",
    "from other import ᏟAT",
    "from words import CAT as ᏟAT",
  )

  expect renamed_lines("{faulty}\n{other}") == []
}

test "a variable isn't renamed if a top-level __all__ writes out its name" {
  listing = each(
    "__all__ = ['ᏟAT']",
    "__all__ += 'a', 'Ꮯ' 'AT'",
    "__all__: list = other.__all__ + ['\\u13dfAT']",
    "if a:\n  b = __all__ = ['Ꮯ\u{ff21}T']",
    "__all__, a = ['ᏟAT', '\\ud800', 1], 2",
  )

  expect renamed_lines("{faulty}\n{listing}") == []
  expect renamed_lines(faulty, "from quiz import *\n{listing}") == []
  expect renamed_lines("def f(): {faulty}\n{listing}") == [1]
  expect renamed_lines(faulty, listing) == [1]
}

test "any other string holds back no import" {
  other = each(
    "__all__ = ['CAT', b'a']",
    "__all__: 'ᏟAT'",
    "__all__ = 'ᏟAT DOG'.split()",
    "__all__.append('ᏟAT')",
    "names = a.__all__ = b[__all__] = ['ᏟAT']",
    "def f(): __all__ = ['ᏟAT']",
    "class C: __all__ = ['ᏟAT']",
  )

  expect renamed_lines("{faulty}\n{other}") == [1]
}

test "a function's import isn't renamed if its variable is a parameter, or is declared" {
  head = each("def f(ᏟAT):", "def f():\n  global ᏟAT", "def f():\n  def g(): nonlocal ᏟAT")
  expect renamed_lines("{head}\n  {faulty}") == []
}

test "the same spelling is no obstacle where it means something else" {
  other = each("def f(ᏟAT): ᏟAT", "[ᏟAT for ᏟAT in 'ᏟAT']  # ᏟAT", "print(card.ᏟAT, ᏟAT=1)")
  expect renamed_lines("{faulty}\n{other}") == [1]
  expect renamed_lines("ᏟAT = 1\ndef f(): {faulty}\nᏟAT") == [2]
}

test "all of a variable's imports are corrected, or none" {
  twice = "try: {faulty}\nexcept ImportError: from kit import ᏟAT"
  expect renamed_lines(twice, "CAT = 2") == [1]
  expect renamed_lines(twice, each("", "ᏟAT = 2", "CᎪT = 2", "from words import CᎪT")) == []
  expect renamed_lines("from words import CAT\n{twice}", "CAT = 2") == []
}

test "a variable isn't renamed if just one of its imports waits for a spelling to be checked" {
  twice = "try: from words import CAT\nexcept ImportError: from kit import CAT"
  expect renamed_lines(twice, "ᏟAT = 2", "ᏟAT = 1") == [1]
  expect renamed_lines(twice, "from other import ᏟAT", "ᏟAT = 1") == []
}

test "a use that's left by hand doesn't hold back an import that would hide its correction" {
  inner = "def f():\n  from words import CAT\n  ᏟAB"
  expect renamed_lines("ᏟAT = 2\n{inner}", words: "ᏟAT = 1") == []
  expect renamed_lines("from other import ᏟAT\n{inner}", words: "ᏟAT = 1") == [3]
}

test "an import isn't made to set a variable that's there already" {
  quiz = each(
    "CAT = 2\n{faulty}",
    "{faulty}\ndef CAT(): pass",
    "from kit import CAT\n{faulty}",
    "from words import open as CAT\n{faulty}",
    "from words import CAT\nCAT += 1\n{faulty}",
    "def f(CAT): {faulty}",
    "CAT = 2\ndef f():\n  global CAT\n  {faulty}",
    "def f(CAT):\n  def g():\n    nonlocal CAT\n    {faulty}",
  )

  expect renamed_lines(quiz, "CAT = 2") == []
}

test "an import may repeat one of the same member" {
  expect renamed_lines("from .words import CAT\n{faulty}\nCAT") == [2]
  expect renamed_lines("from words import οpen\nopen\nfrom words import open") == []
}

test "an import doesn't hide an outer definition from a use" {
  use = each("CAT", "lambda: CAT", "class C: CAT", "CAB")  // The patch corrects CAB to CAT.
  expect renamed_lines("CAT = 2\ndef f():\n  {faulty}\n  {use}") == []
}

test "an import doesn't hide a builtin from a use" {
  use = each("open", "def f(): open", "class C: open = open")
  expect renamed_lines("from words import οpen\n{use}") == []
  expect renamed_lines("from words import οpen\ndef f(open): open\nopn") == [1]
}

test "a definition is no obstacle if the import hides it from no use" {
  inner = each("pass", "lambda CAT: CAT", "def g():\n    global CAT\n    CAT")
  expect renamed_lines("CAT = 2\ndef f():\n  {faulty}\n  {inner}\ndef h(): CAT") == [3]
}

test "a use that had no definition may get one" {
  expect renamed_lines("{faulty}\nCAT\ndef f(): CAT") == [1]
  expect renamed_lines("def f():\n  global CAT\n  {faulty}\nCAT") == [3]
}

test "two variables become one only if they're from the same sibling" {
  expect renamed_lines("{faulty}\nfrom words import CᎪT") == [1, 2]
  expect renamed_lines("{faulty}\nfrom kit import CᎪT", "CAT = 2") == []
  expect renamed_lines("{faulty}\ndef f(): from kit import CᎪT", "CAT = 2") == [1, 2]
  expect renamed_lines("{faulty}\ndef f():\n  global CAT\n  from kit import CᎪT", "CAT = 2") == []
}

test "a variable isn't renamed if a sibling uses it" {
  kit = each(
    "from quiz import ᏟAT",
    "def f(): from .quiz import ᏟAT as pet",
    "import quiz as q\nq.ᏟAT",
    "from . import quiz\nquiz.ᏟAT",
    "from quiz import *\ndef f(): ᏟAT",
    "from quiz import *\nᏟAT = ᏟAT[0]",
  )

  expect renamed_lines(faulty, kit) == []
  expect renamed_lines("def f(): {faulty}", kit) == [1]
}

test "a sibling's other names are no obstacle" {
  kit = each(
    "from quiz import CAT",
    "import quiz, words\nquiz.CAT, words.ᏟAT, card.ᏟAT",
    faulty,
    "ᏟAT = CAT = 2",
    "from quiz import *\nCAT",
    "from quiz import *\ndef f(CAT, ᏟAT): CAT, ᏟAT",
    "from other import *\nᏟAT",
  )

  expect renamed_lines(faulty, kit) == [1]
}

test "an import * isn't made to override a sibling's own name" {
  kit = each("CAT = 2\nfrom quiz import *", "from other.pets import *\nfrom quiz import *\nCAT")
  expect renamed_lines(faulty, kit) == []
  expect renamed_lines("def f():\n  global CAT\n  {faulty}", kit) == []
  expect renamed_lines("def f(): {faulty}", kit) == [1]
  expect renamed_lines("if 0: from words import CAT\n{faulty}", kit) == []

  use = each("open", "class C: open = open")
  expect renamed_lines("from words import οpen", "from quiz import *\n{use}") == []
}

test "import * is followed through any chain, even round a circle" {
  (quiz, kit) = ("from pets import ᏟAT", "from quiz import *\nfrom words import *")
  words = each("from kit import *\nᏟAT", "from kit import ᏟAT", "CAT = 2\nfrom kit import *")
  expect renamed_lines(quiz, kit, words) == []
  expect renamed_lines(quiz, kit, "from kit import *") == [1]
}
