import ./helpers { course_of, lone_course }
import ./obstacles { Obstacle }

fn fixed_first(course: Course) -> List<u8> {
  standard = Table.standard()
  undefined = uses.find(course.files[0].names, standard)
  corrected(course, 0, proof_only(standard), undefined, Survey(course, standard))
}

// Corrects a file as the command does without --members.
fn fixed(source: Str) -> Text {
  fixed_first(lone_course(source)).into_text() else panic("it's UTF-8")
}

// Corrects quiz.py as the command does with --members.
fn fixed_quiz(quiz: Str, words: Str = "", kit: Str = "") -> Text {
  fixed_first(course_of(quiz, words, kit)).into_text() else panic("it's UTF-8")
}

// Returns what keeps the one correction in `source` out of the patch.
fn held_back(source: [u8]) -> Obstacle? {
  course = lone_course(source)
  standard = Table.standard()
  undefined = uses.find(course.files[0].names, standard)
  [only] = undefined.suspects else panic("there's one suspect")
  :meant(meant) = only.verdict else panic("one definition fits")
  survey = Survey(course, standard)
  found = variable_obstacle(course, 0, survey.distrusted, undefined.first_stray, only.use, meant)
  expect (fixed_first(course) == source) == (found is not none)
  found
}

test "only the name changes" {
  expect fixed("\u{feff}CAT = 1\r\nprint( ᏟAT,\t'ᏟAT', x.ᏟAT, ᏟAT=ᏟAT )  # ᏟAT \r\x0cᏟAT")
    == "\u{feff}CAT = 1\r\nprint( CAT,\t'ᏟAT', x.ᏟAT, ᏟAT=CAT )  # ᏟAT \r\x0cCAT"
}

test "a correction has the definition's own spelling" {
  expect fixed("\u{fb01}le = 1\nfle") == "\u{fb01}le = 1\n\u{fb01}le"
}

test "a use that several definitions fit stays as it is" {
  expect fixed("CAT = HAT = DOG = 1\nᏟAT, ᎠOG") == "CAT = HAT = DOG = 1\nᏟAT, DOG"
}

test "an f-string isn't changed" { expect held_back("CAT = 1\nf'\{ᏟAT=}'") == :in_string }

test "a file in another encoding isn't changed" {
  source = concat(["# coding: cp1251\nCAT = 1\n", [0xd1], "AT"])  // That's a Cyrillic С.
  expect held_back(source) == :not_utf8
  expect held_back("# coding: cp1251\nCAT = 1\nCAAT") is none
}

test "an update is corrected only where it would reach the definition" {
  expect held_back("SUM = 0\nᏚUM += 1") is none
  expect held_back("SUM = 0\ndef f():\n  global SUM\n  ᏚUM += 1") is none
  expect held_back("def f(SUM):\n  def g():\n    nonlocal SUM\n    del ᏚUM") is none
  expect held_back("SUM = 0\ndef f():\n  print(SUM)\n  ᏚUM += 1") == :other_scope
  expect held_back("def f(SUM):\n  def g(): nonlocal ᏚUM") == :declaration
  expect held_back("del Ꭲrue") == :other_scope
  expect held_back("SUM = 0\ndef f(SUM):\n  global ᏚUM") == :declaration
}

test "an update isn't corrected if that could leave a nonlocal with no variable" {
  update = each("ᏚUM += 1", "del ᏚUM")
  source = "def f(SUM):\n  {update}\n  def g(): nonlocal ᏚUM"
  expect fixed(source) == source
  expect fixed("SUM = 0\nᏚUM += 1\ndef f(): global ᏚUM") == "SUM = 0\nSUM += 1\ndef f(): global ᏚUM"
}

test "a use isn't corrected to something that comes after it" {
  expect held_back("verbs = verb.split()") == :too_early
  expect held_back("verbs = [verb for _ in 'a']") == :too_early
  expect held_back("for verb in verbs: pass") == :too_early
  expect held_back("class Verbs(Verb): pass") == :too_early
  expect held_back("SUM = 0\ndef f():\n  ᏚUM\n  global SUM") == :too_early

  expect held_back("verbs = []\nverbs = verb") is none
  expect held_back("def f(): ᏟAT\nCAT = 1") is none
  expect held_back("[ᏟAT for CAT in 'a']") is none
  expect held_back("def count(): cuont()") is none
}

test "what comes first is judged by the order in which the code runs" {
  expect held_back("[0 for _ in 'a' for verbs in verb]") == :too_early
  expect held_back("[0 for _ in 'a' if verb for verbs in 'b']") == :too_early
  expect held_back("[(verbs := verb.split()) for _ in 'a']") == :too_early
  expect held_back("[(verbs := 1) for _ in verb]") == :too_early
  expect held_back("(verbs := 1) if verb else 0") == :too_early
  expect held_back("verb\nclass C:\n  global verbs\n  verbs = 1") == :too_early

  expect held_back("[verb for _ in 'a' for verbs in 'b']") is none
  expect held_back("[verb for _ in 'a' if (verbs := 1)]") is none
  expect held_back("[0 for _ in 'a' if (lambda verbs: verb)]") is none
  expect held_back("verb if (verbs := 1) else 0") is none
  expect held_back("def f():\n  global verbs\n  verbs = 1\nverb") is none
}

test "a slip toward a builtin is never patched, and a lookalike of one is" {
  expect held_back("print(word)") == :may_be_coincidence
  expect held_back("print(1)\nprnt(2)") == :may_be_coincidence
  expect held_back("Ꭲrue") is none
}

test "a variable that's named like a builtin counts only where it's visible" {
  expect held_back("class Deck:\n  def next(self): pass\nprint(text)") == :may_be_coincidence
  expect held_back("def show(ord): print(ord)\nprint(word)") == :may_be_coincidence
  expect held_back("def show(ord): pass\nprint(word, ord('Ꭰ'))") == :may_be_coincidence
  expect held_back("def show(ord): print(word)") is none
}

test "an annotation alone doesn't give a variable its value" {
  expect held_back("verbs: list\nverbs = verb.split()") == :too_early
  expect held_back("class Card:\n  verbs: list\n  count = len(verb)") == :too_early
  expect held_back("verbs: list = []\nverb") is none
  expect held_back("verbs: list\ndef f(): verb") is none
}

test "a name that the file makes as it runs isn't changed" {
  source = "class Shape: pass\nexec('def shape(): pass', globals())\nshape()"
  expect held_back(source) == :may_be_made
  expect held_back("def f(vars, CAT): return vars, ᏟAT") is none
}

test "a lesson that runs isn't changed, however it makes its names" {
  (made, written) = each(("shape", "Shape"), ("Ꭰ", "D"), ("ᎣᏏᏲ", "ᎣᏏ"))
  making = each(
    "exec('{made} = 1')",
    "globals()['{made}'] = 1",
    "vars().update({made}=1)",
    "table = locals()\ntable['{made}'] = 1",
    "def make(globals): pass\ndef load(): globals()['{made}'] = 1\nload()",
  )

  use = each("print({made})", "{made} += 1", "def show(): return {made}")
  source = "{written} = 0\n{making}\n{use}"
  expect fixed(source) == source
}

test "a use of any kind can be a stray" {
  stray = each("screen", "screen += 1", "del screen", "def f(): global screen", "f'\{screen}'")
  expect held_back("score = 0\nscroe\n{stray}") is :may_be_supplied(first)
    and first.word.spelling == "screen"
    and first.word.line == 3
  expect held_back("CAT = 0\nᏟAT\n{stray}") is none
}

test "a class's own variables, and a use that several definitions fit, aren't strays" {
  other = each("__class__", "__module__", "__qualname__", "CAT = HAT = BAT; score.screen(keys=1)")
  expect fixed("score = 0\nscroe\n{other}") == "score = 0\nscore\n{other}"
}

test "any other reason is given before a stray" {
  expect held_back("screen\nverbs = verb.split()") == :too_early
  expect held_back("screen\nscore = f'\{scroe}'") == :in_string
  expect held_back("screen\nscore = vars()\nscroe") == :may_be_made
}

// Returns what keeps the last member's correction out of the patch.
fn member_held_back(quiz: [u8], words: Str = "", kit: Str = "") -> Obstacle? {
  course = course_of(quiz, words, kit)
  survey = Survey(course, Table.standard())
  suspect =
    survey.members.suspects.last_where(each => each.use.file == 0) else panic("there's a suspect")
  :meant(only) = suspect.verdict else panic("one member fits")
  member_obstacle(course, survey, suspect, only)
}

test "members and variables are corrected together, and a member's use is no stray" {
  quiz = "import words\nfrom words import ᏟAT as score\nwords.ᏟAT += scroe\ndel words.ᏟAT, words.x"
  expect fixed_quiz(quiz, "CAT = 1") == quiz.replace("Ꮯ", "C").replace("scroe", "score")
}

test "a member's correction is left to the author for the first reason that applies" {
  words = "CAT = 1"
  expect member_held_back("import words\nf'\{words.CTA}'", words) == :in_string
  expect member_held_back(concat(["# coding: latin-1\nfrom words import CTA # ", [0xe9]]), words)
    == :not_utf8
  expect member_held_back("from words import CTA\nCTA", words) == :member_slip
  expect member_held_back("from words import ᏟAT\nᏟAT", words) == :names_variable
  expect member_held_back("from words import CTA as CTA", words) == :member_slip
  expect member_held_back("import words\nscreen, words.ᏟAT", words) is none
}

test "only an import's name changes" {
  quiz = "from . words\timport a,\\\r\n ᏟAT ; b = 1\r\nfrom words import(ᎠOG ,#ᏟAT\r\n)"
  expect fixed_quiz(quiz, "a = CAT = DOG = 1")
    == "from . words\timport a,\\\r\n CAT ; b = 1\r\nfrom words import(DOG ,#ᏟAT\r\n)"
}

test "a file of plain ASCII in another encoding isn't given a sibling's Cherokee" {
  quiz = each("import words\nwords.CAT", "from words import CAT")
  expect member_held_back("# coding: latin-1\n{quiz}", "ᏟAT = 1") == :not_utf8
  expect member_held_back("{each("# coding: utf8\n", "\u{feff}")}{quiz}", "ᏟAT = 1") is none
}

test "a keyword is held back just if its parameter is given another way" {
  words = "def f(a, /, CAT, *b, DOG): pass\nclass C:\n  def __init__(self, a, CAT): pass"
  twice = each(
    "f(1, 2, ᏟAT=1)",
    "f(*a, 1, 2, ᏟAT=1)",
    "f(ᏟAT=1, \u{ff23}AT=1)",
    "f(CTA=1, ᏟAT=1)",
    "C(1, 2, ᏟAT=1)",
  )

  expect member_held_back("import words\nwords.{twice}", words) == :given_twice

  once = each("f(1, ᏟAT=f(CAT=1))", "f(1, 2, 3, ᎠOG=1)", "f(*a, ᏟAT=1, **b)", "C(1, ᏟAT=1)")
  expect member_held_back("import words\nwords.{once}", words) is none
}

test "two keywords aren't both corrected to one parameter" {
  quiz = "def f(CAT, DOG): pass\nf(ᏟAT=1, CᎪT=2, ᎠOG=3), f(CAᎢ=4)"
  expect fixed_quiz(quiz) == "def f(CAT, DOG): pass\nf(ᏟAT=1, CᎪT=2, DOG=3), f(CAT=4)"
}

test "no kind of use is corrected to the variable of a reported import" {
  words = each("CAT = 1", "CAT = HAT = 1", "CAT = globals()", "ᏟAB = 1")
  quiz = each(
    "from words import ᏟAT\nCAT, CᎪT",
    "def f():\n  global ᏟAT\n  from words import ᏟAT\nCAT",
    "def f(ᏟAT):\n  from words import ᏟAT\nf(CAT=1)",
    "import kit\nkit.CAT",
    "from kit import CAT as pet",
  )

  is_import_patched = words == "CAT = 1" and quiz.starts_with("from words")
  expect fixed_quiz(quiz, words, "from words import ᏟAT")
    == if is_import_patched { "from words import CAT\nCAT, CᎪT" } else { quiz }
}

// The body defines the name, which opens the sibling to it. So only a lookalike is reported.
test "an import in a class's body puts that member in doubt, if it's reported" {
  quiz = "class C:\n  from words import ᏟAT\n  def f(self): self.CAT"
  expect fixed_quiz(quiz, each("CAT = 1", "CAT = HAT = 1", "CAT = globals()")) == quiz
  expect member_held_back(quiz, "ᏟAB = 1") == :unchecked_import
}

test "doubt follows a spelling through the siblings that import it" {
  quiz = "from kit import {each("ᏟAT", "ᏟAT as ᏟAT")}\nCAT"
  kit = "from words import ᏟAT\n" + each("", "from quiz import ᏟAT")
  expect fixed_quiz(quiz, "CAT = 1", kit) == quiz
}

test "doubt holds back no other correction" {
  (words, kit) = ("CAT = 1", "from words import ᏟAT")
  expect fixed_quiz("from kit import ᏟAT as DOG\nᎠOG", words, kit).ends_with("\nDOG")
  expect fixed_quiz("{kit}\ndef f(ᏟAT): CAT", words).ends_with(": ᏟAT")
  expect fixed_quiz("from other import ᏟᎪᎢ\nCAT", words, "from words import ᏟᎪᎢ").ends_with("\nᏟᎪᎢ")
  expect fixed_quiz("from words import CAT as ᏟAT\nCAT", words, kit).ends_with("\nᏟAT")
}

test "nothing is corrected to a mixed name that an import without `as` sets" {
  source = each(
    "import ᏟAT\nCAT",
    "import ᏟAT.toys\nCAT",
    "from .. import ᏟAT\nCAT",
    "from a.b import ᏟAT\nᏟAT = 1\nᏟAB",
    "def f():\n  global ᏟAT\n  import ᏟAT\nCAT",
    "from a import caf\u{e9}\ncafe",
  )

  expect fixed(source) == source
}

test "any other imported name is still a correction" {
  expect fixed("from a import b as ᏟAT\nCAT").ends_with("\nᏟAT")
  expect fixed("from a import ᎠᎹ_1\nDᎹ_1").ends_with("\nᎠᎹ_1")
  expect fixed("from a import CAT\nᏟAT").ends_with("\nCAT")
  expect fixed("from a import \u{ff23}AT\nᏟAT").ends_with("\n\u{ff23}AT")
  expect fixed("import ᏟAT\ndef f(ᏟAT): CAT").ends_with(": ᏟAT")
}

test "a mixed name is a correction if each import's sibling defines it, and not by an import" {
  quiz = "from words import ᏟAT\nfrom kit import ᏟAT\nCAT"
  defining = each("ᏟAT = 2", "def f():\n  global ᏟAT\n  ᏟAT = 2", "import ᏟAT\nᏟAT = 2")
  expect fixed_quiz(quiz, "ᏟAT = 1", defining).ends_with("\nᏟAT")

  other = each("", "from words import ᏟAT", "import a as ᏟAT", "def f(ᏟAT): 0", "from a import *")
  expect fixed_quiz(quiz, "ᏟAT = 1", other) == quiz
}

test "a member's unchecked import is the reason only if no other applies" {
  words = "from random import ᏟAT"
  quiz = each("import words\nwords.CAT", "from words import CAT", "from words import CAT as pet")
  expect member_held_back(quiz, words) == :unchecked_import
  expect member_held_back("from words import CAT\nCAT", words) == :names_variable
  expect member_held_back("from words import ᏟAB", words) == :member_slip
}
