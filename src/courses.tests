import ./helpers { course_of, file_of }

const words = "def ask(): pass\nclass Card: pass\nWORDS = []"

// Says where the last attribute's receiver in quiz.py leads.
fn destination(quiz: Str, kit: Str = "") -> Text {
  course = course_of(quiz, words, kit)
  last = course.files[0].links().attributes.last() else panic("there's an attribute")
  target = course.target_of(0, last.receiver) else return "nowhere"
  "{target.kind} in {course.files[target.file].name}"
}

test "a name leads to what def, class or an import set it to" {
  expect destination("def f(): pass\nf.x") == "function in quiz.py"
  expect destination("class C:\n  def f(me): lambda: me.x") == "instance in quiz.py"
  expect destination("import words as w\ndef f(): w.x") == "sibling in words.py"
  expect destination("from .words import Card as C\nC.x") == "class_object in words.py"
}

test "a name leads through any chain of siblings, but not round a circle" {
  expect destination("from kit import f\nf.x", "from words import ask as f")
    == "function in words.py"
  expect destination("from kit import w\nw.x", "import words as w") == "sibling in words.py"
  expect destination("from kit import f\nf.x", "from quiz import f") == "nowhere"
  expect destination("from kit import ask\nask.x", "from words import ask\nask = 1") == "nowhere"
}

test "any other name leads nowhere" {
  quiz = each(
    "import other as w\nw.x",
    "from . import words\nwords.x",
    "import words.more\nwords.x",
    "from words import WORDS\nWORDS.x",
    "from words import nothing\nnothing.x",
    "import words\ndef f(words): words.x",
    "print.x",
    "undefined.x",
  )

  expect destination(quiz) == "nowhere"
}

test "a name leads nowhere while it still means a global or a builtin" {
  expect destination("f = 1\nclass C:\n  f.x\n  def f(): pass") == "nowhere"
  expect destination("open.x\ndef open(): pass") == "nowhere"
  expect destination("f = 1\nclass C:\n  def f(): pass\n  f.x") == "function in quiz.py"
  expect destination("def g(): open.x\ndef open(): pass") == "function in quiz.py"
}

fn placed(places: List<Text>) -> File { File { ..file_of("", ""), places } }

test "a sibling is in the same folder, and two folders mustn't disagree" {
  course = Course([
    placed(["a/quiz.py", "b/quiz.py"]),
    placed(["a/words.py"]),
    placed(["b/words.py"]),
    placed(["a/kit.py", "b/kit.py"]),
    placed(["b/cards.py"]),
    placed(["a/old/deck.py"]),
    placed(["deck.py"]),
  ])

  expect course.sibling(0, "kit") == 3 and course.sibling(0, "cards") == 4
  expect course.sibling(0, "words") is none and course.sibling(0, "deck") is none
  expect course.sibling(4, "words") == 2 and course.sibling(1, "cards") is none
}
