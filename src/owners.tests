import ./helpers { course_of }

// Writes each owner as `name(members):uses`, with a `*` after its name if it's open.
fn owners_in(quiz: Str, words: Str = "", kit: Str = "") -> Text {
  find(course_of(quiz, words, kit))
    .map(owner => {
      members = owner.members.map(each => each.spelling).join(",")
      uses = owner.uses.map(each => each.word.spelling).join(",")
      "{owner.name}{if owner.is_open { "*" } else { "" }}({members}):{uses}"
    })
    .join(" ")
}

test "a sibling owns its attributes and imports, and has its top-level definitions" {
  quiz = "import words as w\nw.a, w.b.c\nw.d = 1\nfrom words import e\nfrom .words import f as g"
  expect owners_in(quiz, "import os\nA = 1\ndef f(b):\n  global C\n  C = d = 1")
    == "words(os,A,f,C):a,b,e,f"
}

test "a class owns its methods' attributes of self, and has those that they assign" {
  quiz = """
    class Card:
      def f(self, other):
        self.b = self.a = other.c = 1
        self.d += other.e
      a = 1
      def g(me):
        class Inner:
          def h(self): me.i = self.j = me.k
    """

  expect owners_in(quiz) == "Card(f,b,a,g,i):d,k Inner(h,j):"
}

test "a function owns its keywords, and has the parameters that a keyword can give" {
  words = "def ask(a, /, b, *c, d): e = 1"
  expect owners_in("from kit import f\nf(x=1)", words, "import words\nf = words.ask")
    == "kit(words,f):f words(ask):ask"
  expect owners_in("import words\nwords.ask(x=1)", words) == "words(ask):ask ask(b,d):x"
  expect owners_in("def f(a): pass\nf.x(y=1), f.z") == ""
}

test "calling a class goes by its own __init__, less self" {
  init = each("def __init__(self, a, *, b): pass", "def __init__(self, /, a, *, b): pass")
  [_, owner] = find(course_of("class C:\n  {init}\nC(x=1)")) else panic("there are two owners")
  expect owner.name == "C"
  expect owner.members.map(each => (each.name, each.position)) == [("a", 0), ("b", none)]

  other = each("__init__ = print", "def __init__(self, a): pass\n  __init__ = print")
  expect owners_in("class C:\n  {other}\nC(x=1)") == "C(__init__):"
  expect owners_in("def __init__(self, a): pass\nclass C: pass\nC(x=1)") == "C():"
}

test "an owner is open by its own definition, or its __init__'s if it's called" {
  expect owners_in("import words\nwords.a", "def __getattr__(a): pass") == "words*(__getattr__):a"
  expect owners_in("class C:\n  def __init__(s, **a): s.b\nC(c=1)") == "C(__init__):b C*():c"
  expect owners_in("class C(D):\n  def __init__(s): s.b\nC(c=1)") == "C*(__init__):b C*():c"
  expect owners_in("class C:\n  __getattr__ = 1\n  def __init__(s): pass\nC(c=1)")
    == "C*(__getattr__,__init__): C*():c"
  expect owners_in("def __getattr__(a): pass\nclass C: pass\n__getattr__(b=1)")
    == "C(): __getattr__(a):b"
}
