// These tests call the real Python.

fn outline_of(source: [u8]) -> Outline { Python.outline(source, []) }

// Writes each occurrence with its scope: `x=0` defines x in scope 0, `x@1` looks it up from scope
// 1, `x+1` updates it and `x!1` declares it.
fn sketch(source: Str, packages: [Text] = []) -> Text {
  outline = Python.outline(source, packages) catch e { panic("{e}") }
  outline.occurrences
    .map(each => {
      expect outline.text.bytes[each.word.start..].starts_with(each.word.spelling)
      match each.role {
        :definition(home, _) => "{each.word.spelling}={home}"
        :lookup => "{each.word.spelling}@{each.scope}"
        :update => "{each.word.spelling}+{each.scope}"
        :declaration => "{each.word.spelling}!{each.scope}"
      }
    })
    .join(" ")
}

test "every way to define a name is found" {
  expect sketch("ᎠᎹ, *b = c = d") == "ᎠᎹ=0 b=0 c=0 d@0"
  expect sketch("a: b = c\n(d): e") == "a=0 b@0 c@0 e@0"
  expect sketch("import a.b, c.d as e\nfrom f import g, h as i") == "a=0 e=0 g=0 i=0"
  expect sketch("for a in b:\n  with c as d: pass") == "a=0 b@0 c@0 d=0"
  expect sketch("try: pass\nexcept (a) as b: pass") == "a@0 b=0"
  expect sketch("match a:\n  case [b, *c, \{1: _, **d}, E(f=g) as h]: pass")
    == "a@0 b=0 c=0 d=0 E@0 g=0 h=0"
  expect sketch("@a\nasync def b(c, /, d=e, *f: g, h, **i): c")
    == "a@0 b=0 c=1 d=1 e@0 f=1 g@0 h=1 i=1 c@1"
  expect sketch("class A(B, c=d): e = 1") == "A=0 B@0 d@0 e=1"
}

test "in a package, an import from one of its modules defines that name at the top level" {
  expect sketch("from .a import b as c\nfrom . d.e import *", ["unit"]) == "a=0 c=0 d=0"
  expect sketch("def f(a):\n  from .a import b", ["unit"]) == "f=0 a=1 a=0 b=1"
  expect sketch("from ..a import b\nfrom c import d\nfrom . import e", ["unit"]) == "b=0 d=0 e=0"
  expect sketch("from .a import b") == "b=0"
}

test "a package's own definition stands in for its module's" {
  expect sketch("from .a import a", ["unit"]) == "a=0"
  expect sketch("from .a import b\ndef f():\n  global a\n  a = 1", ["unit"]) == "b=0 f=0 a!1 a=0"
}

test "an update isn't a definition" { expect sketch("a += 1\ndel b\nc.d += 1") == "a+0 b+0 c@0" }

test "a definition belongs to the scope that symtable gives it" {
  expect sketch("def top():\n  global a\n  a = b = 1") == "top=0 a!1 a=0 b=1"
  expect sketch("def f(a):\n  class C:\n    a = 1\n    def g():\n      nonlocal a\n      a = 1")
    == "f=0 a=1 C=1 a=2 g=2 a!3 a=1"
  expect sketch("def f(): [(a := b) for b in c]") == "f=0 a=1 b@2 b=2 c@1"
  expect sketch("class C:\n  def f():\n    global __a\n    __a = 1") == "C=0 f=1 __a!2 __a=0"
}

test "a nonlocal that has no definition is a use, and doesn't make one" {
  expect sketch("def f(a):\n  def g():\n    nonlocal b, a, c\n    a = b = c = 1")
    == "f=0 a=1 g=1 b!2 a!2 c!2 a=1 b+2 c+2"
  expect sketch("def f():\n  nonlocal a,\\\n  b\n  lambda c: a") == "f=0 a!1 b!1 c=2 a@2"
  expect outline_of("nonlocal a") fails InvalidPython { line: 1, .. }
}

test "a private name in a nonlocal that has no definition is a use too" {
  expect sketch("class C:\n  def f(__a):\n    def g(): nonlocal __b") == "C=0 f=1 __a=2 g=2 __b!3"
}

test "a nonlocal that has no definition is a use, whatever its name and wherever it is" {
  name = each("Ꭺ", "\u{ff21}", "__Ꭺ", "___Ꭺ", "__Ꭺ__", "_C__Ꭺ")
  header = each("def f():", "class C:", "class _C:", "class __:")
  middle = each("def g(__a):", "class D:", "if a:")
  declared = each(name, "{name}, __b__Ꭺ", "__b__Ꭺ, {name}")
  source = "{header}\n {middle}\n  def h():\n   nonlocal {declared}\n   {name} = 1"
  roles = outline_of(source).occurrences.filter(it => it.word.spelling == name).map(it => it.role)
  expect roles == [:declaration, :update]
}

test "scopes on one line are told apart" {
  expect sketch("\{(lambda a: a): (lambda b: b) for c in (lambda d: d)}")
    == "a=4 a@4 b=3 b@3 c=2 d=1 d@1"
  expect sketch("from __future__ import annotations\ndef f(a: (lambda b: b) = lambda c: c): pass")
    == "annotations=0 f=0 a=2 c=1 c@1"
}

test "strings, comments, attributes and keyword arguments have no variables" {
  expect sketch("a.b(c='d')  # e") == "a@0"
}

test "a name keeps its original spelling" {
  [wide] = outline_of("\u{ff41} = 1").occurrences else panic("there's one name")
  expect wide.word.spelling == "\u{ff41}" and wide.word.name == "a"
  expect sketch("Ꭰ\u{301}Ꮉ1 = ℘·b") == "Ꭰ\u{301}Ꮉ1=0 ℘·b@0"
}

test "offsets and lines hold for every kind of line ending" {
  ending = each("\n", "\r\n", "\r")
  source = each("", "\u{feff}") + ["a = '''Ꭰ", "Ꭰ''' + b", "\x0c", "c = \\", "  d"].join(ending)
  expect sketch(source) == "a=0 b@0 c=0 d@0"
  expect outline_of(source).occurrences.map(each => each.word.line) == [1, 2, 4, 5]
}

test "a name in an f-string is marked" {
  source = "a = f'''b Ꭰ \{b}\n\{[c for c in d]!r:\{e}}''' f'\{g}'"
  expect sketch(source) == "a=0 b@0 c@1 c=1 d@0 e@0 g@0"
  expect outline_of(source).occurrences
    .all(each => each.word.is_in_string == (each.word.name != "a"))
}

test "a declared encoding is followed" {
  outline = outline_of(concat(["# coding: latin-1\ncaf", [0xe9], " = 1"]))
  expect outline.text == "# coding: latin-1\ncafé = 1"
    and outline.occurrences[0].word.name == "café"
}

test "a long expression is read, and one that Python can't read is refused" {
  expect outline_of("a" + " + a".repeat(2000)).occurrences.size == 2001
  expect outline_of("a" + " + a".repeat(100_000)) fails InvalidPython { .. }
  expect outline_of("a = 1\nb = (") fails InvalidPython { line: 2, .. }
  expect outline_of("a = \0") fails InvalidPython { .. }
  expect outline_of(concat(["\n\n\na = '", [0xff], "'"])) fails InvalidPython { .. }
  expect outline_of("# coding: runes") fails InvalidPython { .. }
  expect outline_of("# coding: hex") fails InvalidPython { .. }
}

fn links_in(source: Str) -> Links {
  outline = Python.outline_with_links(source, []) catch e { panic("{e}") }
  outline.links
}

// Writes each variable that's set just once to something that may lead to an owner.
fn values_in(source: Str) -> Text {
  links_in(source).values.map(((home, name), value) => "{name}@{home}={value}").join(" ")
}

test "links are found only if they're asked for" {
  links = outline_of("from a import b\ndef c(): b.d = b.e(f=1)").links
  expect links.attributes.is_empty() and links.assignments.is_empty() and links.imports.is_empty()
  expect links.calls.is_empty() and links.values.is_empty() and links.headers.is_empty()
}

test "an attribute is used unless it's assigned" {
  links = links_in("a.b.c = a.d = (a).e\na.f += 1\ndel a . g\nfor a.h in a().i: a.j: int")
  expect links.attributes.map(each => each.word.name).join(" ") == "b e f g"
  expect links.assignments.map(each => each.word.name).join(" ") == "c d h j"
}

test "an attribute or a keyword in an f-string is told from the text around it" {
  links = links_in("f'b \{aaaa.b} c \{c(c=1)}'")
  expect links.attributes.map(each => (each.word.start, each.word.is_in_string)) == [(10, true)]
  expect links.calls[0].keywords.map(each => (each.start, each.is_in_string)) == [(18, true)]
}

test "only an import that could be from a sibling is listed" {
  source = "from a import b, c as d\nfrom .e import f\nfrom ..g import h\nfrom i.j import k"
  imports = links_in("{source}\nfrom . import l\nfrom m import *").imports
  expect imports.map(each => "{each.module}.{each.word.name}>{each.variable.name}").join(" ")
    == "a.b>b a.c>d e.f>f"
  expect imports.map(each => each.has_as) == [false, true, false]
}

test "each import * is listed, with its module if that could be a sibling" {
  links = links_in("from a import *\nfrom .b import *\nfrom c.d import *\nfrom . import *")
  expect links.star_imports.map(each => each else "?").join(" ") == "a b ? ?"
}

test "a call lists its keywords, and counts the arguments that are written out" {
  [call] = links_in("a.b(1, *c, 2, d=3, **e), a(1), a.b.c(d=1)").calls else panic("one call")
  expect call.callee.name == "a" and call.attribute == "b" and call.positional_count == 2
  expect call.keywords.map(each => each.name) == ["d"]
}

test "a variable has a value only if it's set just once" {
  expect values_in("import a, b as c, d.e\nfrom f import g as h")
    == `a@0=module("a") c@0=module("b") h@0=imported("f", "g")`

  again = each("a = 1", "a += 1", "import a", "for a in b: pass", "class B:\n  global a\n  a = 1")
  expect not values_in("import a\n{again}").contains("a@0")
  harmless = each("del a", "a: int", "[0 for a in b]", "lambda a: 0")
  expect values_in("import a\n{harmless}") == `a@0=module("a")`
}

test "a method's first parameter is an instance, unless it's static or set again" {
  method = each("def f(me, you): pass", "async def f(me, /): pass", "@a\n  def f(me): pass")
  expect values_in("class C:\n  {method}") == "C@0=class_object(1) f@1=function(2) me@2=instance(1)"

  other = each(
    "@staticmethod\n  def f(me): pass",
    "def f(*me): pass",
    "f = lambda me: 0",
    "def f(me): me = 1",
    "def f():\n    def g(me): pass",
    "def f(me):\n    def g():\n      nonlocal me\n      me += 1",
  )

  expect not values_in("class C:\n  {other}").contains("instance")
}

test "a header lists the parameters that a keyword can give" {
  header = links_in("def f(a, /, b, *c, d): pass").headers[1]
  expect header.parameters.map(each => (each.name, each.position)) == [("b", 1), ("d", none)]
  expect not header.is_open and not links_in("class C(): pass").headers[1].is_open

  head = each("@a\ndef f()", "def f(**a)", "@a\nclass C", "class C(a)", "class C(metaclass=a)")
  expect links_in("{head}: pass").headers[1].is_open
}
