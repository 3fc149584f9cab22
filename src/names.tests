import ./helpers { names_in }

// Says which definition the last lookup in `source` finds.
fn last_lookup(source: Str) -> Text {
  names = names_in(source)
  use = names.outline.occurrences.last_where(each => each.role == :lookup) else panic("no lookup")
  id = names.resolve(use.scope, use.word.name) else return "undefined"
  if names.definitions[id].site is some(site) { "line {site.line}" } else { "builtin" }
}

test "the nearest definition wins" {
  expect last_lookup("a = 1\na = 2\na") == "line 1"
  expect last_lookup("a = 1\ndef f(a):\n  def g(): a") == "line 2"
  expect last_lookup("len") == "builtin"
  expect last_lookup("len = 1\nlen") == "line 1"
  expect last_lookup("\u{ff41} = 1\na") == "line 1"
}

test "an inner definition isn't visible outside" {
  expect last_lookup("def f(a): pass\ndef g(): a") == "undefined"
  expect last_lookup("[0 for a in []]\na") == "undefined"
  expect last_lookup("def f(a, b=a): pass") == "undefined"
}

test "a class's variables aren't visible in the scopes inside it" {
  expect last_lookup("class C:\n  a = 1\n  a") == "line 2"
  expect last_lookup("class C:\n  a = 1\n  def f(): a") == "undefined"
  expect last_lookup("class C:\n  a = 1\n  [a for _ in []]") == "undefined"
  expect last_lookup("class C:\n  a = 1\n  [0 for _ in a]") == "line 2"
}

test "global and nonlocal are followed" {
  expect last_lookup("def f():\n  global a\n  a = 1\na") == "line 3"
  expect last_lookup("a = 1\ndef f(a):\n  def g():\n    global a\n    lambda: a") == "line 1"
  expect last_lookup("a = 1\ndef f(a):\n  class C:\n    global a\n    lambda: a") == "line 2"
  expect last_lookup("def f(a):\n  def g():\n    nonlocal a\n    a = 1\n    a") == "line 1"
  expect last_lookup("global len\nlen") == "builtin"
}

test "a private name is another name inside a class" {
  expect last_lookup("__a = 1\nclass C:\n  def f(): __a") == "undefined"
  expect last_lookup("_C__a = 1\nclass _C:\n  def f(): __a") == "line 1"
  expect last_lookup("__a__ = 1\nclass C: __a__") == "line 1"
}
