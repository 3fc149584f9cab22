// Python's rules for which variable a name means, stated about a file's outline. Claims use these.
import ./outline { Occurrence, Outline, Scope }

pub fn is_private(name: Str) -> Bool { name.starts_with("__") and not name.ends_with("__") }

// Python stores `__x` as `_Quiz__x` anywhere inside `class Quiz`.
pub spec fn stores(scope: Scope, name: Str, stored: Str) -> Bool {
  stored.bytes
    == if is_private(name) { scope.private_prefix.bytes + name.bytes } else { name.bytes }
}

pub fn stored_name(scope: Scope, name: Str) -> Text {
  claim stores(scope, name, result)

  if is_private(name) { scope.private_prefix + name } else { name }
}

pub spec fn is_stored_as(outline: Outline, each: Occurrence, stored: Text) -> Bool {
  outline.scopes.get(each.scope) is some(scope) and stores(scope, each.word.name, stored)
}

// Does this occurrence define the variable `stored` of the scope `home`?
pub spec fn assigns(outline: Outline, each: Occurrence, home: Int, stored: Text) -> Bool {
  each.role is :definition(owner, _) and owner == home and is_stored_as(outline, each, stored)
}

pub spec fn owns(outline: Outline, home: Int, stored: Text) -> Bool {
  any each in outline.occurrences { assigns(outline, each, home, stored) }
}

// Is this occurrence a `global` or a `nonlocal` for `stored` in `scope`?
pub spec fn declares(outline: Outline, each: Occurrence, scope: Int, stored: Text) -> Bool {
  each.role == :declaration and each.scope == scope and is_stored_as(outline, each, stored)
}

// Is this occurrence a `nonlocal` for `stored`, in any scope?
pub spec fn is_nonlocal(outline: Outline, each: Occurrence, stored: Text) -> Bool {
  declares(outline, each, each.scope, stored)
    and each.scope != 0
    and outline.scopes.get(each.scope) is some(scope)
    and not scope.globals.has(stored)
}

// A search for a name goes outward, and ends at a scope that owns it or declares it global.
pub spec fn ends_search(outline: Outline, scope: Int, stored: Text) -> Bool {
  owns(outline, scope, stored)
    or (outline.scopes.get(scope) is some(each) and each.globals.has(stored))
}

// Where a search that has reached `at` ends. It passes over a class, unless it starts there.
pub spec fn search_end(outline: Outline, at: Int, is_start: Bool, stored: Text) -> Int {
  decreases max(at, 0)
  claim result == 0 or (0 < result <= at and ends_search(outline, result, stored))

  scope = outline.scopes.get(at) else return 0
  parent = scope.parent else return 0
  if (is_start or scope.kind != :class_body) and ends_search(outline, at, stored) { return at }
  search_end(outline, parent, false, stored)
}

// The scope whose variable `stored` means in `from`. It's none for a builtin or an undefined name.
pub spec fn home_of(outline: Outline, from: Int, stored: Text) -> Int? {
  end = search_end(outline, from, true, stored)
  if owns(outline, end, stored) { end } else if owns(outline, 0, stored) { 0 } else { none }
}

// Is this name read anywhere that none of the file's own variables would answer to it?
pub spec fn reads_builtin(outline: Outline, name: Text) -> Bool {
  any each in outline.occurrences {
    each.role == :lookup
      and each.word.name == name
      and outline.scopes.get(each.scope) is some(scope)
      and home_of(outline, each.scope, stored_name(scope, name)) is none
  }
}

// Is `inner` the scope `outer`, or somewhere inside it?
pub spec fn is_inside(outline: Outline, inner: Int, outer: Int) -> Bool {
  decreases max(inner, 0)
  claim if result { outer <= inner }

  inner == outer
    or (outline.scopes.get(inner) is some(scope)
      and scope.parent is some(parent)
      and is_inside(outline, parent, outer))
}

// A name never means a variable of some unrelated function, or of a class that's around it.
pub proof fn nothing_leaks(outline: Outline, from: Size, stored: Text) {
  require from < outline.scopes.size
  claim if home_of(outline, from, stored) is some(home) {
    is_inside(outline, from, home) and (home == from or outline.scopes[home].kind != :class_body)
  }

  search_stays_outward(outline, from, true, stored)
}

// A variable of the scope itself, of the file or of an enclosing function is never overlooked,
// unless a `global` sends the search past that function.
pub proof fn nothing_is_overlooked(outline: Outline, from: Size, home: Size, stored: Text) {
  require from < outline.scopes.size and owns(outline, home, stored)
  claim if home == from { home_of(outline, from, stored) == home }
  claim if home == 0 { home_of(outline, from, stored) is not none }
  claim if is_inside(outline, from, home) and outline.scopes[home].kind != :class_body {
    home_of(outline, from, stored) is not none or any scope in home + 1..=from {
      is_inside(outline, from, scope) and outline.scopes[scope].globals.has(stored)
    }
  }

  search_stays_outward(outline, from, true, stored)
  search_skips_nothing(outline, from, true, home, stored)
}

// Two searches end at the same places if they start from the nearer of those.
pub proof fn searches_meet(outline: Outline, at: Size, is_start: Bool, one: Text, other: Text) {
  require at < outline.scopes.size
  decreases at

  spec one_end = search_end(outline, at, is_start, one)
  spec other_end = search_end(outline, at, is_start, other)
  claim search_end(outline, max(one_end, other_end), true, one) == one_end
  claim search_end(outline, max(one_end, other_end), true, other) == other_end

  if outline.scopes[at].parent is some(parent) { searches_meet(outline, parent, false, one, other) }
}

proof fn search_stays_outward(outline: Outline, at: Size, is_start: Bool, stored: Text) {
  require at < outline.scopes.size
  decreases at

  spec end = search_end(outline, at, is_start, stored)
  claim is_inside(outline, at, 0) and is_inside(outline, at, end)
  claim (is_start and end == at) or outline.scopes[end].kind != :class_body

  if outline.scopes[at].parent is some(parent) {
    search_stays_outward(outline, parent, false, stored)
  }
}

proof fn search_skips_nothing(
  outline: Outline,
  at: Size,
  is_start: Bool,
  home: Size,
  stored: Text,
) {
  require at < outline.scopes.size and owns(outline, home, stored)
  decreases at
  claim if is_inside(outline, at, home) {
    home <= at
      and (outline.scopes[home].kind == :class_body
        or home <= search_end(outline, at, is_start, stored))
  }

  if outline.scopes[at].parent is some(parent) {
    search_skips_nothing(outline, parent, false, home, stored)
  }
}
