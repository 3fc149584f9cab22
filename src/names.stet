// A file's definitions, and which of them are visible in each scope.
import ./outline { Outline, Scope }

// A position in `Names.definitions`.
pub type DefinitionId = Size

// Where a variable is first defined, and the earliest `runs_at` at which it may have a value.
pub data Site { home: Size, start: Size, line: Size, ready: Size }

// One variable, however often it's assigned. A builtin has no site.
pub data Definition { spelling: Text, name: Text, site: Site? }

pub type Names {
  pub readonly outline: Outline,
  pub readonly definitions: List<Definition>,
  pub readonly mentioned: Set<Text>,              // Every name that's in the file.
  by_stored_name: List<Map<Text, DefinitionId>>,  // One for each scope.
  builtins: Map<Text, DefinitionId>,
  declarations: Map<(Size, Text), Size>,  // By scope and stored name.
  nonlocals: Set<Text>,                   // The stored names that any scope declares nonlocal.
}

pub fn is_private(name: Str) -> Bool { name.starts_with("__") and not name.ends_with("__") }

// Python stores `__x` as `_Quiz__x` anywhere inside `class Quiz`.
fn stored_name(scope: Scope, name: Str) -> Text {
  if is_private(name) { scope.private_prefix + name } else { name }
}

pub fn Names.new(take outline: Outline) -> Names {
  var definitions = List<Definition>(), builtins = Map<Text, DefinitionId>()
  var by_stored_name = List.filled(outline.scopes.size, Map<Text, DefinitionId>())
  var declarations = Map<(Size, Text), Size>(), nonlocals = Set<Text>()
  for each in outline.occurrences {
    stored = stored_name(outline.scopes[each.scope], each.name)
    if each.role == :declaration {
      declarations[(each.scope, stored)] = each.start
      if each.scope != 0 and not outline.scopes[each.scope].globals.has(stored) {
        nonlocals.add(stored)
      }
    }

    :definition(home, ready) = each.role else continue
    if by_stored_name[home].get(stored) is some(id) {
      edit site = definitions[id].site else panic("only a builtin has no site")
      site.ready = min(site.ready, ready)
    } else {
      by_stored_name[home][stored] = definitions.size
      site = Site { home, start: each.start, line: each.line, ready }
      definitions.push(Definition { spelling: each.spelling, name: each.name, site })
    }
  }

  for name in outline.builtins {
    builtins[name] = definitions.size
    definitions.push(Definition { spelling: name, name, site: none })
  }

  mentioned = Set.of(outline.occurrences.map(each => each.name))
  Names { outline, definitions, mentioned, by_stored_name, builtins, declarations, nonlocals }
}

// Returns the definition that `name` would mean if it were written in the scope `from`.
pub fn Names.resolve(self, from: Size, name: Str) -> DefinitionId? {
  stored = stored_name(@outline.scopes[from], name)
  var at = from
  loop {
    scope = @outline.scopes[at]

    // What a class defines or declares isn't visible in the scopes inside it.
    if at == from or scope.kind != :class_body {
      if @by_stored_name[at].get(stored) is some(id) { return id }
      if scope.globals.has(stored) {
        at = 0
        continue
      }
    }

    at = scope.parent else return @builtins.get(stored)
  }
}

pub fn Names.is_visible(self, id: DefinitionId, from: Size) -> Bool {
  @resolve(from, @definitions[id].name) == id
}

// Returns the offset at which `scope` last declares `name` global or nonlocal.
pub fn Names.last_declaration(self, scope: Size, name: Str) -> Size? {
  @declarations.get((scope, stored_name(@outline.scopes[scope], name)))
}

// Does a `nonlocal` statement anywhere in the file have `name`, as it's written in `scope`?
pub fn Names.is_ever_nonlocal(self, scope: Size, name: Str) -> Bool {
  @nonlocals.has(stored_name(@outline.scopes[scope], name))
}
