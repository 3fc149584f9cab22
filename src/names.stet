// A file's definitions, and which of them are visible in each scope.
import ./declarations { Declarations }
import ./outline { Occurrence, Outline }
import ./scoping {
  assigns, home_of, is_stored_as, owns, reads_builtin, search_end, stored_name, stores,
}

// A position in `Names.definitions`.
pub type DefinitionId = Size

// Where a variable is first defined, and the earliest `runs_at` at which it may have a value.
pub data Site { home: Size, start: Size, line: Size, ready: Size }

// One variable, however often it's assigned. A builtin has no site.
pub data Definition { spelling: Text, name: Text, stored: Text, site: Site? }

pub spec fn Definition.has_home(self, home: Int?) -> Bool {
  if @site is some(site) { home == site.home } else { home is none }
}

pub type Names {
  pub readonly outline: Outline,
  pub readonly definitions: List<Definition>,
  by_stored_name: List<Map<Text, DefinitionId>>,  // One for each scope.
  builtins: Map<Text, DefinitionId>,
  lookups: Map<Text, Set<Size>>,  // The scopes that read each name.
  pub readonly declarations: Declarations,
}
  // Every definition comes from the file or is a builtin, and none of those is left out.
  claim every each in @definitions { has_origin(@outline, each) }
  claim @by_stored_name.size == @outline.scopes.size
  claim lists_assignments(@outline, @outline.occurrences, @by_stored_name)
  claim every name in @outline.builtins { @builtins.has(name) }
  claim is_index(@definitions, @by_stored_name, @builtins)
  claim lists_lookups(@outline.occurrences, @lookups)
  claim @declarations.are_those_of(@outline)

spec fn has_origin(outline: Outline, definition: Definition) -> Bool {
  site = definition.site
    else return outline.builtins.has(definition.name)
      and definition.spelling == definition.name
      and definition.stored == definition.name

  any each in outline.occurrences {
    assigns(outline, each, site.home, definition.stored)
      and each.word.spelling == definition.spelling
      and each.word.name == definition.name
      and each.word.start == site.start
      and each.word.line == site.line
  }
}

spec fn lists_assignments(
  outline: Outline,
  occurrences: [Occurrence],
  by_stored_name: [Map<Text, DefinitionId>],
) -> Bool {
  every each in occurrences {
    if each.role is :definition(home, _) {
      by_stored_name.get(home) is some(ids)
        and any stored, _ in ids { is_stored_as(outline, each, stored) }
    }
  }
}

// The maps lead to each definition, and to nothing else. So no variable is listed twice.
spec fn is_index(
  definitions: [Definition],
  by_stored_name: [Map<Text, DefinitionId>],
  builtins: Map<Text, DefinitionId>,
) -> Bool {
  (every id, each in definitions {
    if each.site is some(site) {
      by_stored_name.get(site.home) is some(ids) and ids.get(each.stored) == id
    } else {
      builtins.get(each.stored) == id
    }
  })
    and (every home, ids in by_stored_name {
      every stored, id in ids {
        definitions.get(id) is some(each) and each.stored == stored and each.has_home(home)
      }
    })
    and every stored, id in builtins {
      definitions.get(id) is some(each) and each.stored == stored and each.site is none
    }
}

spec fn lists_lookups(occurrences: [Occurrence], lookups: Map<Text, Set<Size>>) -> Bool {
  (every each in occurrences {
    if each.role == :lookup {
      lookups.get(each.word.name) is some(scopes) and scopes.has(each.scope)
    }
  })
    and every name, scopes in lookups {
      every scope in scopes {
        any each in occurrences {
          each.role == :lookup and each.word.name == name and each.scope == scope
        }
      }
    }
}

fn lookups_in(occurrences: [Occurrence]) -> Map<Text, Set<Size>> {
  claim lists_lookups(occurrences, result)

  var lookups = Map<Text, Set<Size>>()
  for at, each in occurrences {
    invariant lists_lookups(occurrences[..at], lookups)

    if each.role == :lookup { lookups.get_or_insert(each.word.name, Set()).add(each.scope) }
  }

  lookups
}

pub fn Names.new(take outline: Outline) -> Names {
  claim identical(result.outline, old outline)

  var definitions = List<Definition>(), builtins = Map<Text, DefinitionId>()
  var by_stored_name = List.filled(outline.scopes.size, Map<Text, DefinitionId>())
  for at, each in outline.occurrences {
    invariant every definition in definitions { has_origin(outline, definition) }
    invariant lists_assignments(outline, outline.occurrences[..at], by_stored_name)
    invariant is_index(definitions, by_stored_name, builtins)

    stored = stored_name(outline.scopes[each.scope], each.word.name)
    :definition(home, ready) = each.role else continue
    if by_stored_name[home].get(stored) is some(id) {
      edit site = definitions[id].site else panic("only a builtin has no site")
      site.ready = min(site.ready, ready)
    } else {
      by_stored_name[home][stored] = definitions.size
      site = Site { home, start: each.word.start, line: each.word.line, ready }
      definitions.push(Definition {
        spelling: each.word.spelling,
        name: each.word.name,
        stored,
        site,
      })
    }
  }

  for at, name in outline.builtins {
    invariant every definition in definitions { has_origin(outline, definition) }
    invariant every done in outline.builtins[..at] { builtins.has(done) }
    invariant is_index(definitions, by_stored_name, builtins)

    if builtins.has(name) { continue }
    builtins[name] = definitions.size
    definitions.push(Definition { spelling: name, name, stored: name, site: none })
  }

  lookups = lookups_in(outline.occurrences)
  declarations = Declarations(outline)
  Names { outline, definitions, by_stored_name, builtins, lookups, declarations }
}

// Returns the definition that `name` would mean if it were written in the scope `from`.
pub fn Names.resolve(self, from: Size, name: Str) -> DefinitionId? {
  require from < @outline.scopes.size
  claim terminates

  // It finds the variable that Python's rules give, or else a builtin, and no other.
  spec sought = stored_name(@outline.scopes[from], name)
  spec home = home_of(@outline, from, sought)
  claim (result is none) == (home is none and not @outline.builtins.has(sought))
  claim if result is some(id) { id < @definitions.size }
  claim every id in 0..@definitions.size { (result == id) == @means(from, name, id) }

  stored = stored_name(@outline.scopes[from], name)
  proof maps_agree(self, stored)
  prove every id, each in @definitions {
    @means(from, name, id) == (each.stored == stored and each.has_home(home))
  }

  var at = from
  loop {
    invariant at <= from
    invariant at == 0
      or search_end(@outline, at, at == from, stored) == search_end(@outline, from, true, stored)
    invariant at != 0 or home == if owns(@outline, 0, stored) { some(0) } else { none }
    decreases at

    scope = @outline.scopes[at]

    // What a class defines or declares isn't visible in the scopes inside it.
    if at == from or scope.kind != :class_body {
      if @by_stored_name[at].get(stored) is some(id) {
        prove home == at
        return id
      }

      if scope.globals.has(stored) {
        at = 0
        continue
      }
    }

    at = scope.parent else return @builtins.get(stored)
  }
}

// Would `name` mean this definition, if it were written in the scope `from`?
pub spec fn Names.means(self, from: Int, name: Str, id: Int) -> Bool {
  @definitions.get(id) is some(definition)
    and @outline.scopes.get(from) is some(scope)
    and stores(scope, name, definition.stored)
    and definition.has_home(home_of(@outline, from, definition.stored))
}

pub spec fn Names.sees(self, from: Int, id: Int) -> Bool {
  @definitions.get(id) is some(definition) and @means(from, definition.name, id)
}

pub fn Names.is_visible(self, id: DefinitionId, from: Size) -> Bool {
  claim result == @sees(from, id)

  @resolve(from, @definitions[id].name) == id
}

// Returns the variables that this scope owns, in the order of the text.
pub fn Names.defined_in(self, scope: Size) -> List<DefinitionId> { @by_stored_name[scope].values() }

// Does the file read this builtin, and not just a variable of its own with the same name?
pub fn Names.uses_builtin(self, name: Text) -> Bool {
  claim result == reads_builtin(@outline, name)

  scopes = @lookups.get(name) else return false
  scopes.any(scope => not (@resolve(scope, name) is some(id) and @definitions[id].site is not none))
}

proof fn maps_agree(names: Names, stored: Text) {
  claim every home, ids in names.by_stored_name {
    ids.has(stored) == owns(names.outline, home, stored)
  }

  claim names.builtins.has(stored) == names.outline.builtins.has(stored)
  claim every id, each in names.definitions {
    (names.builtins.get(stored) == id) == (each.stored == stored and each.site is none)
      and every home, ids in names.by_stored_name {
        (ids.get(stored) == id) == (each.stored == stored and each.has_home(home))
      }
  }
}
