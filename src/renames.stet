// Correcting an import that has no `as` renames its variable. This finds the variables that can be
// renamed without changing what any other name means.
import ./borrowers { Borrowers }
import ./courses { Course, FileId, Variable }
import ./names { DefinitionId, Names }
import ./outline { Outline }
import ./scoping { is_inside, search_end }

// An import that would be corrected to a lookalike, and the variable that it sets today.
pub data Rename {
  variable: Variable,
  scope: Size,
  start: Size,
  sibling: FileId,
  spelling: Text,  // These two are the member's.
  name: Text,
  is_by_hand: Bool,  // The member's own import is unchecked, so the patch leaves this one.
}

fn Rename.is_like(self, other: Rename) -> Bool {
  @spelling == other.spelling and @is_by_hand == other.is_by_hand
}

// The scope that would own the renamed variable.
fn Rename.home(self, outline: Outline) -> Size {
  if outline.scopes[@scope].globals.has(@name) { 0 } else { @scope }
}

// A name in a file, and a definition that it means.
pub data Meaning { start: Size, scope: Size, id: DefinitionId }

spec fn lists_meanings(names: Names, meanings: [Meaning]) -> Bool {
  every each in names.outline.occurrences {
    every id in 0..names.definitions.size {
      if names.means(each.scope, each.word.name, id) {
        meanings.has(Meaning { start: each.word.start, scope: each.scope, id })
      }
    }
  }
}

fn meanings_in(names: Names) -> List<Meaning> {
  claim lists_meanings(names, result)

  var meanings = List<Meaning>()
  for each in names.outline.occurrences {
    id = names.resolve(each.scope, each.word.name) else continue
    meanings.push(Meaning { start: each.word.start, scope: each.scope, id })

    // Until a class's body sets its own variable, it reads the global or the builtin.
    if each.role == :lookup
        and names.outline.scopes[each.scope].kind == :class_body
        and names.definitions[id].site?.home == each.scope
        and names.resolve(0, each.word.name) is some(outer) {
      meanings.push(Meaning { start: each.word.start, scope: 0, id: outer })
    }
  }

  meanings
}

// Does anything mean the variable, besides the imports that get the same correction?
fn is_mentioned(meanings: [Meaning], in_file: [Rename], rename: Rename) -> Bool {
  claim result or every each in meanings {
    if each.id == rename.variable.id {
      any other in in_file { other.start == each.start and other.is_like(rename) }
    }
  }

  alike = Set.of(in_file.filter(each => each.is_like(rename)).map(each => each.start))
  meanings.any(each => each.id == rename.variable.id and not alike.has(each.start))
}

fn is_exported(names: Names, id: DefinitionId) -> Bool {
  definition = names.definitions[id]
  definition.site?.home == 0 and names.outline.links.exports.has(definition.stored)
}

// By Python's rules, would `name` in the scope `from` mean a new variable of `home`, and not one
// that's further out?
spec fn would_find(outline: Outline, from: Int, home: Int, name: Text) -> Bool {
  home == 0 or (is_inside(outline, from, home) and search_end(outline, from, true, name) <= home)
}

// Would a search for `name` that starts at `from` get as far as `home`, if no variable ended it?
fn passes_through(outline: Outline, from: Size, home: Size, name: Text) -> Bool {
  claim if would_find(outline, from, home, name) { result }

  var at = from
  while at != home {
    invariant if is_inside(outline, from, home) { is_inside(outline, at, home) }
    invariant at == from
      or search_end(outline, at, false, name) <= search_end(outline, from, true, name)

    scope = outline.scopes[at]
    if (at == from or scope.kind != :class_body) and scope.globals.has(name) { return home == 0 }
    at = scope.parent else return false
  }

  true
}

// Would the import set or hide a definition that some name means?
fn captures(names: Names, meanings: [Meaning], rename: Rename) -> Bool {
  claim if lists_meanings(names, meanings) and not result { takes_nothing(names, rename) }

  taken = names.resolve(rename.scope, rename.name) else return false
  home = rename.home(names.outline)
  meanings.any(
    each => each.id == taken and passes_through(names.outline, each.scope, home, rename.name)
  )
}

// Is the new variable there already, and set just once, to the same member? A builtin's name never
// counts, since a use may run before that import does.
fn is_repeat(course: Course, rename: Rename) -> Bool {
  file = rename.variable.file
  outline = course.files[file].names.outline
  outline.links.values.get((rename.home(outline), rename.name)) is some(:imported(module, member))
    and member == rename.name
    and course.sibling(file, module) == rename.sibling
    and not outline.builtins.has(rename.name)
}

// No name in the file is left without its variable: each that means it gets the same correction.
spec fn strands_nothing(names: Names, wanted: [Rename], rename: Rename) -> Bool {
  every each in names.outline.occurrences {
    if names.means(each.scope, each.word.name, rename.variable.id) {
      any other in wanted {
        other.variable.file == rename.variable.file
          and other.start == each.word.start
          and other.spelling == rename.spelling
          and other.is_by_hand == rename.is_by_hand
      }
    }
  }
}

// No name in the file has a definition that the import would set, or hide from it.
spec fn takes_nothing(names: Names, rename: Rename) -> Bool {
  every each in names.outline.occurrences {
    every id in 0..names.definitions.size {
      not (names.means(each.scope, each.word.name, id)
        and names.means(rename.scope, rename.name, id)
        and would_find(names.outline, each.scope, rename.home(names.outline), rename.name))
    }
  }
}

// No name in the file's `__all__` is left without its variable.
spec fn keeps_exports(names: Names, rename: Rename) -> Bool {
  every name in names.outline.links.exports {
    not (names.definitions.get(rename.variable.id) is some(each)
      and each.has_home(0)
      and each.stored == name)
  }
}

spec fn is_harmless(course: Course, wanted: [Rename], rename: Rename) -> Bool {
  course.files.get(rename.variable.file) is some(file)
    and strands_nothing(file.names, wanted, rename)
    and keeps_exports(file.names, rename)
    and (takes_nothing(file.names, rename) or is_repeat(course, rename))
}

// The answer is the same for every import that sets one variable.
fn suits_file(course: Course, meanings: [Meaning], in_file: [Rename], rename: Rename) -> Bool {
  claim if result
      and lists_meanings(course.files[rename.variable.file].names, meanings)
      and in_file.all(each => each.variable.file == rename.variable.file) {
    is_harmless(course, in_file, rename)
  }

  names = course.files[rename.variable.file].names
  home = rename.home(names.outline)
  merged = in_file.filter(each => each.name == rename.name and each.home(names.outline) == home)
  has_one_sibling = merged.all(each => each.sibling == rename.sibling)
  not is_mentioned(meanings, in_file, rename)
    and not is_exported(names, rename.variable.id)
    and not names.outline.possible_modules.has(rename.name)
    and (has_one_sibling or merged.all(each => each.variable == rename.variable))
    and (not captures(names, meanings, rename) or (has_one_sibling and is_repeat(course, rename)))
}

// Could renaming the variable change what a name in another file means?
fn disturbs_sibling(course: Course, borrowers: Borrowers, rename: Rename) -> Bool {
  Variable { file, id } = rename.variable
  names = course.files[file].names
  typed = names.definitions[id]
  (typed.site?.home == 0 and borrowers.would_lose(course, file, typed.stored))
    or (rename.home(names.outline) == 0
      and borrowers.would_be_overridden(course, file, rename.name))
}

// Is each of these variables set by a lookalike import whose correction does its file no harm?
pub spec fn are_harmless(course: Course, wanted: [Rename], renamed: Set<Variable>) -> Bool {
  every variable in renamed {
    any rename in wanted {
      rename.variable == variable and is_harmless(course, wanted, rename)
    }
  }
}

// Returns the variables whose imports can be corrected. `corrected_in` says what each of a file's
// patched uses is to mean.
pub fn find(
  course: Course,
  wanted: [Rename],
  corrected_in: fn(FileId) -> List<Meaning>,
) -> Set<Variable> {
  claim are_harmless(course, wanted, result)

  var safe = Set<Variable>()
  if wanted.is_empty() { return safe }

  borrowers = Borrowers(course)
  for file, in_file in wanted.group_by(each => each.variable.file) {
    prove every each in in_file { wanted.has(each) and each.variable.file == file }
    names = course.files[file].names
    meanings = meanings_in(names) + corrected_in(file)
    prove lists_meanings(names, meanings)
    for rename in in_file {
      if suits_file(course, meanings, in_file, rename)
          and not disturbs_sibling(course, borrowers, rename) {
        prove is_harmless(course, wanted, rename)
        safe.add(rename.variable)
      }
    }
  }

  safe
}
