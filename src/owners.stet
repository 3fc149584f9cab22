// Finds the siblings, classes and functions that own uses, and lists their members.
import ./courses { Course, FileId, Target, TargetKind }
import ./names { DefinitionId, Names }
import ./outline { Assignment, Call, Reference, Word }

// A position in a course's list of owners.
pub type OwnerId = Size

pub fn is_compared(name: Str) -> Bool { not name.starts_with("__") }

// A member, as it's first defined.
pub data Member {
  spelling: Text,
  name: Text,
  stored: Text,
  start: Size,
  line: Size,
  variable: DefinitionId?,  // An attribute that's only assigned through `self` has none.
  position: Size? = none,   // Where a call can give this parameter without a keyword.
}

pub type Form =
  | attribute
  | import_with_as
  | plain_import(variable: Reference)
  | keyword(call: Size)  // A position in its file's calls.

pub data Use { file: FileId, word: Word, form: Form }

// For an instance, the members are attributes. For a class object, they're its `__init__`'s
// parameters.
pub data Owner {
  target: Target,
  name: Text,
  is_open: Bool,          // Its own definition allows other members, whatever the use.
  members: List<Member>,  // In the order of the text.
  uses: List<Use>,
}

// What the course's files do with one target.
data Traffic { uses: List<Use> = [], assignments: List<Assignment> = [] }

// Returns every class, and each other owner that has a use.
pub fn find(course: Course) -> List<Owner> {
  var by_target = Map<Target, Traffic>()
  for file in 0..course.files.size { gather(course, file, edit by_target) }
  by_target.filter_map((target, traffic) => owner_of(course, target, traffic))
}

fn gather(course: Course, file: FileId, edit by_target: Map<Target, Traffic>) {
  outline = course.files[file].names.outline
  for scope, _ in outline.links.headers {
    if outline.scopes[scope].kind == :class_body {
      by_target[Target { kind: :instance, file, scope, module: none }] = Traffic {}
    }
  }

  for each in outline.links.assignments {
    if each.receiver is some(receiver)
        and course.target_of(file, receiver) is some(target)
        and target.kind == :instance {
      by_target[target].assignments.push(each)
    }
  }

  for (target, use) in uses_in(course, file) {
    by_target.get_or_insert(target, Traffic {}).uses.push(use)
  }
}

fn uses_in(course: Course, file: FileId) -> List<(Target, Use)> {
  links = course.files[file].links()
  var found = List<(Target, Use)>()
  for each in links.attributes {
    if course.target_of(file, each.receiver) is some(target)
        and target.kind is :sibling | :instance {
      found.push((target, Use { file, word: each.word, form: :attribute }))
    }
  }

  for each in links.imports {
    target = course.module_target(file, each.module) else continue
    form: Form = if each.has_as { :import_with_as } else { :plain_import(each.variable) }
    found.push((target, Use { file, word: each.word, form }))
  }

  for at, call in links.calls {
    if callee(course, file, call) is some(target) and target.kind is :function | :class_object {
      for word in call.keywords { found.push((target, Use { file, word, form: :keyword(at) })) }
    }
  }

  found
}

fn callee(course: Course, file: FileId, call: Call) -> Target? {
  target = try course.target_of(file, call.callee)
  attribute = call.attribute else return target
  if target.kind != :sibling { return none }
  called = try course.follow(target.file, 0, attribute)
  Target { ..called, module: called.module else target.module }
}

// A class object has no owner unless it has an `__init__` of its own.
fn owner_of(course: Course, target: Target, traffic: Traffic) -> Owner? {
  names = course.files[target.file].names
  links = names.outline.links
  scope = target.scope
  (is_open, members) = match target.kind {
    :sibling => (has_getattr(names, scope), variables_in(names, scope))
    :instance => (is_open_class(names, scope), attributes_of(names, scope, traffic.assignments))
    :function => (links.headers[scope].is_open, parameters_of(names, scope))
    :class_object => {
      :function(init) = try links.values.get((scope, "__init__")) else return none
      is_either_open = is_open_class(names, scope) or links.headers[init].is_open
      (is_either_open, without_self(parameters_of(names, init)))
    }
  }

  name = if target.kind == :sibling {
    target.module else panic("only an import leads to a sibling")
  } else {
    links.headers[scope].spelling
  }

  Owner { target, name, is_open, members, uses: traffic.uses }
}

fn has_getattr(names: Names, scope: Size) -> Bool {
  names.defined_in(scope).any(id => names.definitions[id].name == "__getattr__")
}

fn is_open_class(names: Names, scope: Size) -> Bool {
  names.outline.links.headers[scope].is_open or has_getattr(names, scope)
}

fn member_for(names: Names, id: DefinitionId) -> Member {
  each = names.definitions[id]
  site = each.site else panic("a builtin isn't a member")
  Member {
    spelling: each.spelling,
    name: each.name,
    stored: each.stored,
    start: site.start,
    line: site.line,
    variable: id,
  }
}

fn variables_in(names: Names, scope: Size) -> List<Member> {
  names.defined_in(scope).map(id => member_for(names, id))
}

fn attributes_of(names: Names, scope: Size, assignments: [Assignment]) -> List<Member> {
  var by_stored = Map.of(variables_in(names, scope), member => (member.stored, member))
  for each in assignments {
    word = each.word
    known = by_stored.get(each.stored)
    if known is some(member) and member.start < word.start { continue }
    by_stored[each.stored] = Member {
      spelling: word.spelling,
      name: word.name,
      stored: each.stored,
      start: word.start,
      line: word.line,
      variable: known?.variable,
    }
  }

  by_stored.values().sorted_by(member => member.start)
}

fn parameters_of(names: Names, scope: Size) -> List<Member> {
  names.outline.links.headers[scope].parameters.filter_map(each => {
    Member { ..member_for(names, try names.resolve(scope, each.name)), position: each.position }
  })
}

fn without_self(parameters: [Member]) -> List<Member> {
  parameters
    .filter(each => each.position != 0)
    .map(each => Member { ..each, position: each.position.map(at => at - 1) })
}
