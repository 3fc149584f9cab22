// A file's `global` and `nonlocal` statements, by the stored names that they declare.
import ./outline { Occurrence, Outline }
import ./scoping { declares, is_nonlocal, stored_name }

pub type Declarations {
  pub readonly last_offsets: Map<(Size, Text), Size>,  // Where each scope last declares each name.
  pub readonly nonlocals: Set<Text>,                   // What any scope declares nonlocal.
}

spec fn Declarations.include(self, outline: Outline, occurrences: [Occurrence]) -> Bool {
  every each in occurrences {
    every stored: Text {
      (if declares(outline, each, each.scope, stored) {
        @last_offsets.get((each.scope, stored)) is some(offset) and each.word.start <= offset
      }) and if is_nonlocal(outline, each, stored) { @nonlocals.has(stored) }
    }
  }
}

spec fn Declarations.are_in(self, outline: Outline) -> Bool {
  every (scope, stored), offset in @last_offsets {
    any each in outline.occurrences {
      declares(outline, each, scope, stored) and each.word.start == offset
    }
  }
}

pub spec fn Declarations.are_those_of(self, outline: Outline) -> Bool {
  @include(outline, outline.occurrences) and @are_in(outline)
}

pub fn Declarations.new(outline: Outline) -> Declarations {
  claim result.are_those_of(outline)

  var found = Declarations { last_offsets: Map(), nonlocals: Set() }
  for at, each in outline.occurrences {
    invariant found.include(outline, outline.occurrences[..at]) and found.are_in(outline)

    if each.role != :declaration { continue }
    scope = outline.scopes[each.scope]
    stored = stored_name(scope, each.word.name)
    edit offset = found.last_offsets.get_or_insert((each.scope, stored), each.word.start)
    offset = max(offset, each.word.start)
    if each.scope != 0 and not scope.globals.has(stored) { found.nonlocals.add(stored) }
  }

  found
}
