// Works out which variables may be misspelled, because they take their names from a faulty import.
import ./courses { Course, FileId, Variable }
import ./members { Suspect }
import ./outline { Import }

// The variable that a reported import sets, unless the import has an `as`.
fn doubted_by(course: Course, suspect: Suspect) -> Variable? {
  :plain_import(variable) = suspect.use.form else return none
  course.variable(suspect.use.file, variable.scope, variable.name)
}

// An import that keeps a sibling's name for a variable passes that spelling on to its own.
data Handover { from: Variable, to: Variable }

fn handover(course: Course, file: FileId, each: Import) -> Handover? {
  if each.variable.name != each.word.name { return none }
  Handover {
    from: try course.variable(try course.sibling(file, each.module), 0, each.word.name),
    to: try course.variable(file, each.variable.scope, each.variable.name),
  }
}

// Does `doubts` have each reported import's variable, and each one that gets its name from those?
pub spec fn are_complete(course: Course, suspects: [Suspect], doubts: Set<Variable>) -> Bool {
  (every suspect in suspects {
    if doubted_by(course, suspect) is some(variable) { doubts.has(variable) }
  })
    and every id, file in course.files {
      every each in file.names.outline.links.imports {
        if handover(course, id, each) is some(step) and doubts.has(step.from) {
          doubts.has(step.to)
        }
      }
    }
}

pub fn find(course: Course, suspects: [Suspect]) -> Set<Variable> {
  claim are_complete(course, suspects, result)

  with_heirs(suspects.filter_map(suspect => doubted_by(course, suspect)), heirs_in(course))
}

// The variables that each one passes its spelling on to.
type Heirs = Map<Variable, List<Variable>>

spec fn lists_handovers(heirs: Heirs, course: Course, file: FileId, imports: [Import]) -> Bool {
  every each in imports {
    if handover(course, file, each) is some(step) {
      heirs.get(step.from) is some(next) and next.has(step.to)
    }
  }
}

fn heirs_in(course: Course) -> Heirs {
  claim every id, file in course.files { lists_handovers(result, course, id, file.links().imports) }

  var heirs = Heirs()
  for id, file in course.files {
    invariant every done in 0..id {
      lists_handovers(heirs, course, done, course.files[done].links().imports)
    }

    imports = file.links().imports
    for at, each in imports {
      invariant every done in 0..id {
        lists_handovers(heirs, course, done, course.files[done].links().imports)
      }

      invariant lists_handovers(heirs, course, id, imports[..at])

      if handover(course, id, each) is some(step) {
        heirs.get_or_insert(step.from, []).push(step.to)
      }
    }
  }

  heirs
}

fn with_heirs(first: List<Variable>, heirs: Heirs) -> Set<Variable> {
  claim every each in first { result.has(each) }
  claim every from, next in heirs {
    if result.has(from) {
      every each in next { result.has(each) }
    }
  }

  var found = Set<Variable>(), waiting = copy first
  while not waiting.is_empty() {
    invariant every each in first { found.has(each) or waiting.has(each) }
    invariant every from, next in heirs {
      if found.has(from) {
        every each in next { found.has(each) or waiting.has(each) }
      }
    }

    variable = waiting.remove(waiting.size - 1)
    if found.add(variable) and heirs.get(variable) is some(next) { waiting += next }
  }

  found
}
