// Finds the variables that take a doubtful spelling from an import that nothing has checked. In
// `from random import chоice`, with a Cyrillic о, it's the import that's wrong and not its uses.
import ./courses { Course, FileId, Variable }
import ./outline { Occurrence, Outline }
import ./scoping { assigns, stored_name }

// Does it have both an ASCII letter and a character outside ASCII?
fn is_mixed(name: Str) -> Bool {
  not name.is_ascii() and name.bytes.any(byte => byte.is_letter())
}

// Does one of these occurrences define the name at the top level, other than by an import?
spec fn writes_out(outline: Outline, occurrences: [Occurrence], name: Text) -> Bool {
  any each in occurrences { each.origin == :written and assigns(outline, each, 0, name) }
}

fn written_names(outline: Outline) -> Set<Text> {
  claim every name: Text {
    result.has(name) == writes_out(outline, outline.occurrences, name)
  }

  var written = Set<Text>()
  for at, each in outline.occurrences {
    invariant every name: Text {
      written.has(name) == writes_out(outline, outline.occurrences[..at], name)
    }

    if each.origin == :written and each.role is :definition(0, _) {
      written.add(stored_name(outline.scopes[each.scope], each.word.name))
    }
  }

  written
}

// Is this an import without `as` of a mixed name, which no sibling is found to write out?
spec fn is_unchecked(course: Course, file: FileId, each: Occurrence) -> Bool {
  each.role is :definition(_, _)
    and each.origin is :plain_import(module)
    and is_mixed(each.word.name)
    and not (module is some(name)
      and course.sibling(file, name) is some(id)
      and course.files.get(id) is some(sibling)
      and writes_out(sibling.names.outline, sibling.names.outline.occurrences, each.word.name))
}

pub spec fn has_unchecked_import(course: Course, variable: Variable) -> Bool {
  course.files.get(variable.file) is some(file) and any each in file.names.outline.occurrences {
    is_unchecked(course, variable.file, each)
      and file.names.means(each.scope, each.word.name, variable.id)
  }
}

spec fn lists_written(course: Course, written: [Set<Text>]) -> Bool {
  written.size == course.files.size and every id, file in course.files {
    every name: Text {
      written[id].has(name) == writes_out(file.names.outline, file.names.outline.occurrences, name)
    }
  }
}

// Returns the variable that this occurrence sets, if it's an unchecked import.
fn variable_of(course: Course, written: [Set<Text>], file: FileId, each: Occurrence) -> Variable? {
  require file < course.files.size
  proved require lists_written(course, written)
  claim every variable: Variable {
    (result == variable)
      == (variable.file == file
        and is_unchecked(course, file, each)
        and course.files[file].names.means(each.scope, each.word.name, variable.id))
  }

  :plain_import(module) = each.origin else return none
  if each.role is not :definition(_, _) or not is_mixed(each.word.name) { return none }
  if module is some(name)
      and course.sibling(file, name) is some(sibling)
      and written[sibling].has(each.word.name) {
    return none
  }

  Variable { file, id: try course.files[file].names.resolve(each.scope, each.word.name) }
}

fn variables_in(course: Course, written: [Set<Text>], file: FileId) -> List<Variable> {
  proved require lists_written(course, written)
  claim every variable: Variable {
    result.has(variable) == (variable.file == file and has_unchecked_import(course, variable))
  }

  var variables = List<Variable>()
  names = course.files[file].names
  for at, each in names.outline.occurrences {
    invariant every variable: Variable {
      variables.has(variable)
        == (variable.file == file and any done in names.outline.occurrences[..at] {
          is_unchecked(course, file, done) and names.means(done.scope, done.word.name, variable.id)
        })
    }

    if variable_of(course, written, file, each) is some(variable) { variables.push(variable) }
  }

  variables
}

pub fn find(course: Course) -> Set<Variable> {
  claim every variable: Variable {
    result.has(variable) == has_unchecked_import(course, variable)
  }

  written = course.files.map(file => written_names(file.names.outline))
  var found = Set<Variable>()
  for file in 0..course.files.size {
    invariant every variable: Variable {
      found.has(variable) == (variable.file < file and has_unchecked_import(course, variable))
    }

    found.extend(variables_in(course, written, file))
  }

  found
}
