// Finds the siblings that depend on which top-level names a file has.
import ./courses { Course, FileId }
import ./names { Names }

pub type Borrowers {
  taken: Set<(FileId, Text)>,  // What's imported from each file, or read as its attribute.
  star_importers: Map<FileId, List<FileId>>,  // The files that `import *` from each one.
}

pub fn Borrowers.new(course: Course) -> Borrowers {
  var taken = Set<(FileId, Text)>(), star_importers = Map<FileId, List<FileId>>()
  for id, file in course.files {
    links = file.links()
    for each in links.imports {
      if course.sibling(id, each.module) is some(source) { taken.add((source, each.word.name)) }
    }

    for each in links.attributes {
      // A receiver that leads nowhere may still be its namesake, as after `from . import quiz`.
      found = course.target_of(id, each.receiver) else course.module_target(id, each.receiver.name)
      if found is some(target) and target.kind == :sibling {
        taken.add((target.file, each.word.name))
      }
    }

    for each in links.star_imports {
      if each is some(module) and course.sibling(id, module) is some(source) {
        star_importers.get_or_insert(source, []).push(id)
      }
    }
  }

  Borrowers { taken, star_importers }
}

// Returns the files that get this one's variables by `import *`, through any chain.
fn Borrowers.receivers(self, file: FileId) -> Set<FileId> {
  var found = Set<FileId>(), waiting: List<FileId> = [file]
  while waiting.pop() is some(source) {
    next = @star_importers.get(source) else continue
    for each in next {
      if found.add(each) { waiting.push(each) }
    }
  }

  found
}

// Does the file have this name anywhere that a top-level variable could answer to it?
fn has_outer_name(names: Names, name: Text) -> Bool {
  names.outline.occurrences.any(each => {
    if each.word.name != name { return false }
    id = names.resolve(each.scope, name) else return true
    site = names.definitions[id].site else return true

    // Until a class's body sets its own variable, it reads the global.
    site.home == 0 or (each.role == :lookup and names.outline.scopes[site.home].kind == :class_body)
  })
}

// If the file no longer had this top-level name, could a sibling miss it?
pub fn Borrowers.would_lose(self, course: Course, file: FileId, name: Text) -> Bool {
  @taken.has((file, name)) or @receivers(file).any(each => {
    @taken.has((each, name))
      or course.files[each].links().exports.has(name)
      or has_outer_name(course.files[each].names, name)
  })
}

// If the file gained this top-level name, could an `import *` put it in place of a sibling's own?
pub fn Borrowers.would_be_overridden(self, course: Course, file: FileId, name: Text) -> Bool {
  receivers = @receivers(file)
  has_other_source = receivers.any(each => course.files[each].links().star_imports.size > 1)
  receivers.any(each => {
    names = course.files[each].names
    may_be_defined = has_other_source or names.resolve(0, name) is not none
    may_be_defined and (@taken.has((each, name)) or has_outer_name(names, name))
  })
}
