// Makes each correction that has no obstacle, and states what such an edit can never do.
import ./courses { Course, File, FileId }
import ./edits { Edit, is_applied }
import ./lookalikes { Table }
import ./members
import ./names { Names }
import ./obstacles { Survey, is_harmless, member_obstacle, variable_obstacle }
import ./outline { Occurrence, Word }
import ./uses {
  Undefined, is_first_stray, is_justified, is_only_fit, is_stray, is_undefined, looks_like,
}

// Does this edit cover exactly the word, and put that spelling there?
spec fn replaces(change: Edit, word: Word, spelling: Text) -> Bool {
  change.start == word.start
    and change.end - change.start == word.spelling.size
    and change.replacement == spelling
}

fn edit_for(word: Word, spelling: Text) -> Edit {
  claim replaces(result, word, spelling)

  Edit { start: word.start, end: word.start + word.spelling.size, replacement: spelling }
}

spec fn writes_definition(change: Edit, names: Names, use: Occurrence, id: Int) -> Bool {
  names.definitions.get(id) is some(meant) and replaces(change, use.word, meant.spelling)
}

spec fn writes_member(change: Edit, survey: Survey, suspect: members.Suspect, id: Int) -> Bool {
  survey.members.owners.get(suspect.owner) is some(owner)
    and owner.members.get(id) is some(meant)
    and replaces(change, suspect.use.word, meant.spelling)
}

// Being one slip from a definition doesn't show that it was meant, if it's a builtin or if other
// code may supply names to the file.
spec fn is_guess(names: Names, lookalikes: Table, use: Occurrence, id: Int) -> Bool {
  is_builtin = names.definitions.get(id) is some(meant) and meant.site is none
  has_stray = any each in names.outline.occurrences { is_stray(names, lookalikes, each) }
  not looks_like(names, lookalikes, use, id)
    and (is_builtin or has_stray or names.outline.is_package)
}

// An edit replaces a name that has no definition with the only visible one that fits, and only
// where that's harmless and isn't a guess, and that variable isn't in doubt or unchecked.
spec fn is_safe(
  change: Edit,
  course: Course,
  file: FileId,
  lookalikes: Table,
  survey: Survey,
) -> Bool {
  File { source, names, .. } = course.files.get(file) else return false
  any use in names.outline.occurrences {
    appears_at(source, use.word.spelling.bytes, use.word.start)
      and is_undefined(names, use)
      and any id in 0..names.definitions.size {
        writes_definition(change, names, use, id)
          and is_only_fit(names, lookalikes, use, id)
          and is_harmless(names, use, id)
          and not is_guess(names, lookalikes, use, id)
          and not survey.distrusted.doubts(file, id)
          and not survey.distrusted.is_unchecked(file, id)
      }
  }
}

// An edit replaces a use that's no member with the only member of its own owner that fits, and only
// if that owner is closed and that member looks the same and isn't in doubt or unchecked. It
// changes no string, and renames no variable but one that can be renamed.
spec fn is_safe_for_member(
  change: Edit,
  course: Course,
  id: FileId,
  lookalikes: Table,
  survey: Survey,
) -> Bool {
  file = course.files.get(id) else return false
  any suspect in survey.members.suspects {
    use = suspect.use
    survey.members.owners.get(suspect.owner) is some(owner)
      and owner.uses.has(use)
      and use.file == id
      and appears_at(file.source, use.word.spelling.bytes, use.word.start)
      and members.is_unknown(owner, use)
      and suspect.verdict is :meant(only)
      and writes_member(change, survey, suspect, only.id)
      and members.is_meant(course, lookalikes, owner, use, only.id)
      and members.looks_like(lookalikes, owner, use, only.id)
      and not survey.distrusted.doubts(owner.target.file, owner.members[only.id].variable)
      and not survey.distrusted.is_unchecked(owner.target.file, owner.members[only.id].variable)
      and not use.word.is_in_string
      and (if use.form is :plain_import(imported) {
        survey.can_rename(course.variable(id, imported.scope, imported.name))
      })
      and file.names.outline.is_utf8
      and (change.replacement.is_ascii() or not file.names.outline.has_other_encoding)
  }
}

spec fn are_safe(
  changes: [Edit],
  course: Course,
  id: FileId,
  lookalikes: Table,
  survey: Survey,
) -> Bool {
  every change in changes {
    is_safe(change, course, id, lookalikes, survey)
      or is_safe_for_member(change, course, id, lookalikes, survey)
  }
}

pub spec fn is_safely_corrected(
  course: Course,
  id: FileId,
  lookalikes: Table,
  survey: Survey,
  output: [u8],
) -> Bool {
  course.files.get(id) is some(file) and any changes: List<Edit> {
    is_applied(file.source, changes, output) and are_safe(changes, course, id, lookalikes, survey)
  }
}

fn variable_edits(
  course: Course,
  id: FileId,
  lookalikes: ProofOnly<Table>,
  undefined: Undefined,
  survey: Survey,
) -> List<Edit> {
  require id < course.files.size

  // The offsets come from Python, so make sure that they point at the names.
  require if course.files[id].names.outline.is_utf8 {
    every each in undefined.suspects {
      course.files[id].source[each.use.word.start..].starts_with(each.use.word.spelling)
    }
  }

  spec names = course.files[id].names
  proved require every suspect in undefined.suspects { is_justified(names, lookalikes, suspect) }
  proved require is_first_stray(names, lookalikes, names.outline.occurrences, undefined.first_stray)
  claim every change in result { is_safe(change, course, id, lookalikes, survey) }
  claim every suspect in undefined.suspects {
    if suspect.verdict is :meant(only)
        and variable_obstacle(
          course, id, survey.distrusted, undefined.first_stray, suspect.use, only,
        ) is none {
      any change in result { writes_definition(change, names, suspect.use, only.id) }
    }
  }

  // No other correction is made.
  claim every change in result {
    any suspect in undefined.suspects {
      use = suspect.use
      suspect.verdict is :meant(only)
        and variable_obstacle(course, id, survey.distrusted, undefined.first_stray, use, only)
          is none
        and writes_definition(change, names, use, only.id)
    }
  }

  var changes = List<Edit>()
  for suspect in undefined.suspects {
    invariant every change in changes { is_safe(change, course, id, lookalikes, survey) }

    :meant(only) = suspect.verdict else continue
    use = suspect.use
    if variable_obstacle(course, id, survey.distrusted, undefined.first_stray, use, only) is none {
      changes.push(edit_for(use.word, course.files[id].names.definitions[only.id].spelling))
    }
  }

  changes
}

fn member_edits(
  course: Course,
  id: FileId,
  lookalikes: ProofOnly<Table>,
  survey: Survey,
) -> List<Edit> {
  require id < course.files.size
  require if course.files[id].names.outline.is_utf8 {
    every each in survey.members.suspects {
      each.use.file != id
        or course.files[id].source[each.use.word.start..].starts_with(each.use.word.spelling)
    }
  }

  proved require members.are_found(course, lookalikes, survey.members)
  claim every change in result { is_safe_for_member(change, course, id, lookalikes, survey) }
  claim every suspect in survey.members.suspects {
    if suspect.use.file == id
        and suspect.verdict is :meant(only)
        and member_obstacle(course, survey, suspect, only) is none {
      any change in result { writes_member(change, survey, suspect, only.id) }
    }
  }

  // No other correction is made.
  claim every change in result {
    any suspect in survey.members.suspects {
      suspect.use.file == id
        and suspect.verdict is :meant(only)
        and member_obstacle(course, survey, suspect, only) is none
        and writes_member(change, survey, suspect, only.id)
    }
  }

  var changes = List<Edit>()
  for suspect in survey.members.suspects {
    :meant(only) = suspect.verdict else continue
    if suspect.use.file == id and member_obstacle(course, survey, suspect, only) is none {
      changes.push(edit_for(suspect.use.word, survey.members.member(suspect, only).spelling))
    }
  }

  changes
}

// Returns the file's source with each safe correction made.
pub fn corrected(
  course: Course,
  id: FileId,
  lookalikes: ProofOnly<Table>,
  undefined: Undefined,
  survey: Survey,
) -> List<u8> {
  require id < course.files.size
  spec names = course.files[id].names
  proved require every suspect in undefined.suspects { is_justified(names, lookalikes, suspect) }
  proved require is_first_stray(names, lookalikes, names.outline.occurrences, undefined.first_stray)
  proved require members.are_found(course, lookalikes, survey.members)
  claim is_safely_corrected(course, id, lookalikes, survey, result)

  // Every correction that has no obstacle is made.
  claim any changes: List<Edit> {
    is_applied(course.files[id].source, changes, result)
      and are_safe(changes, course, id, lookalikes, survey)
      and (every suspect in undefined.suspects {
        if suspect.verdict is :meant(only)
            and variable_obstacle(
              course, id, survey.distrusted, undefined.first_stray, suspect.use, only,
            ) is none {
          any change in changes { writes_definition(change, names, suspect.use, only.id) }
        }
      })
      and every suspect in survey.members.suspects {
        if suspect.use.file == id
            and suspect.verdict is :meant(only)
            and member_obstacle(course, survey, suspect, only) is none {
          any change in changes { writes_member(change, survey, suspect, only.id) }
        }
      }
  }

  var changes = variable_edits(course, id, lookalikes, undefined, survey)
  changes += member_edits(course, id, lookalikes, survey)
  changes.sort_by_int(change => change.start)
  edits.apply(course.files[id].source, changes)
}
