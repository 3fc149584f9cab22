// Decides whether each correction is patched, or is left for the author and why.
import ./courses { Course, FileId }
import ./members { Findings }
import ./names { Names }
import ./outline { Occurrence }
import ./scoping { declares, is_nonlocal, is_stored_as, owns, reads_builtin, stored_name }
import ./uses { Candidate }

// Why a correction is left for the author to make.
pub type Obstacle =
  | in_doubt
  | in_string
  | not_utf8
  | may_be_made
  | declaration
  | other_scope
  | also_nonlocal
  | too_early
  | may_be_coincidence
  | may_be_supplied(stray: Occurrence)
  | in_package
  | names_variable
  | member_slip
  | given_twice
  | unchecked_import

// `meant` is the correction's spelling.
pub fn Obstacle.reason(self, meant: Str) -> Text {
  match self {
    :in_doubt => "mend the import of {meant} first"
    :in_string => "a patch never changes a string"
    :not_utf8 => "the file isn't UTF-8"
    :may_be_made => "`exec`, `globals`, `locals` or `vars` may make this name as the file runs"
    :declaration => "a declaration changes what other names mean"
    :other_scope => "updating it here needs a `global` or a `nonlocal`"
    :also_nonlocal => "a `nonlocal` has the same spelling, and has to change with it"
    :too_early => "it's defined or declared only further on"
    :may_be_coincidence => "many words are one slip from a builtin, so this may be a coincidence"
    :may_be_supplied(stray) => "{stray.word.spelling} on line {stray.word.line} isn't defined either, so other code may supply both"
    :in_package => "a package's modules can supply names here"
    :names_variable => "it also names a variable here"
    :member_slip => "only a lookalike of a member is patched"
    :given_twice => "the call would give it twice"
    :unchecked_import => "check the spelling of its import first"
  }
}

// Does code in `scope` run while `home` is running, and not later, when a function is called?
fn runs_with(names: Names, scope: Size, home: Size) -> Bool {
  var at = scope
  while at != home {
    inner = names.outline.scopes[at]
    if inner.kind == :function { return false }
    at = inner.parent else panic("a visible definition is in an enclosing scope")
  }

  true
}

// Through these builtins, a file can make names that aren't in its text.
const name_makers: List<Text> = ["exec", "globals", "locals", "vars"]

// Can this definition's name be written at the use, and leave every scope with the variables that
// it had? Reading a name makes no variable. Updating one does, unless its scope already has it.
// In a file that can make names as it runs, no use is known to be a mistake. Nor is one that names
// a module which the package's imports may load.
pub spec fn is_harmless(names: Names, use: Occurrence, id: Int) -> Bool {
  outline = names.outline
  meant = names.definitions.get(id) else return false
  every_declaration_is_earlier = every each in outline.occurrences {
    if declares(outline, each, use.scope, meant.stored) { each.word.start <= use.word.start }
  }

  makes_no_variable = owns(outline, use.scope, meant.stored)
    or any each in outline.occurrences { declares(outline, each, use.scope, meant.stored) }
  strands_no_nonlocal = every each in outline.occurrences {
    every stored: Text {
      not (is_stored_as(outline, use, stored) and is_nonlocal(outline, each, stored))
    }
  }

  not use.word.is_in_string
    and outline.is_utf8
    and not name_makers.any(maker => reads_builtin(outline, maker))
    and not outline.possible_modules.has(use.word.name)
    and every_declaration_is_earlier
    and (use.role == :lookup or (use.role == :update and makes_no_variable and strands_no_nonlocal))
}

pub fn obstacle(
  names: Names,
  first_stray: Occurrence?,
  use: Occurrence,
  meant: Candidate,
) -> Obstacle? {
  claim if result is none and use.role is not :definition(_, _) {
    is_harmless(names, use, meant.id)
  }

  spec meant_site = names.definitions.get(meant.id)?.site
  spec is_doubtful = meant.fit is :slip(_)
    and (meant_site is none or first_stray is not none or names.outline.is_package)
  claim if is_doubtful { result is not none }

  // Any other harmless lookup is held back only if it may come before the variable is set.
  claim if use.role == :lookup and is_harmless(names, use, meant.id) and not is_doubtful {
    result is none or (meant_site is some(site) and use.runs_at < site.ready)
  }

  if use.word.is_in_string { return :in_string }
  if not names.outline.is_utf8 { return :not_utf8 }
  if name_makers.any(maker => names.uses_builtin(maker)) { return :may_be_made }
  if use.role == :declaration { return :declaration }

  // Python refuses a name that's used before its declaration.
  definition = names.definitions[meant.id]
  declared_at = names.declarations.last_offsets.get((use.scope, definition.stored))
  if declared_at is some(offset) and use.word.start < offset { return :too_early }

  // `x += 1` would make x a new local variable, which hides the one that was meant.
  is_assignable =
    definition.site is some(own) and (own.home == use.scope or declared_at is not none)
  if use.role == :update and not is_assignable { return :other_scope }

  // To Python, `x += 1` makes a variable, and a `nonlocal x` may rely on it.
  typed = stored_name(names.outline.scopes[use.scope], use.word.name)
  if use.role == :update and names.declarations.nonlocals.has(typed) { return :also_nonlocal }

  // Many ordinary words are one slip from a builtin, as `point` is from `print`.
  is_slip = meant.fit is :slip(_)
  if is_slip and definition.site is none { return :may_be_coincidence }

  // In `verbs = verb.split()`, the author didn't mean `verbs`.
  if definition.site is some(site)
      and use.runs_at < site.ready
      and runs_with(names, use.scope, site.home) {
    return :too_early
  }

  // Whatever supplies `screen` may supply `keys` too.
  if is_slip and first_stray is some(stray) { return :may_be_supplied(stray) }

  // Any file that imports `unit.card` gives unit/__init__.py a `card`.
  if (is_slip and names.outline.is_package) or names.outline.possible_modules.has(use.word.name) {
    return :in_package
  }

  none
}

// A variable that's in doubt comes before any other obstacle, and one that's unchecked comes last.
pub fn variable_obstacle(
  course: Course,
  id: FileId,
  findings: Findings,
  first_stray: Occurrence?,
  use: Occurrence,
  meant: Candidate,
) -> Obstacle? {
  if findings.doubts(id, meant.id) { return :in_doubt }
  if obstacle(course.files[id].names, first_stray, use, meant) is some(found) { return found }
  if findings.is_unchecked(id, meant.id) { :unchecked_import } else { none }
}

// Would the call give this parameter twice, once all of its keywords were corrected?
fn is_given_twice(
  course: Course,
  findings: Findings,
  suspect: members.Suspect,
  meant: Candidate,
) -> Bool {
  use = suspect.use
  :keyword(at) = use.form else return false
  call = course.files[use.file].links().calls[at]
  parameter = findings.member(suspect, meant)
  (parameter.position is some(position) and position < call.positional_count)
    or call.keywords.any(each => each.name == parameter.stored)
    or findings.times_meant[(use.file, at, meant.id)] > 1
}

pub fn member_obstacle(
  course: Course,
  findings: Findings,
  suspect: members.Suspect,
  meant: Candidate,
) -> Obstacle? {
  use = suspect.use
  outline = course.files[use.file].names.outline
  member = findings.member(suspect, meant)
  owner_file = findings.owners[suspect.owner].target.file
  if findings.doubts(owner_file, member.variable) { return :in_doubt }
  if use.word.is_in_string { return :in_string }

  // The member may be in another file, and have letters that this one's encoding would garble.
  is_garbled = outline.has_other_encoding and not member.spelling.is_ascii()
  if not outline.is_utf8 or is_garbled { return :not_utf8 }
  if meant.fit is :slip(_) { return :member_slip }
  if use.form is :plain_import(imported)
      and not findings.can_rename(course.variable(use.file, imported.scope, imported.name)) {
    return :names_variable
  }

  if is_given_twice(course, findings, suspect, meant) { return :given_twice }
  if findings.is_unchecked(owner_file, member.variable) { return :unchecked_import }

  none
}
