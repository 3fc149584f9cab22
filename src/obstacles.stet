// Decides whether each correction is patched, or is left for the author and why.
import ./courses { Course, FileId, Variable }
import ./doubts
import ./fitting { Candidate }
import ./lookalikes { Table }
import ./members { Findings }
import ./names { DefinitionId, Names }
import ./outline { Occurrence }
import ./owners { Owner }
import ./renames { Meaning, Rename }
import ./scoping { declares, is_nonlocal, is_stored_as, owns, reads_builtin, stored_name }
import ./unchecked
import ./uses

// Why a correction is left for the author to make.
pub type Obstacle =
  | in_doubt
  | in_string
  | not_utf8
  | may_be_made
  | declaration
  | other_scope
  | also_nonlocal
  | too_early
  | may_be_coincidence
  | may_be_supplied(stray: Occurrence)
  | in_package
  | names_variable
  | member_slip
  | given_twice
  | unchecked_import

// `meant` is the correction's spelling.
pub fn Obstacle.reason(self, meant: Str) -> Text {
  match self {
    :in_doubt => "mend the import of {meant} first"
    :in_string => "a patch never changes a string"
    :not_utf8 => "the file isn't UTF-8"
    :may_be_made => "`exec`, `globals`, `locals` or `vars` may make this name as the file runs"
    :declaration => "a declaration changes what other names mean"
    :other_scope => "updating it here needs a `global` or a `nonlocal`"
    :also_nonlocal => "a `nonlocal` has the same spelling, and has to change with it"
    :too_early => "it's defined or declared only further on"
    :may_be_coincidence => "many words are one slip from a builtin, so this may be a coincidence"
    :may_be_supplied(stray) => "{stray.word.spelling} on line {stray.word.line} isn't defined either, so other code may supply both"
    :in_package => "a package's modules can supply names here"
    :names_variable => "it also names a variable here"
    :member_slip => "only a lookalike of a member is patched"
    :given_twice => "the call would give it twice"
    :unchecked_import => "check the spelling of its import first"
  }
}

// The variables that take their spelling from an import that may be wrong.
pub data Distrusted { in_doubt: Set<Variable>, unchecked: Set<Variable> }

pub fn Distrusted.doubts(self, file: FileId, variable: DefinitionId?) -> Bool {
  claim result == any each in @in_doubt { each.file == file and variable == each.id }

  variable is some(id) and @in_doubt.has(Variable { file, id })
}

pub fn Distrusted.is_unchecked(self, file: FileId, variable: DefinitionId?) -> Bool {
  claim result == any each in @unchecked { each.file == file and variable == each.id }

  variable is some(id) and @unchecked.has(Variable { file, id })
}

// What has to be known about a whole course before any of its corrections can be judged.
pub data Survey {
  members: Findings,
  distrusted: Distrusted,
  renamable: Set<Variable>,
  times_meant: Map<(FileId, Size, Size), Int>,  // By file, call and the parameter that's meant.
}

pub fn Survey.new(course: Course, lookalikes: Table) -> Survey {
  claim identical(result.members, members.find(course, lookalikes))
  claim members.are_found(course, lookalikes, result.members)
  claim doubts.are_complete(course, result.members.suspects, result.distrusted.in_doubt)
  claim every variable: Variable {
    result.distrusted.unchecked.has(variable) == unchecked.has_unchecked_import(course, variable)
  }

  claim renames.are_harmless(
    course,
    wanted_renames(course, result.members, result.distrusted),
    result.renamable,
  )

  found = members.find(course, lookalikes)
  in_doubt = doubts.find(course, found.suspects)
  distrusted = Distrusted { in_doubt, unchecked: unchecked.find(course) }
  renamable = renames.find(
    course,
    wanted_renames(course, found, distrusted),
    file => corrected_meanings(course, file, lookalikes, distrusted),
  )

  times_meant = count_meant(found.suspects)
  Survey { members: found, distrusted, renamable, times_meant }
}

// Can the import that sets this variable be corrected, without changing what another name means?
pub fn Survey.can_rename(self, variable: Variable?) -> Bool {
  variable is some(each) and @renamable.has(each)
}

// Does code in `scope` run while `home` is running, and not later, when a function is called?
fn runs_with(names: Names, scope: Size, home: Size) -> Bool {
  var at = scope
  while at != home {
    inner = names.outline.scopes[at]
    if inner.kind == :function { return false }
    at = inner.parent else panic("a visible definition is in an enclosing scope")
  }

  true
}

// Through these builtins, a file can make names that aren't in its text.
const name_makers: List<Text> = ["exec", "globals", "locals", "vars"]

// Can this definition's name be written at the use, and leave every scope with the variables that
// it had? Reading a name makes no variable. Updating one does, unless its scope already has it.
// In a file that can make names as it runs, no use is known to be a mistake. Nor is one that names
// a module which the package's imports may load.
pub spec fn is_harmless(names: Names, use: Occurrence, id: Int) -> Bool {
  outline = names.outline
  meant = names.definitions.get(id) else return false
  every_declaration_is_earlier = every each in outline.occurrences {
    if declares(outline, each, use.scope, meant.stored) { each.word.start <= use.word.start }
  }

  makes_no_variable = owns(outline, use.scope, meant.stored)
    or any each in outline.occurrences { declares(outline, each, use.scope, meant.stored) }
  strands_no_nonlocal = every each in outline.occurrences {
    every stored: Text {
      not (is_stored_as(outline, use, stored) and is_nonlocal(outline, each, stored))
    }
  }

  not use.word.is_in_string
    and outline.is_utf8
    and not name_makers.any(maker => reads_builtin(outline, maker))
    and not outline.possible_modules.has(use.word.name)
    and every_declaration_is_earlier
    and (use.role == :lookup or (use.role == :update and makes_no_variable and strands_no_nonlocal))
}

pub fn variable_obstacle(
  course: Course,
  file: FileId,
  distrusted: Distrusted,
  first_stray: Occurrence?,
  use: Occurrence,
  meant: Candidate,
) -> Obstacle? {
  require file < course.files.size
  spec in_file = course.files[file].names
  claim if result is none and use.role is not :definition(_, _) {
    is_harmless(in_file, use, meant.id)
  }

  spec meant_site = in_file.definitions.get(meant.id)?.site
  spec is_guess = meant.fit is :slip(_)
    and (meant_site is none or first_stray is not none or in_file.outline.is_package)
  spec is_distrusted = distrusted.doubts(file, meant.id) or distrusted.is_unchecked(file, meant.id)
  claim if is_guess or is_distrusted { result is not none }

  // Any other harmless lookup is held back only if it may come before the variable is set.
  claim if use.role == :lookup
      and is_harmless(in_file, use, meant.id)
      and not (is_guess or is_distrusted) {
    result is none or (meant_site is some(site) and use.runs_at < site.ready)
  }

  names = course.files[file].names
  if distrusted.doubts(file, meant.id) { return :in_doubt }
  if use.word.is_in_string { return :in_string }
  if not names.outline.is_utf8 { return :not_utf8 }
  if name_makers.any(maker => names.uses_builtin(maker)) { return :may_be_made }
  if use.role == :declaration { return :declaration }

  // Python refuses a name that's used before its declaration.
  definition = names.definitions[meant.id]
  declared_at = names.declarations.last_offsets.get((use.scope, definition.stored))
  if declared_at is some(offset) and use.word.start < offset { return :too_early }

  // `x += 1` would make x a new local variable, which hides the one that was meant.
  is_assignable =
    definition.site is some(own) and (own.home == use.scope or declared_at is not none)
  if use.role == :update and not is_assignable { return :other_scope }

  // To Python, `x += 1` makes a variable, and a `nonlocal x` may rely on it.
  typed = stored_name(names.outline.scopes[use.scope], use.word.name)
  if use.role == :update and names.declarations.nonlocals.has(typed) { return :also_nonlocal }

  // Many ordinary words are one slip from a builtin, as `point` is from `print`.
  is_slip = meant.fit is :slip(_)
  if is_slip and definition.site is none { return :may_be_coincidence }

  // In `verbs = verb.split()`, the author didn't mean `verbs`.
  if definition.site is some(site)
      and use.runs_at < site.ready
      and runs_with(names, use.scope, site.home) {
    return :too_early
  }

  // Whatever supplies `screen` may supply `keys` too.
  if is_slip and first_stray is some(stray) { return :may_be_supplied(stray) }

  // Any file that imports `unit.card` gives unit/__init__.py a `card`.
  if (is_slip and names.outline.is_package) or names.outline.possible_modules.has(use.word.name) {
    return :in_package
  }

  if distrusted.is_unchecked(file, meant.id) { :unchecked_import } else { none }
}

// What each use that the patch corrects is to mean.
fn corrected_meanings(
  course: Course,
  file: FileId,
  lookalikes: Table,
  distrusted: Distrusted,
) -> List<Meaning> {
  undefined = uses.find(course.files[file].names, lookalikes)
  undefined.suspects.filter_map(suspect => {
    use = suspect.use
    :meant(only) = suspect.verdict else return none
    obstacle = variable_obstacle(course, file, distrusted, undefined.first_stray, use, only)
    if obstacle is not none { return none }
    Meaning { start: use.word.start, scope: use.scope, id: only.id }
  })
}

// If several of these apply to a member's correction, the first is the one that's given.
const member_obstacles: List<Obstacle> = [
  :in_doubt,
  :in_string,
  :not_utf8,
  :member_slip,
  :names_variable,
  :given_twice,
  :unchecked_import,
]

pub fn member_obstacle(
  course: Course,
  survey: Survey,
  suspect: members.Suspect,
  meant: Candidate,
) -> Obstacle? {
  in_spelling = spelling_obstacle(survey.distrusted, survey.members.owners[suspect.owner], meant)
  in_place = place_obstacle(course, survey, suspect, meant)
  member_obstacles.first_where(each => each == in_spelling or each == in_place)
}

// Why the member's spelling may not be the right one.
fn spelling_obstacle(distrusted: Distrusted, owner: Owner, meant: Candidate) -> Obstacle? {
  variable = owner.members[meant.id].variable
  if distrusted.doubts(owner.target.file, variable) { return :in_doubt }
  if meant.fit is :slip(_) { return :member_slip }
  if distrusted.is_unchecked(owner.target.file, variable) { :unchecked_import } else { none }
}

// Why the member's spelling can't be written at this use, even if it's right.
fn place_obstacle(
  course: Course,
  survey: Survey,
  suspect: members.Suspect,
  meant: Candidate,
) -> Obstacle? {
  use = suspect.use
  if use.word.is_in_string { return :in_string }

  // The member may be in another file, and have letters that this one's encoding would garble.
  outline = course.files[use.file].names.outline
  member = survey.members.member(suspect, meant)
  is_garbled = outline.has_other_encoding and not member.spelling.is_ascii()
  if not outline.is_utf8 or is_garbled { return :not_utf8 }
  if use.form is :plain_import(imported)
      and not survey.can_rename(course.variable(use.file, imported.scope, imported.name)) {
    return :names_variable
  }

  if is_given_twice(course, survey, suspect, meant) { :given_twice } else { none }
}

// Would the call give this parameter twice, once all of its keywords were corrected?
fn is_given_twice(
  course: Course,
  survey: Survey,
  suspect: members.Suspect,
  meant: Candidate,
) -> Bool {
  use = suspect.use
  :keyword(at) = use.form else return false
  call = course.files[use.file].links().calls[at]
  parameter = survey.members.member(suspect, meant)
  (parameter.position is some(position) and position < call.positional_count)
    or call.keywords.any(each => each.name == parameter.stored)
    or survey.times_meant[(use.file, at, meant.id)] > 1
}

// Counts the keywords in each call that would be corrected to each parameter.
fn count_meant(suspects: [members.Suspect]) -> Map<(FileId, Size, Size), Int> {
  var counts = Map<(FileId, Size, Size), Int>()
  for each in suspects {
    if each.use.form is :keyword(call) and each.verdict is :meant(only) {
      counts.increment((each.use.file, call, only.id))
    }
  }

  counts
}

// Whether an import's variable can be renamed depends on the other imports that would be corrected.
fn wanted_renames(course: Course, found: Findings, distrusted: Distrusted) -> List<Rename> {
  found.suspects.filter_map(suspect => rename_for(course, found.owners, distrusted, suspect))
}

fn rename_for(
  course: Course,
  all_owners: [Owner],
  distrusted: Distrusted,
  suspect: members.Suspect,
) -> Rename? {
  use = suspect.use
  :plain_import(reference) = use.form else return none
  :meant(only) = suspect.verdict else return none
  owner = all_owners[suspect.owner]
  obstacle = spelling_obstacle(distrusted, owner, only)
  is_by_hand = obstacle == :unchecked_import
  if obstacle is not none and not is_by_hand { return none }

  member = owner.members[only.id]
  Rename {
    variable: try course.variable(use.file, reference.scope, reference.name),
    scope: reference.scope,
    start: use.word.start,
    sibling: owner.target.file,
    spelling: member.spelling,
    name: member.name,
    is_by_hand,
  }
}
