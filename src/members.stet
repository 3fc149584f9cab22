// Finds uses that are no member of their owner, and works out which member the author meant.
import ./courses { Course }
import ./fitting { Candidate, Letters, Look, Verdict, fit_of, fits, is_one_slip, verdict_for }
import ./lookalikes { Table }
import ./member_pairs { Pair }
import ./names { Names }
import ./owners { Member, Owner, OwnerId, Use, is_compared }
import ./scoping { reads_builtin }

// A use that's no member, with those that fit it. A candidate's id is its position among them all.
pub data Suspect { owner: OwnerId, use: Use, candidates: List<Candidate>, verdict: Verdict }

// Through these builtins, a file can make members that aren't in its text.
const member_makers: List<Text> = ["exec", "globals", "locals", "vars", "setattr"]

spec fn may_make_members(course: Course, file: Int) -> Bool {
  course.files.get(file) is some(each)
    and (each.names.outline.has_star_import
      or reads_builtin(each.names.outline, "exec")
      or reads_builtin(each.names.outline, "globals")
      or reads_builtin(each.names.outline, "locals")
      or reads_builtin(each.names.outline, "vars")
      or reads_builtin(each.names.outline, "setattr"))
}

fn makes_members(names: Names) -> Bool {
  names.outline.has_star_import or member_makers.any(maker => names.uses_builtin(maker))
}

// May the owner have a member of this use's name that isn't in its list?
pub spec fn is_open_to(course: Course, owner: Owner, use: Use) -> Bool {
  owner.is_open
    or may_make_members(course, owner.target.file)
    or may_make_members(course, use.file)
    or (use.form is not :keyword(_) and course.sets_attribute(use.word.name))
}

fn is_open(course: Course, owner: Owner, use: Use) -> Bool {
  claim result == is_open_to(course, owner, use)

  owner.is_open
    or makes_members(course.files[owner.target.file].names)
    or makes_members(course.files[use.file].names)
    or (use.form is not :keyword(_) and course.has_attribute(use.word.name))
}

pub spec fn is_unknown(owner: Owner, use: Use) -> Bool {
  not use.word.name.starts_with("__")
    and every member in owner.members { member.stored != use.word.name }
}

pub spec fn looks_like(lookalikes: Table, owner: Owner, use: Use, id: Int) -> Bool {
  owner.members.get(id) is some(member)
    and not member.name.starts_with("__")
    and lookalikes.shape(use.word.spelling) == lookalikes.shape(member.spelling)
}

pub spec fn fits_use(lookalikes: Table, owner: Owner, use: Use, id: Int) -> Bool {
  owner.members.get(id) is some(member)
    and not member.name.starts_with("__")
    and (looks_like(lookalikes, owner, use, id)
      or is_one_slip(Letters.of(use.word.name), Letters.of(member.name)))
}

// A use is reported if it's no member, and one fits it. If the owner is open, one has to look the
// same.
pub spec fn is_owed(course: Course, lookalikes: Table, owner: Owner, use: Use) -> Bool {
  is_unknown(owner, use) and any id in 0..owner.members.size {
    looks_like(lookalikes, owner, use, id)
      or (fits_use(lookalikes, owner, use, id) and not is_open_to(course, owner, use))
  }
}

// Is the owner closed to this use, and is this the only one of its members that fits?
pub spec fn is_meant(course: Course, lookalikes: Table, owner: Owner, use: Use, id: Int) -> Bool {
  not is_open_to(course, owner, use)
    and 0 <= id < owner.members.size
    and every other in 0..owner.members.size {
      fits_use(lookalikes, owner, use, other) == (other == id)
    }
}

pub spec fn is_justified(
  course: Course,
  lookalikes: Table,
  all_owners: [Owner],
  suspect: Suspect,
) -> Bool {
  use = suspect.use
  owner = all_owners.get(suspect.owner) else return false
  owner.uses.has(use)
    and is_owed(course, lookalikes, owner, use)
    and if suspect.verdict is :meant(only) {
      is_meant(course, lookalikes, owner, use, only.id)
        and (only.fit is :looks_same) == looks_like(lookalikes, owner, use, only.id)
    } else {
      every id in 0..owner.members.size { not is_meant(course, lookalikes, owner, use, id) }
    }
}

spec fn is_candidate(owner: Owner, looks: [Look], typed: Look, id: Int) -> Bool {
  owner.members.get(id) is some(member)
    and not member.name.starts_with("__")
    and looks.get(id) is some(look)
    and fits(typed, look)
}

// `looks` has one for each of the owner's members.
fn candidates_for(owner: Owner, looks: [Look], typed: Look) -> List<Candidate> {
  claim every each in result {
    each.id < looks.size
      and is_candidate(owner, looks, typed, each.id)
      and (each.fit is :looks_same) == (typed.shape == looks[each.id].shape)
  }

  claim every id in 0..looks.size {
    if is_candidate(owner, looks, typed, id) {
      any each in result { each.id == id }
    }
  }

  claim every i in 1..result.size { result[i - 1].id < result[i].id }

  var candidates = List<Candidate>()
  for id, look in looks {
    fit = fit_of(typed, look) else continue
    if is_compared(owner.members[id].name) { candidates.push(Candidate { id, fit }) }
  }

  candidates
}

fn suspects_of(
  course: Course,
  lookalikes: Table,
  all_owners: [Owner],
  id: OwnerId,
) -> List<Suspect> {
  claim every suspect in result { is_justified(course, lookalikes, all_owners, suspect) }
  claim every use in all_owners[id].uses {
    if is_owed(course, lookalikes, all_owners[id], use) {
      any suspect in result { suspect.owner == id and suspect.use == use }
    }
  }

  owner = all_owners[id]
  known = Set.of(owner.members.map(each => each.stored))
  looks = owner.members.map(each => Look.of(lookalikes, each.spelling, each.name))
  prove every at, each in owner.members {
    lookalikes.shape(each.spelling) returns _
      and looks[at].shape == lookalikes.shape(each.spelling)
      and Letters.of(each.name) returns _
      and looks[at].letters == Letters.of(each.name)
  }

  var suspects = List<Suspect>()
  for use in owner.uses {
    word = use.word
    if known.has(word.name) or not is_compared(word.name) { continue }
    typed = Look.of(lookalikes, word.spelling, word.name)

    // Comparing the looks is the same as comparing the use with each member.
    prove every each in 0..looks.size {
      is_candidate(owner, looks, typed, each) == fits_use(lookalikes, owner, use, each)
        and (is_candidate(owner, looks, typed, each) and typed.shape == looks[each].shape)
          == looks_like(lookalikes, owner, use, each)
    }

    candidates = candidates_for(owner, looks, typed)
    found = verdict_for(candidates, is_open(course, owner, use))
    prove (found is not none) == is_owed(course, lookalikes, owner, use)
    verdict = found else continue
    suspect = Suspect { owner: id, use, candidates, verdict }
    prove is_justified(course, lookalikes, all_owners, suspect)
    suspects.push(suspect)
  }

  suspects
}

// What's wrong with the members of a whole course.
pub data Findings { owners: List<Owner>, pairs: List<Pair>, suspects: List<Suspect> }

pub fn Findings.member(self, suspect: Suspect, candidate: Candidate) -> read Member {
  @owners[suspect.owner].members[candidate.id]
}

// Are the suspects just the owners' uses that have to be reported, each with its right verdict?
pub spec fn are_found(course: Course, lookalikes: Table, findings: Findings) -> Bool {
  (every suspect in findings.suspects {
    is_justified(course, lookalikes, findings.owners, suspect)
  })
    and every id, owner in findings.owners {
      every use in owner.uses {
        if is_owed(course, lookalikes, owner, use) {
          any suspect in findings.suspects { suspect.owner == id and suspect.use == use }
        }
      }
    }
}

pub fn find(course: Course, lookalikes: Table) -> Findings {
  claim identical(result.owners, owners.find(course))
  claim are_found(course, lookalikes, result)
  claim result.pairs == member_pairs.find(course, lookalikes, result.owners)

  all_owners = owners.find(course)
  var suspects = List<Suspect>()
  for id in 0..all_owners.size { suspects += suspects_of(course, lookalikes, all_owners, id) }
  pairs = member_pairs.find(course, lookalikes, all_owners)
  Findings { owners: all_owners, pairs, suspects }
}
