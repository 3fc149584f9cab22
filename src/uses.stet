// Finds uses that have no definition, and works out which one the author meant.
import ./fitting { Candidate, Letters, Look, Verdict, fit_of, fits, is_one_slip, verdict_for }
import ./lookalikes { Table }
import ./names { Names }
import ./outline { Occurrence }

spec fn is_candidate(names: Names, looks: [Look], typed: Look, scope: Size, id: Size) -> Bool {
  looks.get(id) is some(look) and fits(typed, look) and names.sees(scope, id)
}

// Lists the definitions that are visible in `scope` and fit. `looks` has one for each definition.
fn candidates_for(names: Names, looks: [Look], typed: Look, scope: Size) -> List<Candidate> {
  claim every each in result {
    each.id < looks.size
      and is_candidate(names, looks, typed, scope, each.id)
      and (each.fit is :looks_same) == (typed.shape == looks[each.id].shape)
  }

  claim every id in 0..looks.size {
    if is_candidate(names, looks, typed, scope, id) {
      any each in result { each.id == id }
    }
  }

  claim every i in 1..result.size { result[i - 1].id < result[i].id }

  var candidates = List<Candidate>()
  for id, look in looks {
    fit = fit_of(typed, look) else continue
    if names.is_visible(id, scope) { candidates.push(Candidate { id, fit }) }
  }

  candidates
}

// A use that has no definition, with the visible ones that fit it.
pub data Suspect { use: Occurrence, candidates: List<Candidate>, verdict: Verdict }

pub spec fn is_undefined(names: Names, use: Occurrence) -> Bool {
  every id in 0..names.definitions.size { not names.means(use.scope, use.word.name, id) }
}

type Standing = suspect(Suspect) | stray | ordinary

fn examine(names: Names, looks: [Look], use: Occurrence, typed: Look) -> Standing {
  // A use is flagged only if it has no definition, and there's a visible one that it fits.
  claim if result is :suspect(suspect) {
    suspect.use == use
      and is_undefined(names, use)
      and any id in 0..looks.size { is_candidate(names, looks, typed, use.scope, id) }
  }

  // A correction is the one and only visible definition that fits.
  claim if result is :suspect(suspect) and suspect.verdict is :meant(only) {
    not names.outline.has_star_import and only.id < looks.size and every id in 0..looks.size {
      is_candidate(names, looks, typed, use.scope, id) == (id == only.id)
    }
  }

  claim if result is :suspect(suspect) and suspect.verdict is :meant(only) {
    (only.fit is :looks_same) == (typed.shape == looks[only.id].shape)
  }

  // Unless there's a star import, no such use is missed, and none is refused its only correction.
  claim if not names.outline.has_star_import and is_undefined(names, use) {
    every id in 0..looks.size {
      if is_candidate(names, looks, typed, use.scope, id) {
        result is :suspect(suspect)
          and (suspect.verdict is :meant(_) or any other in 0..looks.size {
            other != id and is_candidate(names, looks, typed, use.scope, other)
          })
      }
    }
  }

  claim (result is :stray)
    == (is_undefined(names, use)
      and every id in 0..looks.size { not is_candidate(names, looks, typed, use.scope, id) })

  if names.resolve(use.scope, use.word.name) is not none { return :ordinary }
  candidates = candidates_for(names, looks, typed, use.scope)
  if candidates.is_empty() { return :stray }

  // `from turtle import *` may define this name, or another that fits.
  verdict = verdict_for(candidates, names.outline.has_star_import) else return :ordinary
  :suspect(Suspect { use, candidates, verdict })
}

pub spec fn looks_like(names: Names, lookalikes: Table, use: Occurrence, id: Int) -> Bool {
  names.definitions.get(id) is some(meant)
    and lookalikes.shape(use.word.spelling) == lookalikes.shape(meant.spelling)
}

// Is this definition visible at the use, and does it look the same or differ by one slip?
pub spec fn fits_use(names: Names, lookalikes: Table, use: Occurrence, id: Int) -> Bool {
  names.definitions.get(id) is some(meant)
    and names.sees(use.scope, id)
    and (looks_like(names, lookalikes, use, id)
      or is_one_slip(Letters.of(use.word.name), Letters.of(meant.name)))
}

pub spec fn is_only_fit(names: Names, lookalikes: Table, use: Occurrence, id: Int) -> Bool {
  not names.outline.has_star_import
    and 0 <= id < names.definitions.size
    and every other in 0..names.definitions.size {
      fits_use(names, lookalikes, use, other) == (other == id)
    }
}

// A stray is a use that has no definition, and that no visible one fits.
pub spec fn is_stray(names: Names, lookalikes: Table, use: Occurrence) -> Bool {
  use.role is not :definition(_, _)
    and is_undefined(names, use)
    and every id in 0..names.definitions.size { not fits_use(names, lookalikes, use, id) }
}

// Is `first` the first stray among these occurrences, or none if there's no stray?
pub spec fn is_first_stray(
  names: Names,
  lookalikes: Table,
  occurrences: [Occurrence],
  first: Occurrence?,
) -> Bool {
  stray = first else return every each in occurrences { not is_stray(names, lookalikes, each) }
  is_stray(names, lookalikes, stray) and any at in 0..occurrences.size {
    occurrences[at] == stray
      and every before in 0..at { not is_stray(names, lookalikes, occurrences[before]) }
  }
}

// A suspect is a use in the file that has no definition, though a visible one fits it. It has a
// correction just when that's the only one.
pub spec fn is_justified(names: Names, lookalikes: Table, suspect: Suspect) -> Bool {
  use = suspect.use
  names.outline.occurrences.has(use)
    and use.role is not :definition(_, _)
    and is_undefined(names, use)
    and (any id in 0..names.definitions.size { fits_use(names, lookalikes, use, id) })
    and if suspect.verdict is :meant(only) {
      is_only_fit(names, lookalikes, use, only.id)
        and (only.fit is :looks_same) == looks_like(names, lookalikes, use, only.id)
    } else {
      every id in 0..names.definitions.size { not is_only_fit(names, lookalikes, use, id) }
    }
}

// Unless there's a star import, each undefined use that a visible definition fits has to be
// flagged.
spec fn is_owed(names: Names, lookalikes: Table, use: Occurrence) -> Bool {
  not names.outline.has_star_import
    and use.role is not :definition(_, _)
    and is_undefined(names, use)
    and any id in 0..names.definitions.size { fits_use(names, lookalikes, use, id) }
}

// A file's uses that have no definition.
pub data Undefined {
  suspects: List<Suspect>,  // In the order of the text.
  first_stray: Occurrence?,
}

pub fn find(names: Names, lookalikes: Table) -> Undefined {
  claim every suspect in result.suspects { is_justified(names, lookalikes, suspect) }
  claim every use in names.outline.occurrences {
    if is_owed(names, lookalikes, use) {
      any suspect in result.suspects { suspect.use == use }
    }
  }

  claim is_first_stray(names, lookalikes, names.outline.occurrences, result.first_stray)

  looks = names.definitions.map(each => Look.of(lookalikes, each.spelling, each.name))
  prove every id, each in names.definitions {
    lookalikes.shape(each.spelling) returns _
      and looks[id].shape == lookalikes.shape(each.spelling)
      and Letters.of(each.name) returns _
      and looks[id].letters == Letters.of(each.name)
  }

  var suspects = List<Suspect>(), first_stray: Occurrence? = none
  for at, use in names.outline.occurrences {
    invariant every suspect in suspects { is_justified(names, lookalikes, suspect) }
    invariant is_first_stray(names, lookalikes, names.outline.occurrences[..at], first_stray)
    invariant every done in names.outline.occurrences[..at] {
      if is_owed(names, lookalikes, done) {
        any suspect in suspects { suspect.use == done }
      }
    }

    if use.role is :definition(_, _) { continue }
    typed = Look.of(lookalikes, use.word.spelling, use.word.name)
    prove every id in 0..looks.size {
      is_candidate(names, looks, typed, use.scope, id) == fits_use(names, lookalikes, use, id)
    }

    match examine(names, looks, use, typed) {
      :suspect(suspect) => suspects.push(suspect)
      :stray => if first_stray is none { first_stray = use }
      :ordinary => {}
    }
  }

  Undefined { suspects, first_stray }
}
