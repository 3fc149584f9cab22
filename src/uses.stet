// Finds uses that have no definition, and works out which one the author meant.
import ./lookalikes { Table }
import ./names { DefinitionId, Names }
import ./outline { Occurrence }
import ./slips { Slip, SlipKind, explains }

// The two things that are compared: how a name looks, and the characters that Python reads.
pub data Look { shape: List<Char>, chars: List<Char> }

fn Look.of(lookalikes: Table, spelling: Str, name: Str) -> Look {
  Look { shape: lookalikes.shape(spelling), chars: name.char_list() }
}

pub type Fit = looks_same | slip(Slip)

// Any one-character name is a slip from every other, so there a slip is no evidence.
const min_slip_size = 2

spec fn fits(typed: Look, meant: Look) -> Bool {
  typed.shape == meant.shape
    or (typed.chars.size >= 2 and meant.chars.size >= 2 and any kind: SlipKind {
      any at in 0..=meant.chars.size { explains(kind, at, typed.chars, meant.chars) }
    })
}

fn fit_of(typed: Look, meant: Look) -> Fit? {
  claim (result is not none) == fits(typed, meant)

  if typed.shape == meant.shape { return :looks_same }
  if min(typed.chars.size, meant.chars.size) < min_slip_size { return none }
  :slip(try slips.between(typed.chars, meant.chars))
}

spec fn is_candidate(names: Names, looks: [Look], typed: Look, scope: Size, id: Size) -> Bool {
  fits(typed, looks[id]) and names.is_visible(id, scope)
}

pub data Candidate { id: DefinitionId, fit: Fit }

// Lists the definitions that are visible in `scope` and fit. `looks` has one for each definition.
fn candidates_for(names: Names, looks: [Look], typed: Look, scope: Size) -> List<Candidate> {
  claim every each in result {
    each.id < looks.size and is_candidate(names, looks, typed, scope, each.id)
  }

  claim every id in 0..looks.size {
    if is_candidate(names, looks, typed, scope, id) {
      any each in result { each.id == id }
    }
  }

  claim every i in 1..result.size { result[i - 1].id < result[i].id }

  var candidates = List<Candidate>()
  for id, look in looks {
    fit = fit_of(typed, look) else continue
    if names.is_visible(id, scope) { candidates.push(Candidate { id, fit }) }
  }

  candidates
}

pub type Verdict = meant(Candidate) | several_fit | may_be_imported

// A use that has no definition, with the visible ones that fit it.
pub data Suspect { use: Occurrence, candidates: List<Candidate>, verdict: Verdict }

fn examine(names: Names, looks: [Look], use: Occurrence, typed: Look) -> Suspect? {
  // A use is flagged only if it has no definition, and there's a visible one that it fits.
  claim if result is some(suspect) {
    suspect.use == use
      and names.resolve(use.scope, use.name) is none
      and any id in 0..looks.size { is_candidate(names, looks, typed, use.scope, id) }
  }

  // A correction is the one and only visible definition that fits.
  claim if result is some(suspect) and suspect.verdict is :meant(only) {
    not names.outline.has_star_import and only.id < looks.size and every id in 0..looks.size {
      is_candidate(names, looks, typed, use.scope, id) == (id == only.id)
    }
  }

  // Unless there's a star import, no such use is missed, and none is refused its only correction.
  claim if not names.outline.has_star_import and names.resolve(use.scope, use.name) is none {
    every id in 0..looks.size {
      if is_candidate(names, looks, typed, use.scope, id) {
        result is some(suspect)
          and (suspect.verdict is :meant(_) or any other in 0..looks.size {
            other != id and is_candidate(names, looks, typed, use.scope, other)
          })
      }
    }
  }

  if names.resolve(use.scope, use.name) is not none { return none }
  candidates = candidates_for(names, looks, typed, use.scope)

  // `from turtle import *` may define this name, or another that fits. So nothing is corrected, and
  // being one slip from a definition isn't enough to be reported.
  if names.outline.has_star_import {
    if not candidates.any(each => each.fit is :looks_same) { return none }
    return Suspect { use, candidates, verdict: :may_be_imported }
  }

  verdict: Verdict = match candidates {
    [] => return none
    [only] => :meant(only)
    else => :several_fit
  }

  Suspect { use, candidates, verdict }
}

// Returns the suspects in the order of the text.
pub fn find(names: Names, lookalikes: Table) -> List<Suspect> {
  looks = names.definitions.map(each => Look.of(lookalikes, each.spelling, each.name))
  var suspects = List<Suspect>()
  for use in names.outline.occurrences {
    if use.role is :definition(_, _) { continue }
    typed = Look.of(lookalikes, use.spelling, use.name)
    if examine(names, looks, use, typed) is some(suspect) { suspects.push(suspect) }
  }

  suspects
}
