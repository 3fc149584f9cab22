// What it means for one name to fit another: the two look the same, or are one keyboard slip apart.
import ./lookalikes { Table }
import ./marks { in_order, is_mark }

// A name's characters as Python reads them, and once its accented letters are split.
pub data Letters { whole: List<Char>, split: List<Char>, has_marks: Bool }

pub fn Letters.of(name: Str) -> Letters {
  split = if name.is_ascii() { name.char_list() } else { marks.split(name) }
  Letters { whole: name.char_list(), split, has_marks: split.any(is_mark) }
}

// The two things that are compared: how a name looks, and its characters.
pub data Look { shape: List<Char>, letters: Letters }

pub fn Look.of(lookalikes: Table, spelling: Str, name: Str) -> Look {
  claim lookalikes.shape(spelling) returns _ and result.shape == lookalikes.shape(spelling)
  claim Letters.of(name) returns _ and result.letters == Letters.of(name)

  Look { shape: lookalikes.shape(spelling), letters: Letters.of(name) }
}

pub type SlipKind = wrong | missing | extra | swapped

// What happened to the name that was meant, and where among each name's whole or split characters.
pub data Slip { kind: SlipKind, typed_at: Size, meant_at: Size, is_split: Bool = false }

fn Slip.new(kind: SlipKind, at: Size) -> Slip { Slip { kind, typed_at: at, meant_at: at } }

pub type Fit = looks_same | slip(Slip)

pub spec fn fits(typed: Look, meant: Look) -> Bool {
  typed.shape == meant.shape or is_one_slip(typed.letters, meant.letters)
}

pub spec fn is_one_slip(typed: Letters, meant: Letters) -> Bool {
  typed.whole.count(char => not is_mark(char)) >= 2
    and meant.whole.count(char => not is_mark(char)) >= 2
    and differ_once(typed, meant)
}

spec fn differ_once(typed: Letters, meant: Letters) -> Bool {
  is_explained(typed.whole, meant.whole)
    or ((typed.has_marks or meant.has_marks)
      and (is_explained(typed.split, meant.split)
        or mark_slip_between(typed.split, meant.split) is not none))
}

spec fn is_explained(typed: [Char], meant: [Char]) -> Bool {
  any kind: SlipKind {
    any at in 0..=meant.size { explains(kind, at, typed, meant) }
  }
}

// Does this slip turn `meant` into `typed`?
spec fn explains(kind: SlipKind, at: Int, typed: [Char], meant: [Char]) -> Bool {
  match kind {
    :wrong => 0 <= at < meant.size
      and typed.size == meant.size
      and typed[at] != meant[at]
      and every i in 0..meant.size { i == at or typed[i] == meant[i] }
    :missing => 0 <= at < meant.size and typed.size == meant.size - 1 and every i in 0..typed.size {
      typed[i] == meant[if i < at { i } else { i + 1 }]
    }
    :extra => 0 <= at < typed.size and typed.size == meant.size + 1 and every i in 0..meant.size {
      meant[i] == typed[if i < at { i } else { i + 1 }]
    }
    :swapped => 0 <= at < meant.size - 1
      and typed.size == meant.size
      and typed[at] != meant[at]
      and typed[at] == meant[at + 1]
      and typed[at + 1] == meant[at]
      and every i in 0..meant.size { i == at or i == at + 1 or typed[i] == meant[i] }
  }
}

// Any one-character name is a slip from every other, so there a slip is no evidence.
const min_slip_size = 2

// A combining mark, such as a tone mark, belongs to the character before it.
fn size_without_marks(chars: [Char]) -> Int { chars.count(char => not is_mark(char)) }

pub fn fit_of(typed: Look, meant: Look) -> Fit? {
  claim (result is not none) == fits(typed, meant)
  claim (result is some(:looks_same)) == (typed.shape == meant.shape)

  if typed.shape == meant.shape { return :looks_same }
  slip = try slip_of(typed.letters, meant.letters)
  shorter = min(size_without_marks(typed.letters.whole), size_without_marks(meant.letters.whole))
  if shorter < min_slip_size { none } else { :slip(slip) }
}

fn slip_of(typed: Letters, meant: Letters) -> Slip? {
  claim (result is not none) == differ_once(typed, meant)

  if slip_between(typed.whole, meant.whole) is some(slip) { return slip }
  if not (typed.has_marks or meant.has_marks) { return none }
  found = slip_between(typed.split, meant.split) else mark_slip_between(typed.split, meant.split)
  Slip { ..try found, is_split: true }
}

fn slip_between(typed: [Char], meant: [Char]) -> Slip? {
  claim if result is some(slip) {
    explains(slip.kind, slip.meant_at, typed, meant) and slip.typed_at == slip.meant_at
  }

  claim if result is none {
    every kind: SlipKind {
      every at in 0..=meant.size { not explains(kind, at, typed, meant) }
    }
  }

  if (typed.size - meant.size).abs() > 1 { return none }

  shorter = min(typed.size, meant.size)
  var at = 0
  while at < shorter and typed[at] == meant[at] { at += 1 }

  if typed.size < meant.size {
    if typed[at..] == meant[at + 1..] { return Slip(:missing, at) }
  } else if typed.size > meant.size {
    if typed[at + 1..] == meant[at..] { return Slip(:extra, at) }
  } else if at < shorter {
    if typed[at + 1..] == meant[at + 1..] { return Slip(:wrong, at) }
    if typed[at] == meant[at + 1]
        and typed[at + 1] == meant[at]
        and typed[at + 2..] == meant[at + 2..] {
      return Slip(:swapped, at)
    }
  }

  none
}

// Unicode's order puts a mark below a letter before one above it. So one bad mark can move its
// neighbors, and then the split names differ in more than one place.
fn mark_slip_between(typed: [Char], meant: [Char]) -> Slip? {
  if (typed.size - meant.size).abs() > 1 { return none }

  shorter = min(typed.size, meant.size)
  var start = 0, after = 0
  while start < shorter and typed[start] == meant[start] { start += 1 }
  while start + after < shorter and typed[typed.size - 1 - after] == meant[meant.size - 1 - after] {
    after += 1
  }

  typed_marks = typed[start..typed.size - after]
  meant_marks = meant[start..meant.size - after]
  if not (typed_marks.all(is_mark) and meant_marks.all(is_mark)) { return none }
  slip = try slip_among(typed_marks, meant_marks)
  Slip { ..slip, typed_at: start + slip.typed_at, meant_at: start + slip.meant_at }
}

fn slip_among(typed: [Char], meant: [Char]) -> Slip? {
  typed_rests = List.filled_by(typed.size, at => replaced(typed, at, []))
  meant_rests = List.filled_by(meant.size, at => replaced(meant, at, []))
  if typed_rests.find_where(rest => rest == meant) is some(at) { return Slip(:extra, at) }

  if meant_rests.find_where(rest => rest == typed) is some(at) { return Slip(:missing, at) }

  for typed_at, one in typed {
    for meant_at, other in meant {
      if typed_rests[typed_at] != meant_rests[meant_at] { continue }

      // Two marks on the same side of the letter also have to take the same place in its stack.
      if in_order([one, other]) == in_order([other, one])
          or replaced(typed, typed_at, [other]) == meant
          or replaced(meant, meant_at, [one]) == typed {
        return Slip { kind: :wrong, typed_at, meant_at }
      }
    }
  }

  none
}

fn replaced(stack: [Char], at: Size, others: [Char]) -> List<Char> {
  in_order(stack[..at] + others + stack[at + 1..])
}

// A name that fits a use. `id` is its position among a file's definitions or an owner's members.
pub data Candidate { id: Size, fit: Fit }

pub type Verdict = meant(Candidate) | several_fit | may_have_others

// Returns none if the use isn't to be reported. `is_open` says that there may be names that we
// can't see. Then nothing is corrected, and being one slip away isn't enough to be reported.
pub fn verdict_for(candidates: [Candidate], is_open: Bool) -> Verdict? {
  if is_open {
    return if candidates.any(each => each.fit is :looks_same) { :may_have_others } else { none }
  }

  match candidates {
    [] => none
    [only] => :meant(only)
    else => :several_fit
  }
}
