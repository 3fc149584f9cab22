// Tells whether one name is a single keyboard slip from another.

// What happened at one position of the name that was meant.
pub type SlipKind = wrong | missing | extra | swapped
pub data Slip { kind: SlipKind, at: Size }

// Does this slip turn `meant` into `typed`?
pub spec fn explains(kind: SlipKind, at: Int, typed: [Char], meant: [Char]) -> Bool {
  match kind {
    :wrong => 0 <= at < meant.size
      and typed.size == meant.size
      and typed[at] != meant[at]
      and every i in 0..meant.size { i == at or typed[i] == meant[i] }
    :missing => 0 <= at < meant.size and typed.size == meant.size - 1 and every i in 0..typed.size {
      typed[i] == meant[if i < at { i } else { i + 1 }]
    }
    :extra => 0 <= at < typed.size and typed.size == meant.size + 1 and every i in 0..meant.size {
      meant[i] == typed[if i < at { i } else { i + 1 }]
    }
    :swapped => 0 <= at < meant.size - 1
      and typed.size == meant.size
      and typed[at] != meant[at]
      and typed[at] == meant[at + 1]
      and typed[at + 1] == meant[at]
      and every i in 0..meant.size { i == at or i == at + 1 or typed[i] == meant[i] }
  }
}

pub fn between(typed: [Char], meant: [Char]) -> Slip? {
  claim if result is some(slip) { explains(slip.kind, slip.at, typed, meant) }
  claim if result is none {
    every kind: SlipKind {
      every at in 0..=meant.size { not explains(kind, at, typed, meant) }
    }
  }

  if (typed.size - meant.size).abs() > 1 { return none }

  shorter = min(typed.size, meant.size)
  var at = 0
  while at < shorter and typed[at] == meant[at] { at += 1 }

  if typed.size < meant.size {
    if typed[at..] == meant[at + 1..] { return Slip { kind: :missing, at } }
  } else if typed.size > meant.size {
    if typed[at + 1..] == meant[at..] { return Slip { kind: :extra, at } }
  } else if at < shorter {
    if typed[at + 1..] == meant[at + 1..] { return Slip { kind: :wrong, at } }
    if typed[at] == meant[at + 1]
        and typed[at + 1] == meant[at]
        and typed[at + 2..] == meant[at + 2..] {
      return Slip { kind: :swapped, at }
    }
  }

  none
}
