// Combining marks, such as tone marks. Python reads `a` and an acute as the one character `á`, but
// has no such character for `v` or `Ꭰ`. So names are also compared with their marks split off.
import unicode
import ./slips { SlipKind }

pub fn is_mark(char: Char) -> Bool {
  unicode.category(char) is :nonspacing_mark | :spacing_mark | :enclosing_mark
}

// Splits each accented letter into its letter and its marks, which come in Unicode's order.
pub fn split(name: Str) -> List<Char> {
  var chars = List<Char>()
  for char in unicode.nfd(name).chars {
    // A Korean syllable comes apart too, though it has no accent.
    if not is_mark(char)
        and chars.last() is some(last)
        and unicode.compose_chars(last, char) is some(syllable) {
      chars[chars.size - 1] = syllable
    } else {
      chars.push(char)
    }
  }

  chars
}

fn in_order(marks: [Char]) -> List<Char> {
  unicode.nfd(marks.map(mark => "{mark}").join("")).char_list()
}

fn replaced(marks: [Char], at: Size, others: [Char]) -> List<Char> {
  in_order(marks[..at] + others + marks[at + 1..])
}

// One wrong, missing or extra mark, and its place in each of two split names.
pub data MarkSlip { kind: SlipKind, typed_at: Size, meant_at: Size }

// Unicode's order puts a mark below a letter before one above it. So one bad mark can move its
// neighbors, and then the split names differ in more than one place.
pub fn slip_between(typed: [Char], meant: [Char]) -> MarkSlip? {
  if (typed.size - meant.size).abs() > 1 { return none }

  shorter = min(typed.size, meant.size)
  var start = 0, after = 0
  while start < shorter and typed[start] == meant[start] { start += 1 }
  while start + after < shorter and typed[typed.size - 1 - after] == meant[meant.size - 1 - after] {
    after += 1
  }

  typed_marks = typed[start..typed.size - after]
  meant_marks = meant[start..meant.size - after]
  if not (typed_marks.all(is_mark) and meant_marks.all(is_mark)) { return none }
  slip = try slip_among(typed_marks, meant_marks)
  MarkSlip { ..slip, typed_at: start + slip.typed_at, meant_at: start + slip.meant_at }
}

fn slip_among(typed: [Char], meant: [Char]) -> MarkSlip? {
  typed_rests = List.filled_by(typed.size, at => replaced(typed, at, []))
  meant_rests = List.filled_by(meant.size, at => replaced(meant, at, []))
  if typed_rests.find_where(rest => rest == meant) is some(at) {
    return MarkSlip { kind: :extra, typed_at: at, meant_at: at }
  }

  if meant_rests.find_where(rest => rest == typed) is some(at) {
    return MarkSlip { kind: :missing, typed_at: at, meant_at: at }
  }

  for typed_at, one in typed {
    for meant_at, other in meant {
      if typed_rests[typed_at] != meant_rests[meant_at] { continue }

      // Two marks on the same side of the letter also have to take the same place in its stack.
      if in_order([one, other]) == in_order([other, one])
          or replaced(typed, typed_at, [other]) == meant
          or replaced(meant, meant_at, [one]) == typed {
        return MarkSlip { kind: :wrong, typed_at, meant_at }
      }
    }
  }

  none
}
