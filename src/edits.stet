// Replaces some ranges of a file's bytes, and leaves the rest as they are.

pub data Edit { start: Size, end: Size, replacement: Text } where start < end

// How far the byte at `offset` moves, because of the edits before it.
spec fn shift(edits: [Edit], offset: Int) -> Int {
  edits.sum(each => if each.end <= offset { growth(each) } else { 0 })
}

spec fn growth(change: Edit) -> Int { change.replacement.size - (change.end - change.start) }

spec fn is_untouched(edits: [Edit], offset: Int) -> Bool {
  every each in edits { offset < each.start or each.end <= offset }
}

// Every other byte is kept, in its order, and nothing is added but the replacements.
pub spec fn is_applied(source: [u8], edits: [Edit], output: [u8]) -> Bool {
  are_in_order = every i in 1..edits.size { edits[i - 1].end <= edits[i].start }
  are_inside = every each in edits { each.end <= source.size }
  keeps_the_rest = every at in 0..source.size {
    if is_untouched(edits, at) { output.get(at + shift(edits, at)) == source[at] }
  }

  has_the_replacements = every each in edits {
    every at in 0..each.replacement.size {
      output.get(each.start + shift(edits, each.start) + at) == each.replacement[at]
    }
  }

  are_in_order
    and are_inside
    and keeps_the_rest
    and has_the_replacements
    and output.size == source.size + edits.sum(each => growth(each))
}

pub fn apply(source: [u8], edits: [Edit]) -> List<u8> {
  require every each in edits { each.end <= source.size }
  require every i in 1..edits.size { edits[i - 1].end <= edits[i].start }
  claim is_applied(source, edits, result)

  var output = List<u8>(), copied: Size = 0
  for index, each in edits {
    invariant copied == if index == 0 { 0 } else { edits[index - 1].end }
    invariant every done in edits[..index] { done.end <= copied }
    invariant output.size == copied + edits[..index].sum(done => growth(done))
    invariant every at in 0..copied {
      if is_untouched(edits[..index], at) {
        output.get(at + shift(edits[..index], at)) == source[at]
      }
    }

    invariant every done in edits[..index] {
      every at in 0..done.replacement.size {
        output.get(done.start + shift(edits[..index], done.start) + at) == done.replacement[at]
      }
    }

    output.extend(source[copied..each.start])
    output.extend(each.replacement)
    copied = each.end
  }

  output.extend(source[copied..])
  output
}
