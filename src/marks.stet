// Combining marks, such as tone marks. Python reads `a` and an acute as the one character `á`, but
// has no such character for `v` or `Ꭰ`. So names are also compared with their marks split off.
import unicode

pub fn is_mark(char: Char) -> Bool {
  unicode.category(char) is :nonspacing_mark | :spacing_mark | :enclosing_mark
}

// Splits each accented letter into its letter and its marks, which come in Unicode's order.
pub fn split(name: Str) -> List<Char> {
  var chars = List<Char>()
  for char in unicode.nfd(name).chars {
    // A Korean syllable comes apart too, though it has no accent.
    if not is_mark(char)
        and chars.last() is some(last)
        and unicode.compose_chars(last, char) is some(syllable) {
      chars[chars.size - 1] = syllable
    } else {
      chars.push(char)
    }
  }

  chars
}

pub fn in_order(marks: [Char]) -> List<Char> {
  unicode.nfd(marks.map(mark => "{mark}").join("")).char_list()
}
