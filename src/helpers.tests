import ./names { Names }
import ./outline { Python }

pub fn names_in(source: [u8]) -> Names {
  Names(Python.outline(source) catch e { panic("the test's Python is valid: {e}") })
}
