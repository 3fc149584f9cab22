import ./courses { Course, File }
import ./names { Names }
import ./outline { Python }

pub fn names_in(source: [u8]) -> Names {
  Names(Python.outline(source, []) catch e { panic("the test's Python is valid: {e}") })
}

pub fn file_of(name: Str, source: [u8]) -> File {
  outline = Python.outline_with_links(source, []) catch e {
    panic("the test's Python is valid: {e}")
  }

  File { name, source, names: Names(outline), places: [name] }
}

// The files are quiz.py, words.py and kit.py, in that order and in one folder.
pub fn course_of(quiz: [u8], words: [u8] = "", kit: [u8] = "") -> Course {
  Course([file_of("quiz.py", quiz), file_of("words.py", words), file_of("kit.py", kit)])
}

// One file, as the command holds it without --members.
pub fn lone_course(source: [u8]) -> Course {
  file = File { name: "a.py", source, names: names_in(source), places: ["a.py"] }
  Course([file], has_siblings: false)
}
