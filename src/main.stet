// lookalike [--members] [--patch] [--table FILE] PATH...
//
// Exits with 0 if it found nothing, 1 if it found something, and 2 if it couldn't check everything.
import cli
import glue
import io
import system
import ./confusables
import ./corrections
import ./courses { Course, File, FileId }
import ./lessons { Lesson }
import ./lookalikes { InvalidTable, Table }
import ./members
import ./names { Names }
import ./obstacles { Survey }
import ./outline { InvalidPython, Outline, Python }
import ./patches
import ./report
import ./uses

// No file is written, and no program is run.
claim never uses files except [files.read]
claim never uses programs

// A patch is only made where its claims are.
claim never uses patches.write except [check_file]

// Finds Python names that look alike but differ.
data Options {
  paths: List<cli.File>,  // Python files, or folders to search for them
  members: Bool,          // also check imports, attributes and keyword arguments
  patch: Bool,            // print the corrections as a patch, and the report on standard error
  table_file: cli.File?,  // use this table of lookalikes in place of the standard one
  print_table: Bool,      // print the standard table, to start your own from
} where print_table == paths.is_empty(), "name the files to check, or use --print-table alone"

Options is cli.Cli { paths as "PATH", table_file as "--table FILE" }

// A run's outcome is the worst of its files'.
table Outcome | exit_code: u8 {
  clean       | 0
  found       | 1
  trouble     | 2
}

fn worse(a: Outcome, b: Outcome) -> Outcome {
  if a.exit_code >= b.exit_code { a } else { b }
}

// Something that stops one file from being checked, or the table from being read.
data Trouble { message: Text }

fn complain(message: Str) -> Outcome {
  Log.line("lookalike: {system.unquoted_line(message)}")
  :trouble
}

fn read_table(file: cli.File) -> Table {
  Table.parse(io.read_text(file.path())) catch e {
    fail match e {
      io.Error(error) => Trouble { message: "{error.unquoted()}" }
      InvalidTable(error) => Trouble {
        message: "{file.text()}:{error.line}: {error.mistake.message()}",
      }
    }
  }
}

fn parse(name: Str, source: [u8], packages: [Text] = [], wants_links: Bool = false) -> Outline {
  (if wants_links {
    Python.outline_with_links(source, packages)
  } else {
    Python.outline(source, packages)
  }) catch e {
    fail match e {
      InvalidPython(error) => {
        place = if error.line is some(line) { "{name}:{line}" } else { name }
        Trouble { message: "{place}: Python can't read this file: {error.message}" }
      }
      glue.LibraryError(error) => Trouble { message: "{name}: the check broke: {error.message}" }
    }
  }
}

fn load(lesson: Lesson, wants_members: Bool) -> File {
  // The bytes are this file's, and the names are those that Python found in them.
  claim if succeeds {
    result.name == lesson.name
      and (any io.read(path, _) returned bytes { path == lesson.path and bytes == result.source })
      and if wants_members {
        any Python.outline_with_links(given, _) returned parsed {
          given == result.source and identical(parsed, result.names.outline)
        }
      } else {
        any Python.outline(given, _) returned parsed {
          given == result.source and identical(parsed, result.names.outline)
        }
      }
  }

  source = io.read(lesson.path) catch e { fail Trouble { message: "{e.unquoted()}" } }
  places = lesson.places() catch e { fail Trouble { message: "{e.unquoted()}" } }
  names = Names(parse(lesson.name, source, lessons.packages_at(places), wants_members))
  File { name: lesson.name, source, names, places }
}

// What to print about one file.
data Checked { report_text: Text, patch: List<u8> }

fn check_file(
  course: Course,
  id: FileId,
  lookalikes: Table,
  survey: Survey,
  wants_patch: Bool,
) -> Checked {
  proved require members.are_found(course, lookalikes, survey.members)

  // The report is given every finding, and no other.
  claim before report.write(
    reported, reported_id, table, reported_pairs, reported_uses, reported_survey,
  ) {
    identical(reported, course)
      and reported_id == id
      and identical(table, lookalikes)
      and reported_pairs == confusables.find(course.files[id].names, lookalikes)
      and reported_uses == uses.find(course.files[id].names, lookalikes)
      and identical(reported_survey, survey)
  }

  // A patch goes from the file's own bytes to those bytes with only safe corrections.
  claim before patches.write(_, original, patched) {
    original == course.files[id].source
      and corrections.is_safely_corrected(course, id, lookalikes, survey, patched)
  }

  // No finding is kept from the patch.
  claim before patches.write(_, _, patched) {
    any corrections.corrected(given, given_id, _, given_uses, given_survey) returned output {
      output == patched
        and identical(given, course)
        and given_id == id
        and given_uses == uses.find(course.files[id].names, lookalikes)
        and identical(given_survey, survey)
    }
  }

  // Python has parsed what the patch leads to.
  claim before patches.write(_, _, patched) {
    patched == course.files[id].source or Python.outline(patched, _) returned _
  }

  File { name, source, names, .. } = course.files[id]
  pairs = confusables.find(names, lookalikes)
  undefined = uses.find(names, lookalikes)
  report_text = report.write(course, id, lookalikes, pairs, undefined, survey)
  if not wants_patch { return Checked { report_text, patch: [] } }

  // A name can't stand everywhere that another can. For example, `case None():` isn't valid.
  corrected = corrections.corrected(course, id, proof_only(lookalikes), undefined, survey)
  if corrected != source { _ = parse("{name}, once corrected", corrected) }

  Checked { report_text, patch: patches.write(name, source, corrected) }
}

fn print_file(
  course: Course,
  id: FileId,
  lookalikes: Table,
  survey: Survey,
  wants_patch: Bool,
) -> Outcome {
  proved require members.are_found(course, lookalikes, survey.members)

  checked = check_file(course, id, lookalikes, survey, wants_patch) catch trouble {
    return complain(trouble.message)
  }

  if checked.report_text.is_empty() { return :clean }
  if wants_patch {
    io.print_error(checked.report_text.trim_end())
    io.write_stdout(checked.patch)
  } else {
    io.write_stdout(checked.report_text)
  }

  :found
}

// Checks these lessons as one course.
fn print_course(group: [Lesson], lookalikes: Table, options: Options) -> Outcome {
  // Only files that were just read are checked.
  claim before check_file(course, _, _, _, _) {
    every file in course.files {
      any load(_, _) returned loaded { identical(loaded, file) }
    }
  }

  // Each is checked against all that was found about the course.
  claim before check_file(course, _, table, survey, _) {
    identical(table, lookalikes) and identical(survey, Survey(course, lookalikes))
  }

  var outcome = Outcome.clean, files = List<File>()
  for lesson in group {
    files.push(load(lesson, options.members) catch trouble {
      outcome = complain(trouble.message)
      continue
    })
  }

  course = Course(files, has_siblings: options.members)
  survey = Survey(course, lookalikes)
  for id in 0..course.files.size {
    outcome = worse(outcome, print_file(course, id, lookalikes, survey, options.patch))
  }

  outcome
}

fn run(options: Options) -> Outcome {
  if options.print_table {
    io.write_stdout(lookalikes.standard_text)
    return :clean
  }

  chosen_table = if options.table_file is some(file) {
    read_table(file) catch trouble { return complain(trouble.message) }
  } else {
    Table.standard()
  }

  var outcome = Outcome.clean, accepted = List<cli.File>()
  for path in options.paths {
    if options.patch and not patches.can_name(path.text()) {
      outcome = complain("{path.text()}: with --patch, name it by a path below the current folder")
    } else {
      accepted.push(path)
    }
  }

  found = lessons.find(accepted, error => { outcome = complain("{error.unquoted()}") })

  // A member's use depends on the other files. Without --members, only one is held at a time.
  if options.members {
    return worse(outcome, print_course(found, chosen_table, options))
  }

  for alone in found.chunks(1) {
    outcome = worse(outcome, print_course(alone, chosen_table, options))
  }

  outcome
}

fn main() -> u8 {
  options = cli.read<Options>("lookalike") catch e { return cli.report(e) }
  outcome = run(options) catch e { complain("the output is incomplete: {e.unquoted()}") }
  outcome.exit_code
}
