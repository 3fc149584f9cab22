// lookalike [--patch] [--table FILE] PATH...
//
// Exits with 0 if it found nothing, 1 if it found something, and 2 if it couldn't check everything.
import cli
import glue
import io
import printf
import system
import ./confusables
import ./corrections
import ./lessons { Lesson }
import ./lookalikes { InvalidTable, Table }
import ./names { Names }
import ./outline { InvalidPython, Outline, Python }
import ./patches
import ./report
import ./uses

// No file is written, and no program is run.
claim never uses files except [files.read]
claim never uses programs

// A patch is only made where its claims are.
claim never uses patches.write except [check_file]

// Finds Python names that look alike but differ.
data Options {
  paths: List<cli.File>,  // Python files, or folders to search for them
  patch: Bool,            // print the corrections as a patch, and the report on standard error
  table_file: cli.File?,  // use this table of lookalikes in place of the standard one
  print_table: Bool,      // print the standard table, to start your own from
} where print_table == paths.is_empty(), "name the files to check, or use --print-table alone"

Options is cli.Cli { paths as "PATH", table_file as "--table FILE" }

// A run's outcome is the worst of its files'.
table Outcome | exit_code: u8 {
  clean       | 0
  found       | 1
  trouble     | 2
}

fn worse(a: Outcome, b: Outcome) -> Outcome {
  if a.exit_code >= b.exit_code { a } else { b }
}

// Something that stops one file from being checked, or the table from being read.
data Trouble { message: Text }

fn complain(message: Str) -> Outcome {
  Log.line("lookalike: {system.unquoted_line(message)}")
  :trouble
}

fn read_table(file: cli.File) -> Table {
  Table.parse(io.read_text(file.path())) catch e {
    fail match e {
      io.Error(error) => Trouble { message: "{error.unquoted()}" }
      InvalidTable(error) => Trouble {
        message: "{file.text()}:{error.line}: {error.mistake.message()}",
      }
    }
  }
}

fn parse(name: Str, source: [u8]) -> Outline {
  Python.outline(source) catch e {
    fail match e {
      InvalidPython(error) => {
        place = if error.line is some(line) { "{name}:{line}" } else { name }
        Trouble { message: "{place}: Python can't read this file: {error.message}" }
      }
      glue.LibraryError(error) => Trouble { message: "{name}: the check broke: {error.message}" }
    }
  }
}

// What to print about one file.
data Checked { report_text: Text, patch: List<u8> }

fn check_file(lesson: Lesson, lookalikes: Table, wants_patch: Bool) -> Checked {
  // The names are those that Python found in this file.
  claim before Names.new(outline) {
    any io.read(path, _) returned bytes {
      path == lesson.path
        and any Python.outline(given) returned parsed {
          given == bytes and identical(parsed, outline)
        }
    }
  }

  // The report is given every finding, and no other.
  claim before report.write(_, reported, table, reported_pairs, reported_uses) {
    (any Names.new(_) returned made { identical(made, reported) })
      and identical(table, lookalikes)
      and reported_pairs == confusables.find(reported, lookalikes)
      and reported_uses == uses.find(reported, lookalikes)
  }

  // A patch goes from the file's own bytes to those bytes with only safe corrections.
  claim before patches.write(_, original, patched) {
    (any io.read(path, _) returned bytes { path == lesson.path and bytes == original })
      and any Names.new(_) returned made {
        corrections.is_safely_corrected(original, made, lookalikes, patched)
      }
  }

  // No finding is kept from the patch.
  claim before patches.write(_, _, patched) {
    any corrections.corrected(_, given_names, _, given_uses) returned output {
      output == patched
        and (any Names.new(_) returned made { identical(made, given_names) })
        and given_uses == uses.find(given_names, lookalikes)
    }
  }

  // Python has parsed what the patch leads to.
  claim before patches.write(_, _, patched) { Python.outline(patched) returned _ }

  name = lesson.name
  source = io.read(lesson.path) catch e { fail Trouble { message: "{e.unquoted()}" } }
  names = Names(parse(name, source))
  pairs = confusables.find(names, lookalikes)
  undefined = uses.find(names, lookalikes)
  report_text =
    report.write(printf.replace_control_chars(name), names, lookalikes, pairs, undefined)
  if not wants_patch { return Checked { report_text, patch: [] } }

  // A name can't stand everywhere that another can. For example, `case None():` isn't valid.
  corrected = corrections.corrected(source, names, proof_only(lookalikes), undefined)
  if corrected != source { _ = parse("{name}, once corrected", corrected) }

  Checked { report_text, patch: patches.write(name, source, corrected) }
}

fn print_file(lesson: Lesson, lookalikes: Table, wants_patch: Bool) -> Outcome {
  checked = check_file(lesson, lookalikes, wants_patch) catch trouble {
    return complain(trouble.message)
  }

  if checked.report_text.is_empty() { return :clean }
  if wants_patch {
    io.print_error(checked.report_text.trim_end())
    io.write_stdout(checked.patch)
  } else {
    io.write_stdout(checked.report_text)
  }

  :found
}

fn run(options: Options) -> Outcome {
  if options.print_table {
    io.write_stdout(lookalikes.standard_text)
    return :clean
  }

  chosen_table = if options.table_file is some(file) {
    read_table(file) catch trouble { return complain(trouble.message) }
  } else {
    Table.standard()
  }

  var outcome = Outcome.clean, accepted = List<cli.File>()
  for path in options.paths {
    if options.patch and not patches.can_name(path.text()) {
      outcome = complain("{path.text()}: with --patch, name it by a path below the current folder")
    } else {
      accepted.push(path)
    }
  }

  found = lessons.find(accepted, error => { outcome = complain("{error.unquoted()}") })
  for lesson in found {
    outcome = worse(outcome, print_file(lesson, chosen_table, options.patch))
  }

  outcome
}

fn main() -> u8 {
  options = cli.read<Options>("lookalike") catch e { return cli.report(e) }
  outcome = run(options) catch e { complain("the output is incomplete: {e.unquoted()}") }
  outcome.exit_code
}
