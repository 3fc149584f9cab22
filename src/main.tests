// These tests run the real main, and the real Python, on a simulated machine. So do those in
// scenes/, which has a file for each topic and uses the helpers here.
import server/scenarios { CommandResult, run_command, start_command, write_file }

// Runs a test's commands on a machine that has these files, each with a newline added.
pub fn with_course(lessons: [(Str, Str)], scene: fn()) {
  scenarios.run(main, autostart: false, () => {
    for (name, text) in lessons { write_file(name, "{text}\n") }
    scene()
  })
}

pub fn with_lesson(text: Str, scene: fn()) { with_course([("a.py", text)], scene) }

pub fn found(report: Str) -> CommandResult { CommandResult { exit_code: 1, stdout: "{report}\n" } }

pub fn trouble(message: Str) -> CommandResult {
  CommandResult { exit_code: 2, stderr: "lookalike: {message}\n" }
}

pub const words_lesson = """
  WORDS = ["ᎣᏏᏲ", "ᏩᏙ"]
  ᎠᎹ = "water"

  def ask(ᎠᏓ, tries=3):
      return ᎠᏓ
  """

test "the command line is checked" with scenarios {
  with_course([], () => {
    write_file("a.py", "")
    expect run_command("a.py") == CommandResult {}
    expect run_command("").exit_code == 2
    expect run_command("--print-table a.py").exit_code == 2
    expect run_command("--help").stdout.contains("usage")
  })
}

test "the table can be printed, edited and used" with scenarios {
  with_lesson("Ꮎ = Ꮻ = 1", () => {
    expect run_command("a.py") == CommandResult {}
    write_file("ours.txt", run_command("--print-table").stdout + "Ꮎ Ꮻ\n")
    expect run_command("--table ours.txt a.py").stdout.starts_with("a.py:1:5: Ꮻ looks like Ꮎ")

    write_file("ours.txt", "A Ꭺ\nᎪ Α\n")
    expect run_command("--table ours.txt a.py")
      == trouble("ours.txt:2: Ꭺ (U+13AA) is already in a group")
    expect run_command("--table no.txt a.py") == trouble("no.txt: no such file or folder")
  })
}

test "a table replaces the standard one, and doesn't add to it" with scenarios {
  with_course([("ours.txt", "Ꮎ Ꮻ"), ("a.py", "Ꮎ = A = Ꭺ = 1\nprint(Ꮻ)")], () => {
    expect run_command("--table ours.txt a.py") == found("""
      a.py:2:7: Ꮻ isn't defined here
        Ꮎ (line 1) looks the same
          [Ꮻ]  U+13EB CHEROKEE LETTER WI
          [Ꮎ]  U+13BE CHEROKEE LETTER NA
        correction: Ꮎ
      """)
  })
}

test "a lesson is never run" with scenarios {
  ending = each("import no_such_module", "raise SystemExit(3)", "while True: pass")
  with_lesson("CAT = 1\n{ending}\nᏟAT", () => {
    outcome = run_command("--patch a.py")
    expect outcome.exit_code == 1 and outcome.stdout.ends_with("-ᏟAT\n+CAT\n")
  })
}

test "lost output is trouble" with scenarios {
  with_lesson("A = Ꭺ = 1", () => {
    process = start_command("a.py")
    process.close_output()
    expect process.wait_for_exit(1m) == 2
  })
}
