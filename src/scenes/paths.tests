// Which files are checked, and by which paths.
import server/scenarios { run_command, write_file }
import /src/main { found, trouble, with_course, with_lesson }

test "a folder is searched for Python files, and each is checked once" with scenarios {
  names = ["in/b.py", "in/ᎠᎹ/a.py", "in/a.txt", "in/.git/a.py", "in/venv/site-packages/a.py"]
  with_course([], () => {
    for name in names { write_file(name, "A = Ꭺ = 1") }
    expected = run_command("in/b.py in/ᎠᎹ/a.py")
    expect expected.stdout.count("looks like") == 2
    expect run_command("in") == expected
    expect run_command("in/ ./in/b.py in/ᎠᎹ") == expected
    expect run_command("in/a.txt").exit_code == 1
  })
}

test "a file that can't be checked is reported, and the rest are checked" with scenarios {
  with_lesson("A = Ꭺ = 1", () => {
    write_file("bad.py", "a = 1\nb = (\n")
    expect run_command("bad.py")
      == trouble("bad.py:2: Python can't read this file: '(' was never closed")
    expect run_command("no.py") == trouble("no.py: no such file or folder")

    both = run_command("bad.py a.py")
    expect both.exit_code == 2 and both.stdout == run_command("a.py").stdout
  })
}

test "a path with .. is refused for a patch, and the others are checked" with scenarios {
  lesson = "WORD = \"ᎠᎹ\"\nprint(ᎳORD)"
  patch = """
    --- a/unit/more..words.py
    +++ b/unit/more..words.py
    @@ -1,2 +1,2 @@
     WORD = "ᎠᎹ"
    -print(ᎳORD)
    +print(WORD)
    """

  with_course([("water.py", lesson), ("unit/more..words.py", lesson)], () => {
    expect run_command("unit/../water.py") == found("""
      unit/../water.py:2:7: ᎳORD isn't defined here
        WORD (line 1) looks the same
          [Ꮃ]ORD  U+13B3 CHEROKEE LETTER LA
          [W]ORD  U+0057 LATIN CAPITAL LETTER W
        correction: WORD
      """)

    outcome = run_command("--patch unit/../water.py unit/more..words.py")
    expect outcome.exit_code == 2 and outcome.stdout == "{patch}\n"
    expect outcome.stderr.starts_with(
      "lookalike: unit/../water.py: with --patch, name it by a path below the current folder\n"
    )
  })
}

test "a path that a patch can't name is refused even if nothing is there" with scenarios {
  path = each("../lessons", "/lessons", "no/..")
  with_course([], () => {
    expect run_command("--patch {path}")
      == trouble("{path}: with --patch, name it by a path below the current folder")
  })
}

test "a patch's table can be named by any path" with scenarios {
  with_lesson("Ꮎ = 1\nᏫ", () => {
    write_file("unit/ours.txt", "Ꮎ Ꮻ\n")
    outcome = run_command("--patch --table unit/../unit/ours.txt a.py")
    expect outcome.exit_code == 1 and outcome.stdout.ends_with("-Ꮻ\n+Ꮎ\n")
  })
}
