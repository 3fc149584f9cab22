// Slips in names that have tone marks.
import server/scenarios { CommandResult, run_command }
import /src/main { found, with_course, with_lesson }

test "one syllable with a tone mark isn't corrected to another" with scenarios {
  with_lesson("Ꭰ\u{301} = 1\nprint(Ꮉ\u{301})", () => {
    expect run_command("--patch a.py") == CommandResult {}
  })
}

test "a missing tone mark in a longer name is a slip" with scenarios {
  patch = """
    --- a/a.py
    +++ b/a.py
    @@ -1,2 +1,2 @@
     ᎠᎹ\u{301} = "water"
    -print(ᎠᎹ)
    +print(ᎠᎹ\u{301})
    """

  with_lesson("ᎠᎹ\u{301} = \"water\"\nprint(ᎠᎹ)", () => {
    outcome = run_command("--patch a.py")
    expect outcome.exit_code == 1 and outcome.stdout == "{patch}\n"
  })
}

test "a tone mark on a Latin letter fits every word that it could be" with scenarios {
  with_lesson("ama\u{30b} = \"water\"\nam\u{e0} = \"salt\"\nprint(am\u{e1})", () => {
    expected = found("""
      a.py:3:7: am\u{e1} isn't defined here
        ama\u{30b} (line 1) is one slip away: one character is different
          ama[\u{301}]  U+0301 COMBINING ACUTE ACCENT
          ama[\u{30b}]  U+030B COMBINING DOUBLE ACUTE ACCENT
        am\u{e0} (line 2) is one slip away: one character is different
          am[\u{e1}]  U+00E1 LATIN SMALL LETTER A WITH ACUTE
          am[\u{e0}]  U+00E0 LATIN SMALL LETTER A WITH GRAVE
        no correction: 2 definitions fit
      """)

    expect run_command("--patch a.py") == CommandResult { exit_code: 1, stderr: expected.stdout }
  })
}

test "a wrong mark, a missing mark and a wrong letter under a mark are patched" with scenarios {
  definitions = "ama\u{30b} = 1\n\u{1ea1}\u{301}ma = 2\nsv\u{301}gi = 3\n"
  patch = """
    --- a/a.py
    +++ b/a.py
    @@ -1,4 +1,4 @@
     ama\u{30b} = 1
     \u{1ea1}\u{301}ma = 2
     sv\u{301}gi = 3
    -print(am\u{e1}, \u{e1}ma, s\u{e1}gi)
    +print(ama\u{30b}, \u{1ea1}\u{301}ma, sv\u{301}gi)
    """

  with_lesson("{definitions}print(am\u{e1}, \u{e1}ma, s\u{e1}gi)", () => {
    outcome = run_command("--patch a.py")
    expect outcome.exit_code == 1 and outcome.stdout == "{patch}\n"
    expect outcome.stderr.contains("    a[\u{323}]\u{301}ma  U+0323 COMBINING DOT BELOW\n")
    expect outcome.stderr.contains("    s[v]\u{301}gi  U+0076 LATIN SMALL LETTER V\n")
  })
}

test "a wrong mark is shown even if it's on the other side of its letter" with scenarios {
  with_course([("tone.py", "ᎠᎹ\u{301}\u{300} = \"water\"\nprint(ᎠᎹ\u{301}\u{323})")], () => {
    expect run_command("tone.py") == found("""
      tone.py:2:7: ᎠᎹ\u{301}\u{323} isn't defined here
        ᎠᎹ\u{301}\u{300} (line 1) is one slip away: one character is different
          ᎠᎹ[\u{323}]\u{301}  U+0323 COMBINING DOT BELOW
          ᎠᎹ\u{301}[\u{300}]  U+0300 COMBINING GRAVE ACCENT
        correction: ᎠᎹ\u{301}\u{300}
      """)
  })
}

test "a tone mark on a member's Latin letter is a slip too" with scenarios {
  with_course([("quiz.py", "from words import am\u{e1}"), ("words.py", "ama\u{30b} = 1")], () => {
    report = run_command("--members .").stdout
    expect report.contains("    ama[\u{301}]  U+0301 COMBINING ACUTE ACCENT\n")
    expect report.ends_with("by hand: ama\u{30b} (only a lookalike of a member is patched)\n")
  })
}
