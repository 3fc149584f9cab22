// What's in a patch, and what's left for the author.
import server/scenarios { CommandResult, read_file, run_command }
import /src/main { found, trouble, with_course, with_lesson }

test "a patch has the corrections, and the file isn't touched" with scenarios {
  lesson = "CAT = 1\nprint(ᏟAT, 'ᏟAT')  # ᏟAT"
  with_lesson(lesson, () => {
    patch = """
      --- a/a.py
      +++ b/a.py
      @@ -1,2 +1,2 @@
       CAT = 1
      -print(ᏟAT, 'ᏟAT')  # ᏟAT
      +print(CAT, 'ᏟAT')  # ᏟAT
      """

    expect run_command("--patch a.py")
      == CommandResult { exit_code: 1, stdout: "{patch}\n", stderr: run_command("a.py").stdout }
    expect read_file("a.py") == "{lesson}\n"
  })
}

test "a patch is empty if nothing can be corrected" with scenarios {
  with_lesson("CAT = ᏟAT = 1", () => {
    expect run_command("--patch a.py")
      == CommandResult { exit_code: 1, stderr: run_command("a.py").stdout }
  })
}

test "a patch that would break the file is withheld" with scenarios {
  with_lesson("match None:\n  case Nοne(): pass", () => {
    expect run_command("--patch a.py")
      == trouble("a.py, once corrected:2: Python can't read this file: invalid syntax")
  })
}

test "a folder's other lessons are patched when one's patch is withheld" with scenarios {
  patch = """
    --- a/unit/b.py
    +++ b/unit/b.py
    @@ -1,2 +1,2 @@
     WORD = 1
    -print(ᎳORD)
    +print(WORD)
    """

  lessons = [
    ("unit/a.py", "match None:\n    case Nοne(): pass"),
    ("unit/b.py", "WORD = 1\nprint(ᎳORD)"),
    ("unit/.old/c.py", "WORD = 1\nprint(ᎳORD)"),
    ("unit/site-packages/d.py", "WORD = 1\nprint(ᎳORD)"),
    ("unit/e.txt", "WORD = 1\nprint(ᎳORD)"),
  ]
  with_course(lessons, () => {
    outcome = run_command("--patch unit")
    expect outcome.exit_code == 2 and outcome.stdout == "{patch}\n"
    expect outcome.stderr.contains("unit/a.py, once corrected")
  })
}

test "a correction that a patch can't make says why" with scenarios {
  with_lesson("CAT = 1\nprint(f'\{ᏟAT}')", () => {
    expect run_command("a.py") == found("""
      a.py:2:10: ᏟAT isn't defined here
        CAT (line 1) looks the same
          [Ꮯ]AT  U+13DF CHEROKEE LETTER TLI
          [C]AT  U+0043 LATIN CAPITAL LETTER C
        correction by hand: CAT (a patch never changes a string)
      """)
  })
}

test "an update, a declaration and an early use each say why they're left" with scenarios {
  score = """
    SCORE = 0
    def win():
        ᏚCORE += 1
    def show():
        global ᏚCORE
    print(ᏞIMIT)
    LIMIT = 3
    """

  with_course([("score.py", score)], () => {
    expect run_command("score.py") == found("""
      score.py:3:5: ᏚCORE isn't defined here
        SCORE (line 1) looks the same
          [Ꮪ]CORE  U+13DA CHEROKEE LETTER DU
          [S]CORE  U+0053 LATIN CAPITAL LETTER S
        correction by hand: SCORE (updating it here needs a `global` or a `nonlocal`)
      score.py:5:12: ᏚCORE isn't defined here
        SCORE (line 1) looks the same
          [Ꮪ]CORE  U+13DA CHEROKEE LETTER DU
          [S]CORE  U+0053 LATIN CAPITAL LETTER S
        correction by hand: SCORE (a declaration changes what other names mean)
      score.py:6:7: ᏞIMIT isn't defined here
        LIMIT (line 7) looks the same
          [Ꮮ]IMIT  U+13DE CHEROKEE LETTER TLE
          [L]IMIT  U+004C LATIN CAPITAL LETTER L
        correction by hand: LIMIT (it's defined or declared only further on)
      """)
  })
}

test "nothing is patched where an import * or globals may define the name" with scenarios {
  lessons = [
    ("star.py", "from turtle import *\nWORD = 1\nprint(ᎳORD, WROD)"),
    ("made.py", "WORD = globals()\nprint(ᎳORD, f\"\{ᎳORD}\")"),
  ]
  with_course(lessons, () => {
    expect run_command("star.py made.py") == found("""
      star.py:3:7: ᎳORD isn't defined here
        WORD (line 2) looks the same
          [Ꮃ]ORD  U+13B3 CHEROKEE LETTER LA
          [W]ORD  U+0057 LATIN CAPITAL LETTER W
        no correction: an `import *` may define this name, or another like it
      made.py:2:7: ᎳORD isn't defined here
        WORD (line 1) looks the same
          [Ꮃ]ORD  U+13B3 CHEROKEE LETTER LA
          [W]ORD  U+0057 LATIN CAPITAL LETTER W
        correction by hand: WORD (`exec`, `globals`, `locals` or `vars` may make this name as the file runs)
      made.py:2:16: ᎳORD isn't defined here
        WORD (line 1) looks the same
          [Ꮃ]ORD  U+13B3 CHEROKEE LETTER LA
          [W]ORD  U+0057 LATIN CAPITAL LETTER W
        correction by hand: WORD (a patch never changes a string)
      """)
  })
}

test "a name that Pygame Zero supplies isn't corrected" with scenarios {
  lesson = """
    WORD = "ᎣᏏᏲ"

    def draw():
        screen.draw.text(WORD, (20, 20))

    def on_key_down(key):
        if key == keys.SPACE:
            sounds.osiyo.play()
    """

  with_lesson(lesson, () => {
    expected = found("""
      a.py:7:15: keys isn't defined here
        key (line 6) is one slip away: one character is extra
          key[s]  U+0073 LATIN SMALL LETTER S
          key[]  nothing
        correction by hand: key (screen on line 4 isn't defined either, so other code may supply both)
      """)

    expect run_command("a.py") == expected
    expect run_command("--patch a.py") == CommandResult { exit_code: 1, stderr: expected.stdout }
  })
}

test "a stray holds back only the slips, and only in its own file" with scenarios {
  hello = """
    import gettext
    gettext.install("lesson", names=["pgettext"])
    WORD = "ᎣᏏᏲ"
    print(pgettext("greeting", "Hello"), ᎳORD)
    print(_("Goodbye"))
    """

  quiz = """
    score = 0
    class Quiz:
        title = __qualname__
        def show(self):
            print(__class__, scroe)
    """

  patch = """
    --- a/a.py
    +++ b/a.py
    @@ -1,5 +1,5 @@
     import gettext
     gettext.install("lesson", names=["pgettext"])
     WORD = "ᎣᏏᏲ"
    -print(pgettext("greeting", "Hello"), ᎳORD)
    +print(pgettext("greeting", "Hello"), WORD)
     print(_("Goodbye"))
    --- a/quiz.py
    +++ b/quiz.py
    @@ -2,4 +2,4 @@
     class Quiz:
         title = __qualname__
         def show(self):
    -        print(__class__, scroe)
    +        print(__class__, score)
    """

  with_course([("a.py", hello), ("quiz.py", quiz)], () => {
    outcome = run_command("--patch a.py quiz.py")
    expect outcome.exit_code == 1 and outcome.stdout == "{patch}\n"
    expect outcome.stderr.contains(
      "correction by hand: gettext (_ on line 5 isn't defined either, so other code may supply both)"
    )
  })
}

test "a name that I forgot to define isn't patched to a builtin" with scenarios {
  with_lesson("score = 1\nprint(point)", () => {
    expected = found("""
      a.py:2:7: point isn't defined here
        print (built in) is one slip away: one character is different
          p[o]int  U+006F LATIN SMALL LETTER O
          p[r]int  U+0072 LATIN SMALL LETTER R
        correction by hand: print (many words are one slip from a builtin, so this may be a coincidence)
      """)

    expect run_command("a.py") == expected
    expect run_command("--patch a.py") == CommandResult { exit_code: 1, stderr: expected.stdout }
  })
}

test "a builtin's lookalike is patched, and a slip toward it is a coincidence" with scenarios {
  patch = """
    --- a/a.py
    +++ b/a.py
    @@ -1,4 +1,4 @@
     print("ᎣᏏᏲ")
     prnt("ᏩᏙ")
    -prᎥnt("ᎠᎹ")
    +print("ᎠᎹ")
     screen.clear()
    """

  with_lesson("print(\"ᎣᏏᏲ\")\nprnt(\"ᏩᏙ\")\nprᎥnt(\"ᎠᎹ\")\nscreen.clear()", () => {
    outcome = run_command("--patch a.py")
    expect outcome.exit_code == 1 and outcome.stdout == "{patch}\n"
    expect outcome.stderr.contains(
      "correction by hand: print (many words are one slip from a builtin, so this may be a coincidence)"
    )
  })
}

test "a slip toward True is left for the author, with a reason that's so" with scenarios {
  with_lesson("x = True\ny = Tree()", () => {
    outcome = run_command("--patch a.py")
    expect outcome.stdout.is_empty() and outcome.stderr.contains("correction by hand: True")
    expect not outcome.stderr.contains("doesn't use")
  })
}
