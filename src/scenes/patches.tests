// What's in a patch, and what's left for the author.
import server/scenarios { CommandResult, read_file, run_command }
import /src/main { found, trouble, with_course, with_lesson }

test "a patch has the corrections, and the file isn't touched" with scenarios {
  lesson = "CAT = 1\nprint(ᏟAT, 'ᏟAT')  # ᏟAT"
  with_lesson(lesson, () => {
    patch = """
      --- a/a.py
      +++ b/a.py
      @@ -1,2 +1,2 @@
       CAT = 1
      -print(ᏟAT, 'ᏟAT')  # ᏟAT
      +print(CAT, 'ᏟAT')  # ᏟAT
      """

    expect run_command("--patch a.py")
      == CommandResult { exit_code: 1, stdout: "{patch}\n", stderr: run_command("a.py").stdout }
    expect read_file("a.py") == "{lesson}\n"
  })
}

test "a patch is empty if nothing can be corrected" with scenarios {
  with_lesson("CAT = ᏟAT = 1", () => {
    expect run_command("--patch a.py")
      == CommandResult { exit_code: 1, stderr: run_command("a.py").stdout }
  })
}

test "a patch that would break the file is withheld" with scenarios {
  with_lesson("match None:\n  case Nοne(): pass", () => {
    expect run_command("--patch a.py")
      == trouble("a.py, once corrected:2: Python can't read this file: invalid syntax")
  })
}

test "a correction that a patch can't make says why" with scenarios {
  with_lesson("CAT = 1\nprint(f'\{ᏟAT}')", () => {
    expect run_command("a.py") == found("""
      a.py:2:10: ᏟAT isn't defined here
        CAT (line 1) looks the same
          [Ꮯ]AT  U+13DF CHEROKEE LETTER TLI
          [C]AT  U+0043 LATIN CAPITAL LETTER C
        correction by hand: CAT (a patch never changes a string)
      """)
  })
}

test "a name that Pygame Zero supplies isn't corrected" with scenarios {
  lesson = """
    WORD = "ᎣᏏᏲ"

    def draw():
        screen.draw.text(WORD, (20, 20))

    def on_key_down(key):
        if key == keys.SPACE:
            sounds.osiyo.play()
    """

  with_lesson(lesson, () => {
    expected = found("""
      a.py:7:15: keys isn't defined here
        key (line 6) is one slip away: one character is extra
          key[s]  U+0073 LATIN SMALL LETTER S
          key[]  nothing
        correction by hand: key (screen on line 4 isn't defined either, so other code may supply both)
      """)

    expect run_command("a.py") == expected
    expect run_command("--patch a.py") == CommandResult { exit_code: 1, stderr: expected.stdout }
  })
}

test "a stray holds back only the slips, and only in its own file" with scenarios {
  hello = """
    import gettext
    gettext.install("lesson", names=["pgettext"])
    WORD = "ᎣᏏᏲ"
    print(pgettext("greeting", "Hello"), ᎳORD)
    print(_("Goodbye"))
    """

  quiz = """
    score = 0
    class Quiz:
        title = __qualname__
        def show(self):
            print(__class__, scroe)
    """

  patch = """
    --- a/a.py
    +++ b/a.py
    @@ -1,5 +1,5 @@
     import gettext
     gettext.install("lesson", names=["pgettext"])
     WORD = "ᎣᏏᏲ"
    -print(pgettext("greeting", "Hello"), ᎳORD)
    +print(pgettext("greeting", "Hello"), WORD)
     print(_("Goodbye"))
    --- a/quiz.py
    +++ b/quiz.py
    @@ -2,4 +2,4 @@
     class Quiz:
         title = __qualname__
         def show(self):
    -        print(__class__, scroe)
    +        print(__class__, score)
    """

  with_course([("a.py", hello), ("quiz.py", quiz)], () => {
    outcome = run_command("--patch a.py quiz.py")
    expect outcome.exit_code == 1 and outcome.stdout == "{patch}\n"
    expect outcome.stderr.contains(
      "correction by hand: gettext (_ on line 5 isn't defined either, so other code may supply both)"
    )
  })
}

test "a name that I forgot to define isn't patched to a builtin" with scenarios {
  with_lesson("score = 1\nprint(point)", () => {
    expected = found("""
      a.py:2:7: point isn't defined here
        print (built in) is one slip away: one character is different
          p[o]int  U+006F LATIN SMALL LETTER O
          p[r]int  U+0072 LATIN SMALL LETTER R
        correction by hand: print (many words are one slip from a builtin, so this may be a coincidence)
      """)

    expect run_command("a.py") == expected
    expect run_command("--patch a.py") == CommandResult { exit_code: 1, stderr: expected.stdout }
  })
}

test "a builtin's lookalike is patched, and a slip toward it is a coincidence" with scenarios {
  patch = """
    --- a/a.py
    +++ b/a.py
    @@ -1,4 +1,4 @@
     print("ᎣᏏᏲ")
     prnt("ᏩᏙ")
    -prᎥnt("ᎠᎹ")
    +print("ᎠᎹ")
     screen.clear()
    """

  with_lesson("print(\"ᎣᏏᏲ\")\nprnt(\"ᏩᏙ\")\nprᎥnt(\"ᎠᎹ\")\nscreen.clear()", () => {
    outcome = run_command("--patch a.py")
    expect outcome.exit_code == 1 and outcome.stdout == "{patch}\n"
    expect outcome.stderr.contains(
      "correction by hand: print (many words are one slip from a builtin, so this may be a coincidence)"
    )
  })
}

test "a slip toward True is left for the author, with a reason that's so" with scenarios {
  with_lesson("x = True\ny = Tree()", () => {
    outcome = run_command("--patch a.py")
    expect outcome.stdout.is_empty() and outcome.stderr.contains("correction by hand: True")
    expect not outcome.stderr.contains("doesn't use")
  })
}
