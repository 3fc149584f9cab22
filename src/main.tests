// These tests run the real main, and the real Python, on a simulated machine.
import server/scenarios { CommandResult, read_file, run_command, start_command, write_file }

// Runs a test's commands on a machine that has these files, each with a newline added.
fn with_course(lessons: [(Str, Str)], scene: fn()) {
  scenarios.run(main, autostart: false, () => {
    for (name, text) in lessons { write_file(name, "{text}\n") }
    scene()
  })
}

fn with_lesson(text: Str, scene: fn()) { with_course([("a.py", text)], scene) }

fn found(report: Str) -> CommandResult { CommandResult { exit_code: 1, stdout: "{report}\n" } }

fn trouble(message: Str) -> CommandResult {
  CommandResult { exit_code: 2, stderr: "lookalike: {message}\n" }
}

test "a lesson in Cherokee is clean" with scenarios {
  with_lesson("ᎣᏏᏲ = 'hello'\nᏣᎳᎩ_words = [ᎣᏏᏲ]\nprint(ᏣᎳᎩ_words)", () => {
    expect run_command("a.py") == CommandResult {}
  })
}

test "confusable definitions are shown with their differing characters" with scenarios {
  with_lesson("CAT = 1\nᎠᎹ = ᏟAᎢ = 2", () => {
    expect run_command("a.py") == found("""
      a.py:2:6: ᏟAᎢ looks like CAT (line 1), but is a different name
          [Ꮯ]AᎢ  U+13DF CHEROKEE LETTER TLI
          [C]AT  U+0043 LATIN CAPITAL LETTER C
          ᏟA[Ꭲ]  U+13A2 CHEROKEE LETTER I
          CA[T]  U+0054 LATIN CAPITAL LETTER T
        no correction: both are defined, so rename one by hand
      """)
  })
}

test "definitions that differ by an invisible character are shown with it" with scenarios {
  with_lesson("CAT = 1\nCA\u{fe0f}T = 2", () => {
    expect run_command("a.py") == found("""
      a.py:2:1: CA\u{fe0f}T looks like CAT (line 1), but is a different name
          CA[\u{fe0f}]T  U+FE0F VARIATION SELECTOR-16
        no correction: both are defined, so rename one by hand
      """)
  })
}

test "each kind of slip is shown, with its correction" with scenarios {
  with_lesson("ᎠᎹᏱ = 1\nprnt(DᎹᏱ, ᎠᎹᏯ,\n  ᎠᎹᎹᏱ, ᎹᎠᏱ)", () => {
    expect run_command("a.py") == found("""
      a.py:2:1: prnt isn't defined here
        print (built in) is one slip away: one character is missing
          pr[]nt  nothing
          pr[i]nt  U+0069 LATIN SMALL LETTER I
        correction by hand: print (many words are one slip from a builtin, so this may be a coincidence)
      a.py:2:6: DᎹᏱ isn't defined here
        ᎠᎹᏱ (line 1) looks the same
          [D]ᎹᏱ  U+0044 LATIN CAPITAL LETTER D
          [Ꭰ]ᎹᏱ  U+13A0 CHEROKEE LETTER A
        correction: ᎠᎹᏱ
      a.py:2:11: ᎠᎹᏯ isn't defined here
        ᎠᎹᏱ (line 1) is one slip away: one character is different
          ᎠᎹ[Ꮿ]  U+13EF CHEROKEE LETTER YA
          ᎠᎹ[Ᏹ]  U+13F1 CHEROKEE LETTER YI
        correction: ᎠᎹᏱ
      a.py:3:3: ᎠᎹᎹᏱ isn't defined here
        ᎠᎹᏱ (line 1) is one slip away: one character is extra
          ᎠᎹ[Ꮉ]Ᏹ  U+13B9 CHEROKEE LETTER MA
          ᎠᎹ[]Ᏹ  nothing
        correction: ᎠᎹᏱ
      a.py:3:9: ᎹᎠᏱ isn't defined here
        ᎠᎹᏱ (line 1) is one slip away: two characters are swapped
          [ᎹᎠ]Ᏹ  U+13B9 CHEROKEE LETTER MA, U+13A0 CHEROKEE LETTER A
          [ᎠᎹ]Ᏹ  U+13A0 CHEROKEE LETTER A, U+13B9 CHEROKEE LETTER MA
        correction: ᎠᎹᏱ
      """)
  })
}

test "findings come in the file's order, and say why there's no correction" with scenarios {
  with_course([], () => {
    write_file("a.py", "\u{feff}def f(): Ꮢ\rR = Ꭱ = 1")
    expect run_command("a.py") == found("""
      a.py:1:10: Ꮢ isn't defined here
        R (line 2) looks the same
          [Ꮢ]  U+13D2 CHEROKEE LETTER SV
          [R]  U+0052 LATIN CAPITAL LETTER R
        Ꭱ (line 2) looks the same
          [Ꮢ]  U+13D2 CHEROKEE LETTER SV
          [Ꭱ]  U+13A1 CHEROKEE LETTER E
        no correction: 2 definitions fit
      a.py:2:5: Ꭱ looks like R (line 2), but is a different name
          [Ꭱ]  U+13A1 CHEROKEE LETTER E
          [R]  U+0052 LATIN CAPITAL LETTER R
        no correction: both are defined, so rename one by hand
      """)

    write_file("a.py", "from turtle import *\nR = Ꮢ\n")
    expect run_command("a.py").stdout.contains("no correction: an `import *` may define")
  })
}

test "a correction that a patch can't make says why" with scenarios {
  with_lesson("CAT = 1\nprint(f'\{ᏟAT}')", () => {
    expect run_command("a.py") == found("""
      a.py:2:10: ᏟAT isn't defined here
        CAT (line 1) looks the same
          [Ꮯ]AT  U+13DF CHEROKEE LETTER TLI
          [C]AT  U+0043 LATIN CAPITAL LETTER C
        correction by hand: CAT (a patch never changes a string)
      """)
  })
}

test "a slip toward True is left for the author, with a reason that's so" with scenarios {
  with_lesson("x = True\ny = Tree()", () => {
    outcome = run_command("--patch a.py")
    expect outcome.stdout.is_empty() and outcome.stderr.contains("correction by hand: True")
    expect not outcome.stderr.contains("doesn't use")
  })
}

test "a patch has the corrections, and the file isn't touched" with scenarios {
  lesson = "CAT = 1\nprint(ᏟAT, 'ᏟAT')  # ᏟAT"
  with_lesson(lesson, () => {
    patch = """
      --- a/a.py
      +++ b/a.py
      @@ -1,2 +1,2 @@
       CAT = 1
      -print(ᏟAT, 'ᏟAT')  # ᏟAT
      +print(CAT, 'ᏟAT')  # ᏟAT
      """

    expect run_command("--patch a.py")
      == CommandResult { exit_code: 1, stdout: "{patch}\n", stderr: run_command("a.py").stdout }
    expect read_file("a.py") == "{lesson}\n"
  })
}

test "a lesson is never run" with scenarios {
  ending = each("import no_such_module", "raise SystemExit(3)", "while True: pass")
  with_lesson("CAT = 1\n{ending}\nᏟAT", () => {
    outcome = run_command("--patch a.py")
    expect outcome.exit_code == 1 and outcome.stdout.ends_with("-ᏟAT\n+CAT\n")
  })
}

test "a patch is empty if nothing can be corrected" with scenarios {
  with_lesson("CAT = ᏟAT = 1", () => {
    expect run_command("--patch a.py")
      == CommandResult { exit_code: 1, stderr: run_command("a.py").stdout }
  })
}

test "a patch that would break the file is withheld" with scenarios {
  with_lesson("match None:\n  case Nοne(): pass", () => {
    expect run_command("--patch a.py")
      == trouble("a.py, once corrected:2: Python can't read this file: invalid syntax")
  })
}

test "the table can be printed, edited and used" with scenarios {
  with_lesson("Ꮎ = Ꮻ = 1", () => {
    expect run_command("a.py") == CommandResult {}
    write_file("ours.txt", run_command("--print-table").stdout + "Ꮎ Ꮻ\n")
    expect run_command("--table ours.txt a.py").stdout.starts_with("a.py:1:5: Ꮻ looks like Ꮎ")

    write_file("ours.txt", "A Ꭺ\nᎪ Α\n")
    expect run_command("--table ours.txt a.py")
      == trouble("ours.txt:2: Ꭺ (U+13AA) is already in a group")
    expect run_command("--table no.txt a.py") == trouble("no.txt: no such file or folder")
  })
}

test "a file that can't be checked is reported, and the rest are checked" with scenarios {
  with_lesson("A = Ꭺ = 1", () => {
    write_file("bad.py", "a = 1\nb = (\n")
    expect run_command("bad.py")
      == trouble("bad.py:2: Python can't read this file: '(' was never closed")
    expect run_command("no.py") == trouble("no.py: no such file or folder")

    both = run_command("bad.py a.py")
    expect both.exit_code == 2 and both.stdout == run_command("a.py").stdout
  })
}

test "a folder is searched for Python files, and each is checked once" with scenarios {
  names = ["in/b.py", "in/ᎠᎹ/a.py", "in/a.txt", "in/.git/a.py", "in/venv/site-packages/a.py"]
  with_course([], () => {
    for name in names { write_file(name, "A = Ꭺ = 1") }
    expected = run_command("in/b.py in/ᎠᎹ/a.py")
    expect expected.stdout.count("looks like") == 2
    expect run_command("in") == expected
    expect run_command("in/ ./in/b.py in/ᎠᎹ") == expected
    expect run_command("in/a.txt").exit_code == 1
  })
}

test "the command line is checked" with scenarios {
  with_course([], () => {
    write_file("a.py", "")
    expect run_command("a.py") == CommandResult {}
    expect run_command("").exit_code == 2
    expect run_command("--print-table a.py").exit_code == 2
    expect run_command("--help").stdout.contains("usage")
  })
}

test "lost output is trouble" with scenarios {
  with_lesson("A = Ꭺ = 1", () => {
    process = start_command("a.py")
    process.close_output()
    expect process.wait_for_exit(1m) == 2
  })
}

test "a name that Pygame Zero supplies isn't corrected" with scenarios {
  lesson = """
    WORD = "ᎣᏏᏲ"

    def draw():
        screen.draw.text(WORD, (20, 20))

    def on_key_down(key):
        if key == keys.SPACE:
            sounds.osiyo.play()
    """

  with_lesson(lesson, () => {
    expected = found("""
      a.py:7:15: keys isn't defined here
        key (line 6) is one slip away: one character is extra
          key[s]  U+0073 LATIN SMALL LETTER S
          key[]  nothing
        correction by hand: key (screen on line 4 isn't defined either, so other code may supply both)
      """)

    expect run_command("a.py") == expected
    expect run_command("--patch a.py") == CommandResult { exit_code: 1, stderr: expected.stdout }
  })
}

test "a stray holds back only the slips, and only in its own file" with scenarios {
  hello = """
    import gettext
    gettext.install("lesson", names=["pgettext"])
    WORD = "ᎣᏏᏲ"
    print(pgettext("greeting", "Hello"), ᎳORD)
    print(_("Goodbye"))
    """

  quiz = """
    score = 0
    class Quiz:
        title = __qualname__
        def show(self):
            print(__class__, scroe)
    """

  patch = """
    --- a/a.py
    +++ b/a.py
    @@ -1,5 +1,5 @@
     import gettext
     gettext.install("lesson", names=["pgettext"])
     WORD = "ᎣᏏᏲ"
    -print(pgettext("greeting", "Hello"), ᎳORD)
    +print(pgettext("greeting", "Hello"), WORD)
     print(_("Goodbye"))
    --- a/quiz.py
    +++ b/quiz.py
    @@ -2,4 +2,4 @@
     class Quiz:
         title = __qualname__
         def show(self):
    -        print(__class__, scroe)
    +        print(__class__, score)
    """

  with_course([("a.py", hello), ("quiz.py", quiz)], () => {
    outcome = run_command("--patch a.py quiz.py")
    expect outcome.exit_code == 1 and outcome.stdout == "{patch}\n"
    expect outcome.stderr.contains(
      "correction by hand: gettext (_ on line 5 isn't defined either, so other code may supply both)"
    )
  })
}

test "a name that I forgot to define isn't patched to a builtin" with scenarios {
  with_lesson("score = 1\nprint(point)", () => {
    expected = found("""
      a.py:2:7: point isn't defined here
        print (built in) is one slip away: one character is different
          p[o]int  U+006F LATIN SMALL LETTER O
          p[r]int  U+0072 LATIN SMALL LETTER R
        correction by hand: print (many words are one slip from a builtin, so this may be a coincidence)
      """)

    expect run_command("a.py") == expected
    expect run_command("--patch a.py") == CommandResult { exit_code: 1, stderr: expected.stdout }
  })
}

test "a builtin's lookalike is patched, and a slip toward it is a coincidence" with scenarios {
  patch = """
    --- a/a.py
    +++ b/a.py
    @@ -1,4 +1,4 @@
     print("ᎣᏏᏲ")
     prnt("ᏩᏙ")
    -prᎥnt("ᎠᎹ")
    +print("ᎠᎹ")
     screen.clear()
    """

  with_lesson("print(\"ᎣᏏᏲ\")\nprnt(\"ᏩᏙ\")\nprᎥnt(\"ᎠᎹ\")\nscreen.clear()", () => {
    outcome = run_command("--patch a.py")
    expect outcome.exit_code == 1 and outcome.stdout == "{patch}\n"
    expect outcome.stderr.contains(
      "correction by hand: print (many words are one slip from a builtin, so this may be a coincidence)"
    )
  })
}

test "a path with .. is refused for a patch, and the others are checked" with scenarios {
  lesson = "WORD = \"ᎠᎹ\"\nprint(ᎳORD)"
  patch = """
    --- a/unit/more..words.py
    +++ b/unit/more..words.py
    @@ -1,2 +1,2 @@
     WORD = "ᎠᎹ"
    -print(ᎳORD)
    +print(WORD)
    """

  with_course([("water.py", lesson), ("unit/more..words.py", lesson)], () => {
    expect run_command("unit/../water.py") == found("""
      unit/../water.py:2:7: ᎳORD isn't defined here
        WORD (line 1) looks the same
          [Ꮃ]ORD  U+13B3 CHEROKEE LETTER LA
          [W]ORD  U+0057 LATIN CAPITAL LETTER W
        correction: WORD
      """)

    outcome = run_command("--patch unit/../water.py unit/more..words.py")
    expect outcome.exit_code == 2 and outcome.stdout == "{patch}\n"
    expect outcome.stderr.starts_with(
      "lookalike: unit/../water.py: with --patch, name it by a path below the current folder\n"
    )
  })
}

test "a path that a patch can't name is refused even if nothing is there" with scenarios {
  path = each("../lessons", "/lessons", "no/..")
  with_course([], () => {
    expect run_command("--patch {path}")
      == trouble("{path}: with --patch, name it by a path below the current folder")
  })
}

test "a patch's table can be named by any path" with scenarios {
  with_lesson("Ꮎ = 1\nᏫ", () => {
    write_file("unit/ours.txt", "Ꮎ Ꮻ\n")
    outcome = run_command("--patch --table unit/../unit/ours.txt a.py")
    expect outcome.exit_code == 1 and outcome.stdout.ends_with("-Ꮻ\n+Ꮎ\n")
  })
}

test "one syllable with a tone mark isn't corrected to another" with scenarios {
  with_lesson("Ꭰ\u{301} = 1\nprint(Ꮉ\u{301})", () => {
    expect run_command("--patch a.py") == CommandResult {}
  })
}

test "a missing tone mark in a longer name is a slip" with scenarios {
  patch = """
    --- a/a.py
    +++ b/a.py
    @@ -1,2 +1,2 @@
     ᎠᎹ\u{301} = "water"
    -print(ᎠᎹ)
    +print(ᎠᎹ\u{301})
    """

  with_lesson("ᎠᎹ\u{301} = \"water\"\nprint(ᎠᎹ)", () => {
    outcome = run_command("--patch a.py")
    expect outcome.exit_code == 1 and outcome.stdout == "{patch}\n"
  })
}

const words_lesson = """
  WORDS = ["ᎣᏏᏲ", "ᏩᏙ"]
  ᎠᎹ = "water"

  def ask(ᎠᏓ, tries=3):
      return ᎠᏓ
  """

test "an open owner's lookalikes are reported, and not corrected" with scenarios {
  game = """
    from pygame.sprite import Sprite

    class Tile(Sprite):
        def show(self, ᎠᏓ):
            self.WORD = ᎠᏓ
            print(self.ᎳORD, self.WORDS)

    class Board:
        SIZE = 4
        def show(self):
            print(self.ᏚIZE, self.SIZES)

    def say(ᎠᏓ, **style):
        board = Board()
        board.ᏚIZE = board.SIZES = 5

    say(DᏓ=1, ᎠᎹ=2)
    """

  with_course([("game.py", game)], () => {
    expect run_command("--members game.py") == found("""
      game.py:6:20: ᎳORD isn't defined in Tile
        WORD (line 5) looks the same
          [Ꮃ]ORD  U+13B3 CHEROKEE LETTER LA
          [W]ORD  U+0057 LATIN CAPITAL LETTER W
        no correction: Tile may have other members
      game.py:11:20: ᏚIZE isn't defined in Board
        SIZE (line 9) looks the same
          [Ꮪ]IZE  U+13DA CHEROKEE LETTER DU
          [S]IZE  U+0053 LATIN CAPITAL LETTER S
        no correction: Board may have other members
      game.py:17:5: DᏓ isn't a parameter of say
        ᎠᏓ (line 13) looks the same
          [D]Ꮣ  U+0044 LATIN CAPITAL LETTER D
          [Ꭰ]Ꮣ  U+13A0 CHEROKEE LETTER A
        no correction: say may have other members
      """)
  })
}

test "other attributes and keywords stay unchecked" with scenarios {
  quiz = """
    import words, other
    from words import ask
    ask = print
    ask(DᏓ=1)
    print(other.ᎳORDS, words.prnt, words.nothing)

    class Card:
        def __init__(self, ᎠᏓ):
            self.__WORD = self.SCORE = ᎠᏓ
        def beats(self, rival):
            return rival.ᏚCORE, self.__ᎳORD

    class Deck:
        def total(self):
            return self.ᏚCORE

    Card(ᎠᏓ=1, sеlf=2)
    """

  with_course(
    [("quiz.py", quiz), ("words.py", words_lesson), ("old/other.py", "WORDS = []")],
    () => { expect run_command("--members .") == CommandResult {} },
  )
}

test "a file that's unreadable or not being checked is no sibling" with scenarios {
  a = """
    import broken, words
    from b import ask, ᏟAT
    ask(DᏓ=broken.ᎳORD, tries=words.DᎹ)
    """

  b = """
    from a import ask
    CAT = 1
    """

  output = """
    a.py:2:20: ᏟAT isn't defined in b
      CAT (b.py line 2) looks the same
        [Ꮯ]AT  U+13DF CHEROKEE LETTER TLI
        [C]AT  U+0043 LATIN CAPITAL LETTER C
      correction: CAT
    """

  with_course(
    [("a.py", a), ("b.py", b), ("broken.py", "WORD = ("), ("words.py", words_lesson)],
    () => {
      outcome = run_command("--members a.py b.py broken.py")
      expect outcome.exit_code == 2 and outcome.stdout == "{output}\n"
      expect outcome.stderr.contains("broken.py:1: Python can't read this file")
    },
  )
}

test "without --members, attributes and keywords aren't checked" with scenarios {
  quiz = """
    import words
    WORD = words.DᎹ
    words.ask(DᏓ=ᎳORD)
    """

  output = """
    --- a/quiz.py
    +++ b/quiz.py
    @@ -1,3 +1,3 @@
     import words
     WORD = words.DᎹ
    -words.ask(DᏓ=ᎳORD)
    +words.ask(DᏓ=WORD)
    """

  with_course([("quiz.py", quiz), ("words.py", words_lesson)], () => {
    outcome = run_command("--patch quiz.py words.py")
    expect outcome.exit_code == 1 and outcome.stdout == "{output}\n"
  })
}

test "a sibling is found however its folder is spelled" with scenarios {
  quiz = each("unit/quiz.py", "./unit//quiz.py", "unit/../unit/quiz.py", "/here/unit/quiz.py")
  with_course([("unit/quiz.py", "import words\nwords.DᎹ"), ("unit/words.py", words_lesson)], () => {
    outcome = run_command("--members {quiz} unit/words.py")
    expect outcome.stdout.starts_with("{quiz}:2:7: DᎹ isn't defined in words\n")
    expect run_command("--members unit/words.py {quiz}") == outcome
  })
}

test "an owner has its own name, and a member has its own file's" with scenarios {
  quiz = "import kit as k\nk.say(DᏓ=k.sаy)"
  kit = "from words import ask as say"
  with_course([("quiz.py", quiz), ("kit.py", kit), ("words.py", words_lesson)], () => {
    report = run_command("--members .").stdout
    expect report.contains("DᏓ isn't a parameter of ask\n  ᎠᏓ (words.py line 4) looks the same")
    expect report.contains("sаy isn't defined in kit\n  say (kit.py line 1) looks the same")
  })
}

test "a keyword isn't patched if the call would give it twice" with scenarios {
  ask = """
    def ask(ᎠᏓ, CAT=0, HAT=0):
        return ᎠᏓ

    ask("wood", DᏓ=1)
    ask(ᎠᏓ="wood", DᏓ=1)
    ask("wood", ᏟAT=1)
    """

  with_course([("ask.py", ask)], () => {
    expect run_command("--members ask.py") == found("""
      ask.py:4:13: DᏓ isn't a parameter of ask
        ᎠᏓ (line 1) looks the same
          [D]Ꮣ  U+0044 LATIN CAPITAL LETTER D
          [Ꭰ]Ꮣ  U+13A0 CHEROKEE LETTER A
        correction by hand: ᎠᏓ (the call would give it twice)
      ask.py:5:16: DᏓ isn't a parameter of ask
        ᎠᏓ (line 1) looks the same
          [D]Ꮣ  U+0044 LATIN CAPITAL LETTER D
          [Ꭰ]Ꮣ  U+13A0 CHEROKEE LETTER A
        correction by hand: ᎠᏓ (the call would give it twice)
      ask.py:6:13: ᏟAT isn't a parameter of ask
        CAT (line 1) looks the same
          [Ꮯ]AT  U+13DF CHEROKEE LETTER TLI
          [C]AT  U+0043 LATIN CAPITAL LETTER C
        HAT (line 1) is one slip away: one character is different
          [Ꮯ]AT  U+13DF CHEROKEE LETTER TLI
          [H]AT  U+0048 LATIN CAPITAL LETTER H
        no correction: 2 definitions fit
      """)
  })
}

test "a class's members are checked, and paired" with scenarios {
  card = """
    class Card:
        LIMIT = 3

        def __init__(self, ᏣᎳᎩ):
            self.ᏣᎳᎩ = ᏣᎳᎩ
            self.SCORE = 0

        def right(self):
            self.ᏚCORE = self.SCORE + 1
            self.ᏞIMIT -= 1
            print(f"\{self.ᏣWᎩ}", self.rihgt, self.hint)
    """

  with_course([("card.py", card)], () => {
    expect run_command("--members card.py") == found("""
      card.py:9:14: ᏚCORE looks like SCORE (line 6), but is a different name
          [Ꮪ]CORE  U+13DA CHEROKEE LETTER DU
          [S]CORE  U+0053 LATIN CAPITAL LETTER S
        no correction: both are defined, so rename one by hand
      card.py:10:14: ᏞIMIT isn't defined in Card
        LIMIT (line 2) looks the same
          [Ꮮ]IMIT  U+13DE CHEROKEE LETTER TLE
          [L]IMIT  U+004C LATIN CAPITAL LETTER L
        correction: LIMIT
      card.py:11:23: ᏣWᎩ isn't defined in Card
        ᏣᎳᎩ (line 5) looks the same
          Ꮳ[W]Ꭹ  U+0057 LATIN CAPITAL LETTER W
          Ꮳ[Ꮃ]Ꭹ  U+13B3 CHEROKEE LETTER LA
        correction by hand: ᏣᎳᎩ (a patch never changes a string)
      card.py:11:35: rihgt isn't defined in Card
        right (line 8) is one slip away: two characters are swapped
          ri[hg]t  U+0068 LATIN SMALL LETTER H, U+0067 LATIN SMALL LETTER G
          ri[gh]t  U+0067 LATIN SMALL LETTER G, U+0068 LATIN SMALL LETTER H
        correction by hand: right (only a lookalike of a member is patched)
      """)
  })
}

test "imports, attributes and keywords are checked against a sibling" with scenarios {
  quiz = """
    import words
    from words import ᎳORDS, ask
    print(WORDS, words.DᎹ)
    ask(DᏓ="wood", trise=1)
    """

  with_course([("unit/quiz.py", quiz), ("unit/words.py", words_lesson)], () => {
    expect run_command("--members unit/quiz.py unit/words.py") == found("""
      unit/quiz.py:2:19: ᎳORDS isn't defined in words
        WORDS (words.py line 1) looks the same
          [Ꮃ]ORDS  U+13B3 CHEROKEE LETTER LA
          [W]ORDS  U+0057 LATIN CAPITAL LETTER W
        correction: WORDS
      unit/quiz.py:3:7: WORDS isn't defined here
        ᎳORDS (line 2) looks the same
          [W]ORDS  U+0057 LATIN CAPITAL LETTER W
          [Ꮃ]ORDS  U+13B3 CHEROKEE LETTER LA
        no correction: mend the import of ᎳORDS first
      unit/quiz.py:3:20: DᎹ isn't defined in words
        ᎠᎹ (words.py line 2) looks the same
          [D]Ꮉ  U+0044 LATIN CAPITAL LETTER D
          [Ꭰ]Ꮉ  U+13A0 CHEROKEE LETTER A
        correction: ᎠᎹ
      unit/quiz.py:4:5: DᏓ isn't a parameter of ask
        ᎠᏓ (words.py line 4) looks the same
          [D]Ꮣ  U+0044 LATIN CAPITAL LETTER D
          [Ꭰ]Ꮣ  U+13A0 CHEROKEE LETTER A
        correction: ᎠᏓ
      unit/quiz.py:4:16: trise isn't a parameter of ask
        tries (words.py line 4) is one slip away: two characters are swapped
          tri[se]  U+0073 LATIN SMALL LETTER S, U+0065 LATIN SMALL LETTER E
          tri[es]  U+0065 LATIN SMALL LETTER E, U+0073 LATIN SMALL LETTER S
        correction by hand: tries (only a lookalike of a member is patched)
      """)
  })
}

test "members are patched through siblings, and an import in doubt isn't spread" with scenarios {
  quiz = """
    import words as w
    from kit import Flash
    from words import ᎳORDS
    card = Flash(ᏣWᎩ=w.DᎹ)  # w.DᎹ
    w.ask(DᏓ=WORDS, tries="DᏓ=")
    """

  kit = """
    from .cards import Card as Flash
    from words import ᎳORDS as ALL
    """

  cards = """
    class Card:
        def __init__(self, ᏣᎳᎩ):
            self.ᏣᎳᎩ = ᏣᎳᎩ
            self.show = lambda: screen.write(self.ᏣWᎩ)
    """

  output = """
    --- a/quiz.py
    +++ b/quiz.py
    @@ -1,5 +1,5 @@
     import words as w
     from kit import Flash
    -from words import ᎳORDS
    -card = Flash(ᏣWᎩ=w.DᎹ)  # w.DᎹ
    -w.ask(DᏓ=WORDS, tries="DᏓ=")
    +from words import WORDS
    +card = Flash(ᏣᎳᎩ=w.ᎠᎹ)  # w.DᎹ
    +w.ask(ᎠᏓ=WORDS, tries="DᏓ=")
    --- a/kit.py
    +++ b/kit.py
    @@ -1,2 +1,2 @@
     from .cards import Card as Flash
    -from words import ᎳORDS as ALL
    +from words import WORDS as ALL
    --- a/cards.py
    +++ b/cards.py
    @@ -1,4 +1,4 @@
     class Card:
         def __init__(self, ᏣᎳᎩ):
             self.ᏣᎳᎩ = ᏣᎳᎩ
    -        self.show = lambda: screen.write(self.ᏣWᎩ)
    +        self.show = lambda: screen.write(self.ᏣᎳᎩ)
    """

  with_course(
    [("quiz.py", quiz), ("kit.py", kit), ("cards.py", cards), ("words.py", words_lesson)],
    () => {
      outcome = run_command("--members --patch quiz.py kit.py cards.py words.py")
      expect outcome.exit_code == 1 and outcome.stdout == "{output}\n"
      expect outcome.stderr.contains("ᏣWᎩ isn't a parameter of Card")
    },
  )
}

test "an import in doubt is named in place of any other reason" with scenarios {
  quiz = "import kit\nfrom words import ᎳORDS\nf'\{WORDS} \{kit.WORDS}'"
  kit = "from words import ᎳORDS"
  with_course([("quiz.py", quiz), ("kit.py", kit), ("words.py", words_lesson)], () => {
    report = run_command("--members .").stdout
    expect report.count("  no correction: mend the import of ᎳORDS first\n") == 2
  })
}

test "an import that's a slip, fits two members or has an open sibling isn't patched"
    with scenarios {
  lessons = [
    ("quiz.py", "from words import WRODS\nfrom pets import ᏟAT\nfrom more import ᏚIZE"),
    ("words.py", words_lesson),
    ("pets.py", "CAT = 1\nHAT = 2"),
    ("more.py", "from turtle import *\nSIZE = 4"),
  ]

  with_course(lessons, () => {
    expected = found("""
      quiz.py:1:19: WRODS isn't defined in words
        WORDS (words.py line 1) is one slip away: two characters are swapped
          W[RO]DS  U+0052 LATIN CAPITAL LETTER R, U+004F LATIN CAPITAL LETTER O
          W[OR]DS  U+004F LATIN CAPITAL LETTER O, U+0052 LATIN CAPITAL LETTER R
        correction by hand: WORDS (only a lookalike of a member is patched)
      quiz.py:2:18: ᏟAT isn't defined in pets
        CAT (pets.py line 1) looks the same
          [Ꮯ]AT  U+13DF CHEROKEE LETTER TLI
          [C]AT  U+0043 LATIN CAPITAL LETTER C
        HAT (pets.py line 2) is one slip away: one character is different
          [Ꮯ]AT  U+13DF CHEROKEE LETTER TLI
          [H]AT  U+0048 LATIN CAPITAL LETTER H
        no correction: 2 definitions fit
      quiz.py:3:18: ᏚIZE isn't defined in more
        SIZE (more.py line 2) looks the same
          [Ꮪ]IZE  U+13DA CHEROKEE LETTER DU
          [S]IZE  U+0053 LATIN CAPITAL LETTER S
        no correction: more may have other members
      """)

    expect run_command("--members quiz.py words.py pets.py more.py") == expected
    expect run_command("--members --patch quiz.py words.py pets.py more.py")
      == CommandResult { exit_code: 1, stderr: expected.stdout }
  })
}

test "a lookalike import is patched" with scenarios {
  quiz = """
    from words import ᎳORDS

    for word in WORDS:
        print(word)
    """

  output = """
    --- a/quiz.py
    +++ b/quiz.py
    @@ -1,4 +1,4 @@
    -from words import ᎳORDS
    +from words import WORDS
    \u{20}
     for word in WORDS:
         print(word)
    """

  with_course([("quiz.py", quiz), ("words.py", words_lesson)], () => {
    outcome = run_command("--members --patch quiz.py words.py")
    expect outcome.exit_code == 1 and outcome.stdout == "{output}\n"
    expect outcome.stderr.contains("correction: WORDS")
  })
}

test "each name in an import is corrected, and its variable is still in doubt" with scenarios {
  quiz = """
    from .words import ᎳORDS, DᎹ, ask
    ask(WORDS[0])
    ask(ᎠᎹ)
    """

  output = """
    quiz.py:1:20: ᎳORDS isn't defined in words
      WORDS (words.py line 1) looks the same
        [Ꮃ]ORDS  U+13B3 CHEROKEE LETTER LA
        [W]ORDS  U+0057 LATIN CAPITAL LETTER W
      correction: WORDS
    quiz.py:1:27: DᎹ isn't defined in words
      ᎠᎹ (words.py line 2) looks the same
        [D]Ꮉ  U+0044 LATIN CAPITAL LETTER D
        [Ꭰ]Ꮉ  U+13A0 CHEROKEE LETTER A
      correction: ᎠᎹ
    quiz.py:2:5: WORDS isn't defined here
      ᎳORDS (line 1) looks the same
        [W]ORDS  U+0057 LATIN CAPITAL LETTER W
        [Ꮃ]ORDS  U+13B3 CHEROKEE LETTER LA
      no correction: mend the import of ᎳORDS first
    quiz.py:3:5: ᎠᎹ isn't defined here
      DᎹ (line 1) looks the same
        [Ꭰ]Ꮉ  U+13A0 CHEROKEE LETTER A
        [D]Ꮉ  U+0044 LATIN CAPITAL LETTER D
      no correction: mend the import of DᎹ first
    """

  with_course([("quiz.py", quiz), ("words.py", words_lesson)], () => {
    expect run_command("--members quiz.py words.py") == found(output)
  })
}

test "an import keeps its layout and comments, and is patched in a function too" with scenarios {
  quiz = """
    from words import (
        ask,
        ᎳORDS ,  # ᎳORDS is the list
    )

    def drink():
        from .words import DᎹ
        return ask(ᎠᎹ), WORDS, "DᎹ"
    """

  output = """
    --- a/unit/quiz.py
    +++ b/unit/quiz.py
    @@ -1,8 +1,8 @@
     from words import (
         ask,
    -    ᎳORDS ,  # ᎳORDS is the list
    +    WORDS ,  # ᎳORDS is the list
     )
    \u{20}
     def drink():
    -    from .words import DᎹ
    +    from .words import ᎠᎹ
         return ask(ᎠᎹ), WORDS, "DᎹ"
    """

  with_course([("unit/quiz.py", quiz), ("unit/words.py", words_lesson)], () => {
    outcome = run_command("--members --patch unit/quiz.py unit/words.py")
    expect outcome.exit_code == 1 and outcome.stdout == "{output}\n"
    expect outcome.stderr.contains("correction: ᎠᎹ")
  })
}

test "a patched import's spelling isn't spread, and a slip beside it is left" with scenarios {
  game = """
    from quiz import WORDS
    print(WORDS)
    """

  quiz = """
    from words import ᎳORDS, aks
    print(WORDS)
    """

  output = """
    --- a/quiz.py
    +++ b/quiz.py
    @@ -1,2 +1,2 @@
    -from words import ᎳORDS, aks
    +from words import WORDS, aks
     print(WORDS)
    """

  with_course([("game.py", game), ("quiz.py", quiz), ("words.py", words_lesson)], () => {
    outcome = run_command("--members --patch game.py quiz.py words.py")
    expect outcome.exit_code == 1 and outcome.stdout == "{output}\n"
    expect outcome.stderr.contains("only a lookalike of a member is patched")
  })
}

test "without --members, an import isn't checked" with scenarios {
  quiz = """
    from words import ᎳORDS
    print("ᎣᏏᏲ")
    """

  with_course([("quiz.py", quiz), ("words.py", words_lesson)], () => {
    expect run_command("--patch quiz.py words.py") == CommandResult {}
  })
}

test "an import is left to me if correcting it would change what another name means"
    with scenarios {
  (rest, game) = each(("print(ᎳORDS)", ""), ("WORDS = []", ""), ("", "from quiz import ᎳORDS"))
  quiz = "from words import ᎳORDS\n{rest}"
  with_course([("quiz.py", quiz), ("game.py", game), ("words.py", words_lesson)], () => {
    outcome = run_command("--members --patch .")
    expect outcome.exit_code == 1 and outcome.stdout.is_empty()
    expect outcome.stderr.contains("correction by hand: WORDS (it also names a variable here)\n")
  })
}

test "a package's own import defines its module's name" with scenarios {
  init = "from .card import Card\nprint(card.LIMIT)"
  card = "LIMIT = 3\n\nclass Card:\n    LIMIT = 10"
  with_course([("unit/__init__.py", init), ("unit/card.py", card)], () => {
    expect run_command("{each("", "--members ")}--patch unit") == CommandResult {}
  })
}

test "in a package, a mere slip is left to me and a lookalike is patched" with scenarios {
  init = """
    from unit.card import Card
    from .hand.deck import deal
    print(card.LIMIT)
    print(Ꮒand.SIZE)
    """

  with_course([("unit/__init__.py", init)], () => {
    expect run_command("unit/__init__.py") == found("""
      unit/__init__.py:3:7: card isn't defined here
        Card (line 1) is one slip away: one character is different
          [c]ard  U+0063 LATIN SMALL LETTER C
          [C]ard  U+0043 LATIN CAPITAL LETTER C
        correction by hand: Card (a package's modules can supply names here)
      unit/__init__.py:4:7: Ꮒand isn't defined here
        hand (line 2) looks the same
          [Ꮒ]and  U+13C2 CHEROKEE LETTER NI
          [h]and  U+0068 LATIN SMALL LETTER H
        correction: hand
      """)
  })
}

// Returns the last line of the report on this unit/__init__.py.
fn advice_in_package(init: Str, options: Str = "") -> Text {
  write_file("unit/__init__.py", init)
  run_command("{options}unit").stdout.lines().last() else ""
}

test "a stray, a builtin or a later definition is named before a package's modules" with scenarios {
  with_course([], () => {
    expect advice_in_package("cards = 1\ncard").contains("a package's modules")
    expect advice_in_package("cards = 1\ncard, screen").contains("screen on line 2")
    expect advice_in_package("prnt").contains("a coincidence")
    expect advice_in_package("Ꮯard\nfrom .Card import x").contains("only further on")
    expect advice_in_package("Ꮯard\ndef f(): from .Card import x") == "  correction: Card"
  })
}

test "a lookalike isn't patched if the package's own import may define it" with scenarios {
  loading = each("import unit.ᏟAT", "from unit.ᏟAT import x", "from . import ᏟAT as x")
  with_course([("unit/words.py", "ᏟAT = 1")], () => {
    expect advice_in_package("{loading}\nCAT = 1\nᏟAT").contains("a package's modules")
    expect advice_in_package("{loading}\nfrom .words import CAT", "--members ")
      .contains("it also names a variable here")
    expect advice_in_package("from other.ᏟAT import x\nCAT = 1\nᏟAT") == "  correction: CAT"
  })
}

test "only a file called __init__.py is a package, in whichever folder" with scenarios {
  lesson = "from .card import Card\ncard"
  with_course([("__init__.py", lesson), ("my__init__.py", lesson)], () => {
    expect run_command(each("__init__.py", "./__init__.py", "/here/__init__.py")).exit_code == 0
    expect run_command("my__init__.py").stdout.ends_with("  correction: Card\n")
  })
}

test "a use isn't misspelled to match an import that wasn't checked" with scenarios {
  quiz = """
    from random import chоice
    import wоrds
    from drinks import ᎠᎹ
    print(choice(words.WORDS), DᎹ)
    """

  with_course([("quiz.py", quiz)], () => {
    expect run_command("quiz.py") == found("""
      quiz.py:4:7: choice isn't defined here
        chоice (line 1) looks the same
          ch[o]ice  U+006F LATIN SMALL LETTER O
          ch[о]ice  U+043E CYRILLIC SMALL LETTER O
        correction by hand: chоice (check the spelling of its import first)
      quiz.py:4:14: words isn't defined here
        wоrds (line 2) looks the same
          w[o]rds  U+006F LATIN SMALL LETTER O
          w[о]rds  U+043E CYRILLIC SMALL LETTER O
        correction by hand: wоrds (check the spelling of its import first)
      quiz.py:4:28: DᎹ isn't defined here
        ᎠᎹ (line 3) looks the same
          [D]Ꮉ  U+0044 LATIN CAPITAL LETTER D
          [Ꭰ]Ꮉ  U+13A0 CHEROKEE LETTER A
        correction: ᎠᎹ
      """)
  })
}

test "a member from an unchecked import isn't copied, but one that its sibling defines is"
    with scenarios {
  game = """
    import quiz
    from words import ᎠᎹ_list
    print(quiz.choice(DᎹ_list))
    """

  output = """
    --- a/game.py
    +++ b/game.py
    @@ -1,3 +1,3 @@
     import quiz
     from words import ᎠᎹ_list
    -print(quiz.choice(DᎹ_list))
    +print(quiz.choice(ᎠᎹ_list))
    """

  words = "WORDS = [\"osiyo\"]\nᎠᎹ_list = [\"water\"]"
  quiz = "from random import chоice"
  with_course([("game.py", game), ("quiz.py", quiz), ("words.py", words)], () => {
    outcome = run_command("--members --patch game.py quiz.py words.py")
    expect outcome.exit_code == 1 and outcome.stdout == "{output}\n"
    expect outcome.stderr.contains("by hand: chоice (check the spelling of its import first)\n")
  })
}

test "a package's reason comes before an unchecked import, which may be of its own module"
    with scenarios {
  with_course([], () => {
    expect advice_in_package("from random import chоice\nchоic").contains("a package's modules")
    expect advice_in_package("from random import chоice\nchoice").contains("check the spelling")
    expect advice_in_package("from .cаrd import deal\ncard").contains("check the spelling")
  })
}

test "a tone mark on a Latin letter fits every word that it could be" with scenarios {
  with_lesson("ama\u{30b} = \"water\"\nam\u{e0} = \"salt\"\nprint(am\u{e1})", () => {
    expected = found("""
      a.py:3:7: am\u{e1} isn't defined here
        ama\u{30b} (line 1) is one slip away: one character is different
          ama[\u{301}]  U+0301 COMBINING ACUTE ACCENT
          ama[\u{30b}]  U+030B COMBINING DOUBLE ACUTE ACCENT
        am\u{e0} (line 2) is one slip away: one character is different
          am[\u{e1}]  U+00E1 LATIN SMALL LETTER A WITH ACUTE
          am[\u{e0}]  U+00E0 LATIN SMALL LETTER A WITH GRAVE
        no correction: 2 definitions fit
      """)

    expect run_command("--patch a.py") == CommandResult { exit_code: 1, stderr: expected.stdout }
  })
}

test "a wrong mark, a missing mark and a wrong letter under a mark are patched" with scenarios {
  definitions = "ama\u{30b} = 1\n\u{1ea1}\u{301}ma = 2\nsv\u{301}gi = 3\n"
  patch = """
    --- a/a.py
    +++ b/a.py
    @@ -1,4 +1,4 @@
     ama\u{30b} = 1
     \u{1ea1}\u{301}ma = 2
     sv\u{301}gi = 3
    -print(am\u{e1}, \u{e1}ma, s\u{e1}gi)
    +print(ama\u{30b}, \u{1ea1}\u{301}ma, sv\u{301}gi)
    """

  with_lesson("{definitions}print(am\u{e1}, \u{e1}ma, s\u{e1}gi)", () => {
    outcome = run_command("--patch a.py")
    expect outcome.exit_code == 1 and outcome.stdout == "{patch}\n"
    expect outcome.stderr.contains("    a[\u{323}]\u{301}ma  U+0323 COMBINING DOT BELOW\n")
    expect outcome.stderr.contains("    s[v]\u{301}gi  U+0076 LATIN SMALL LETTER V\n")
  })
}

test "a tone mark on a member's Latin letter is a slip too" with scenarios {
  with_course([("quiz.py", "from words import am\u{e1}"), ("words.py", "ama\u{30b} = 1")], () => {
    report = run_command("--members .").stdout
    expect report.contains("    ama[\u{301}]  U+0301 COMBINING ACUTE ACCENT\n")
    expect report.ends_with("by hand: ama\u{30b} (only a lookalike of a member is patched)\n")
  })
}

test "a wrong mark is shown even if it's on the other side of its letter" with scenarios {
  with_lesson("ᎠᎹ\u{301}\u{300} = 1\nᎠᎹ\u{301}\u{323}", () => {
    expect run_command("a.py") == found("""
      a.py:2:1: ᎠᎹ\u{301}\u{323} isn't defined here
        ᎠᎹ\u{301}\u{300} (line 1) is one slip away: one character is different
          ᎠᎹ[\u{323}]\u{301}  U+0323 COMBINING DOT BELOW
          ᎠᎹ\u{301}[\u{300}]  U+0300 COMBINING GRAVE ACCENT
        correction: ᎠᎹ\u{301}\u{300}
      """)
  })
}

test "an import isn't renamed from under __all__" with scenarios {
  quiz = """
    from words import ᎳORDS, ᏚIZE
    __all__ = ["ᎳORDS", "SIZE"]
    print("ᏚIZE")
    """

  output = """
    --- a/quiz.py
    +++ b/quiz.py
    @@ -1,3 +1,3 @@
    -from words import ᎳORDS, ᏚIZE
    +from words import ᎳORDS, SIZE
     __all__ = ["ᎳORDS", "SIZE"]
     print("ᏚIZE")
    """

  words = "WORDS = [\"osiyo\"]\nSIZE = 1"
  with_course([("game.py", "from quiz import *"), ("quiz.py", quiz), ("words.py", words)], () => {
    outcome = run_command("--members --patch game.py quiz.py words.py")
    expect outcome.exit_code == 1 and outcome.stdout == "{output}\n"
    expect outcome.stderr.contains("correction by hand: WORDS (it also names a variable here)\n")
  })
}

test "a name with a tone mark and a last digit can have any attribute" with scenarios {
  attribute = each("join", "json", "e5")
  patch = """
    --- a/a.py
    +++ b/a.py
    @@ -1,3 +1,3 @@
     WORD = "osiyo"
     Ꭰ\u{301}1 = ", "
    -print(Ꭰ\u{301}1.{attribute}([ᎳORD]))
    +print(Ꭰ\u{301}1.{attribute}([WORD]))
    """

  with_lesson("WORD = \"osiyo\"\nᎠ\u{301}1 = \", \"\nprint(Ꭰ\u{301}1.{attribute}([ᎳORD]))", () => {
    outcome = run_command("--members --patch a.py")
    expect outcome.exit_code == 1 and outcome.stdout == "{patch}\n"
    expect outcome.stderr.contains("correction: WORD")
  })
}
