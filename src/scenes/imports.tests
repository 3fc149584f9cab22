// Misspelled imports: when they're patched, and that their spelling doesn't spread.
import server/scenarios { CommandResult, run_command }
import /src/main { found, with_course, with_lesson, words_lesson }

test "a lookalike import is patched" with scenarios {
  quiz = """
    from words import ᎳORDS

    for word in WORDS:
        print(word)
    """

  output = """
    --- a/quiz.py
    +++ b/quiz.py
    @@ -1,4 +1,4 @@
    -from words import ᎳORDS
    +from words import WORDS
    \u{20}
     for word in WORDS:
         print(word)
    """

  with_course([("quiz.py", quiz), ("words.py", words_lesson)], () => {
    outcome = run_command("--members --patch quiz.py words.py")
    expect outcome.exit_code == 1 and outcome.stdout == "{output}\n"
    expect outcome.stderr.contains("correction: WORDS")
  })
}

test "an import keeps its layout and comments, and is patched in a function too" with scenarios {
  quiz = """
    from words import (
        ask,
        ᎳORDS ,  # ᎳORDS is the list
    )

    def drink():
        from .words import DᎹ
        return ask(ᎠᎹ), WORDS, "DᎹ"
    """

  output = """
    --- a/unit/quiz.py
    +++ b/unit/quiz.py
    @@ -1,8 +1,8 @@
     from words import (
         ask,
    -    ᎳORDS ,  # ᎳORDS is the list
    +    WORDS ,  # ᎳORDS is the list
     )
    \u{20}
     def drink():
    -    from .words import DᎹ
    +    from .words import ᎠᎹ
         return ask(ᎠᎹ), WORDS, "DᎹ"
    """

  with_course([("unit/quiz.py", quiz), ("unit/words.py", words_lesson)], () => {
    outcome = run_command("--members --patch unit/quiz.py unit/words.py")
    expect outcome.exit_code == 1 and outcome.stdout == "{output}\n"
    expect outcome.stderr.contains("correction: ᎠᎹ")
  })
}

test "without --members, an import isn't checked" with scenarios {
  quiz = """
    from words import ᎳORDS
    print("ᎣᏏᏲ")
    """

  with_course([("quiz.py", quiz), ("words.py", words_lesson)], () => {
    expect run_command("--patch quiz.py words.py") == CommandResult {}
  })
}

test "an import that's a slip, fits two members or has an open sibling isn't patched"
    with scenarios {
  lessons = [
    ("quiz.py", "from words import WRODS\nfrom pets import ᏟAT\nfrom more import ᏚIZE"),
    ("words.py", words_lesson),
    ("pets.py", "CAT = 1\nHAT = 2"),
    ("more.py", "from turtle import *\nSIZE = 4"),
  ]

  with_course(lessons, () => {
    expected = found("""
      quiz.py:1:19: WRODS isn't defined in words
        WORDS (words.py line 1) is one slip away: two characters are swapped
          W[RO]DS  U+0052 LATIN CAPITAL LETTER R, U+004F LATIN CAPITAL LETTER O
          W[OR]DS  U+004F LATIN CAPITAL LETTER O, U+0052 LATIN CAPITAL LETTER R
        correction by hand: WORDS (only a lookalike of a member is patched)
      quiz.py:2:18: ᏟAT isn't defined in pets
        CAT (pets.py line 1) looks the same
          [Ꮯ]AT  U+13DF CHEROKEE LETTER TLI
          [C]AT  U+0043 LATIN CAPITAL LETTER C
        HAT (pets.py line 2) is one slip away: one character is different
          [Ꮯ]AT  U+13DF CHEROKEE LETTER TLI
          [H]AT  U+0048 LATIN CAPITAL LETTER H
        no correction: 2 definitions fit
      quiz.py:3:18: ᏚIZE isn't defined in more
        SIZE (more.py line 2) looks the same
          [Ꮪ]IZE  U+13DA CHEROKEE LETTER DU
          [S]IZE  U+0053 LATIN CAPITAL LETTER S
        no correction: more may have other members
      """)

    expect run_command("--members quiz.py words.py pets.py more.py") == expected
    expect run_command("--members --patch quiz.py words.py pets.py more.py")
      == CommandResult { exit_code: 1, stderr: expected.stdout }
  })
}

test "an import is left to me if correcting it would change what another name means"
    with scenarios {
  (rest, game) = each(("print(ᎳORDS)", ""), ("WORDS = []", ""), ("", "from quiz import ᎳORDS"))
  quiz = "from words import ᎳORDS\n{rest}"
  with_course([("quiz.py", quiz), ("game.py", game), ("words.py", words_lesson)], () => {
    outcome = run_command("--members --patch .")
    expect outcome.exit_code == 1 and outcome.stdout.is_empty()
    expect outcome.stderr.contains("correction by hand: WORDS (it also names a variable here)\n")
  })
}

test "an import is left to me if it would hide a definition from a correction" with scenarios {
  quiz = """
    WORDS = []
    def ask():
        from words import ᎳORDS
        return WORDZ
    """

  with_course([("quiz.py", quiz), ("words.py", "WORDS = [\"osiyo\"]")], () => {
    expect run_command("--members quiz.py words.py") == found("""
      quiz.py:3:23: ᎳORDS looks like WORDS (line 1), but is a different name
          [Ꮃ]ORDS  U+13B3 CHEROKEE LETTER LA
          [W]ORDS  U+0057 LATIN CAPITAL LETTER W
        no correction: both are defined, so rename one by hand
      quiz.py:3:23: ᎳORDS isn't defined in words
        WORDS (words.py line 1) looks the same
          [Ꮃ]ORDS  U+13B3 CHEROKEE LETTER LA
          [W]ORDS  U+0057 LATIN CAPITAL LETTER W
        correction by hand: WORDS (it also names a variable here)
      quiz.py:4:12: WORDZ isn't defined here
        WORDS (line 1) is one slip away: one character is different
          WORD[Z]  U+005A LATIN CAPITAL LETTER Z
          WORD[S]  U+0053 LATIN CAPITAL LETTER S
        correction: WORDS
      """)
  })
}

test "an import isn't renamed from under __all__" with scenarios {
  quiz = """
    from words import ᎳORDS, ᏚIZE
    __all__ = ["ᎳORDS", "SIZE"]
    print("ᏚIZE")
    """

  output = """
    --- a/quiz.py
    +++ b/quiz.py
    @@ -1,3 +1,3 @@
    -from words import ᎳORDS, ᏚIZE
    +from words import ᎳORDS, SIZE
     __all__ = ["ᎳORDS", "SIZE"]
     print("ᏚIZE")
    """

  words = "WORDS = [\"osiyo\"]\nSIZE = 1"
  with_course([("game.py", "from quiz import *"), ("quiz.py", quiz), ("words.py", words)], () => {
    outcome = run_command("--members --patch game.py quiz.py words.py")
    expect outcome.exit_code == 1 and outcome.stdout == "{output}\n"
    expect outcome.stderr.contains("correction by hand: WORDS (it also names a variable here)\n")
  })
}

test "each name in an import is corrected, and its variable is still in doubt" with scenarios {
  quiz = """
    from .words import ᎳORDS, DᎹ, ask
    ask(WORDS[0])
    ask(ᎠᎹ)
    """

  output = """
    quiz.py:1:20: ᎳORDS isn't defined in words
      WORDS (words.py line 1) looks the same
        [Ꮃ]ORDS  U+13B3 CHEROKEE LETTER LA
        [W]ORDS  U+0057 LATIN CAPITAL LETTER W
      correction: WORDS
    quiz.py:1:27: DᎹ isn't defined in words
      ᎠᎹ (words.py line 2) looks the same
        [D]Ꮉ  U+0044 LATIN CAPITAL LETTER D
        [Ꭰ]Ꮉ  U+13A0 CHEROKEE LETTER A
      correction: ᎠᎹ
    quiz.py:2:5: WORDS isn't defined here
      ᎳORDS (line 1) looks the same
        [W]ORDS  U+0057 LATIN CAPITAL LETTER W
        [Ꮃ]ORDS  U+13B3 CHEROKEE LETTER LA
      no correction: mend the import of ᎳORDS first
    quiz.py:3:5: ᎠᎹ isn't defined here
      DᎹ (line 1) looks the same
        [Ꭰ]Ꮉ  U+13A0 CHEROKEE LETTER A
        [D]Ꮉ  U+0044 LATIN CAPITAL LETTER D
      no correction: mend the import of DᎹ first
    """

  with_course([("quiz.py", quiz), ("words.py", words_lesson)], () => {
    expect run_command("--members quiz.py words.py") == found(output)
  })
}

test "a patched import's spelling isn't spread, and a slip beside it is left" with scenarios {
  game = """
    from quiz import WORDS
    print(WORDS)
    """

  quiz = """
    from words import ᎳORDS, aks
    print(WORDS)
    """

  output = """
    --- a/quiz.py
    +++ b/quiz.py
    @@ -1,2 +1,2 @@
    -from words import ᎳORDS, aks
    +from words import WORDS, aks
     print(WORDS)
    """

  with_course([("game.py", game), ("quiz.py", quiz), ("words.py", words_lesson)], () => {
    outcome = run_command("--members --patch game.py quiz.py words.py")
    expect outcome.exit_code == 1 and outcome.stdout == "{output}\n"
    expect outcome.stderr.contains("only a lookalike of a member is patched")
  })
}

test "an import in doubt is named in place of any other reason" with scenarios {
  quiz = "import kit\nfrom words import ᎳORDS\nf'\{WORDS} \{kit.WORDS}'"
  kit = "from words import ᎳORDS"
  with_course([("quiz.py", quiz), ("kit.py", kit), ("words.py", words_lesson)], () => {
    report = run_command("--members .").stdout
    expect report.count("  no correction: mend the import of ᎳORDS first\n") == 2
  })
}

test "a use isn't misspelled to match an import that wasn't checked" with scenarios {
  quiz = """
    from random import chоice
    import wоrds
    from drinks import ᎠᎹ
    print(choice(words.WORDS), DᎹ)
    """

  with_course([("quiz.py", quiz)], () => {
    expect run_command("quiz.py") == found("""
      quiz.py:4:7: choice isn't defined here
        chоice (line 1) looks the same
          ch[o]ice  U+006F LATIN SMALL LETTER O
          ch[о]ice  U+043E CYRILLIC SMALL LETTER O
        correction by hand: chоice (check the spelling of its import first)
      quiz.py:4:14: words isn't defined here
        wоrds (line 2) looks the same
          w[o]rds  U+006F LATIN SMALL LETTER O
          w[о]rds  U+043E CYRILLIC SMALL LETTER O
        correction by hand: wоrds (check the spelling of its import first)
      quiz.py:4:28: DᎹ isn't defined here
        ᎠᎹ (line 3) looks the same
          [D]Ꮉ  U+0044 LATIN CAPITAL LETTER D
          [Ꭰ]Ꮉ  U+13A0 CHEROKEE LETTER A
        correction: ᎠᎹ
      """)
  })
}

test "a member from an unchecked import isn't copied, but one that its sibling defines is"
    with scenarios {
  game = """
    import quiz
    from words import ᎠᎹ_list
    print(quiz.choice(DᎹ_list))
    """

  output = """
    --- a/game.py
    +++ b/game.py
    @@ -1,3 +1,3 @@
     import quiz
     from words import ᎠᎹ_list
    -print(quiz.choice(DᎹ_list))
    +print(quiz.choice(ᎠᎹ_list))
    """

  words = "WORDS = [\"osiyo\"]\nᎠᎹ_list = [\"water\"]"
  quiz = "from random import chоice"
  with_course([("game.py", game), ("quiz.py", quiz), ("words.py", words)], () => {
    outcome = run_command("--members --patch game.py quiz.py words.py")
    expect outcome.exit_code == 1 and outcome.stdout == "{output}\n"
    expect outcome.stderr.contains("by hand: chоice (check the spelling of its import first)\n")
  })
}

test "without --members, a file isn't even its own sibling" with scenarios {
  with_lesson("ᏟAT = 1\nfrom a import ᏟAT\nCAT", () => {
    expect run_command("a.py").stdout.ends_with("(check the spelling of its import first)\n")
    expect run_command("--members a.py").stdout.ends_with("  correction: ᏟAT\n")
  })
}
