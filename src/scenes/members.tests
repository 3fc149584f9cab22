// Attributes and keyword arguments, which --members checks, and the siblings that own them.
import server/scenarios { CommandResult, run_command }
import /src/main { found, with_course, words_lesson }

test "imports, attributes and keywords are checked against a sibling" with scenarios {
  quiz = """
    import words
    from words import ᎳORDS, ask
    print(WORDS, words.DᎹ)
    ask(DᏓ="wood", trise=1)
    """

  with_course([("unit/quiz.py", quiz), ("unit/words.py", words_lesson)], () => {
    expect run_command("--members unit/quiz.py unit/words.py") == found("""
      unit/quiz.py:2:19: ᎳORDS isn't defined in words
        WORDS (words.py line 1) looks the same
          [Ꮃ]ORDS  U+13B3 CHEROKEE LETTER LA
          [W]ORDS  U+0057 LATIN CAPITAL LETTER W
        correction: WORDS
      unit/quiz.py:3:7: WORDS isn't defined here
        ᎳORDS (line 2) looks the same
          [W]ORDS  U+0057 LATIN CAPITAL LETTER W
          [Ꮃ]ORDS  U+13B3 CHEROKEE LETTER LA
        no correction: mend the import of ᎳORDS first
      unit/quiz.py:3:20: DᎹ isn't defined in words
        ᎠᎹ (words.py line 2) looks the same
          [D]Ꮉ  U+0044 LATIN CAPITAL LETTER D
          [Ꭰ]Ꮉ  U+13A0 CHEROKEE LETTER A
        correction: ᎠᎹ
      unit/quiz.py:4:5: DᏓ isn't a parameter of ask
        ᎠᏓ (words.py line 4) looks the same
          [D]Ꮣ  U+0044 LATIN CAPITAL LETTER D
          [Ꭰ]Ꮣ  U+13A0 CHEROKEE LETTER A
        correction: ᎠᏓ
      unit/quiz.py:4:16: trise isn't a parameter of ask
        tries (words.py line 4) is one slip away: two characters are swapped
          tri[se]  U+0073 LATIN SMALL LETTER S, U+0065 LATIN SMALL LETTER E
          tri[es]  U+0065 LATIN SMALL LETTER E, U+0073 LATIN SMALL LETTER S
        correction by hand: tries (only a lookalike of a member is patched)
      """)
  })
}

test "members are patched through siblings, and an import in doubt isn't spread" with scenarios {
  quiz = """
    import words as w
    from kit import Flash
    from words import ᎳORDS
    card = Flash(ᏣWᎩ=w.DᎹ)  # w.DᎹ
    w.ask(DᏓ=WORDS, tries="DᏓ=")
    """

  kit = """
    from .cards import Card as Flash
    from words import ᎳORDS as ALL
    """

  cards = """
    class Card:
        def __init__(self, ᏣᎳᎩ):
            self.ᏣᎳᎩ = ᏣᎳᎩ
            self.show = lambda: screen.write(self.ᏣWᎩ)
    """

  output = """
    --- a/quiz.py
    +++ b/quiz.py
    @@ -1,5 +1,5 @@
     import words as w
     from kit import Flash
    -from words import ᎳORDS
    -card = Flash(ᏣWᎩ=w.DᎹ)  # w.DᎹ
    -w.ask(DᏓ=WORDS, tries="DᏓ=")
    +from words import WORDS
    +card = Flash(ᏣᎳᎩ=w.ᎠᎹ)  # w.DᎹ
    +w.ask(ᎠᏓ=WORDS, tries="DᏓ=")
    --- a/kit.py
    +++ b/kit.py
    @@ -1,2 +1,2 @@
     from .cards import Card as Flash
    -from words import ᎳORDS as ALL
    +from words import WORDS as ALL
    --- a/cards.py
    +++ b/cards.py
    @@ -1,4 +1,4 @@
     class Card:
         def __init__(self, ᏣᎳᎩ):
             self.ᏣᎳᎩ = ᏣᎳᎩ
    -        self.show = lambda: screen.write(self.ᏣWᎩ)
    +        self.show = lambda: screen.write(self.ᏣᎳᎩ)
    """

  with_course(
    [("quiz.py", quiz), ("kit.py", kit), ("cards.py", cards), ("words.py", words_lesson)],
    () => {
      outcome = run_command("--members --patch quiz.py kit.py cards.py words.py")
      expect outcome.exit_code == 1 and outcome.stdout == "{output}\n"
      expect outcome.stderr.contains("ᏣWᎩ isn't a parameter of Card")
    },
  )
}

test "a class's members are checked, and paired" with scenarios {
  card = """
    class Card:
        LIMIT = 3

        def __init__(self, ᏣᎳᎩ):
            self.ᏣᎳᎩ = ᏣᎳᎩ
            self.SCORE = 0

        def right(self):
            self.ᏚCORE = self.SCORE + 1
            self.ᏞIMIT -= 1
            print(f"\{self.ᏣWᎩ}", self.rihgt, self.hint)
    """

  with_course([("card.py", card)], () => {
    expect run_command("--members card.py") == found("""
      card.py:9:14: ᏚCORE looks like SCORE (line 6), but is a different name
          [Ꮪ]CORE  U+13DA CHEROKEE LETTER DU
          [S]CORE  U+0053 LATIN CAPITAL LETTER S
        no correction: both are defined, so rename one by hand
      card.py:10:14: ᏞIMIT isn't defined in Card
        LIMIT (line 2) looks the same
          [Ꮮ]IMIT  U+13DE CHEROKEE LETTER TLE
          [L]IMIT  U+004C LATIN CAPITAL LETTER L
        correction: LIMIT
      card.py:11:23: ᏣWᎩ isn't defined in Card
        ᏣᎳᎩ (line 5) looks the same
          Ꮳ[W]Ꭹ  U+0057 LATIN CAPITAL LETTER W
          Ꮳ[Ꮃ]Ꭹ  U+13B3 CHEROKEE LETTER LA
        correction by hand: ᏣᎳᎩ (a patch never changes a string)
      card.py:11:35: rihgt isn't defined in Card
        right (line 8) is one slip away: two characters are swapped
          ri[hg]t  U+0068 LATIN SMALL LETTER H, U+0067 LATIN SMALL LETTER G
          ri[gh]t  U+0067 LATIN SMALL LETTER G, U+0068 LATIN SMALL LETTER H
        correction by hand: right (only a lookalike of a member is patched)
      """)
  })
}

test "a keyword isn't patched if the call would give it twice" with scenarios {
  ask = """
    def ask(ᎠᏓ, CAT=0, HAT=0):
        return ᎠᏓ

    ask("wood", DᏓ=1)
    ask(ᎠᏓ="wood", DᏓ=1)
    ask("wood", ᏟAT=1)
    """

  with_course([("ask.py", ask)], () => {
    expect run_command("--members ask.py") == found("""
      ask.py:4:13: DᏓ isn't a parameter of ask
        ᎠᏓ (line 1) looks the same
          [D]Ꮣ  U+0044 LATIN CAPITAL LETTER D
          [Ꭰ]Ꮣ  U+13A0 CHEROKEE LETTER A
        correction by hand: ᎠᏓ (the call would give it twice)
      ask.py:5:16: DᏓ isn't a parameter of ask
        ᎠᏓ (line 1) looks the same
          [D]Ꮣ  U+0044 LATIN CAPITAL LETTER D
          [Ꭰ]Ꮣ  U+13A0 CHEROKEE LETTER A
        correction by hand: ᎠᏓ (the call would give it twice)
      ask.py:6:13: ᏟAT isn't a parameter of ask
        CAT (line 1) looks the same
          [Ꮯ]AT  U+13DF CHEROKEE LETTER TLI
          [C]AT  U+0043 LATIN CAPITAL LETTER C
        HAT (line 1) is one slip away: one character is different
          [Ꮯ]AT  U+13DF CHEROKEE LETTER TLI
          [H]AT  U+0048 LATIN CAPITAL LETTER H
        no correction: 2 definitions fit
      """)
  })
}

test "an open owner's lookalikes are reported, and not corrected" with scenarios {
  game = """
    from pygame.sprite import Sprite

    class Tile(Sprite):
        def show(self, ᎠᏓ):
            self.WORD = ᎠᏓ
            print(self.ᎳORD, self.WORDS)

    class Board:
        SIZE = 4
        def show(self):
            print(self.ᏚIZE, self.SIZES)

    def say(ᎠᏓ, **style):
        board = Board()
        board.ᏚIZE = board.SIZES = 5

    say(DᏓ=1, ᎠᎹ=2)
    """

  with_course([("game.py", game)], () => {
    expect run_command("--members game.py") == found("""
      game.py:6:20: ᎳORD isn't defined in Tile
        WORD (line 5) looks the same
          [Ꮃ]ORD  U+13B3 CHEROKEE LETTER LA
          [W]ORD  U+0057 LATIN CAPITAL LETTER W
        no correction: Tile may have other members
      game.py:11:20: ᏚIZE isn't defined in Board
        SIZE (line 9) looks the same
          [Ꮪ]IZE  U+13DA CHEROKEE LETTER DU
          [S]IZE  U+0053 LATIN CAPITAL LETTER S
        no correction: Board may have other members
      game.py:17:5: DᏓ isn't a parameter of say
        ᎠᏓ (line 13) looks the same
          [D]Ꮣ  U+0044 LATIN CAPITAL LETTER D
          [Ꭰ]Ꮣ  U+13A0 CHEROKEE LETTER A
        no correction: say may have other members
      """)
  })
}

test "an owner has its own name, and a member has its own file's" with scenarios {
  quiz = "import kit as k\nk.say(DᏓ=k.sаy)"
  kit = "from words import ask as say"
  with_course([("quiz.py", quiz), ("kit.py", kit), ("words.py", words_lesson)], () => {
    report = run_command("--members .").stdout
    expect report.contains("DᏓ isn't a parameter of ask\n  ᎠᏓ (words.py line 4) looks the same")
    expect report.contains("sаy isn't defined in kit\n  say (kit.py line 1) looks the same")
  })
}

test "a sibling is found however its folder is spelled" with scenarios {
  quiz = each("unit/quiz.py", "./unit//quiz.py", "unit/../unit/quiz.py", "/here/unit/quiz.py")
  with_course([("unit/quiz.py", "import words\nwords.DᎹ"), ("unit/words.py", words_lesson)], () => {
    outcome = run_command("--members {quiz} unit/words.py")
    expect outcome.stdout.starts_with("{quiz}:2:7: DᎹ isn't defined in words\n")
    expect run_command("--members unit/words.py {quiz}") == outcome
  })
}

test "a file that's unreadable or not being checked is no sibling" with scenarios {
  a = """
    import broken, words
    from b import ask, ᏟAT
    ask(DᏓ=broken.ᎳORD, tries=words.DᎹ)
    """

  b = """
    from a import ask
    CAT = 1
    """

  output = """
    a.py:2:20: ᏟAT isn't defined in b
      CAT (b.py line 2) looks the same
        [Ꮯ]AT  U+13DF CHEROKEE LETTER TLI
        [C]AT  U+0043 LATIN CAPITAL LETTER C
      correction: CAT
    """

  with_course(
    [("a.py", a), ("b.py", b), ("broken.py", "WORD = ("), ("words.py", words_lesson)],
    () => {
      outcome = run_command("--members a.py b.py broken.py")
      expect outcome.exit_code == 2 and outcome.stdout == "{output}\n"
      expect outcome.stderr.contains("broken.py:1: Python can't read this file")
    },
  )
}

test "other attributes and keywords stay unchecked" with scenarios {
  quiz = """
    import words, other
    from words import ask
    ask = print
    ask(DᏓ=1)
    print(other.ᎳORDS, words.prnt, words.nothing)

    class Card:
        def __init__(self, ᎠᏓ):
            self.__WORD = self.SCORE = ᎠᏓ
        def beats(self, rival):
            return rival.ᏚCORE, self.__ᎳORD

    class Deck:
        def total(self):
            return self.ᏚCORE

    Card(ᎠᏓ=1, sеlf=2)
    """

  with_course(
    [("quiz.py", quiz), ("words.py", words_lesson), ("old/other.py", "WORDS = []")],
    () => { expect run_command("--members .") == CommandResult {} },
  )
}

test "without --members, attributes and keywords aren't checked" with scenarios {
  quiz = """
    import words
    WORD = words.DᎹ
    words.ask(DᏓ=ᎳORD)
    """

  output = """
    --- a/quiz.py
    +++ b/quiz.py
    @@ -1,3 +1,3 @@
     import words
     WORD = words.DᎹ
    -words.ask(DᏓ=ᎳORD)
    +words.ask(DᏓ=WORD)
    """

  with_course([("quiz.py", quiz), ("words.py", words_lesson)], () => {
    outcome = run_command("--patch quiz.py words.py")
    expect outcome.exit_code == 1 and outcome.stdout == "{output}\n"
  })
}
