// What the report says about one file's variables.
import server/scenarios { CommandResult, run_command, write_file }
import /src/main { found, with_course, with_lesson }

test "a lesson in Cherokee is clean" with scenarios {
  with_lesson("ᎣᏏᏲ = 'hello'\nᏣᎳᎩ_words = [ᎣᏏᏲ]\nprint(ᏣᎳᎩ_words)", () => {
    expect run_command("a.py") == CommandResult {}
  })
}

test "confusable definitions are shown with their differing characters" with scenarios {
  with_lesson("CAT = 1\nᎠᎹ = ᏟAᎢ = 2", () => {
    expect run_command("a.py") == found("""
      a.py:2:6: ᏟAᎢ looks like CAT (line 1), but is a different name
          [Ꮯ]AᎢ  U+13DF CHEROKEE LETTER TLI
          [C]AT  U+0043 LATIN CAPITAL LETTER C
          ᏟA[Ꭲ]  U+13A2 CHEROKEE LETTER I
          CA[T]  U+0054 LATIN CAPITAL LETTER T
        no correction: both are defined, so rename one by hand
      """)
  })
}

test "definitions that differ by an invisible character are shown with it" with scenarios {
  with_lesson("CAT = 1\nCA\u{fe0f}T = 2", () => {
    expect run_command("a.py") == found("""
      a.py:2:1: CA\u{fe0f}T looks like CAT (line 1), but is a different name
          CA[\u{fe0f}]T  U+FE0F VARIATION SELECTOR-16
        no correction: both are defined, so rename one by hand
      """)
  })
}

test "definitions are paired only where they're visible together" with scenarios {
  pairs = """
    CAT = 1
    def feed(ᏟAT): pass
    def one(DOG): pass
    def two(ᎠOG): pass
    WORD = 1
    WO\u{fe0f}RD = 2
    """

  with_course([("pairs.py", pairs)], () => {
    expect run_command("pairs.py") == found("""
      pairs.py:2:10: ᏟAT looks like CAT (line 1), but is a different name
          [Ꮯ]AT  U+13DF CHEROKEE LETTER TLI
          [C]AT  U+0043 LATIN CAPITAL LETTER C
        no correction: both are defined, so rename one by hand
      pairs.py:6:1: WO\u{fe0f}RD looks like WORD (line 5), but is a different name
          WO[\u{fe0f}]RD  U+FE0F VARIATION SELECTOR-16
        no correction: both are defined, so rename one by hand
      """)
  })
}

test "each kind of slip is shown, with its correction" with scenarios {
  with_lesson("ᎠᎹᏱ = 1\nprnt(DᎹᏱ, ᎠᎹᏯ,\n  ᎠᎹᎹᏱ, ᎹᎠᏱ)", () => {
    expect run_command("a.py") == found("""
      a.py:2:1: prnt isn't defined here
        print (built in) is one slip away: one character is missing
          pr[]nt  nothing
          pr[i]nt  U+0069 LATIN SMALL LETTER I
        correction by hand: print (many words are one slip from a builtin, so this may be a coincidence)
      a.py:2:6: DᎹᏱ isn't defined here
        ᎠᎹᏱ (line 1) looks the same
          [D]ᎹᏱ  U+0044 LATIN CAPITAL LETTER D
          [Ꭰ]ᎹᏱ  U+13A0 CHEROKEE LETTER A
        correction: ᎠᎹᏱ
      a.py:2:11: ᎠᎹᏯ isn't defined here
        ᎠᎹᏱ (line 1) is one slip away: one character is different
          ᎠᎹ[Ꮿ]  U+13EF CHEROKEE LETTER YA
          ᎠᎹ[Ᏹ]  U+13F1 CHEROKEE LETTER YI
        correction: ᎠᎹᏱ
      a.py:3:3: ᎠᎹᎹᏱ isn't defined here
        ᎠᎹᏱ (line 1) is one slip away: one character is extra
          ᎠᎹ[Ꮉ]Ᏹ  U+13B9 CHEROKEE LETTER MA
          ᎠᎹ[]Ᏹ  nothing
        correction: ᎠᎹᏱ
      a.py:3:9: ᎹᎠᏱ isn't defined here
        ᎠᎹᏱ (line 1) is one slip away: two characters are swapped
          [ᎹᎠ]Ᏹ  U+13B9 CHEROKEE LETTER MA, U+13A0 CHEROKEE LETTER A
          [ᎠᎹ]Ᏹ  U+13A0 CHEROKEE LETTER A, U+13B9 CHEROKEE LETTER MA
        correction: ᎠᎹᏱ
      """)
  })
}

test "findings come in the file's order, and say why there's no correction" with scenarios {
  with_course([], () => {
    write_file("a.py", "\u{feff}def f(): Ꮢ\rR = Ꭱ = 1")
    expect run_command("a.py") == found("""
      a.py:1:10: Ꮢ isn't defined here
        R (line 2) looks the same
          [Ꮢ]  U+13D2 CHEROKEE LETTER SV
          [R]  U+0052 LATIN CAPITAL LETTER R
        Ꭱ (line 2) looks the same
          [Ꮢ]  U+13D2 CHEROKEE LETTER SV
          [Ꭱ]  U+13A1 CHEROKEE LETTER E
        no correction: 2 definitions fit
      a.py:2:5: Ꭱ looks like R (line 2), but is a different name
          [Ꭱ]  U+13A1 CHEROKEE LETTER E
          [R]  U+0052 LATIN CAPITAL LETTER R
        no correction: both are defined, so rename one by hand
      """)

    write_file("a.py", "from turtle import *\nR = Ꮢ\n")
    expect run_command("a.py").stdout.contains("no correction: an `import *` may define")
  })
}

test "a name with a tone mark and a last digit can have any attribute" with scenarios {
  attribute = each("join", "json", "e5")
  patch = """
    --- a/a.py
    +++ b/a.py
    @@ -1,3 +1,3 @@
     WORD = "osiyo"
     Ꭰ\u{301}1 = ", "
    -print(Ꭰ\u{301}1.{attribute}([ᎳORD]))
    +print(Ꭰ\u{301}1.{attribute}([WORD]))
    """

  with_lesson("WORD = \"osiyo\"\nᎠ\u{301}1 = \", \"\nprint(Ꭰ\u{301}1.{attribute}([ᎳORD]))", () => {
    outcome = run_command("--members --patch a.py")
    expect outcome.exit_code == 1 and outcome.stdout == "{patch}\n"
    expect outcome.stderr.contains("correction: WORD")
  })
}
