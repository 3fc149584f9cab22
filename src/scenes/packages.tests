// A package's __init__.py, which gets names from its modules.
import server/scenarios { CommandResult, run_command, write_file }
import /src/main { found, with_course }

// Returns the last line of the report on this unit/__init__.py.
fn advice_in_package(init: Str, options: Str = "") -> Text {
  write_file("unit/__init__.py", init)
  run_command("{options}unit").stdout.lines().last() else ""
}

test "a package's own import defines its module's name" with scenarios {
  init = "from .card import Card\nprint(card.LIMIT)"
  card = "LIMIT = 3\n\nclass Card:\n    LIMIT = 10"
  with_course([("unit/__init__.py", init), ("unit/card.py", card)], () => {
    expect run_command("{each("", "--members ")}--patch unit") == CommandResult {}
  })
}

test "in a package, a mere slip is left to me and a lookalike is patched" with scenarios {
  init = """
    from unit.card import Card
    from .hand.deck import deal
    print(card.LIMIT)
    print(Ꮒand.SIZE)
    """

  with_course([("unit/__init__.py", init)], () => {
    expect run_command("unit/__init__.py") == found("""
      unit/__init__.py:3:7: card isn't defined here
        Card (line 1) is one slip away: one character is different
          [c]ard  U+0063 LATIN SMALL LETTER C
          [C]ard  U+0043 LATIN CAPITAL LETTER C
        correction by hand: Card (a package's modules can supply names here)
      unit/__init__.py:4:7: Ꮒand isn't defined here
        hand (line 2) looks the same
          [Ꮒ]and  U+13C2 CHEROKEE LETTER NI
          [h]and  U+0068 LATIN SMALL LETTER H
        correction: hand
      """)
  })
}

test "a lookalike isn't patched if the package's own import may define it" with scenarios {
  loading = each("import unit.ᏟAT", "from unit.ᏟAT import x", "from . import ᏟAT as x")
  with_course([("unit/words.py", "ᏟAT = 1")], () => {
    expect advice_in_package("{loading}\nCAT = 1\nᏟAT").contains("a package's modules")
    expect advice_in_package("{loading}\nfrom .words import CAT", "--members ")
      .contains("it also names a variable here")
    expect advice_in_package("from other.ᏟAT import x\nCAT = 1\nᏟAT") == "  correction: CAT"
  })
}

test "a lookalike that an import may define holds back no other" with scenarios {
  lessons = [
    ("unit/__init__.py", "from unit.ᏟAT import x\nCAT = DOG = 1\nprint(ᏟAT.x, ᎠOG)"),
    ("unit/ᏟAT.py", "x = 2"),
  ]
  with_course(lessons, () => {
    expect run_command("unit") == found("""
      unit/__init__.py:3:7: ᏟAT isn't defined here
        CAT (line 2) looks the same
          [Ꮯ]AT  U+13DF CHEROKEE LETTER TLI
          [C]AT  U+0043 LATIN CAPITAL LETTER C
        correction by hand: CAT (a package's modules can supply names here)
      unit/__init__.py:3:14: ᎠOG isn't defined here
        DOG (line 2) looks the same
          [Ꭰ]OG  U+13A0 CHEROKEE LETTER A
          [D]OG  U+0044 LATIN CAPITAL LETTER D
        correction: DOG
      """)
  })
}

test "only a file called __init__.py is a package, in whichever folder" with scenarios {
  lesson = "from .card import Card\ncard"
  with_course([("__init__.py", lesson), ("my__init__.py", lesson)], () => {
    expect run_command(each("__init__.py", "./__init__.py", "/here/__init__.py")).exit_code == 0
    expect run_command("my__init__.py").stdout.ends_with("  correction: Card\n")
  })
}

test "a stray, a builtin or a later definition is named before a package's modules" with scenarios {
  with_course([], () => {
    expect advice_in_package("cards = 1\ncard").contains("a package's modules")
    expect advice_in_package("cards = 1\ncard, screen").contains("screen on line 2")
    expect advice_in_package("prnt").contains("a coincidence")
    expect advice_in_package("Ꮯard\nfrom .Card import x").contains("only further on")
    expect advice_in_package("Ꮯard\ndef f(): from .Card import x") == "  correction: Card"
  })
}

test "a package's reason comes before an unchecked import, which may be of its own module"
    with scenarios {
  with_course([], () => {
    expect advice_in_package("from random import chоice\nchоic").contains("a package's modules")
    expect advice_in_package("from random import chоice\nchoice").contains("check the spelling")
    expect advice_in_package("from .cаrd import deal\ncard").contains("check the spelling")
  })
}
