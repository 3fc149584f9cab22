import ./helpers { names_in }

// Writes `typed>meant` for a correction, and otherwise `typed?` and the definitions that fit.
fn suspects_in(source: Str) -> Text {
  names = names_in(source)
  find(names, Table.standard()).suspects
    .map(suspect => match suspect.verdict {
      :meant(only) => "{suspect.use.word.spelling}>{names.definitions[only.id].spelling}"
      :several_fit | :may_have_others => "{suspect.use.word.spelling}?"
        + suspect.candidates.map(each => names.definitions[each.id].spelling).join(",")
    })
    .join(" ")
}

test "a lookalike is corrected toward the definition, in either script" {
  expect suspects_in("CAT = 1\nᏟᎪᎢ") == "ᏟᎪᎢ>CAT"
  expect suspects_in("ᎠᎹ = 1\nDᎹ") == "DᎹ>ᎠᎹ"
  expect suspects_in("Ꭺ = B = 1\nA") == "A>Ꭺ"
  expect suspects_in("Ꭲrue\nᏙalueᎬrror") == "Ꭲrue>True ᏙalueᎬrror>ValueError"
}

test "one slip is corrected, and two aren't" {
  expect suspects_in("ᎣᏏᏲ = 1\nᎣᏏ, oᏏᏲ, ᎣᏲᏏ, ᎣᏏᏏᏲ") == "ᎣᏏ>ᎣᏏᏲ oᏏᏲ>ᎣᏏᏲ ᎣᏲᏏ>ᎣᏏᏲ ᎣᏏᏏᏲ>ᎣᏏᏲ"
  expect suspects_in("ᎣᏏᏲ = CAT = 1\noᏏy, ᏟATS") == ""
}

test "a one-character name is never a slip" { expect suspects_in("Ꮻ = ᏩᏙ = 1\nᏩ, ᏫᎹ, _") == "" }

test "marks don't make a name long enough for a slip, but they can be the slip" {
  // Two tone marks, a variation selector and a mark that takes up space.
  mark = each("\u{301}", "\u{331}", "\u{fe0f}", "\u{903}")
  expect suspects_in("Ꭰ{mark} = 1\nᎹ{mark}, Ꭰ\u{300}, Ꭰ{mark}\u{300}, Ꭰ{mark}Ꮉ, ᎠᎹ") == ""
  expect suspects_in("ᎠᎹ = 1\nᎠ{mark}") == ""
  expect suspects_in("Ꭰ{mark} = 1\nD{mark}") == "D{mark}>Ꭰ{mark}"

  (typed, meant) = each((mark, ""), ("", mark), (mark, "\u{300}"))
  expect suspects_in("ᎠᎹ{meant} = 1\nᎠᎹ{typed}") == "ᎠᎹ{typed}>ᎠᎹ{meant}"
}

test "an accented letter is split however it was typed, and every whole slip is still one" {
  typed = each("am\u{e1}", "ama\u{301}", "am\u{ff41}\u{301}")
  meant = each("ama\u{30b}", "amv\u{301}", "ama\u{301}\u{323}", "am\u{301}a", "ame", "am")
  expect suspects_in("{meant} = 1\n{typed}") == "{typed}>{meant}"
}

test "splitting makes no name long enough, splits no Korean syllable, and allows one slip" {
  expect suspects_in("a\u{30b} = v\u{301} = ab = 1\n\u{e1}") == ""
  expect suspects_in("각아\u{301} = 1\n가가\u{301}") == ""
  expect suspects_in("ama\u{30b} = 1\nam\u{1ea1}\u{301}, \u{e1}m\u{e1}") == ""
  expect suspects_in("ᎠᎹ\u{301}\u{300} = 1\nᎠᎹ\u{300}\u{302}") == ""
}

test "an update and a declaration are uses" {
  expect suspects_in("SUM = 0\nᏚUM += 1\ndel ᏚUM\ndef f(): global ᏚUM") == "ᏚUM>SUM ᏚUM>SUM ᏚUM>SUM"
}

test "there's no correction when several definitions fit" {
  expect suspects_in("R = Ꭱ = 1\nᏒ") == "Ꮢ?R,Ꭱ"
  expect suspects_in("CAT = HAT = 1\nᏟAT") == "ᏟAT?CAT,HAT"
  expect suspects_in("pant = 1\nprnt") == "prnt?pant,print"
}

test "only a visible definition counts" {
  expect suspects_in("def f(CAT): pass\nᏟAT") == ""
  expect suspects_in("CAT = 1\ndef f(HAT): pass\nᏟAT") == "ᏟAT>CAT"
  expect suspects_in("class C:\n  CAT = 1\n  def f(): ᏟAT") == ""
  expect suspects_in("__CAT = 1\nclass C: __ᏟAT") == ""
}

test "a name that's assigned twice, or hides another, is one definition" {
  expect suspects_in("CAT = 1\ndef f(CAT):\n  CAT = 2\n  ᏟAT") == "ᏟAT>CAT"
}

test "a use that has a definition is left alone" {
  expect suspects_in("CAT = ᏟAT = HAT = 1\nCAT, ᏟAT, HAT, \u{ff23}AT") == ""
  expect suspects_in("sums = total = 1\ndef f(totals): total += sum") == ""
  expect suspects_in("class C:\n  def f(): __class__, __file__, exit") == ""
}

// Python forbids this `:=`, but 3.11 misses it, and makes ᎠᎹ a local of f that's never assigned.
test "a := that sets a loop's variable doesn't make an outer variable look undefined" {
  loops = "[0 for _ in 'a' if [ᎠᎹ := 1 for _ in 'a'] for ᎠᎹ in 'b']"
  expect suspects_in("ᎠᎹ = DᎹ = 1\ndef f(): {loops}, ᎠᎹ") == ""
}

test "an undefined name isn't flagged for its script" {
  expect suspects_in("CAT = 1\nᏣᎳᎩ, ᎠOG, ᏣᎳᎩ_word") == ""
}

test "after a star import, only lookalikes are reported, and none is corrected" {
  expect suspects_in("from turtle import *\nCAT = 1\nfd(HAT, ᏟAT)") == "ᏟAT?CAT"
}
