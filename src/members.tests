import ./helpers { course_of }

// Writes `typed>meant` for a correction. Otherwise it writes `typed?` if several members fit, or
// `typed*` if the owner is open, and the members that fit.
fn suspects_in(quiz: Str, words: Str = "", kit: Str = "") -> Text {
  found = find(course_of(quiz, words, kit), Table.standard())
  found.suspects
    .map(suspect => {
      sign = match suspect.verdict {
        :meant(_) => ">"
        :several_fit => "?"
        :may_have_others => "*"
      }

      fitting =
        suspect.candidates.map(each => found.owners[suspect.owner].members[each.id].spelling)
      "{suspect.use.word.spelling}{sign}{fitting.join(",")}"
    })
    .join(" ")
}

test "a use is compared with its owner's members alone" {
  quiz = "import words, kit\nHAT = 1\nwords.ᏟAT, words.CTA, words.CAT, words.prnt, kit.ᏟAT"
  expect suspects_in(quiz, "CAT = 1") == "ᏟAT>CAT CTA>CAT"
  expect suspects_in("def f(CAT, HAT): pass\nf(ᏟAT=1)") == "ᏟAT?CAT,HAT"
}

test "a member's use isn't flagged for its script, or for another spelling of the member" {
  expect suspects_in("import words\nwords.ᎣᏏᏲ, words.\u{ff23}AT, words.Ꮉ", "CAT = Ꭰ = 1") == ""
}

test "names that begin with two underscores aren't compared" {
  quiz = "import words\nwords.__ᏟAT, words._CAT, words.__DOG"
  expect suspects_in(quiz, "__CAT = _DOG = 1") == ""
  expect suspects_in("class C:\n  def f(s): s.__a = s._C__b = s._C__a") == ""
}

test "a file that can make members opens its own owners, and those that it uses" {
  making = each("from os import *", "exec", "globals", "locals", "vars", "def f(): setattr")
  (quiz, words) = ("import words\nwords.ᏟAT, words.CTA\n", "CAT = 1\n")
  expect suspects_in(quiz + making, words) == "ᏟAT*CAT"
  expect suspects_in(quiz, words + making) == "ᏟAT*CAT"
  expect suspects_in(quiz, words, making) == "ᏟAT>CAT CTA>CAT"
  expect suspects_in(quiz, words + "def f(setattr): setattr") == "ᏟAT>CAT CTA>CAT"
}

test "an attribute that any file sets opens an owner to that name, but not as a keyword" {
  quiz = "import words\nfrom words import ᏟAT as a\nwords.ᏟAT, words.CᎪT, words.f(ᏟAT=1)"
  words = "CAT = 1\ndef f(CAT): pass"
  kit = each("a().ᏟAT = 1", "class C: ᏟAT = 1", "class C:\n  def ᏟAT(): pass")
  expect suspects_in(quiz, words, kit) == "ᏟAT*CAT CᎪT>CAT ᏟAT*CAT ᏟAT>CAT"
  expect not suspects_in(quiz, words, "ᏟAT = 1\na.ᏟAT += 1\ndel a.ᏟAT").contains("*")
}

test "an open owner's lookalike is shown with every member that fits" {
  expect suspects_in("def f(CAT, HAT, **a): pass\nf(ᏟAT=1, BAT=1)") == "ᏟAT*CAT,HAT"
}
