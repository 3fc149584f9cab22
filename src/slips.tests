fn slip_in(typed: Str, meant: Str) -> Slip? { between(typed.char_list(), meant.char_list()) }

test slip_in {
  "ᎣᏏᏯ", "ᎣᏏᏲ"    => Slip { kind: :wrong, at: 2 }
  "oᏏᏲ", "ᎣᏏᏲ"    => Slip { kind: :wrong, at: 0 }
  "prnt", "print" => Slip { kind: :missing, at: 2 }
  "word", "words" => Slip { kind: :missing, at: 4 }
  "worrd", "word" => Slip { kind: :extra, at: 3 }
  "wodr", "word"  => Slip { kind: :swapped, at: 2 }
  "word", "word"  => none
  "dorw", "word"  => none
  "owdr", "word"  => none
  "wo", "word"    => none
  "", ""          => none
}
