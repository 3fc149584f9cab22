test "each range is replaced, whatever its size" {
  edits = [
    Edit { start: 0, end: 3, replacement: "A" },
    Edit { start: 3, end: 4, replacement: "" },
    Edit { start: 7, end: 8, replacement: "Ꭰ" },
  ]

  expect apply("Ꭺ+ = D", edits) == "A = Ꭰ".bytes
  expect apply("Ꭺ+ = D\r\n", edits) == "A = Ꭰ\r\n".bytes
}

test "with no edits, nothing changes" (source: List<u8>) { expect apply(source, []) == source }
