// Each is a piece, how many of it a text may have before it's folded, and what goes around them.
table Limit     | before: Str | piece: Str      | most: Int | after: Str {
  blocks        | ""          | "```\na\n```\n" | 100       | ""
  commands      | ""          | "`a` "          | 1_000     | ""
  lines         | ""          | "a\n"           | 2_000     | ""
  blank_lines   | "a"         | "\n"            | 1_999     | "a"
  marks         | "a"         | "\u{301}"       | 30        | ""
  marks_in_code | "```\na"    | "\u{301}"       | 30        | "\n```"
  long_line     | "```\n"     | "א"             | 1_000     | "\n```"
}

test "a text is folded just when it's past a limit" {
  limit = each(Limit.all)
  expect not is_extreme("{limit.before}{limit.piece.repeat(limit.most)}{limit.after}")
  expect is_extreme("{limit.before}{limit.piece.repeat(limit.most + 1)}{limit.after}")
}

test "ordinary words and logs aren't folded, at any length or in any language" {
  words = each(
    "It hangs. ",
    "Il s'arre\u{302}te. ",
    "作业挂起了。",
    "توقفت المهمة. ",
    "कार्य रुक गया। ",
    "👩‍💻 ",
  )
  times = 19_990 / (words.char_count() + 1)
  expect not is_extreme(words.repeat(times))
  expect not is_extreme("```\n{"{words}\n".repeat(times)}```")
}

test "a batch of the longest ordinary replies or logs is drawn all at once" {
  text = each("It hangs. ".repeat(2_000), "```\n{"step 1: ok\n".repeat(1_800)}```")
  expect not are_too_much(List.filled(100, text))
}

test "an excerpt is one short line, which begins at the first word" {
  expect excerpt("{"\n".repeat(999)}It\n\n  hangs.") == "It hangs."
  expect excerpt("é".repeat(20_000)) == "é".repeat(150)
}
