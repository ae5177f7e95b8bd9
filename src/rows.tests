type Word = which | queue | node

table Gap     | text: Str {
  space       | " "
  spaces      | " \t "
  no_break    | "\u{a0}"
  narrow      | "\u{202f}"
  ideographic | "\u{3000}"
}

// None of these can be seen.
table Mark      | text: Str {
  nothing       | ""
  zero_width    | "\u{200b}"
  soft_hyphen   | "\u{ad}"
  left_to_right | "\u{200e}"
}

data Styling { is_capitals: Bool, mark: Mark, gap: Gap }

fn typed(words: [(Word, Styling)]) -> Text {
  pieces = words.map(((word, style)) => {
    letters = if style.is_capitals { word.name.upper_ascii() } else { Text(word.name) }
    "{style.mark.text}{style.gap.text}{letters}{style.mark.text}"
  })

  pieces.join("")
}

test "names read the same just if they have the same words" (
  words: List<(Word, Styling)>,
  other: List<Word>,
) {
  plain = words.map(it => it.0)
  expect read_the_same(typed(words), plain.map(it => it.name).join(" "))
  expect read_the_same(typed(words), other.map(it => it.name).join(" ")) == (other == plain)
}
