test "code keeps its indentation and its blank lines" {
  expect blocks_of("It says:\n```bash\n  a\n\nb\n```\nWhy?")
    == [:words("It says:"), :code("bash", "  a\n\nb"), :words("Why?")]
}

test "a block that's never closed runs to the end" {
  expect blocks_of("```\nkilled") == [:code("", "killed")]
}

test "words on the same line as a fence aren't lost" {
  expect blocks_of("```srun: error```") == [:words("```srun: error```")]
  expect blocks_of("```out of memory") == [:words("```out of memory")]
}

test "only paired backticks mark a command" {
  expect pieces_of("Run `quota -s` first") == ["Run ", "quota -s", " first"]
  expect pieces_of("undefined reference to `main'") == ["undefined reference to `main'"]
}

test "a single word that touches a fence isn't lost" {
  expect blocks_of("```Killed") == [:code("", "Killed")]
  expect blocks_of("```killed") == [:code("", "killed")]
  expect blocks_of("```\nlog\n```Thanks!") == [:code("", "log"), :words("Thanks!")]
  expect blocks_of("```#!/bin/bash\nsrun a\n```") == [:code("", "#!/bin/bash\nsrun a")]
}

test "a pasted table keeps the indentation of its first line" {
  expect blocks_of("\n  JOBID\n    417\n") == [:words("  JOBID\n    417")]
}

test "two names that a tool has quoted aren't taken for a command" {
  error = each("reference to `foo'\nreference to `bar'", "cannot move `a' to `b'", "empty: ``")
  expect pieces_of(error) == [error]
}

type Line = fence | fence_and_word | fence_and_words | word | indented | blank

test "wherever the fences are, every word is shown once and in order" (lines: List<Line>) {
  var text = ""
  for i, line in lines {
    text.add(match line {
      :fence => "```\n"
      :fence_and_word => "```w{i}\n"
      :fence_and_words => "```w{i} x{i}\n"
      :word => "w{i}\n"
      :indented => "  w{i}\n"
      :blank => "\n"
    })
  }

  shown = blocks_of(text).map(block => match block {
    :words(words) => words
    :code(language, code) => "{language} {code}"
  })

  expect words_of(shown.join(" ")) == words_of(text)
}

fn words_of(text: Str) -> Text { text.replace("`", " ").words().list().join(" ") }

// What each is typed as, and how it should look with its code in braces.
table Phrase     | typed: Str     | shown: Str {
  word           | "isn't "       | "isn't "
  line_break     | "\n"           | "\n"
  command        | "`quota -s` "  | "\{quota -s} "
  quoting        | "`grep 'x'`, " | "\{grep 'x'}, "
  tripled        | "```ls``` "    | "\{ls} "
  quoted_name    | "`main' "      | "`main' "
  in_parentheses | "(`/tmp') "    | "(`/tmp') "
}

test "commands are marked and all else is as typed, whatever is beside it" (phrases: List<Phrase>) {
  var shown = ""
  for i, piece in pieces_of(phrases.map(it => it.typed).join("")) {
    shown.add(if i % 2 == 1 { "\{{piece}}" } else { piece })
  }

  expect shown == phrases.map(it => it.shown).join("")
}
