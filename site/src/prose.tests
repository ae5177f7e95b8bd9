test "code keeps its indentation and its blank lines" {
  expect blocks_of("It says:\n```bash\n  a\n\nb\n```\nWhy?")
    == [:words("It says:"), :code("bash", "  a\n\nb"), :words("Why?")]
}

test "a block that's never closed runs to the end" {
  expect blocks_of("```\nkilled") == [:code("", "killed")]
}

test "words on the same line as a fence aren't lost" {
  expect blocks_of("```srun: error```") == [:words("```srun: error```")]
  expect blocks_of("```out of memory") == [:words("```out of memory")]
}

test "only paired backticks mark a command" {
  expect pieces_of("Run `quota -s` first") == ["Run ", "quota -s", " first"]
  expect pieces_of("undefined reference to `main'") == ["undefined reference to `main'"]
}
