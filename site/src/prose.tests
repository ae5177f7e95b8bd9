test "code keeps its indentation and its blank lines" {
  expect blocks_of("It says:\n```bash\n  a\n\nb\n```\nWhy?")
    == [:words("It says:"), :code("bash", "  a\n\nb"), :words("Why?")]
}

test "a block that's never closed runs to the end" {
  expect blocks_of("```\nkilled") == [:code("", "killed")]
}

test "words on the same line as a fence aren't lost" {
  expect blocks_of("```srun: error```") == [:words("```srun: error```")]
  expect blocks_of("```out of memory") == [:words("```out of memory")]
}

test "only paired backticks mark a command" {
  expect pieces_of("Run `quota -s` first") == ["Run ", "quota -s", " first"]
  expect pieces_of("undefined reference to `main'") == ["undefined reference to `main'"]
}

test "a single word that touches a fence isn't lost" {
  expect blocks_of("```Killed") == [:code("", "Killed")]
  expect blocks_of("```killed") == [:code("", "killed")]
  expect blocks_of("```\nlog\n```Thanks!") == [:code("", "log"), :words("Thanks!")]
  expect blocks_of("```#!/bin/bash\nsrun a\n```") == [:code("", "#!/bin/bash\nsrun a")]
}

test "a pasted table keeps the indentation of its first line" {
  expect blocks_of("\n  JOBID\n    417\n") == [:words("  JOBID\n    417")]
}

test "two names that a tool has quoted aren't taken for a command" {
  error = each("reference to `foo'\nreference to `bar'", "cannot move `a' to `b'", "empty: ``")
  expect pieces_of(error) == [error]
}
