// Finds the code in what people write. Logs and job scripts go between lines of three backticks,
// and commands between single ones.

pub type Block = words(Text) | code(language: Text, text: Text)

const backtick = ascii_set("`")

// Every second piece is a command, which has the same number of backticks on each side.
pub fn pieces_of(text: Str) -> List<Text> {
  var pieces = List<Text>(), done = 0, at = 0
  while text.bytes[at..].find('`') is some(offset) {
    opening = at + offset
    at = text.bytes.skip(opening, backtick)
    (command, _) = text[at..].cut('`')
    closing = at + command.size
    if is_command(command) and text[closing..].starts_with(text[opening..at]) {
      pieces.push(text[done..opening])
      pieces.push(command)
      done = closing + (at - opening)
      at = done
    }
  }

  pieces.push(text[done..])
  pieces
}

// Tools quote names `like this', and what lies between two such backticks isn't a command.
fn is_command(text: Str) -> Bool {
  text.trim() == text and not text.has('\n') and not text.cut(' ').0.has('\'')
}

pub fn blocks_of(text: Str) -> List<Block> {
  var blocks = List<Block>(), lines = List<Text>()
  var language: Text? = none  // This is none outside a block of code.
  for line in text.lines() {
    if line.trim().strip_prefix("```") is some(rest) and not rest.has('`') and not rest.has(' ') {
      add_block(edit blocks, language, lines)
      lines.clear()

      // Only a plain word on an opening fence names a language. Anything else is the next line.
      is_named = language is none and rest.bytes.all(it => it is 'a'..='z' | '0'..='9' | '+')
      language = if language is not none { none } else if is_named { Text(rest) } else { Text("") }
      if not is_named and not rest.is_empty() { lines.push(rest) }
    } else {
      lines.push(line)
    }
  }

  add_block(edit blocks, language, lines)
  blocks
}

fn add_block(edit blocks: List<Block>, language: Text?, lines: [Text]) {
  first = lines.find_where(line => not line.is_blank()) else {
    // With no code after it, the word on the fence was the code.
    if language is some(word) and not word.is_empty() { blocks.push(:code("", word)) }
    return
  }

  blocks.push(match language {
    some(name) => :code(name, lines.join("\n"))
    none => :words(lines[first..].join("\n").trim_end())
  })
}
