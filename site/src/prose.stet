// Draws what people write. Logs and job scripts go between lines of three backticks, and commands
// between single ones. Everything else is shown just as it was typed.
import extra/code_view

type Block = words(Text) | code(language: Text, text: Text)

pub view Prose(text: Str) {
  <div class="prose">
    for i, block in blocks_of(text) key i {
      match block {
        :words(words) => <p><Inline text={words}/></p>
        :code(language, code) => <code_view.Code
          text={code}
          language={language}
          line_numbers={false}
        />
      }
    }
  </div>
}

// Text in which backticks mark a command.
pub view Inline(text: Str) {
  for i, piece in pieces_of(text) key i {
    if i % 2 == 1 { <code>{piece}</code> } else { {piece} }
  }
}

// Every second piece is code. Tools quote names `like this', so unpaired backticks are left alone.
fn pieces_of(text: Str) -> List<Text> {
  pieces = text.split('`').list().map(piece => Text(piece))
  if pieces.size % 2 == 1 { pieces } else { [Text(text)] }
}

fn blocks_of(text: Str) -> List<Block> {
  var blocks = List<Block>(), lines = List<Text>()
  var language: Text? = none  // This is none outside a block of code.
  for line in text.lines() {
    if line.trim().strip_prefix("```") is some(rest) and not rest.has('`') and not rest.has(' ') {
      add_block(edit blocks, language, lines.join("\n"))
      lines.clear()
      language = if language is none { Text(rest) } else { none }
    } else {
      lines.push(line)
    }
  }

  add_block(edit blocks, language, lines.join("\n"))
  blocks
}

fn add_block(edit blocks: List<Block>, language: Text?, text: Str) {
  if text.is_blank() { return }
  blocks.push(if language is some(name) { :code(name, text) } else { :words(text.trim()) })
}
