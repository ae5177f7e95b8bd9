// How hard a text is for a browser to draw. Anyone can write in anyone's thread, so no text may
// cost its readers much until they come to it.
//
// Effort is in units of about 50 microseconds, which is the most that one character has been seen
// to take. The figures come from Chromium, and slow/drawn_floods.mjs checks them.
import unicode
import ./blocks { blocks_of, pieces_of }

const most_at_once = 20_000  // about a second

// An unusual character takes one unit, and so does each command or run of words between commands.
const units_per_code_block = 30
const lines_per_unit = 4              // outside code
const highlighted_bytes_per_unit = 4  // in code that names its language
const bytes_per_unit = 200            // of any kind

// Whether these texts are too much to draw all at once.
pub fn are_too_much(texts: [Text]) -> Bool { texts.sum(effort_of) > most_at_once }

// A hundred texts that are light, which is a batch of replies, are never too much.
pub fn is_light(text: Str) -> Bool { effort_of(text) <= most_at_once / 100 }

fn effort_of(text: Str) -> Int {
  parts = blocks_of(text).sum(block => match block {
    :words(words) => pieces_of(words).size + words.lines().size / lines_per_unit
    :code(language, code) => {
      highlighting = if language.is_empty() { 0 } else { code.size / highlighted_bytes_per_unit }
      units_per_code_block + highlighting
    }
  })

  parts + count_unusual(text) + text.size / bytes_per_unit
}

// Any character but plain ASCII may need another font, another direction or joining to the next.
fn count_unusual(text: Str) -> Int {
  var count = 0
  for character in text.chars {
    if character is not '\n' | ' '..='~' { count += 1 }
  }

  count
}

// Whether even this one text would be too slow or too tall. README.md gives these limits.
pub fn is_extreme(text: Str) -> Bool {
  var code_blocks = 0, commands = 0, lines = 0
  for block in blocks_of(text) {
    match block {
      :code(_, code) => {
        // Code doesn't wrap, so a screenful could hold many such lines.
        if code.lines().any(line => count_unusual(line) > 1_000) { return true }
        code_blocks += 1
      }
      :words(words) => {
        commands += pieces_of(words).size / 2
        lines += words.lines().size
      }
    }
  }

  code_blocks > 100 or commands > 1_000 or lines > 2_000 or has_pile_of_marks(text)
}

// Marks take no room, so a screenful of texts can hold any number of them.
fn has_pile_of_marks(text: Str) -> Bool {
  var piled = 0
  for character in text.chars {
    is_mark = character > '~' and unicode.char_width(character) == 0
    piled = if is_mark { piled + 1 } else { 0 }
    if piled > 30 { return true }
  }

  false
}

// How a text begins, on one line.
pub fn excerpt(text: Str) -> Text { text.words().list().join(" ").first_bytes(300) }
