// One text in a thread, or the line that stands in its place once it's removed.
import ../../src/texts { Content, ShownText }
import ./prose { Prose }

pub view ThreadText(text: ShownText) {
  match text.content {
    :words(words) => if not words.is_blank() { <Prose text={words}/> }
    :removed(_, _) => <p class="muted removed-line">{plain_text(text.content)}</p>
  }
}

pub fn plain_text(content: Content) -> Text {
  match content {
    :words(words) => words
    :removed(is_by_author, reason) => {
      line = if is_by_author { "Removed by its author." } else { "Removed by staff." }
      if reason.is_blank() { line } else { "{line} Reason: {reason}" }
    }
  }
}
