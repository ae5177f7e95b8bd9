// A text is the body of an opening post, the words of a message, or an answer. In its thread it
// goes by `body_id`, or by its message's or its detail's id.
import calls
import server/backend { User }
import ./access
import ./state { State }

pub const body_id = "body"

pub data SavedText { author_id: Text, words: Text }

pub fn find(db: State, id: Str, text_id: Str) -> SavedText {
  thread = db.threads.get(id) else fail calls.not_found("There's no such thread.")
  text = if db.messages.get((id, text_id)) is some(message) {
    SavedText { author_id: message.author_id, words: message.text }
  } else if text_id == body_id {
    SavedText { author_id: thread.asker_id, words: thread.problem.body }
  } else {
    SavedText { author_id: thread.asker_id, words: db.details.get((id, text_id))?.answer else "" }
  }

  if text.words.is_blank() { fail calls.not_found("There's no such text.") }
  text
}

// `reason` is empty if there was none, or if it isn't for this reader.
pub type Content = words(Text) | removed(is_by_author: Bool, reason: Text)

pub data ShownText { id: Text, content: Content, is_own: Bool, may_remove: Bool, may_restore: Bool }

// Every text on a thread's screen comes through here. Not even staff are sent one that's removed,
// until they ask for it.
pub fn shown(db: State, user: User, id: Str, text_id: Str, text: SavedText) -> ShownText {
  removal = db.removed_texts.get((id, text_id))
  is_theirs = access.is_staff_or_author(user, text.author_id)
  content: Content = match removal {
    none => :words(text.words)
    some(it) => :removed(it.by_id == text.author_id, if is_theirs { it.reason } else { "" })
  }

  ShownText {
    id: text_id,
    content,
    is_own: text.author_id == user.id,
    may_remove: is_theirs and removal is none and not text.words.is_blank(),
    may_restore: access.is_staff(user) and removal is not none,
  }
}
