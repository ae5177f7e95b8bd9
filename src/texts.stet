// A text is the body of an opening post, the words of a message, or an answer. In its thread it
// goes by `body_id`, or by its message's or its detail's id.
import calls
import server/backend { User }
import ./access
import ./roles { Role }
import ./rows { PartKey }
import ./state { State }

pub const body_id = "body"

pub data SavedText { author_id: Text, words: Text }

pub fn find(db: State, id: Str, text_id: Str) -> SavedText {
  claim succeeds == (author_of(db, id, text_id) is not none)
  claim if succeeds { author_of(db, id, text_id) == result.author_id }

  thread = db.threads.get(id) else fail calls.not_found("There's no such thread.")
  text = if db.messages.get((id, text_id)) is some(message) {
    SavedText { author_id: message.author_id, words: message.text }
  } else if text_id == body_id {
    SavedText { author_id: thread.asker_id, words: thread.problem.body }
  } else {
    SavedText { author_id: thread.asker_id, words: db.details.get((id, text_id))?.answer else "" }
  }

  if text.words.is_blank() { fail calls.not_found("There's no such text.") }
  text
}

// `reason` is empty if there was none, or if it isn't for this reader.
pub type Content = words(Text) | removed(is_by_author: Bool, reason: Text)

pub data ShownText { id: Text, content: Content, is_own: Bool, may_remove: Bool, may_restore: Bool }

// Every text on a thread's screen comes through here. Not even staff are sent one that's removed,
// until they ask for it.
pub fn shown(db: State, user: User, id: Str, text_id: Str, text: SavedText) -> ShownText {
  claim shows(db, user, (id, text_id), text.author_id, text.words, result.content)

  removal = db.removed_texts.get((id, text_id))
  is_theirs = access.is_staff_or_author(user, text.author_id)
  content: Content = match removal {
    none => :words(text.words)
    some(it) => :removed(it.by_id == text.author_id, if is_theirs { it.reason } else { "" })
  }

  ShownText {
    id: text_id,
    content,
    is_own: text.author_id == user.id,
    may_remove: is_theirs and removal is none and not text.words.is_blank(),
    may_restore: access.is_staff(user) and removal is not none,
  }
}

// ## The rules, in terms of the saved rows

// Returns none if there's no such text, or it has no words.
pub spec fn author_of(db: State, id: Str, text_id: Str) -> Text? {
  thread = db.threads.row(id) else return none
  if db.messages.row((id, text_id)) is some(message) {
    return if message.text.is_blank() { none } else { message.author_id }
  }

  is_askers = text_id == body_id or db.details.row((id, text_id))?.answer is not none
  if is_askers { thread.asker_id } else { none }
}

// Whether `content` is just what this user should be sent of a text.
pub spec fn shows(
  db: State,
  user: User,
  key: PartKey,
  author_id: Str,
  words: Str,
  content: Content,
) -> Bool {
  match (db.removed_texts.row(key), content) {
    (none, :words(sent)) => sent == words
    (some(removal), :removed(is_by_author, reason)) => {
      is_told = user.role >= Role.staff.rank() or user.id == author_id
      is_by_author == (removal.by_id == author_id)
        and reason == (if is_told { removal.reason[..] } else { "" })
    }
    else => false
  }
}
