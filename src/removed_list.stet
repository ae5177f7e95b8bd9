// The staff's list of what's removed, which is sent a page at a time.
import fields
import extra/data_table { Query, ServerPage }
import server/backend { Staff }
import ./account
import ./rows { Removal }
import ./state { State }
import ./texts { body_id }

pub type Kind = thread | body | reply | closing_note | answer

// `text_id` is none for a whole thread. `title` is the thread's.
pub data ListedRemoval {
  thread_id: Text,
  text_id: Text?,
  kind: Kind,
  title: Text,
  author: Text,
  removed_by: Text,
  at: Moment,
  reason: Text,
}

pub ListedRemoval is fields.Fields

data Found { thread_id: Text, text_id: Text?, removal: Removal }

export query list(_: Staff, db: State, query: Query) -> ServerPage<ListedRemoval> {
  var found = List<Found>()
  for row in db.removed_texts.all() {
    (thread_id, text_id) = row.key()
    found.push(Found { thread_id, text_id, removal: row.value() })
  }

  for row in db.threads.all_by(it => it.removed) {
    removal = row.read(thread => thread.removal) else panic("the index only has removed threads")
    found.push(Found { thread_id: row.key(), text_id: none, removal })
  }

  found.sort_by(it => it.removal.at)
  found.reverse()
  page = query.page_of(found)
  ServerPage { rows: page.rows.map(it => listed(db, it)), total: page.total, query }
}

fn listed(db: State, found: Found) -> ListedRemoval {
  Found { thread_id, text_id, removal } = found
  thread = db.threads.get(thread_id) else panic("a thread is never deleted")
  author_id = text_id.map(it => texts.find(db, thread_id, it).author_id) else thread.asker_id
  ListedRemoval {
    thread_id,
    text_id,
    kind: text_id.map(it => kind_of(db, thread_id, it)) else :thread,
    title: thread.problem.title,
    author: account.name_of(db, author_id),
    removed_by: account.name_of(db, removal.by_id),
    at: removal.at,
    reason: removal.reason,
  }
}

fn kind_of(db: State, thread_id: Str, text_id: Str) -> Kind {
  match db.messages.get((thread_id, text_id))?.event {
    some(:closed) => :closing_note
    some(_) => :reply
    none => if text_id == body_id { :body } else { :answer }
  }
}
