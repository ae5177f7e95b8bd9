// The list of threads, which is searched, filtered and sent a page at a time.
import calls
import fields
import text_search
import extra/data_table { Query, ServerPage }
import server/backend { User }
import ./account
import ./rows { Problem, Status, Thread }
import ./state { State }
import ./texts { body_id }
import ./topics

pub data ListedThread {
  key id: Text,
  title: Text,
  asker: Text,
  topic: Text,
  status: Status,
  active_at: Moment,
}

pub ListedThread is fields.Fields

export query list(user: User, db: State, query: Query) -> ServerPage<ListedThread> {
  claim if succeeds {
    every shown in result.rows { db.threads.row(shown.id)?.removal is none }
  }

  check_size(query)
  filter = Filter(query, user.id)
  var found = List<ListedThread>()
  for row in db.threads.all() {
    thread = row.value()
    if filter.matches(db, row.key(), thread) { found.push(listed(db, row.key(), thread)) }
  }

  found.sort_by(thread => thread.active_at)
  if query.order("-active_at").is_descending { found.reverse() }
  query.page_of(found)
}

// The time to read a Query grows with the square of its size, so this has to come first.
fn check_size(query: Query) {
  if query.search.char_count() > 2_000 { fail calls.invalid("Search for up to 2,000 characters.") }
  if query.filter.size + query.sort.size > 10_000 { fail calls.invalid("Choose fewer filters.") }
}

fn listed(db: State, id: Str, thread: Thread) -> ListedThread {
  ListedThread {
    id,
    title: thread.problem.title,
    asker: account.name_of(db, thread.asker_id),
    topic: topics.find(db, thread.topic_id).name,
    status: thread.status,
    active_at: thread.active_at,
  }
}

// A part that's empty lets through every thread that isn't removed.
type Filter { topic_ids: List<Text>, statuses: List<Text>, asker_id: Text?, words: List<Text> }

fn Filter.new(query: Query, user_id: Str) -> Filter {
  Filter {
    topic_ids: query.filter_values("topic"),
    statuses: query.filter_values("status"),
    asker_id: if query.filter_value("by") == "me" { user_id } else { none },
    words: query.search_words(),
  }
}

fn Filter.matches(self, db: State, id: Str, thread: Thread) -> Bool {
  thread.removal is none
    and (@topic_ids.is_empty() or @topic_ids.has(thread.topic_id))
    and (@statuses.is_empty() or @statuses.has(thread.status.name))
    and (@asker_id is none or @asker_id == thread.asker_id)
    and (@words.is_empty() or has_words(db, id, thread.problem, @words))
}

// The words come folded. Folding the problem is the slow part, so it's done once for them all.
fn has_words(db: State, id: Str, problem: Problem, words: [Text]) -> Bool {
  body = if db.removed_texts.has((id, body_id)) { "" } else { problem.body[..] }
  text = text_search.fold("{problem.title} {body}")
  words.all(word => text.contains(word))
}
