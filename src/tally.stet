// Shows a topic's working: what became of each question in each of its last threads.
import fields
import server/backend { User }
import ./learning { Use }
import ./state { State }
import ./topics
import ./up_front

pub data WatchedThread { key id: Text, title: Text }

// `uses` has an item for each of the tally's threads, in the same order.
pub data TallyRow {
  key question_id: Text,
  wording: Text,
  uses: List<Use>,
  times_needed: Int,
  is_up_front: Bool,
}

pub TallyRow is fields.Fields

// The newest thread comes first, and so does the question that was needed most.
pub data Tally { topic: Text, summary: Text, threads: List<WatchedThread>, rows: List<TallyRow> }

export query get(_: User, db: State, topic_id: Text) -> Tally {
  claim succeeds == db.topics.has(topic_id)
  claim if succeeds { agrees_with_prompts(db, topic_id, result.rows) }
  claim if succeeds {
    every shown in result.threads { db.threads.row(shown.id)?.removal is none }
  }

  topic = topics.find(db, topic_id)
  watched = db.threads.get_all(up_front.watched_ids(db, topic_id))
  Tally {
    topic: topic.name,
    summary: topic.summary,
    threads: watched.map(((id, thread)) => WatchedThread { id, title: thread.problem.title }),
    rows: rows_of(db, topic_id),
  }
}

fn rows_of(db: State, topic_id: Str) -> List<TallyRow> {
  claim agrees_with_prompts(db, topic_id, result)

  history = up_front.history(db, topic_id)
  var rows = List<TallyRow>()
  for row in db.questions.all() {
    invariant every shown in rows { is_true(db, topic_id, shown) }
    invariant every id: Text {
      if up_front.is_due(db, topic_id, id) {
        _rest.rows_left().has(id) or any shown in rows { shown.question_id == id }
      }
    }

    (question_id, question) = (row.key(), row.value())
    uses = history.map(thread => learning.use_in(thread, question_id))
    if question.is_retired or uses.all(it => it is :unused) { continue }
    rows.push(TallyRow {
      question_id,
      wording: question.wording,
      uses,
      times_needed: learning.times_needed(history, question_id),
      is_up_front: learning.is_up_front(history, question_id),
    })
  }

  rows.sorted_by(row => -row.times_needed)
}

// Every question that askers meet has a row, and no row is wrong.
spec fn agrees_with_prompts(db: State, topic_id: Str, rows: [TallyRow]) -> Bool {
  (every row in rows { is_true(db, topic_id, row) })
    and (every id: Text {
      if up_front.is_due(db, topic_id, id) {
        any row in rows { row.question_id == id }
      }
    })
}

spec fn is_true(db: State, topic_id: Str, row: TallyRow) -> Bool {
  row.times_needed == up_front.times_needed(db, topic_id, row.question_id)
    and row.is_up_front == up_front.is_due(db, topic_id, row.question_id)
}
