// Shows a topic's working: what became of each question in each of its last threads.
import fields
import server/backend { User }
import ./learning { Use }
import ./state { State }
import ./topics
import ./up_front

pub data WatchedThread { key id: Text, title: Text }

// `uses` has an item for each of the tally's threads, in the same order.
pub data TallyRow {
  key question_id: Text,
  wording: Text,
  uses: List<Use>,
  times_needed: Int,
  is_up_front: Bool,
}

pub TallyRow is fields.Fields

// The newest thread comes first, and so does the question that was needed most.
pub data Tally { topic: Text, summary: Text, threads: List<WatchedThread>, rows: List<TallyRow> }

export query get(_: User, db: State, topic_id: Text) -> Tally {
  topic = topics.find(db, topic_id)
  watched = db.threads.get_all(up_front.watched_ids(db, topic_id))
  Tally {
    topic: topic.name,
    summary: topic.summary,
    threads: watched.map(((id, thread)) => WatchedThread { id, title: thread.problem.title }),
    rows: rows_of(db, topic_id),
  }
}

fn rows_of(db: State, topic_id: Str) -> List<TallyRow> {
  history = up_front.history(db, topic_id)
  var rows = List<TallyRow>()
  for row in db.questions.all() {
    (question_id, question) = (row.key(), row.value())
    uses = history.map(thread => learning.use_in(thread, question_id))
    if question.is_retired or uses.all(it => it is :unused) { continue }
    rows.push(TallyRow {
      question_id,
      wording: question.wording,
      uses,
      times_needed: learning.times_needed(history, question_id),
      is_up_front: learning.is_up_front(history, question_id),
    })
  }

  rows.sorted_by(row => -row.times_needed)
}
