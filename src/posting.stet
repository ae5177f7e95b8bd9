// Posting a problem, which starts a thread.
import server/backend { Tx, User }
import ./rows { Body, Problem, Thread, Title }
import ./state { State }
import ./topics

pub type ChosenTopic = Text where not it.is_empty(), "Choose a topic."
pub data Post { topic_id: ChosenTopic, title: Title, body: Body }

// Returns the new thread's id.
export mutation post(user: User, edit db: State, edit tx: Tx, written: Post) -> Text {
  _ = topics.find(db, written.topic_id)
  id = tx.new_id()
  thread = Thread {
    topic_id: written.topic_id,
    asker_id: user.id,
    problem: Problem { title: written.title, body: written.body },
    posted_at: tx.now,
    active_at: tx.now,
  }

  db.threads.insert(id, thread)
  id
}
