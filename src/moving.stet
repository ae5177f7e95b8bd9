// Moving a thread to another topic. It keeps its id, and so takes its place there by when it was
// posted.
import calls
import server/backend { Tx, User }
import ./access
import ./messages
import ./posting { ChosenTopic }
import ./rows { Event, Thread }
import ./state { State }
import ./topics

export mutation move(user: User, edit db: State, edit tx: Tx, id: Text, topic_id: ChosenTopic) {
  claim succeeds
    == (access.is_open_to(old db, user, id, :move)
      and db.topics.has(topic_id)
      and (old db).threads.row(id)?.topic_id != topic_id)
  claim if succeeds { db.threads.row(id)?.topic_id == topic_id }

  thread = access.thread(db, user, id, :move)
  topic = topics.find(db, topic_id)
  if topic_id == thread.topic_id { fail calls.invalid("It's already in “{topic.name}”.") }

  db.threads.put(id, Thread { ..thread, topic_id, revision: thread.revision + 1 })
  _ = messages.add(edit db, edit tx, user, id, Event.moved(thread.topic_id, topic_id), "")
}
