// One thread, as its screen shows it.
import server/backend { User }
import ./access
import ./account
import ./rows { Problem, Status }
import ./state { State }
import ./topics

pub data ThreadPage {
  id: Text,
  topic_id: Text,
  topic: Text,
  asker: Text,
  posted_at: Moment,
  problem: Problem,
  status: Status,
}

export query get(user: User, db: State, id: Text) -> ThreadPage {
  thread = access.thread(db, user, id)
  ThreadPage {
    id,
    topic_id: thread.topic_id,
    topic: topics.find(db, thread.topic_id).name,
    asker: account.name_of(db, thread.asker_id),
    posted_at: thread.posted_at,
    problem: thread.problem,
    status: thread.status,
  }
}
