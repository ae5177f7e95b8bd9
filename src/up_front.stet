// A topic's up-front questions. They're worked out from its threads each time and never saved, so
// there's no count that could fall out of step.
import ../share/rule { threads_watched }
import ./learning
import ./questions { Prompt }
import ./rows { Detail }
import ./state { State }

// The ids of the topic's last threads, newest first.
pub fn watched_ids(db: State, topic_id: Str) -> List<Text> {
  db.threads.all_with_key(it => it.topic, topic_id).reversed().limit(threads_watched).keys()
}

pub fn history(db: State, topic_id: Str) -> List<List<Detail>> {
  watched_ids(db, topic_id).map(id => db.details.all().under(id).values())
}

pub fn prompts(db: State, topic_id: Str) -> List<Prompt> {
  newest_first = history(db, topic_id)
  var found = List<Prompt>()
  for row in db.questions.all() {
    (question_id, question) = (row.key(), row.value())
    if not question.is_retired and learning.is_up_front(newest_first, question_id) {
      found.push(Prompt { question_id, wording: question.wording, hint: question.hint })
    }
  }

  found
}
