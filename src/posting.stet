// Posting a problem, which starts a thread.
import server/backend { Tx, User }
import ./details
import ./questions { Answer }
import ./rows { Body, Detail, Problem, Question, Thread, Title }
import ./state { State }
import ./topics

pub type ChosenTopic = Text where not it.is_empty(), "Choose a topic."
pub data Post { topic_id: ChosenTopic, title: Title, body: Body, answers: List<Answer> = [] }

// Returns the new thread's id. This never asks which questions are up front, since they may have
// changed while the post was being written.
export mutation post(user: User, edit db: State, edit tx: Tx, written: Post) -> Text {
  claim succeeds == (db.topics.row(written.topic_id) is not none)

  _ = topics.find(db, written.topic_id)
  id = tx.new_id()
  thread = Thread {
    topic_id: written.topic_id,
    asker_id: user.id,
    problem: Problem { title: written.title, body: written.body },
    posted_at: tx.now,
    active_at: tx.now,
  }

  db.threads.insert(id, thread)
  answered = details_from(db, written.answers)
  details.add(edit db.details, edit tx, id, answered)
  id
}

// Questions are never deleted, so an id that's unknown didn't come from the page.
fn details_from(db: State, answers: [Answer]) -> List<Detail> {
  claim every detail in result {
    detail.asked_in is none
      and detail.answer is not none
      and not detail.is_helpful
      and db.questions.has(detail.question_id)
  }

  claim every answer in answers {
    if not answer.text.is_blank() and db.questions.row(answer.question_id) is not none {
      any detail in result {
        detail.question_id == answer.question_id and detail.answer == answer.text
      }
    }
  }

  answers.filter_map(answer => detail_from(try db.questions.get(answer.question_id), answer))
}

fn detail_from(question: Question, answer: Answer) -> Detail? {
  if answer.text.is_blank() { return none }

  // The wording comes from the browser, so it's only kept if the question really had it.
  was_worded_so = question.earlier_wordings.has(answer.wording)
  wording = if was_worded_so { answer.wording } else { question.wording }
  Detail { question_id: answer.question_id, wording, asked_in: none, answer: answer.text }
}
