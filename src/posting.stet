// Posting a problem, which starts a thread.
import calls
import server/backend { Tx, User }
import ./allowance
import ./details
import ./questions { Answer }
import ./rows { Body, Detail, PartKey, Problem, Question, Thread, Title }
import ./state { State }
import ./topics

pub type ChosenTopic = Text where not it.is_empty(), "Choose a topic."
pub data Post { topic_id: ChosenTopic, title: Title, body: Body, answers: List<Answer> = [] }

// Returns the new thread's id. This never asks which questions are up front, since they may have
// changed while the post was being written.
export mutation post(user: User, edit db: State, edit tx: Tx, written: Post) -> Text {
  claim succeeds
    == (db.topics.row(written.topic_id) is not none
      and are_distinct(written.answers)
      and allowance.has_room(old db, user, :threads, tx.now))
  claim if succeeds {
    (old db).threads.row(result) is none
      and db.threads.row(result) is some(saved)
      and saved.topic_id == written.topic_id
      and saved.asker_id == user.id
      and saved.problem.title == written.title
      and saved.problem.body == written.body
      and saved.status == :needs_staff
  }

  // No answer is dropped, and none is made up.
  claim if succeeds {
    every given in written.answers {
      if not given.text.is_blank() and db.questions.row(given.question_id) is some(question) {
        any detail_id: Text {
          db.details.row((result, detail_id)) is some(detail) and records(detail, given, question)
        }
      }
    }
  }

  claim if succeeds {
    every key: PartKey {
      if (old db).details.row(key) is none and db.details.row(key) is some(detail) {
        key.0 == result and any given in written.answers {
          db.questions.row(given.question_id) is some(question) and records(detail, given, question)
        }
      }
    }
  }

  _ = topics.find(db, written.topic_id)
  check_are_distinct(written.answers)
  allowance.check(db, user, :threads, tx.now)
  id = tx.new_id()
  spec counted = allowance.recent_threads(db, user.id, tx.now)
  thread = Thread {
    topic_id: written.topic_id,
    asker_id: user.id,
    problem: Problem { title: written.title, body: written.body },
    posted_at: tx.now,
    active_at: tx.now,
  }

  db.threads.insert(id, thread)
  answered = details_from(db, written.answers)
  details.add(edit db.details, edit tx, id, answered)
  proof pigeonhole(allowance.recent_threads(db, user.id, tx.now), it => it, counted + [id])
  id
}

// The form has one field for each question, so it never sends two answers to one.
fn check_are_distinct(answers: [Answer]) {
  claim succeeds == are_distinct(answers)

  var seen = Set<Text>()
  for done, answer in answers {
    invariant every id: Text {
      seen.has(id) == (any i in 0..done { answers[i].question_id == id })
    }

    invariant are_distinct(answers[..done])

    if not seen.add(answer.question_id) { fail calls.invalid("Answer each question just once.") }
  }
}

spec fn are_distinct(answers: [Answer]) -> Bool {
  every later in 0..answers.size {
    every earlier in 0..later { answers[earlier].question_id != answers[later].question_id }
  }
}

// The wording that an asker was shown is one that the question has had, and `State.rules` sees to
// it that those are all kept. Any other was made up by the caller.
spec fn records(detail: Detail, given: Answer, question: Question) -> Bool {
  was_shown = given.wording == question.wording or question.earlier_wordings.has(given.wording)
  detail.question_id == given.question_id
    and detail.answer == given.text
    and detail.wording == (if was_shown { given.wording } else { question.wording })
    and detail.asked_in is none
    and detail.chased_in.is_empty()
    and not detail.is_helpful
}

// Questions are never deleted, so an id that's unknown didn't come from the page.
fn details_from(db: State, answers: [Answer]) -> List<Detail> {
  claim every given in answers {
    if not given.text.is_blank() and db.questions.row(given.question_id) is some(question) {
      any detail in result { records(detail, given, question) }
    }
  }

  claim every detail in result {
    any given in answers {
      db.questions.row(given.question_id) is some(question) and records(detail, given, question)
    }
  }

  answers.filter_map(answer => detail_from(try db.questions.get(answer.question_id), answer))
}

fn detail_from(question: Question, answer: Answer) -> Detail? {
  if answer.text.is_blank() { return none }

  // The wording comes from the browser, so it's only kept if the question really had it.
  wording = if question.has_had(answer.wording) { answer.wording } else { question.wording }
  Detail { question_id: answer.question_id, wording, asked_in: none, answer: answer.text }
}
