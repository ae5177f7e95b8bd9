// The reusable clarifying questions. All the topics share them, and each keeps its own count.
import calls { Edit }
import fields
import server/backend { Staff, Tx, User }
import ./rows { Hint, Note, Question, Wording }
import ./state { State }

pub data QuestionText { wording: Wording, hint: Hint = "" }
pub data ListedQuestion { key id: Text, wording: Wording, hint: Hint, is_retired: Bool }

pub ListedQuestion is fields.Fields

// A question as it's put to an asker.
pub data Prompt { key question_id: Text, wording: Text, hint: Text }

// `wording` is the one that the asker was shown. A blank `text` means that they skipped it.
pub data Answer { key question_id: Text, wording: Text, text: Note }

export query list(_: User, db: State) -> List<ListedQuestion> {
  db.questions.all().keys().map(id => listed(db, id))
}

fn listed(db: State, id: Str) -> ListedQuestion {
  Question { wording, hint, is_retired, .. } = find(db, id)
  ListedQuestion { id, wording, hint, is_retired }
}

export mutation add(_: Staff, edit db: State, edit tx: Tx, text: QuestionText) -> Text {
  id = tx.new_id()
  check_is_distinct(db, id, text.wording)
  db.questions.insert(id, Question { wording: text.wording, hint: text.hint })
  id
}

export mutation update(
  _: Staff,
  edit db: State,
  id: Text,
  change: Edit<QuestionText>,
) -> QuestionText {
  var question = find(db, id)
  text = change.over(QuestionText { wording: question.wording, hint: question.hint })
  check_is_distinct(db, id, text.wording)
  if text.wording != question.wording { question.earlier_wordings.push(question.wording) }
  db.questions.put(id, Question { ..question, wording: text.wording, hint: text.hint })
  text
}

export mutation set_retired(_: Staff, edit db: State, id: Text, is_retired: Bool) {
  db.questions.put(id, Question { ..find(db, id), is_retired })
}

pub fn find(db: State, id: Str) -> Question {
  db.questions.get(id) else fail calls.not_found("There's no such question.")
}

pub fn wording_to_ask(db: State, id: Str) -> Text {
  question = find(db, id)
  check_is_in_use(question)
  question.wording
}

pub fn check_is_in_use(question: Question) {
  if question.is_retired {
    fail calls.invalid("“{question.wording}” has been retired. Remove it from your reply.")
  }
}

// Two copies of a question would split its count, and so keep it from going up front.
fn check_is_distinct(db: State, id: Str, wording: Str) {
  for row in db.questions.all() {
    other = row.value()
    if row.key() == id or not rows.read_the_same(other.wording, wording) { continue }
    if other.is_retired {
      fail calls.invalid("That question was retired. Restore it under Questions.", field: "wording")
    }

    fail calls.invalid("That question is already in the library.", field: "wording")
  }
}
