// These tests break each rule on purpose. The mutations never do, so nothing else would notice if a
// rule were weakened or removed. Sam is staff, and Ann and Bo are researchers.
import ./rows { Detail, Message, Problem, Question, Thread, Topic }

const storage = Topic { name: "Full storage", summary: "" }

const anns_thread = Thread {
  topic_id: "jobs",
  asker_id: "ann",
  problem: Problem { title: "It hangs", body: "Help." },
  posted_at: Moment.epoch(),
  active_at: Moment.epoch(),
}

const bos_reply = Message {
  author_id: "bo",
  is_from_staff: false,
  at: Moment.epoch(),
  event: :replied,
  text: "Mine too.",
}

const asked = Detail { question_id: "nodes", wording: "How many nodes?", asked_in: "1" }

fn sample() -> State {
  var db = State {}
  db.topics.insert("jobs", Topic { name: "Stalled jobs", summary: "" })
  db.questions.insert("nodes", Question { wording: "How many nodes?", hint: "" })
  db.threads.insert("open", anns_thread)
  db.messages.insert(("open", "1"), bos_reply)
  db.details.insert(("open", "1"), asked)
  db.details.insert(("open", "2"), Detail { ..asked, answer: "Two" })
  db.threads.insert("closed", Thread { ..anns_thread, status: :closed })
  db.details.insert(("closed", "1"), asked)
  db.details.insert(("closed", "2"), Detail { ..asked, answer: "Two" })
  db
}

fn is_allowed(user_id: Str, make_edit: fn(edit State)) -> Bool {
  (before, role) = (sample(), if user_id == "sam" { Role.staff } else { Role.member })
  var after = copy before, tx = saved_state.fake_tx(user_id, Moment.epoch(), role.rank())
  make_edit(edit after)
  saved_state.run_rules(before, after, edit tx)
  tx.broken_rule is none
}

// Returns those of Ann, Bo and Sam whom the rules let make this edit.
fn who_may(make_edit: fn(edit State)) -> Text {
  ["ann", "bo", "sam"].filter(id => is_allowed(id, make_edit)).join(" ")
}

test "only staff can set someone else's name" {
  expect who_may(db => db.names.put("ann", "Ann")) == "ann sam"
}

test "only staff change topics, and nobody deletes one" {
  expect who_may(db => db.topics.put("storage", storage)) == "sam"
  expect who_may(db => db.topics.put("jobs", storage)) == "sam"
  expect who_may(db => db.topics.remove("jobs")) == ""
}

test "only staff change questions, and nobody deletes one" {
  (id, question) = (each("nodes", "queue"), Question { wording: "Which queue?", hint: "" })
  expect who_may(db => db.questions.put(id, question)) == "sam"
  expect who_may(db => db.questions.remove("nodes")) == ""
}

test "only its asker writes a thread's problem" {
  problem = Problem { title: "It works", body: "Never mind." }
  expect who_may(db => db.threads.put("new", anns_thread)) == "ann"
  expect who_may(db => db.threads.put("open", Thread { ..anns_thread, problem })) == "ann"
  expect who_may(db => db.threads.put("open", Thread { ..anns_thread, asker_id: "bo" })) == ""
}

test "only its author writes a message" {
  key = ("open", each("1", "2"))
  expect who_may(db => db.messages.put(key, Message { ..bos_reply, text: "Fixed." })) == "bo"
  expect who_may(db => db.messages.put(("open", "1"), Message { ..bos_reply, author_id: "ann" }))
    == ""
}

test "only staff ask a clarifying question, and it stays as it was asked" {
  expect who_may(db => db.details.put(("open", "new"), asked)) == "sam"

  changed = each(
    Detail { ..asked, wording: "Why?" },
    Detail { ..asked, question_id: "queue" },
    Detail { ..asked, asked_in: none },
  )
  expect who_may(db => db.details.put(("open", "1"), changed)) == ""
  expect who_may(db => db.details.remove(("open", "1"))) == ""
}

test "only the asker answers" {
  answered = Detail { ..asked, answer: "Four" }
  expect who_may(db => db.details.put(("open", "1"), answered)) == "ann"
  expect who_may(db => db.details.put(("open", "new"), Detail { ..answered, asked_in: none }))
    == "ann"
}

test "only staff close a thread, and only they or its asker reopen it" {
  expect who_may(db => db.threads.put("open", Thread { ..anns_thread, status: :closed })) == "sam"
  expect who_may(db => db.threads.put("closed", anns_thread)) == "ann sam"
}

test "only staff mark what helped, as they close the thread" {
  helpful = Detail { ..asked, answer: "Two", is_helpful: true }
  expect who_may(db => db.details.put(("open", "2"), helpful)) == ""

  closers = who_may(db => {
    db.details.put(("open", "2"), helpful)
    db.threads.put("open", Thread { ..anns_thread, status: :closed })
  })

  expect closers == "sam"
}

test "a closed thread takes no new questions or answers" {
  expect who_may(db => db.details.put(("closed", "new"), asked)) == ""

  key = ("closed", each("1", "2"))  // The second has an answer already.
  expect who_may(db => db.details.put(key, Detail { ..asked, answer: "Four" })) == ""
}
