// These tests break each rule on purpose. The mutations never do, so nothing else would notice if a
// rule were weakened or removed. Sam is staff, and Ann and Bo are researchers.
import ./rows {
  Body, Corrections, Detail, Event, Message, Milestones, PartKey, Problem, Question, Removal,
  Status, Thread, Topic,
}
import ./turns

const storage = Topic { name: "Full storage", summary: "" }

const anns_thread = Thread {
  topic_id: "jobs",
  asker_id: "ann",
  problem: Problem { title: "It hangs", body: "Help." },
  posted_at: Moment.epoch(),
  active_at: Moment.epoch(),
}

const in_round = Thread { ..anns_thread, status: :needs_details, rounds: 1 }
const written_back = Thread { ..in_round, status: :needs_staff }

const nodes = Question { wording: "How many nodes?", hint: "", earlier_wordings: ["Nodes?"] }

const bos_reply = Message {
  author_id: "bo",
  is_from_staff: false,
  at: Moment.epoch(),
  event: :replied,
  text: "Mine too.",
}

const sams_asking = Message { ..bos_reply, author_id: "sam", is_from_staff: true, event: :asked(1) }

const asked = Detail { question_id: "nodes", wording: "How many nodes?", asked_in: "1" }
const helped = Detail { ..asked, answer: "Two", is_helpful: true }

const as_spam = Removal { by_id: "sam", at: Moment.epoch(), reason: "Spam" }
const removed = Thread { ..anns_thread, removal: as_spam }

fn corrected_from(earlier: List<Body>) -> Corrections {
  Corrections { earlier, last_at: Moment.epoch() }
}

fn sample() -> State {
  var db = State {}
  db.topics.insert("jobs", Topic { name: "Stalled jobs", summary: "" })
  db.topics.insert("login", Topic { name: "Logging in", summary: "" })
  db.questions.insert("nodes", nodes)
  db.questions.insert("quota", Question { wording: "What is your quota?", hint: "" })
  db.questions.insert("tape", Question { wording: "Which tape?", hint: "", is_retired: true })
  db.threads.insert("open", anns_thread)
  db.messages.insert(("open", "1"), bos_reply)
  db.details.insert(("open", "1"), asked)
  db.details.insert(("open", "2"), Detail { ..asked, answer: "Two" })
  db.details.insert(("open", "3"), helped)
  db.details.insert(("open", "twice"), Detail { ..asked, answer: "Two" })
  db.corrections.insert(("open", "twice"), corrected_from(["a", "b"]))
  db.details.insert(("open", "thrice"), Detail { ..asked, answer: "Two" })
  db.corrections.insert(("open", "thrice"), corrected_from(["a", "b", "c"]))
  db.threads.insert("waiting", in_round)
  db.messages.insert(("waiting", "1"), sams_asking)
  db.details.insert(("waiting", "1"), asked)
  db.threads.insert("skipped", Thread { ..in_round, rounds: 3 })
  db.messages.insert(("skipped", "1"), sams_asking)
  db.messages.insert(("skipped", "2"), Message { ..sams_asking, event: :asked(2) })
  db.messages.insert(("skipped", "3"), Message { ..sams_asking, event: :asked(3) })
  db.details.insert(("skipped", "chased"), Detail { ..asked, chased_in: ["2"] })
  db.details.insert(("skipped", "just chased"), Detail { ..asked, chased_in: ["3"] })
  db.details.insert(("skipped", "answered"), Detail { ..asked, answer: "Two" })
  db.details.insert(("skipped", "retired"), Detail { ..asked, question_id: "tape" })
  db.threads.insert("paused", Thread { ..in_round, status: :closed, is_round_paused: true })
  db.threads.insert("closed", Thread { ..anns_thread, status: :closed })
  db.details.insert(("closed", "1"), asked)
  db.details.insert(("closed", "2"), Detail { ..asked, answer: "Two" })
  db.threads.insert("shown", anns_thread)
  db.messages.insert(("shown", "reply"), bos_reply)
  db.details.insert(("shown", "answer"), Detail { ..asked, answer: "Two" })
  db.details.insert(("shown", "waiting"), asked)
  db.threads.insert("hidden", anns_thread)
  db.messages.insert(("hidden", "reply"), bos_reply)
  db.details.insert(("hidden", "answer"), Detail { ..asked, answer: "Two" })
  for text_id in ["body", "reply", "answer"] {
    db.removed_texts.insert(("hidden", text_id), as_spam)
  }

  db.threads.insert("removed", removed)
  db.details.insert(("removed", "1"), asked)
  db.threads.insert("removed while waiting", Thread { ..in_round, removal: as_spam })
  db
}

const milestones_rule =
  "a thread records just when its asker last wrote, and when it was last closed"

// Returns the name of the first rule that this edit breaks, if it breaks any. Its revisions and
// milestones are filled in, so that it can only be refused for what it does itself.
fn broken_by(user_id: Str, make_edit: fn(edit State)) -> Text? {
  rule = broken_by_bare(user_id, db => {
    make_edit(edit db)
    revise_threads(edit db)
    record_milestones(sample(), edit db)
  })

  expect rule != milestones_rule
  rule
}

// The same, with nothing filled in.
fn broken_by_bare(user_id: Str, make_edit: fn(edit State)) -> Text? {
  (before, role) = (sample(), if user_id == "sam" { Role.staff } else { Role.member })
  var after = copy before, tx = saved_state.fake_tx(user_id, Moment.epoch(), role.rank())
  make_edit(edit after)
  saved_state.run_rules(before, after, edit tx)
  tx.broken_rule.map(rule => "{rule.text()}")
}

fn revise_threads(edit db: State) {
  for id in db.threads.all().keys() {
    _ = db.threads.update(id, it => { it.revision += 1 })
  }
}

fn record_milestones(before: State, edit after: State) {
  for (id, was) in before.threads.all().to_list() {
    var thread = after.threads.get(id) else continue
    if thread.status == :closed and was.status != :closed { thread.latest.closed = thread.revision }
    for (key, message) in after.messages.all().under(id).to_list() {
      if before.messages.has(key) or message.author_id != thread.asker_id { continue }
      if message.event is :replied | :asked(_) { thread.latest.replied = thread.revision }
    }

    for (key, detail) in after.details.all().under(id).to_list() {
      match before.details.get(key)?.answer {
        none => if detail.answer is not none { thread.latest.answered = thread.revision }
        some(answer) => if detail.answer != answer { thread.latest.corrected = thread.revision }
      }
    }

    after.threads.put(id, thread)
  }
}

// Returns those of Ann, Bo and Sam whom the rules let make this edit.
fn who_may(make_edit: fn(edit State)) -> Text {
  ["ann", "bo", "sam"].filter(id => broken_by(id, make_edit) is none).join(" ")
}

// ## Names, topics and questions

test "only staff can set someone else's name" {
  expect who_may(db => db.names.put("ann", "Ann")) == "ann sam"
}

test "only staff change topics, and nobody deletes one" {
  expect who_may(db => db.topics.put("storage", storage)) == "sam"
  expect who_may(db => db.topics.put("jobs", storage)) == "sam"
  expect who_may(db => db.topics.remove("jobs")) == ""
}

test "only staff change questions, and nobody deletes one" {
  (id, question) = (each("nodes", "queue"), Question { ..nodes, hint: "Look in your script." })
  expect who_may(db => db.questions.put(id, question)) == "sam"
  expect who_may(db => db.questions.remove("nodes")) == ""
}

test "no wording of a question is forgotten" {
  reword = Question { ..nodes, wording: "How many cores?" }
  both: List<Text> = ["Nodes?", "How many nodes?"]
  one = each(both)
  expect who_may(db => db.questions.put("nodes", Question { ..reword, earlier_wordings: both }))
    == "sam"
  expect who_may(db => db.questions.put("nodes", Question { ..reword, earlier_wordings: [one] }))
    == ""
}

// ## Posts and messages

test "only its asker writes a thread's problem" {
  problem = Problem { title: "It works", body: "Never mind." }
  expect who_may(db => db.threads.put("new", anns_thread)) == "ann"
  expect who_may(db => db.threads.put("open", Thread { ..anns_thread, problem })) == "ann"
  expect who_may(db => db.threads.put("open", Thread { ..anns_thread, asker_id: "bo" })) == ""
}

test "only its author writes a message" {
  key = ("open", each("1", "2"))
  expect who_may(db => db.messages.put(key, Message { ..bos_reply, text: "Fixed." })) == "bo"
  expect who_may(db => db.messages.put(("open", "1"), Message { ..bos_reply, author_id: "ann" }))
    == ""
}

test "a message is labeled as from staff just if staff wrote it" {
  (author_id, is_from_staff) = (each("bo", "sam"), each(false, true))
  message = Message { ..bos_reply, author_id, is_from_staff }
  is_allowed = broken_by(author_id, db => db.messages.put(("open", "new"), message)) is none
  expect is_allowed == (is_from_staff == (author_id == "sam"))
  expect who_may(db => db.messages.put(("open", "1"), Message { ..bos_reply, is_from_staff: true }))
    == ""
}

test "a message only says that it asked, closed or reopened if it did" {
  key = ("open", each("1", "new"))
  event = each(Event.asked(0), :closed, :reopened)
  expect who_may(db => db.messages.put(key, Message { ..bos_reply, event })) == ""
}

// ## The allowance

test "a thread or a message has the time that it was written" {
  (at, id) = (Moment.epoch() + each(-24h, 1ms), each("open", "new"))
  expect who_may(db => db.threads.put(id, Thread { ..anns_thread, posted_at: at })) == ""
  expect who_may(db => db.messages.put(("open", each("1", "new")), Message { ..bos_reply, at }))
    == ""
}

test "a researcher stays within their allowance" {
  (author_id, extra) = (each("bo", "sam"), each(0, 1))
  is_from_staff = author_id == "sam"
  rule = if extra > 0 and not is_from_staff {
    some("a researcher stays within their allowance")
  } else {
    none
  }

  posting = broken_by(author_id, db => {
    for i in 0..10 + extra {
      db.threads.put("{i}", Thread { ..anns_thread, asker_id: author_id })
    }
  })

  written = sample().messages
    .all()
    .values()
    .count(it => { it.author_id == author_id and it.event is :replied })

  replying = broken_by(author_id, db => {
    reply = Message { ..bos_reply, author_id, is_from_staff }
    for i in 0..100 - written + extra { db.messages.put(("open", "new {i}"), reply) }
  })

  expect posting == rule and replying == rule
}

// ## Asking and chasing

test "only staff ask a clarifying question, and it stays as it was asked" {
  expect who_may(db => db.details.put(("waiting", "new"), asked)) == "sam"

  changed = each(
    Detail { ..asked, wording: "Why?" },
    Detail { ..asked, question_id: "quota" },
    Detail { ..asked, asked_in: none },
  )
  expect who_may(db => db.details.put(("open", "1"), changed)) == ""
  expect who_may(db => db.details.remove(("open", "1"))) == ""
}

test "a retired question isn't asked" {
  expect who_may(db => db.details.put(("waiting", "new"), Detail { ..asked, question_id: "tape" }))
    == ""
}

// Sam chases a question in a new message, which begins a round if there's none under way.
fn chase(edit db: State, id: Str, detail_id: Str) {
  thread = turns.after(db.threads.get(id) else panic("no thread"), :staff_ask, Moment.epoch())
  db.threads.put(id, thread)
  db.messages.put((id, "new"), Message { ..sams_asking, event: :asked(thread.rounds) })
  _ = db.details.update((id, detail_id), it => { it.chased_in.push("new") })
}

test "a waiting question is only chased once the asker has written back" {
  expect who_may(db => chase(edit db, "open", "1")) == "sam"
  expect who_may(db => chase(edit db, "skipped", "chased")) == "sam"
  (id, detail_id) = each(("waiting", "1"), ("skipped", "just chased"), ("skipped", "answered"))
  expect broken_by("sam", db => chase(edit db, id, detail_id))
    == "a waiting question is only chased once the asker has written back"
}

test "a chase isn't made up or forgotten" {
  chased_in = each<List<Text>>([], ["new"], ["2", "3"], ["2", "gone"], ["2", "new", "new"])
  chasers = who_may(db => {
    chase(edit db, "skipped", "chased")
    db.details.put(("skipped", "chased"), Detail { ..asked, chased_in })
  })

  expect chasers == ""
  expect who_may(db => db.details.put(("waiting", "new"), Detail { ..asked, chased_in: ["1"] }))
    == ""
}

test "a chase is asking like any other" {
  expect broken_by("sam", db => chase(edit db, "skipped", "retired"))
    == "a retired question isn't asked"

  chased = Detail { ..asked, chased_in: ["new"] }
  expect broken_by("ann", db => db.details.put(("open", "1"), chased))
    == "only staff ask a clarifying question, and it stays as it was asked"

  as_it_closes = broken_by("sam", db => {
    chase(edit db, "skipped", "chased")
    db.threads.put("skipped", Thread {
      ..in_round,
      rounds: 3,
      status: :closed,
      is_round_paused: true,
    })
  })

  expect as_it_closes == "a closed thread takes no new questions or answers"

  elsewhere = broken_by("sam", db => {
    chase(edit db, "skipped", "chased")
    db.threads.put("open", in_round)
  })

  expect elsewhere == "a round begins with a clarifying question"
}

// ## Answers and corrections

// Gives a question this answer, with a true record of any that it replaces.
fn set_answer(edit db: State, key: PartKey, answer: Body) {
  detail = db.details.get(key) else panic("no detail")
  db.details.put(key, Detail { ..detail, answer })
  if detail.answer is some(replaced) {
    db.corrections.put(key, corrected_from((db.corrections.get(key)?.earlier else []) + [replaced]))
  }
}

test "only the asker answers" {
  expect who_may(db => set_answer(edit db, ("open", "1"), "Four")) == "ann"
  expect who_may(db => set_answer(edit db, ("open", "2"), "Four")) == "ann"
}

test "an up-front answer only comes with its post" {
  (up_front, answer) =
    (Detail { ..asked, asked_in: none, answer: "Four" }, each(some("Four"), none))
  expect who_may(db => db.details.put(("open", "new"), up_front)) == ""

  posters = who_may(db => {
    db.threads.put("new", anns_thread)
    db.details.put(("new", "1"), Detail { ..up_front, answer })
  })

  expect posters == (if answer is none { "" } else { "ann" })
}

test "a post answers a question once" {
  (up_front, question_id) =
    (Detail { ..asked, asked_in: none, answer: "Four" }, each("nodes", "quota"))
  posters = who_may(db => {
    db.threads.put("new", anns_thread)
    db.details.put(("new", "1"), up_front)
    db.details.put(("new", "2"), Detail { ..up_front, question_id, answer: "Eight" })
  })

  expect posters == (if question_id == "nodes" { "" } else { "ann" })
}

test "an answer is corrected up to three times, and keeps each earlier version" {
  key: PartKey = ("open", "twice")
  expect who_may(db => set_answer(edit db, key, "Four")) == "ann"
  expect who_may(db => set_answer(edit db, ("open", "thrice"), "Four")) == ""
  expect who_may(db => db.details.put(key, Detail { ..asked, answer: each(some("Four"), none) }))
    == ""

  untrue = each(
    corrected_from(["b", "Two"]),
    corrected_from(["Two", "a", "b"]),
    corrected_from(["a", "b", "Four"]),
    Corrections { earlier: ["a", "b", "Two"], last_at: Moment.epoch() + 1ms },
  )
  correctors = who_may(db => {
    set_answer(edit db, key, "Four")
    db.corrections.put(key, untrue)
  })

  expect correctors == ""
}

test "a correction isn't made up or forgotten" {
  expect who_may(db => db.corrections.put(("open", each("1", "2")), corrected_from(["Two"]))) == ""
  expect who_may(db => db.corrections.remove(("open", "twice"))) == ""
}

// ## Closing

test "only staff close a thread, and only they or its asker reopen it" {
  expect who_may(db => db.threads.put("open", Thread { ..anns_thread, status: :closed })) == "sam"
  expect who_may(db => db.threads.put("closed", anns_thread)) == "ann sam"
}

test "only staff mark what helped, as they close the thread" {
  expect who_may(db => db.details.put(("open", "2"), helped)) == ""

  closers = who_may(db => {
    db.details.put(("open", "2"), helped)
    db.threads.put("open", Thread { ..anns_thread, status: :closed })
  })

  expect closers == "sam"
}

test "an answer that's marked as helpful stays as staff read it" {
  expect who_may(db => set_answer(edit db, ("open", "3"), "Never mind")) == ""
}

test "a closed thread takes no new questions or answers" {
  expect who_may(db => db.details.put(("closed", "new"), asked)) == ""
  expect broken_by("sam", db => db.details.put(("closed", "new"), asked))
    == "a closed thread takes no new questions or answers"

  detail_id = each("1", "2")  // The second has an answer already.
  expect who_may(db => set_answer(edit db, ("closed", detail_id), "Four")) == ""
}

// ## Rounds

test "a thread counts each round once" {
  rounds = each(-1, 0, 1, 2)
  askers = who_may(db => {
    db.threads.put("open", Thread { ..in_round, rounds })
    db.details.put(("open", "new"), asked)
  })

  expect askers == (if rounds == 1 { "sam" } else { "" })
  expect who_may(db => db.threads.put("new", Thread { ..anns_thread, rounds }))
    == (if rounds == 0 { "ann" } else { "" })
  expect who_may(db => db.threads.put("waiting", Thread { ..in_round, rounds }))
    == (if rounds == 1 { "ann bo sam" } else { "" })
}

test "a round begins with a clarifying question" {
  expect who_may(db => db.threads.put(each("open", "new"), in_round)) == ""
  expect who_may(db => db.details.put(("open", "new"), asked)) == ""
}

test "a round ends when the asker writes back" {
  key = ("waiting", "2")
  anns_reply = Message { ..bos_reply, author_id: "ann" }
  expect who_may(db => db.threads.put("waiting", written_back)) == "ann"
  expect who_may(db => db.messages.put(key, bos_reply)) == "bo"
  expect who_may(db => db.messages.put(key, anns_reply)) == ""
  expect who_may(db => db.details.put(("waiting", "1"), Detail { ..asked, answer: "Four" })) == ""

  event = each(Event.replied, :reopened)
  enders = who_may(db => {
    db.threads.put("waiting", written_back)
    db.messages.put(key, Message { ..anns_reply, event })
  })

  expect enders == (if event is :replied { "ann" } else { "" })
}

test "not even the asker ends a round by reopening" {
  is_round_paused = each(false, true)
  reopeners = who_may(db => db.threads.put("paused", Thread { ..written_back, is_round_paused }))
  expect reopeners == (if is_round_paused { "ann sam" } else { "" })
}

test "a message has its own round's number" {
  round = each(1, 2)
  asking = Message { ..sams_asking, event: :asked(round) }
  expect who_may(db => db.messages.put(("waiting", "2"), asking))
    == (if round == 1 { "sam" } else { "" })
}

// ## Moving and removing

// Returns those who may put Ann's thread in this topic, with a message of their own that says this.
fn who_may_move(topic_id: Str, event: Event) -> Text {
  movers = ["ann", "bo", "sam"].filter(author_id => {
    record = Message { ..bos_reply, author_id, is_from_staff: author_id == "sam", event, text: "" }
    broken = broken_by(author_id, db => {
      db.threads.put("open", Thread { ..anns_thread, topic_id })
      db.messages.put(("open", "new"), record)
    })

    broken is none
  })

  movers.join(" ")
}

test "only staff move a thread, and it shows that they did" {
  expect who_may_move("login", :moved("jobs", "login")) == "sam"
  expect who_may(db => db.threads.put("open", Thread { ..anns_thread, topic_id: "login" })) == ""

  untrue = each(Event.replied, :moved("jobs", "other"), :moved("other", "login"))
  expect who_may_move("login", untrue) == ""
  expect who_may_move("jobs", :moved("jobs", each("jobs", "login"))) == ""
}

test "only staff remove or restore a thread, and its record is true" {
  expect who_may(db => db.threads.put("open", removed)) == "sam"
  expect who_may(db => db.threads.put("removed", anns_thread)) == "sam"

  removal = each(
    Removal { ..as_spam, by_id: "ann" },
    Removal { ..as_spam, at: Moment.epoch() + 1ms },
    Removal { ..as_spam, reason: " " },
  )
  expect who_may(db => db.threads.put("open", Thread { ..removed, removal })) == ""

  again = Thread { ..removed, removal: Removal { ..as_spam, reason: "Rude" } }
  expect who_may(db => db.threads.put("removed", again)) == ""
}

// Returns those who may remove this text in their own name.
fn who_may_remove(text_id: Str, reason: Str) -> Text {
  removers = ["ann", "bo", "sam"].filter(by_id => {
    removal = Removal { ..as_spam, by_id, reason }
    broken_by(by_id, db => db.removed_texts.put(("shown", text_id), removal)) is none
  })

  removers.join(" ")
}

test "only staff or its author remove a text, only staff restore it, and its record is true" {
  (text_id, author_id) = each(("body", "ann"), ("reply", "bo"), ("answer", "ann"))
  expect who_may_remove(text_id, "Rude") == "{author_id} sam"
  expect who_may_remove(text_id, "") == author_id
  expect who_may_remove(each("waiting", "gone"), "Rude") == ""
  expect who_may(db => db.removed_texts.remove(("hidden", text_id))) == "sam"

  expect who_may(db => db.removed_texts.put(("shown", text_id), as_spam)) == "sam"
  again = Removal { ..as_spam, reason: "Rude" }
  expect who_may(db => db.removed_texts.put(("hidden", text_id), again)) == ""
}

// Ann's body, Bo's reply or Ann's answer gets other words.
fn rewrite(edit db: State, id: Str, text_id: Str) {
  match text_id {
    "body" => _ = db.threads.update(id, it => { it.problem.body = "Other" })
    "reply" => db.messages.put((id, text_id), Message { ..bos_reply, text: "Other" })
    else => set_answer(edit db, (id, text_id), "Other")
  }
}

test "a text keeps its words as it's removed, and while it is" {
  (text_id, by_id) = each(("body", "ann"), ("reply", "bo"), ("answer", "ann"))
  expect broken_by(by_id, db => rewrite(edit db, "hidden", text_id))
    == "a removed text keeps its words"

  as_it_goes = broken_by(by_id, db => {
    rewrite(edit db, "shown", text_id)
    db.removed_texts.put(("shown", text_id), Removal { ..as_spam, by_id })
  })

  expect as_it_goes == "moving, removing and restoring change nothing else"
}

test "a removed thread takes nothing new" {
  status = each(Status.replied, :closed)
  expect who_may(db => db.threads.put("removed", Thread { ..removed, status })) == ""
  expect who_may(db => db.details.put(("removed while waiting", "1"), asked)) == ""
  expect who_may(db => db.messages.put(("removed", "1"), bos_reply)) == ""
  expect who_may(db => db.details.put(("removed", "1"), Detail { ..asked, answer: "Four" })) == ""

  moving = broken_by("sam", db => {
    db.threads.put("removed", Thread { ..removed, topic_id: "login" })
    db.messages.put(("removed", "1"), Message { ..sams_asking, event: :moved("jobs", "login") })
  })

  expect moving == "a removed thread takes nothing new"
}

test "moving, removing and restoring change nothing else" {
  (is_moved, also) = (each(false, true), each(0..4))
  broken = broken_by("sam", db => {
    var thread = if is_moved { Thread { ..anns_thread, topic_id: "login" } } else { removed }
    if is_moved {
      db.messages.put(("open", "2"), Message { ..sams_asking, event: :moved("jobs", "login") })
    }

    match also {
      0 => thread.status = :replied
      1 => thread.active_at += 1ms
      2 => db.messages.put(("open", "3"), Message { ..sams_asking, event: :replied })
      else => db.details.put(("waiting", "new"), asked)
    }

    db.threads.put("open", thread)
  })

  expect broken == "moving, removing and restoring change nothing else"
}

// ## Revisions and milestones

test "any change in a thread is a new revision" {
  rule = "any change in a thread is a new revision"
  replied = Thread { ..anns_thread, status: :replied }
  expect broken_by_bare("sam", db => db.threads.put("open", replied)) == rule
  expect broken_by_bare("bo", db => db.messages.put(("open", "2"), bos_reply)) == rule
  expect broken_by_bare("sam", db => db.details.put(("waiting", "2"), asked)) == rule
  expect broken_by_bare("sam", db => db.removed_texts.remove(("hidden", "body"))) == rule
}

test "a thread records just when its asker last wrote, and when it was last closed" {
  happened = each("nothing", "Bo's reply", "replied", "answered", "corrected", "closed")
  recorded = each("nothing", "replied", "answered", "corrected", "closed")
  user_id = match happened {
    "closed" => "sam"
    "Bo's reply" => "bo"
    else => "ann"
  }

  rule = broken_by_bare(user_id, db => {
    match happened {
      "Bo's reply" | "replied" =>
        db.messages.put(("open", "new"), Message { ..bos_reply, author_id: user_id })
      "answered" => set_answer(edit db, ("open", "1"), "Two")
      "corrected" => {
        set_answer(edit db, ("open", "2"), "Three")
        db.corrections.put(("open", "2"), corrected_from(["Two"]))
      }
      "closed" => db.threads.put("open", Thread { ..anns_thread, status: :closed })
      else => {}
    }

    revise_threads(edit db)
    _ = db.threads.update("open", it => {
      it.latest = Milestones {
        replied: if recorded == "replied" { 1 } else { 0 },
        answered: if recorded == "answered" { 1 } else { 0 },
        corrected: if recorded == "corrected" { 1 } else { 0 },
        closed: if recorded == "closed" { 1 } else { 0 },
      }
    })
  })

  is_true = recorded == (if happened == "Bo's reply" { "nothing" } else { happened })
  expect rule == (if is_true { none } else { Text(milestones_rule) })
}

// ## References

test "every topic, question and thread that a row names exists" {
  expect who_may(db => db.threads.put("new", Thread { ..anns_thread, topic_id: "gone" })) == ""
  expect who_may(db => db.details.put(("waiting", "new"), Detail { ..asked, question_id: "gone" }))
    == ""
  expect who_may(db => db.messages.put(("gone", "1"), bos_reply)) == ""
}
