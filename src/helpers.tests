// What the scenes share.
import calls { Edit, Seen }
import test_tabs { BrowserTab, css }
import extra/data_table { Query }
import server/scenarios { TestClient }
import ./account { joined }
import ./closing
import ./conversation { Reply }
import ./correcting
import ./moving
import ./people { invited }
import ./posting { Post }
import ./questions { Answer, QuestionText }
import ./removing
import ./rows { Note, Wording }
import ./tally
import ./thread_page { ThreadPage }
import ./threads
import ./topics { TopicText }

// Sam is staff, and Ann and Bo are researchers. The rest are the ids of two topics and two
// questions.
pub data Forum {
  sam: TestClient,
  ann: TestClient,
  bo: TestClient,
  jobs: Text,
  storage: Text,
  nodes: Text,
  queue: Text,
}

pub fn Forum.new() -> Forum {
  (sam, _) = invited("Sam", :staff)
  jobs = sam.send(Server.topics.add(TopicText { name: "Stalled jobs" }))
  storage = sam.send(Server.topics.add(TopicText { name: "Full storage" }))
  nodes = sam.send(Server.questions.add(QuestionText { wording: "How many nodes?" }))
  queue = sam.send(Server.questions.add(QuestionText { wording: "Which queue?" }))
  Forum { sam, ann: joined("Ann"), bo: joined("Bo"), jobs, storage, nodes, queue }
}

// Ann posts a problem, under "Stalled jobs" unless a topic is given. Returns its thread's id.
pub fn Forum.post(
  self,
  title: Str = "It hangs",
  topic_id: Str? = none,
  answers: List<Answer> = [],
) -> Text {
  @ann.send(Server.posting.post(Post {
    topic_id: topic_id else @jobs,
    title,
    body: "Help.",
    answers,
  }))
}

pub fn Forum.thread(self, id: Str) -> ThreadPage { @sam.send(Server.thread_page.get(id)) }

pub fn Forum.ask(self, id: Str, question_id: Str) {
  @sam.send(Server.conversation.reply(id, Reply { question_ids: [question_id] }))
}

// A reply in plain words, which is Ann's unless someone else is given.
pub fn Forum.say(self, id: Str, text: Str = "Hello.", by: TestClient? = none) {
  (by else @ann).send(Server.conversation.reply(id, Reply { text }))
}

// An answer under the wording that the question began with.
pub fn Forum.answer_to(self, question_id: Str, text: Str = "Four") -> Answer {
  wording = if question_id == @nodes { "How many nodes?" } else { "Which queue?" }
  Answer { question_id, wording, text }
}

pub fn Forum.answer(self, id: Str, question_id: Str) {
  @ann.send(Server.conversation.answer(id, [@answer_to(question_id)]))
}

// Ann corrects the thread's first answer, unless another's position is given.
pub fn Forum.correct(self, id: Str, from: Note, to: Note, at: Int = 0) {
  _ = @ann.send(Server.correcting.correct(id, @thread(id).details[at].id, Edit.of(from, to)))
}

pub fn Forum.seen(self, id: Str) -> Seen<Int> { Seen.of(@thread(id).revision) }

pub fn Forum.close(self, id: Str, all_helped: Bool = false) {
  helpful = @thread(id).details.filter(detail => all_helped and detail.answer is not none)
  @sam.send(Server.closing.close(id, @seen(id), helpful.map(detail => detail.id), ""))
}

// Ann reopens it, unless someone else is given.
pub fn Forum.reopen(self, id: Str, by: TestClient? = none) {
  (by else @ann).send(Server.closing.reopen(id, @seen(id)))
}

pub fn Forum.move(self, id: Str, topic_id: Str) { @sam.send(Server.moving.move(id, topic_id)) }

pub fn Forum.remove(self, id: Str, reason: Str = "Spam") {
  @sam.send(Server.removing.remove_thread(id, reason))
}

pub fn Forum.restore(self, id: Str) { @sam.send(Server.removing.restore_thread(id)) }

pub fn Forum.remove_text(self, id: Str, text_id: Str, reason: Str = "Rude") {
  @sam.send(Server.removing.remove_text(id, text_id, reason))
}

pub fn Forum.restore_text(self, id: Str, text_id: Str) {
  @sam.send(Server.removing.restore_text(id, text_id))
}

// How many of the topic's last threads needed the question, and how many threads those are.
pub fn Forum.tally(self, topic_id: Str, question_id: Str) -> (Int, Int) {
  counted = @bo.send(Server.tally.get(topic_id))
  row = counted.rows.first_where(it => it.question_id == question_id)
  (row?.times_needed else 0, counted.threads.size)
}

// The ids of the questions that a new asker meets.
pub fn Forum.up_front(self, topic_id: Str) -> List<Text> {
  listed = @bo.send(Server.topics.list()).filter(it => it.id == topic_id)
  listed[0].up_front.map(it => it.question_id)
}

pub fn Forum.reword(self, question_id: Str, from: Wording, to: Wording) {
  change = Edit.of(QuestionText { wording: from }, QuestionText { wording: to })
  _ = @sam.send(Server.questions.update(question_id, change))
}

// Has Sam ask a question in that many new threads under "Stalled jobs".
pub fn Forum.need(self, question_id: Str, times: Int = 1) {
  for _ in 0..times { @ask(@post(), question_id) }
}

// The titles that the list of threads has for this person.
pub fn listed_titles(who: TestClient, query: Query) -> List<Text> {
  who.send(Server.threads.list(query)).rows.map(row => row.title)
}

// Why a form was refused, or "" if none was. Some browsers put a narrow space before AM and PM.
pub fn refusal_in(tab: BrowserTab) -> Text {
  tab.texts(css("form .form-error[role=alert]")).join(" ").replace("\u{202f}", " ")
}
