// The whole forum against a plain model, which is written from NOTES.md and uses none of the
// server's code. Everyone tries everything, whether or not they may.
import calls { Edit, Seen }
import sim
import extra/data_table { Query }
import server/scenarios { TestClient, kill, start, wait }
import ./conversation { Reply }
import ./correcting
import ./helpers { Forum }
import ./main { play }
import ./moving
import ./people { id_of }
import ./posting { Post }
import ./removed_list
import ./removing
import ./rows { Status }
import ./spam { Counts }
import ./texts { Content }
import ./thread_page { ShownMessage }
import ./threads

type Person = ann | bo | sam  // Sam is staff.

type Step =
  | post
  | begin
  | reply
  | ask
  | answer
  | correct
  | close
  | reopen
  | retire
  | restart
  | flood
  | sleep
  | move
  | remove
  | restore
  | remove_text
  | restore_text
  | clear_up

data PlainText { author: Person, words: Text = "", removed_by: Person? = none }

data PlainDetail {
  question_id: Text,
  is_up_front: Bool,
  answer: PlainText?,
  is_helpful: Bool = false,
  times_chased: Int = 0,
  earlier: List<Text> = [],
}

// A reply that someone has begun, and what has happened since they did or were last warned.
data PlainDraft { who: Person, begun_at: Int, asker_wrote: Bool = false, was_closed: Bool = false }

data PlainThread {
  id: Text,
  topic_id: Text,
  asker: Person,
  body: PlainText,
  details: List<PlainDetail>,
  status: Status = :needs_staff,
  rounds: Int = 0,
  asked_since_asker_wrote: List<Text> = [],  // the questions' ids
  messages: List<PlainText> = [],
  is_removed: Bool = false,
  drafts: List<PlainDraft> = [],
}

// `step` is :post or :reply.
data Writing { who: Person, step: Step, hour: Int }

type Model {
  forum: Forum,
  threads: List<PlainThread> = [],
  retired: Set<Text> = Set(),
  written: List<Writing> = [],
  hour: Int = 0,
}

// Posts and questions come up most, so that a topic gets past ten threads and its list changes.
const steps: List<Step> = [
  :post, :post, :post, :post, :ask, :ask, :ask, :ask, :answer, :answer, :answer, :reply, :reply,
  :close, :close, :close, :reopen, :reopen, :retire, :sleep,
  :move, :move, :remove, :restore, :restore, :remove_text, :remove_text, :remove_text,
  :restore_text, :correct, :correct, :correct, :begin, :begin,
]

test "the server agrees with a plain model of the forum" (_seed: sim.Seed) with scenarios {
  set_time_limit(2m)
  play(() => {
    var model = Model { forum: Forum() }
    model.post(:ann)
    for number in 0..200 {
      model.step(match number {
        150 => :flood
        100 | 165 => :clear_up
        105 | 158 => :restart
        else => sim.one_of(steps)
      })
    }

    for thread in model.threads { model.check_thread(thread) }
    model.check_lists()
    for topic_id in [copy model.forum.jobs, copy model.forum.storage] {
      model.check_topic(topic_id)
    }
  })
}

fn Model.step(edit self, step: Step) {
  // Most steps are in a recent thread, and are taken by someone who may take them.
  at = @threads.size - 1 - Sim.below(min(@threads.size, sim.one_of([2, 2, 20])))
  if step is :clear_up { return @clear_up(sim.one_of([Person.ann, :bo])) }
  var thread = copy @threads[at]
  usual = if step is :answer | :correct {
    thread.asker
  } else if step is :ask | :close | :move | :remove | :restore | :restore_text {
    :sam
  } else {
    sim.one_of(Person.all)
  }

  who = if Sim.below(5) == 0 { sim.one_of(Person.all) } else { usual }
  question_id = sim.one_of([copy @forum.nodes, copy @forum.queue])
  match step {
    :post => @post(who)
    :begin => for person in Person.all { @begin(edit thread, person) }
    :reply => @reply(edit thread, who)
    :ask => @ask(edit thread, who, question_id)
    :answer => @answer(edit thread, who, question_id)
    :correct => for _ in 0..sim.one_of([1, 1, 5]) { @correct(edit thread, who) }
    :close => {
      @close(edit thread, who)
      if Sim.below(4) == 0 { @reply(edit thread, copy thread.asker) }
    }
    :reopen => @reopen(edit thread, who)
    :move => @move(edit thread, who)
    :remove | :restore => @set_removed(edit thread, who, step is :remove)
    :remove_text | :restore_text => @change_text(edit thread, who, step is :remove_text)
    :clear_up => {}
    :retire => @retire(question_id, Sim.below(3) == 0)
    :restart => {
      kill()
      start([])
    }
    :flood => {
      for _ in 0..11 { @post(who) }
      for _ in 0..101 { @reply(edit thread, who) }
    }
    :sleep => {
      wait(13h)
      @hour += 13
    }
  }

  @check_thread(thread)
  @threads[at] = thread
  if step is :post | :ask | :correct | :close | :retire | :move | :remove | :restore {
    @check_topic(@forum.jobs)
  }
}

fn Model.client(self, who: Person) -> TestClient {
  match who {
    :ann => @forum.ann
    :bo => @forum.bo
    :sam => @forum.sam
  }
}

// ## Steps

fn Model.post(edit self, who: Person) {
  topic_id = if Sim.below(4) == 0 { copy @forum.storage } else { copy @forum.jobs }
  answers = List.filled_by(
    Sim.below(3),
    i => @forum.answer_to(sim.one_of([copy @forum.nodes, copy @forum.queue]), "{i}"),
  )
  posting = Server.posting.post(Post { topic_id, title: "It hangs", body: "Help.", answers })
  if answers.size == 2 and answers[0].question_id == answers[1].question_id {
    expect @client(who).post_call(posting).status() == 400
    return @post(who)
  }

  if not @takes_allowance(who, :post, 10) {
    expect @client(who).post_call(posting).status() == 403
    return
  }

  id = @client(who).send(posting)
  details = answers.map(it => PlainDetail {
    question_id: it.question_id,
    is_up_front: true,
    answer: PlainText { author: who, words: it.text },
  })

  body = PlainText { author: who, words: "Help." }
  drafts = Person.all.map(person => PlainDraft { who: person, begun_at: 0 })
  @threads.push(PlainThread { id, topic_id, asker: who, body, details, drafts })
}

fn Model.begin(self, edit thread: PlainThread, who: Person) {
  if thread.drafts.any(it => it.who == who) { return }
  thread.drafts.push(PlainDraft { who, begun_at: @forum.thread(thread.id).revision })
}

// Sends this as their draft, which is begun now if they have none. If it's stopped, they usually
// send it again, and otherwise this returns none.
fn Model.send(self, edit thread: PlainThread, who: Person, written: Reply) -> scenarios.Reply? {
  @begin(edit thread, who)
  draft = thread.drafts.remove(thread.drafts.find_where(it => it.who == who) else panic("begun"))
  before = @forum.thread(thread.id)
  reply = @client(who)
    .post_call(Server.conversation.reply(thread.id, Reply { ..written, begun_at: draft.begun_at }))
  is_stopped = if who == thread.asker {
    draft.was_closed and thread.status is :closed
  } else {
    who is :sam and draft.asker_wrote
  }

  if thread.is_removed or not is_stopped { return reply }
  expect reply.status() == 400 and @forum.thread(thread.id) == before
  @begin(edit thread, who)
  if Sim.below(4) == 0 { none } else { @send(edit thread, who, written) }
}

fn Model.reply(edit self, edit thread: PlainThread, who: Person) {
  reply = @send(edit thread, who, Reply { text: "Hello." }) else return
  if is_refused(reply, not thread.is_removed and @takes_allowance(who, :reply, 100), true) {
    return
  }

  thread.messages.push(PlainText { author: who, words: "Hello." })
  if who == thread.asker {
    thread.tell_drafts()
    thread.asked_since_asker_wrote.clear()
    if thread.status != :closed { thread.status = :needs_staff }
  } else if who is :sam and thread.status is :needs_staff {
    thread.status = :replied
  }
}

fn Model.ask(self, edit thread: PlainThread, who: Person, question_id: Str) {
  reply = @send(edit thread, who, Reply { question_ids: [question_id] }) else return
  if is_refused(
    reply,
    who is :sam and thread.is_open(),
    not thread.asked_since_asker_wrote.has(question_id) and not @retired.has(question_id),
  ) {
    return
  }

  if thread.waiting(question_id) is some(at) {
    thread.details[at].times_chased += 1
  } else {
    thread.details.push(PlainDetail { question_id, is_up_front: false, answer: none })
  }

  thread.messages.push(PlainText { author: who })
  if thread.asked_since_asker_wrote.is_empty() { thread.rounds += 1 }
  thread.asked_since_asker_wrote.push(question_id)
  thread.status = :needs_details
}

fn Model.answer(self, edit thread: PlainThread, who: Person, question_id: Str) {
  given = @forum.answer_to(question_id, "Answer {Sim.below(1000)}")
  reply = @client(who).post_call(Server.conversation.answer(thread.id, [given]))
  at = thread.waiting(question_id)
  if is_refused(reply, who == thread.asker and thread.is_open(), at is not none) { return }
  thread.details[at else panic("it would have been refused")].answer = PlainText {
    author: who,
    words: given.text,
  }

  thread.tell_drafts()
  thread.asked_since_asker_wrote.clear()
  thread.status = :needs_staff
}

fn Model.correct(self, edit thread: PlainThread, who: Person) {
  if thread.details.is_empty() { return }
  at = Sim.below(thread.details.size)
  (detail_id, present) =
    (@forum.thread(thread.id).details[at].id, thread.details[at].answer?.words else "")
  words = sim.one_of<Text>([" ", copy present, "{present}!", "0", "Fixed {Sim.below(1000)}"])
  reply = @client(who)
    .post_call(Server.correcting.correct(thread.id, detail_id, Edit.of(copy present, copy words)))
  is_valid = thread.details[at].can_be_corrected() and not words.is_blank() and words != present
  if is_refused(reply, who == thread.asker and thread.is_open(), is_valid) { return }
  thread.details[at].earlier.push(present)
  thread.details[at].answer = PlainText { author: who, words }
  thread.tell_drafts()
  thread.asked_since_asker_wrote.clear()
  thread.status = :needs_staff
}

fn Model.close(self, edit thread: PlainThread, who: Person) {
  ticks = thread.details.map(it => Sim.below(if it.answer is none { 10 } else { 2 }) == 0)
  var (ids, are_answers) = (List<Text>(), true)
  for i, shown in @forum.thread(thread.id).details {
    if ticks[i] { ids.push(shown.id) }
    if ticks[i] and thread.details[i].answer is none { are_answers = false }
  }

  reply = @client(who).post_call(Server.closing.close(thread.id, @forum.seen(thread.id), ids, ""))
  if is_refused(reply, who is :sam and thread.is_open(), are_answers) { return }
  for i, is_ticked in ticks { thread.details[i].is_helpful = is_ticked }
  thread.messages.push(PlainText { author: who })
  thread.status = :closed
  for edit draft in thread.drafts { draft.was_closed = true }
}

fn Model.reopen(self, edit thread: PlainThread, who: Person) {
  reply = @client(who).post_call(Server.closing.reopen(thread.id, @forum.seen(thread.id)))
  may = (who is :sam or who == thread.asker) and thread.status is :closed and not thread.is_removed
  if is_refused(reply, may, true) { return }
  thread.messages.push(PlainText { author: who })
  thread.status = :needs_staff
}

fn Model.move(self, edit thread: PlainThread, who: Person) {
  topic_id = sim.one_of([copy @forum.jobs, copy @forum.storage])
  reply = @client(who).post_call(Server.moving.move(thread.id, topic_id))
  if is_refused(reply, who is :sam and not thread.is_removed, topic_id != thread.topic_id) {
    return
  }

  thread.messages.push(PlainText { author: who })
  thread.topic_id = topic_id
}

fn Model.set_removed(self, edit thread: PlainThread, who: Person, is_removed: Bool) {
  call = if is_removed {
    Server.removing.remove_thread(thread.id, "Why")
  } else {
    Server.removing.restore_thread(thread.id)
  }

  may = who is :sam and thread.is_removed != is_removed
  if not is_refused(@client(who).post_call(call), may, true) { thread.is_removed = is_removed }
}

// The text is the body, the last message or the last answer.
fn Model.change_text(self, edit thread: PlainThread, who: Person, removes: Bool) {
  (shown, choice) = (@forum.thread(thread.id), Sim.below(3))
  last_answered = thread.details.find_last_where(it => it.answer is not none)
  if choice == 0
      and shown.messages.last() is some(message)
      and not thread.messages[thread.messages.size - 1].words.is_empty() {
    last = thread.messages.size - 1
    @remove_or_restore(edit thread.messages[last], thread.id, message.id, who, removes)
  } else if choice == 1 and last_answered is some(at) {
    if edit thread.details[at].answer is some(answer) {
      @remove_or_restore(edit answer, thread.id, shown.details[at].id, who, removes)
    }
  } else {
    @remove_or_restore(edit thread.body, thread.id, shown.body.id, who, removes)
  }
}

fn Model.remove_or_restore(
  self,
  edit text: PlainText,
  id: Str,
  text_id: Str,
  who: Person,
  removes: Bool,
) {
  call = if removes {
    Server.removing.remove_text(id, text_id, "Why")
  } else {
    Server.removing.restore_text(id, text_id)
  }

  may = who is :sam or (removes and who == text.author)
  if is_refused(@client(who).post_call(call), may, removes == (text.removed_by is none)) { return }
  text.removed_by = if removes { who } else { none }
}

// Every message that has words is a reply, since nobody here writes a closing note.
fn Model.clear_up(edit self, who: Person) {
  var counts = Counts { threads: 0, replies: 0 }
  for edit thread in @threads {
    if thread.asker == who and not thread.is_removed {
      thread.is_removed = true
      counts.threads += 1
    }

    for edit text in thread.messages {
      if text.author != who or text.words.is_empty() or text.removed_by is not none { continue }
      text.removed_by = :sam
      counts.replies += 1
    }
  }

  person_id = id_of(@forum.sam, who.name)
  expect @forum.sam.send(Server.spam.count(person_id)) == counts
  reply = @forum.sam.post_call(Server.spam.remove_all(person_id, Seen.of(counts), "Why"))
  _ = is_refused(reply, true, counts.threads + counts.replies > 0)
  @check_lists()
}

fn Model.retire(edit self, question_id: Str, is_retired: Bool) {
  @forum.sam.send(Server.questions.set_retired(question_id, is_retired))
  if is_retired { _ = @retired.add(question_id) } else { _ = @retired.swap_remove(question_id) }
}

// Returns false if they have none left.
fn Model.takes_allowance(edit self, who: Person, step: Step, limit: Int) -> Bool {
  used = @written.count(it => it.who == who and it.step == step and @hour - it.hour < 24)
  if who != :sam and used >= limit { return false }
  @written.push(Writing { who, step, hour: @hour })
  true
}

fn PlainThread.is_open(self) -> Bool { @status != :closed and not @is_removed }

fn PlainThread.tell_drafts(edit self) {
  for edit draft in @drafts { draft.asker_wrote = true }
}

fn PlainThread.waiting(self, question_id: Str) -> Int? {
  @details.find_where(it => it.question_id == question_id and it.answer is none)
}

fn PlainDetail.can_be_corrected(self) -> Bool {
  @answer is some(answer) and answer.removed_by is none and not @is_helpful and @earlier.size < 3
}

fn is_refused(reply: scenarios.Reply, is_allowed: Bool, is_valid: Bool) -> Bool {
  expect reply.status() == (if not is_allowed { 403 } else if is_valid { 200 } else { 400 })
  not (is_allowed and is_valid)
}

// ## What everyone is shown

fn Model.check_thread(self, thread: PlainThread) {
  var reader = sim.one_of(Person.all)
  if thread.is_removed and reader != :sam {
    expect @client(reader).send(Server.thread_page.get(thread.id)) fails e
      and e.message.contains("Why") == (reader == thread.asker)
    reader = :sam
  }

  shown = @client(reader).send(Server.thread_page.get(thread.id))
  expect (shown.topic_id, shown.status, shown.rounds, shown.removal is not none)
    == (thread.topic_id, thread.status, thread.rounds, thread.is_removed)
  expect shown.body.content == thread.body.as_read_by(reader)
  messages = with_earlier(@client(reader), thread.id, shown.messages, shown.has_earlier)
  expect messages.map(it => (it.is_from_staff, it.text.content))
    == thread.messages.map(it => (it.author is :sam, it.as_read_by(reader)))
  expect shown.details.map(
    it => (it.question_id, it.asked_in is none, it.is_helpful, it.chased_in.size)
  ) == thread.details.map(it => (it.question_id, it.is_up_front, it.is_helpful, it.times_chased))
  expect shown.details.map(it => it.answer?.content)
    == thread.details.map(it => it.answer?.as_read_by(reader))

  may_correct = reader == thread.asker and thread.is_open()
  expect shown.details.map(it => (it.may_correct, it.corrected_at is none))
    == thread.details.map(it => (may_correct and it.can_be_corrected(), it.earlier.is_empty()))
  for at, detail in thread.details {
    if detail.earlier.is_empty() { continue }
    reading = Server.correcting.earlier_versions(thread.id, shown.details[at].id)
    if detail.answer?.removed_by is none or reader is :sam {
      expect @client(reader).send(reading) == detail.earlier
    } else {
      expect @client(reader).post_call(reading).status() == 403
    }
  }
}

fn PlainText.as_read_by(self, reader: Person) -> Content {
  remover = @removed_by else return :words(@words)
  :removed(remover == @author, if reader is :sam or reader == @author { "Why" } else { "" })
}

fn with_earlier(
  reader: TestClient,
  id: Str,
  later: List<ShownMessage>,
  has_earlier: Bool,
) -> List<ShownMessage> {
  if not has_earlier { return later }
  batch = reader.send(Server.thread_page.earlier(id, later[0].id))
  with_earlier(reader, id, batch.messages, batch.has_earlier) + later
}

fn Model.check_lists(self) {
  listed = @threads.filter(it => not it.is_removed)
  expect @forum.bo.send(Server.threads.list(Query {})).total == listed.size
  expect @forum.sam.send(Server.threads.list(Query { search: "help" })).total
    == listed.count(it => it.body.removed_by is none)

  every_text = @threads.flat_map(
    thread => [copy thread.body] + thread.messages + thread.details.filter_map(it => it.answer)
  )
  expect @forum.sam.send(Server.removed_list.list(Query {})).total
    == @threads.size - listed.size + every_text.count(it => it.removed_by is not none)
}

fn Model.check_topic(self, topic_id: Str) {
  threads = @threads.filter(it => it.topic_id == topic_id and not it.is_removed)
  last_ten = threads[max(0, threads.size - 10)..]
  tallied = @forum.bo.send(Server.tally.get(topic_id))
  expect tallied.threads.map(it => it.id) == last_ten.reversed().map(it => it.id)

  var due = List<Text>()
  for question_id in [copy @forum.nodes, copy @forum.queue] {
    times = last_ten.count(
      thread => thread.details.any(
        it => it.question_id == question_id and (it.is_helpful or not it.is_up_front)
      )
    )
    counted = if @retired.has(question_id) { 0 } else { times }
    row = tallied.rows.first_where(it => it.question_id == question_id)
    expect (row?.times_needed else 0, row?.is_up_front else false) == (counted, counted >= 3)
    if counted >= 3 { due.push(question_id) }
  }

  listed = @forum.bo.send(Server.topics.list()).first_where(it => it.id == topic_id)
  expect listed?.up_front.map(it => it.question_id) == due

  closed = threads.filter(it => it.status is :closed)
  figures = @forum.bo.send(Server.rounds.trend(topic_id)).figures
  expect_spread(figures.all, closed)
  expect_spread(
    figures.with_answers,
    closed.filter(thread => thread.details.any(it => it.is_up_front)),
  )
  expect_spread(
    figures.without_answers,
    closed.filter(thread => thread.details.all(it => not it.is_up_front)),
  )
}

fn expect_spread(shown: rounds.Spread, threads: [PlainThread]) {
  expect (shown.threads, shown.rounds) == (threads.size, threads.sum(it => it.rounds))
  expect shown.bands == List.filled_by(4, band => threads.count(it => min(it.rounds, 3) == band))
}
