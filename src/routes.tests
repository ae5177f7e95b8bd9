// The whole forum against a plain model, which is written from NOTES.md and uses none of the
// server's code. Everyone tries everything, whether or not they may.
import sim
import server/scenarios { TestClient, kill, start, wait }
import ./conversation { Reply }
import ./helpers { Forum }
import ./main { play }
import ./posting { Post }
import ./rows { Status }
import ./thread_page { ShownMessage }

type Person = ann | bo | sam  // Sam is staff.
type Step = post | reply | ask | answer | close | reopen | retire | restart | flood | sleep

data PlainDetail {
  question_id: Text,
  is_up_front: Bool,
  answer: Text?,
  is_helpful: Bool = false,
  times_chased: Int = 0,
}

data PlainThread {
  id: Text,
  topic_id: Text,
  asker: Person,
  details: List<PlainDetail>,
  status: Status = :needs_staff,
  rounds: Int = 0,
  asked_since_asker_wrote: List<Text> = [],  // the questions' ids
  staff_labels: List<Bool> = [],             // one for each message
}

// `step` is :post or :reply.
data Writing { who: Person, step: Step, hour: Int }

type Model {
  forum: Forum,
  threads: List<PlainThread> = [],
  retired: Set<Text> = Set(),
  written: List<Writing> = [],
  hour: Int = 0,
}

// Posts and questions come up most, so that a topic gets past ten threads and its list changes.
const steps: List<Step> = [
  :post, :post, :post, :post, :ask, :ask, :ask, :ask, :answer, :answer, :answer, :reply, :reply,
  :close, :close, :close, :reopen, :reopen, :retire, :sleep,
]

test "the server agrees with a plain model of the forum" (_seed: sim.Seed) with scenarios {
  set_time_limit(2m)
  play(() => {
    var model = Model { forum: Forum() }
    model.post(:ann)
    for number in 0..120 {
      model.step(match number {
        100 => :flood
        70 | 105 => :restart
        else => sim.one_of(steps)
      })
    }

    for thread in model.threads { model.check_thread(thread) }
    for topic_id in [copy model.forum.jobs, copy model.forum.storage] {
      model.check_topic(topic_id)
    }
  })
}

fn Model.step(edit self, step: Step) {
  // Most steps are in a recent thread, and are taken by someone who may take them.
  at = @threads.size - 1 - Sim.below(min(@threads.size, sim.one_of([2, 2, 20])))
  var thread = copy @threads[at]
  usual = if step is :answer {
    thread.asker
  } else if step is :ask | :close {
    :sam
  } else {
    sim.one_of(Person.all)
  }

  who = if Sim.below(5) == 0 { sim.one_of(Person.all) } else { usual }
  question_id = sim.one_of([copy @forum.nodes, copy @forum.queue])
  match step {
    :post => @post(who)
    :reply => @reply(edit thread, who)
    :ask => @ask(edit thread, who, question_id)
    :answer => @answer(edit thread, who, question_id)
    :close => @close(edit thread, who)
    :reopen => @reopen(edit thread, who)
    :retire => @retire(question_id, Sim.below(3) == 0)
    :restart => {
      kill()
      start([])
    }
    :flood => {
      for _ in 0..11 { @post(who) }
      for _ in 0..101 { @reply(edit thread, who) }
    }
    :sleep => {
      wait(13h)
      @hour += 13
    }
  }

  @check_thread(thread)
  @threads[at] = thread
  if step is :post | :ask | :close | :retire { @check_topic(@forum.jobs) }
}

fn Model.client(self, who: Person) -> TestClient {
  match who {
    :ann => @forum.ann
    :bo => @forum.bo
    :sam => @forum.sam
  }
}

// ## Steps

fn Model.post(edit self, who: Person) {
  topic_id = if Sim.below(4) == 0 { copy @forum.storage } else { copy @forum.jobs }
  answers = List.filled_by(
    Sim.below(3),
    i => @forum.answer_to(sim.one_of([copy @forum.nodes, copy @forum.queue]), "{i}"),
  )
  posting = Server.posting.post(Post { topic_id, title: "It hangs", body: "Help.", answers })
  if answers.size == 2 and answers[0].question_id == answers[1].question_id {
    expect @client(who).post_call(posting).status() == 400
    return @post(who)
  }

  if not @takes_allowance(who, :post, 10) {
    expect @client(who).post_call(posting).status() == 403
    return
  }

  id = @client(who).send(posting)
  details = answers.map(it => PlainDetail {
    question_id: it.question_id,
    is_up_front: true,
    answer: it.text,
  })

  @threads.push(PlainThread { id, topic_id, asker: who, details })
}

fn Model.reply(edit self, edit thread: PlainThread, who: Person) {
  reply = @client(who).post_call(Server.conversation.reply(thread.id, Reply { text: "Hello." }))
  if is_refused(reply, @takes_allowance(who, :reply, 100), true) { return }
  thread.staff_labels.push(who is :sam)
  if who == thread.asker {
    thread.asked_since_asker_wrote.clear()
    if thread.status != :closed { thread.status = :needs_staff }
  } else if who is :sam and thread.status is :needs_staff {
    thread.status = :replied
  }
}

fn Model.ask(self, edit thread: PlainThread, who: Person, question_id: Str) {
  reply = @client(who)
    .post_call(Server.conversation.reply(thread.id, Reply { question_ids: [question_id] }))
  if is_refused(
    reply,
    who is :sam and thread.status != :closed,
    not thread.asked_since_asker_wrote.has(question_id) and not @retired.has(question_id),
  ) {
    return
  }

  if thread.waiting(question_id) is some(at) {
    thread.details[at].times_chased += 1
  } else {
    thread.details.push(PlainDetail { question_id, is_up_front: false, answer: none })
  }

  thread.staff_labels.push(true)
  if thread.asked_since_asker_wrote.is_empty() { thread.rounds += 1 }
  thread.asked_since_asker_wrote.push(question_id)
  thread.status = :needs_details
}

fn Model.answer(self, edit thread: PlainThread, who: Person, question_id: Str) {
  given = @forum.answer_to(question_id, "Answer {Sim.below(1000)}")
  reply = @client(who).post_call(Server.conversation.answer(thread.id, [given]))
  at = thread.waiting(question_id)
  if is_refused(reply, who == thread.asker and thread.status != :closed, at is not none) { return }
  thread.details[at else panic("it would have been refused")].answer = given.text
  thread.asked_since_asker_wrote.clear()
  thread.status = :needs_staff
}

fn Model.close(self, edit thread: PlainThread, who: Person) {
  ticks = thread.details.map(it => Sim.below(if it.answer is none { 10 } else { 2 }) == 0)
  var (ids, are_answers) = (List<Text>(), true)
  for i, shown in @forum.thread(thread.id).details {
    if ticks[i] { ids.push(shown.id) }
    if ticks[i] and thread.details[i].answer is none { are_answers = false }
  }

  reply = @client(who).post_call(Server.closing.close(thread.id, @forum.seen(thread.id), ids, ""))
  if is_refused(reply, who is :sam and thread.status != :closed, are_answers) { return }
  for i, is_ticked in ticks { thread.details[i].is_helpful = is_ticked }
  thread.staff_labels.push(true)
  thread.status = :closed
}

fn Model.reopen(self, edit thread: PlainThread, who: Person) {
  reply = @client(who).post_call(Server.closing.reopen(thread.id, @forum.seen(thread.id)))
  if is_refused(reply, (who is :sam or who == thread.asker) and thread.status is :closed, true) {
    return
  }

  thread.staff_labels.push(who is :sam)
  thread.status = :needs_staff
}

fn Model.retire(edit self, question_id: Str, is_retired: Bool) {
  @forum.sam.send(Server.questions.set_retired(question_id, is_retired))
  if is_retired { _ = @retired.add(question_id) } else { _ = @retired.swap_remove(question_id) }
}

// Returns false if they have none left.
fn Model.takes_allowance(edit self, who: Person, step: Step, limit: Int) -> Bool {
  used = @written.count(it => it.who == who and it.step == step and @hour - it.hour < 24)
  if who != :sam and used >= limit { return false }
  @written.push(Writing { who, step, hour: @hour })
  true
}

fn PlainThread.waiting(self, question_id: Str) -> Int? {
  @details.find_where(it => it.question_id == question_id and it.answer is none)
}

fn is_refused(reply: scenarios.Reply, is_allowed: Bool, is_valid: Bool) -> Bool {
  expect reply.status() == (if not is_allowed { 403 } else if is_valid { 200 } else { 400 })
  not (is_allowed and is_valid)
}

// ## What everyone is shown

fn Model.check_thread(self, thread: PlainThread) {
  shown = @forum.thread(thread.id)
  expect (shown.topic_id, shown.status, shown.rounds)
    == (thread.topic_id, thread.status, thread.rounds)
  labels = shown.messages.map(it => it.is_from_staff)
  expect earlier_labels(@forum, thread.id, shown.messages, shown.has_earlier) + labels
    == thread.staff_labels
  expect thread.details == shown.details.map(it => PlainDetail {
    question_id: it.question_id,
    is_up_front: it.asked_in is none,
    answer: if it.answer?.content is some(:words(words)) { words } else { none },
    is_helpful: it.is_helpful,
    times_chased: it.chased_in.size,
  })
}

fn earlier_labels(forum: Forum, id: Str, later: [ShownMessage], has_earlier: Bool) -> List<Bool> {
  if not has_earlier { return [] }
  batch = forum.sam.send(Server.thread_page.earlier(id, later[0].id))
  labels = batch.messages.map(it => it.is_from_staff)
  earlier_labels(forum, id, batch.messages, batch.has_earlier) + labels
}

fn Model.check_topic(self, topic_id: Str) {
  threads = @threads.filter(it => it.topic_id == topic_id)
  last_ten = threads[max(0, threads.size - 10)..]
  tallied = @forum.bo.send(Server.tally.get(topic_id))
  expect tallied.threads.map(it => it.id) == last_ten.reversed().map(it => it.id)

  var due = List<Text>()
  for question_id in [copy @forum.nodes, copy @forum.queue] {
    times = last_ten.count(
      thread => thread.details.any(
        it => it.question_id == question_id and (it.is_helpful or not it.is_up_front)
      )
    )
    counted = if @retired.has(question_id) { 0 } else { times }
    row = tallied.rows.first_where(it => it.question_id == question_id)
    expect (row?.times_needed else 0, row?.is_up_front else false) == (counted, counted >= 3)
    if counted >= 3 { due.push(question_id) }
  }

  listed = @forum.bo.send(Server.topics.list()).first_where(it => it.id == topic_id)
  expect listed?.up_front.map(it => it.question_id) == due

  closed = threads.filter(it => it.status is :closed)
  figures = @forum.bo.send(Server.rounds.trend(topic_id)).figures
  expect_spread(figures.all, closed)
  expect_spread(
    figures.with_answers,
    closed.filter(thread => thread.details.any(it => it.is_up_front)),
  )
  expect_spread(
    figures.without_answers,
    closed.filter(thread => thread.details.all(it => not it.is_up_front)),
  )
}

fn expect_spread(shown: rounds.Spread, threads: [PlainThread]) {
  expect (shown.threads, shown.rounds) == (threads.size, threads.sum(it => it.rounds))
  expect shown.bands == List.filled_by(4, band => threads.count(it => min(it.rounds, 3) == band))
}
