import tasks
import test_tabs { BrowserTab, css }
import server/scenarios { becomes_true, kill, start, wait }
import ./conversation { Reply }
import ./helpers { Forum }
import ./main { play }
import ./people { invited }
import ./questions

with scenarios

const still_waiting = "That has been asked, and is still waiting for an answer."

// Ann's thread, in which she has met "Which queue?" with a reply in plain words.
fn skipped(forum: Forum) -> Text {
  id = forum.post()
  forum.ask(id, forum.queue)
  forum.say(id, "Where do I find it?")
  id
}

test "a question can't be chased until the asker has written, and reopening isn't writing" {
  play(() => {
    forum = Forum()
    id = forum.post()
    forum.ask(id, forum.queue)
    forum.say(id, "Mine too.", by: forum.bo)
    forum.close(id)
    forum.reopen(id, by: each(forum.sam, forum.ann))
    expect forum.ask(id, forum.queue) fails e and e.message == still_waiting
    expect forum.thread(id).rounds == 1

    forum.say(id, "Where do I find it?")
    forum.ask(id, forum.queue)
    kill()
    start([])
    expect forum.ask(id, forum.queue) fails e and e.message == still_waiting
    expect (forum.thread(id).rounds, forum.thread(id).status) == (2, :needs_details)
  })
}

test "a chased question joins the round that's under way" {
  play(() => {
    forum = Forum()
    id = skipped(forum)
    forum.ask(id, forum.nodes)
    forum.ask(id, forum.queue)
    thread = forum.thread(id)
    expect thread.messages.map(it => it.event) == [:asked(1), :replied, :asked(2), :asked(2)]
    expect thread.rounds == 2
    expect thread.unanswered.map(it => it.wording) == ["Which queue?", "How many nodes?"]
  })
}

test "a question that's picked too soon is left out, and the others are asked" {
  play(() => {
    forum = Forum()
    id = skipped(forum)
    forum.ask(id, forum.nodes)
    both = Reply { text: "Please.", question_ids: [forum.nodes, forum.queue, forum.queue] }
    for _ in 0..2 { forum.sam.send(Server.conversation.reply(id, both)) }
    thread = forum.thread(id)
    expect thread.messages[3..].map(it => it.event) == [:asked(2), :replied]
    expect thread.details.map(it => it.chased_in) == [[thread.messages[3].id], []]
  })
}

test "a retired question can't be chased, and can still be answered" {
  play(() => {
    forum = Forum()
    id = skipped(forum)
    forum.sam.send(Server.questions.set_retired(forum.queue, true))
    chasing = Reply { text: each("", "Please."), question_ids: [forum.queue] }
    expect forum.sam.send(Server.conversation.reply(id, chasing)) fails e
      and e.message.contains("has been retired")
    expect (forum.thread(id).rounds, forum.thread(id).messages.size) == (1, 2)

    forum.answer(id, forum.queue)
    expect forum.thread(id).details.map(it => it.answer?.content) == [some(:words("Four"))]
  })
}

test "only staff chase a question, in an open thread, and only the asker answers it" {
  play(() => {
    forum = Forum()
    id = skipped(forum)
    chasing = Server.conversation.reply(id, Reply { question_ids: [forum.queue] })
    answering = Server.conversation.answer(id, [forum.answer_to(forum.queue)])
    for other in [copy forum.ann, copy forum.bo] { expect other.post_call(chasing).status() == 403 }
    forum.close(id)
    expect forum.sam.send(chasing) fails e and e.message.contains("Reopen it first")

    forum.reopen(id, by: forum.sam)
    forum.sam.send(chasing)
    for other in [copy forum.sam, copy forum.bo] {
      expect other.post_call(answering).status() == 403
    }
  })
}

test "when staff chase a question at once, it's chased once" {
  play(() => {
    forum = Forum()
    staff = [copy forum.sam, invited("Tess", :staff).0, invited("Uma", :staff).0]
    id = skipped(forum)
    chasing = Server.conversation.reply(id, Reply { question_ids: [forum.queue] })
    simulate(only: [], () => {
      statuses = tasks.map_index(3, i => staff[i].post_call(chasing).status())
      expect statuses.sorted() == [200, 400, 400]
      thread = forum.thread(id)
      expect (thread.rounds, thread.details.map(it => it.chased_in.size)) == (2, [1])
    })
  })
}

// ## On the page

fn offered(tab: BrowserTab) -> List<Text> {
  tab.type("Clarifying questions", "?")
  tab.texts(css("[role=option]"))
}

fn pick_and_send(tab: BrowserTab, words: Str) {
  tab.type("Clarifying questions", words)
  tab.click(css("[role=option]"))
  tab.click("Send reply")
}

test "a skipped question that's chased makes a second round, and counts once" with test_tabs {
  play(() => {
    forum = Forum()
    id = forum.post()
    both = Reply { question_ids: [forum.nodes, forum.queue] }
    forum.sam.send(Server.conversation.reply(id, both))
    forum.answer(id, forum.nodes)
    sam = forum.sam.open_tab("/threads/{id}")
    pick_and_send(sam, "queue")
    expect sam.texts(css(".thread-status")) == ["Needs details"]
    expect sam.texts(css(".facts dd")) == ["Stalled jobs", "2", "1 of 2"]
    expect sam.texts(css(".details .wording"))
      == ["How many nodes?", "Which queue?", "Which queue?"]
    expect sam.texts(css(".post .badge"))
      == ["Asker", "Staff", "Round 1", "Staff", "Round 2", "Asked again"]

    ann = forum.ann.open_tab("/threads/{id}")
    expect ann.texts(css(".answer-field label span")) == ["Which queue?"]
    ann.type("Which queue?", "gpu")
    ann.click("Send answers")
    expect ann.texts(css(".details .prose, .unanswered dd")) == ["Four", "gpu", "gpu"]
    expect not ann.is_visible("Send answers")

    forum.close(id)
    ann.visit("/topics/{forum.jobs}")
    expect ann.texts(css(".trend a")) == ["2"]
    expect ann.texts(css(".needed")) == ["1 of 1", "1 of 1"]
  })
}

test "the picker offers a waiting question just while it can be chased" with test_tabs {
  play(() => {
    forum = Forum()
    id = forum.post()
    forum.ask(id, forum.queue)
    tab = forum.sam.open_tab("/threads/{id}")
    expect offered(tab) == ["How many nodes?"]

    forum.say(id)
    wait(15s)
    expect offered(tab) == ["How many nodes?", "Which queue?"]
    pick_and_send(tab, "nodes")
    expect offered(tab) == ["Which queue?"]
    pick_and_send(tab, "queue")
    expect offered(tab).is_empty()
    expect forum.ann.open_tab("/threads/{id}").count(css(".answer-field")) == 2

    forum.say(id)
    forum.sam.send(Server.questions.set_retired(forum.queue, true))
    wait(15s)
    expect offered(tab) == ["How many nodes?"]
  })
}

test "a chased question keeps its wording, and what the asker had typed" with test_tabs {
  play(() => {
    forum = Forum()
    id = skipped(forum)
    ann = forum.ann.open_tab("/threads/{id}")
    ann.type("Which queue?", "4711")
    forum.reword(forum.queue, "Which queue?", "Which partition?")
    pick_and_send(forum.sam.open_tab("/threads/{id}"), "partition")
    expect becomes_true(15s, () => ann.is_visible("Round 2"))
    expect ann.texts(css(".answer-field label span")) == ["Which queue?"]
    expect ann.value("Which queue?") == "4711"

    ann.click("Send answers")
    expect forum.thread(id).details.map(it => (it.wording, it.answer?.content))
      == [("Which queue?", some(:words("4711")))]
  })
}
