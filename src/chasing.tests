import tasks
import server/scenarios { kill, start }
import ./closing
import ./conversation { Reply }
import ./helpers { Forum }
import ./main { play }
import ./people { invited }
import ./questions

with scenarios

const still_waiting = "That has been asked, and is still waiting for an answer."

// Ann's thread, in which she has met "Which queue?" with a reply in plain words.
fn skipped(forum: Forum) -> Text {
  id = forum.post()
  forum.ask(id, forum.queue)
  forum.say(id, "Where do I find it?")
  id
}

test "a question can't be chased until the asker has written, and reopening isn't writing" {
  play(() => {
    forum = Forum()
    id = forum.post()
    forum.ask(id, forum.queue)
    forum.bo.send(Server.conversation.reply(id, Reply { text: "Mine too." }))
    forum.close(id)
    each(forum.sam, forum.ann).send(Server.closing.reopen(id, forum.seen(id)))
    expect forum.ask(id, forum.queue) fails e and e.message == still_waiting
    expect forum.thread(id).rounds == 1

    forum.say(id, "Where do I find it?")
    forum.ask(id, forum.queue)
    kill()
    start([])
    expect forum.ask(id, forum.queue) fails e and e.message == still_waiting
    expect (forum.thread(id).rounds, forum.thread(id).status) == (2, :needs_details)
  })
}

test "a chased question joins the round that's under way" {
  play(() => {
    forum = Forum()
    id = skipped(forum)
    forum.ask(id, forum.nodes)
    forum.ask(id, forum.queue)
    thread = forum.thread(id)
    expect thread.messages.map(it => it.event) == [:asked(1), :replied, :asked(2), :asked(2)]
    expect thread.rounds == 2
    expect thread.unanswered.map(it => it.wording) == ["Which queue?", "How many nodes?"]
  })
}

test "a question that's picked too soon is left out, and the others are asked" {
  play(() => {
    forum = Forum()
    id = skipped(forum)
    forum.ask(id, forum.nodes)
    both = Reply { text: "Please.", question_ids: [forum.nodes, forum.queue, forum.queue] }
    for _ in 0..2 { forum.sam.send(Server.conversation.reply(id, both)) }
    thread = forum.thread(id)
    expect thread.messages[3..].map(it => it.event) == [:asked(2), :replied]
    expect thread.details.map(it => it.chased_in) == [[thread.messages[3].id], []]
  })
}

test "a retired question can't be chased, and can still be answered" {
  play(() => {
    forum = Forum()
    id = skipped(forum)
    forum.sam.send(Server.questions.set_retired(forum.queue, true))
    chasing = Reply { text: each("", "Please."), question_ids: [forum.queue] }
    expect forum.sam.send(Server.conversation.reply(id, chasing)) fails e
      and e.message.contains("has been retired")
    expect (forum.thread(id).rounds, forum.thread(id).messages.size) == (1, 2)

    forum.answer(id, forum.queue)
    expect forum.thread(id).details.map(it => it.answer) == [some("Four")]
  })
}

test "only staff chase a question, in an open thread, and only the asker answers it" {
  play(() => {
    forum = Forum()
    id = skipped(forum)
    chasing = Server.conversation.reply(id, Reply { question_ids: [forum.queue] })
    answering = Server.conversation.answer(id, [forum.answer_to(forum.queue)])
    for other in [copy forum.ann, copy forum.bo] { expect other.post_call(chasing).status() == 403 }
    forum.close(id)
    expect forum.sam.send(chasing) fails e and e.message.contains("Reopen it first")

    forum.sam.send(Server.closing.reopen(id, forum.seen(id)))
    forum.sam.send(chasing)
    for other in [copy forum.sam, copy forum.bo] {
      expect other.post_call(answering).status() == 403
    }
  })
}

test "when staff chase a question at once, it's chased once" {
  play(() => {
    forum = Forum()
    staff = [copy forum.sam, invited("Tess", :staff).0, invited("Uma", :staff).0]
    id = skipped(forum)
    chasing = Server.conversation.reply(id, Reply { question_ids: [forum.queue] })
    simulate(only: [], () => {
      statuses = tasks.map_index(3, i => staff[i].post_call(chasing).status())
      expect statuses.sorted() == [200, 400, 400]
      thread = forum.thread(id)
      expect (thread.rounds, thread.details.map(it => it.chased_in.size)) == (2, [1])
    })
  })
}
