import tasks
import test_tabs { css }
import server/scenarios { becomes_true }
import ./conversation { Reply }
import ./helpers { Forum }
import ./main { play }

with scenarios

test "staff mark what helped as they close, and can change that after a reopening" with test_tabs {
  play(() => {
    forum = Forum()
    id = forum.post()
    for question in [copy forum.nodes, copy forum.queue] {
      forum.ask(id, question)
      forum.answer(id, question)
    }

    (tab, helped) = (forum.sam.open_tab("/threads/{id}"), css(".details .helpful .wording"))
    tab.click("Close thread")
    tab.click("Which queue? helped")
    tab.type("What solved it?", "The queue was drained.")
    tab.click("Close it")
    expect tab.texts(helped) == ["Which queue?"]
    expect tab.texts(css(".thread-status")) == ["Closed"]
      and tab.is_visible("The queue was drained.")
    expect tab.texts(css(".facts dd")) == ["Stalled jobs", "2", "2 of 2"]

    forum.ann.open_tab("/threads/{id}").click("Reopen")
    tab.reload()
    tab.click("Close thread")
    tab.click("Which queue? helped")
    tab.click("How many nodes? helped")
    tab.click("Close it")
    expect tab.texts(helped) == ["How many nodes?"]
  })
}

test "a thread isn't closed over an answer that staff haven't seen" {
  play(() => {
    forum = Forum()
    id = forum.post()
    forum.ask(id, forum.nodes)
    seen = forum.seen(id)
    forum.answer(id, forum.nodes)
    expect forum.sam.send(Server.closing.close(id, seen, [], "")) fails e
      and e.code == "changed_elsewhere"
  })
}

test "staff who go back to read a late reply keep their note and their ticks" with test_tabs {
  play(() => {
    forum = Forum()
    id = forum.post(answers: [forum.answer_to(forum.nodes)])
    tab = forum.sam.open_tab("/threads/{id}")
    tab.click("Close thread")
    tab.click("How many nodes? helped")
    tab.type("What solved it?", "The queue was drained.")
    forum.say(id, "Mine too.", by: forum.bo)
    expect becomes_true(15s, () => tab.is_visible("Mine too."))
    tab.click("Close it")
    expect tab.has_text(css("dialog"), "Please check it")

    tab.press("escape")
    tab.click("Close thread")
    expect tab.value("What solved it?") == "The queue was drained."
    tab.click("Close it")
    expect tab.texts(css(".details .helpful .wording")) == ["How many nodes?"]
    expect tab.texts(css(".solution .prose")) == ["The queue was drained."]
  })
}

test "an unanswered question can't have helped, and nor can another thread's answer" {
  play(() => {
    forum = Forum()
    (id, other) = (forum.post(), forum.post())
    for thread in [copy id, copy other] { forum.ask(thread, forum.nodes) }
    forum.answer(other, forum.nodes)
    for thread in [copy id, other] {
      closing = Server.closing.close(id, forum.seen(id), [forum.thread(thread).details[0].id], "")
      expect forum.sam.send(closing) fails e and e.message.contains("Only an answer in this thread")
    }
  })
}

test "only staff close, once, and a bystander can't reopen" with test_tabs {
  play(() => {
    forum = Forum()
    id = forum.post()
    expect not forum.ann.open_tab("/threads/{id}").is_visible("Close thread")
    expect forum.ann.send(Server.closing.close(id, forum.seen(id), [], "")) fails e
      and e.message == "Only staff can close a thread."

    forum.close(id)
    expect forum.close(id) fails e and e.message == "This thread has already been closed."
    expect not forum.bo.open_tab("/threads/{id}").is_visible("Reopen")
    expect forum.reopen(id, by: forum.bo) fails e and e.kind is :forbidden
  })
}

test "a closed thread takes no questions or answers, but a half-written answer is kept"
    with test_tabs {
  play(() => {
    forum = Forum()
    id = forum.post()
    forum.ask(id, forum.nodes)
    tab = forum.ann.open_tab("/threads/{id}")
    tab.type("How many nodes?", "Sixteen")
    forum.close(id)
    expect forum.ask(id, forum.queue) fails e and e.message.contains("Reopen it first")
    expect forum.answer(id, forum.nodes) fails e and e.message.contains("Reopen it first")

    expect becomes_true(15s, () => tab.is_visible("Reopen"))
    tab.click("Reopen")
    expect tab.value("How many nodes?") == "Sixteen"
  })
}

test "of a closing and two answers that are sent at once, just one is saved" {
  play(() => {
    forum = Forum()
    id = forum.post()
    forum.ask(id, forum.nodes)
    seen = forum.seen(id)
    simulate(only: [], () => {
      replies = tasks.map_index(3, i => match i {
        0 => forum.sam.post_call(Server.closing.close(id, seen, [], ""))
        else =>
          forum.ann.post_call(Server.conversation.answer(id, [forum.answer_to(forum.nodes, "{i}")]))
      })

      thread = forum.thread(id)
      expect (replies.map(it => it.status()), thread.status, thread.details[0].answer?.content)
        == match replies.find_where(it => it.status() == 200) {
          some(0) => ([200, 403, 403], :closed, none)
          some(1) => ([400, 200, 400], :needs_staff, :words("1"))
          else => ([400, 400, 200], :needs_staff, :words("2"))
        }
    })
  })
}

test "a thread isn't closed or reopened over a bystander's reply that hasn't been shown" {
  play(() => {
    (forum, is_closed) = (Forum(), each(false, true))
    id = forum.post()
    if is_closed { forum.close(id) }
    seen = forum.seen(id)
    forum.say(id, "Mine too.", by: forum.bo)
    deciding = if is_closed {
      Server.closing.reopen(id, seen)
    } else {
      Server.closing.close(id, seen, [], "")
    }

    expect forum.sam.send(deciding) fails e and e.code == "changed_elsewhere"
  })
}

test "the dialog shows how a long answer begins, on one line" with test_tabs {
  play(() => {
    forum = Forum()
    id = forum.post(answers: [forum.answer_to(forum.nodes, "ok\n".repeat(1_000))])
    tab = forum.sam.open_tab("/threads/{id}")
    tab.click("Close thread")
    expect tab.texts(css(".choice small")) == [List.filled(100, "ok").join(" ")]
  })
}
