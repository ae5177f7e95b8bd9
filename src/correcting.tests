import tasks
import test_tabs { BrowserTab, css }
import server/scenarios { becomes_true, wait }
import ./account { signed_in }
import ./closing
import ./helpers { Forum }
import ./main { play }
import ./removing
import ./texts { Content }
import ./thread_page
import ./conversation

with scenarios

// Ann's thread, in which staff have asked "How many nodes?" and she has answered "Four".
fn answered(forum: Forum) -> Text {
  id = forum.post()
  forum.ask(id, forum.nodes)
  forum.answer(id, forum.nodes)
  id
}

fn answers(forum: Forum, id: Str) -> List<Content> {
  forum.thread(id).details.filter_map(it => it.answer?.content)
}

fn versions(forum: Forum, id: Str, at: Int = 0) -> List<Body> {
  forum.bo.send(Server.correcting.earlier_versions(id, forum.thread(id).details[at].id))
}

test "only the asker corrects, only what she has answered, and with no allowance left" {
  play(() => {
    forum = Forum()
    (id, other) = (answered(forum), answered(forum))
    forum.ask(id, forum.queue)
    correction = Server.correcting.correct(id, forum.thread(id).details[0].id, Edit.of("Four", "2"))
    for who in [copy forum.bo, copy forum.sam, signed_in("admin")] {
      expect who.send(correction) fails e
        and e.message == "Only the person who gave an answer can correct it."
    }

    expect forum.correct(id, "", "gpu", at: 1) fails e
      and e.message == "That question hasn't been answered yet."
    elsewhere = forum.thread(other).details[0].id
    expect forum.ann.send(Server.correcting.correct(id, elsewhere, Edit.of("Four", "2"))) fails e
      and e.kind is :not_found

    for _ in 0..100 { forum.say(id) }
    expect forum.say(id) fails e and e.message.contains("allowance")
    _ = forum.ann.send(correction)
    expect answers(forum, id) == [:words("2")] and answers(forum, other) == [:words("Four")]
  })
}

test "a correction ends the round, even one that was paused, so a question can be chased" {
  play(() => {
    forum = Forum()
    id = answered(forum)
    forum.ask(id, forum.queue)
    if each(false, true) {
      forum.close(id)
      forum.ann.send(Server.closing.reopen(id, forum.seen(id)))
    }

    expect forum.correct(id, "Four", "Four") fails e and e.message.contains("already says")
    expect forum.ask(id, forum.queue) fails e and e.message.contains("still waiting")
    forum.correct(id, "Four", "Five")
    expect (forum.thread(id).status, forum.thread(id).rounds) == (:needs_staff, 2)
    forum.ask(id, forum.queue)
    expect forum.thread(id).rounds == 3
  })
}

test "an answer that's marked as helpful can't be corrected while it has its mark" {
  play(() => {
    forum = Forum()
    id = forum.post(answers: [forum.answer_to(forum.nodes)])
    forum.close(id, all_helped: true)
    expect forum.correct(id, "Four", "Five") fails e and e.message.contains("has been closed")
    forum.ann.send(Server.closing.reopen(id, forum.seen(id)))
    expect forum.correct(id, "Four", "Five") fails e and e.message.contains("marked this answer")
    expect forum.tally(forum.jobs, forum.nodes) == (1, 1)

    forum.close(id)
    forum.ann.send(Server.closing.reopen(id, forum.seen(id)))
    forum.correct(id, "Four", "Five")
    expect answers(forum, id) == [:words("Five")]
  })
}

test "what's removed can't be corrected, and the refusal doesn't tell a right guess from a wrong" {
  play(() => {
    (forum, is_whole) = (Forum(), each(false, true))
    id = answered(forum)
    answer_id = forum.thread(id).details[0].id
    if is_whole { forum.remove(id, "Oops") } else { forum.remove_text(id, answer_id) }
    refusal = if is_whole {
      "This thread has been removed.\nReason: Oops"
    } else {
      "This answer has been removed, so it can't be corrected."
    }

    for (from, to) in [("Four", "Four"), ("Four", "Five"), ("Five", "Four"), ("Five", "Five")] {
      expect forum.correct(id, from, to) fails e and e.message == refusal
    }

    if is_whole { forum.restore(id) } else { forum.restore_text(id, answer_id) }
    expect answers(forum, id) == [:words("Four")]
    forum.correct(id, "Four", "Five")
  })
}

test "of two last corrections and a closing that are sent at once, just one is saved" {
  play(() => {
    forum = Forum()
    id = answered(forum)
    forum.correct(id, "Four", "a")
    forum.correct(id, "a", "b")
    (seen, answer_id) = (forum.seen(id), forum.thread(id).details[0].id)
    simulate(only: [], () => {
      replies = tasks.map_index(3, i => match i {
        0 => forum.sam.post_call(Server.closing.close(id, seen, [answer_id], ""))
        else => forum.ann.post_call(Server.correcting.correct(id, answer_id, Edit.of("b", "{i}")))
      })

      expect (replies.map(it => it.status()), answers(forum, id), versions(forum, id))
        == match replies.find_where(it => it.status() == 200) {
          some(0) => ([200, 403, 403], [:words("b")], ["Four", "a"])
          some(1) => ([400, 200, 400], [:words("1")], ["Four", "a", "b"])
          else => ([400, 400, 200], [:words("2")], ["Four", "a", "b"])
        }
    })
  })
}

// ## On the screen

const show_versions = "Show earlier versions of the answer to “How many nodes?”"

fn shown_answers(tab: BrowserTab) -> List<Text> { tab.texts(css(".details .text .prose")) }

fn shown_versions(tab: BrowserTab) -> List<Text> { tab.texts(css(".versions li")) }

test "the label has the latest correction's time, and earlier versions come on asking"
    with test_tabs {
  play(() => {
    forum = Forum()
    id = answered(forum)
    forum.correct(id, "Four", "Five")
    wait(3h)
    bo = forum.bo.open_tab("/threads/{id}")
    expect bo.texts(css(".corrected")) == ["Corrected 3 hours ago"]
    expect not forum.bo.post_call(Server.thread_page.get(id)).body.contains("Four")
    bo.click(show_versions)
    expect shown_versions(bo) == ["Four"]

    forum.correct(id, "Five", "Six")
    wait(5m + 20s)
    expect shown_answers(bo) == ["Six"] and shown_versions(bo) == ["Four", "Five"]
    expect bo.texts(css(".corrected")) == ["Corrected 5 minutes ago"]
  })
}

test "correcting one of two answers to a question leaves the other, and the tally" with test_tabs {
  play(() => {
    forum = Forum()
    id = forum.post()
    for text in ["1", "2"] {
      forum.ask(id, forum.nodes)
      forum.ann.send(Server.conversation.answer(id, [forum.answer_to(forum.nodes, text)]))
    }

    forum.correct(id, "1", "3")
    bo = forum.bo.open_tab("/threads/{id}")
    expect shown_answers(bo) == ["3", "2"] and bo.count(css(".corrected")) == 1
    expect forum.thread(id).details.map(it => it.corrected_at is none) == [false, true]
    expect versions(forum, id) == ["1"] and versions(forum, id, at: 1).is_empty()
    expect forum.tally(forum.jobs, forum.nodes) == (1, 1)
  })
}

test "earlier versions go with a removed answer, and staff have to ask for them again"
    with test_tabs {
  play(() => {
    forum = Forum()
    id = forum.post(answers: [forum.answer_to(forum.nodes, "hunter2")])
    forum.correct(id, "hunter2", "Four")
    answer_id = forum.thread(id).details[0].id
    tabs = [copy forum.ann, copy forum.bo, copy forum.sam].map(it => it.open_tab("/threads/{id}"))
    for tab in tabs { tab.click(show_versions) }

    forum.ann.send(Server.removing.remove_text(id, answer_id, ""))
    wait(15s)
    for tab in tabs {
      expect not tab.screen().contains("hunter2") and tab.count(css(".corrected")) == 1
    }

    expect tabs.map(it => it.is_visible(show_versions)) == [false, false, true]
    tabs[2].click(show_versions)
    expect shown_versions(tabs[2]) == ["hunter2"]
    reading = Server.correcting.earlier_versions(id, answer_id)
    for who in [copy forum.ann, copy forum.bo] {
      expect who.send(reading) fails e and e.message == "This answer has been removed."
    }

    forum.restore_text(id, answer_id)
    expect answers(forum, id) == [:words("Four")] and versions(forum, id) == ["hunter2"]
    forum.remove(id)
    expect forum.bo.send(reading) fails e and e.message == "This thread has been removed."
  })
}
