import server/scenarios
import ./account { signed_in }
import ./closing
import ./helpers { Forum }
import ./main { play }
import ./texts { Content }

with scenarios

// Ann's thread, in which staff have asked "How many nodes?" and she has answered "Four".
fn answered(forum: Forum) -> Text {
  id = forum.post()
  forum.ask(id, forum.nodes)
  forum.answer(id, forum.nodes)
  id
}

fn answers(forum: Forum, id: Str) -> List<Content> {
  forum.thread(id).details.filter_map(it => it.answer?.content)
}

test "only the asker corrects, only what she has answered, and with no allowance left" {
  play(() => {
    forum = Forum()
    (id, other) = (answered(forum), answered(forum))
    forum.ask(id, forum.queue)
    correction = Server.correcting.correct(id, forum.thread(id).details[0].id, Edit.of("Four", "2"))
    for who in [copy forum.bo, copy forum.sam, signed_in("admin")] {
      expect who.send(correction) fails e
        and e.message == "Only the person who gave an answer can correct it."
    }

    expect forum.correct(id, "", "gpu", at: 1) fails e
      and e.message == "That question hasn't been answered yet."
    elsewhere = forum.thread(other).details[0].id
    expect forum.ann.send(Server.correcting.correct(id, elsewhere, Edit.of("Four", "2"))) fails e
      and e.kind is :not_found

    for _ in 0..100 { forum.say(id) }
    expect forum.say(id) fails e and e.message.contains("allowance")
    _ = forum.ann.send(correction)
    expect answers(forum, id) == [:words("2")] and answers(forum, other) == [:words("Four")]
  })
}

test "a correction ends the round, even one that was paused, so a question can be chased" {
  play(() => {
    forum = Forum()
    id = answered(forum)
    forum.ask(id, forum.queue)
    if each(false, true) {
      forum.close(id)
      forum.ann.send(Server.closing.reopen(id, forum.seen(id)))
    }

    expect forum.correct(id, "Four", "Four") fails e and e.message.contains("already says")
    expect forum.ask(id, forum.queue) fails e and e.message.contains("still waiting")
    forum.correct(id, "Four", "Five")
    expect (forum.thread(id).status, forum.thread(id).rounds) == (:needs_staff, 2)
    forum.ask(id, forum.queue)
    expect forum.thread(id).rounds == 3
  })
}

test "an answer that's marked as helpful can't be corrected while it has its mark" {
  play(() => {
    forum = Forum()
    id = forum.post(answers: [forum.answer_to(forum.nodes)])
    forum.close(id, all_helped: true)
    expect forum.correct(id, "Four", "Five") fails e and e.message.contains("has been closed")
    forum.ann.send(Server.closing.reopen(id, forum.seen(id)))
    expect forum.correct(id, "Four", "Five") fails e and e.message.contains("marked this answer")
    expect forum.tally(forum.jobs, forum.nodes) == (1, 1)

    forum.close(id)
    forum.ann.send(Server.closing.reopen(id, forum.seen(id)))
    forum.correct(id, "Four", "Five")
    expect answers(forum, id) == [:words("Five")]
  })
}

test "what's removed can't be corrected, and the refusal doesn't tell a right guess from a wrong" {
  play(() => {
    (forum, is_whole) = (Forum(), each(false, true))
    id = answered(forum)
    answer_id = forum.thread(id).details[0].id
    if is_whole { forum.remove(id, "Oops") } else { forum.remove_text(id, answer_id) }
    refusal = if is_whole {
      "This thread has been removed.\nReason: Oops"
    } else {
      "This answer has been removed, so it can't be corrected."
    }

    for (from, to) in [("Four", "Four"), ("Four", "Five"), ("Five", "Four"), ("Five", "Five")] {
      expect forum.correct(id, from, to) fails e and e.message == refusal
    }

    if is_whole { forum.restore(id) } else { forum.restore_text(id, answer_id) }
    expect answers(forum, id) == [:words("Four")]
    forum.correct(id, "Four", "Five")
  })
}
