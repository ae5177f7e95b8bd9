import tasks
import test_tabs { BrowserTab, css }
import extra/data_table { Query }
import server/scenarios { becomes_true, kill, start, wait }
import ./account { signed_in }
import ./closing
import ./helpers { Forum }
import ./main { play }
import ./removing
import ./questions
import ./rounds
import ./texts { Content }
import ./thread_page
import ./threads
import ./conversation { Reply }

with scenarios

// Ann's thread, in which staff have asked "How many nodes?" and she has answered "Four".
fn answered(forum: Forum) -> Text {
  id = forum.post()
  forum.ask(id, forum.nodes)
  forum.answer(id, forum.nodes)
  id
}

fn answers(forum: Forum, id: Str) -> List<Content> {
  forum.thread(id).details.filter_map(it => it.answer?.content)
}

fn versions(forum: Forum, id: Str, at: Int = 0) -> List<Body> {
  forum.bo.send(Server.correcting.earlier_versions(id, forum.thread(id).details[at].id))
}

test "only the asker corrects, only what she has answered, and with no allowance left" {
  play(() => {
    forum = Forum()
    (id, other) = (answered(forum), answered(forum))
    forum.ask(id, forum.queue)
    correction = Server.correcting.correct(id, forum.thread(id).details[0].id, Edit.of("Four", "2"))
    for who in [copy forum.bo, copy forum.sam, signed_in("admin")] {
      expect who.send(correction) fails e
        and e.message == "Only the person who gave an answer can correct it."
    }

    expect forum.correct(id, "", "gpu", at: 1) fails e
      and e.message == "That question hasn't been answered yet."
    elsewhere = forum.thread(other).details[0].id
    expect forum.ann.send(Server.correcting.correct(id, elsewhere, Edit.of("Four", "2"))) fails e
      and e.kind is :not_found

    for _ in 0..100 { forum.say(id) }
    expect forum.say(id) fails e and e.message.contains("allowance")
    _ = forum.ann.send(correction)
    expect answers(forum, id) == [:words("2")] and answers(forum, other) == [:words("Four")]
  })
}

test "a correction ends the round, even one that was paused, so a question can be chased" {
  play(() => {
    forum = Forum()
    id = answered(forum)
    forum.ask(id, forum.queue)
    if each(false, true) {
      forum.close(id)
      forum.reopen(id)
    }

    expect forum.correct(id, "Four", "Four") fails e and e.message.contains("already says")
    expect forum.ask(id, forum.queue) fails e and e.message.contains("still waiting")
    forum.correct(id, "Four", "Five")
    expect (forum.thread(id).status, forum.thread(id).rounds) == (:needs_staff, 2)
    forum.ask(id, forum.queue)
    expect forum.thread(id).rounds == 3
  })
}

test "an answer that's marked as helpful can't be corrected while it has its mark" {
  play(() => {
    forum = Forum()
    id = forum.post(answers: [forum.answer_to(forum.nodes)])
    forum.close(id, all_helped: true)
    expect forum.correct(id, "Four", "Five") fails e and e.message.contains("has been closed")
    forum.reopen(id)
    expect forum.correct(id, "Four", "Five") fails e and e.message.contains("marked this answer")
    expect forum.tally(forum.jobs, forum.nodes) == (1, 1)

    forum.close(id)
    forum.reopen(id)
    forum.correct(id, "Four", "Five")
    expect answers(forum, id) == [:words("Five")]
  })
}

test "what's removed can't be corrected, and the refusal doesn't tell a right guess from a wrong" {
  play(() => {
    (forum, is_whole) = (Forum(), each(false, true))
    id = answered(forum)
    answer_id = forum.thread(id).details[0].id
    if is_whole { forum.remove(id, "Oops") } else { forum.remove_text(id, answer_id) }
    refusal = if is_whole {
      "This thread has been removed.\nReason: Oops"
    } else {
      "This answer has been removed, so it can't be corrected."
    }

    for (from, to) in [("Four", "Four"), ("Four", "Five"), ("Five", "Four"), ("Five", "Five")] {
      expect forum.correct(id, from, to) fails e and e.message == refusal
    }

    if is_whole { forum.restore(id) } else { forum.restore_text(id, answer_id) }
    expect answers(forum, id) == [:words("Four")]
    forum.correct(id, "Four", "Five")
  })
}

test "of two last corrections and a closing that are sent at once, just one is saved" {
  play(() => {
    forum = Forum()
    id = answered(forum)
    forum.correct(id, "Four", "a")
    forum.correct(id, "a", "b")
    (seen, answer_id) = (forum.seen(id), forum.thread(id).details[0].id)
    simulate(only: [], () => {
      replies = tasks.map_index(3, i => match i {
        0 => forum.sam.post_call(Server.closing.close(id, seen, [answer_id], ""))
        else => forum.ann.post_call(Server.correcting.correct(id, answer_id, Edit.of("b", "{i}")))
      })

      expect (replies.map(it => it.status()), answers(forum, id), versions(forum, id))
        == match replies.find_where(it => it.status() == 200) {
          some(0) => ([200, 403, 403], [:words("b")], ["Four", "a"])
          some(1) => ([400, 200, 400], [:words("1")], ["Four", "a", "b"])
          else => ([400, 400, 200], [:words("2")], ["Four", "a", "b"])
        }
    })
  })
}

// ## On the screen

const correct_it = "Correct the answer to “How many nodes?”"
const field = "Corrected answer"
const show_versions = "Show earlier versions of the answer to “How many nodes?”"

fn shown_answers(tab: BrowserTab) -> List<Text> { tab.texts(css(".details .text .prose")) }

fn shown_versions(tab: BrowserTab) -> List<Text> { tab.texts(css(".versions li")) }

fn send_correction(tab: BrowserTab, text: Str) {
  tab.type(field, text)
  tab.click("Send correction")
}

test "the label has the latest correction's time, and earlier versions come on asking"
    with test_tabs {
  play(() => {
    forum = Forum()
    id = answered(forum)
    forum.correct(id, "Four", "Five")
    wait(3h)
    bo = forum.bo.open_tab("/threads/{id}")
    expect bo.texts(css(".corrected")) == ["Corrected 3 hours ago"]
    expect not forum.bo.post_call(Server.thread_page.get(id)).body.contains("Four")
    bo.click(show_versions)
    expect shown_versions(bo) == ["Four"]

    forum.correct(id, "Five", "Six")
    wait(5m + 20s)
    expect shown_answers(bo) == ["Six"] and shown_versions(bo) == ["Four", "Five"]
    expect bo.texts(css(".corrected")) == ["Corrected 5 minutes ago"]
  })
}

test "correcting one of two answers to a question leaves the other, and the tally" with test_tabs {
  play(() => {
    forum = Forum()
    id = forum.post()
    for text in ["1", "2"] {
      forum.ask(id, forum.nodes)
      forum.ann.send(Server.conversation.answer(id, [forum.answer_to(forum.nodes, text)]))
    }

    forum.correct(id, "1", "3")
    bo = forum.bo.open_tab("/threads/{id}")
    expect shown_answers(bo) == ["3", "2"] and bo.count(css(".corrected")) == 1
    expect forum.thread(id).details.map(it => it.corrected_at is none) == [false, true]
    expect versions(forum, id) == ["1"] and versions(forum, id, at: 1).is_empty()
    expect forum.tally(forum.jobs, forum.nodes) == (1, 1)
  })
}

test "earlier versions go with a removed answer, and staff have to ask for them again"
    with test_tabs {
  play(() => {
    forum = Forum()
    id = forum.post(answers: [forum.answer_to(forum.nodes, "hunter2")])
    forum.correct(id, "hunter2", "Four")
    answer_id = forum.thread(id).details[0].id
    tabs = [copy forum.ann, copy forum.bo, copy forum.sam].map(it => it.open_tab("/threads/{id}"))
    for tab in tabs { tab.click(show_versions) }

    forum.ann.send(Server.removing.remove_text(id, answer_id, ""))
    wait(15s)
    for tab in tabs {
      expect not tab.screen().contains("hunter2") and tab.count(css(".corrected")) == 1
    }

    expect tabs.map(it => it.is_visible(show_versions)) == [false, false, true]
    tabs[2].click(show_versions)
    expect shown_versions(tabs[2]) == ["hunter2"]
    reading = Server.correcting.earlier_versions(id, answer_id)
    for who in [copy forum.ann, copy forum.bo] {
      expect who.send(reading) fails e and e.message == "This answer has been removed."
    }

    forum.restore_text(id, answer_id)
    expect answers(forum, id) == [:words("Four")] and versions(forum, id) == ["hunter2"]
    forum.remove(id)
    expect forum.bo.send(reading) fails e and e.message == "This thread has been removed."
  })
}

test "an up-front answer that's corrected needs staff, and still counts as up front"
    with test_tabs {
  play(() => {
    forum = Forum()
    id = forum.post(answers: [forum.answer_to(forum.nodes, "48213")])
    forum.say(id, "Looking.", by: forum.sam)
    later = forum.post("Posted later")
    (ann, bo) = (forum.ann.open_tab("/threads/{id}"), forum.bo.open_tab("/threads/{id}"))
    expect bo.count(css(".corrected")) == 0 and not bo.is_visible(show_versions)
    ann.click(correct_it)
    expect ann.value(field) == "48213"
    send_correction(ann, "48231")
    expect not ann.is_visible(field)

    expect becomes_true(15s, () => shown_answers(bo) == ["48231"])
    expect bo.has_text(css(".post:first-child .details"), "Corrected")
    expect bo.is_visible("Answered up front")
    bo.click(show_versions)
    expect shown_versions(bo) == ["48213"]
    expect (forum.thread(id).status, forum.thread(id).rounds) == (:needs_staff, 0)
    expect forum.bo.send(Server.threads.list(Query {})).rows.map(it => it.id) == [id, later]
    expect forum.tally(forum.jobs, forum.nodes) == (0, 2)

    forum.close(id)
    figures = forum.bo.send(Server.rounds.trend(forum.jobs)).figures
    expect (figures.with_answers.threads, figures.without_answers.threads) == (1, 0)
  })
}

test "a correction leaves the field for a waiting question, and what's typed in it" with test_tabs {
  play(() => {
    forum = Forum()
    id = answered(forum)
    forum.ask(id, forum.queue)
    ann = forum.ann.open_tab("/threads/{id}")
    ann.type("Which queue?", "gp")
    expect not ann.is_visible("Correct the answer to “Which queue?”")
    ann.click(correct_it)
    send_correction(ann, "2")
    expect ann.texts(css(".thread-status")) == ["Needs staff"]
    expect ann.texts(css(".facts dd")) == ["Stalled jobs", "2", "1 of 2"]
    expect shown_answers(ann) == ["2"] and ann.value("Which queue?") == "gp"

    forum.ask(id, forum.queue)
    expect becomes_true(15s, () => ann.is_visible("Round 3")) and ann.value("Which queue?") == "gp"
  })
}

test "a correction shows under each message that asked, in the wording that they asked with"
    with test_tabs {
  play(() => {
    forum = Forum()
    id = forum.post()
    forum.ask(id, forum.nodes)
    forum.say(id)
    forum.ask(id, forum.nodes)
    forum.answer(id, forum.nodes)
    forum.reword(forum.nodes, "How many nodes?", "How many cores?")
    forum.sam.send(Server.questions.set_retired(forum.nodes, true))
    ann = forum.ann.open_tab("/threads/{id}")
    for at in [2, 4] {
      ann.click(css(".post:nth-child({at}) .answer-actions button"))
    }

    chosen = ".post:nth-child({each(2, 4)}) .correction"
    ann.type(css("{chosen} textarea"), "2")
    ann.click(css("{chosen} .primary"))
    expect ann.value(field) == "2"  // The other form was left open, and follows the answer.
    expect shown_answers(ann) == ["2", "2"] and ann.count(css(".corrected")) == 2
    expect ann.texts(css(".details .wording")) == ["How many nodes?", "How many nodes?"]
  })
}

test "each answer has three corrections, and refused or repeated calls use none" with test_tabs {
  play(() => {
    forum = Forum()
    id = forum.post(answers: [forum.answer_to(forum.nodes, "a"), forum.answer_to(forum.queue)])
    ann = forum.ann.open_tab("/threads/{id}")
    ann.click(correct_it)
    for (text, why) in [
      (Text(""), "can't be blank"),
      (Text(" \n"), "can't be blank"),
      (Text("a"), "already says"),
      ("x".repeat(20_001), "20,000 characters"),
    ] {
      ann.type(field, "")
      ann.paste(field, text)
      ann.click("Send correction")
      expect ann.has_text(css(".correction"), why) and ann.value(field) == text
      wait(1s)
    }

    ann.type(field, "b")
    ann.set_network(each(:lost_reply(1), :repeat(5s)))
    ann.click("Send correction")
    wait(45s)
    ann.set_network(:ok)
    for (present, text) in [("b", "c"), ("c", "a")] {
      ann.click(correct_it)
      expect ann.value(field) == present
      send_correction(ann, text)
      wait(1s)
    }

    kill()
    start([])
    ann.reload()
    ann.click(show_versions)
    expect shown_answers(ann) == ["a", "Four"] and shown_versions(ann) == ["a", "b", "c"]
    expect not ann.is_visible(correct_it)
    expect forum.correct(id, "a", "d") fails e
      and e.message == "An answer can only be corrected 3 times."

    ann.click("Correct the answer to “Which queue?”")
    send_correction(ann, "gpu")
    expect shown_answers(ann) == ["a", "gpu"]
  })
}

test "a correction is only offered to the asker, and only where she can make it" with test_tabs {
  play(() => {
    forum = Forum()
    id = answered(forum)
    for who in [copy forum.bo, copy forum.sam, signed_in("admin")] {
      tab = who.open_tab("/threads/{id}")
      expect shown_answers(tab) == ["Four"] and not tab.is_visible(correct_it)
    }

    ann = forum.ann.open_tab("/threads/{id}")
    expect ann.is_visible(correct_it)
    match each(0..3) {
      0 => forum.close(id)
      1 => forum.remove_text(id, forum.thread(id).details[0].id)
      else => {
        forum.close(id, all_helped: true)
        forum.reopen(id)
      }
    }

    wait(15s)
    expect not ann.is_visible(correct_it)
  })
}

test "closing has to have shown a correction, and one that it overtakes stays on the form"
    with test_tabs {
  play(() => {
    forum = Forum()
    id = answered(forum)
    seen = forum.seen(id)
    (ann, sam) = (forum.ann.open_tab("/threads/{id}"), forum.sam.open_tab("/threads/{id}"))
    forum.correct(id, "Four", "Five")
    expect forum.sam.send(Server.closing.close(id, seen, [], "")) fails e
      and e.code == "changed_elsewhere"

    wait(15s)
    sam.click("Close thread")
    expect sam.texts(css(".choice small")) == ["Five"] and sam.has_text(css(".choice"), "Corrected")
    sam.click("Close it")
    expect sam.has_text(css("dialog"), "Please check it")

    wait(1s)
    ann.click(correct_it)
    ann.type(field, "Six")
    sam.click("Close it")
    wait(each(0s, 15s))
    ann.click("Send correction")
    expect ann.has_text(css(".correction"), "This thread has been closed.")
    expect ann.value(field) == "Six" and answers(forum, id) == [:words("Five")]

    wait(15s)
    ann.click("Reopen")
    ann.click("Send correction")
    expect shown_answers(ann) == ["Six"]
  })
}

test "an answer that's removed leaves the field, unless she has typed there" with test_tabs {
  play(() => {
    (forum, has_typed) = (Forum(), each(false, true))
    id = answered(forum)
    answer_id = forum.thread(id).details[0].id
    ann = forum.ann.open_tab("/threads/{id}")
    ann.click(correct_it)
    if has_typed { ann.type(field, "Five") }
    forum.remove_text(id, answer_id)
    wait(15s)
    ann.click("Send correction")
    expect ann.has_text(css(".correction"), "This answer has been removed.")
    expect ann.value(field) == (if has_typed { "Five" } else { "" })
    expect not ann.screen().contains("Four")

    forum.restore_text(id, answer_id)
    wait(15s)
    send_correction(ann, "Five")
    expect shown_answers(ann) == ["Five"]
  })
}

test "a correction from another tab is shown before it's replaced, and Cancel forgets the draft"
    with test_tabs {
  play(() => {
    forum = Forum()
    id = answered(forum)
    ann = forum.ann.open_tab("/threads/{id}")
    ann.click(correct_it)
    ann.type(field, "Never mind")
    ann.click("Cancel")
    wait(1s)
    ann.click(correct_it)
    expect ann.value(field) == "Four"

    ann.type(field, "Five")
    forum.correct(id, "Four", "Six")
    wait(each(0s, 15s))
    ann.click("Send correction")
    expect ann.value(field) == "Five" and answers(forum, id) == [:words("Six")]
    wait(15s)
    ann.click("Keep mine")
    ann.click("Send correction")
    expect shown_answers(ann) == ["Five"] and versions(forum, id) == ["Four", "Six"]
  })
}
