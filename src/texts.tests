import test_tabs { BrowserTab, css }
import extra/data_table { Query }
import server/scenarios { TestClient, becomes_true, wait }
import ./account { signed_in }
import ./closing
import ./conversation { Reply }
import ./helpers { Forum, listed_titles }
import ./main { play }
import ./people { invited }
import ./posting { Post }
import ./removing
import ./rounds
import ./thread_page

with scenarios

test "an asker removes a password, which nobody finds until staff restore it" {
  play(() => {
    forum = Forum()
    post = Post { topic_id: forum.jobs, title: "Cannot log in", body: "I typed hunter2." }
    id = forum.ann.send(Server.posting.post(post))
    removal = Server.removing.remove_text(id, body_id, "")
    expect forum.bo.send(removal) fails e and e.kind is :forbidden
    expect forum.sam.send(removal) fails e and e.field == "reason"
    expect forum.ann.send(Server.removing.remove_thread(id, "Oops")) fails e
      and e.kind is :forbidden
    expect forum.restore_text(id, body_id) fails e and e.message == "That isn't removed."

    forum.ann.send(removal)
    expect forum.remove_text(id, body_id) fails e and e.message == "That has already been removed."
    for who in [copy forum.ann, copy forum.bo, copy forum.sam] {
      expect listed_titles(who, Query { search: "hunter2" }).is_empty()
      expect listed_titles(who, Query { search: "cannot" }) == ["Cannot log in"]
      expect who.send(Server.thread_page.get(id)).body.content == :removed(true, "")
    }

    reading = Server.removing.read_text(id, body_id)
    expect forum.ann.send(reading) fails e and e.kind is :forbidden
    expect forum.ann.send(Server.removing.restore_text(id, body_id)) fails e
      and e.kind is :forbidden
    expect forum.sam.send(reading) == post.body

    forum.restore_text(id, body_id)
    expect listed_titles(forum.bo, Query { search: "hunter2" }) == ["Cannot log in"]
    expect forum.thread(id).body.content == :words(post.body)
  })
}

test "removing isn't writing, and earlier replies don't bring removed words back" {
  play(() => {
    forum = Forum()
    id = forum.post()
    forum.ask(id, forum.nodes)
    forum.say(id, "Find it yourself.")
    reply_id = forum.thread(id).messages[1].id
    forum.remove_text(id, reply_id)
    expect forum.thread(id).status is :needs_staff
    forum.ask(id, forum.nodes)
    expect forum.thread(id).rounds == 2

    seen = forum.seen(id)
    forum.move(id, forum.storage)
    forum.ann.send(Server.removing.remove_text(id, body_id, ""))
    expect forum.thread(id).status is :needs_details
    expect forum.ask(id, forum.nodes) fails e and e.message.contains("still waiting")
    expect forum.sam.send(Server.closing.close(id, seen, [], "")) fails e
      and e.code == "changed_elsewhere"

    for _ in 0..100 { forum.say(id, "Mine too.", by: forum.bo) }

    earlier = Server.thread_page.earlier(id, forum.thread(id).messages[0].id)
    expect forum.bo.send(earlier).messages[1].text.content == :removed(false, "")
    expect forum.ann.send(earlier).messages[1].text.content == :removed(false, "Rude")
    expect not forum.bo.post_call(earlier).body.contains("yourself")

    // Nor does removing a reply give its author another.
    forum.bo.send(Server.removing.remove_text(id, forum.thread(id).messages[0].id, ""))
    expect forum.say(id, "Again.", by: forum.bo) fails e and e.message.contains("allowance")
  })
}

test "there's no text in a message with no words, an unanswered question or another thread" {
  play(() => {
    forum = Forum()
    (id, other) = (forum.post(), forum.post())
    forum.ask(id, forum.nodes)
    forum.say(other)
    thread = forum.thread(id)
    text_id = each(thread.messages[0].id, thread.details[0].id, forum.thread(other).messages[0].id)
    expect forum.remove_text(id, text_id) fails e and e.kind is :not_found
  })
}

test "a text and its thread are each restored by themselves, in either order" {
  play(() => {
    forum = Forum()
    id = forum.post()
    forum.remove(id)
    forum.remove_text(id, body_id)
    if each(false, true) {
      forum.restore(id)
      expect forum.bo.send(Server.thread_page.get(id)).body.content == :removed(false, "")
    } else {
      forum.restore_text(id, body_id)
      expect forum.bo.send(Server.thread_page.get(id)) fails e and e.kind is :forbidden
    }
  })
}

// ## On the screen

fn removed_lines(tab: BrowserTab) -> List<Text> { tab.texts(css(".removed-line")) }

test "an asker removes her post with no reason, and staff see it on asking until they're demoted"
    with test_tabs {
  play(() => {
    (forum, (tess, tess_id)) = (Forum(), invited("Tess", :staff))
    id = forum.post()
    expect not forum.bo.open_tab("/threads/{id}").is_visible("Remove the opening post")
    ann = forum.ann.open_tab("/threads/{id}")
    ann.click("Remove the opening post")
    expect not ann.is_visible("Reason") and forum.thread(id).body.content == :words("Help.")
    ann.click("Remove it")
    expect removed_lines(ann) == ["Removed by its author."] and ann.count(css(".post button")) == 0

    tab = tess.open_tab("/threads/{id}")
    expect not tab.is_visible("Help.")
    tab.click("Show the opening post")
    expect tab.is_visible("Help.")
    signed_in("admin").send(Server.people.set_role(tess_id, :member))
    expect becomes_true(
      15s,
      () => not tab.is_visible("Help.") and tab.count(css(".post button")) == 0,
    )

    forum.sam.open_tab("/threads/{id}").click("Restore the opening post")
    expect becomes_true(15s, () => ann.is_visible("Help.")) and removed_lines(ann).is_empty()
  })
}

test "a message keeps its author and what it did, and only staff and the author see the reason"
    with test_tabs {
  play(() => {
    forum = Forum()
    id = forum.post()
    forum.say(id, "Fool.", by: forum.bo)
    forum.sam.send(Server.conversation.reply(id, Reply {
      text: "Sigh.",
      question_ids: [forum.nodes],
    }))

    forum.sam.send(Server.closing.close(id, forum.seen(id), [], "Whatever."))
    sam = forum.sam.open_tab("/threads/{id}")
    sam.click("Remove Bo's reply")
    sam.click("Remove it")
    expect sam.has_text(css("dialog"), "Say why you're removing it.")
    sam.type("Reason", "Rude")
    sam.click("Remove it")
    for name in ["Sam's reply", "Sam's closing note"] {
      wait(1s)
      sam.click("Remove {name}")
      sam.click("Remove it")
    }

    own = "Removed by its author."
    (ann, bo) = (forum.ann.open_tab("/threads/{id}"), forum.bo.open_tab("/threads/{id}"))
    expect removed_lines(ann) == ["Removed by staff.", own, own]
    expect removed_lines(bo) == ["Removed by staff. Reason: Rude", own, own]
    expect removed_lines(sam) == removed_lines(bo) and sam.texts(css(".prose")) == ["Help."]
    expect ann.texts(css(".author")) == ["Ann", "Bo", "Sam", "Sam"]
    expect ann.is_visible("How many nodes?") and ann.is_visible("closed this thread")
  })
}

test "a removed answer keeps its mark and its count, and can be marked again" with test_tabs {
  play(() => {
    forum = Forum()
    forum.need(forum.nodes, 2)
    id = forum.post(answers: [forum.answer_to(forum.nodes)])
    forum.close(id, all_helped: true)
    charts = forum.bo.send(Server.rounds.overview())
    ann = forum.ann.open_tab("/threads/{id}")
    ann.click("Remove the answer to “How many nodes?”")
    ann.click("Remove it")
    expect ann.texts(css(".helpful dd")) == ["Removed by its author."] and ann.is_visible("Helped")
    expect ann.texts(css(".thread-status")) == ["Closed"] and ann.is_visible("1 of 1")
    expect forum.up_front(forum.jobs) == [forum.nodes]
    expect forum.bo.send(Server.rounds.overview()) == charts

    ann.click("Reopen")
    forum.close(id)
    expect forum.up_front(forum.jobs).is_empty()
    forum.reopen(id)
    sam = forum.sam.open_tab("/threads/{id}")
    sam.click("Close thread")
    expect sam.texts(css(".choice small")) == ["Removed by its author."]
    sam.click("How many nodes? helped")
    sam.click("Close it")
    expect forum.up_front(forum.jobs) == [forum.nodes]
  })
}

test "a removed answer goes from under both messages that asked, and gets no field" with test_tabs {
  play(() => {
    forum = Forum()
    id = forum.post()
    forum.ask(id, forum.nodes)
    forum.say(id)
    forum.ask(id, forum.nodes)
    forum.answer(id, forum.nodes)
    forum.ann.send(Server.removing.remove_text(id, forum.thread(id).details[0].id, ""))
    ann = forum.ann.open_tab("/threads/{id}")
    expect ann.texts(css(".details dd")) == ["Removed by its author.", "Removed by its author."]
    expect ann.count(css(".answer-field")) == 0
    expect forum.answer(id, forum.nodes) fails e and e.message.contains("isn't waiting")
  })
}

test "words go from earlier replies that are already on the screen" with test_tabs {
  play(() => {
    forum = Forum()
    id = forum.post()
    forum.say(id, "I typed hunter2.")
    reply_id = forum.thread(id).messages[0].id
    for _ in 0..100 { forum.say(id, "Looking.", by: forum.sam) }

    bo = forum.bo.open_tab("/threads/{id}")
    bo.click("Show earlier replies")
    expect bo.is_visible("I typed hunter2.")

    forum.remove_text(id, reply_id)
    expect becomes_true(15s, () => removed_lines(bo) == ["Removed by staff."])
    expect not bo.screen().contains("hunter2")
  })
}
