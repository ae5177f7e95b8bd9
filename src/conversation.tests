import tasks
import test_tabs { css }
import server/scenarios { becomes_true, wait }
import ./account { joined, signed_in }
import ./helpers { Forum }
import ./main { play }
import ./people { invited }
import ./posting { Post }
import ./questions { QuestionText }
import ./starter_set
import ./topics

with scenarios

test "replies reach everyone who is reading, and pass the turn" with test_tabs {
  play(() => {
    forum = Forum()
    id = forum.post()
    ann = forum.ann.open_tab("/threads/{id}")
    forum.say(id, "Mine too.", by: forum.bo)
    expect forum.thread(id).status is :needs_staff
    forum.say(id, "Try now.", by: forum.sam)
    expect becomes_true(15s, () => ann.is_visible("Staff replied"))

    ann.type("Your reply", "Still stuck.")
    ann.click("Send reply")
    expect ann.texts(css(".post .prose")) == ["Help.", "Mine too.", "Try now.", "Still stuck."]
    expect ann.texts(css(".post .author")) == ["Ann", "Bo", "Sam", "Ann"]
    expect ann.texts(css(".byline .badge")) == ["Asker", "Staff", "Asker"]
    expect ann.is_visible("Needs staff") and ann.value("Your reply") == ""
  })
}

test "a long thread opens at its end, and all of it can be read in order" with test_tabs {
  set_time_limit(2m)
  play(() => {
    (forum, count, texts) = (Forum(), each(100, 201), css(".post .prose"))
    (other, id) = (forum.post(), forum.post())
    forum.say(other, "Elsewhere.", by: forum.bo)
    said = List.filled_by(count, i => "{i}")
    for i, text in said {
      if i % 100 == 0 { wait(24h) }  // for a new allowance
      forum.say(id, text, by: forum.bo)
    }

    tab = forum.ann.open_tab("/threads/{id}")
    expect tab.texts(texts)[1..] == said[count - 100..]
    for _ in 0..(count - 1) / 100 { tab.click("Show earlier replies") }
    expect tab.texts(texts)[1..] == said and not tab.is_visible("Show earlier replies")
    if count == 100 { return }

    forum.say(id, "Last.", by: forum.bo)
    expect becomes_true(15s, () => tab.texts(texts)[1..] == said + ["Last."])
  })
}

test "a reply is saved once, whatever the network does" with test_tabs {
  play(() => {
    forum = Forum()
    id = forum.post()
    tab = forum.bo.open_tab("/threads/{id}")
    tab.type("Your reply", "Mine too.")
    tab.set_network(each(:lost_request(1), :lost_reply(1), :repeat(5s)))
    tab.click("Send reply")
    wait(45s)
    expect forum.thread(id).messages.size == 1 and tab.value("Your reply") == ""
  })
}

test "staff pick one question and write another, and both go in one round" with test_tabs {
  play(() => {
    forum = Forum()
    tab = forum.sam.open_tab("/threads/{forum.post()}")
    tab.type("Clarifying questions", "nodes")
    tab.click(css("[role=option]"))
    tab.click("Write a new question")
    tab.type("Question", "Which compiler?")
    tab.click("Save")
    tab.click("Send reply")
    expect tab.texts(css(".details dt")) == ["How many nodes?", "Which compiler?"]
    expect tab.is_visible("Round 1") and tab.is_visible("Needs details")
    expect tab.count(css(".chip")) == 0
  })
}

test "when staff ask the same thing at once, the asker gets it once and every reply is kept" {
  play(() => {
    forum = Forum()
    staff = [copy forum.sam, invited("Tess", :staff).0, invited("Uma", :staff).0]
    id = forum.post()
    asking = Server.conversation.reply(id, Reply {
      text: "Hello.",
      question_ids: [forum.nodes, forum.nodes],
    })

    simulate(only: [], () => { _ = tasks.map_index(3, i => staff[i].post_call(asking)) })
    thread = forum.thread(id)
    expect (thread.messages.size, thread.details.size, thread.rounds) == (3, 1, 1)
    expect forum.ask(id, forum.nodes) fails e and e.message.contains("still waiting")
  })
}

test "a reply is refused if it's empty, or asks what its writer may not" with test_tabs {
  play(() => {
    forum = Forum()
    id = forum.post()
    expect forum.say(id, " ", by: forum.sam) fails e and e.message == "Write a reply first."

    expect not forum.bo.open_tab("/threads/{id}").is_visible("Clarifying questions")
    expect forum.bo.send(Server.conversation.reply(id, Reply {
      question_ids: [forum.nodes],
    })) fails e and e.message == "Only staff can ask a clarifying question."

    forum.sam.send(Server.questions.set_retired(forum.nodes, true))
    expect forum.ask(id, forum.nodes) fails e and e.message.contains("has been retired")
    expect forum.thread(id).rounds == 0
  })
}

test "the asker answers one question, and comes back for the other" with test_tabs {
  play(() => {
    forum = Forum()
    id = forum.post()
    forum.ask(id, forum.nodes)
    tab = forum.ann.open_tab("/threads/{id}")
    tab.click("Send answers")
    expect tab.is_visible("Answer at least one question.")

    tab.type("How many nodes?", "Sixteen")
    forum.ask(id, forum.queue)
    expect becomes_true(15s, () => tab.count(css(".answer-field")) == 2)
    tab.click("Send answers")
    expect tab.texts(css(".details .prose, .unanswered dd")) == ["Sixteen", "Not answered"]
    expect tab.texts(css(".answer-field label span")) == ["Which queue?"]

    tab.type("Which queue?", "gpu")
    tab.click("Send answers")
    expect tab.texts(css(".details .prose, .unanswered dd")) == ["Sixteen", "gpu"]
    expect tab.is_visible("Needs staff") and not tab.is_visible("Send answers")
  })
}

test "nobody but the asker can answer, and a late answer doesn't replace the first" with test_tabs {
  play(() => {
    forum = Forum()
    id = forum.post()
    forum.ask(id, forum.nodes)
    answering = Server.conversation.answer(id, [forum.answer_to(forum.nodes, "Nine")])
    for other in [copy forum.bo, copy forum.sam, signed_in("admin")] {
      expect not other.open_tab("/threads/{id}").is_visible("Send answers")
      expect other.send(answering) fails e
        and e.message == "Only the person who posted this problem can answer."
    }

    forum.answer(id, forum.nodes)
    expect forum.ann.send(answering) fails e and e.message.contains("isn't waiting for an answer")
    expect forum.thread(id).details[0].answer?.content == :words("Four")
  })
}

test "a new round begins only once the asker has written back" {
  play(() => {
    forum = Forum()
    id = forum.post()
    forum.ask(id, forum.nodes)
    forum.ask(id, forum.queue)
    forum.answer(id, forum.nodes)
    forum.ask(id, forum.nodes)
    expect forum.thread(id).messages.map(message => message.event)
      == [:asked(1), :asked(1), :asked(2)]
  })
}

test "closing and reopening don't end a round, but the asker's reply to a closed thread does" {
  play(() => {
    (forum, asker_writes) = (Forum(), each(false, true))
    id = forum.post()
    forum.ask(id, forum.nodes)
    forum.close(id)
    if asker_writes { forum.say(id, "Not yet.") }

    forum.reopen(id, by: each(forum.sam, forum.ann))
    forum.ask(id, forum.queue)

    (thread, rounds) = (forum.thread(id), if asker_writes { 2 } else { 1 })
    expect thread.rounds == rounds and thread.messages.last()?.event == :asked(rounds)
  })
}

test "an answer that was typed under one wording is never saved under another" with test_tabs {
  play(() => {
    forum = Forum()
    id = forum.post()
    forum.ask(id, forum.nodes)
    tab = forum.ann.open_tab("/threads/{id}")
    tab.type("How many nodes?", "Sixteen")

    // Ann answers on another device. Staff then reword the question, and ask it again.
    forum.answer(id, forum.nodes)
    forum.reword(forum.nodes, "How many nodes?", "How many cores?")
    forum.ask(id, forum.nodes)
    wait(15s)
    tab.click("Send answers")
    expect forum.thread(id).details[1].answer is none
    expect tab.has_text(css(".highlighted"), "has been reworded")
    expect tab.value("How many nodes?") == "Sixteen"

    tab.type("How many nodes?", "")
    tab.type("How many cores?", "512")
    tab.click("Send answers")
    expect tab.texts(css(".details dt")) == ["How many nodes?", "How many cores?"]
    expect tab.texts(css(".details .prose, .unanswered dd")) == ["Four", "512"]
  })
}

test "a field that was cleared earlier shows the wording that's now being asked" with test_tabs {
  play(() => {
    forum = Forum()
    id = forum.post()
    forum.ask(id, forum.nodes)
    forum.ask(id, forum.queue)
    tab = forum.ann.open_tab("/threads/{id}")
    tab.type("How many nodes?", "Sixteen")

    // Ann answers on another device, and clears the field here as she's told to.
    forum.answer(id, forum.nodes)
    expect becomes_true(15s, () => tab.has_text(css(".highlighted"), "Clear it"))
    tab.type("How many nodes?", "")
    forum.reword(forum.nodes, "How many nodes?", "How many cores?")
    forum.ask(id, forum.nodes)
    wait(15s)
    expect tab.texts(css(".answer-field label span")) == ["How many cores?", "Which queue?"]

    tab.type("How many cores?", "512")
    tab.click("Send answers")
    expect tab.texts(css(".details .prose, .unanswered dd")) == ["Four", "Not answered", "512"]
  })
}

test "the asker is told how to find an answer" with test_tabs {
  play(() => {
    (forum, question) = (Forum(), QuestionText { wording: "Which job?", hint: "Run squeue." })
    id = forum.post()
    forum.ask(id, forum.sam.send(Server.questions.add(question)))
    expect forum.ann.open_tab("/threads/{id}").texts(css(".answer-field small")) == ["Run squeue."]
  })
}

test "Enter in the search picks a match, and never posts the reply" with test_tabs {
  play(() => {
    (admin, ann) = (signed_in("admin"), joined("Ann"))
    admin.send(Server.starter_set.load())
    topic_id = ann.send(Server.topics.list())[0].id
    id = ann.send(Server.posting.post(Post { topic_id, title: "It hangs", body: "Help." }))
    tab = admin.open_tab("/threads/{id}")
    tab.type("Your reply", "Could you tell me this?")
    for (search, picked) in [("job number", 0), ("job ID", 1)] {
      tab.type("Clarifying questions", search)
      tab.press("enter")
      wait(1s)
      expect tab.count(css(".post")) == 1 and tab.is_visible("Needs staff")
      expect tab.value("Your reply") == "Could you tell me this?"
      expect tab.count(css(".chip")) == picked
      if picked == 0 { expect tab.value("Clarifying questions") == search }
    }

    tab.click("Send reply")
    expect tab.texts(css(".details dt")) == ["What is the job ID?"] and tab.is_visible("Round 1")
  })
}

test "whatever is pressed in the search, nothing is posted and the words stay" with test_tabs {
  set_time_limit(2m)
  play(() => {
    forum = Forum()
    id = forum.post()
    tab = forum.sam.open_tab("/threads/{id}")
    tab.type("Your reply", "Could you tell me this?")
    search = each("", "nodes", "nothing like it")
    for first in ["end", "down", "escape", "backspace", "enter"] {
      for enter in ["enter", "shift+enter"] {
        tab.type("Clarifying questions", search)
        tab.press(first)
        tab.press(enter)
        wait(1s)
        expect forum.thread(id).messages.is_empty()
        expect tab.value("Your reply") == "Could you tell me this?"
      }
    }
  })
}
