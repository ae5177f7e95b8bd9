import test_tabs { css }
import server/scenarios { anonymous, kill, start }
import ./conversation
import ./helpers { Forum }
import ./main { play }
import ./tally
import ./thread_page

with scenarios

test "a researcher posts a problem, after being told what's missing" with test_tabs {
  play(() => {
    tab = Forum().ann.open_tab("/ask")
    tab.type("Title", "Scratch is full")
    tab.type("What happened?", "I can't write a byte.")
    tab.click("Post")
    expect tab.address() == "/ask" and tab.is_visible("Choose a topic.")

    tab.click("Full storage")
    tab.click("Post")
    expect tab.texts(css("h1")) == ["Scratch is full"] and tab.is_visible("Full storage")
    expect tab.texts(css(".post .prose")) == ["I can't write a byte."]
    expect tab.texts(css(".post .author")) == ["Ann"]
  })
}

test "a thread outlasts a restart, and a visitor can't read it" {
  play(() => {
    forum = Forum()
    id = forum.post()
    kill()
    start([])
    expect forum.bo.send(Server.thread_page.get(id)).title == "It hangs"
    expect anonymous().send(Server.thread_page.get(id)) fails e and e.kind is :signed_out
  })
}

test "a problem can't be posted under a topic that doesn't exist" {
  play(() => {
    post = Post { topic_id: "made-up", title: "It hangs", body: "Help." }
    expect Forum().ann.send(Server.posting.post(post)) fails e and e.kind is :not_found
  })
}

test "a caller can't make up a question or its wording, and a skipped answer isn't saved" {
  play(() => {
    forum = Forum()
    id = forum.post(answers: [
      Answer { question_id: forum.nodes, wording: "What's your password?", text: "Four" },
      Answer { question_id: "made-up", wording: "Why?", text: "Because" },
      Answer { question_id: forum.queue, wording: "Which queue?", text: " " },
    ])
    expect forum.thread(id).details.map(detail => detail.wording) == ["How many nodes?"]
  })
}

test "a post that answers one question twice is refused, and nothing of it is saved" {
  play(() => {
    forum = Forum()
    (nodes, queue) = (forum.answer_to(forum.nodes), forum.answer_to(forum.queue))
    expect forum.post(answers: [copy nodes, queue, Answer { ..nodes, text: "Eight" }]) fails e
      and e.message == "Answer each question just once."
    expect forum.bo.send(Server.tally.get(forum.jobs)).threads.is_empty()
  })
}

test "an up-front answer and a later one to its question are marked apart" with test_tabs {
  play(() => {
    forum = Forum()
    id = forum.post(answers: [forum.answer_to(forum.nodes)])
    forum.ask(id, forum.nodes)
    forum.ann.send(Server.conversation.answer(id, [forum.answer_to(forum.nodes, "Eight")]))
    tab = forum.sam.open_tab("/threads/{id}")
    expect tab.texts(css(".details dt")) == ["How many nodes?", "How many nodes?"]
    expect tab.texts(css(".details .prose, .unanswered dd")) == ["Four", "Eight"]

    tab.click("Close thread")
    expect tab.texts(css(".helpful-choices .choice small")) == ["Four", "Eight"]
    (ticks, details) = ([each(false, true), each(false, true)], forum.thread(id).details)
    for i, detail in details {
      if ticks[i] { tab.click(css("input[value='{detail.id}']")) }
    }

    tab.click("Close it")
    expect forum.thread(id).details.map(detail => detail.is_helpful) == ticks
    counts = forum.bo.send(Server.tally.get(forum.jobs)).rows.map(row => row.times_needed)
    expect counts == [1]
  })
}

test "a title has up to 140 characters, and a longer one doesn't lose the body" with test_tabs {
  play(() => {
    tab = Forum().ann.open_tab("/ask")
    tab.click("Stalled jobs")
    tab.type("Title", "é".repeat(141))
    tab.type("What happened?", "It waits.")
    tab.click("Post")
    expect tab.is_visible("Enter a title of up to 140 characters.")
    expect tab.address() == "/ask" and tab.value("What happened?") == "It waits."

    tab.type("Title", "é".repeat(140))
    tab.click("Post")
    expect tab.texts(css("h1")) == ["é".repeat(140)]
    expect tab.texts(css(".post .prose")) == ["It waits."]
  })
}
