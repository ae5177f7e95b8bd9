import tasks
import test_tabs { BrowserTab, css }
import server/scenarios { wait }
import ./account { signed_in }
import ./conversation { Reply }
import ./helpers { Forum, refusal_in }
import ./main { play }
import ./people { invited }
import ./posting { Post }
import ./removing

with scenarios

// Returns what the form says if the reply was stopped, and otherwise "".
fn send(tab: BrowserTab) -> Text {
  tab.click("Send reply")
  wait(1s)
  refusal_in(tab)
}

fn missed(what: Str) -> Text {
  "The asker {what} while you were writing, so nothing was posted. Read that, and send again."
}

fn replies(forum: Forum, id: Str) -> List<Text> {
  forum.thread(id).messages.filter_map(message => match message.text.content {
    :words(words) if not words.is_empty() => some(copy words)
    else => none
  })
}

test "staff are stopped each time that the asker has written, and not for anyone else"
    with test_tabs {
  play(() => {
    forum = Forum()
    id = forum.post(answers: [forum.answer_to(forum.nodes, "48213")])
    tab = forum.sam.open_tab("/threads/{id}")
    tab.type("Your reply", "48213 isn't a job.")
    forum.correct(id, "48213", "48231")
    wait(15s)
    expect send(tab) == missed("corrected an answer")
    expect replies(forum, id).is_empty() and forum.thread(id).status is :needs_staff

    forum.say(id, "Sorry.")
    expect send(tab) == missed("replied") and tab.value("Your reply") == "48213 isn't a job."

    forum.say(id, "Mine too.", by: forum.bo)
    tab.set_network(each(:ok, :lost_reply(1), :repeat(5s)))
    tab.click("Send reply")
    wait(45s)
    expect replies(forum, id) == ["Sorry.", "Mine too.", "48213 isn't a job."]
    expect tab.is_visible("Staff replied") and tab.value("Your reply") == ""
  })
}

test "a chase is stopped by an answer that hasn't reached the screen" with test_tabs {
  play(() => {
    forum = Forum()
    id = forum.post()
    forum.ask(id, forum.queue)
    forum.say(id, "Where do I find it?")
    tab = forum.sam.open_tab("/threads/{id}")
    tab.type("Clarifying questions", "queue")
    tab.press("enter")
    tab.press("escape")
    tab.set_network(:offline)
    forum.answer(id, forum.queue)
    wait(5s)
    expect tab.is_visible("Not answered")
    tab.set_network(:ok)
    expect send(tab) == missed("answered a question") and tab.count(css(".chip")) == 1
    expect forum.thread(id).rounds == 1 and forum.thread(id).unanswered.is_empty()

    tab.click("Remove: Which queue?")
    tab.type("Your reply", "Thanks")
    expect send(tab) == ""
    expect replies(forum, id) == ["Where do I find it?", "Thanks"] and forum.thread(id).rounds == 1
  })
}

// Everything that can happen in a thread, and what staff have to be told of it.
table Happening               | news: Str? {
  ann_replies                 | "replied"
  ann_answers                 | "answered a question"
  ann_corrects                | "corrected an answer"
  ann_does_all                | "replied and answered a question and corrected an answer"
  ann_replies_and_removes_it  | "replied"
  ann_replies_then_bo_floods  | "replied"
  ann_replies_elsewhere       | none
  ann_removes_her_post        | none
  ann_reopens                 | none
  bo_replies                  | none
  staff_reply                 | none
  staff_ask                   | none
  staff_close                 | none
  staff_close_then_bo_replies | none
  staff_close_and_reopen      | none
  staff_move                  | none
  staff_remove_and_restore    | none
}

type Writer = staff | asker | bystander

// Ann has answered one question up front, and another is waiting.
fn under_way(forum: Forum) -> Text {
  id = forum.post(answers: [forum.answer_to(forum.nodes)])
  forum.ask(id, forum.queue)
  id
}

fn happen(forum: Forum, id: Str, happening: Happening) {
  match happening {
    :ann_replies => forum.say(id)
    :ann_answers => forum.answer(id, forum.queue)
    :ann_corrects => forum.correct(id, "Four", "Five")
    :ann_does_all => for part in [Happening.ann_corrects, :ann_answers, :ann_replies] {
      happen(forum, id, part)
    }
    :ann_replies_and_removes_it => {
      forum.say(id)
      forum.ann.send(Server.removing.remove_text(id, forum.thread(id).messages[1].id, ""))
    }
    :ann_replies_then_bo_floods => {
      forum.say(id)
      for _ in 0..100 { forum.say(id, by: forum.bo) }
    }
    :ann_replies_elsewhere => forum.say(forum.post())
    :ann_removes_her_post => forum.ann.send(Server.removing.remove_text(id, "body", ""))
    :ann_reopens => {
      forum.close(id)
      forum.reopen(id)
    }
    :bo_replies => forum.say(id, by: invited("Cy").0)
    :staff_reply => forum.say(id, by: forum.sam)
    :staff_ask => forum.ask(id, forum.nodes)
    :staff_close => forum.close(id)
    :staff_close_then_bo_replies => {
      forum.close(id)
      forum.say(id, by: forum.bo)
    }
    :staff_close_and_reopen => {
      forum.close(id)
      forum.reopen(id, by: forum.sam)
    }
    :staff_move => forum.move(id, forum.storage)
    :staff_remove_and_restore => {
      forum.remove(id)
      forum.restore(id)
    }
  }
}

// A Send that's stopped changes nothing and loses nothing, and the next one posts the reply.
fn expect_posted(forum: Forum, id: Str, tab: BrowserTab, after_warning: Text?) {
  before = forum.thread(id)
  if after_warning is some(warning) {
    expect send(tab) == warning and tab.value("Your reply") == "My words."
    expect forum.thread(id) == before
  }

  expect send(tab) == "" and tab.value("Your reply") == ""
  expect replies(forum, id).count(it => it == "My words.") == 1
}

test "whatever happens while someone is writing, they're stopped just if they should be"
    with test_tabs {
  set_time_limit(2m)
  play(() => {
    (forum, happening, writer) = (Forum(), each(Happening.all), each(Writer.all))
    id = under_way(forum)
    client = match writer {
      :staff => copy forum.sam
      :asker => copy forum.ann
      :bystander => invited("Di").0
    }

    tab = client.open_tab("/threads/{id}")
    tab.type("Your reply", "My words.")
    happen(forum, id, happening)
    wait(2s)
    expect_posted(forum, id, tab, match writer {
      :staff => happening.news.map(missed)
      :asker if forum.thread(id).status is :closed => Text(was_closed)
      else => none
    })
  })
}

type Beginning = types | types_and_clears | searches | takes_a_suggestion | writes_a_question

test "a reply begins with the first thing that's typed or picked" with test_tabs {
  set_time_limit(2m)
  play(() => {
    (forum, beginning) = (Forum(), each(Beginning.all))
    forum.need(forum.nodes)
    id = forum.post()
    tab = forum.sam.open_tab("/threads/{id}")
    forum.say(id, "Before they began.")
    wait(15s)
    match beginning {
      :types => tab.type("Your reply", "M")
      :types_and_clears => for text in ["M", ""] { tab.type("Your reply", text) }
      :searches => tab.type("Clarifying questions", "zzz")
      :takes_a_suggestion => tab.click("How many nodes?")
      :writes_a_question => {
        tab.click("Write a new question")
        tab.type("Question", "Which compiler?")
      }
    }

    is_overtaken = each(false, true)
    if is_overtaken { forum.say(id) }
    wait(15s)
    if beginning is :writes_a_question { tab.click("Save") }
    tab.type("Your reply", "My words.")
    expect_posted(forum, id, tab, if is_overtaken { missed("replied") } else { none })

    // The next reply has its own beginning.
    forum.say(id)
    wait(15s)
    tab.type("Your reply", "More.")
    expect send(tab) == ""
  })
}

test "a draft that's put away and comes back is stopped, and only once" with test_tabs {
  play(() => {
    forum = Forum()
    id = forum.post()
    tab = forum.sam.open_tab("/threads/{id}")
    tab.type("Your reply", "My words.")
    tab.click("Topics")
    forum.say(id)
    if each(false, true) { tab.back() } else { tab.visit("/threads/{id}") }
    wait(2s)
    expect send(tab) == missed("replied")
    tab.reload()
    expect_posted(forum, id, tab, none)
  })
}

test "a double press is one Send, so it doesn't get past the warning" with test_tabs {
  play(() => {
    forum = Forum()
    id = forum.post()
    tab = forum.sam.open_tab("/threads/{id}")
    tab.type("Your reply", "My words.")
    forum.say(id)
    tab.double_click("Send reply")
    wait(5s)
    expect refusal_in(tab) == missed("replied") and replies(forum, id) == ["Hello."]
  })
}

test "a draft that's emptied or discarded leaves nothing behind" with test_tabs {
  play(() => {
    (forum, is_discarded) = (Forum(), each(false, true))
    id = forum.post()
    tab = forum.sam.open_tab("/threads/{id}")
    tab.type("Your reply", "First thoughts.")
    if not is_discarded { tab.type("Your reply", "") }
    wait(2s)
    tab.reload()
    forum.say(id)
    wait(15s)
    if is_discarded { tab.click("Discard") }
    wait(2s)
    expect not tab.is_visible("Discard") and tab.stored_keys(:unsent).is_empty()
    tab.type("Your reply", "My words.")
    expect_posted(forum, id, tab, none)
  })
}

test "when staff and the asker send at once, staff never have the last word unwarned" {
  play(() => {
    forum = Forum()
    id = forum.post()
    writers = [copy forum.sam, copy forum.ann, invited("Tess", :staff).0]
    sending = Server.conversation.reply(id, Reply { text: "Hello.", begun_at: 0 })
    simulate(only: [], () => { _ = tasks.map_index(3, i => writers[i].post_call(sending)) })
    thread = forum.thread(id)
    expect thread.messages.last()?.author == "Ann" and thread.status is :needs_staff
  })
}

test "staff are the asker in a thread of their own, even when they ask a question" {
  play(() => {
    (forum, (tess, _)) = (Forum(), invited("Tess", :staff))
    id = tess.send(Server.posting.post(Post { topic_id: forum.jobs, title: "Mine", body: "Help." }))
    tess.send(Server.conversation.reply(id, Reply { question_ids: [forum.nodes] }))
    sending = Server.conversation.reply(id, Reply { text: "Hello.", begun_at: 0 })
    expect forum.sam.send(sending) fails e and e.message == missed("replied")
    tess.send(sending)
  })
}

const was_closed = "This thread was closed while you were writing, so nothing was posted. "
  + "Reopen it and send, or send again to leave it closed."

const stays_closed = "This thread is closed, and a reply won't reopen it. "
  + "If you still need help, choose “Reopen” before you send."

test "an asker is stopped if her thread is closed as she writes, and keeps her last reply"
    with test_tabs {
  play(() => {
    (forum, reopens) = (Forum(), each(true, false))
    (other, id) = (forum.post(), forum.post())
    for _ in 0..99 { forum.say(other) }
    tab = forum.ann.open_tab("/threads/{id}")
    tab.type("Your reply", "It's still broken!")
    expect not tab.is_visible(stays_closed)
    forum.close(id)
    expect send(tab) == was_closed and tab.value("Your reply") == "It's still broken!"
    expect replies(forum, id).is_empty() and tab.is_visible(stays_closed)

    if reopens { tab.click("Reopen") }
    expect send(tab) == "" and replies(forum, id) == ["It's still broken!"]
    expect forum.thread(id).status == (if reopens { :needs_staff } else { :closed })
    expect forum.say(id) fails e and e.message.contains("allowance")
  })
}

test "a closed thread takes a reply that was begun there, or a bystander's" with test_tabs {
  play(() => {
    forum = Forum()
    id = forum.post()
    bo = forum.bo.open_tab("/threads/{id}")
    bo.type("Your reply", "Mine too.")
    forum.close(id)
    ann = forum.ann.open_tab("/threads/{id}")
    expect ann.is_visible(stays_closed)
    ann.type("Your reply", "Thanks")
    expect send(ann) == "" and send(bo) == "" and not bo.is_visible(stays_closed)
    expect replies(forum, id) == ["Thanks", "Mine too."] and forum.thread(id).status is :closed
  })
}

test "each closing stops the asker once, whatever her tab has been through" with test_tabs {
  play(() => {
    forum = Forum()
    id = forum.post()
    tab = forum.ann.open_tab("/threads/{id}")
    tab.type("Your reply", "My words.")
    wait(2s)
    tab.set_network(:offline)
    forum.close(id)
    tab.set_network(:ok)
    if each(false, true) { tab.reload() }
    expect send(tab) == was_closed

    tab.click("Reopen")
    forum.close(id)
    expect_posted(forum, id, tab, was_closed)
  })
}

test "an asker hears that her thread was closed before she hears of her allowance" with test_tabs {
  play(() => {
    forum = Forum()
    (other, id) = (forum.post(), forum.post())
    for _ in 0..100 { forum.say(other) }
    tab = forum.ann.open_tab("/threads/{id}")
    tab.type("Your reply", "Still broken")
    forum.close(id)
    expect send(tab) == was_closed
    expect send(tab).starts_with("You've used up your allowance of 100 replies in 24 hours.")
    expect replies(forum, id).is_empty() and tab.value("Your reply") == "Still broken"
  })
}

test "staff hear of the asker's reply before they hear that it's too late to ask" with test_tabs {
  play(() => {
    forum = Forum()
    id = forum.post()
    tab = forum.sam.open_tab("/threads/{id}")
    tab.type("Your reply", "Try now.")
    tab.type("Clarifying questions", "queue")
    tab.press("enter")
    tab.press("escape")
    forum.say(id)
    forum.close(id)
    expect send(tab) == missed("replied")
    expect send(tab) == "This thread has been closed. Reopen it first."

    tab.click("Remove: Which queue?")
    expect send(tab) == "" and replies(forum, id) == ["Hello.", "Try now."]
    expect (forum.thread(id).status, forum.thread(id).rounds) == (:closed, 0)
  })
}

test "staff who are demoted as they write aren't stopped, and reply as a bystander" with test_tabs {
  play(() => {
    (forum, (tess, tess_id)) = (Forum(), invited("Tess", :staff))
    id = forum.post()
    tab = tess.open_tab("/threads/{id}")
    tab.type("Your reply", "My words.")
    forum.say(id)
    signed_in("admin").send(Server.people.set_role(tess_id, :member))
    expect_posted(forum, id, tab, none)
    expect tab.texts(css(".byline .badge")) == ["Asker", "Asker"]
    expect forum.thread(id).status is :needs_staff
  })
}
