import test_tabs { BrowserTab, css }
import server/scenarios { wait }
import ./conversation { Reply }
import ./helpers { Forum }
import ./main { play }

with scenarios

// Returns what the form says if the reply was stopped, and otherwise "".
fn send(tab: BrowserTab) -> Text {
  tab.click("Send reply")
  wait(1s)
  tab.texts(css(".form-error")).join(" ")
}

fn missed(what: Str) -> Text {
  "The asker {what} while you were writing, so nothing was posted. Read that, and send again."
}

fn replies(forum: Forum, id: Str) -> List<Text> {
  forum.thread(id).messages.filter_map(message => match message.text.content {
    :words(words) if not words.is_empty() => some(copy words)
    else => none
  })
}

test "staff are stopped each time that the asker has written, and not for anyone else"
    with test_tabs {
  play(() => {
    forum = Forum()
    id = forum.post(answers: [forum.answer_to(forum.nodes, "48213")])
    tab = forum.sam.open_tab("/threads/{id}")
    tab.type("Your reply", "48213 isn't a job.")
    forum.correct(id, "48213", "48231")
    wait(15s)
    expect send(tab) == missed("corrected an answer")
    expect replies(forum, id).is_empty() and forum.thread(id).status is :needs_staff

    forum.say(id, "Sorry.")
    expect send(tab) == missed("replied") and tab.value("Your reply") == "48213 isn't a job."

    forum.bo.send(Server.conversation.reply(id, Reply { text: "Mine too." }))
    tab.set_network(each(:ok, :lost_reply(1), :repeat(5s)))
    tab.click("Send reply")
    wait(45s)
    expect replies(forum, id) == ["Sorry.", "Mine too.", "48213 isn't a job."]
    expect tab.is_visible("Staff replied") and tab.value("Your reply") == ""
  })
}

test "a chase is stopped by an answer that hasn't reached the screen" with test_tabs {
  play(() => {
    forum = Forum()
    id = forum.post()
    forum.ask(id, forum.queue)
    forum.say(id, "Where do I find it?")
    tab = forum.sam.open_tab("/threads/{id}")
    tab.type("Clarifying questions", "queue")
    tab.press("enter")
    tab.press("escape")
    tab.set_network(:offline)
    forum.answer(id, forum.queue)
    wait(5s)
    expect tab.is_visible("Not answered")
    tab.set_network(:ok)
    expect send(tab) == missed("answered a question") and tab.count(css(".chip")) == 1
    expect forum.thread(id).rounds == 1 and forum.thread(id).unanswered.is_empty()

    tab.click("Remove: Which queue?")
    tab.type("Your reply", "Thanks")
    expect send(tab) == ""
    expect replies(forum, id) == ["Where do I find it?", "Thanks"] and forum.thread(id).rounds == 1
  })
}
