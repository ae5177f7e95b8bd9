import test_tabs { BrowserTab, css }
import server/scenarios { becomes_true, wait }
import ./helpers { Forum }
import ./main { play }
import ./questions
import ./topics

with scenarios

// The up-front questions of "Stalled jobs", and then those of "Full storage".
fn up_front(forum: Forum) -> List<Text> {
  listed = forum.bo.send(Server.topics.list())
  listed.map(topic => topic.up_front.map(prompt => prompt.wording).join(" "))
}

test "the third thread puts a question up front, in its own topic only" {
  play(() => {
    forum = Forum()
    forum.need(forum.nodes, times: 2)
    forum.ask(forum.post("No space", forum.storage), forum.nodes)
    expect up_front(forum) == ["", ""]
    forum.need(forum.nodes, times: 1)
    expect up_front(forum) == ["How many nodes?", ""]
  })
}

test "a question that's answered, asked twice and marked in one thread counts once" {
  play(() => {
    forum = Forum()
    forum.need(forum.nodes, times: 1)
    id = forum.post(answers: [forum.answer_to(forum.nodes)])
    for _ in 0..2 {
      forum.ask(id, forum.nodes)
      forum.answer(id, forum.nodes)
    }

    forum.close(id, all_helped: true)
    expect up_front(forum) == ["", ""]
  })
}

test "a question only stays up front while its answers are marked as helpful" {
  play(() => {
    (forum, all_helped) = (Forum(), each(true, false))
    forum.need(forum.nodes, times: 3)
    for _ in 0..7 {
      forum.close(forum.post(answers: [forum.answer_to(forum.nodes)]), all_helped)
    }

    expect up_front(forum)[0] == "How many nodes?"
    wait(24h)  // for a new allowance
    _ = forum.post()
    expect up_front(forum)[0] == (if all_helped { "How many nodes?" } else { "" })
  })
}

// ## A change while someone is writing

// Bo has written a post and answered its one up-front question, but hasn't sent it.
fn begin_post(forum: Forum) -> BrowserTab {
  forum.need(forum.nodes, times: 3)
  wait(24h)  // so that Ann has her whole allowance for what comes next
  tab = forum.bo.open_tab("/ask")
  tab.click("Stalled jobs")
  tab.type("Title", "Stuck")
  tab.type("What happened?", "Nothing at all.")
  tab.type("How many nodes?", "Sixteen")
  tab
}

fn expect_posted_whole(tab: BrowserTab) {
  expect tab.texts(css("h1")) == ["Stuck"] and tab.is_visible("Nothing at all.")
  expect tab.texts(css(".details dt")) == ["How many nodes?"]
  expect tab.texts(css(".details .prose, .unanswered dd")) == ["Sixteen"]
}

type Change = added | dropped | retired | reworded

fn make_change(forum: Forum, change: Change) {
  match change {
    :added => forum.need(forum.queue, times: 3)
    :dropped => for _ in 0..8 { _ = forum.post() }
    :retired => forum.sam.send(Server.questions.set_retired(forum.nodes, true))
    :reworded => forum.reword(forum.nodes, "How many nodes?", "How many cores?")
  }
}

test "a change that the page hears of erases nothing, even through a reload" with test_tabs {
  set_time_limit(2m)
  play(() => {
    (forum, change) = (Forum(), each(Change.all))
    tab = begin_post(forum)
    make_change(forum, change)
    wait(15s)
    if each(false, true) { tab.reload() }

    expect tab.value("How many nodes?") == "Sixteen"
    expect tab.is_visible("Which queue?") == (change is :added)
    expect tab.has_text(css("form"), "no longer asked") == (change is :dropped | :retired)
    tab.click("Post")
    expect_posted_whole(tab)
  })
}

test "a change that overtakes a post doesn't get it rejected" with test_tabs {
  play(() => {
    forum = Forum()
    tab = begin_post(forum)
    tab.set_network(:offline)
    tab.click("Post")
    make_change(forum, each(Change.all))
    tab.set_network(:ok)
    expect becomes_true(30s, () => tab.is_visible("Needs staff"))
    expect_posted_whole(tab)
  })
}

test "an answer outlasts a change of topic" with test_tabs {
  play(() => {
    tab = begin_post(Forum())
    tab.click("Full storage")
    tab.click("Post")
    expect_posted_whole(tab)
  })
}

test "an answer that's too long is kept, so that it can be shortened" with test_tabs {
  play(() => {
    (tab, log) = (begin_post(Forum()), "x".repeat(20_001))
    tab.type("How many nodes?", "")
    tab.paste("How many nodes?", log)
    tab.click("Post")
    expect tab.is_visible("Keep this to 20,000 characters.") and tab.value("How many nodes?") == log
  })
}

test "a post outlasts two rewordings, and the question keeps its count" with test_tabs {
  play(() => {
    forum = Forum()
    tab = begin_post(forum)
    forum.reword(forum.nodes, "How many nodes?", "How many cores?")
    forum.reword(forum.nodes, "How many cores?", "How many GPUs?")
    tab.click("Post")
    expect_posted_whole(tab)
    expect up_front(forum) == ["How many GPUs?", ""]
  })
}

test "an asker meets every question that's due, and rewording doesn't restore a retired one"
    with test_tabs {
  play(() => {
    (forum, fields) = (Forum(), css(".answer-field label span"))
    forum.need(forum.nodes, times: 3)
    forum.need(forum.queue, times: 3)
    tab = forum.bo.open_tab("/ask")
    tab.click("Stalled jobs")
    expect tab.texts(fields) == ["How many nodes?", "Which queue?"]

    forum.sam.send(Server.questions.set_retired(forum.nodes, true))
    forum.reword(forum.nodes, "How many nodes?", "How many cores?")
    wait(15s)
    expect tab.texts(fields) == ["Which queue?"]
  })
}
