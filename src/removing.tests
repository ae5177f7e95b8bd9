import test_tabs { css }
import extra/data_table { Query }
import server/scenarios { becomes_true, kill, start, wait }
import ./closing
import ./helpers { Forum }
import ./main { play }
import ./posting { Post }
import ./rounds
import ./thread_page
import ./threads

with scenarios

test "a topic's last ten leave out removed junk, which still counts toward the allowance" {
  play(() => {
    forum = Forum()
    forum.need(forum.nodes, 5)
    junk = Server.posting.post(Post { topic_id: forum.jobs, title: "Junk", body: "Buy now." })
    ids = List.filled_by(10, _ => forum.bo.send(junk))
    expect forum.up_front(forum.jobs).is_empty()

    for id in ids[..2] { forum.remove(id) }
    expect forum.tally(forum.jobs, forum.nodes) == (2, 10) and forum.up_front(forum.jobs).is_empty()
    forum.remove(ids[2])
    expect forum.tally(forum.jobs, forum.nodes) == (3, 10)
    expect forum.up_front(forum.jobs) == [forum.nodes]
    expect forum.bo.send(junk) fails e and e.message.contains("allowance")

    forum.restore(ids[1])
    expect forum.tally(forum.jobs, forum.nodes) == (2, 10)
  })
}

test "a researcher sees only that a thread was removed, and its asker sees why" with test_tabs {
  play(() => {
    forum = Forum()
    id = forum.post()
    forum.ask(id, forum.nodes)
    (sam, ann) = (forum.sam.open_tab("/threads/{id}"), forum.ann.open_tab("/threads/{id}"))
    expect not ann.is_visible("Remove thread")
    ann.type("How many nodes?", "Sixteen")
    sam.click("Remove thread")
    sam.type("Reason", " ")
    sam.click("Remove it")
    expect sam.has_text(css("dialog"), "Say why you're removing it.")
    sam.type("Reason", "Duplicate")
    sam.click("Remove it")
    expect sam.has_text(css(".removed-notice"), "Reason: Duplicate")

    // The second is for its body.
    expect sam.texts(css("main button")) == ["Restore thread", "Remove"]

    expect becomes_true(15s, () => ann.is_visible("This thread has been removed."))
    expect ann.is_visible("Reason: Duplicate") and not ann.screen().contains("It hangs")
    bo = forum.bo.open_tab("/threads/{id}")
    expect bo.texts(css("main h1, main p")) == ["This thread has been removed."]

    sam.click("Restore thread")
    expect becomes_true(15s, () => ann.is_visible("It hangs"))
    expect ann.value("How many nodes?") == "Sixteen"
  })
}

test "a removed thread takes nothing and sends nothing, and comes back as it was after a restart" {
  play(() => {
    forum = Forum()
    (id, _) = (forum.post(), forum.post("Another"))
    forum.ask(id, forum.nodes)
    was = forum.thread(id)
    expect forum.remove(id, "") fails e and e.field == "reason"
    forum.remove(id, "Duplicate")
    expect forum.remove(id) fails e and e.message == "This thread has already been removed."
    expect forum.bo.send(Server.threads.list(Query {})).total == 1
    expect forum.sam.send(Server.threads.list(Query { search: "hangs" })).total == 0

    notice = "This thread has been removed."
    for (who, told) in [(copy forum.ann, "{notice}\nReason: Duplicate"), (copy forum.bo, notice)] {
      expect who.send(Server.thread_page.get(id)) fails e and e.message == told
      expect who.send(Server.thread_page.earlier(id, "z")) fails e and e.message == told
      expect forum.say(id, "Hi.", by: who) fails e and e.message == told
      expect who.send(Server.removing.restore_thread(id)) fails e and e.message == told
    }

    expect forum.answer(id, forum.nodes) fails e and e.kind is :forbidden
    restore_first = "{notice} Restore it first."
    expect forum.close(id) fails e and e.message == restore_first
    expect forum.ask(id, forum.queue) fails e and e.message == restore_first
    expect forum.move(id, forum.storage) fails e and e.message == restore_first

    kill()
    start([])
    forum.restore(id)
    expect forum.restore(id) fails e and e.message == "This thread isn't removed."
    expect forum.thread(id) == thread_page.ThreadPage { ..was, revision: was.revision + 2 }
    expect (was.status, was.rounds) == (:needs_details, 1)
    forum.answer(id, forum.nodes)
  })
}

test "a closed thread leaves the charts while it's removed, and can't be reopened" {
  play(() => {
    forum = Forum()
    id = forum.post()
    forum.close(id)
    (charts, seen) = (forum.bo.send(Server.rounds.overview()), forum.seen(id))
    forum.remove(id)
    expect forum.bo.send(Server.rounds.overview()).figures.all.threads == 0
    expect forum.bo.send(Server.rounds.trend(forum.jobs)).latest.is_empty()
    expect forum.reopen(id, by: forum.sam) fails e and e.kind is :forbidden

    forum.restore(id)
    expect forum.bo.send(Server.rounds.overview()) == charts
    expect forum.ann.send(Server.closing.reopen(id, seen)) fails e and e.code == "changed_elsewhere"
  })
}

test "staff confirm before they remove a thread of their own, and need no reason" with test_tabs {
  play(() => {
    forum = Forum()
    id = forum.sam.send(Server.posting.post(Post {
      topic_id: forum.jobs,
      title: "Oops",
      body: "Hm",
    }))

    tab = forum.sam.open_tab("/threads/{id}")
    tab.click("Remove thread")
    tab.click("Cancel")
    expect forum.thread(id).removal is none

    tab.click("Remove thread")
    expect not tab.is_visible("Reason")
    tab.click("Remove it")
    expect tab.has_text(css(".removed-notice"), "Sam removed this thread")
  })
}

test "a reason has up to 200 characters" with test_tabs {
  play(() => {
    (forum, size) = (Forum(), each(200, 201))
    id = forum.post()
    tab = forum.sam.open_tab("/threads/{id}")
    tab.click("Remove thread")
    tab.type("Reason", "é".repeat(size))
    tab.click("Remove it")
    expect tab.is_visible("Keep this to 200 characters.") == (size == 201)
    expect (forum.thread(id).removal is none) == (size == 201)
  })
}
