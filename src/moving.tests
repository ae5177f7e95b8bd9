import calls { Edit }
import test_tabs { css }
import extra/data_table { Query }
import server/scenarios { becomes_true, wait }
import ./closing
import ./helpers { Forum }
import ./main { play }
import ./rounds
import ./threads
import ./topics { TopicText }

with scenarios

fn charted(forum: Forum, topic_id: Str) -> List<(Text, Int)> {
  forum.bo.send(Server.rounds.trend(topic_id)).latest.map(it => (it.id, it.rounds))
}

test "a closed thread takes its count and its chart with it, and a post that's begun is kept"
    with test_tabs {
  play(() => {
    forum = Forum()
    forum.need(forum.nodes, 2)
    id = forum.post()
    forum.ask(id, forum.nodes)
    forum.close(id)
    bo = forum.bo.open_tab("/ask")
    bo.click("Stalled jobs")
    bo.type("Title", "Mine too")
    bo.type("What happened?", "It waits.")
    bo.type("How many nodes?", "Sixteen")

    sam = forum.sam.open_tab("/threads/{id}")
    sam.click("Move thread")
    expect sam.texts(css("dialog option")) == ["Choose a topic", "Full storage"]
    sam.click("Move it")
    expect sam.has_text(css("dialog"), "Choose a topic.")
    sam.type("New topic", forum.storage)
    sam.click("Move it")
    expect sam.texts(css(".facts dd")) == ["Full storage", "1", "0 of 1"]
    expect sam.texts(css(".thread-status")) == ["Closed"]

    expect forum.tally(forum.jobs, forum.nodes) == (2, 2) and forum.up_front(forum.jobs).is_empty()
    expect forum.tally(forum.storage, forum.nodes) == (1, 1)
    expect charted(forum, forum.jobs).is_empty() and charted(forum, forum.storage) == [(id, 1)]

    wait(5s)
    bo.click("Post")
    expect bo.texts(css(".details .prose")) == ["Sixteen"]
  })
}

test "only staff move a thread, and only to another topic that exists" with test_tabs {
  play(() => {
    forum = Forum()
    id = forum.post()
    expect not forum.ann.open_tab("/threads/{id}").is_visible("Move thread")
    expect forum.ann.send(Server.moving.move(id, forum.storage)) fails e and e.kind is :forbidden
    expect forum.move(id, "gone") fails e and e.kind is :not_found

    forum.move(id, forum.storage)
    expect forum.move(id, forum.storage) fails e and e.message == "It's already in “Full storage”."
  })
}

test "a moved thread takes its place by when it was posted" {
  play(() => {
    forum = Forum()
    earlier = forum.post()
    wait(24h)
    for number in 0..10 {
      id = forum.post(topic_id: forum.storage)
      if number < 3 { forum.ask(id, forum.queue) }
    }

    wait(24h)
    later = forum.post()
    forum.move(earlier, forum.storage)
    expect forum.tally(forum.storage, forum.queue) == (3, 10)
    expect forum.up_front(forum.storage) == [forum.queue]

    forum.move(later, forum.storage)
    expect forum.tally(forum.storage, forum.queue) == (2, 10)
    expect forum.up_front(forum.storage).is_empty()
  })
}

test "a thread shows who moved it, when, and between which topics" with test_tabs {
  play(() => {
    forum = Forum()
    id = forum.post()
    wait(3h)
    forum.move(id, forum.storage)
    wait(2h)
    tab = forum.bo.open_tab("/threads/{id}")
    expect tab.texts(css(".event .author")) == ["Sam"]
    expect tab.texts(css(".event time")) == ["2 hours ago"]
    expect tab.is_visible("moved this thread from “Stalled jobs” to “Full storage”")

    forum.move(id, forum.jobs)
    back = "moved this thread from “Full storage” to “Stalled jobs”"
    expect becomes_true(15s, () => tab.is_visible(back)) and tab.count(css(".event")) == 2
  })
}

test "a move is shown under the topics' present names" with test_tabs {
  play(() => {
    forum = Forum()
    id = forum.post()
    forum.move(id, forum.storage)
    renaming = Edit.of(TopicText { name: "Stalled jobs" }, TopicText { name: "Stuck jobs" })
    _ = forum.sam.send(Server.topics.update(forum.jobs, renaming))
    tab = forum.bo.open_tab("/threads/{id}")
    expect tab.is_visible("moved this thread from “Stuck jobs” to “Full storage”")
  })
}

test "a move isn't a reply, but a screen has to have shown it before it closes the thread" {
  play(() => {
    forum = Forum()
    id = forum.post("Moved")
    wait(1m)
    _ = forum.post("Later")
    wait(1m)
    seen = forum.seen(id)
    forum.move(id, forum.storage)
    listed = forum.bo.send(Server.threads.list(Query {})).rows
    expect listed.map(it => (it.title, it.topic, it.status))
      == [("Later", "Stalled jobs", :needs_staff), ("Moved", "Full storage", :needs_staff)]
    expect forum.sam.send(Server.closing.close(id, seen, [], "")) fails e
      and e.code == "changed_elsewhere"
  })
}
