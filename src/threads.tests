import test_tabs { css }
import server/scenarios { wait }
import ./helpers { Forum, listed_titles }
import ./main { play }
import ./posting { Post }

with scenarios

test "the list has the newest first, and narrows by topic, words and asker" with test_tabs {
  play(() => {
    forum = Forum()
    tab = forum.bo.open_tab("/")
    expect tab.is_visible("Nobody has asked for help yet.")

    _ = (forum.post("Hangs"), forum.post("No space", forum.storage))
    _ = forum.bo.send(Server.posting.post(Post {
      topic_id: forum.jobs,
      title: "Pending",
      body: "GROMACS waits.",
    }))

    tab.reload()
    titles = css("td a")
    expect tab.texts(titles) == ["Pending", "No space", "Hangs"]

    tab.visit("/?filter=topic:{forum.jobs}")
    expect tab.texts(titles) == ["Pending", "Hangs"]
    tab.click("Only mine")
    expect tab.texts(titles) == ["Pending"]

    tab.visit("/")
    tab.type("Search", "gromacs pend")
    wait(1s)
    expect tab.texts(titles) == ["Pending"]
  })
}

test "the second page starts where the first one ends" {
  play(() => {
    forum = Forum()
    for number in 1..=5 { _ = forum.post("{number}") }
    page = forum.bo.send(Server.threads.list(Query { page: 2, page_size: 3 }))
    expect page.rows.map(row => row.title) == ["2", "1"] and page.total == 5
  })
}

test "a reply moves a thread up, and the list narrows by status and by all of a search's words" {
  play(() => {
    forum = Forum()
    (first, _) = (forum.post("Job hangs"), forum.post("Job fails"))
    wait(1m)
    forum.ask(first, forum.nodes)
    expect listed_titles(forum.bo, Query {}) == ["Job hangs", "Job fails"]
    expect listed_titles(forum.bo, Query { sort: "active_at" }) == ["Job fails", "Job hangs"]
    expect listed_titles(forum.bo, Query { filter: "status:needs_staff" }) == ["Job fails"]
    expect listed_titles(forum.bo, Query { search: "job fails" }) == ["Job fails"]
  })
}

test "a search, a filter or a sort that's long enough to stall the server is refused" {
  play(() => {
    query = each(
      Query { search: "x".repeat(2_001) },
      Query { filter: "topic:x,".repeat(1_251) },
      Query { sort: "title,".repeat(1_667) },
    )
    expect Forum().bo.send(Server.threads.list(query)) fails e and e.kind is :invalid
  })
}

test "a long error message can be searched for, with 250 topics ticked" {
  play(() => {
    (forum, error) = (Forum(), List.filled_by(400, i => "é{i.zero_pad(3)} ").join(""))
    _ = forum.post()
    _ = forum.bo.send(Server.posting.post(Post { topic_id: forum.jobs, title: "MPI", body: error }))
    topic_ids = List.filled_by(249, i => i.zero_pad(32)) + [copy forum.jobs]
    filter = topic_ids.map(id => "topic:{id}").join(",")
    expect listed_titles(forum.bo, Query { search: error.replace("é", "E"), filter }) == ["MPI"]
  })
}
