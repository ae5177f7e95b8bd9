import test_tabs { css }
import server/scenarios { wait }
import ./helpers { Forum }
import ./main { play }

with scenarios

fn close_after(forum: Forum, id: Str, rounds: Int) {
  for _ in 0..rounds {
    forum.ask(id, forum.queue)
    forum.answer(id, forum.queue)
  }

  forum.close(id)
}

// The closed threads take 4, 2, 1 and 0 rounds, and the last two have up-front answers. A fifth is
// still open, and so counts for nothing.
fn charted_forum() -> Forum {
  forum = Forum()
  close_after(forum, forum.post("A"), 4)
  close_after(forum, forum.post("B"), 2)
  close_after(forum, forum.post("C", answers: [forum.answer_to(forum.nodes)]), 1)
  close_after(forum, forum.post("D", answers: [forum.answer_to(forum.nodes)]), 0)
  forum.need(forum.nodes)
  forum
}

test "the overview has each topic's spread and average, slowest first" with test_tabs {
  play(() => {
    forum = charted_forum()
    for rounds in [3, 3, 2, 3] { close_after(forum, forum.post("E", forum.storage), rounds) }
    tab = forum.bo.open_tab("/rounds")
    expect tab.texts(css(".stats .figure")) == ["2.25", "0.50", "2.83"]
    expect tab.texts(css(".bars a")) == ["Full storage", "Stalled jobs"]
    expect tab.texts(css(".bars .figure")) == ["2.75", "1.75"]
    expect tab.texts(css(".bar span")) == ["1", "3", "1", "1", "1", "1"]

    widest = css(".bar .band-3", text: "3")
    expect tab.attribute(widest, "title") == "3 or more rounds: 3 threads"
    expect (tab.attribute(widest, "style") else "").contains("75")
  })
}

test "a topic charts each closed thread, oldest first" with test_tabs {
  play(() => {
    forum = charted_forum()
    tab = forum.bo.open_tab("/topics/{forum.jobs}")
    expect tab.texts(css(".stats .figure")) == ["1.75", "0.50", "3.00"]
    expect tab.texts(css(".trend a")) == ["4", "2", "1", "0"]
    expect tab.texts(css(".trend a.with-answers")) == ["1", "0"]
    expect (tab.attribute(css("[title='B: 2 rounds'] .column"), "style") else "").contains("50")
  })
}

test "with no closed threads, there's no average" with test_tabs {
  play(() => {
    tab = Forum().bo.open_tab("/rounds")
    expect tab.texts(css(".stats .figure")) == ["–", "–", "–"] and tab.count(css(".bar span")) == 0
  })
}

test "a long history draws its last thirty threads, and averages them all" {
  play(() => {
    forum = Forum()
    for number in 1..=31 {
      if number % 10 == 0 { wait(24h) }  // for a new allowance
      forum.close(forum.post("{number}"))
    }

    shown = forum.bo.send(Server.rounds.trend(forum.jobs))
    expect shown.latest.size == 30
      and shown.latest[0].title == "2"
      and shown.figures.all.threads == 31
  })
}
