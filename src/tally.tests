import test_tabs { css }
import server/scenarios
import ./helpers { Forum }
import ./main { play }
import ./questions { QuestionText }

with scenarios

test "a topic shows what became of each question, oldest thread first" with test_tabs {
  play(() => {
    forum = Forum()
    tab = forum.bo.open_tab("/topics/{forum.jobs}")
    expect tab.is_visible("No clarifying question has come up here lately.")

    first = forum.post("A")
    forum.ask(first, forum.nodes)
    forum.ask(first, forum.queue)
    forum.close(forum.post("B", answers: [forum.answer_to(forum.queue)]), all_helped: true)
    forum.ask(forum.post("C", answers: [forum.answer_to(forum.nodes)]), forum.queue)
    forum.ask(forum.post("Elsewhere", forum.storage), forum.nodes)
    tab.reload()

    expect tab.texts(css("td strong")) == ["Which queue?", "How many nodes?"]
    expect tab.texts(css(".needed")) == ["3 of 3", "1 of 3"]
    expect tab.texts(css(".standing")) == ["Up front", "2 more to go"]
    expect tab.texts(css(".strip a")) == [
      "A: asked by staff", "B: answered up front, and helped", "C: asked by staff",
      "A: asked by staff", "B: didn't come up", "C: answered up front, not marked",
    ]
    expect tab.count(css(".strip .use-asked")) == 3 and tab.count(css(".strip .use-helped")) == 1

    tab.click("Topics")
    expect tab.texts(css(".topic li")) == ["Which queue?"]
  })
}

test "staff are offered the topic's usual questions, less those that the thread has"
    with test_tabs {
  play(() => {
    forum = Forum()
    forum.need(forum.nodes)
    forum.need(forum.queue)
    tab = forum.sam.open_tab("/threads/{forum.post(answers: [forum.answer_to(forum.nodes)])}")
    expect tab.texts(css(".suggestions button")) == ["Which queue?"]
    tab.click("Which queue?")
    tab.click("Send reply")
    expect tab.texts(css(".unanswered dt")) == ["Which queue?"]
  })
}

test "staff are offered the three questions that were needed most, less any that they've picked"
    with test_tabs {
  play(() => {
    forum = Forum()
    ids = List.filled_by(4, _ => forum.post())
    for i, wording in ["A?", "B?", "C?", "D?"] {
      question_id = forum.sam.send(Server.questions.add(QuestionText { wording }))
      for id in ids[..i + 1] { forum.ask(id, question_id) }
    }

    (tab, offered) = (forum.sam.open_tab("/threads/{forum.post()}"), css(".suggestions button"))
    expect tab.texts(offered) == ["D?", "C?", "B?"]
    tab.click("D?")
    expect tab.texts(offered) == ["C?", "B?", "A?"]
  })
}
