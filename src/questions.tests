import test_tabs { css }
import server/scenarios
import ./account { joined, signed_in }
import ./main { play }
import ./starter_set

with scenarios

test "staff add a question, reword it, retire it and restore it" with test_tabs {
  play(() => {
    tab = signed_in("admin").open_tab("/questions")
    tab.click("Add a question")
    tab.type("Question", "Wich queue?")
    tab.type("How to find the answer", "Run sinfo.")
    tab.click("Save")
    tab.click("Edit Wich queue?")
    tab.type("Question", "Which queue?")
    tab.click("Save")
    expect tab.texts(css("td strong")) == ["Which queue?"] and tab.is_visible("Run sinfo.")

    tab.click("Retire Which queue?")
    expect tab.texts(css("td .badge")) == ["Retired"]
    tab.click("Restore Which queue?")
    expect tab.count(css("td .badge")) == 0
  })
}

test "the library never has the same question twice" {
  play(() => {
    admin = signed_in("admin")
    (queue, node) =
      (QuestionText { wording: "Which queue?" }, QuestionText { wording: "Which node?" })
    (queue_id, node_id) =
      (admin.send(Server.questions.add(queue)), admin.send(Server.questions.add(node)))
    expect admin.send(Server.questions.update(node_id, Edit.of(node, queue))) fails e
      and e.message == "That question is already in the library."

    admin.send(Server.questions.set_retired(queue_id, true))
    expect admin.send(Server.questions.add(QuestionText { wording: "which  QUEUE?" })) fails e
      and e.message.contains("was retired")
    expect joined("ann").send(Server.questions.set_retired(queue_id, false)) fails e
      and e.kind is :forbidden
  })
}

test "a question that's pasted with a no-break space isn't a new one" {
  play(() => {
    admin = signed_in("admin")
    _ = admin.send(Server.questions.add(QuestionText { wording: "Which queue?" }))
    pasted = QuestionText { wording: each("Which\u{a0}queue?", "Which queue?\u{200b}") }
    expect admin.send(Server.questions.add(pasted)) fails e
      and e.message == "That question is already in the library."
  })
}

test "the usual topics and questions load once, beside any that staff wrote" with test_tabs {
  play(() => {
    admin = signed_in("admin")
    _ = admin.send(Server.questions.add(QuestionText { wording: "What is the job id?" }))
    tab = admin.open_tab("/topics")
    tab.click("Start with the usual topics and questions")
    expect tab.count(css(".topic")) == 4
    expect admin.send(Server.starter_set.load()) fails e
      and e.message.contains("already has topics")
    expect admin.send(Server.questions.list()).size == 8
  })
}

test "a question has up to 160 characters" with test_tabs {
  play(() => {
    (admin, size) = (signed_in("admin"), each(160, 161))
    tab = admin.open_tab("/questions")
    tab.click("Add a question")
    tab.type("Question", "é".repeat(size))
    tab.click("Save")
    expect tab.is_visible("Enter a question of up to 160 characters.") == (size == 161)
    expect admin.send(Server.questions.list()).size == (if size == 160 { 1 } else { 0 })
  })
}
