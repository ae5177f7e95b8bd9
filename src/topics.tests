import test_tabs { css }
import server/scenarios
import ./account { joined, signed_in }
import ./main { play }

with scenarios

test "staff add a topic and rename it, and a researcher only reads it" with test_tabs {
  play(() => {
    tab = signed_in("admin").open_tab("/topics")
    expect tab.is_visible("There are no topics yet")
    tab.click("Add a topic")
    tab.type("Name", "Stuck jobs")
    tab.click("Save")
    tab.click("Edit Stuck jobs")
    tab.type("Name", "Stalled jobs")
    tab.click("Save")

    reader = joined("ann").open_tab("/topics")
    expect reader.texts(css(".topic h2")) == ["Stalled jobs"]
    expect not reader.is_visible("Add a topic") and not reader.is_visible("Edit Stalled jobs")
  })
}

test "a topic is refused if its name is taken, or if a researcher adds it" {
  play(() => {
    admin = signed_in("admin")
    _ = admin.send(Server.topics.add(TopicText { name: "Full storage" }))
    expect admin.send(Server.topics.add(TopicText { name: " full  STORAGE" })) fails e
      and e.message == "There's already a topic with that name."
    expect joined("ann").send(Server.topics.add(TopicText { name: "Mine" })) fails e
      and e.kind is :forbidden
  })
}

test "a topic can't be renamed to another's name, but can change its own capitals" {
  play(() => {
    admin = signed_in("admin")
    (jobs, storage) = (TopicText { name: "Stalled jobs" }, TopicText { name: "Full storage" })
    (id, _) = (admin.send(Server.topics.add(jobs)), admin.send(Server.topics.add(storage)))
    expect admin.send(Server.topics.update(id, Edit.of(jobs, storage))) fails e
      and e.message == "There's already a topic with that name."
    expect admin.send(Server.topics.update(id, Edit.of(jobs, TopicText {
      name: "Stalled Jobs",
    }))).name == "Stalled Jobs"
  })
}

test "a topic's name has up to 40 characters" with test_tabs {
  play(() => {
    (admin, size) = (signed_in("admin"), each(40, 41))
    tab = admin.open_tab("/topics")
    tab.click("Add a topic")
    tab.type("Name", "é".repeat(size))
    tab.click("Save")
    expect tab.is_visible("Enter a name of up to 40 characters.") == (size == 41)
    expect admin.send(Server.topics.list()).size == (if size == 40 { 1 } else { 0 })
  })
}
