import test_tabs { css }
import server/scenarios { becomes_true, wait }
import ./helpers { Forum }
import ./main { play }

with scenarios

test "replies reach everyone who is reading, and pass the turn" with test_tabs {
  play(() => {
    forum = Forum()
    id = forum.post()
    ann = forum.ann.open_tab("/threads/{id}")
    forum.bo.send(Server.conversation.reply(id, "Mine too."))
    expect forum.thread(id).status is :needs_staff
    forum.sam.send(Server.conversation.reply(id, "Try now."))
    expect becomes_true(15s, () => ann.is_visible("Staff replied"))

    ann.type("Your reply", "Still stuck.")
    ann.click("Send reply")
    expect ann.texts(css(".post .prose")) == ["Help.", "Mine too.", "Try now.", "Still stuck."]
    expect ann.texts(css(".post .author")) == ["Ann", "Bo", "Sam", "Ann"]
    expect ann.texts(css(".byline .badge")) == ["Asker", "Staff", "Asker"]
    expect ann.is_visible("Needs staff") and ann.value("Your reply") == ""
  })
}

test "a reply is saved once, whatever the network does" with test_tabs {
  play(() => {
    forum = Forum()
    id = forum.post()
    tab = forum.bo.open_tab("/threads/{id}")
    tab.type("Your reply", "Mine too.")
    tab.set_network(each(:lost_request(1), :lost_reply(1), :repeat(5s)))
    tab.click("Send reply")
    wait(45s)
    expect forum.thread(id).messages.size == 1 and tab.value("Your reply") == ""
  })
}
