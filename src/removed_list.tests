import test_tabs { css }
import server/scenarios { kill, start, wait }
import ./closing
import ./helpers { Forum }
import ./main { play }
import ./removing

with scenarios

test "staff list what's removed, newest first, with who removed it, when and why" with test_tabs {
  play(() => {
    forum = Forum()
    (copy_id, id) = (forum.post("Again"), forum.post(answers: [forum.answer_to(forum.nodes)]))
    forum.say(id, "Fool.", by: forum.bo)
    forum.sam.send(Server.closing.close(id, forum.seen(id), [], "Whatever."))
    thread = forum.thread(id)
    forum.remove_text(id, thread.messages[1].id, "")
    wait(1h)
    forum.ann.send(Server.removing.remove_text(id, body_id, ""))
    wait(1h)
    forum.remove(copy_id, "Duplicate")
    wait(1h)
    forum.remove_text(id, thread.details[0].id, "A password")
    wait(1h)
    forum.remove_text(id, thread.messages[0].id, "Rude")
    wait(1h)
    kill()
    start([])

    tab = forum.sam.open_tab("/")
    tab.click("Removed")
    expect tab.texts(css("td strong"))
      == ["Bo's reply", "Ann's answer", "Ann's thread", "Ann's opening post", "Sam's closing note"]
    expect tab.texts(css("td .remover")) == ["Sam", "Sam", "Sam", "Ann", "Sam"]
    expect tab.texts(css("td time"))
      == ["1 hour ago", "2 hours ago", "3 hours ago", "4 hours ago", "5 hours ago"]
    expect tab.texts(css("td.reason")) == ["Rude", "A password", "Duplicate", "", ""]

    expect not tab.is_visible("Fool.")
    tab.click("Show Bo's reply: It hangs")
    expect tab.is_visible("Fool.")
    tab.click("Hide")
    tab.click("Restore Ann's thread: Again")
    wait(1s)
    tab.click("Restore Ann's answer: It hangs")
    expect tab.texts(css("td strong")) == ["Bo's reply", "Ann's opening post", "Sam's closing note"]
    expect forum.thread(copy_id).removal is none
  })
}

test "the list may be empty, comes a page at a time, and isn't for researchers" with test_tabs {
  play(() => {
    forum = Forum()
    tab = forum.sam.open_tab("/removed")
    expect tab.is_visible("Nothing has been removed.")

    for id in List.filled_by(7, number => forum.post("{number}")).reversed() {
      wait(1s)
      forum.remove(id)
    }

    tab.visit("/removed?page_size=5")
    expect tab.texts(css("td a")) == ["0", "1", "2", "3", "4"]
    tab.click("Next page")
    expect tab.texts(css("td a")) == ["5", "6"]

    ann = forum.ann.open_tab("/removed")
    expect not ann.is_visible("Removed") and ann.count(css("table")) == 0
  })
}
