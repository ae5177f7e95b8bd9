import tasks
import test_tabs { css }
import extra/data_table { Query }
import server/scenarios { TestClient, becomes_true, wait }
import ./account { signed_in }
import ./closing
import ./conversation { Reply }
import ./helpers { Forum }
import ./main { play }
import ./people { id_of, invited }
import ./posting { Post }
import ./removed_list { Kind }
import ./removing
import ./threads

with scenarios

fn post_junk(forum: Forum, who: TestClient) -> Text {
  who.send(Server.posting.post(Post { topic_id: forum.jobs, title: "Junk", body: "Buy now." }))
}

fn removed(forum: Forum) -> List<(Kind, Text, Text)> {
  forum.sam.send(Server.removed_list.list(Query {})).rows.map(it => (it.kind, it.author, it.reason))
}

test "staff are told what will go, and each thing then has a record of its own" with test_tabs {
  play(() => {
    forum = Forum()
    anns = [forum.post(), forum.post()]
    bos = List.filled_by(3, _ => post_junk(forum, forum.bo))
    for i in 0..5 { forum.say(anns[i % 2], "Buy.", by: forum.bo) }

    forum.say(anns[0], "Go away.")
    forum.remove_text(anns[1], forum.thread(anns[1]).messages[0].id, "Rude")
    seen = forum.seen(anns[0])
    wait(1m)

    tab = forum.sam.open_tab("/people")
    expect not tab.is_visible("Remove writing by admin@example.com")
    tab.click("Remove writing by bo@example.com")
    expect tab.is_visible("This will remove 3 threads and 4 replies.")
    tab.click("Remove it")
    expect tab.has_text(css("dialog"), "Say why you're removing it.")
    tab.type("Reason", "Spam")
    tab.click("Remove it")
    expect tab.count(css("dialog")) == 0
      and tab.is_visible("Their threads and replies have been removed.")

    thread = (Kind.thread, Text("Bo"), Text("Spam"))
    reply = (Kind.reply, Text("Bo"), Text("Spam"))
    replies = List.filled(4, reply) + [(Kind.reply, Text("Bo"), Text("Rude"))]
    expect removed(forum) == List.filled(3, thread) + replies
    expect forum.thread(anns[0]).messages[3].text.content == :words("Go away.")
    expect forum.ann.send(Server.threads.list(Query {})).rows.map(it => it.id) == anns
    expect forum.sam.send(Server.closing.close(anns[0], seen, [], "")) fails e
      and e.code == "changed_elsewhere"

    forum.restore(bos[1])
    expect removed(forum) == List.filled(2, thread) + replies
  })
}

test "it covers replies in their own threads, in removed ones and from when they were staff" {
  play(() => {
    (forum, (tess, tess_id)) = (Forum(), invited("Tess", :staff))
    (own, gone, anns) = (post_junk(forum, tess), post_junk(forum, tess), forum.post())
    for id in [copy own, copy gone] { forum.say(id, "Buy.", by: tess) }

    tess.send(Server.conversation.reply(anns, Reply { text: "Buy.", question_ids: [forum.nodes] }))
    tess.send(Server.conversation.reply(anns, Reply { question_ids: [forum.queue] }))
    tess.send(Server.closing.close(anns, forum.seen(anns), [], "Fixed."))
    forum.remove(gone, "Duplicate")

    clearing = Server.spam.remove_all(tess_id, Seen.of(Counts { threads: 1, replies: 3 }), "Spam")
    expect forum.sam.send(clearing) fails e and e.kind is :forbidden
    signed_in("admin").send(Server.people.set_role(tess_id, :member))
    forum.sam.send(clearing)
    expect forum.thread(gone).removal?.reason == "Duplicate"
    expect forum.thread(anns).messages.map(it => it.text.content)
      == [:removed(false, "Spam"), :words(""), :words("Fixed.")]

    forum.restore(own)
    expect forum.thread(own).messages[0].text.content == :removed(false, "Spam")
  })
}

test "it's refused if there's nothing to remove, or more than staff have been told of"
    with test_tabs {
  play(() => {
    forum = Forum()
    tab = forum.sam.open_tab("/people")
    tab.click("Remove writing by bo@example.com")
    tab.type("Reason", "Spam")
    tab.click("Remove it")
    expect tab.has_text(css("dialog"), "They have nothing left to remove.")

    _ = post_junk(forum, forum.bo)
    expect becomes_true(15s, () => tab.is_visible("This will remove 1 thread and 0 replies."))
    wait(1s)
    tab.click("Remove it")
    expect tab.has_text(css("dialog"), "Please check it") and removed(forum).is_empty()
    tab.click("Remove it")
    expect removed(forum).size == 1
  })
}

test "a clearing, a removal and a new reply at once leave one record of each thing" {
  play(() => {
    forum = Forum()
    (id, bo_id) = (post_junk(forum, forum.bo), id_of(forum.sam, "Bo"))
    told = Seen.of(forum.sam.send(Server.spam.count(bo_id)))
    simulate(only: [], () => {
      replies = tasks.map_index(3, i => match i {
        0 => forum.sam.post_call(Server.spam.remove_all(bo_id, told, "Spam"))
        1 => forum.sam.post_call(Server.removing.remove_thread(id, "Duplicate"))
        else => forum.bo.post_call(Server.conversation.reply(id, Reply { text: "Buy." }))
      })

      (statuses, thread) = (replies.map(it => it.status()), forum.thread(id))
      expect (statuses, thread.removal?.reason, thread.messages.size)
        == match (statuses[0], statuses[2]) {
          (200, _) => ([200, 403, 403], "Spam", 0)
          (_, 200) => ([400, 200, 200], "Duplicate", 1)
          else => ([400, 200, 403], "Duplicate", 0)
        }
    })
  })
}
