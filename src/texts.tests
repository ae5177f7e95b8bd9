import extra/data_table { Query }
import server/scenarios { TestClient }
import ./closing
import ./conversation { Reply }
import ./helpers { Forum }
import ./main { play }
import ./posting { Post }
import ./removing
import ./thread_page
import ./threads

with scenarios

fn found(who: TestClient, search: Str) -> List<Text> {
  who.send(Server.threads.list(Query { search })).rows.map(row => row.title)
}

test "an asker removes a password, which nobody finds until staff restore it" {
  play(() => {
    forum = Forum()
    post = Post { topic_id: forum.jobs, title: "Cannot log in", body: "I typed hunter2." }
    id = forum.ann.send(Server.posting.post(post))
    removal = Server.removing.remove_text(id, body_id, "")
    expect forum.bo.send(removal) fails e and e.kind is :forbidden
    expect forum.sam.send(removal) fails e and e.field == "reason"
    expect forum.ann.send(Server.removing.remove_thread(id, "Oops")) fails e
      and e.kind is :forbidden
    expect forum.restore_text(id, body_id) fails e and e.message == "That isn't removed."

    forum.ann.send(removal)
    expect forum.remove_text(id, body_id) fails e and e.message == "That has already been removed."
    for who in [copy forum.ann, copy forum.bo, copy forum.sam] {
      expect found(who, "hunter2").is_empty() and found(who, "cannot") == ["Cannot log in"]
      expect who.send(Server.thread_page.get(id)).body.content == :removed(true, "")
    }

    reading = Server.removing.read_text(id, body_id)
    expect forum.ann.send(reading) fails e and e.kind is :forbidden
    expect forum.ann.send(Server.removing.restore_text(id, body_id)) fails e
      and e.kind is :forbidden
    expect forum.sam.send(reading) == post.body

    forum.restore_text(id, body_id)
    expect found(forum.bo, "hunter2") == ["Cannot log in"]
    expect forum.thread(id).body.content == :words(post.body)
  })
}

test "removing isn't writing, and earlier replies don't bring removed words back" {
  play(() => {
    forum = Forum()
    id = forum.post()
    forum.ask(id, forum.nodes)
    forum.say(id, "Find it yourself.")
    reply_id = forum.thread(id).messages[1].id
    forum.remove_text(id, reply_id)
    expect forum.thread(id).status is :needs_staff
    forum.ask(id, forum.nodes)
    expect forum.thread(id).rounds == 2

    seen = forum.seen(id)
    forum.move(id, forum.storage)
    forum.ann.send(Server.removing.remove_text(id, body_id, ""))
    expect forum.thread(id).status is :needs_details
    expect forum.ask(id, forum.nodes) fails e and e.message.contains("still waiting")
    expect forum.sam.send(Server.closing.close(id, seen, [], "")) fails e
      and e.code == "changed_elsewhere"

    for _ in 0..100 {
      forum.bo.send(Server.conversation.reply(id, Reply { text: "Mine too." }))
    }

    earlier = Server.thread_page.earlier(id, forum.thread(id).messages[0].id)
    expect forum.bo.send(earlier).messages[1].text.content == :removed(false, "")
    expect forum.ann.send(earlier).messages[1].text.content == :removed(false, "Rude")
    expect not forum.bo.post_call(earlier).body.contains("yourself")

    // Nor does removing a reply give its author another.
    forum.bo.send(Server.removing.remove_text(id, forum.thread(id).messages[0].id, ""))
    expect forum.bo.send(Server.conversation.reply(id, Reply { text: "Again." })) fails e
      and e.message.contains("allowance")
  })
}

test "there's no text in a message with no words, an unanswered question or another thread" {
  play(() => {
    forum = Forum()
    (id, other) = (forum.post(), forum.post())
    forum.ask(id, forum.nodes)
    forum.say(other)
    thread = forum.thread(id)
    text_id = each(thread.messages[0].id, thread.details[0].id, forum.thread(other).messages[0].id)
    expect forum.remove_text(id, text_id) fails e and e.kind is :not_found
  })
}

test "a text and its thread are each restored by themselves, in either order" {
  play(() => {
    forum = Forum()
    id = forum.post()
    forum.remove(id)
    forum.remove_text(id, body_id)
    if each(false, true) {
      forum.restore(id)
      expect forum.bo.send(Server.thread_page.get(id)).body.content == :removed(false, "")
    } else {
      forum.restore_text(id, body_id)
      expect forum.bo.send(Server.thread_page.get(id)) fails e and e.kind is :forbidden
    }
  })
}
