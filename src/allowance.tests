import tasks
import test_tabs { BrowserTab, css, open_blank_tab }
import server/scenarios { TestClient, kill, start, wait }
import ./account { sign_in_by_form, signed_in }
import ./conversation { Reply }
import ./helpers { Forum, refusal_in }
import ./main { play }
import ./people { invited }
import ./posting { Post }
import ./rows { Message, Problem, Thread }

with scenarios

// Writes a thread, or a reply in the thread `id`.
fn write(forum: Forum, who: TestClient, allowance: Allowance, id: Str) -> scenarios.Reply {
  post = Post { topic_id: forum.jobs, title: "It hangs", body: "Help." }
  match allowance {
    :threads => who.post_call(Server.posting.post(post))
    :replies => who.post_call(Server.conversation.reply(id, Reply { text: "Hello." }))
  }
}

fn write_many(forum: Forum, who: TestClient, allowance: Allowance, id: Str, count: Int) {
  for _ in 0..count { expect write(forum, who, allowance, id).status() == 200 }
}

const limits = [(Allowance.threads, 10), (Allowance.replies, 100)]

test "something stops counting when it's exactly 24 hours old" {
  ((allowance, limit), extra) = (each(limits), each(0, 5))
  first = Moment.from_seconds(1_800_000_000)
  problem = Problem { title: "It hangs", body: "Help." }
  var db = State {}
  for i in 0..limit + extra {
    // The later rows get the earlier ids, and the last two are written at the same moment.
    (id, at) = ("{1000 - i}", first + 1m * min(i, limit + extra - 2))
    if allowance is :threads {
      db.threads.insert(id, Thread {
        topic_id: "",
        asker_id: "ann",
        problem,
        posted_at: at,
        active_at: at,
      })
    } else {
      db.messages.insert((id, id), Message {
        author_id: "ann",
        is_from_staff: false,
        at,
        event: :replied,
        text: "Hi.",
      })
    }
  }

  free_at = first + 1m * extra + 24h
  for now in [first - 1h, first + 3h, free_at - 1ms] {
    expect used_up_until(db, "ann", allowance, now) == free_at
    for other in ["an", "anna", ""] { expect used_up_until(db, other, allowance, now) is none }
  }

  expect used_up_until(db, "ann", allowance, free_at) is none
}

test "one more is refused until the oldest has lapsed, and refusals and restarts change nothing" {
  set_time_limit(2m)
  play(() => {
    (forum, (allowance, limit)) = (Forum(), each(limits))
    id = forum.post()
    write_many(forum, forum.bo, allowance, id, 1)
    wait(6h)
    write_many(forum, forum.bo, allowance, id, limit - 1)
    for pause in [1h, 16h + 59m] {
      wait(pause)
      kill()
      start([])
      refusal = write(forum, forum.bo, allowance, id)
      expect refusal.status() == 403
      expect refusal.contains("allowance of {limit} {allowance.name} in 24 hours")
      expect refusal.contains("again at 2027-03-02T09:00:")
      write_many(forum, forum.ann, allowance, id, 1)
    }

    wait(1m)
    write_many(forum, forum.bo, allowance, id, 1)
    expect write(forum, forum.bo, allowance, id).contains("again at 2027-03-02T15:00:")
    wait(5h + 59m)
    expect write(forum, forum.bo, allowance, id).status() == 403
    wait(1m)
    write_many(forum, forum.bo, allowance, id, limit - 1)
    expect write(forum, forum.bo, allowance, id).status() == 403
  })
}

test "answering and reopening are never counted or limited, and threads are counted apart" {
  play(() => {
    forum = Forum()
    own = forum.post()
    bos = forum.bo.send(Server.posting.post(Post {
      topic_id: forum.jobs,
      title: "Mine",
      body: "Help.",
    }))

    for id in [copy own, copy bos] {
      forum.ask(own, forum.nodes)
      forum.answer(own, forum.nodes)
      forum.close(own)
      forum.reopen(own)
      write_many(forum, forum.ann, :replies, id, 50)
    }

    forum.ask(own, forum.nodes)
    for id in [copy own, bos] {
      expect forum.say(id) fails e and e.message.contains("100 replies")
    }

    expect forum.thread(own).status is :needs_details

    write_many(forum, forum.ann, :threads, own, 9)
    forum.answer(own, forum.nodes)
    forum.close(own)
    forum.reopen(own)
  })
}

test "staff have no allowance, until they're demoted" {
  play(() => {
    (forum, (tess, tess_id), (allowance, limit)) = (Forum(), invited("Tess", :staff), each(limits))
    id = forum.post()
    write_many(forum, tess, allowance, id, limit + 1)
    signed_in("admin").send(Server.people.set_role(tess_id, :member))
    expect write(forum, tess, allowance, id).status() == 403
  })
}

test "of five that are sent at once with room for one, just one is accepted" {
  set_time_limit(2m)
  play(() => {
    (forum, (allowance, limit)) = (Forum(), each(limits))
    id = forum.post()
    write_many(forum, forum.bo, allowance, id, limit - 1)
    simulate(only: [], () => {
      statuses = tasks.map_index(6, i => {
        (text, who) = ("Number {i}", if i == 5 { copy forum.ann } else { copy forum.bo })
        post = Post { topic_id: forum.jobs, title: text, body: text }
        match allowance {
          :threads => who.post_call(Server.posting.post(post)).status()
          :replies => who.post_call(Server.conversation.reply(id, Reply { text })).status()
        }
      })

      expect statuses[..5].sorted() == [200, 403, 403, 403, 403] and statuses[5] == 200
    })
  })
}

// ## On the page

test "a refused post stays on the form, and is accepted once there's room" with test_tabs {
  set_time_limit(2m)
  play(() => {
    forum = Forum()
    first = forum.post()
    forum.ask(first, forum.nodes)
    wait(6h)
    forum.need(forum.nodes, times: 2)
    for _ in 0..7 { _ = forum.post(topic_id: forum.storage) }
    wait(1h)
    tab = forum.ann.open_tab("/ask")
    tab.click("Stalled jobs")
    tab.type("Title", "Stuck")
    tab.type("What happened?", "Nothing at all.")
    tab.type("How many nodes?", "Sixteen")
    for pause in [0s, 16h + 59m] {
      wait(pause)
      kill()
      start([])
      if pause > 0s and each(false, true) { tab.reload() }
      tab.click("Post")
      expect refusal_in(tab)
        == "You've used up your allowance of 10 threads in 24 hours. You can post again at 9:00:01 AM on Mar 2, 2027."
      expect ["Title", "What happened?", "How many nodes?"].map(label => tab.value(label))
        == ["Stuck", "Nothing at all.", "Sixteen"]
    }

    forum.say(first)
    wait(1m)
    tab.click("Post")
    expect tab.texts(css("h1")) == ["Stuck"]
      and tab.texts(css(".details .prose, .unanswered dd")) == ["Sixteen"]
    expect forum.post() fails e and e.message.contains("again at 2027-03-02T15:00:")
  })
}

test "a refused reply stays on the form, with the time by the reader's clock" with test_tabs {
  play(() => {
    forum = Forum()
    id = forum.post()
    write_many(forum, forum.ann, :replies, id, 100)
    tab = open_blank_tab()
    tab.set_time_zone("Asia/Tokyo")
    tab.visit("/threads/{id}")
    sign_in_by_form(tab, "Ann", "a-password")
    tab.type("Your reply", "One more thing.")
    tab.click("Send reply")
    expect refusal_in(tab)
      == "You've used up your allowance of 100 replies in 24 hours. You can reply again at 6:00:01 PM on Mar 2, 2027."
    expect tab.value("Your reply") == "One more thing."
  })
}

test "a call that's repeated counts once, even if it was the last that's allowed" with test_tabs {
  set_time_limit(2m)
  play(() => {
    (forum, (allowance, limit), left) = (Forum(), each(limits), each(0, 1))
    id = forum.post()
    write_many(forum, forum.bo, allowance, id, limit - left - 1)
    tab = forum.bo.open_tab(if allowance is :threads { Text("/ask") } else { "/threads/{id}" })
    if allowance is :threads {
      tab.click("Stalled jobs")
      tab.type("Title", "Stuck")
    }

    tab.type(if allowance is :threads { "What happened?" } else { "Your reply" }, "Just once.")
    tab.set_network(each(:lost_reply(1), :repeat(5s)))
    tab.click(if allowance is :threads { "Post" } else { "Send reply" })
    wait(45s)
    expect tab.texts(css(".post .prose")).count(text => text == "Just once.") == 1
    expect not tab.screen().contains("allowance") and tab.value("Your reply") == ""
    write_many(forum, forum.bo, allowance, id, left)
    expect write(forum, forum.bo, allowance, id).status() == 403
  })
}
