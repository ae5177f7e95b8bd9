import tasks
import server/scenarios { TestClient, kill, start, wait }
import ./account { signed_in }
import ./closing
import ./conversation { Reply }
import ./helpers { Forum }
import ./main { play }
import ./people { invited }
import ./posting { Post }
import ./rows { Message, Problem, Thread }

with scenarios

// Writes a thread, or a reply in the thread `id`.
fn write(forum: Forum, who: TestClient, allowance: Allowance, id: Str) -> scenarios.Reply {
  post = Post { topic_id: forum.jobs, title: "It hangs", body: "Help." }
  match allowance {
    :threads => who.post_call(Server.posting.post(post))
    :replies => who.post_call(Server.conversation.reply(id, Reply { text: "Hello." }))
  }
}

fn write_many(forum: Forum, who: TestClient, allowance: Allowance, id: Str, count: Int) {
  for _ in 0..count { expect write(forum, who, allowance, id).status() == 200 }
}

const limits = [(Allowance.threads, 10), (Allowance.replies, 100)]

test "something stops counting when it's exactly 24 hours old" {
  ((allowance, limit), extra) = (each(limits), each(0, 5))
  first = Moment.from_seconds(1_800_000_000)
  problem = Problem { title: "It hangs", body: "Help." }
  var db = State {}
  for i in 0..limit + extra {
    // The later rows get the earlier ids, and the last two are written at the same moment.
    (id, at) = ("{1000 - i}", first + 1m * min(i, limit + extra - 2))
    if allowance is :threads {
      db.threads.insert(id, Thread {
        topic_id: "",
        asker_id: "ann",
        problem,
        posted_at: at,
        active_at: at,
      })
    } else {
      db.messages.insert((id, id), Message {
        author_id: "ann",
        is_from_staff: false,
        at,
        event: :replied,
        text: "Hi.",
      })
    }
  }

  free_at = first + 1m * extra + 24h
  for now in [first - 1h, first + 3h, free_at - 1ms] {
    expect used_up_until(db, "ann", allowance, now) == free_at
    for other in ["an", "anna", ""] { expect used_up_until(db, other, allowance, now) is none }
  }

  expect used_up_until(db, "ann", allowance, free_at) is none
}

test "one more is refused until the oldest has lapsed, and refusals and restarts change nothing" {
  set_time_limit(2m)
  play(() => {
    (forum, (allowance, limit)) = (Forum(), each(limits))
    id = forum.post()
    write_many(forum, forum.bo, allowance, id, 1)
    wait(6h)
    write_many(forum, forum.bo, allowance, id, limit - 1)
    for pause in [1h, 16h + 59m] {
      wait(pause)
      kill()
      start([])
      refusal = write(forum, forum.bo, allowance, id)
      expect refusal.status() == 403
      expect refusal.contains("allowance of {limit} {allowance.name} in 24 hours")
      expect refusal.contains("again at 2027-03-02T09:00:")
      write_many(forum, forum.ann, allowance, id, 1)
    }

    wait(1m)
    write_many(forum, forum.bo, allowance, id, 1)
    expect write(forum, forum.bo, allowance, id).contains("again at 2027-03-02T15:00:")
    wait(5h + 59m)
    expect write(forum, forum.bo, allowance, id).status() == 403
    wait(1m)
    write_many(forum, forum.bo, allowance, id, limit - 1)
    expect write(forum, forum.bo, allowance, id).status() == 403
  })
}

test "answering and reopening are never counted or limited, and threads are counted apart" {
  play(() => {
    forum = Forum()
    own = forum.post()
    bos = forum.bo.send(Server.posting.post(Post {
      topic_id: forum.jobs,
      title: "Mine",
      body: "Help.",
    }))

    for id in [copy own, copy bos] {
      forum.ask(own, forum.nodes)
      forum.answer(own, forum.nodes)
      forum.close(own)
      forum.ann.send(Server.closing.reopen(own, forum.seen(own)))
      write_many(forum, forum.ann, :replies, id, 50)
    }

    forum.ask(own, forum.nodes)
    for id in [copy own, bos] {
      expect forum.say(id) fails e and e.message.contains("100 replies")
    }

    expect forum.thread(own).status is :needs_details

    write_many(forum, forum.ann, :threads, own, 9)
    forum.answer(own, forum.nodes)
    forum.close(own)
    forum.ann.send(Server.closing.reopen(own, forum.seen(own)))
  })
}

test "staff have no allowance, until they're demoted" {
  play(() => {
    (forum, (tess, tess_id), (allowance, limit)) = (Forum(), invited("Tess", :staff), each(limits))
    id = forum.post()
    write_many(forum, tess, allowance, id, limit + 1)
    signed_in("admin").send(Server.people.set_role(tess_id, :member))
    expect write(forum, tess, allowance, id).status() == 403
  })
}

test "of five that are sent at once with room for one, just one is accepted" {
  set_time_limit(2m)
  play(() => {
    (forum, (allowance, limit)) = (Forum(), each(limits))
    id = forum.post()
    write_many(forum, forum.bo, allowance, id, limit - 1)
    simulate(only: [], () => {
      statuses = tasks.map_index(6, i => {
        (text, who) = ("Number {i}", if i == 5 { copy forum.ann } else { copy forum.bo })
        post = Post { topic_id: forum.jobs, title: text, body: text }
        match allowance {
          :threads => who.post_call(Server.posting.post(post)).status()
          :replies => who.post_call(Server.conversation.reply(id, Reply { text })).status()
        }
      })

      expect statuses[..5].sorted() == [200, 403, 403, 403, 403] and statuses[5] == 200
    })
  })
}
