import calls { Edit, Seen }
import extra/data_table { Query }
import server/access_test { Customer }
import server/request_search
import server/scenarios { TestClient, anonymous, checkpoint }
import server/two_worlds
import ./account { address_of, joined, mailed_code, signed_in }
import ./closing
import ./conversation { Reply }
import ./correcting
import ./helpers { Forum }
import ./main { play }
import ./moving
import ./people { id_of, invited }
import ./posting { Post }
import ./questions { Answer, QuestionText }
import ./removed_list
import ./removing
import ./reset
import ./spam
import ./texts { body_id }
import ./thread_page
import ./topics { TopicText }
import ./threads

// This fails if a user can see or change what's another's, or use what's only for staff. It finds
// each export by itself. What the forum shares on purpose is listed here.
test "each route keeps users apart" with scenarios {
  set_time_limit(5m)
  access_test.run(play, set_up_users, [
    :shared("/_calls/account/join"),
    :shared("/_calls/reset/*"),
    :shared("/_calls/topics/list"),
    :shared("/_calls/questions/list"),
    :shared_input("POST /_calls/posting/post", "topic_id"),
    :shared_input("POST /_calls/posting/post", "question_id"),
    :shared_input("POST /_calls/posting/post", "wording"),
    :shared_input("POST /_calls/posting/post", "text"),
    :shared("/_calls/thread_page/get"),
    :shared("/_calls/thread_page/earlier"),
    :shared("/_calls/correcting/earlier_versions"),
    :shared("/_calls/threads/list"),
    :shared("/_calls/conversation/reply"),
    :shared("/_calls/tally/get"),
    :shared("/_calls/rounds/*"),
  ])
}

// Trying every input of a post takes more threads than a researcher is allowed. So the test above
// leaves out two of them, and here staff try them all.
test "no input of a post reaches what's another's" with scenarios {
  set_time_limit(5m)
  access_test.run(play, set_up_staff, [
    :untested("/* except /_calls/posting/post"),
    :shared_input("POST /_calls/posting/post", "topic_id"),
    :shared_input("POST /_calls/posting/post", "question_id"),
  ])
}

fn set_up_staff(name: Str) -> Customer {
  (clerk, _) = invited(name, :staff)
  fill_forum(name, clerk, clerk)
  Customer { people: [clerk] }
}

// The first test lets a `:shared` route send anything. This one plays a scene twice, changing only
// a secret, and fails if any route then sends an outsider something different.
test "only staff can tell what a member's email address is" with scenarios {
  set_time_limit(5m)
  two_worlds.run(play, worlds => {
    (admin, (bo, _)) = (signed_in("admin"), invited("bo"))
    _ = worlds.secretly_either(
      owner: admin,
      outsiders: [bo, anonymous()],
      () => admin.post_call(Server.people.invite("Ann", "ann@example.com", :member)),
      () => admin.post_call(Server.people.invite("Ann", "amy@example.com", :member)),
    )
  })
}

test "nothing that someone writes gives away their email address" with scenarios {
  set_time_limit(5m)
  two_worlds.run(
    play,
    worlds => {
      (admin, forum) = (signed_in("admin"), Forum())
      _ = worlds.secretly_either(
        owner: admin,
        outsiders: [copy forum.bo, anonymous()],
        () => take_part(forum, admin, "tess"),
        () => take_part(forum, admin, "tara"),
      )

      // The test would have Bo repeat her own sign-in, password and all. So he guesses here
      // instead.
      _ = forum.bo.post_call(Server.account.sign_in(address_of("tess"), "a-wrong-guess"))
    },
    except: ["POST /_calls/account/sign_in"],
  )
}

// Tess, whose address is made from `mailbox`, posts a problem, asks about it, answers and closes
// it.
fn take_part(forum: Forum, admin: TestClient, mailbox: Str) -> scenarios.Reply {
  since = checkpoint()
  admin.send(Server.people.invite("Tess", address_of(mailbox), :staff))
  anonymous().send(Server.reset.set_password(mailed_code(mailbox, since), "a-password"))
  tess = signed_in(mailbox)
  id = tess.send(Server.posting.post(Post { topic_id: forum.jobs, title: "Mine", body: "Help." }))
  tess.send(Server.conversation.reply(id, Reply { question_ids: [forum.nodes] }))
  tess.send(Server.conversation.answer(id, [forum.answer_to(forum.nodes)]))
  tess.post_call(Server.closing.close(id, forum.seen(id), [], "Fixed."))
}

test "another researcher can't tell what's removed, or why" with scenarios {
  set_time_limit(5m)
  is_whole = each(false, true)
  two_worlds.run(play, worlds => {
    forum = Forum()
    _ = worlds.secretly_either(
      owner: forum.sam,
      outsiders: [copy forum.bo],
      () => write_and_remove(forum, "hunter2", is_whole),
      () => write_and_remove(forum, "sesame9", is_whole),
    )
    for search in ["hunter2", "sesame9"] {
      _ = forum.bo.post_call(Server.threads.list(Query { search }))
    }

    id = forum.sam.send(Server.removed_list.list(Query {})).rows[0].thread_id
    _ = forum.bo.post_call(Server.correcting.earlier_versions(id, forum.thread(id).details[0].id))
  })
}

// Each kind of text in a closed thread has these words, as does its answer's earlier version, and
// they're the reason for removing it too. Sam removes the whole thread, or else each of its texts.
fn write_and_remove(forum: Forum, words: Str, is_whole: Bool) -> scenarios.Reply {
  id = forum.ann.send(Server.posting.post(Post {
    topic_id: forum.jobs,
    title: if is_whole { words } else { "Cannot log in" },
    body: words,
    answers: [forum.answer_to(forum.nodes, "{words}?")],
  }))

  forum.say(id, words)
  forum.correct(id, "{words}?", words)
  answer_id = forum.thread(id).details[0].id
  forum.sam.send(Server.closing.close(id, forum.seen(id), [answer_id], words))
  if is_whole {
    return forum.sam.post_call(Server.removing.remove_thread(id, words))
  }

  for message in forum.thread(id).messages { forum.remove_text(id, message.id, words) }
  forum.remove_text(id, answer_id, words)
  forum.sam.post_call(Server.removing.remove_text(id, body_id, words))
}

type Fate = stays | demoted | disabled

// Those who stay show that each call would otherwise have worked.
test "staff who are demoted or disabled lose their powers at once" with scenarios {
  play(() => {
    (forum, admin, (tess, tess_id)) = (Forum(), signed_in("admin"), invited("Tess", :staff))
    (open, closed) = (forum.post(), forum.post())
    own = tess.send(Server.posting.post(Post {
      topic_id: forum.jobs,
      title: "Mine",
      body: "Help.",
    }))

    forum.ask(own, forum.nodes)
    forum.say(open, "Looking.", by: tess)
    forum.close(closed)

    ann_id = id_of(admin, "Ann")
    counts = Seen.of(spam.Counts { threads: 1, replies: 0 })  // The other is removed first.
    fate = each(Fate.all)
    if fate is :demoted { admin.send(Server.people.set_role(tess_id, :member)) }
    if fate is :disabled { admin.send(Server.people.set_disabled(tess_id, true)) }

    answer_id = forum.thread(own).details[0].id
    for_members = [
      tess.post_call(Server.thread_page.get(open)),
      tess.post_call(Server.conversation.reply(open, Reply { text: "Still looking." })),
      tess.post_call(Server.conversation.answer(own, [forum.answer_to(forum.nodes)])),
      tess.post_call(Server.correcting.correct(own, answer_id, Edit.of("Four", "Five"))),
      tess.post_call(Server.correcting.earlier_versions(own, answer_id)),
    ]
    for_staff = [
      tess.post_call(Server.conversation.reply(open, Reply { question_ids: [forum.nodes] })),
      tess.post_call(Server.closing.close(open, forum.seen(open), [], "")),
      tess.post_call(Server.closing.reopen(closed, forum.seen(closed))),
      tess.post_call(Server.moving.move(closed, forum.storage)),
      tess.post_call(Server.removing.remove_thread(closed, "Spam")),
      tess.post_call(Server.removing.remove_text(open, body_id, "Rude")),
      tess.post_call(Server.removing.read_text(open, body_id)),
      tess.post_call(Server.removing.restore_text(open, body_id)),
      tess.post_call(Server.removed_list.list(Query {})),
      tess.post_call(Server.spam.remove_all(ann_id, counts, "Spam")),
      tess.post_call(Server.questions.set_retired(forum.queue, true)),
      tess.post_call(Server.topics.add(TopicText { name: "Logging in" })),
    ]

    (as_member, as_staff) = match fate {
      :stays => (200, 200)
      :demoted => (200, 403)
      :disabled => (401, 401)
    }

    for reply in for_members { expect reply.status() == as_member }
    for reply in for_staff { expect reply.status() == as_staff }

    // What they wrote as staff keeps its label.
    labels = forum.thread(open).messages.map(message => message.is_from_staff)
    expect labels == match fate {
      :stays => [true, true, true, true]
      :demoted => [true, false]
      :disabled => [true]
    }
  })
}

test "no request breaks a rule" (seed: request_search.Seed) with scenarios {
  set_time_limit(5m)
  request_search.run(play, seed, set_up_users, requests: 250)
}

// List what a lower role may use after `except`, so that a route that's added later is refused too.
const only_for_admins = """
  /_calls/people/* except /_calls/people/list /_calls/people/invite /_calls/people/withdraw
  /_calls/people/set_disabled
  """

const all_but_signing_in = """
  /_calls/* except /_calls/account/join /_calls/account/sign_in /_calls/reset/* /_calls/session
  /_calls/sign_out
  """

// This is called for each of two users, on one server. If the test can't make an export work, it
// prints a line to add here, and a release waits for that.
fn set_up_users(name: Str) -> Customer {
  (user, signed_out, admin) = (joined(name), joined("old-{name}"), signed_in("admin"))
  expect signed_out.post("/_calls/sign_out", "").status() == 204
  ((clerk, _), (leaver, leaver_id)) =
    (invited("clerk-{name}", :staff), invited("left-{name}", :staff))
  (disabled, disabled_id) = invited("gone-{name}", :staff)
  admin.send(Server.people.set_disabled(disabled_id, true))
  clear_up_after("spam-{name}", clerk)
  fill_forum(name, user, clerk)
  Customer {
    people: [user],
    staff: [copy admin, copy clerk],  // They may see every user's data.
    staff_only: [
      "/_calls/people/*",
      "/_calls/topics/add",
      "/_calls/topics/update",
      "/_calls/closing/close",
      "/_calls/questions/add",
      "/_calls/questions/update",
      "/_calls/questions/set_retired",
      "/_calls/starter_set/load",
      "/_calls/moving/move",
      "/_calls/spam/*",
      "/_calls/removed_list/list",
      "/_calls/removing/* except /_calls/removing/remove_text",
    ],

    // A leaver may still use a `:shared` route, so these are what keep outsiders from the forum.
    refused: [
      (anonymous(), all_but_signing_in),
      (signed_out, all_but_signing_in),
      (disabled, all_but_signing_in),
      (clerk, only_for_admins),
    ],
    leavers: [(leaver, admin.new_call(Server.people.set_disabled(leaver_id, true)))],
  }
}

fn clear_up_after(name: Str, clerk: TestClient) {
  (spammer, id) = invited(name)
  topic_id = clerk.send(Server.topics.add(TopicText { name }))
  _ = spammer.send(Server.posting.post(Post { topic_id, title: name, body: name }))
  clerk.send(Server.spam.remove_all(id, Seen.of(clerk.send(Server.spam.count(id))), name))
}

fn fill_forum(name: Str, asker: TestClient, clerk: TestClient) {
  topic_id = clerk.send(Server.topics.add(TopicText { name }))
  question_id = clerk.send(Server.questions.add(QuestionText { wording: name }))
  other_id = clerk.send(Server.questions.add(QuestionText { wording: "{name}?" }))
  answers =
    [copy question_id, other_id].map(it => Answer { question_id: it, wording: name, text: name })
  id = asker.send(Server.posting.post(Post { topic_id, title: name, body: name, answers }))
  asker.send(Server.conversation.reply(id, Reply { text: name, begun_at: 0 }))
  asking = Server.conversation.reply(id, Reply { question_ids: [question_id] })
  clerk.send(asking)
  asker.send(Server.conversation.answer(id, [Answer { question_id, wording: name, text: "Four" }]))
  answer_id = asker.send(Server.thread_page.get(id)).details[0].id
  _ = asker.send(Server.correcting.correct(id, answer_id, Edit.of(name, "{name}!")))
  _ = asker.send(Server.correcting.earlier_versions(id, answer_id))
  clerk.send(asking)
  clerk.send(Server.moving.move(id, clerk.send(Server.topics.add(TopicText { name: "{name} 2" }))))
  clerk.send(Server.removing.remove_thread(id, name))
  clerk.send(Server.removing.restore_thread(id))
  asker.send(Server.removing.remove_text(id, body_id, ""))
  _ = clerk.send(Server.removing.read_text(id, body_id))
  clerk.send(Server.removing.restore_text(id, body_id))
  revision = asker.send(Server.thread_page.get(id)).revision
  clerk.send(Server.closing.close(id, Seen.of(revision), [], ""))
  asker.send(Server.closing.reopen(id, Seen.of(revision + 1)))
}
