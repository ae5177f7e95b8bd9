import random
import test_tabs { BrowserTab, css }
import server/scenarios { wait }
import ./helpers { Forum }
import ./main { play }

with scenarios

// Each field for long text, and the button that has to be pressed to get to it.
table Writing | label: Str        | opener: Str? {
  problem     | "What happened?"  | none
  answer      | "How many nodes?" | none
  reply       | "Your reply"      | none
  solution    | "What solved it?" | "Close thread"
}

type Interruption = escape | reload | other_screen | new_tab

test "whatever someone is writing is still there after an interruption" with test_tabs {
  set_time_limit(2m)
  play(() => {
    (forum, writing) = (Forum(), each(Writing.all))
    id = forum.post()
    forum.ask(id, forum.nodes)
    writer = if writing is :solution { copy forum.sam } else { copy forum.ann }
    address = if writing is :problem { Text("/ask") } else { "/threads/{id}" }
    var tab = writer.open_tab(address)
    open_form(tab, writing)
    tab.type(writing.label, "A long story.")
    wait(2s)

    match each(Interruption.all) {
      :escape => tab.press("escape")
      :reload => tab.reload()
      :other_screen => {
        tab.visit("/topics")
        tab.back()
      }
      :new_tab => {
        tab.close()
        tab = writer.open_tab(address)
      }
    }

    open_form(tab, writing)
    expect tab.value(writing.label) == "A long story."
  })
}

fn open_form(tab: BrowserTab, writing: Writing) {
  if writing.opener is some(button) { tab.click(button) }
}

test "a sentence, a command and a log are drawn as those" with test_tabs {
  play(() => {
    forum = Forum()
    (id, log) = (forum.post(), List.filled_by(40, i => "step {i}: ok"))
    forum.say(id, "It stops after `srun ./a.out` prints this:\n```\n{log.join("\n")}\n```")
    tab = forum.sam.open_tab("/threads/{id}")
    expect tab.texts(css(".prose > p")) == ["Help.", "It stops after srun ./a.out prints this:"]
    expect tab.texts(css(".prose > p > code")) == ["srun ./a.out"]
    expect log.all(line => tab.screen().contains(line)) and not tab.screen().contains("`")
  })
}

test "an extreme text is folded wherever it's shown, and can be read whole" with test_tabs {
  play(() => {
    (forum, flood) = (Forum(), "{"`a` ".repeat(1_001)}end")
    id = forum.post(answers: [forum.answer_to(forum.nodes, flood)])
    forum.correct(id, flood, "Four")
    forum.say(id, flood)
    tab = forum.sam.open_tab("/threads/{id}")
    match each("reply", "earlier version", "removed reply") {
      "reply" => {}
      "earlier version" => {
        tab.click("Show earlier versions of the answer to “How many nodes?”")
        forum.remove_text(id, forum.thread(id).messages[0].id)
        wait(15s)
      }
      else => {
        forum.remove_text(id, forum.thread(id).messages[0].id)
        wait(15s)
        tab.click("Show Ann's reply")
      }
    }

    expect tab.texts(css(".excerpt")) == ["`a` ".repeat(75).trim()]
    tab.click("Show all")
    expect tab.texts(css(".unfolded")) == [flood] and tab.count(css(".prose code")) == 0
    tab.click("Fold it")
    expect tab.count(css(".unfolded")) == 0
  })
}

const unsaved = "You typed this earlier, and it hasn't been saved."

test "an unsent answer is listed with its wording once its form has gone" with test_tabs {
  play(() => {
    forum = Forum()
    id = forum.post()
    forum.ask(id, forum.nodes)
    tab = forum.ann.open_tab("/threads/{id}")
    tab.type("How many nodes?", "Sixteen")
    wait(2s)
    match each("closed", "removed", "answered elsewhere") {
      "closed" => forum.close(id)
      "removed" => forum.remove(id)
      else => forum.answer(id, forum.nodes)
    }

    wait(15s)
    tab.reload()
    expect tab.screen().contains("{unsaved}\nHow many nodes?\nSixteen\n[Discard]")
  })
}

test "a second tab lists a post with its up-front answers" with test_tabs {
  play(() => {
    forum = Forum()
    forum.need(forum.nodes, times: 3)
    first = forum.bo.open_tab("/ask")
    first.click("Stalled jobs")
    first.type("Title", "Stuck")
    first.type("How many nodes?", "Sixteen")
    wait(2s)
    listed = forum.bo.open_tab("/ask").screen()
    expect listed.contains("Title\nStuck\n") and listed.contains("How many nodes?\nSixteen\n")
  })
}

type Edit = type_nodes | type_queue | clear_nodes | clear_queue | reword | reload

// A field's row in the draft comes and goes as it's typed in and cleared.
test "a listed draft has just the answers that its form showed" with test_tabs {
  set_time_limit(2m)
  play(() => {
    (forum, is_up_front) = (Forum(), each(false, true))
    id = forum.post()
    for question_id in [copy forum.nodes, copy forum.queue] {
      if is_up_front { forum.need(question_id, times: 3) } else { forum.ask(id, question_id) }
    }

    address = if is_up_front { Text("/ask") } else { "/threads/{id}" }
    tab = forum.ann.open_tab(address)
    if is_up_front { tab.click("Stalled jobs") }
    var wording = Text("How many nodes?")
    var rng = random.new(each(1, 2, 3))
    for i in 0..30 {
      labels = tab.texts(css(".answer-field label span"))
      match Edit.all[rng.below(Edit.all.size)] {
        :type_nodes => tab.type(labels[0], "Typed {i}")
        :type_queue => tab.type(labels[1], "Typed {i}")
        :clear_nodes => tab.type(labels[0], "")
        :clear_queue => tab.type(labels[1], "")
        :reword => {
          forum.reword(forum.nodes, wording, "How many, take {i}?")
          wording = "How many, take {i}?"
        }
        :reload => tab.reload()
      }

      wait(2s)
      expect_listed(tab, forum.ann.open_tab(address))
    }
  })
}

fn expect_listed(writing: BrowserTab, other: BrowserTab) {
  typed = writing.texts(css(".answer-field label span")).filter(it => writing.value(it) != "")
  listed = other.screen()
  expect listed.lines().count(line => line.starts_with("Typed ")) == typed.size
  for label in typed {
    expect listed.contains("\n{label}\n{writing.value(label)}\n")
  }

  other.close()
}
