// The form at the foot of a thread. Staff can add clarifying questions to their reply.
import drafts
import editing { Draft }
import icons { Icon }
import text_search
import widgets/combobox { MultiSelect, Option }
import ../../src/conversation { Reply }
import ../../src/questions
import ../../src/tally
import ../../src/thread_page { ThreadPage }
import ./question_forms { NewQuestion }
import ./refusals { in_local_time }
import ./reply_beginning { reply_beginning }

pub view ReplyForm(thread: ThreadPage) {
  var draft = Draft<Reply>.blank()
  var is_writing_question = false
  live picked = @draft.question_ids.value() else []
  live may_ask = thread.allowed.has(:ask)
  live beginning = reply_beginning(@draft, thread.revision, on.change: @draft.begun_at.set(value))

  <form
    class="card roomy"
    edits={edit @draft}
    key={thread.id}
    on.input={@beginning.note_typing()}
    on.submit={
      await Server.conversation.reply(thread.id, form) catch e {
        @beginning.note_refusal(e)
        fail in_local_time(e)
      }

      form.reset()
    }
  >
    <div><label>"Your reply" <textarea value={edit @draft.text}></textarea></label></div>
    if thread.is_own and thread.status is :closed {
      <p class="alert">
        "This thread is closed, and a reply won't reopen it. "
        "If you still need help, choose “Reopen” before you send."
      </p>
    }

    // If the thread is closed meanwhile, what was picked stays in view, so that it can be removed.
    if @may_ask or not @picked.is_empty() {
      <QuestionPicker thread={thread} picked={@picked} on.pick={@draft.question_ids.set(value)}/>
    }
    <drafts.Autosave name="reply"/>
    <footer>
      <button class="primary">"Send reply"</button>
      if @may_ask {
        <button type="button" class="ghost" on.click={@is_writing_question = true}>
          "Write a new question"
        </button>
      }
    </footer>
  </form>
  if @is_writing_question {
    <NewQuestion
      on.add={
        @draft.question_ids.push(Draft.of(value))
        @is_writing_question = false
      }
      on.close={@is_writing_question = false}
      on.input={@beginning.note_typing()}
    />
  }
}

view QuestionPicker(thread: ThreadPage, picked: List<Text>, on.pick: List<Text>) {
  var typed = ""
  live loaded = Server.questions.list()
  live library = @loaded else []
  live askable = @library.filter(question => {
    is_waiting = thread.unanswered.any(prompt => prompt.question_id == question.id)
    not question.is_retired and (not is_waiting or thread.chaseable_ids.has(question.id))
  })

  live offered = @askable.filter(question => text_search.contains(question.wording, @typed))
  live chosen =
    picked.filter_map(id => @library.first_where(question => question.id == id).map(as_option))

  // An Enter that picks nothing would go on to send the form.
  <div
    class="stack picker"
    on.keydown={if event.key == "Enter" and event.in_text_field { event.prevent_default() }}
  >
    <label for="picker">"Clarifying questions"</label>
    <MultiSelect
      id="picker"
      placeholder="Search the library"
      chosen={@chosen}
      options={@offered.map(as_option)}
      on.search={@typed = value}
      on.change={on.pick(value.map(option => option.value))}
    />
    <Suggestions thread={thread} picked={picked} on.add={on.pick(picked + [value])}/>
  </div>
}

// The questions that this topic has needed most, apart from those that the thread already has.
view Suggestions(thread: ThreadPage, picked: [Text], on.add: Text) {
  live counted = Server.tally.get(thread.topic_id)
  live suggested = (@counted?.rows else []).filter(row => {
    row.times_needed > 0
      and not picked.has(row.question_id)
      and not thread.details.any(detail => detail.question_id == row.question_id)
  })

  if @suggested.is_empty() { return }
  <div class="row suggestions">
    <small class="muted">"Often needed here"</small>
    for row in @suggested[..min(3, @suggested.size)] {
      <button type="button" class="small" on.click={on.add(row.question_id)}>
        <Icon name={icons.plus}/>{row.wording}
      </button>
    }
  </div>
}

fn as_option(question: questions.ListedQuestion) -> Option {
  Option { value: question.id, label: question.wording }
}
