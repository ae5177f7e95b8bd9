// The form at the foot of a thread. Staff can add clarifying questions to their reply.
import drafts
import editing { Draft }
import text_search
import widgets/combobox { MultiSelect, Option }
import ../../src/conversation { Reply }
import ../../src/questions
import ../../src/thread_page { ThreadPage }
import ./question_forms { NewQuestion }

pub view ReplyForm(thread: ThreadPage) {
  var draft = Draft<Reply>.blank()
  var is_writing_question = false
  live picked = @draft.question_ids.value() else []
  live may_ask = thread.allowed.has(:ask)

  <form
    class="card roomy"
    edits={edit @draft}
    key={thread.id}
    on.submit={
      await Server.conversation.reply(thread.id, form)
      form.reset()
    }
  >
    <div><label>"Your reply" <textarea value={edit @draft.text}></textarea></label></div>

    // If the thread is closed meanwhile, what was picked stays in view, so that it can be removed.
    if @may_ask or not @picked.is_empty() {
      <QuestionPicker thread={thread} picked={@picked} on.pick={@draft.question_ids.set(value)}/>
    }
    <drafts.Autosave name="reply"/>
    <footer>
      <button class="primary">"Send reply"</button>
      if @may_ask {
        <button type="button" class="ghost" on.click={@is_writing_question = true}>
          "Write a new question"
        </button>
      }
    </footer>
  </form>
  if @is_writing_question {
    <NewQuestion
      on.add={
        @draft.question_ids.push(Draft.of(value))
        @is_writing_question = false
      }
      on.close={@is_writing_question = false}
    />
  }
}

view QuestionPicker(thread: ThreadPage, picked: List<Text>, on.pick: List<Text>) {
  var typed = ""
  live loaded = Server.questions.list()
  live library = @loaded else []
  live askable = @library.filter(question => {
    not question.is_retired
      and not thread.unanswered.any(prompt => prompt.question_id == question.id)
  })

  live offered = @askable.filter(question => text_search.contains(question.wording, @typed))
  live chosen =
    picked.filter_map(id => @library.first_where(question => question.id == id).map(as_option))

  <div class="stack picker">
    <label for="picker">"Clarifying questions"</label>
    <MultiSelect
      id="picker"
      placeholder="Search the library"
      chosen={@chosen}
      options={@offered.map(as_option)}
      on.search={@typed = value}
      on.change={on.pick(value.map(option => option.value))}
    />
  </div>
}

fn as_option(question: questions.ListedQuestion) -> Option {
  Option { value: question.id, label: question.wording }
}
