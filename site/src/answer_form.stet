// Where the asker answers what staff have asked.
import drafts
import editing { Draft }
import ../../src/conversation
import ../../src/questions { Answer }
import ../../src/thread_page { ThreadPage }
import ./answer_fields { AnswerFields }

pub view AnswerForm(thread: ThreadPage) {
  var draft = Draft<List<Answer>>.blank()

  <form
    class="card roomy highlighted"
    edits={edit @draft}
    key={thread.id}
    on.submit={
      await Server.conversation.answer(thread.id, form)
      form.reset()
    }
  >
    <h2>"Staff need to know"</h2>
    <AnswerFields
      prompts={thread.unanswered}
      answers={edit @draft}
      kept_note="You've already answered this. Clear it to send the rest."
    />
    <drafts.Autosave name="answers"/>
    <footer><button class="primary">"Send answers"</button></footer>
  </form>
}
