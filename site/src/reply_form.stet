// The form at the foot of a thread.
import drafts
import editing { Draft }
import ../../src/conversation
import ../../src/rows { Body }
import ../../src/thread_page { ThreadPage }

pub view ReplyForm(thread: ThreadPage) {
  var draft = Draft<Body>.blank()

  <form
    class="card roomy"
    edits={edit @draft}
    key={thread.id}
    on.submit={
      await Server.conversation.reply(thread.id, form)
      form.reset()
    }
  >
    <div><label>"Your reply" <textarea value={edit @draft}></textarea></label></div>
    <drafts.Autosave name="reply"/>
    <footer><button class="primary">"Send reply"</button></footer>
  </form>
}
