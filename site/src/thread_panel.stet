// The facts beside a thread, and the buttons that close and reopen it.
import calls
import widgets/dialog { Dialog }
import ../../src/closing
import ../../src/thread_page { ShownDetail, ThreadPage }
import ./layout { SaveOrCancel }

pub view ThreadPanel(thread: ThreadPage) {
  live decision = calls.deciding_on(thread.revision)
  live answered = thread.details.filter(detail => detail.answer is not none)
  var is_closing = false

  <aside class="card stack panel" aria-label="About this thread">
    <dl class="facts">
      <div><dt>"Topic"</dt><dd><a href="/topics/{thread.topic_id}">{thread.topic}</a></dd></div>
      <div><dt>"Rounds of clarification"</dt><dd>"{thread.rounds}"</dd></div>
      if not thread.details.is_empty() {
        <div><dt>"Questions answered"</dt><dd>"{@answered.size} of {thread.details.size}"</dd></div>
      }
    </dl>
    if thread.allowed.has(:close) {
      <button on.click={@is_closing = true}>"Close thread"</button>
    }
    if thread.allowed.has(:reopen) {
      <button on.click={await Server.closing.reopen(thread.id, @decision.seen)}>"Reopen"</button>
    }
  </aside>
  if @is_closing {
    <Dialog aria-label="Close this thread" on.close={@is_closing = false}>
      <h2>"Close this thread"</h2>
      <form
        key={thread.id}
        on.submit={
          await Server.closing.close(thread.id, @decision.seen, form)
          @is_closing = false
        }
      >
        if not @answered.is_empty() { <HelpfulChoices answered={@answered}/> }
        <div><label>"What solved it?" <textarea name="note"></textarea></label></div>
        <SaveOrCancel label="Close it" on.cancel={@is_closing = false}/>
      </form>
    </Dialog>
  }
}

view HelpfulChoices(answered: [ShownDetail]) {
  <fieldset class="helpful-choices">
    <legend>"Which details helped?"</legend>
    for detail in answered {
      <label class="choice">
        <input
          type="checkbox"
          name="helpful_ids"
          value={detail.id}
          checked={detail.is_helpful}
          aria-label="{detail.wording} helped"
        />
        <span><strong>{detail.wording}</strong><small>{detail.answer else ""}</small></span>
        if detail.asked_in is none { <span class="badge end">"Up front"</span> }
      </label>
    }
    <small class="muted">
      "An up-front answer only counts toward its question if you tick it."
    </small>
  </fieldset>
}
