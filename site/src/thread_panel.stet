// The facts beside a thread, and the buttons that close, reopen, move and remove it.
import calls
import drafts
import editing { Draft }
import widgets/dialog { Dialog }
import ../../src/closing
import ../../src/moving
import ../../src/removing
import ../../src/rows { Note }
import ../../src/thread_page { ShownDetail, ThreadPage }
import ../../src/topics
import ./corrections { CorrectedLabel }
import ./effort { excerpt }
import ./removal_dialog { RemovalDialog }
import ./thread_text { plain_text }

pub view ThreadPanel(thread: ThreadPage) {
  live decision = calls.deciding_on(thread.revision)
  live answered = thread.details.filter(detail => detail.answer is not none)
  var is_closing = false
  var is_moving = false
  var is_removing = false

  <aside class="card stack panel" aria-label="About this thread">
    <dl class="facts">
      <div><dt>"Topic"</dt><dd><a href="/topics/{thread.topic_id}">{thread.topic}</a></dd></div>
      <div><dt>"Rounds of clarification"</dt><dd>"{thread.rounds}"</dd></div>
      if not thread.details.is_empty() {
        <div><dt>"Questions answered"</dt><dd>"{@answered.size} of {thread.details.size}"</dd></div>
      }
    </dl>
    if thread.allowed.has(:close) {
      <button on.click={@is_closing = true}>"Close thread"</button>
    }
    if thread.allowed.has(:reopen) {
      <button on.click={await Server.closing.reopen(thread.id, @decision.seen)}>"Reopen"</button>
    }
    if thread.allowed.has(:move) {
      <button on.click={@is_moving = true}>"Move thread"</button>
    }
    if thread.allowed.has(:remove) {
      <button on.click={@is_removing = true}>"Remove thread"</button>
    }
  </aside>
  if @is_removing {
    <RemovalDialog
      title="Remove this thread?"
      needs_reason={not thread.is_own}
      on.remove={await Server.removing.remove_thread(thread.id, value.reason)}
      on.close={@is_removing = false}
    >
      <p>"It will leave the list, the tallies and the charts. Staff can restore it."</p>
    </RemovalDialog>
  }
  if @is_moving {
    <MovingDialog thread={thread} on.close={@is_moving = false}/>
  }
  if @is_closing {
    <ClosingDialog
      answered={@answered}
      on.send={await Server.closing.close(thread.id, @decision.seen, value.helpful_ids, value.note)}
      on.close={@is_closing = false}
    />
  }
}

view MovingDialog(thread: ThreadPage, on.close) {
  live listed = Server.topics.list()

  <Dialog aria-label="Move this thread" on.close={on.close()}>
    <h2>"Move this thread"</h2>
    <form
      on.submit={
        await Server.moving.move(thread.id, form)
        await on.close()
      }
    >
      <div>
        <label>
          "New topic"
          <select name="topic_id">
            <option value="">"Choose a topic"</option>
            for topic in @listed else [] if topic.id != thread.topic_id {
              <option value={topic.id}>{topic.name}</option>
            }
          </select>
        </label>
      </div>
      <p class="muted">"Its questions, answers and marks will count there instead."</p>
      <footer>
        <button class="primary">"Move it"</button>
        <button type="button" on.click={on.close()}>"Cancel"</button>
      </footer>
    </form>
  </Dialog>
}

data Closing { helpful_ids: List<Text>, note: Note = "" }

// The thread is behind this, so staff can go back to read it without losing what they've entered.
view ClosingDialog(answered: [ShownDetail], on.send: Closing, on.close) {
  live marked = answered.filter(detail => detail.is_helpful).map(detail => detail.id)
  var draft = Draft<Closing>.blank().preset((edit new) => new.helpful_ids.set(@marked))

  <Dialog aria-label="Close this thread" on.close={on.close()}>
    <h2>"Close this thread"</h2>
    <form
      edits={edit @draft}
      key={1}
      on.submit={
        await on.send(form)
        form.reset()
        await on.close()
      }
    >
      if not answered.is_empty() {
        <HelpfulChoices answered={answered} ticked={edit @draft.helpful_ids}/>
      }
      <div><label>"What solved it?" <textarea value={edit @draft.note}></textarea></label></div>
      <drafts.Autosave name="closing"/>
      <footer>
        <button class="primary">"Close it"</button>
        <button type="button" on.click={on.close()}>"Back to the thread"</button>
      </footer>
    </form>
  </Dialog>
}

view HelpfulChoices(answered: [ShownDetail], edit ticked: Draft<List<Text>>) {
  <fieldset class="helpful-choices">
    <legend>"Which details helped?"</legend>
    for detail in answered {
      <label class="choice">
        <input
          type="checkbox"
          value={detail.id}
          checked={edit @ticked}
          aria-label="{detail.wording} helped"
        />
        <span>
          <strong>{detail.wording}</strong>
          <small>{detail.answer.map(it => excerpt(plain_text(it.content))) else ""}</small>
          if detail.corrected_at is some(at) { <CorrectedLabel at={at}/> }
        </span>
        if detail.asked_in is none { <span class="badge end">"Up front"</span> }
      </label>
    }
    <small class="muted">
      "An up-front answer only counts toward its question if you tick it."
    </small>
  </fieldset>
}
