// The form that corrects an answer, and what goes with one that's been corrected.
import calls
import drafts
import editing { Draft }
import widgets/relative_time { RelativeTime }
import ../../src/correcting
import ../../src/rows { Note }
import ../../src/thread_page { ShownDetail }
import ./prose { Prose }
import ./thread_text { Place }

// This stays open if the answer can no longer be corrected, so that what was typed isn't lost.
pub view CorrectionForm(place: Place, detail: ShownDetail, on.close) {
  live present: Note = if detail.answer?.content is some(:words(words)) { words } else { "" }
  var draft = Draft.of(@present)

  <form
    class="roomy correction"
    edits={edit @draft}
    key={detail.id}
    on.submit={
      // The form would take a removal for a rival correction, and ask which to keep.
      if @present.is_empty() { fail calls.invalid("This answer has been removed.") }
      await Server.correcting.correct(place.thread_id, detail.id, form)
      await on.close()
    }
  >
    <div><label>"Corrected answer" <textarea value={edit @draft} autofocus></textarea></label></div>
    <small class="muted">"Anyone who reads this thread can still see what it said before."</small>

    // A chased answer shows under several messages, and two forms can't share a draft.
    <drafts.Autosave name="correction {detail.id} {place.message_id else "up front"}"/>
    <footer>
      <button class="primary">"Send correction"</button>
      <button
        type="button"
        on.click={
          form.reset()
          on.close()
        }
      >
        "Cancel"
      </button>
    </footer>
  </form>
}

pub view CorrectedLabel(at: Moment) {
  <span class="badge corrected">"Corrected " <RelativeTime at={at} is_past={true}/></span>
}

// `name` tells its button from the others, as in "the answer to “Which queue?”".
pub view EarlierVersions(thread_id: Text, detail_id: Text, name: Str) {
  var is_shown = false
  live verb = if @is_shown { "Hide" } else { "Show" }

  <button
    class="ghost small"
    aria-label="{@verb} earlier versions of {name}"
    on.click={@is_shown = not @is_shown}
  >
    "{@verb} earlier versions"
  </button>
  if @is_shown { <Versions thread_id={thread_id} detail_id={detail_id}/> }
}

view Versions(thread_id: Text, detail_id: Text) {
  live loaded = Server.correcting.earlier_versions(thread_id, detail_id)

  if @loaded.failure is some(error) {
    <p role="alert">{error.message}</p>
  } else if @loaded is some(versions) {
    <ol class="versions" aria-label="Earlier versions, oldest first">
      for i, words in versions key i { <li><Prose text={words}/></li> }
    </ol>
  }
}
