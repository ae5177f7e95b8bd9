// What goes with a corrected answer.
import widgets/relative_time { RelativeTime }
import ../../src/correcting
import ./prose { Prose }

pub view CorrectedLabel(at: Moment) {
  <span class="muted corrected">"Corrected " <RelativeTime at={at} is_past={true}/></span>
}

// `name` tells its button from the others, as in "the answer to “Which queue?”".
pub view EarlierVersions(thread_id: Text, detail_id: Text, name: Str) {
  var is_shown = false
  live verb = if @is_shown { "Hide" } else { "Show" }

  <button
    class="ghost small"
    aria-label="{@verb} earlier versions of {name}"
    on.click={@is_shown = not @is_shown}
  >
    "{@verb} earlier versions"
  </button>
  if @is_shown { <Versions thread_id={thread_id} detail_id={detail_id}/> }
}

view Versions(thread_id: Text, detail_id: Text) {
  live loaded = Server.correcting.earlier_versions(thread_id, detail_id)

  if @loaded.failure is some(error) {
    <p role="alert">{error.message}</p>
  } else if @loaded is some(versions) {
    <ol class="versions" aria-label="Earlier versions, oldest first">
      for i, words in versions key i { <li><Prose text={words}/></li> }
    </ol>
  }
}
