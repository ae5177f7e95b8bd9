// One text in a thread, or the line that stands in its place once it's removed.
import ../../src/removing
import ../../src/texts { Content, ShownText }
import ./prose { Prose }
import ./removal_dialog { RemovalDialog }

// Where a text is drawn. `message_id` is none in the opening post. `is_crowded` says that the texts
// of that post, or of that message's batch, are too much to draw all at once.
pub data Place { thread_id: Text, message_id: Text?, is_crowded: Bool }

// `name` tells its buttons from the others, as in "Ann's reply".
pub view ThreadText(place: Place, text: ShownText, name: Str) {
  match text.content {
    :words(words) => if not words.is_blank() {
      <div class="text">
        <Prose text={words} is_crowded={place.is_crowded}/>
        if text.may_remove {
          <RemoveButton thread_id={place.thread_id} text={text} name={name}/>
        }
      </div>
    }
    :removed(_, _) => <RemovedText thread_id={place.thread_id} text={text} name={name}/>
  }
}

view RemoveButton(thread_id: Text, text: ShownText, name: Str) {
  var is_removing = false

  <button class="ghost small" aria-label="Remove {name}" on.click={@is_removing = true}>
    "Remove"
  </button>
  if @is_removing {
    <RemovalDialog
      title="Remove {name}?"
      needs_reason={not text.is_own}
      on.remove={await Server.removing.remove_text(thread_id, text.id, value.reason)}
      on.close={@is_removing = false}
    >
      <p>
        "Only staff will be able to read it or restore it. "
        "Its words stay on the server, so any password in it must still be changed."
      </p>
    </RemovalDialog>
  }
}

view RemovedText(thread_id: Text, text: ShownText, name: Str) {
  var is_shown = false

  <div class="row">
    <p class="muted removed-line">{plain_text(text.content)}</p>
    if text.may_restore {
      verb = if @is_shown { "Hide" } else { "Show" }
      <button
        class="ghost small end"
        aria-label="{verb} {name}"
        on.click={@is_shown = not @is_shown}
      >
        {verb}
      </button>
      <button
        class="ghost small"
        aria-label="Restore {name}"
        on.click={await Server.removing.restore_text(thread_id, text.id)}
      >
        "Restore"
      </button>
    }
  </div>
  if @is_shown and text.may_restore { <RemovedWords thread_id={thread_id} text_id={text.id}/> }
}

// The server only sends these to staff, and only when this is drawn.
pub view RemovedWords(thread_id: Text, text_id: Text) {
  live loaded = Server.removing.read_text(thread_id, text_id)

  if @loaded.failure is some(error) {
    <p role="alert">{error.message}</p>
  } else if @loaded is some(words) {
    <div class="removed-words"><Prose text={words}/></div>
  }
}

pub fn plain_text(content: Content) -> Text {
  match content {
    :words(words) => words
    :removed(is_by_author, reason) => {
      line = if is_by_author { "Removed by its author." } else { "Removed by staff." }
      if reason.is_blank() { line } else { "{line} Reason: {reason}" }
    }
  }
}
