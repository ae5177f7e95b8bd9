// When a reply began, which is how the server tells whether it has been overtaken. That's the
// thread's revision as its writer first typed or picked, or as they were last stopped.
//
// It has to be kept in two places. The draft is what's sent, and what outlasts a reload. But a
// draft with nothing else in it mustn't have a beginning, or it would be kept as unsent writing. So
// `remembered` has it while they've only searched for a question, or have cleared their words.
import calls { CallError }
import editing { Draft }
import /share/overtaken
import ../../src/conversation { Reply }

// `on.change` has to put its value in the draft.
pub helper reply_beginning(draft: Draft<Reply>, shown_revision: Int, on.change: Int?) {
  var remembered: Int? = none
  live is_empty = draft.text.text().is_empty() and (draft.question_ids.value() else []).is_empty()

  // Call this at any typing for the reply, even if that doesn't go in its draft.
  pub fn note_typing() { @remembered = @remembered else shown_revision }

  // A reply that's stopped begins again from there, so the same news doesn't stop it twice.
  pub fn note_refusal(error: CallError) {
    revision = overtaken.revision_in(error.code else "") else return
    @remembered = revision
    on.change(revision)
  }

  task follow_draft {
    restart on @is_empty

    // Sending or discarding resets the whole draft, but clearing it by hand leaves its beginning.
    was_reset = draft.begun_at.value() is none
    if not @is_empty {
      note_typing()
      on.change(draft.begun_at.value() else @remembered)  // A restored one has its own.
    } else if was_reset {
      @remembered = none
    } else {
      on.change(none)
    }
  }
}
