// The clarifying questions under a post, each with its answer.
import icons { Icon }
import ../../src/texts { ShownText }
import ../../src/thread_page { ShownDetail }
import ./corrections { CorrectedLabel, CorrectionForm, EarlierVersions }
import ./thread_text { Place, ThreadText }

pub view Details(place: Place, details: [ShownDetail]) {
  if details.is_empty() { return }
  <dl class="details">
    for detail in details { <DetailRow place={place} detail={detail}/> }
  </dl>
}

view DetailRow(place: Place, detail: ShownDetail) {
  <div class.unanswered={detail.answer is none} class.helpful={detail.is_helpful}>
    <dt class="row">
      <span class="wording">{detail.wording}</span>
      if detail.asked_in != place.message_id { <span class="badge">"Asked again"</span> }
      if detail.is_helpful {
        <span class="badge success"><Icon name={icons.check}/>"Helped"</span>
      }
    </dt>
    <dd>
      if detail.answer is some(answer) {
        <GivenAnswer place={place} detail={detail} answer={answer}/>
      } else {
        <span class="muted">"Not answered"</span>
      }
    </dd>
  </div>
}

view GivenAnswer(place: Place, detail: ShownDetail, answer: ShownText) {
  var is_correcting = false
  live name = "the answer to “{detail.wording}”"
  live is_removed = answer.content is :removed(_, _)

  <ThreadText place={place} text={answer} name={@name}/>
  <div class="row answer-actions">
    if detail.corrected_at is some(at) { <CorrectedLabel at={at}/> }
    if detail.may_correct and not @is_correcting {
      <button class="ghost small" aria-label="Correct {@name}" on.click={@is_correcting = true}>
        <Icon name={icons.pencil}/>"Correct"
      </button>
    }

    // The key puts them away as the answer is removed, so that staff have to ask again.
    if detail.corrected_at is not none and (not @is_removed or answer.may_restore) {
      <EarlierVersions
        key={@is_removed}
        thread_id={place.thread_id}
        detail_id={detail.id}
        name={@name}
      />
    }
  </div>
  if @is_correcting {
    <CorrectionForm place={place} detail={detail} on.close={@is_correcting = false}/>
  }
}
