// One thread, from its problem to its last reply.
import calls
import icons { Icon }
import widgets/relative_time { RelativeTime }
import ../../src/removing
import ../../src/texts { ShownText }
import ../../src/thread_page { ShownDetail, ShownMessage, ShownRemoval, ThreadPage }
import ./answer_form { AnswerForm }
import ./corrections { CorrectedLabel, CorrectionForm, EarlierVersions }
import ./effort
import ./layout { Shell }
import ./reply_form { ReplyForm }
import ./thread_panel { ThreadPanel }
import ./thread_parts { Byline, StatusBadge }
import ./thread_text { ThreadText, plain_text }

view ThreadScreen(id: Text) at "/threads/{id}" in Shell {
  live thread = await Server.thread_page.get(id)

  <title>{@thread.title}</title>
  <header>
    <hgroup>
      <h1>{@thread.title}</h1>
      <p class="row"><StatusBadge status={@thread.status}/></p>
    </hgroup>
  </header>
  if @thread.removal is some(removal) { <RemovedNotice id={id} removal={removal}/> }
  <div class="with-aside">
    <div class="stack">
      <OpeningPost thread={@thread}/>
      <Messages thread={@thread} messages={@thread.messages} has_earlier={@thread.has_earlier}/>
      if @thread.allowed.has(:answer) and not @thread.unanswered.is_empty() {
        <AnswerForm thread={@thread}/>
      }
      if @thread.allowed.has(:reply) { <ReplyForm thread={@thread}/> }
    </div>
    <ThreadPanel thread={@thread}/>
  </div>
}

view RemovedNotice(id: Text, removal: ShownRemoval) {
  <div class="alert warning row removed-notice">
    <div>
      <p>
        "{removal.by} removed this thread "
        <RelativeTime at={removal.at} is_past={true}/>
        ". Only staff can read it."
      </p>
      if not removal.reason.is_blank() { <p>"Reason: {removal.reason}"</p> }
    </div>
    <button class="end" on.click={await Server.removing.restore_thread(id)}>
      "Restore thread"
    </button>
  </div>
}

view OpeningPost(thread: ThreadPage) {
  live up_front = thread.details.filter(detail => detail.asked_in is none)
  live is_crowded = are_too_much([thread.body] + @up_front.filter_map(it => it.answer))

  <article class="card stack post">
    <Byline name={thread.asker} at={thread.posted_at}><span class="badge">"Asker"</span></Byline>
    <ThreadText
      thread_id={thread.id}
      text={thread.body}
      name="the opening post"
      is_crowded={@is_crowded}
    />
    if not @up_front.is_empty() { <h2 class="eyebrow">"Answered up front"</h2> }
    <Details thread_id={thread.id} details={@up_front} is_crowded={@is_crowded}/>
  </article>
}

// A long thread comes a batch at a time, from its end.
view Messages(thread: ThreadPage, messages: [ShownMessage], has_earlier: Bool) {
  var shows_earlier = false
  live is_crowded = are_too_much(messages.flat_map(message => {
    [message.text] + asked_in(thread, message).filter_map(it => it.answer)
  }))

  if has_earlier and messages.first() is some(first) {
    if @shows_earlier {
      <EarlierMessages thread={thread} before={first.id}/>
    } else {
      <button on.click={@shows_earlier = true}>"Show earlier replies"</button>
    }
  }
  for message in messages {
    if message.move is some(move) {
      <EventLine message={message} words="moved this thread from “{move.from}” to “{move.to}”"/>
    } else if message.event is :reopened {
      <EventLine message={message} words="reopened this thread"/>
    } else {
      <MessageCard thread={thread} message={message} is_crowded={@is_crowded}/>
    }
  }
}

view EarlierMessages(thread: ThreadPage, before: Text) {
  live loaded = Server.thread_page.earlier(thread.id, before)

  // A new reply moves every batch along by one, which shouldn't blank what's being read.
  live shown = calls.keep_previous(@loaded)

  if @loaded.failure is some(error) { <p role="alert">{error.message}</p> }
  if @shown.value is some(batch) {
    <Messages thread={thread} messages={batch.messages} has_earlier={batch.has_earlier}/>
  }
}

view EventLine(message: ShownMessage, words: Str) {
  <div class="event">
    <Byline name={message.author} at={message.at}><span>{words}</span></Byline>
  </div>
}

fn are_too_much(shown: [ShownText]) -> Bool {
  effort.are_too_much(shown.map(it => plain_text(it.content)))
}

fn asked_in(thread: ThreadPage, message: ShownMessage) -> List<ShownDetail> {
  thread.details.filter(it => it.asked_in == message.id or it.chased_in.has(message.id))
}

view MessageCard(thread: ThreadPage, message: ShownMessage, is_crowded: Bool) {
  live asked = asked_in(thread, message)
  live noun = if message.event is :closed { "closing note" } else { "reply" }

  <article class="card stack post" class.solution={message.event is :closed}>
    <Byline name={message.author} at={message.at}>
      if message.is_from_asker { <span class="badge">"Asker"</span> }
      if message.is_from_staff { <span class="badge primary">"Staff"</span> }
      if message.event is :closed { <span class="success">"closed this thread"</span> }
      if message.event is :asked(round) { <span class="badge warning">"Round {round}"</span> }
    </Byline>
    <ThreadText
      thread_id={thread.id}
      text={message.text}
      name="{message.author}'s {@noun}"
      is_crowded={is_crowded}
    />
    <Details
      thread_id={thread.id}
      details={@asked}
      message_id={message.id}
      is_crowded={is_crowded}
    />
  </article>
}

view Details(thread_id: Text, details: [ShownDetail], is_crowded: Bool, message_id: Str? = none) {
  if details.is_empty() { return }
  <dl class="details">
    for detail in details {
      <DetailRow
        thread_id={thread_id}
        detail={detail}
        message_id={message_id}
        is_crowded={is_crowded}
      />
    }
  </dl>
}

view DetailRow(thread_id: Text, detail: ShownDetail, message_id: Str?, is_crowded: Bool) {
  <div class.unanswered={detail.answer is none} class.helpful={detail.is_helpful}>
    <dt class="row">
      <span class="wording">{detail.wording}</span>
      if detail.asked_in != message_id { <span class="badge">"Asked again"</span> }
      if detail.is_helpful {
        <span class="badge success"><Icon name={icons.check}/>"Helped"</span>
      }
    </dt>
    <dd>
      if detail.answer is some(answer) {
        <GivenAnswer
          thread_id={thread_id}
          detail={detail}
          answer={answer}
          message_id={message_id}
          is_crowded={is_crowded}
        />
      } else {
        <span class="muted">"Not answered"</span>
      }
    </dd>
  </div>
}

view GivenAnswer(
  thread_id: Text,
  detail: ShownDetail,
  answer: ShownText,
  message_id: Str?,
  is_crowded: Bool,
) {
  var is_correcting = false
  live name = "the answer to “{detail.wording}”"
  live is_removed = answer.content is :removed(_, _)

  <ThreadText thread_id={thread_id} text={answer} name={@name} is_crowded={is_crowded}/>
  <div class="row answer-actions">
    if detail.corrected_at is some(at) { <CorrectedLabel at={at}/> }
    if detail.may_correct and not @is_correcting {
      <button class="ghost small" aria-label="Correct {@name}" on.click={@is_correcting = true}>
        <Icon name={icons.pencil}/>"Correct"
      </button>
    }

    // The key puts them away as the answer is removed, so that staff have to ask again.
    if detail.corrected_at is not none and (not @is_removed or answer.may_restore) {
      <EarlierVersions key={@is_removed} thread_id={thread_id} detail_id={detail.id} name={@name}/>
    }
  </div>
  if @is_correcting {
    <CorrectionForm
      thread_id={thread_id}
      detail={detail}
      message_id={message_id}
      on.close={@is_correcting = false}
    />
  }
}
