// A thread's opening post, and its messages in their batches.
import calls
import ../../src/texts { ShownText }
import ../../src/thread_page { ShownDetail, ShownMessage, ThreadPage }
import ./effort
import ./thread_details { Details }
import ./thread_parts { Byline }
import ./thread_text { Place, ThreadText, plain_text }

pub view OpeningPost(thread: ThreadPage) {
  live up_front = thread.details.filter(detail => detail.asked_in is none)
  live is_crowded = are_too_much([thread.body] + @up_front.filter_map(it => it.answer))
  live place = Place { thread_id: thread.id, message_id: none, is_crowded: @is_crowded }

  <article class="card stack post">
    <Byline name={thread.asker} at={thread.posted_at}><span class="badge">"Asker"</span></Byline>
    <ThreadText place={@place} text={thread.body} name="the opening post"/>
    if not @up_front.is_empty() { <h2 class="eyebrow">"Answered up front"</h2> }
    <Details place={@place} details={@up_front}/>
  </article>
}

// A long thread comes a batch at a time, from its end.
pub view Messages(thread: ThreadPage, messages: [ShownMessage], has_earlier: Bool) {
  var shows_earlier = false
  live is_crowded = are_too_much(messages.flat_map(message => {
    [message.text] + asked_in(thread, message).filter_map(it => it.answer)
  }))

  if has_earlier and messages.first() is some(first) {
    if @shows_earlier {
      <EarlierMessages thread={thread} before={first.id}/>
    } else {
      <button on.click={@shows_earlier = true}>"Show earlier replies"</button>
    }
  }
  for message in messages {
    if message.move is some(move) {
      <EventLine message={message} words="moved this thread from “{move.from}” to “{move.to}”"/>
    } else if message.event is :reopened {
      <EventLine message={message} words="reopened this thread"/>
    } else {
      <MessageCard thread={thread} message={message} is_crowded={@is_crowded}/>
    }
  }
}

view EarlierMessages(thread: ThreadPage, before: Text) {
  live loaded = Server.thread_page.earlier(thread.id, before)

  // A new reply moves every batch along by one, which shouldn't blank what's being read.
  live shown = calls.keep_previous(@loaded)

  if @loaded.failure is some(error) { <p role="alert">{error.message}</p> }
  if @shown.value is some(batch) {
    <Messages thread={thread} messages={batch.messages} has_earlier={batch.has_earlier}/>
  }
}

view EventLine(message: ShownMessage, words: Str) {
  <div class="event">
    <Byline name={message.author} at={message.at}><span>{words}</span></Byline>
  </div>
}

view MessageCard(thread: ThreadPage, message: ShownMessage, is_crowded: Bool) {
  live place = Place { thread_id: thread.id, message_id: message.id, is_crowded }
  live asked = asked_in(thread, message)
  live noun = if message.event is :closed { "closing note" } else { "reply" }

  <article class="card stack post" class.solution={message.event is :closed}>
    <Byline name={message.author} at={message.at}>
      if message.is_from_asker { <span class="badge">"Asker"</span> }
      if message.is_from_staff { <span class="badge primary">"Staff"</span> }
      if message.event is :closed { <span class="success">"closed this thread"</span> }
      if message.event is :asked(round) { <span class="badge warning">"Round {round}"</span> }
    </Byline>
    <ThreadText place={@place} text={message.text} name="{message.author}'s {@noun}"/>
    <Details place={@place} details={@asked}/>
  </article>
}

fn are_too_much(shown: [ShownText]) -> Bool {
  effort.are_too_much(shown.map(it => plain_text(it.content)))
}

fn asked_in(thread: ThreadPage, message: ShownMessage) -> List<ShownDetail> {
  thread.details.filter(it => it.asked_in == message.id or it.chased_in.has(message.id))
}
