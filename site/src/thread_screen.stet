// One thread, from its problem to its last reply.
import widgets/relative_time { RelativeTime }
import ../../src/removing
import ../../src/thread_page { ShownRemoval }
import ./answer_form { AnswerForm }
import ./layout { Shell }
import ./reply_form { ReplyForm }
import ./thread_panel { ThreadPanel }
import ./thread_parts { StatusBadge }
import ./thread_posts { Messages, OpeningPost }

view ThreadScreen(id: Text) at "/threads/{id}" in Shell {
  live thread = await Server.thread_page.get(id)

  <title>{@thread.title}</title>
  <header>
    <hgroup>
      <h1>{@thread.title}</h1>
      <p class="row"><StatusBadge status={@thread.status}/></p>
    </hgroup>
  </header>
  if @thread.removal is some(removal) { <RemovedNotice id={id} removal={removal}/> }
  <div class="with-aside">
    <div class="stack">
      <OpeningPost thread={@thread}/>
      <Messages thread={@thread} messages={@thread.messages} has_earlier={@thread.has_earlier}/>
      if @thread.allowed.has(:answer) and not @thread.unanswered.is_empty() {
        <AnswerForm thread={@thread}/>
      }
      if @thread.allowed.has(:reply) { <ReplyForm thread={@thread}/> }
    </div>
    <ThreadPanel thread={@thread}/>
  </div>
}

view RemovedNotice(id: Text, removal: ShownRemoval) {
  <div class="alert warning row removed-notice">
    <div>
      <p>
        "{removal.by} removed this thread "
        <RelativeTime at={removal.at} is_past={true}/>
        ". Only staff can read it."
      </p>
      if not removal.reason.is_blank() { <p>"Reason: {removal.reason}"</p> }
    </div>
    <button class="end" on.click={await Server.removing.restore_thread(id)}>
      "Restore thread"
    </button>
  </div>
}
