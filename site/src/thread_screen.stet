// One thread, from its problem to its last reply.
import ../../src/thread_page { ThreadPage }
import ./layout { Shell }
import ./prose { Prose }
import ./thread_parts { Byline, StatusBadge }

view ThreadScreen(id: Text) at "/threads/{id}" in Shell {
  live thread = await Server.thread_page.get(id)

  <title>{@thread.problem.title}</title>
  <header>
    <hgroup>
      <h1>{@thread.problem.title}</h1>
      <p class="row"><StatusBadge status={@thread.status}/><span>{@thread.topic}</span></p>
    </hgroup>
  </header>
  <div class="with-aside">
    <div class="stack">
      <OpeningPost thread={@thread}/>
    </div>
  </div>
}

view OpeningPost(thread: ThreadPage) {
  <article class="card stack post">
    <Byline name={thread.asker} at={thread.posted_at}><span class="badge">"Asker"</span></Byline>
    <Prose text={thread.problem.body}/>
  </article>
}
