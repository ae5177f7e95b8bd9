// Where a researcher writes a problem. The draft stays on their device until it's posted.
import drafts
import editing { Draft }
import router
import ../../src/posting { Post }
import ../../src/topics { ListedTopic }
import ./layout { Field, Shell }
import ./topics_screen { NoTopics }

view AskScreen() at "/ask" in Shell {
  live listed = await Server.topics.list()

  <title>"Ask for help"</title>
  <div class="stack reading">
    <hgroup>
      <h1>"Ask for help"</h1>
      <p>"Everyone on the forum can read your post, so leave out passwords and keys."</p>
    </hgroup>
    if @listed.is_empty() { <NoTopics/> } else { <AskForm choices={@listed}/> }
  </div>
}

view AskForm(choices: [ListedTopic]) {
  var draft = Draft<Post>.blank()

  <form
    class="roomy"
    edits={edit @draft}
    key={1}
    on.submit={
      id = await Server.posting.post(form)
      router.push("/threads/{id}")
    }
  >
    <fieldset class="topic-choices">
      <legend>"Topic"</legend>
      for topic in choices {
        <label class="choice">
          <input
            type="radio"
            aria-label={topic.name}
            value={topic.id}
            checked={edit @draft.topic_id}
          />
          <span><strong>{topic.name}</strong><small>{topic.summary}</small></span>
        </label>
      }
    </fieldset>
    <Field label="Title" placeholder="The problem, in one line" value={edit @draft.title}/>
    <div>
      <label>"What happened?" <textarea class="tall" value={edit @draft.body}></textarea></label>
      <small class="muted">"Put a log or a job script between two lines of ```."</small>
    </div>
    <drafts.Autosave name="post"/>
    <footer><button class="primary">"Post"</button></footer>
  </form>
}
