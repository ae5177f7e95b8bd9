// Where a researcher writes a problem. The draft stays on their device until it's posted.
import drafts
import editing { Draft }
import icons { Icon }
import router
import ../../src/posting { Post }
import ../../src/topics { ListedTopic }
import ./answer_fields { AnswerFields }
import ./layout { Field, Shell }
import ./refusals { in_local_time }
import ./topics_screen { NoTopics }

view AskScreen() at "/ask" in Shell {
  live listed = await Server.topics.list()

  <title>"Ask for help"</title>
  <div class="stack reading">
    <hgroup>
      <h1>"Ask for help"</h1>
      <p>"Everyone on the forum can read your post, so leave out passwords and keys."</p>
    </hgroup>
    if @listed.is_empty() { <NoTopics/> } else { <AskForm choices={@listed}/> }
  </div>
}

view AskForm(choices: [ListedTopic]) {
  var draft = Draft<Post>.blank()
  live chosen = choices.first_where(topic => topic.id == @draft.topic_id.text())
  live prompts = @chosen?.up_front else []

  <form
    class="roomy"
    edits={edit @draft}
    key={1}
    on.submit={
      id = await Server.posting.post(form) catch e { fail in_local_time(e) }
      router.push("/threads/{id}")
    }
  >
    <fieldset class="topic-choices">
      <legend>"Topic"</legend>
      for topic in choices {
        <label class="choice">
          <input
            type="radio"
            aria-label={topic.name}
            value={topic.id}
            checked={edit @draft.topic_id}
          />
          <span><strong>{topic.name}</strong><small>{topic.summary}</small></span>
        </label>
      }
    </fieldset>
    <Field label="Title" placeholder="The problem, in one line" value={edit @draft.title}/>
    <div>
      <label>"What happened?" <textarea class="tall" value={edit @draft.body}></textarea></label>
      <small class="muted">"Put a log or a job script between two lines of ```."</small>
    </div>
    if not @prompts.is_empty() or @draft.answers.size > 0 {
      <div class="card stack highlighted">
        <hgroup>
          <h2 class="with-icon"><Icon name={icons.lightbulb}/>"What helpers always ask"</h2>
          <p>
            "Answering these now can save you a day of back and forth. Skip any that you don't know."
          </p>
        </hgroup>
        <AnswerFields
          prompts={@prompts}
          answers={edit @draft.answers}
          kept_note="This is no longer asked up front, but your answer will be posted."
        />
      </div>
    }
    <drafts.Autosave name="post"/>
    <footer><button class="primary">"Post"</button></footer>
  </form>
}
