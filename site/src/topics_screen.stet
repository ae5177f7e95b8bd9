// Every topic, with the forms in which staff add and edit them.
import editing { Draft }
import icons { Icon }
import widgets/dialog { Dialog }
import ../../src/account
import ../../src/starter_set
import ../../src/topics { ListedTopic, TopicText }
import ./layout { Field, SaveOrCancel, Shell }

view TopicsScreen() at "/topics" in Shell {
  live listed = await Server.topics.list()
  live is_staff = await Server.account.is_staff()
  var is_adding = false

  <title>"Topics"</title>
  <header>
    <hgroup><h1>"Topics"</h1><p>"Each topic learns its own up-front questions."</p></hgroup>
    if @is_staff {
      <button class="primary" on.click={@is_adding = true}>"Add a topic"</button>
    }
  </header>
  if @listed.is_empty() { <NoTopics/> }
  <div class="tiles">
    for topic in @listed { <TopicCard topic={topic} may_edit={@is_staff}/> }
  </div>
  if @is_adding { <NewTopic on.close={@is_adding = false}/> }
}

pub view NoTopics() {
  live is_staff = Server.account.is_staff()

  <div class="empty">
    <h2>"There are no topics yet"</h2>
    <p>"Support staff have to add one before a problem can be posted."</p>
    if @is_staff == true {
      <button on.click={await Server.starter_set.load()}>
        "Start with the usual topics and questions"
      </button>
    }
  </div>
}

view TopicCard(topic: ListedTopic, may_edit: Bool) {
  var is_editing = false

  <article class="card stack topic">
    <div class="row heading">
      <h2><a href="/topics/{topic.id}">{topic.name}</a></h2>
      if may_edit {
        <button
          class="ghost icon small end"
          aria-label="Edit {topic.name}"
          on.click={@is_editing = true}
        >
          <Icon name={icons.pencil}/>
        </button>
      }
    </div>
    <p class="muted">{topic.summary}</p>
    <h3 class="eyebrow">"Asked up front"</h3>
    if topic.up_front.is_empty() {
      <p class="muted">"Nothing yet."</p>
    } else {
      <ul class="learned">
        for prompt in topic.up_front { <li><Icon name={icons.lightbulb}/>{prompt.wording}</li> }
      </ul>
    }
    if @is_editing {
      <TopicEditor topic={topic} on.close={@is_editing = false}/>
    }
  </article>
}

view NewTopic(on.close) {
  var draft = Draft<TopicText>.blank()

  <Dialog aria-label="New topic" on.close={on.close()}>
    <h2>"New topic"</h2>
    <form
      edits={edit @draft}
      key={1}
      on.submit={
        _ = await Server.topics.add(form)
        on.close()
      }
    >
      <TopicFields topic={edit @draft}/>
      <SaveOrCancel on.cancel={on.close()}/>
    </form>
  </Dialog>
}

view TopicEditor(topic: ListedTopic, on.close) {
  var draft = Draft.of(TopicText { name: topic.name, summary: topic.summary })

  <Dialog aria-label="Edit topic" on.close={on.close()}>
    <h2>"Edit topic"</h2>
    <form
      edits={edit @draft}
      key={topic.id}
      on.submit={
        await Server.topics.update(topic.id, form)
        on.close()
      }
    >
      <TopicFields topic={edit @draft}/>
      <SaveOrCancel on.cancel={on.close()}/>
    </form>
  </Dialog>
}

view TopicFields(edit topic: Draft<TopicText>) {
  <Field label="Name" value={edit @topic.name} required/>
  <Field label="What belongs here" value={edit @topic.summary}/>
}
