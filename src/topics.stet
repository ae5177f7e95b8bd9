// The topics that problems are posted under.
import calls { Edit }
import server/backend { Staff, Tx, User }
import ./questions { Prompt }
import ./rows { Summary, Topic, TopicName }
import ./state { State }
import ./up_front

pub data TopicText { name: TopicName, summary: Summary = "" }
pub data ListedTopic { key id: Text, name: TopicName, summary: Summary, up_front: List<Prompt> }

export query list(_: User, db: State) -> List<ListedTopic> {
  // This is what the form for a new post draws.
  claim succeeds and every listed in result { up_front.are_prompts(db, listed.id, listed.up_front) }
  claim succeeds and every id: Text {
    db.topics.has(id) == (any listed in result { listed.id == id })
  }

  db.topics.all().to_list().map(((id, topic)) => ListedTopic {
    id,
    name: topic.name,
    summary: topic.summary,
    up_front: up_front.prompts(db, id),
  })
}

export mutation add(_: Staff, edit db: State, edit tx: Tx, text: TopicText) -> Text {
  id = tx.new_id()
  save(edit db, id, text)
  id
}

export mutation update(_: Staff, edit db: State, id: Text, change: Edit<TopicText>) -> TopicText {
  saved = find(db, id)
  text = change.over(TopicText { name: saved.name, summary: saved.summary })
  save(edit db, id, text)
  text
}

pub fn find(db: State, id: Str) -> Topic {
  db.topics.get(id) else fail calls.not_found("There's no such topic.")
}

fn save(edit db: State, id: Str, text: TopicText) {
  for row in db.topics.all() {
    if row.key() != id and rows.read_the_same(row.value().name, text.name) {
      fail calls.invalid("There's already a topic with that name.", field: "name")
    }
  }

  db.topics.put(id, Topic { name: text.name, summary: text.summary })
}
