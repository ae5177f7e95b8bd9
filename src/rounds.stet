// The figures behind the charts. Only closed threads count, since an open one may take more rounds.
import server/backend { User }
import ./state { State }
import ./topics

const most_columns = 30

pub data ClosedThread { key id: Text, title: Text, rounds: Int, has_up_front_answers: Bool }

// `bands` counts the threads that took no rounds, one, two, and three or more.
pub data Spread { threads: Int, rounds: Int, bands: List<Int> }

pub data Figures { all: Spread, with_answers: Spread, without_answers: Spread }
pub data TopicSpread { key id: Text, name: Text, spread: Spread }
pub data Overview { figures: Figures, by_topic: List<TopicSpread> }
pub data Trend { figures: Figures, latest: List<ClosedThread> }

export query overview(_: User, db: State) -> Overview {
  claim succeeds
    and every topic in result.by_topic { adds_up(topic.spread, closed_in(db, topic.id)) }
  claim succeeds and every id: Text {
    if db.topics.has(id) {
      any topic in result.by_topic { topic.id == id }
    }
  }

  var everything = List<ClosedThread>(), by_topic = List<TopicSpread>()
  for row in db.topics.all() {
    invariant every id: Text {
      if db.topics.has(id) {
        _rest.rows_left().has(id) or any topic in by_topic { topic.id == id }
      }
    }

    closed = closed_in(db, row.key())
    by_topic.push(TopicSpread { id: row.key(), name: row.value().name, spread: Spread(closed) })
    everything.append(closed)
  }

  Overview { figures: Figures(everything), by_topic }
}

export query trend(_: User, db: State, topic_id: Text) -> Trend {
  spec every_closed = closed_in(db, topic_id)
  claim succeeds == db.topics.has(topic_id)
  claim if succeeds { adds_up(result.figures.all, every_closed) }
  claim if succeeds {
    result.latest == every_closed[max(0, every_closed.size - 30)..]
  }

  _ = topics.find(db, topic_id)
  closed = closed_in(db, topic_id)
  Trend { figures: Figures(closed), latest: closed[max(0, closed.size - most_columns)..] }
}

// These are in the order that they were posted.
fn closed_in(db: State, topic_id: Str) -> List<ClosedThread> {
  claim every charted in result {
    is_closed_in(db, topic_id, charted.id) and db.threads.row(charted.id)?.rounds == charted.rounds
  }

  claim every id: Text {
    if is_closed_in(db, topic_id, id) {
      any charted in result { charted.id == id }
    }
  }

  claim every i in 1..result.size { result[i - 1].id < result[i].id }

  var closed = List<ClosedThread>()
  for row in db.threads.all_with_key(it => it.topic, topic_id) {
    invariant every id: Text {
      if is_closed_in(db, topic_id, id) {
        _rest.rows_left().has(id) or any charted in closed { charted.id == id }
      }
    }

    (id, thread) = (row.key(), row.value())
    if thread.status != :closed { continue }
    has_up_front_answers = db.details.all().under(id).values().any(it => it.asked_in is none)
    closed.push(ClosedThread {
      id,
      title: thread.problem.title,
      rounds: thread.rounds,
      has_up_front_answers,
    })
  }

  closed
}

spec fn adds_up(spread: Spread, closed: [ClosedThread]) -> Bool {
  spread.threads == closed.size and spread.rounds == closed.sum(thread => thread.rounds)
}

spec fn is_closed_in(db: State, topic_id: Str, id: Str) -> Bool {
  db.threads.row(id) is some(thread)
    and thread.topic_id == topic_id
    and thread.status == :closed
    and thread.removal is none
}

fn Figures.new(closed: [ClosedThread]) -> Figures {
  Figures {
    all: Spread(closed),
    with_answers: Spread(closed.filter(thread => thread.has_up_front_answers)),
    without_answers: Spread(closed.filter(thread => not thread.has_up_front_answers)),
  }
}

fn Spread.new(closed: [ClosedThread]) -> Spread {
  // No thread is left out of a bar, or drawn in it twice.
  claim result.bands.sum() == closed.size

  Spread {
    threads: closed.size,
    rounds: closed.sum(thread => thread.rounds),
    bands: [
      closed.count(thread => thread.rounds <= 0),
      closed.count(thread => thread.rounds == 1),
      closed.count(thread => thread.rounds == 2),
      closed.count(thread => thread.rounds >= 3),
    ],
  }
}
