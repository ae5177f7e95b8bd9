// One thread, as its screen shows it.
import server/backend { User }
import ./access { Action }
import ./account
import ./chasing
import ./correcting
import ./questions { Prompt }
import ./roles { Role }
import ./rows { Event, Status, Thread }
import ./state { State }
import ./texts { SavedText, ShownText, body_id }
import ./topics

const batch_size = 100

// The names of the two topics.
pub data ShownMove { from: Text, to: Text }

pub data ShownMessage {
  key id: Text,
  author: Text,
  is_from_staff: Bool,
  is_from_asker: Bool,
  at: Moment,
  event: Event,
  move: ShownMove?,
  text: ShownText,
}

pub data ShownDetail {
  key id: Text,
  question_id: Text,
  wording: Text,
  asked_in: Text?,
  chased_in: List<Text>,
  answer: ShownText?,
  corrected_at: Moment?,
  may_correct: Bool,
  is_helpful: Bool,
}

// `has_earlier` says whether the thread has messages from before these.
pub data Batch { messages: List<ShownMessage>, has_earlier: Bool }

pub data ShownRemoval { by: Text, at: Moment, reason: Text }

pub data ThreadPage {
  id: Text,
  topic_id: Text,
  topic: Text,
  asker: Text,
  is_own: Bool,
  posted_at: Moment,
  title: Text,
  body: ShownText,
  status: Status,
  removal: ShownRemoval?,        // Only staff are sent a thread that has one.
  messages: List<ShownMessage>,  // the latest batch
  has_earlier: Bool,
  rounds: Int,
  revision: Int,
  details: List<ShownDetail>,
  unanswered: List<Prompt>,
  chaseable_ids: List<Text>,  // the unanswered questions that the asker has written since
  allowed: List<Action>,
}

export query get(user: User, db: State, id: Text) -> ThreadPage {
  // Anyone can reply, so what it takes to open a thread mustn't grow with its replies.
  claim if succeeds { result.messages.size <= 100 }
  claim if succeeds {
    is_readable(db, user, id) and are_shown(db, user, id, result.messages)
  }

  claim if succeeds {
    db.threads.row(id) is some(saved)
      and texts.shows(
        db,
        user,
        (id, body_id),
        saved.asker_id,
        saved.problem.body,
        result.body.content,
      )
      and have_answers(db, user, id, saved.asker_id, result.details)
  }

  claim if succeeds { have_corrections(db, user, id, result.details) }

  thread = access.thread(db, user, id, :read)
  Batch { messages, has_earlier } = batch_of(db, user, id, thread, none)
  body = SavedText { author_id: thread.asker_id, words: thread.problem.body }
  ThreadPage {
    id,
    topic_id: thread.topic_id,
    topic: topics.find(db, thread.topic_id).name,
    asker: account.name_of(db, thread.asker_id),
    is_own: thread.asker_id == user.id,
    posted_at: thread.posted_at,
    title: thread.problem.title,
    body: texts.shown(db, user, id, body_id, body),
    status: thread.status,
    removal: thread.removal.map(it => ShownRemoval {
      by: account.name_of(db, it.by_id),
      at: it.at,
      reason: it.reason,
    }),
    messages,
    has_earlier,
    rounds: thread.rounds,
    revision: thread.revision,
    details: details_of(db, user, id, thread),
    unanswered: unanswered_in(db, id),
    chaseable_ids: chasing.chaseable(db, id, thread).map(((_, detail)) => detail.question_id),
    allowed: access.allowed(user, thread),
  }
}

// The batch that comes just before one of the thread's messages.
export query earlier(user: User, db: State, id: Text, message_id: Text) -> Batch {
  claim if succeeds { result.messages.size <= 100 }
  claim if succeeds {
    is_readable(db, user, id) and are_shown(db, user, id, result.messages)
  }

  batch_of(db, user, id, access.thread(db, user, id, :read), message_id)
}

fn batch_of(db: State, user: User, id: Str, thread: Thread, before: Str?) -> Batch {
  claim if succeeds {
    result.messages.size <= 100 and are_shown(db, user, id, result.messages)
  }

  var walk = db.messages.all().under(id)
  if before is some(message_id) { walk = walk.before((id, message_id)) }
  newest_first = walk.reversed().limit(batch_size + 1).to_list()
  saved = newest_first[..min(batch_size, newest_first.size)].reversed()
  messages = saved.map(((key, message)) => ShownMessage {
    id: key.1,
    author: account.name_of(db, message.author_id),
    is_from_staff: message.is_from_staff,
    is_from_asker: message.author_id == thread.asker_id,
    at: message.at,
    event: message.event,
    move: move_in(db, message.event),
    text: texts.shown(db, user, id, key.1, SavedText {
      author_id: message.author_id,
      words: message.text,
    }),
  })

  Batch { messages, has_earlier: newest_first.size > batch_size }
}

fn move_in(db: State, event: Event) -> ShownMove? {
  :moved(from_id, to_id) = event else return none
  ShownMove { from: topics.find(db, from_id).name, to: topics.find(db, to_id).name }
}

fn details_of(db: State, user: User, id: Str, thread: Thread) -> List<ShownDetail> {
  proved require identical(db.threads.row(id), some(thread))
  claim have_answers(db, user, id, thread.asker_id, result)
  claim have_corrections(db, user, id, result)

  saved = db.details.all().under(id).to_list()
  saved.map(((key, detail)) => ShownDetail {
    id: key.1,
    question_id: detail.question_id,
    wording: detail.wording,
    asked_in: detail.asked_in,
    chased_in: detail.chased_in,
    answer: detail.answer.map(words => texts.shown(db, user, id, key.1, SavedText {
      author_id: thread.asker_id,
      words,
    })),
    corrected_at: db.corrections.read(key, it => it.last_at),
    may_correct: correcting.is_offered(db, user, thread, key, detail),
    is_helpful: detail.is_helpful,
  })
}

fn unanswered_in(db: State, id: Str) -> List<Prompt> {
  waiting = db.details.all().under(id).values().filter(detail => detail.answer is none)
  waiting.map(detail => Prompt {
    question_id: detail.question_id,
    wording: detail.wording,
    hint: questions.find(db, detail.question_id).hint,
  })
}

// ## What a reader is sent, in terms of the saved rows

spec fn is_readable(db: State, user: User, id: Str) -> Bool {
  db.threads.row(id)?.removal is none or user.role >= Role.staff.rank()
}

spec fn are_shown(db: State, user: User, id: Str, messages: [ShownMessage]) -> Bool {
  every shown in messages {
    db.messages.row((id, shown.id)) is some(saved)
      and texts.shows(db, user, (id, shown.id), saved.author_id, saved.text, shown.text.content)
  }
}

spec fn have_answers(
  db: State,
  user: User,
  id: Str,
  asker_id: Str,
  details: [ShownDetail],
) -> Bool {
  every shown in details {
    match (db.details.row((id, shown.id))?.answer, shown.answer) {
      (none, none) => true
      (some(words), some(answer)) =>
        texts.shows(db, user, (id, shown.id), asker_id, words, answer.content)
      else => false
    }
  }
}

spec fn have_corrections(db: State, user: User, id: Str, details: [ShownDetail]) -> Bool {
  every shown in details {
    shown.corrected_at == db.corrections.row((id, shown.id))?.last_at
      and shown.may_correct == correcting.can_be_corrected(db, user, (id, shown.id))
  }
}
