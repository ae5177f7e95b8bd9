// The tests behind `State.rules`. Each compares the saved data before a change with the data after
// it, and returns whether the change is allowed. They come in the same order as there, under the
// same headings, and a helper follows the rule that uses it.
import server/saved_state { Tx }
import server/store
import ./allowance
import ./roles { Role }
import ./rows { Detail, Milestones, PartKey, Removal, Thread }
import ./state { State }
import ./texts { body_id }

// ## Names, topics and questions

pub fn own_name(before: State, after: State, tx: Tx) -> Bool {
  is_by_staff(tx) or after.names.all_changes(before.names, (id, _, _) => id == tx.user_id)
}

pub fn staff_keep_topics(before: State, after: State, tx: Tx) -> Bool {
  after.topics.all_changes(before.topics, (_, _, topic) => is_by_staff(tx) and topic is not none)
}

pub fn staff_keep_questions(before: State, after: State, tx: Tx) -> Bool {
  after.questions.all_changes(before.questions, (_, _, question) => {
    is_by_staff(tx) and question is not none
  })
}

// A post that was begun under any of a question's wordings is then saved under that one.
pub fn wordings_are_kept(before: State, after: State) -> Bool {
  after.questions.all_changes(before.questions, (_, old_question, new_question) => {
    previous = old_question else return true
    question = new_question else return false
    question.has_had(previous.wording) and previous.earlier_wordings.all(it => question.has_had(it))
  })
}

// ## Posts and messages

pub fn own_problem(before: State, after: State, tx: Tx) -> Bool {
  after.threads.all_changes(before.threads, (_, old_thread, new_thread) => {
    thread = new_thread else return false
    previous = old_thread else return thread.asker_id == tx.user_id
    thread.asker_id == previous.asker_id
      and (thread.problem == previous.problem or thread.asker_id == tx.user_id)
  })
}

pub fn own_message(before: State, after: State, tx: Tx) -> Bool {
  after.messages.all_changes(before.messages, (_, old_message, new_message) => {
    new_message?.author_id == tx.user_id
      and (old_message is none or old_message?.author_id == tx.user_id)
  })
}

pub fn true_staff_label(before: State, after: State, tx: Tx) -> Bool {
  after.messages.all_changes(before.messages, (_, old_message, new_message) => {
    message = new_message else return true
    message.is_from_staff == (old_message?.is_from_staff else is_by_staff(tx))
  })
}

// A thread draws these as its record of who asked, and who closed, reopened or moved it.
pub fn true_events(before: State, after: State, tx: Tx) -> Bool {
  after.messages.all_changes(before.messages, (key, old_message, new_message) => {
    message = new_message else return true
    if old_message is some(previous) { return message.event == previous.event }
    match message.event {
      :replied => true
      :asked(_) => is_by_staff(tx) and is_in_round(after, key.0)
      :closed => is_closed(after, key.0) and not is_closed(before, key.0)
      :reopened => is_closed(before, key.0) and not is_closed(after, key.0)
      :moved(from_id, to_id) => from_id != to_id
        and before.threads.get(key.0)?.topic_id == from_id
        and after.threads.get(key.0)?.topic_id == to_id
    }
  })
}

// ## The allowance

// Nothing can leave an allowance early, since nothing is deleted or changes its author either.
pub fn true_dates(before: State, after: State, tx: Tx) -> Bool {
  threads_are_dated = after.threads.all_changes(before.threads, (_, old_thread, new_thread) => {
    new_thread?.posted_at == (old_thread?.posted_at else tx.now)
  })

  threads_are_dated
    and after.messages.all_changes(before.messages, (_, old_message, new_message) => {
      new_message?.at == (old_message?.at else tx.now)
    })
}

pub fn within_allowance(before: State, after: State, tx: Tx) -> Bool {
  if is_by_staff(tx) { return true }
  threads_fit = after.threads.all_changes(before.threads, (_, old_thread, _) => {
    old_thread is not none or allowance.counted_threads(after, tx.user_id, tx.now).size <= 10
  })

  threads_fit and after.messages.all_changes(before.messages, (_, old_message, new_message) => {
    old_message is not none
      or new_message?.event != :replied
      or allowance.counted_replies(after, tx.user_id, tx.now).size <= 100
  })
}

// ## Asking and chasing

pub fn staff_ask(before: State, after: State, tx: Tx) -> Bool {
  after.details.all_changes(before.details, (_, old_detail, new_detail) => {
    detail = new_detail else return false
    if is_asked(old_detail, detail) and not is_by_staff(tx) { return false }
    previous = old_detail else return true
    detail.question_id == previous.question_id
      and detail.wording == previous.wording
      and detail.asked_in == previous.asked_in
  })
}

pub fn retired_is_not_asked(before: State, after: State) -> Bool {
  after.details.all_changes(before.details, (_, old_detail, new_detail) => {
    detail = new_detail else return true
    not is_asked(old_detail, detail) or after.questions.get(detail.question_id)?.is_retired != true
  })
}

// Each chase is recorded under a new message that asks, and no record of one is lost.
pub fn chased_after_writing_back(before: State, after: State) -> Bool {
  after.details.all_changes(before.details, (key, old_detail, new_detail) => {
    detail = new_detail else return true
    previous = old_detail else return detail.chased_in.is_empty()
    if detail.chased_in == previous.chased_in { return true }
    (some(last_id), some(new_id)) =
      (previous.last_asked_in(), detail.chased_in.last()) else return false
    previous.answer is none
      and not asks_in_this_round(before, key.0, last_id)
      and asks_in_this_round(after, key.0, new_id)
      and not before.messages.has((key.0, new_id))
      and detail.chased_in == previous.chased_in + [new_id]
  })
}

// Whether this message asked for details, and the asker hasn't written since.
fn asks_in_this_round(db: State, thread_id: Str, message_id: Str) -> Bool {
  thread = db.threads.get(thread_id) else return false
  thread.is_in_round() and db.messages.get((thread_id, message_id))?.event == :asked(thread.rounds)
}

// ## Answers and corrections

pub fn asker_answers(before: State, after: State, tx: Tx) -> Bool {
  after.details.all_changes(before.details, (key, old_detail, new_detail) => {
    new_detail?.answer == old_detail?.answer or after.threads.get(key.0)?.asker_id == tx.user_id
  })
}

// The charts compare the threads that were posted with answers with those that weren't.
pub fn up_front_comes_with_post(before: State, after: State) -> Bool {
  after.details.all_changes(before.details, (key, old_detail, new_detail) => {
    if old_detail is not none { return true }
    detail = new_detail else return true
    detail.asked_in is not none or (detail.answer is not none and not before.threads.has(key.0))
  })
}

// Every list of topics reads the details of the latest threads. With this rule, it's the library
// that bounds how many a post brings, and not its asker.
pub fn answered_once_up_front(before: State, after: State) -> Bool {
  after.threads.all_changes(before.threads, (id, old_thread, _) => {
    if old_thread is not none { return true }
    question_ids = after.details.all().under(id).map(row => row.value().question_id)
    Set.of(question_ids).size == question_ids.size
  })
}

// An answer and its record only change together, so the rules about answers cover the record too.
pub fn corrections_are_recorded(before: State, after: State, tx: Tx) -> Bool {
  after.details.all_changes(before.details, (key, old_detail, new_detail) => {
    old_detail?.answer is none
      or new_detail?.answer == old_detail?.answer
      or records_a_correction(before, after, key, tx.now)
  })
    and after.corrections.all_changes(
      before.corrections,
      (key, _, _) => records_a_correction(before, after, key, tx.now),
    )
}

fn records_a_correction(before: State, after: State, key: PartKey, now: Moment) -> Bool {
  replaced = before.details.get(key)?.answer else return false
  answer = after.details.get(key)?.answer else return false
  record = after.corrections.get(key) else return false
  answer != replaced
    and record.earlier == (before.corrections.get(key)?.earlier else []) + [replaced]
    and record.earlier.size <= 3
    and record.last_at == now
}

// ## Closing

pub fn staff_close(before: State, after: State, tx: Tx) -> Bool {
  after.threads.all_changes(before.threads, (_, old_thread, new_thread) => {
    match (old_thread?.status == :closed, new_thread?.status == :closed) {
      (false, true) => is_by_staff(tx)
      (true, false) => is_by_staff(tx) or old_thread?.asker_id == tx.user_id
      else => true
    }
  })
}

pub fn marked_at_closing(before: State, after: State, tx: Tx) -> Bool {
  after.details.all_changes(before.details, (key, old_detail, new_detail) => {
    detail = new_detail else return true
    detail.is_helpful == (old_detail?.is_helpful else false)
      or (is_by_staff(tx) and not is_closed(before, key.0) and is_closed(after, key.0))
  })
}

// A reopened thread keeps its marks, and they go on counting.
pub fn marked_answers_stay(before: State, after: State) -> Bool {
  after.details.all_changes(before.details, (_, old_detail, new_detail) => {
    old_detail?.is_helpful != true or new_detail?.answer == old_detail?.answer
  })
}

pub fn closed_is_settled(before: State, after: State) -> Bool {
  after.details.all_changes(before.details, (key, old_detail, new_detail) => {
    is_just_marked = old_detail is not none
      and new_detail?.answer == old_detail?.answer
      and new_detail?.chased_in == old_detail?.chased_in
    is_just_marked or not (is_closed(before, key.0) or is_closed(after, key.0))
  })
}

// ## Rounds

// The count starts at 0, and only changes by going up 1 as a round begins.
pub fn rounds_are_counted(before: State, after: State) -> Bool {
  after.threads.all_changes(before.threads, (_, old_thread, new_thread) => {
    thread = new_thread else return true
    begins = thread.is_in_round() and old_thread?.is_in_round() != true
    thread.rounds.checked_sub(old_thread?.rounds else 0) == (if begins { 1 } else { 0 })
  })
}

// A round only begins with a question, new or chased, and a question is never asked outside one.
pub fn questions_begin_rounds(before: State, after: State) -> Bool {
  begun_by_a_question = after.threads.all_changes(before.threads, (id, _, _) => {
    is_in_round(before, id)
      or not is_in_round(after, id)
      or (before.threads.has(id) and after.details.count_under(id) > before.details.count_under(id))
      or has_a_chase(before, after, id)
  })

  begun_by_a_question
    and after.details.all_changes(before.details, (key, old_detail, new_detail) => {
      detail = new_detail else return true
      not is_asked(old_detail, detail) or is_in_round(after, key.0)
    })
}

fn has_a_chase(before: State, after: State, thread_id: Str) -> Bool {
  any_change(before.details, after.details, (key, old_detail, new_detail) => {
    key.0 == thread_id and old_detail is not none and new_detail?.chased_in != old_detail?.chased_in
  })
}

// Only the asker ends a round. Their answer or reply always does, and closing or reopening never
// does.
pub fn askers_end_rounds(before: State, after: State, tx: Tx) -> Bool {
  ended_by_the_asker = after.threads.all_changes(before.threads, (id, old_thread, _) => {
    if is_in_round(after, id) or not is_in_round(before, id) { return true }
    old_thread?.asker_id == tx.user_id and is_closed(after, id) == is_closed(before, id)
  })

  answers_end_it = after.details.all_changes(before.details, (key, old_detail, new_detail) => {
    new_detail?.answer == old_detail?.answer or not is_in_round(after, key.0)
  })

  messages_agree = after.messages.all_changes(before.messages, (key, old_message, new_message) => {
    if old_message is not none { return true }
    message = new_message else return true
    is_askers = message.author_id == after.threads.get(key.0)?.asker_id
    match message.event {
      :replied => is_in_round(after, key.0) == (is_in_round(before, key.0) and not is_askers)
      :closed | :reopened | :moved(_, _) => is_in_round(after, key.0) == is_in_round(before, key.0)
      :asked(round) => round == after.threads.get(key.0)?.rounds
    }
  })

  ended_by_the_asker and answers_end_it and messages_agree
}

// ## Moving and removing

pub fn staff_move(before: State, after: State, tx: Tx) -> Bool {
  after.threads.all_changes(before.threads, (id, old_thread, new_thread) => {
    old_thread is none
      or new_thread?.topic_id == old_thread?.topic_id
      or (is_by_staff(tx) and records_a_move(before, after, id))
  })
}

fn records_a_move(before: State, after: State, thread_id: Str) -> Bool {
  any_change(before.messages, after.messages, (key, old_message, new_message) => {
    key.0 == thread_id and old_message is none and new_message?.event is some(:moved(_, _))
  })
}

pub fn staff_remove_threads(before: State, after: State, tx: Tx) -> Bool {
  after.threads.all_changes(before.threads, (_, old_thread, new_thread) => {
    thread = new_thread else return true
    if thread.removal == old_thread?.removal { return true }
    removal = thread.removal else return is_by_staff(tx)
    is_by_staff(tx) and old_thread?.removal is none and is_true_record(removal, thread.asker_id, tx)
  })
}

pub fn staff_or_author_remove_texts(before: State, after: State, tx: Tx) -> Bool {
  after.removed_texts.all_changes(before.removed_texts, (key, old_removal, new_removal) => {
    removal = new_removal else return is_by_staff(tx)
    author_id = who_wrote(before, key) else return false
    old_removal is none and is_true_record(removal, author_id, tx)
  })
}

// Returns none if there's no such body, message or answer. Unlike `texts.author_of`, this names the
// author of a message with no words, since it's about whose it is and not whether it can be
// removed.
fn who_wrote(db: State, key: PartKey) -> Text? {
  if db.messages.get(key) is some(message) { return message.author_id }
  if key.1 != body_id and db.details.get(key)?.answer is none { return none }
  db.threads.get(key.0)?.asker_id
}

fn is_true_record(removal: Removal, author_id: Str, tx: Tx) -> Bool {
  removal.by_id == tx.user_id
    and removal.at == tx.now
    and (author_id == tx.user_id or (is_by_staff(tx) and not removal.reason.is_blank()))
}

// So restoring brings back exactly what was written.
pub fn removed_words_stay(before: State, after: State) -> Bool {
  bodies_stay = after.threads.all_changes(before.threads, (id, old_thread, new_thread) => {
    old_thread is none
      or new_thread?.problem == old_thread?.problem
      or not before.removed_texts.has((id, body_id))
  })

  messages_stay = after.messages.all_changes(before.messages, (key, old_message, new_message) => {
    old_message is none
      or new_message?.text == old_message?.text
      or not before.removed_texts.has(key)
  })

  answers_stay = after.details.all_changes(before.details, (key, old_detail, new_detail) => {
    old_detail?.answer is none
      or new_detail?.answer == old_detail?.answer
      or not before.removed_texts.has(key)
  })

  bodies_stay and messages_stay and answers_stay
}

pub fn removed_is_settled(before: State, after: State) -> Bool {
  threads_stay = after.threads.all_changes(before.threads, (_, old_thread, new_thread) => {
    (some(previous), some(thread)) = (old_thread, new_thread) else return true
    previous.removal is none
      or (is_as_it_was(previous, thread) and thread.topic_id == previous.topic_id)
  })

  threads_stay
    and after.messages.all_changes(before.messages, (key, _, _) => not is_removed(before, key.0))
    and after.details.all_changes(before.details, (key, _, _) => not is_removed(before, key.0))
}

fn is_removed(db: State, thread_id: Str) -> Bool { db.threads.get(thread_id)?.removal is not none }

// So nobody's words change, and a thread keeps its status, its rounds, what can be chased and its
// place in the list.
pub fn tidying_changes_nothing_else(before: State, after: State) -> Bool {
  if not is_tidying(before, after) { return true }
  threads_stay = after.threads.all_changes(before.threads, (_, old_thread, new_thread) => {
    (some(previous), some(thread)) = (old_thread, new_thread) else return false
    is_as_it_was(previous, thread)
  })

  messages_stay = after.messages.all_changes(before.messages, (_, old_message, new_message) => {
    old_message is none and new_message?.event is some(:moved(_, _))
  })

  threads_stay and messages_stay and after.details.all_changes(before.details, (_, _, _) => false)
}

// Whether a change moves, removes or restores anything.
fn is_tidying(before: State, after: State) -> Bool {
  tidies_a_thread = any_change(before.threads, after.threads, (_, old_thread, new_thread) => {
    (some(previous), some(thread)) = (old_thread, new_thread) else return false
    thread.topic_id != previous.topic_id or thread.removal != previous.removal
  })

  tidies_a_thread or any_change(before.removed_texts, after.removed_texts, (_, _, _) => true)
}

fn is_as_it_was(previous: Thread, thread: Thread) -> Bool {
  thread == Thread {
    ..previous,
    topic_id: thread.topic_id,
    removal: thread.removal,
    revision: thread.revision,
  }
}

// ## Revisions and milestones

// Closing and reopening go by the revision to tell whether a screen has shown everything.
pub fn changes_are_revisions(before: State, after: State) -> Bool {
  after.threads.all_changes(before.threads, (id, _, _) => is_revised(before, after, id))
    and after.messages.all_changes(before.messages, (key, _, _) => is_revised(before, after, key.0))
    and after.details.all_changes(before.details, (key, _, _) => is_revised(before, after, key.0))
    and after.removed_texts.all_changes(
      before.removed_texts,
      (key, _, _) => is_revised(before, after, key.0),
    )
}

fn is_revised(before: State, after: State, thread_id: Str) -> Bool {
  previous = before.threads.get(thread_id) else return true
  after.threads.get(thread_id) is some(thread) and thread.revision > previous.revision
}

// A reply is stopped by these, so each changes just when that happens. Nothing that the asker
// writes can then be missed, and nothing that a bystander writes can stop anyone.
pub fn true_milestones(before: State, after: State) -> Bool {
  after.threads.all_changes(before.threads, (id, old_thread, new_thread) => {
    thread = new_thread else return true
    previous = old_thread else return thread.latest == Milestones {}
    (was, now) = (previous.latest, thread.revision)
    closes = thread.status == :closed and previous.status != :closed
    thread.latest == Milestones {
      replied: if adds_a_reply(before, after, id, thread.asker_id) { now } else { was.replied },
      answered: if adds_an_answer(before, after, id) { now } else { was.answered },
      corrected: if changes_an_answer(before, after, id) { now } else { was.corrected },
      closed: if closes { now } else { was.closed },
    }
  })
}

fn adds_a_reply(before: State, after: State, thread_id: Str, author_id: Str) -> Bool {
  any_change(before.messages, after.messages, (key, old_message, new_message) => {
    key.0 == thread_id
      and old_message is none
      and new_message?.author_id == author_id
      and new_message?.event is some(:replied | :asked(_))
  })
}

fn adds_an_answer(before: State, after: State, thread_id: Str) -> Bool {
  any_change(before.details, after.details, (key, old_detail, new_detail) => {
    key.0 == thread_id and old_detail?.answer is none and new_detail?.answer is not none
  })
}

fn changes_an_answer(before: State, after: State, thread_id: Str) -> Bool {
  any_change(before.details, after.details, (key, old_detail, new_detail) => {
    key.0 == thread_id
      and old_detail?.answer is not none
      and new_detail?.answer != old_detail?.answer
  })
}

// ## References, which `State.invariants` tests

// Topics, questions and threads are never deleted, so only a new reference could be broken.
pub fn references_hold(before: State, after: State) -> Bool {
  after.threads.all_new_values(before.threads, it => it.topic_id, id => after.topics.has(id))
    and after.details.all_new_values(
      before.details,
      it => it.question_id,
      id => after.questions.has(id),
    )
    and after.details.all_changes(before.details, (key, _, _) => after.threads.has(key.0))
    and after.messages.all_changes(before.messages, (key, _, _) => after.threads.has(key.0))
}

// ## What several subjects share

// Whether `matches` is true of some row that was added, edited or removed. A table can only say
// whether something is true of all of them, so this asks whether they all fail to match.
inline fn any_change<K: store.SavedKey, V: Copy + Equal + Owned, By: store.Indexes<K, V>>(
  before: store.Table<K, V, store.InMemory, By>,
  after: store.Table<K, V, store.InMemory, By>,
  matches: fn(K, V?, V?) -> Bool,
) -> Bool {
  not after.all_changes(before, (key, old_row, new_row) => not matches(key, old_row, new_row))
}

fn is_by_staff(tx: Tx) -> Bool { tx.role >= Role.staff.rank() }

// Whether a change asks this question, for the first time or again.
fn is_asked(old_detail: Detail?, detail: Detail) -> Bool {
  previous = old_detail else return detail.asked_in is not none
  detail.chased_in != previous.chased_in
}

fn is_in_round(db: State, thread_id: Str) -> Bool {
  db.threads.get(thread_id)?.is_in_round() == true
}

fn is_closed(db: State, thread_id: Str) -> Bool { db.threads.get(thread_id)?.status == :closed }
