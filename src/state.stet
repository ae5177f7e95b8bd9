// What the server saves, and the rules that it follows. Rows are held in memory, and each change is
// synced to a log on disk before the reply is sent.
import system
import server/members
import server/saved_state
import server/store
import ./roles { Role }
import ./rows { Corrections, Detail, Message, PartKey, Question, Removal, Thread, Topic }
import ./rules

// A form shows the message that follows each `where`.
pub type UserName = Text
  where not it.is_blank() and it.char_count() <= 100, "Enter a name of up to 100 characters."

// `topic` and `asker` leave out removed threads, so a topic learns nothing from them. `posted` has
// them all, by asker and then by time.
pub data ThreadIndexes {
  topic: store.Index<Text>,
  posted: store.Index<(Text, Moment)>,
  removed: store.Index<Moment>,
  asker: store.Index<Text>,
}

pub ThreadIndexes is store.Indexes<Text, Thread> {
  fn add_keys(edit self, _id: Text, thread: Thread) {
    match thread.removal {
      none => {
        @topic.add(thread.topic_id)
        @asker.add(thread.asker_id)
      }
      some(removal) => @removed.add(removal.at)
    }

    @posted.add((thread.asker_id, thread.posted_at))
  }
}

// `replied` has the plain replies, by author and then by time. `author` has each reply that has
// words, whether or not it asks.
pub data MessageIndexes { replied: store.Index<(Text, Moment)>, author: store.Index<Text> }

pub MessageIndexes is store.Indexes<PartKey, Message> {
  fn add_keys(edit self, _key: PartKey, message: Message) {
    if message.event is :replied { @replied.add((message.author_id, message.at)) }
    if message.event is :replied | :asked(_) and not message.text.is_blank() {
      @author.add(message.author_id)
    }
  }
}

// Everyone who is signed in may read these rows until they're removed, so no table is private.
pub type State {
  // By user id. Show these to others, and not email addresses.
  pub names: store.Table<Text, UserName> = store.Table(),
  pub topics: store.Table<Text, Topic> = store.Table(),        // by id
  pub questions: store.Table<Text, Question> = store.Table(),  // by id

  // By id. Ids sort in the order that they were made, so this is the order of posting.
  pub threads: store.Table<Text, Thread, store.InMemory, ThreadIndexes> = store.Table(),

  pub messages: store.Table<PartKey, Message, store.InMemory, MessageIndexes> = store.Table(),
  pub details: store.Table<PartKey, Detail> = store.Table(),

  // By the key of the answer's detail. These are kept apart from it, so that the tallies and the
  // charts, which read many details, don't copy every version.
  pub corrections: store.Table<PartKey, Corrections> = store.Table(),

  // By the text's key (texts.stet). These are kept apart from the words, so that removing many long
  // replies is still a small change.
  pub removed_texts: store.Table<PartKey, Removal> = store.Table(),
}

pub State is store.Tables

pub const database = saved_state.Database<State>.new()

// Users sign in with an email address that they've shown is theirs. Their session is in a cookie.
pub const store_options: saved_state.Options = saved_state.Options {
  members: members.Options {
    token_transport: :cookie,
    names: :confirmed_emails,
    // So that an admin who leaves can be removed by another. Any admin can then demote or disable
    // the rest.
    top_role: Role.admin.rank(),
  },

  // Clearing up after a spammer saves each thread that they wrote in. With a limit here, they could
  // prevent that by writing enough.
  max_change_bytes: system.no_limit,
}

pub State is saved_state.Stored {
  keeps_members = true
  keeps_jobs = true
  staff_role = Role.staff.rank()  // The lowest rank for an export that takes `Staff`.

  // This runs after every change, whichever mutation, job or sign-up made it. If a rule is broken,
  // nothing is saved. `proved require` also has the prover show that no mutation can break it.
  fn rules(before: State, after: State, edit tx: saved_state.Tx) {
    // A new table won't compile until it's listed here, as a reminder to give it rules.
    State {
      names: _,
      topics: _,
      questions: _,
      threads: _,
      messages: _,
      details: _,
      corrections: _,
      removed_texts: _,
    } = after

    // ## Names, topics and questions

    kept_names =
      tx.keeps_rule("only staff can set someone else's name", rules.own_name(before, after, tx))
    proved require kept_names

    kept_topics = tx.keeps_rule(
      "only staff change topics, and nobody deletes one",
      rules.staff_keep_topics(before, after, tx),
    )
    proved require kept_topics

    kept_questions = tx.keeps_rule(
      "only staff change questions, and nobody deletes one",
      rules.staff_keep_questions(before, after, tx),
    )
    proved require kept_questions

    kept_wordings =
      tx.keeps_rule("no wording of a question is forgotten", rules.wordings_are_kept(before, after))
    proved require kept_wordings

    // ## Posts and messages

    kept_problems = tx.keeps_rule(
      "only its asker writes a thread's problem",
      rules.own_problem(before, after, tx),
    )
    proved require kept_problems

    kept_messages =
      tx.keeps_rule("only its author writes a message", rules.own_message(before, after, tx))
    proved require kept_messages

    kept_labels = tx.keeps_rule(
      "a message is labeled as from staff just if staff wrote it",
      rules.true_staff_label(before, after, tx),
    )
    proved require kept_labels

    kept_events = tx.keeps_rule(
      "a message only says that it asked, closed, reopened or moved if it did",
      rules.true_events(before, after, tx),
    )
    proved require kept_events

    // ## The allowance

    kept_dates = tx.keeps_rule(
      "a thread or a message has the time that it was written",
      rules.true_dates(before, after, tx),
    )
    proved require kept_dates

    kept_allowance = tx.keeps_rule(
      "a researcher stays within their allowance",
      rules.within_allowance(before, after, tx),
    )
    proved require kept_allowance

    // ## Asking and chasing

    kept_asking = tx.keeps_rule(
      "only staff ask a clarifying question, and it stays as it was asked",
      rules.staff_ask(before, after, tx),
    )
    proved require kept_asking

    kept_retired =
      tx.keeps_rule("a retired question isn't asked", rules.retired_is_not_asked(before, after))
    proved require kept_retired

    kept_chasing = tx.keeps_rule(
      "a waiting question is only chased once the asker has written back",
      rules.chased_after_writing_back(before, after),
    )
    proved require kept_chasing

    // ## Answers and corrections

    kept_answers = tx.keeps_rule("only the asker answers", rules.asker_answers(before, after, tx))
    proved require kept_answers

    kept_up_front = tx.keeps_rule(
      "an up-front answer only comes with its post",
      rules.up_front_comes_with_post(before, after),
    )
    proved require kept_up_front

    tx.guard_rule("a post answers a question once", rules.answered_once_up_front(before, after))

    kept_versions = tx.keeps_rule(
      "an answer is corrected up to three times, and keeps each earlier version",
      rules.corrections_are_recorded(before, after, tx),
    )
    proved require kept_versions

    // ## Closing

    kept_closing = tx.keeps_rule(
      "only staff close a thread, and only they or its asker reopen it",
      rules.staff_close(before, after, tx),
    )
    proved require kept_closing

    kept_marks = tx.keeps_rule(
      "only staff mark what helped, as they close the thread",
      rules.marked_at_closing(before, after, tx),
    )
    proved require kept_marks

    kept_marked = tx.keeps_rule(
      "an answer that's marked as helpful stays as staff read it",
      rules.marked_answers_stay(before, after),
    )
    proved require kept_marked

    kept_closed = tx.keeps_rule(
      "a closed thread takes no new questions or answers",
      rules.closed_is_settled(before, after),
    )
    proved require kept_closed

    // ## Rounds

    kept_counts =
      tx.keeps_rule("a thread counts each round once", rules.rounds_are_counted(before, after))
    proved require kept_counts

    kept_beginnings = tx.keeps_rule(
      "a round begins with a clarifying question",
      rules.questions_begin_rounds(before, after),
    )
    proved require kept_beginnings

    kept_endings = tx.keeps_rule(
      "a round ends when the asker writes back",
      rules.askers_end_rounds(before, after, tx),
    )
    proved require kept_endings

    // ## Moving and removing

    kept_moves = tx.keeps_rule(
      "only staff move a thread, and it shows that they did",
      rules.staff_move(before, after, tx),
    )
    proved require kept_moves

    kept_thread_removals = tx.keeps_rule(
      "only staff remove or restore a thread, and its record is true",
      rules.staff_remove_threads(before, after, tx),
    )
    proved require kept_thread_removals

    kept_text_removals = tx.keeps_rule(
      "only staff or its author remove a text, only staff restore it, and its record is true",
      rules.staff_or_author_remove_texts(before, after, tx),
    )
    proved require kept_text_removals

    kept_words =
      tx.keeps_rule("a removed text keeps its words", rules.removed_words_stay(before, after))
    proved require kept_words

    kept_removed =
      tx.keeps_rule("a removed thread takes nothing new", rules.removed_is_settled(before, after))
    proved require kept_removed

    kept_the_rest = tx.keeps_rule(
      "moving, removing and restoring change nothing else",
      rules.tidying_changes_nothing_else(before, after),
    )
    proved require kept_the_rest

    // ## Revisions and milestones

    kept_revisions = tx.keeps_rule(
      "any change in a thread is a new revision",
      rules.changes_are_revisions(before, after),
    )
    proved require kept_revisions

    kept_milestones = tx.keeps_rule(
      "a thread records just when its asker last wrote, and when it was last closed",
      rules.true_milestones(before, after),
    )
    proved require kept_milestones
  }

  // A release also tests this on the rows that it starts with.
  fn invariants(before: State, after: State, edit checks: saved_state.Checks) {
    kept_references = checks.keeps_rule(
      "every topic, question and thread that a row names exists",
      rules.references_hold(before, after),
    )
    proved require kept_references
  }
}
