// The rows that the server saves. A form shows the message that follows each `where`.
import unicode

pub type TopicName = Text
  where not it.is_blank() and it.char_count() <= 40, "Enter a name of up to 40 characters."

pub type Summary = Text where it.char_count() <= 160, "Keep this to 160 characters."

pub data Topic { name: TopicName, summary: Summary }

pub type Wording = Text
  where not it.is_blank() and it.char_count() <= 160, "Enter a question of up to 160 characters."

pub type Hint = Text where it.char_count() <= 300, "Keep this to 300 characters."

// Someone may still be answering one of the `earlier_wordings`, in a post that they began before it
// was changed.
pub data Question {
  wording: Wording,
  hint: Hint,
  earlier_wordings: List<Text> = [],
  is_retired: Bool = false,
}

pub fn Question.has_had(self, wording: Str) -> Bool {
  @wording == wording or @earlier_wordings.has(wording)
}

pub type Title = Text
  where not it.is_blank() and it.char_count() <= 140, "Enter a title of up to 140 characters."

pub type Body = Text
  where not it.is_blank() and it.char_count() <= 20_000, "Write up to 20,000 characters here."

pub data Problem { title: Title, body: Body }

pub type Reason = Text where it.char_count() <= 200, "Keep this to 200 characters."

// The record of a thread or a text that has been removed. Its words stay where they were.
pub data Removal { by_id: Text, at: Moment, reason: Reason }

// Whose turn it is in a thread.
pub type Status = needs_staff | needs_details | replied | closed

// The revisions in which the asker last replied, answered and corrected, and in which staff last
// closed the thread. Each is 0 if none is recorded.
pub data Milestones { replied: Int = 0, answered: Int = 0, corrected: Int = 0, closed: Int = 0 }

pub data Thread {
  topic_id: Text,
  asker_id: Text,
  problem: Problem,
  posted_at: Moment,
  active_at: Moment,
  status: Status = :needs_staff,
  rounds: Int = 0,
  revision: Int = 0,  // This goes up whenever anything in the thread changes.

  // Staff closed the thread in the middle of a round, and its asker hasn't written since.
  is_round_paused: Bool = false,
  removal: Removal? = none,
  latest: Milestones = Milestones {},
}

// Whether staff have asked for details, and the asker hasn't written since.
pub fn Thread.is_in_round(self) -> Bool { @status == :needs_details or @is_round_paused }

// The key of a part of a thread, which is a message, a detail or a text: the thread's id, and then
// the part's.
pub type PartKey = (Text, Text)

pub type Note = Text where it.char_count() <= 20_000, "Keep this to 20,000 characters."

// What a message did in its thread. A move has the ids of the two topics.
pub type Event = replied | asked(round: Int) | closed | reopened | moved(from_id: Text, to_id: Text)

// `is_from_staff` is about the time of writing, since roles change.
pub data Message { author_id: Text, is_from_staff: Bool, at: Moment, event: Event, text: Note }

// A clarifying question as it was put in one thread. `asked_in` is the id of the message that asked
// it, or none if the asker answered it up front. `chased_in` has those that asked for it again
// while it was waiting, oldest first.
pub data Detail {
  question_id: Text,
  wording: Text,
  asked_in: Text?,
  answer: Body? = none,
  is_helpful: Bool = false,
  chased_in: List<Text> = [],
} where answer is not none or not is_helpful

pub fn Detail.last_asked_in(self) -> Text? {
  if @chased_in.last() is some(message_id) { message_id } else { @asked_in }
}

// What a corrected answer said before, oldest first, and when it was last corrected.
pub data Corrections { earlier: List<Body>, last_at: Moment }

// Whether two names differ only in their capitals, their spacing or marks that can't be seen.
pub fn read_the_same(first: Str, second: Str) -> Bool { name_key(first) == name_key(second) }

fn name_key(name: Str) -> Text {
  visible = unicode.split_where(name, unicode.is_default_ignorable).join("")
  unicode.name_key(unicode.words(visible).join(" "))
}
