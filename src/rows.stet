// The rows that the server saves. A form shows the message that follows each `where`.
import unicode

pub type TopicName = Text
  where not it.is_blank() and it.char_count() <= 40, "Enter a name of up to 40 characters."

pub type Summary = Text where it.char_count() <= 160, "Keep this to 160 characters."

pub data Topic { name: TopicName, summary: Summary }

// Whether two names differ only in their capitals or their spacing.
pub fn read_the_same(first: Str, second: Str) -> Bool { name_key(first) == name_key(second) }

fn name_key(name: Str) -> Text { unicode.name_key(name.words().list().join(" ")) }
