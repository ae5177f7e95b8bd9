// The server doesn't know the reader's time zone, so a refusal that names a time gives it in UTC.
import calls { CallError, RefusalBody }
import json
import locale
import time

// Any other error comes back as it was.
pub fn in_local_time(error: CallError) -> CallError {
  message = local_message(error) else return error
  CallError { ..error, message }
}

// The error's own `template` arrives empty, so this reads the one in the server's reply.
fn local_message(error: CallError) -> Text? {
  template = try json.try_decode<RefusalBody>(try error.reply)?.template
  [("time", sent)] = template.values else return none
  at = try time.parse(sent)
  local = "{locale.moment_time(at, :medium)} on {locale.moment_date(at)}"
  template.sentence.replace(`{time}`, local)
}
