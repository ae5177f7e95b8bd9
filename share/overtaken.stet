// The code of a refusal that stops a reply. It has the thread's revision, so that the next Send is
// only stopped by what has happened since.

pub fn code_for(revision: Int) -> Text { "overtaken:{revision}" }

pub fn revision_in(code: Str) -> Int? { code.strip_prefix("overtaken:")?.to_int() }
