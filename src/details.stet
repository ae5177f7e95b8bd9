// The four ways in which several of a thread's details change at once. Each says exactly what it
// does to the table, which is how `State.rules` is proved of the mutations that use it.
import calls
import server/backend { Tx }
import server/store
import ./questions { Answer }
import ./rows { Detail, PartKey }

pub type Details = store.Table<PartKey, Detail>

pub fn add(edit details: Details, edit tx: Tx, thread_id: Str, added: [Detail]) {
  claim adds_only(old details, details, thread_id, added)
  claim details.count_in(:under(thread_id))
    == (old details).count_in(:under(thread_id)) + added.size
  claim every detail in added {
    any id: Text {
      (old details).row((thread_id, id)) is none
        and identical(details.row((thread_id, id)), some(detail))
    }
  }

  for done, detail in added {
    invariant adds_only(old details, details, thread_id, added)
    invariant details.count_in(:under(thread_id))
      == (old details).count_in(:under(thread_id)) + done
    invariant every earlier in added[..done] {
      any id: Text {
        (old details).row((thread_id, id)) is none
          and identical(details.row((thread_id, id)), some(earlier))
      }
    }

    details.insert((thread_id, tx.new_id()), detail)
  }
}

spec fn adds_only(was: Details, now: Details, thread_id: Str, added: [Detail]) -> Bool {
  now.has_same_origin(was) and every key: PartKey {
    identical(now.row(key), was.row(key))
      or (key.0 == thread_id
        and was.row(key) is none
        and now.row(key) is some(detail)
        and added.has(detail))
  }
}

// A chased question stays one row, so it has one wording, one field and one answer.
pub fn chase(edit details: Details, waiting_rows: [(PartKey, Detail)], message_id: Str) {
  proved require every row in waiting_rows { identical(details.row(row.0), some(row.1)) }
  claim chases_just(old details, details, waiting_rows, message_id)
  claim every id: Text {
    details.count_in(:under(id)) == (old details).count_in(:under(id))
  }

  for done, (key, detail) in waiting_rows {
    invariant chases_just(old details, details, waiting_rows[..done], message_id)
    invariant every id: Text {
      details.count_in(:under(id)) == (old details).count_in(:under(id))
    }

    details.put(key, Detail { ..detail, chased_in: detail.chased_in + [message_id] })
  }
}

spec fn chases_just(
  was: Details,
  now: Details,
  chased: [(PartKey, Detail)],
  message_id: Str,
) -> Bool {
  now.has_same_origin(was) and every key: PartKey {
    if any row in chased { row.0 == key } {
      was.row(key) is some(earlier)
        and now.row(key) is some(detail)
        and identical(detail, Detail { ..earlier, chased_in: detail.chased_in })
        and detail.chased_in == earlier.chased_in + [message_id]
    } else {
      identical(now.row(key), was.row(key))
    }
  }
}

// Skips the answers that are blank.
pub fn fill_in(edit details: Details, thread_id: Str, answers: [Answer]) {
  claim fills_in_only(old details, details, thread_id, answers)
  claim if succeeds {
    every given in answers {
      given.text.is_blank() or has_answer(details, thread_id, given)
    }
  }

  claim if succeeds {
    answers.all(given => given.text.is_blank()) or fills_one_in(old details, details, thread_id)
  }

  for done, given in answers {
    invariant fills_in_only(old details, details, thread_id, answers)
    invariant answers[..done].all(earlier => earlier.text.is_blank())
      or fills_one_in(old details, details, thread_id)
    invariant every earlier in answers[..done] {
      earlier.text.is_blank() or has_answer(details, thread_id, earlier)
    }

    if given.text.is_blank() { continue }
    (key, detail) = waiting(details, thread_id, given.question_id)
      else fail calls.invalid("“{given.wording}” isn't waiting for an answer.")

    // They may have begun this answer for an earlier asking, in other words.
    if detail.wording != given.wording {
      fail calls.invalid("“{given.wording}” has been reworded. Clear your answer to see how.")
    }

    details.put(key, Detail { ..detail, answer: given.text })
  }
}

spec fn fills_in_only(was: Details, now: Details, thread_id: Str, answers: [Answer]) -> Bool {
  now.has_same_origin(was) and every key: PartKey {
    identical(now.row(key), was.row(key))
      or (key.0 == thread_id
        and was.row(key) is some(asked)
        and asked.answer is none
        and now.row(key) is some(detail)
        and identical(detail, Detail { ..asked, answer: detail.answer })
        and any given in answers { is_saved_as(given, detail) })
  }
}

spec fn fills_one_in(was: Details, now: Details, thread_id: Str) -> Bool {
  any key: PartKey {
    key.0 == thread_id and was.row(key)?.answer is none and now.row(key)?.answer is not none
  }
}

pub spec fn has_answer(details: Details, thread_id: Str, given: Answer) -> Bool {
  any key: PartKey {
    key.0 == thread_id and details.row(key) is some(detail) and is_saved_as(given, detail)
  }
}

spec fn is_saved_as(given: Answer, detail: Detail) -> Bool {
  detail.question_id == given.question_id
    and detail.wording == given.wording
    and detail.answer == given.text
}

// Returns the detail in which this question is waiting for an answer, if there is one.
pub fn waiting(details: Details, thread_id: Str, question_id: Str) -> (PartKey, Detail)? {
  claim if result is some((key, detail)) {
    key.0 == thread_id
      and identical(details.row(key), some(detail))
      and detail.question_id == question_id
      and detail.answer is none
  }

  claim if result is none {
    every key: PartKey {
      if key.0 == thread_id and details.row(key) is some(detail) {
        detail.question_id != question_id or detail.answer is not none
      }
    }
  }

  for row in details.all().under(thread_id) {
    is_waiting = row.read(detail => detail.question_id == question_id and detail.answer is none)
    if is_waiting { return (row.key(), row.value()) }
  }

  none
}

// Afterward, the thread's helpful answers are just those that are listed.
pub fn mark(edit details: Details, thread_id: Str, helpful_ids: [Text]) {
  claim marks_only(old details, details, thread_id)
  claim every key: PartKey {
    if key.0 == thread_id { is_marked_as_listed(details, key, helpful_ids) }
  }

  keys = details.all().under(thread_id).keys()
  for done, key in keys {
    invariant marks_only(old details, details, thread_id)
    invariant every earlier in keys[..done] { is_marked_as_listed(details, earlier, helpful_ids) }

    detail = details.get(key) else continue
    if detail.answer is none { continue }
    details.put(key, Detail { ..detail, is_helpful: helpful_ids.has(key.1) })
  }
}

spec fn marks_only(was: Details, now: Details, thread_id: Str) -> Bool {
  now.has_same_origin(was) and every key: PartKey {
    identical(now.row(key), was.row(key))
      or (key.0 == thread_id
        and was.row(key) is some(earlier)
        and now.row(key) is some(detail)
        and detail.question_id == earlier.question_id
        and detail.wording == earlier.wording
        and detail.asked_in == earlier.asked_in
        and detail.chased_in == earlier.chased_in
        and detail.answer == earlier.answer)
  }
}

pub spec fn is_marked_as_listed(details: Details, key: PartKey, helpful_ids: [Text]) -> Bool {
  detail = details.row(key) else return true
  detail.is_helpful == (detail.answer is not none and helpful_ids.has(key.1))
}
