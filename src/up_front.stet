// A topic's up-front questions. They're worked out from its threads each time and never saved, so
// there's no count that could fall out of step.
import ../share/rule { threads_watched }
import ./learning
import ./questions { Prompt }
import ./rows { Detail, PartKey }
import ./state { State }

// The ids of the topic's last threads, newest first. Ids sort in the order of posting.
pub fn watched_ids(db: State, topic_id: Str) -> List<Text> {
  claim result.size <= 10
  claim every id in result { counts_in(db, topic_id, id) }
  claim every i in 1..result.size { result[i - 1] > result[i] }

  // A thread of this topic is only left out for ten that are newer.
  claim every id: Text {
    if counts_in(db, topic_id, id) and not result.has(id) { result.size == 10 and id < result[9] }
  }

  db.threads.all_with_key(it => it.topic, topic_id).reversed().limit(threads_watched).keys()
}

pub fn history(db: State, topic_id: Str) -> List<List<Detail>> {
  claim every question_id: Text {
    learning.times_needed(result, question_id) == times_needed(db, topic_id, question_id)
  }

  watched_ids(db, topic_id).map(id => details_of(db, id))
}

fn details_of(db: State, thread_id: Str) -> List<Detail> {
  claim every question_id: Text {
    learning.was_needed(result, question_id) == was_needed(db, thread_id, question_id)
  }

  db.details.all().under(thread_id).values()
}

pub fn prompts(db: State, topic_id: Str) -> List<Prompt> {
  claim are_prompts(db, topic_id, result)

  newest_first = history(db, topic_id)
  var found = List<Prompt>()
  for row in db.questions.all() {
    invariant every id: Text {
      if is_due(db, topic_id, id) {
        _rest.rows_left().has(id) or any prompt in found { prompt.question_id == id }
      }
    }

    (question_id, question) = (row.key(), row.value())
    if not question.is_retired and learning.is_up_front(newest_first, question_id) {
      found.push(Prompt { question_id, wording: question.wording, hint: question.hint })
    }
  }

  found
}

// ## The rule, in terms of the saved rows

// Whether these are just the questions that are due, each in its current words.
pub spec fn are_prompts(db: State, topic_id: Str, listed: [Prompt]) -> Bool {
  (every prompt in listed {
    is_due(db, topic_id, prompt.question_id)
      and db.questions.row(prompt.question_id) is some(question)
      and prompt.wording == question.wording
      and prompt.hint == question.hint
  })
    and (every question_id: Text {
      if is_due(db, topic_id, question_id) {
        any prompt in listed { prompt.question_id == question_id }
      }
    })
}

spec fn counts_in(db: State, topic_id: Str, id: Str) -> Bool {
  db.threads.row(id) is some(thread) and thread.topic_id == topic_id and thread.removal is none
}

pub spec fn is_due(db: State, topic_id: Str, question_id: Str) -> Bool {
  db.questions.row(question_id)?.is_retired == false
    and times_needed(db, topic_id, question_id) >= 3
}

pub spec fn times_needed(db: State, topic_id: Str, question_id: Str) -> Int {
  watched_ids(db, topic_id).count(thread_id => was_needed(db, thread_id, question_id))
}

spec fn was_needed(db: State, thread_id: Str, question_id: Str) -> Bool {
  any key: PartKey {
    key.0 == thread_id
      and db.details.row(key) is some(detail)
      and detail.question_id == question_id
      and (detail.asked_in is not none or detail.is_helpful)
  }
}

// A tally only goes by where each thread counts and what was needed there, and not by any words.
pub proof fn tallies_agree(was: State, now: State, topic_id: Str, question_id: Str) {
  require every id: Text { counts_in(now, topic_id, id) == counts_in(was, topic_id, id) }
  require every id: Text {
    was_needed(now, id, question_id) == was_needed(was, id, question_id)
  }

  claim times_needed(now, topic_id, question_id) == times_needed(was, topic_id, question_id)

  same_newest(watched_ids(was, topic_id), watched_ids(now, topic_id), 10)
}

// Two lists of the newest ten are the same, as far as `count`.
proof fn same_newest(first: [Text], second: [Text], count: Int) {
  require 0 <= count <= 10 and is_newest_of(first, second) and is_newest_of(second, first)
  claim min(count, first.size) == min(count, second.size)
  claim every i in 0..min(count, first.size) { first[i] == second[i] }

  if count > 0 { same_newest(first, second, count - 1) }
}

spec fn is_newest_of(ids: [Text], others: [Text]) -> Bool {
  ids.size <= 10
    and (every later in 0..ids.size {
      every earlier in 0..later { ids[earlier] > ids[later] }
    })
    and (every id in others { ids.has(id) or (ids.size == 10 and id < ids[9]) })
}
