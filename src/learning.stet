// Decides which questions new askers meet up front. A thread is given as the list of its details.
import ./rows { Detail }
import ../share/rule { threads_needed, threads_watched }

// What became of a question in one thread. `answered` is an up-front answer that staff haven't
// marked, and `helped` is one that they have.
pub type Use = unused | answered | helped | asked

pub fn use_in(thread: [Detail], question_id: Str) -> Use {
  if thread.any(it => it.question_id == question_id and it.asked_in is not none) { return :asked }
  if thread.any(it => it.question_id == question_id and it.is_helpful) { return :helped }
  if thread.any(it => it.question_id == question_id) { :answered } else { :unused }
}

fn is_needed_in(thread: [Detail], question_id: Str) -> Bool {
  claim result == was_needed(thread, question_id)

  use_in(thread, question_id) is :asked | :helped
}

pub fn times_needed(newest_first: [List<Detail>], question_id: Str) -> Int {
  // However often a question comes up in one thread, that thread adds no more than 1.
  claim result <= newest_first.size

  watched = newest_first[..min(threads_watched, newest_first.size)]
  watched.count(thread => is_needed_in(thread, question_id))
}

pub fn is_up_front(newest_first: [List<Detail>], question_id: Str) -> Bool {
  spec last_ten = newest_first[..min(10, newest_first.size)]
  claim result == (last_ten.count(thread => was_needed(thread, question_id)) >= 3)

  // A question can't keep itself up front just because askers keep answering it.
  claim if result {
    any thread in newest_first {
      any detail in thread { detail.asked_in is not none or detail.is_helpful }
    }
  }

  times_needed(newest_first, question_id) >= threads_needed
}

// In the spec's words, staff asked it there or marked its up-front answer as helpful.
pub spec fn was_needed(thread: [Detail], question_id: Str) -> Bool {
  any detail in thread {
    detail.question_id == question_id and (detail.asked_in is not none or detail.is_helpful)
  }
}
