// The topics and questions that most computing centers need, so that a new forum isn't blank.
import calls
import server/backend { Staff, Tx }
import ./rows { Question, Topic }
import ./state { State }

const usual_topics: List<Topic> = [
  Topic { name: "Stalled jobs", summary: "Jobs that never start, hang, or stop making progress." },
  Topic { name: "Full storage", summary: "Quotas, full file systems and missing files." },
  Topic { name: "Software and modules", summary: "Building, loading and running programs." },
  Topic { name: "Logging in", summary: "SSH, keys, second factors and accounts." },
]

const usual_questions: List<Question> = [
  Question {
    wording: "How many machines did the job request?",
    hint: "Look for `--nodes` in your job script.",
  },
  Question { wording: "What is the job ID?", hint: "`squeue --me` lists your jobs." },
  Question { wording: "Which partition did you submit to?", hint: "Look for `--partition`." },
  Question { wording: "What is the exact error message?", hint: "Paste it in full." },
  Question { wording: "Which folder were you writing to?", hint: "`pwd` gives its whole path." },
  Question { wording: "What does your quota report say?", hint: "Paste what `quota -s` prints." },
  Question { wording: "Which modules are loaded?", hint: "Paste what `module list` prints." },
  Question { wording: "When did it last work?", hint: "Mention anything that has changed since." },
]

export mutation load(_: Staff, edit db: State, edit tx: Tx) {
  if db.topics.size() > 0 {
    fail calls.invalid("This forum already has topics of its own.")
  }

  for topic in usual_topics { db.topics.insert(tx.new_id(), topic) }

  existing = db.questions.all().values()
  for question in usual_questions {
    if existing.any(other => rows.read_the_same(other.wording, question.wording)) { continue }
    db.questions.insert(tx.new_id(), question)
  }
}
