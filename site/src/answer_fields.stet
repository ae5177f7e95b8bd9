// A field for each clarifying question, in a form whose questions may change while it's filled in.
//
// The draft only gets a row for a question once the asker types in its field. From then on that
// row keeps the field on the screen, under the same wording, whatever happens to `prompts`. Once
// it's cleared, a field goes back to its prompt, whenever it has one.
import editing { Draft }
import ../../src/questions { Answer, Prompt }
import ./prose { Inline }

// `kept_note` goes under a field whose question is no longer among the prompts.
pub view AnswerFields(prompts: [Prompt], edit answers: Draft<List<Answer>>, kept_note: Str) {
  live typed = @answers.map(row => Typed {
    question_id: row.question_id.text(),
    wording: row.wording.text(),
    text: row.text.text(),
  })

  fn enter(field: AnswerField, text: Str) {
    if text.is_empty() and prompts.any(it => it.question_id == field.question_id) {
      @answers.retain(row => row.question_id.text() != field.question_id)
      return
    }

    if not @answers.any(row => row.question_id.text() == field.question_id) {
      @answers.push(Draft.of(Answer {
        question_id: field.question_id,
        wording: field.wording,
        text: "",
      }))
    }

    at = @answers.find_where(row => row.question_id.text() == field.question_id) else return
    @answers[at].wording.set(field.wording)  // An empty row may have had an earlier one.
    editing.enter(edit @answers[at].text, text)
  }

  for field in fields_for(prompts, @typed, kept_note) {
    <div class="answer-field">
      // A listed draft only shows the fields that say which part of it they edit.
      <label>
        <span>{field.wording}</span>
        <textarea
          rows="1"
          form-part={edit @answers}
          value={field.text}
          on.input={enter(field, value)}
        ></textarea>
      </label>

      // A message about this answer goes here. The field itself may not have a row to name.
      if @typed.find_where(it => it.question_id == field.question_id) is some(at) {
        <span tabindex="-1" form-part={edit @answers[at].text}></span>
      }
      <small class="muted"><Inline text={field.hint}/></small>
    </div>
  }
}

// An Answer as it stands in its field, where it may be too long.
data Typed { question_id: Text, wording: Text, text: Text }

data AnswerField { key question_id: Text, wording: Text, hint: Text, text: Text }

// The fields go in the order of their ids, so that none moves as the asker types.
fn fields_for(prompts: [Prompt], typed: [Typed], kept_note: Str) -> List<AnswerField> {
  // Whatever the prompts have become, everything that was typed is still shown.
  claim every answer in typed {
    any field in result {
      field.question_id == answer.question_id
        and (answer.text.is_empty() or (field.wording, field.text) == (answer.wording, answer.text))
    }
  }

  // Every question is shown, and in its own words until the asker has begun an answer to it.
  claim every prompt in prompts {
    any field in result {
      field.question_id == prompt.question_id
        and (field.wording == prompt.wording or not field.text.is_empty())
    }
  }

  kept = typed.filter(answer => {
    not answer.text.is_empty() or not prompts.any(it => it.question_id == answer.question_id)
  })

  begun = kept.map(answer => AnswerField {
    question_id: answer.question_id,
    wording: answer.wording,
    hint: prompts.first_where(it => it.question_id == answer.question_id)?.hint else kept_note,
    text: answer.text,
  })

  untouched = prompts.filter(prompt => not kept.any(it => it.question_id == prompt.question_id))
  blank = untouched.map(prompt => AnswerField {
    question_id: prompt.question_id,
    wording: prompt.wording,
    hint: prompt.hint,
    text: "",
  })

  (begun + blank).sorted_by(field => field.question_id)
}
