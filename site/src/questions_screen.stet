// The library of clarifying questions.
import extra/data_table { DataTable }
import ../../src/account
import ../../src/questions { ListedQuestion }
import ./layout { Shell }
import ./prose { Inline }
import ./question_forms { NewQuestion, QuestionEditor }

view QuestionsScreen() at "/questions" in Shell {
  live library = await Server.questions.list()
  live is_staff = await Server.account.is_staff()
  live columns = [
    data_table.column("wording", "Clarifying question", cell_class: "wrap", also_shows: ["hint"]),
    data_table.actions_column("Actions", width: 160),
  ]
  live table = data_table.table(@library, question => question.id, @columns)
  var is_adding = false
  var edited_id: Text? = none

  <title>"Questions"</title>
  <header>
    <hgroup>
      <h1>"Questions"</h1>
      <p>"Staff pick from these when they reply. The ones that keep coming up go up front."</p>
    </hgroup>
    if @is_staff {
      <button class="primary" on.click={@is_adding = true}>"Add a question"</button>
    }
  </header>
  <DataTable table={@table} label="Question library" empty="There are no questions yet.">
    view cell(question, field) {
      match field {
        "wording" => <WordingCell question={question}/>
        else => if @is_staff {
          <Actions question={question} on.revise={@edited_id = question.id}/>
        }
      }
    }
  </DataTable>
  if @is_adding {
    <NewQuestion on.add={@is_adding = false} on.close={@is_adding = false}/>
  }
  if @library.first_where(question => question.id == @edited_id) is some(edited) {
    <QuestionEditor question={edited} on.close={@edited_id = none}/>
  }
}

view WordingCell(question: ListedQuestion) {
  <div class="two-lines">
    <div>
      <strong>{question.wording}</strong>
      if question.is_retired { " " <span class="badge">"Retired"</span> }
    </div>
    <small class="muted"><Inline text={question.hint}/></small>
  </div>
}

view Actions(question: ListedQuestion, on.revise) {
  live verb = if question.is_retired { "Restore" } else { "Retire" }

  <button class="ghost small" aria-label="Edit {question.wording}" on.click={on.revise()}>
    "Edit"
  </button>
  <button
    class="ghost small"
    aria-label="{@verb} {question.wording}"
    on.click={await Server.questions.set_retired(question.id, not question.is_retired)}
  >
    {@verb}
  </button>
}
