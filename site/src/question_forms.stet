// The dialogs in which staff add a clarifying question and edit one.
import editing { Draft }
import widgets/dialog { Dialog }
import ../../src/questions { ListedQuestion, QuestionText }
import ./layout { Field, SaveOrCancel }

// `on.add` is given the new question's id, and `on.input` hears of any typing.
pub view NewQuestion(on.add: Text, on.close, on.input) {
  var draft = Draft<QuestionText>.blank()

  <Dialog aria-label="New question" on.close={on.close()}>
    <h2>"New question"</h2>
    <form
      edits={edit @draft}
      key={1}
      on.input={on.input()}
      on.submit={
        id = await Server.questions.add(form)
        await on.add(id)
      }
    >
      <QuestionFields question={edit @draft}/>
      <p class="muted">"Word it so that it makes sense in anyone's thread."</p>
      <SaveOrCancel on.cancel={on.close()}/>
    </form>
  </Dialog>
}

pub view QuestionEditor(question: ListedQuestion, on.close) {
  var draft = Draft.of(QuestionText { wording: question.wording, hint: question.hint })

  <Dialog aria-label="Edit question" on.close={on.close()}>
    <h2>"Edit question"</h2>
    <form
      edits={edit @draft}
      key={question.id}
      on.submit={
        await Server.questions.update(question.id, form)
        on.close()
      }
    >
      <QuestionFields question={edit @draft}/>
      <p class="muted">"It keeps its count. Threads that have it keep their wording."</p>
      <SaveOrCancel on.cancel={on.close()}/>
    </form>
  </Dialog>
}

view QuestionFields(edit question: Draft<QuestionText>) {
  <Field label="Question" value={edit @question.wording} required/>
  <Field label="How to find the answer" value={edit @question.hint}/>
}
