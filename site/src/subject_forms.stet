// A steward's buttons for adding a subject and editing one.
import editing { Draft }
import icons { Icon }
import widgets/dialog
import ../../src/subjects { ListedSubject, SubjectDetails }
import ./layout { Field }

pub view AddSubjectButton() {
  var is_open = false

  <button on.click={@is_open = true}><Icon name={icons.plus}/>"Add a subject"</button>
  if @is_open {
    <dialog.Dialog aria-label="New subject" on.close={@is_open = false}>
      <form
        on.submit={
          await Server.subjects.add(form)
          @is_open = false
        }
      >
        <h2>"New subject"</h2>
        <Field label="Name" name="name" required autocomplete="off"/>
        <Field label="What it covers" name="summary" autocomplete="off"/>
        <footer>
          <button type="button" on.click={@is_open = false}>"Cancel"</button>
          <button class="primary">"Add"</button>
        </footer>
      </form>
    </dialog.Dialog>
  }
}

pub view EditSubjectButton(subject: ListedSubject) {
  var is_open = false

  <button on.click={@is_open = true}><Icon name={icons.pencil}/>"Edit"</button>
  if @is_open {
    <SubjectEditor subject={subject} on.close={@is_open = false}/>
  }
}

view SubjectEditor(subject: ListedSubject, on.close) {
  live saved = SubjectDetails {
    name: subject.name,
    summary: subject.summary,
    is_retired: subject.is_retired,
  }

  var draft = Draft.of(@saved)

  <dialog.Dialog aria-label="Edit subject" on.close={on.close()}>
    <form
      edits={edit @draft}
      key={subject.id}
      on.submit={
        await Server.subjects.update(subject.id, form)
        on.close()
      }
    >
      <h2>"Edit subject"</h2>
      <Field label="Name" value={edit @draft.name} required/>
      <Field label="What it covers" value={edit @draft.summary}/>
      <label>
        <input type="checkbox" checked={edit @draft.is_retired}/>
        "Retired, and taking no new questions"
      </label>
      <footer>
        <button type="button" on.click={on.close()}>"Cancel"</button>
        <button class="primary">"Save"</button>
      </footer>
    </form>
  </dialog.Dialog>
}
