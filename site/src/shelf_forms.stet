// The forms with which a lead keeps the shelf.
import editing { Draft }
import ../../src/shelf { Shelved, Task }
import ./form_dialog { FormButtons, FormDialog }
import ./layout { Field, LongField }

pub view NewTaskDialog(on.close) {
  var draft = Draft<Task>.blank()

  <FormDialog title="Add a finished task" on.close={on.close()}>
    <form
      edits={edit @draft}
      key={"new"}
      on.submit={
        await Server.shelf.add(form)
        on.close()
      }
    >
      <TaskFields draft={edit @draft}/>
      <FormButtons accept="Add to the shelf" on.cancel={on.close()}/>
    </form>
  </FormDialog>
}

pub view EditTaskDialog(shelved: Shelved, on.close) {
  var draft = Draft.of(shelved.task)

  <FormDialog title="Edit a finished task" on.close={on.close()}>
    <form
      edits={edit @draft}
      key={shelved.id}
      on.submit={
        await Server.shelf.update(shelved.id, form)
        on.close()
      }
    >
      <TaskFields draft={edit @draft}/>
      <OpenRoundsNotice/>
      <FormButtons accept="Save" on.cancel={on.close()}/>
    </form>
  </FormDialog>
}

// An open round has its own copy of the shelf.
pub view OpenRoundsNotice() {
  <p class="muted">"Rounds that are already open will still use the task as it was."</p>
}

view TaskFields(edit draft: Draft<Task>) {
  <Field label="Title" value={edit @draft.title} required autofocus/>
  <Field label="Days it took" inputmode="decimal" value={edit @draft.days} required/>
  <LongField
    label="What it involved"
    hint="Optional. It helps people who weren't there."
    value={edit @draft.note}
  />
}
