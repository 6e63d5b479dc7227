// The forms with which a lead describes a new task.
import editing { Draft }
import router
import ../../src/rounds { Brief }
import ./form_dialog { FormButtons, FormDialog }
import ./layout { Field, LongField }

pub view NewRoundDialog(on.close) {
  var draft = Draft<Brief>.blank()

  <FormDialog title="Post a new task" on.close={on.close()}>
    <form
      edits={edit @draft}
      key={"new"}
      on.submit={
        id = await Server.rounds.post(form)
        router.push("/rounds/{id}")
      }
    >
      <BriefFields draft={edit @draft}/>
      <FormButtons accept="Open the round" on.cancel={on.close()}/>
    </form>
  </FormDialog>
}

view BriefFields(edit draft: Draft<Brief>) {
  <Field label="Title" value={edit @draft.title} required autofocus/>
  <LongField
    label="What it involves"
    hint="Optional. Say what's in and what's out, and leave out your own guess."
    value={edit @draft.details}
  />
}
