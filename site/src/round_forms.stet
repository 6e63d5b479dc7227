// The forms with which a lead describes a round's task.
import editing { Draft }
import router
import ../../src/rounds { Brief, PostedRound }
import ../../src/shelf
import ./form_dialog { FormButtons, FormDialog }
import ./layout { Field, LongField }
import ./shelf_forms { OpenRoundsNotice }

pub view NewRoundDialog(on.close) {
  var draft = Draft<Brief>.blank()

  <FormDialog title="Post a new task" on.close={on.close()}>
    <form
      edits={edit @draft}
      key={"new"}
      on.submit={
        id = await Server.rounds.post(form)
        router.push("/rounds/{id}")
      }
    >
      <BriefFields draft={edit @draft}/>
      <FormButtons accept="Open the round" on.cancel={on.close()}/>
    </form>
  </FormDialog>
}

pub view RewordDialog(round: PostedRound, on.close) {
  var draft = Draft.of(round.brief)

  <FormDialog title="Reword the task" on.close={on.close()}>
    <form
      edits={edit @draft}
      key={round.id}
      on.submit={
        await Server.rounds.reword(round.id, form)
        on.close()
      }
    >
      <BriefFields draft={edit @draft}/>
      <FormButtons accept="Save" on.cancel={on.close()}/>
    </form>
  </FormDialog>
}

view BriefFields(edit draft: Draft<Brief>) {
  <Field label="Title" value={edit @draft.title} required autofocus/>
  <LongField
    label="What it involves"
    hint="Optional. Say what's in and what's out, and leave out your own guess."
    value={edit @draft.details}
  />
}

pub view RecordDaysDialog(round: PostedRound, on.close) {
  var draft = Draft.of(round.took)

  <FormDialog title="How long did it take?" on.close={on.close()}>
    <form
      edits={edit @draft}
      key={round.id}
      on.submit={
        await Server.shelf.record_days(round.id, form)
        on.close()
      }
    >
      <Field label="Days it took" inputmode="decimal" value={edit @draft} autofocus/>
      <p class="muted">
        if round.took is none {
          "The task then goes on the shelf, for later rounds to compare with."
        } else {
          "If it isn't finished after all, clear this, and it comes off the shelf."
        }
      </p>
      if round.took is not none { <OpenRoundsNotice/> }
      <FormButtons accept="Save" on.cancel={on.close()}/>
    </form>
  </FormDialog>
}
