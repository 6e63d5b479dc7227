// The forms with which a lead describes a plan.
import editing { Draft }
import router
import ../../src/plans { Details, ShownPlan }
import ./form_dialog { FormButtons, FormDialog }
import ./layout { Field }

pub view NewPlanDialog(on.close) {
  var draft = Draft<Details>.blank()

  <FormDialog title="Start a plan" on.close={on.close()}>
    <form
      edits={edit @draft}
      key={"new"}
      on.submit={
        id = await Server.plans.create(form)
        router.push("/plans/{id}")
      }
    >
      <PlanFields draft={edit @draft}/>
      <FormButtons accept="Create the plan" on.cancel={on.close()}/>
    </form>
  </FormDialog>
}

pub view EditPlanDialog(plan: ShownPlan, on.close) {
  var draft = Draft.of(plan.details)

  <FormDialog title="Edit the plan" on.close={on.close()}>
    <form
      edits={edit @draft}
      key={plan.id}
      on.submit={
        await Server.plans.update(plan.id, form)
        on.close()
      }
    >
      <PlanFields draft={edit @draft}/>
      <FormButtons accept="Save" on.cancel={on.close()}/>
    </form>
  </FormDialog>
}

view PlanFields(edit draft: Draft<Details>) {
  <Field label="Name" value={edit @draft.name} required autofocus/>
  <Field label="Days available" inputmode="decimal" value={edit @draft.available} required/>
}
