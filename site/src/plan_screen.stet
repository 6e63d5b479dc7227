// One plan. Everyone can read it, and a lead keeps it.
import calls
import icons { Icon }
import router
import widgets/dialog
import widgets/menus
import ../../share/totals { in_days }
import ../../src/account
import ../../src/plans { ShownPlan }
import ./layout { Shell }
import ./plan_forms { EditPlanDialog }

view PlanScreen(id: Text) at "/plans/{id}" in Shell {
  live plan = await Server.plans.one(id)
  live is_lead = await Server.account.is_lead()

  <title>{@plan.details.name}</title>
  <header>
    <hgroup>
      <h1>{@plan.details.name}</h1>
      <p>"{in_days(@plan.details.available)} available"</p>
    </hgroup>
    if @is_lead { <PlanButtons plan={@plan}/> }
  </header>
}

view PlanButtons(plan: ShownPlan) {
  live decision = calls.deciding_on(plan)
  var is_editing = false

  action delete() {
    skip if running

    detail = "Its rounds and their results stay. This can't be undone."
    if await dialog.confirm("Delete this plan?", detail: detail, accept: "Delete", is_destructive: true) {
      await Server.plans.delete(@decision.seen)
      router.push("/plans")
    }
  }

  <button on.click={@is_editing = true}><Icon name={icons.pencil}/>"Edit"</button>
  <menus.Menu class="ghost icon" aria-label="More">
    view label() { <Icon name={icons.ellipsis}/> }
    <menus.MenuItem on.click={delete()}>"Delete the plan"</menus.MenuItem>
  </menus.Menu>

  if @is_editing { <EditPlanDialog plan={plan} on.close={@is_editing = false}/> }
}
