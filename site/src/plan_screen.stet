// One plan. Everyone can read it, and a lead keeps it.
import calls
import icons { Icon }
import router
import widgets/dialog
import widgets/menus
import ../../share/days { in_days_with_commas }
import ../../src/account
import ../../src/plans { Outline, ShownPlan }
import ./layout { Shell }
import ./plan_forms { EditPlanDialog }
import ./plan_tasks { EditableTasks, PlanTasks }
import ./plan_totals { FitBadge, Gauge, task_count }
import ./task_picker { TaskPicker }

view PlanScreen(id: Text) at "/plans/{id}" in Shell {
  live plan = await Server.plans.one(id)
  live is_lead = await Server.account.is_lead()

  <title>{@plan.details.name}</title>
  <header>
    <hgroup>
      <h1>{@plan.details.name}</h1>
      <p>"{in_days_with_commas(@plan.details.available)} available"</p>
    </hgroup>
    if @is_lead { <PlanButtons plan={@plan}/> }
  </header>
  <div class="card plan-total">
    <h2 class="eyebrow">"Total"</h2>
    <div class="row">
      <p class="big-range">{@plan.total.words()}</p>
      <FitBadge fit={@plan.verdict}/>
    </div>
    <p class="muted">{task_count(@plan)}</p>
    <Gauge total={@plan.total} available={@plan.details.available}/>
    <small class="limit-label" aria-hidden="true">
      {in_days_with_commas(@plan.details.available)}
    </small>
  </div>

  // This takes the focus when the row that had it is removed.
  <section aria-label="Tasks" tabindex="-1">
    if @plan.tasks.is_empty() {
      <NoTasks is_lead={@is_lead}/>
    } else {
      <header>
        <h2>"Tasks"</h2>
        <p class="muted">"Each row has the total down to it. The line marks the days available."</p>
      </header>
      if @is_lead { <EditableTasks plan={@plan}/> } else { <PlanTasks plan={@plan}/> }
    }
  </section>
}

view NoTasks(is_lead: Bool) {
  <div class="empty">
    <Icon name={icons.list_ordered}/>
    <h2>"No tasks yet"</h2>
    <p>
      if is_lead {
        "Add the most important first, and see where the days run out."
      } else {
        "When a lead adds a task, it will appear here."
      }
    </p>
  </div>
}

view PlanButtons(plan: ShownPlan) {
  live outline = Outline {
    id: plan.id,
    details: plan.details,
    task_ids: plan.tasks.map(it => it.id),
  }

  live decision = calls.deciding_on(@outline)
  var is_adding = false
  var is_editing = false

  action delete() {
    skip if running

    detail = "Its rounds and their results stay. This can't be undone."
    if await dialog.confirm(
      "Delete this plan?",
      detail: detail,
      accept: "Delete",
      is_destructive: true,
    ) {
      await Server.plans.delete(@decision.seen)
      router.push("/plans")
    }
  }

  <button class="primary" on.click={@is_adding = true}>
    <Icon name={icons.plus}/>"Add a task"
  </button>
  <button on.click={@is_editing = true}><Icon name={icons.pencil}/>"Edit"</button>
  <menus.Menu class="ghost icon" aria-label="More">
    view label() { <Icon name={icons.ellipsis}/> }
    <menus.MenuItem on.click={delete()}>"Delete the plan"</menus.MenuItem>
  </menus.Menu>

  if @is_adding {
    <TaskPicker plan_id={plan.id} on.close={@is_adding = false}/>
  }
  if @is_editing {
    <EditPlanDialog plan={plan} on.close={@is_editing = false}/>
  }
}
