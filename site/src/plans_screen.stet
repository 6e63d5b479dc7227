// Every plan, newest first.
import icons { Icon }
import ../../share/days { in_days_with_commas }
import ../../src/account
import ../../src/plans { ShownPlan }
import ./layout { Shell }
import ./plan_forms { NewPlanDialog }
import ./plan_totals { Tally, task_count }

view PlansScreen() at "/plans" in Shell {
  live all_plans = await Server.plans.list()
  live is_lead = await Server.account.is_lead()
  var is_creating = false

  <title>"Plans"</title>
  <header>
    <hgroup>
      <h1>"Plans"</h1>
      <p>"What the tasks add up to, and whether they fit in the days available."</p>
    </hgroup>
    if @is_lead {
      <button class="primary" on.click={@is_creating = true}>
        <Icon name={icons.plus}/>"New plan"
      </button>
    }
  </header>
  if @all_plans.is_empty() {
    <div class="empty">
      <Icon name={icons.list_ordered}/>
      <h2>"No plans yet"</h2>
      <p>
        if @is_lead {
          "Start one with the days that the next sprint has, and add tasks until it's full."
        } else {
          "When a lead plans a sprint, it will appear here."
        }
      </p>
    </div>
  } else {
    <ul class="list plans">
      for plan in @all_plans { <li><PlanRow plan={plan}/></li> }
    </ul>
  }

  if @is_creating { <NewPlanDialog on.close={@is_creating = false}/> }
}

view PlanRow(plan: ShownPlan) {
  <div class="plan-row">
    <div class="titled">
      <a href="/plans/{plan.id}">{plan.details.name}</a>
      <small>"{in_days_with_commas(plan.details.available)} available · {task_count(plan)}"</small>
    </div>
    <Tally total={plan.total} available={plan.details.available}/>
  </div>
}
