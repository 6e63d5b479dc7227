// A plan's tasks, each with the total down to it.
import icons { Icon }
import ../../share/days { Days }
import ../../share/totals { Effort, Total, in_days }
import ../../src/plans { PlannedTask, ShownPlan }
import ./plan_totals { Tally }

pub view PlanTasks(plan: ShownPlan, is_lead: Bool) {
  live running = totals.running(plan.tasks.map(task => task.effort))

  <ul class="list" aria-label="Tasks">
    for i, task in plan.tasks {
      <li>
        <TaskRow task={task} total={@running[i]} available={plan.details.available}/>
        if is_lead { <RemoveButton plan_id={plan.id} task={task}/> }
      </li>
    }
  </ul>
}

view TaskRow(task: PlannedTask, total: Total, available: Days) {
  <div class="plan-row">
    <div class="titled">
      <a href="/rounds/{task.id}">{task.title}</a>
      <small>{effort_words(task.effort)}</small>
    </div>
    <Tally total={total} available={available}/>
  </div>
}

view RemoveButton(plan_id: Text, task: PlannedTask) {
  <button
    class="ghost icon small"
    aria-label="Remove {task.title}"
    on.click={await Server.plans.remove_task(plan_id, task.id)}
  >
    <Icon name={icons.x}/>
  </button>
}

pub fn effort_words(effort: Effort) -> Text {
  match effort {
    :took(days) => "Took {in_days(days)}"
    :estimated(_) => effort.counts_for().words()
    :not_estimated => "Not estimated"
  }
}
