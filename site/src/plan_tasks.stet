// A plan's tasks, each with the total down to it.
import icons { Icon }
import extra/sortable
import ../../share/days { Days, in_days_with_commas }
import ../../share/totals { Effort, Total }
import ../../src/plans { PlannedTask, ShownPlan }
import ./plan_totals { Tally }

pub view PlanTasks(plan: ShownPlan) {
  live running = running_totals(plan.tasks)

  <ul class="list">
    for task in plan.tasks {
      <li>
        <TaskRow task={task} total={@running.get(task.id)} available={plan.details.available}/>
      </li>
    }
  </ul>
}

// The same for a lead, who can reorder and remove them.
pub view EditableTasks(plan: ShownPlan) {
  live unsaved = Server.plans.move_task.pending.map(call => (call.args.round_id, call.args.above))
  live board = sortable.board(
    [after_moves(plan.tasks, @unsaved)],
    task => task.id,
    task => task.title,
    on.move: Server.plans.move_task(plan.id, value.id, value.before),
  )

  // While a row is held, the totals are what they'd be if it were dropped there.
  live held: List<(Text, Text?)> = if @board.planned is some(move) {
    [(move.id, move.before)]
  } else {
    []
  }

  live running = running_totals(after_moves(@board.rows(0), @held))

  <sortable.Column board={@board} index={0} label="Tasks in order" by_handle_only={true}>
    view row(task) {
      <TaskRow task={task} total={@running.get(task.id)} available={plan.details.available}/>
      <RemoveButton plan_id={plan.id} task={task}/>
    }
  </sortable.Column>
}

// Each move has a task's id, and that of the one that it goes above.
fn after_moves(take tasks: List<PlannedTask>, moves: [(Text, Text?)]) -> List<PlannedTask> {
  for (id, above) in moves {
    from = tasks.find_where(task => task.id == id) else continue
    moved = tasks.remove(from)
    tasks.insert(tasks.find_where(task => task.id == above) else tasks.size, moved)
  }

  tasks
}

// By the tasks' ids.
fn running_totals(tasks: [PlannedTask]) -> Map<Text, Total> {
  var by_id = Map<Text, Total>()
  for i, total in totals.running(tasks.map(task => task.effort)) { by_id[tasks[i].id] = total }
  by_id
}

view TaskRow(task: PlannedTask, total: Total?, available: Days) {
  <div class="plan-row">
    <div class="titled">
      <a href="/rounds/{task.id}">{task.title}</a>
      <small>{effort_words(task.effort)}</small>
    </div>
    if total is some(so_far) { <Tally total={so_far} available={available}/> }
  </div>
}

view RemoveButton(plan_id: Text, task: PlannedTask) {
  <button
    class="ghost icon small"
    aria-label="Remove {task.title}"
    on.click={await Server.plans.remove_task(plan_id, task.id)}
  >
    <Icon name={icons.x}/>
  </button>
}

pub fn effort_words(effort: Effort) -> Text {
  match effort {
    :took(days) => "Took {in_days_with_commas(days)}"
    :estimated(_) => effort.counts_for().words()
    :not_estimated => "Not estimated"
  }
}
