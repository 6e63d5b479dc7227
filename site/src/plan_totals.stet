// How a total and its verdict are shown, for a plan or for one of its rows.
import ../../share/days { Days }
import ../../share/totals { Total, Verdict }
import ../../src/plans { ShownPlan }

pub view VerdictBadge(verdict: Verdict) {
  <span
    class="badge"
    class.success={verdict is :fits}
    class.warning={verdict is :might_fit}
    class.danger={verdict is :doesnt_fit}
  >
    {verdict.label}
  </span>
}

pub view Tally(total: Total, available: Days) {
  <div class="tally">
    <strong>{total.words()}</strong>
    <VerdictBadge verdict={total.verdict(available)}/>
  </div>
}

// Such as "4 tasks, 1 not estimated".
pub fn task_count(plan: ShownPlan) -> Text {
  counted = plan.tasks.size.with_noun("task", "tasks")
  unknown = plan.tasks.count(task => task.effort is :not_estimated)
  if unknown == 0 { counted } else { "{counted}, {unknown} not estimated" }
}
