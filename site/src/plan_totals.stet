// How a total is shown, and whether it fits, for a plan or for one of its rows.
import ../../share/days { Days, Hundredths }
import ../../share/totals { Fit, Total }
import ../../src/plans { ShownPlan }

pub view FitBadge(fit: Fit) {
  <span
    class="badge"
    class.success={fit is :fits}
    class.warning={fit is :might_fit}
    class.danger={fit is :doesnt_fit}
  >
    {fit.label}
  </span>
}

pub view Tally(total: Total, available: Days) {
  <div>
    <div class="tally">
      <strong>{total.words()}</strong>
      <FitBadge fit={total.fit(available)}/>
    </div>
    <Gauge total={total} available={available}/>
  </div>
}

// A bar that's solid as far as the low end, and pale from there to the high end. The line for the
// days available is always halfway, so it runs straight down a list.
pub view Gauge(total: Total, available: Days) {
  live low = percent_at(total.low, available)
  live high = total.high.map(days => percent_at(days, available)) else 100.0

  <div class="gauge" data-verdict={total.fit(available).name} aria-hidden="true">
    <div class="track">
      <div class="least" style.width="{@low}%"></div>
      <div class="most" class.open={total.high is none} style.width="{@high - @low}%"></div>
    </div>
    <div class="limit"></div>
  </div>
}

// Anything over twice the days available runs to the edge.
fn percent_at(days: Hundredths, available: Days) -> F64 {
  min(50.0 * F64(days.units) / F64(available.units), 100.0)
}

// Such as "4 tasks, 1 not estimated".
pub fn task_count(plan: ShownPlan) -> Text {
  counted = plan.tasks.size.with_noun("task", "tasks")
  unknown = plan.tasks.count(task => task.effort is :not_estimated)
  if unknown == 0 { counted } else { "{counted}, {unknown} not estimated" }
}
