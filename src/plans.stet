// Plans, which show how many of the team's tasks fit in the days available.
import calls { Edit, Seen }
import server/backend { Staff, Tx, User }
import ../share/days { Days }
import ../share/totals { Effort, Total, Verdict }
import ./access
import ./results
import ./state { Placement, Plan, PlanName, State }

// What a lead writes about a plan.
pub data Details { name: PlanName, available: Days }

fn Details.new(plan: Plan) -> Details { Details { name: plan.name, available: plan.available } }

fn Details.saved(self) -> Plan { Plan { name: @name, available: @available } }

// A task's id is its round's.
pub data PlannedTask { key id: Text, title: Text, effort: Effort }

pub data ShownPlan {
  key id: Text,
  details: Details,
  tasks: List<PlannedTask>,
  total: Total,
  verdict: Verdict,
}

fn planned_task(db: State, user: User, id: Str) -> PlannedTask {
  round = db.rounds.get(id) else panic("no deleted round is in a plan")
  effort: Effort = if round.stage is :open(_) {
    :not_estimated
  } else if round.took is some(days) {
    :took(days)
  } else if results.planning_range(db, user, id) is some(range) {
    :estimated(range)
  } else {
    :not_estimated
  }

  PlannedTask { id, title: round.title, effort }
}

fn shown(db: State, user: User, id: Str, plan: Plan) -> ShownPlan {
  tasks = access.placements(db, id).map(((round_id, _)) => planned_task(db, user, round_id))
  total = totals.total_of(tasks.map(task => task.effort))
  ShownPlan { id, details: Details(plan), tasks, total, verdict: total.verdict(plan.available) }
}

// Gives the newest first.
export query list(user: User, db: State) -> List<ShownPlan> {
  access.plans(db, user).map(((id, plan)) => shown(db, user, id, plan))
}

export query one(user: User, db: State, id: Text) -> ShownPlan {
  shown(db, user, id, access.plan(db, id))
}

pub data PlanLink { id: Text, name: Text }

fn plan_of(db: State, round_id: Str) -> PlanLink? {
  id = try db.placements.get(round_id)?.plan_id
  PlanLink { id, name: db.plans.get(id)?.name else panic("no task is in a deleted plan") }
}

// It's none if the round is in no plan.
export query of_round(_: User, db: State, round_id: Text) -> PlanLink? {
  _ = access.round(db, round_id)
  plan_of(db, round_id)
}

// A task that could be added to a plan, and the one that it would leave.
pub data Candidate { task: PlannedTask, leaving: PlanLink? }

// Gives every round that isn't in this plan, the latest to be posted first.
export query candidates(lead: Staff, db: State, id: Text) -> List<Candidate> {
  user = User.of_staff(lead)
  others = access.round_ids(db, user).filter(round_id => position_in(db, id, round_id) is none)
  others.map(round_id => Candidate {
    task: planned_task(db, user, round_id),
    leaving: plan_of(db, round_id),
  })
}

// Returns the plan's id.
export mutation create(_: Staff, edit db: State, edit tx: Tx, details: Details) -> Text {
  id = tx.new_id()
  db.plans.insert(id, details.saved())
  id
}

export mutation update(_: Staff, edit db: State, id: Text, change: Edit<Details>) -> Details {
  details = change.over(Details(access.plan(db, id)))
  db.plans.put(id, details.saved())
  details
}

export mutation delete(lead: Staff, edit db: State, seen: Seen<ShownPlan>) {
  id = seen.value.id
  seen.check_unchanged(shown(db, User.of_staff(lead), id, access.plan(db, id)))
  for round_id in db.placements.all_with_key(it => it.by_plan, id).keys() {
    db.placements.remove(round_id)
  }

  db.plans.remove(id)
}

// Puts a task at the end of a plan. `leaving` is the plan that the lead was shown it would leave.
export mutation add_task(_: Staff, edit db: State, id: Text, round_id: Text, leaving: Text?) {
  _ = (access.plan(db, id), access.round(db, round_id))
  if db.placements.get(round_id)?.plan_id is some(current) {
    if current == id { fail calls.invalid("That task is already in this plan.") }
    if current != leaving {
      name = access.plan(db, current).name
      fail calls.invalid(
        "That task is now in “{name}”, so it wasn't moved. Add it again if you want it here."
      )
    }
  }

  db.placements.put(round_id, Placement { plan_id: id, position: end_of(db, id) })
}

const has_left = "That task is no longer in this plan."

export mutation remove_task(_: Staff, edit db: State, id: Text, round_id: Text) {
  if position_in(db, id, round_id) is none { fail calls.invalid(has_left) }
  db.placements.remove(round_id)
}

// Puts a task just above another, or else at the end. That still makes sense if another lead has
// changed the rest of the plan meanwhile.
export mutation move_task(_: Staff, edit db: State, id: Text, round_id: Text, above: Text?) {
  if position_in(db, id, round_id) is none { fail calls.invalid(has_left) }
  position = match above {
    none => end_of(db, id)
    some(next) => position_in(db, id, next)
      else fail calls.invalid("The task that you put it above is no longer in this plan.")
  }

  for (other, placement) in access.placements(db, id) {
    if placement.position >= position {
      db.placements.put(other, Placement { ..placement, position: placement.position + 1 })
    }
  }

  db.placements.put(round_id, Placement { plan_id: id, position })
}

// It's none unless the task is in that plan.
fn position_in(db: State, plan_id: Str, round_id: Str) -> Int? {
  placement = try db.placements.get(round_id)
  if placement.plan_id == plan_id { placement.position } else { none }
}

// A position below all of a plan's tasks.
fn end_of(db: State, plan_id: Str) -> Int {
  access.placements(db, plan_id).map(((_, it)) => it.position + 1).max() else 0
}
