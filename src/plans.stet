// Plans, which show how many of the team's tasks fit in the days available.
import calls { Edit, Seen }
import server/backend { Staff, Tx, User }
import ../share/days { Days }
import ../share/totals { Effort, Fit, Total }
import ./access
import ./results
import ./state { Placement, Placements, Plan, PlanName, Round, State }

// What a lead writes about a plan. It has the same fields as a saved `Plan` today, but Stet keeps a
// row off the wire, so that a field that's added there isn't shown to a caller or set by one.
pub data Details { name: PlanName, available: Days }

fn Details.new(plan: Plan) -> Details { Details { name: plan.name, available: plan.available } }

fn Details.saved(self) -> Plan { Plan { name: @name, available: @available } }

// A task's id is its round's.
pub data PlannedTask { key id: Text, title: Text, effort: Effort }

pub data ShownPlan {
  key id: Text,
  details: Details,
  tasks: List<PlannedTask>,
  total: Total,
  verdict: Fit,  // Replies have always called it this. It's unrelated to comparing.Verdict.
}

fn planned_task(db: State, user: User, id: Str, round: Round) -> PlannedTask {
  effort: Effort = if round.stage is :open(_) {
    :not_estimated
  } else if round.took is some(days) {
    :took(days)
  } else if results.planning_range(db, user, id) is some(range) {
    :estimated(range)
  } else {
    :not_estimated
  }

  PlannedTask { id, title: round.title, effort }
}

fn tasks_of(db: State, user: User, plan_id: Str) -> List<PlannedTask> {
  claim result.map(task => task.id) == access.placements(db, plan_id).map(it => it.0)

  access.planned_rounds(db, plan_id).map(((id, round)) => planned_task(db, user, id, round))
}

fn shown(db: State, user: User, id: Str, plan: Plan) -> ShownPlan {
  claim result.id == id and result.details == Details { name: plan.name, available: plan.available }
  claim has_its_tasks(db, result)
  claim every task in result.tasks { counts_rightly(db, user, task) }
  claim totals.is_sum_of(result.total, result.tasks.map(task => task.effort))
  claim result.verdict == result.total.fit(plan.available)
  claim if result.verdict is :fits { fits_at_worst(result.tasks, plan.available) }

  tasks = tasks_of(db, user, id)
  total = totals.total_of(tasks.map(task => task.effort))
  ShownPlan { id, details: Details(plan), tasks, total, verdict: total.fit(plan.available) }
}

// Gives the newest first.
export query list(user: User, db: State) -> List<ShownPlan> {
  claim succeeds
    and result == db.plans.entries().reversed().map(((id, plan)) => shown(db, user, id, plan))

  access.plans(db, user).map(((id, plan)) => shown(db, user, id, plan))
}

export query one(user: User, db: State, id: Text) -> ShownPlan {
  claim match db.plans.row(id) {
    some(plan) => succeeds and result == shown(db, user, id, plan)
    none => fails
  }

  shown(db, user, id, access.plan(db, id))
}

pub data PlanLink { id: Text, name: Text }

fn plan_of(db: State, round_id: Str) -> PlanLink? {
  (id, plan) = try access.plan_with(db, round_id)
  PlanLink { id, name: plan.name }
}

// It's none if the round is in no plan.
export query of_round(_: User, db: State, round_id: Text) -> PlanLink? {
  _ = access.round(db, round_id)
  plan_of(db, round_id)
}

// A task that could be added to a plan, and the one that it would leave.
pub data Candidate { task: PlannedTask, leaving: PlanLink? }

// Gives every round that isn't in this plan, the latest to be posted first.
export query candidates(lead: Staff, db: State, id: Text) -> List<Candidate> {
  all_tasks(db, User.of_staff(lead))
    .map(task => Candidate { task, leaving: plan_of(db, task.id) })
    .filter(candidate => candidate.leaving?.id != id)
}

fn all_tasks(db: State, user: User) -> List<PlannedTask> {
  access.rounds(db, user).map(((id, round)) => planned_task(db, user, id, round))
}

// Returns the plan's id.
export mutation create(_: Staff, edit db: State, edit tx: Tx, details: Details) -> Text {
  id = tx.new_id()
  db.plans.insert(id, details.saved())
  id
}

export mutation update(_: Staff, edit db: State, id: Text, change: Edit<Details>) -> Details {
  details = change.over(Details(access.plan(db, id)))
  db.plans.put(id, details.saved())
  details
}

// What would be lost with a plan. Its totals can change harmlessly while a lead decides.
pub data Outline { id: Text, details: Details, task_ids: List<Text> }

export mutation delete(_: Staff, edit db: State, seen: Seen<Outline>) {
  // Its tasks are left in no plan, and nothing else changes.
  claim if succeeds {
    identical(db, State { ..old db, plans: db.plans, placements: db.placements })
      and db.plans.row(seen.value.id) is none
      and db.plans.differs_only_at(old db.plans, seen.value.id)
  }

  claim if succeeds {
    every task: Text {
      db.placements.row(task)
        == if is_in(old db, seen.value.id, task) { none } else { (old db).placements.row(task) }
    }
  }

  id = seen.value.id
  task_ids = access.placements(db, id).map(it => it.0)
  seen.check_unchanged(Outline { id, details: Details(access.plan(db, id)), task_ids })
  empty_plan(edit db.placements, id)
  db.plans.remove(id)
}

fn empty_plan(edit placements: Placements, id: Str) {
  claim placements.count_by(it => it.by_plan, id) == 0
  claim every task: Text {
    placements.row(task)
      == if (old placements).row(task)?.plan_id == id { none } else { (old placements).row(task) }
  }

  tasks = placements.all_with_key(it => it.by_plan, id).keys()
  for done, round_id in tasks {
    invariant every task: Text {
      placements.row(task)
        == if tasks[..done].has(task) { none } else { (old placements).row(task) }
    }

    placements.remove(round_id)
  }
}

// Puts a task at the end of a plan. `leaving` is the plan that the lead was shown it would leave.
export mutation add_task(_: Staff, edit db: State, id: Text, round_id: Text, leaving: Text?) {
  spec was_in = old db.placements.row(round_id)?.plan_id

  // A task never leaves a plan that the lead wasn't shown.
  claim succeeds
    == (old db.plans.row(id) is not none
      and old db.rounds.row(round_id) is not none
      and (was_in is none or (was_in == leaving and was_in != id)))

  claim if succeeds {
    is_in(db, id, round_id)
      and is_last(db, id, round_id)
      and db.placements.differs_only_at(old db.placements, round_id)
  }

  _ = (access.plan(db, id), access.round(db, round_id))
  if access.placement_of(db, round_id)?.plan_id is some(current) {
    if current == id { fail calls.invalid("That task is already in this plan.") }
    if current != leaving {
      name = access.plan(db, current).name
      fail calls.invalid(
        "That task is now in “{name}”, so it wasn't moved. Add it again if you want it here."
      )
    }
  }

  db.placements.put(round_id, Placement { plan_id: id, position: end_of(db, id) })
}

const has_left = "That task is no longer in this plan."

export mutation remove_task(_: Staff, edit db: State, id: Text, round_id: Text) {
  claim succeeds == is_in(old db, id, round_id)
  claim if succeeds {
    db.placements.row(round_id) is none
      and db.placements.differs_only_at(old db.placements, round_id)
  }

  if position_in(db, id, round_id) is none { fail calls.invalid(has_left) }
  db.placements.remove(round_id)
}

// Puts a task just above another, or else at the end. That still makes sense if another lead has
// changed the rest of the plan meanwhile.
export mutation move_task(_: Staff, edit db: State, id: Text, round_id: Text, above: Text?) {
  claim succeeds == (is_in(old db, id, round_id) and is_in(old db, id, above else round_id))

  // No task joins or leaves a plan.
  claim every task: Text {
    db.placements.row(task)?.plan_id == (old db).placements.row(task)?.plan_id
  }

  // The plan's other tasks keep their order, and it goes above just those from `above` down.
  claim if succeeds {
    every first: Text {
      every second: Text {
        if first != round_id
            and second != round_id
            and is_in(db, id, first)
            and is_in(db, id, second) {
          is_above(db, first, second) == is_above(old db, first, second)
        }
      }
    }
  }

  claim if succeeds {
    every other: Text {
      if other != round_id and is_in(db, id, other) {
        is_above(db, round_id, other) == (above is some(next) and not is_above(old db, other, next))
          and is_above(db, other, round_id) != is_above(db, round_id, other)
      }
    }
  }

  if position_in(db, id, round_id) is none { fail calls.invalid(has_left) }
  position = match above {
    none => end_of(db, id)
    some(next) => position_in(db, id, next)
      else fail calls.invalid("The task that you put it above is no longer in this plan.")
  }

  make_room(edit db.placements, id, position)
  db.placements.put(round_id, Placement { plan_id: id, position })
}

// Frees a position in a plan, by pushing down whatever is there or below.
fn make_room(edit placements: Placements, id: Str, position: Int) {
  claim every task: Text {
    is_pushed((old placements).row(task), placements.row(task), id, position)
  }

  tasks = placements.all_with_key(it => it.by_plan, id).keys()
  for done, round_id in tasks {
    invariant every task: Text {
      if tasks[..done].has(task) {
        is_pushed((old placements).row(task), placements.row(task), id, position)
      } else {
        placements.row(task) == (old placements).row(task)
      }
    }

    _ = placements.update(round_id, it => {
      if it.position >= position { it.position += 1 }
    })
  }
}

// It's none unless the task is in that plan.
fn position_in(db: State, plan_id: Str, round_id: Str) -> Int? {
  placement = try access.placement_of(db, round_id)
  if placement.plan_id == plan_id { placement.position } else { none }
}

// A position below all of a plan's tasks.
fn end_of(db: State, plan_id: Str) -> Int {
  access.placements(db, plan_id).map(((_, it)) => it.position + 1).max() else 0
}

// A plan depends on the entries only through access.stet. privacy.stet builds on this.
pub proof fn same_plans(first: State, second: State, user: User) {
  require access.look_alike(first, second, user)

  // Unlike the results, it also reads these two tables.
  require identical(first.plans, second.plans) and identical(first.placements, second.placements)

  claim every id: Text {
    every round: Round {
      identical(planned_task(first, user, id, round), planned_task(second, user, id, round))
    }
  }

  claim every id: Text {
    if tasks_of(first, user, id) returns tasks {
      if tasks_of(second, user, id) returns others { identical(tasks, others) }
    }
  }

  claim identical(all_tasks(first, user), all_tasks(second, user))

  results.same_results(first, second, user)
}

// ## The terms that the claims use

spec fn is_in(db: State, plan_id: Str, round_id: Str) -> Bool {
  db.placements.row(round_id)?.plan_id == plan_id
}

spec fn is_above(db: State, first: Str, second: Str) -> Bool {
  (some(upper), some(lower)) =
    (db.placements.row(first), db.placements.row(second)) else return false
  upper.position < lower.position
}

spec fn is_pushed(was: Placement?, now: Placement?, plan_id: Str, from: Int) -> Bool {
  (some(before), some(after)) = (was, now) else return was is none and now is none
  after.plan_id == before.plan_id
    and after.position
      == before.position + Int(before.plan_id == plan_id and before.position >= from)
}

spec fn is_last(db: State, plan_id: Str, round_id: Str) -> Bool {
  every other: Text {
    if other != round_id and is_in(db, plan_id, other) { is_above(db, other, round_id) }
  }
}

// Whether it lists each of that plan's tasks once, from the top down, and no others.
spec fn has_its_tasks(db: State, plan: ShownPlan) -> Bool {
  plan.tasks.all_distinct(task => task.id)
    and (every id: Text {
      plan.tasks.any(task => task.id == id) == is_in(db, plan.id, id)
    })
    and every i in 1..plan.tasks.size { not is_above(db, plan.tasks[i].id, plan.tasks[i - 1].id) }
}

spec fn counts_rightly(db: State, user: User, task: PlannedTask) -> Bool {
  round = db.rounds.row(task.id) else return false
  if round.stage is :open(_) { return task.effort is :not_estimated }
  match task.effort {
    :took(days) => round.took == days
    :estimated(range) => round.took is none and results.planning_range(db, user, task.id) == range
    :not_estimated => round.took is none and results.planning_range(db, user, task.id) is none
  }
}

// Whether the tasks would fit with every one at the top of what it counts for.
spec fn fits_at_worst(tasks: [PlannedTask], available: Days) -> Bool {
  tasks.all(task => totals.top_of(task.effort) is not none)
    and tasks.sum(task => totals.top_of(task.effort) else 0) <= available.units
}
