// Plans, which show how many of the team's tasks fit in the days available.
import calls { Edit, Seen }
import server/backend { Staff, Tx, User }
import ../share/days { Days }
import ./access
import ./state { Plan, PlanName, State }

// What a lead writes about a plan.
pub data Details { name: PlanName, available: Days }

fn Details.new(plan: Plan) -> Details { Details { name: plan.name, available: plan.available } }

fn Details.saved(self) -> Plan { Plan { name: @name, available: @available } }

pub data ShownPlan { key id: Text, details: Details }

fn shown(id: Str, plan: Plan) -> ShownPlan { ShownPlan { id, details: Details(plan) } }

// Gives the newest first.
export query list(user: User, db: State) -> List<ShownPlan> {
  access.plans(db, user).map(((id, plan)) => shown(id, plan))
}

export query one(_: User, db: State, id: Text) -> ShownPlan { shown(id, access.plan(db, id)) }

// Returns the plan's id.
export mutation create(_: Staff, edit db: State, edit tx: Tx, details: Details) -> Text {
  id = tx.new_id()
  db.plans.insert(id, details.saved())
  id
}

export mutation update(_: Staff, edit db: State, id: Text, change: Edit<Details>) -> Details {
  details = change.over(Details(access.plan(db, id)))
  db.plans.put(id, details.saved())
  details
}

export mutation delete(_: Staff, edit db: State, seen: Seen<ShownPlan>) {
  id = seen.value.id
  seen.check_unchanged(shown(id, access.plan(db, id)))
  db.plans.remove(id)
}
