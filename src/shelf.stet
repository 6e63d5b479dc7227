// The shelf of finished tasks, which new work is compared with.
import calls { Edit, Seen }
import fields
import server/backend { Staff, Tx, User }
import ../share/days { Days }
import ./access
import ./state { FinishedTask, Round, State }

pub type Title = state.Title
pub type Note = state.Note

// A finished task as the page has it.
pub data Task { title: Title, days: Days, note: Note = "" }

pub data Shelved { key id: Text, task: Task }

pub Shelved is fields.Fields

pub fn shown(id: Str, saved: FinishedTask) -> Shelved {
  Shelved { id, task: Task { title: saved.title, days: saved.days, note: saved.note } }
}

fn Task.saved(self) -> FinishedTask { FinishedTask { title: @title, days: @days, note: @note } }

// Gives the shortest task first.
export query list(user: User, db: State) -> List<Shelved> {
  tasks = access.finished_tasks(db, user).map(((id, saved)) => shown(id, saved))
  tasks.sorted_by(it => it.task.days)
}

export mutation add(_: Staff, edit db: State, edit tx: Tx, task: Task) {
  db.shelf.insert(tx.new_id(), task.saved())
}

export mutation add_all(_: Staff, edit db: State, edit tx: Tx, tasks: List<Task>) {
  for task in tasks { db.shelf.insert(tx.new_id(), task.saved()) }
}

export mutation update(lead: Staff, edit db: State, id: Text, change: Edit<Task>) -> Task {
  task = change.over(shown(id, access.finished_task(db, lead, id)).task)
  db.shelf.put(id, task.saved())
  _ = db.rounds.update(id, round => { round.took = task.days })  // if it was estimated here
  task
}

export mutation remove(lead: Staff, edit db: State, seen: Seen<Shelved>) {
  id = seen.value.id
  seen.check_unchanged(shown(id, access.finished_task(db, lead, id)))
  db.shelf.remove(id)
}

// Records the days that a closed round's task took, which puts it on the shelf. Clearing them takes
// it off again. A correction doesn't bring back a task that a lead has removed.
export mutation record_days(
  _: Staff,
  edit db: State,
  round_id: Text,
  change: Edit<Days?>,
) -> Days? {
  round = access.round(db, round_id)
  if round.stage is :open(_) {
    fail calls.invalid("Close the round before you say how long it took.")
  }

  took = change.over(round.took)
  match took {
    none => db.shelf.remove(round_id)
    some(days) if round.took is none =>
      db.shelf.put(round_id, FinishedTask { title: round.title, days, note: round.details })
    some(days) => _ = db.shelf.update(round_id, task => { task.days = days })
  }

  db.rounds.put(round_id, Round { ..round, took })
  took
}
