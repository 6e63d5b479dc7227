// The shelf of finished tasks, which new work is compared with.
import calls { Edit, Seen }
import fields
import server/backend { Staff, Tx, User }
import ../share/days { Days }
import ./access
import ./state { FinishedTask, Round, State }

pub type Title = state.Title
pub type Note = state.Note

// A finished task as the page has it. `FinishedTask` says why it's a type of its own.
pub data Task { title: Title, days: Days, note: Note = "" }

fn Task.new(saved: FinishedTask) -> Task {
  Task { title: saved.title, days: saved.days, note: saved.note }
}

fn Task.saved(self) -> FinishedTask { FinishedTask { title: @title, days: @days, note: @note } }

pub data Shelved { key id: Text, task: Task }

pub Shelved is fields.Fields

// Gives the shortest task first.
export query list(user: User, db: State) -> List<Shelved> {
  tasks = access.finished_tasks(db, user).map(((id, saved)) => Shelved { id, task: Task(saved) })
  tasks.sorted_by(it => it.task.days)
}

export mutation add(_: Staff, edit db: State, edit tx: Tx, task: Task) {
  db.shelf.insert(tx.new_id(), task.saved())
}

export mutation add_all(_: Staff, edit db: State, edit tx: Tx, tasks: List<Task>) {
  for task in tasks { db.shelf.insert(tx.new_id(), task.saved()) }
}

export mutation update(lead: Staff, edit db: State, id: Text, change: Edit<Task>) -> Task {
  task = change.over(Task(access.finished_task(db, lead, id)))
  db.shelf.put(id, task.saved())
  _ = db.rounds.update(id, round => { round.took = task.days })  // if it was estimated here
  task
}

export mutation remove(lead: Staff, edit db: State, seen: Seen<Shelved>) {
  id = seen.value.id
  seen.check_unchanged(Shelved { id, task: Task(access.finished_task(db, lead, id)) })
  take_off(edit db, id)
}

// If the task came from a round, that keeps its words, since it may come back.
fn take_off(edit db: State, id: Str) {
  task = db.shelf.get(id) else return
  _ = db.rounds.update(id, round => { round.left_shelf_as = task.wording() })
  db.shelf.remove(id)
}

// Records the days that a closed round's task took, which puts it on the shelf. Clearing them takes
// it off again. A correction doesn't bring back a task that a lead has removed.
export mutation record_days(
  _: Staff,
  edit db: State,
  round_id: Text,
  change: Edit<Days?>,
) -> Days? {
  spec was = (old db).rounds.row(round_id)

  // A task comes back with the words that it left with, and otherwise has its round's.
  claim if succeeds and was is some(before) and before.took is none and result is some(days) {
    db.shelf.row(round_id) == match before.left_shelf_as {
      some(left) => FinishedTask { title: left.title, days, note: left.note }
      none => FinishedTask { title: before.title, days, note: before.details }
    }
  }

  // Correcting the days changes no words.
  claim if succeeds and was?.took is not none and result is not none {
    db.shelf.row(round_id)?.wording() == (old db).shelf.row(round_id)?.wording()
  }

  round = access.round(db, round_id)
  if round.stage is :open(_) {
    fail calls.invalid("Close the round before you say how long it took.")
  }

  took = change.over(round.took)
  db.rounds.put(round_id, Round { ..round, took })
  match took {
    none => take_off(edit db, round_id)
    some(days) if round.took is none => db.shelf.put(round_id, round.task_wording().with_days(days))
    some(days) => _ = db.shelf.update(round_id, task => { task.days = days })
  }

  took
}
