// Who may see what. Queries and mutations get their rows from these functions, and don't test the
// user themselves. What only a lead may do takes a `Staff`, which the server checks.

import calls
import server/backend { Staff, User }
import ./state { FinishedTask, Round, State }

// Everyone on the team may see the whole shelf.
pub fn finished_tasks(db: State, _user: User) -> List<(Text, FinishedTask)> {
  db.shelf.all().to_list()
}

pub fn finished_task(db: State, _lead: Staff, id: Str) -> FinishedTask {
  db.shelf.get(id) else fail calls.not_found("That task has been taken off the shelf.")
}

// Everyone on the team may see every round.
pub fn round(db: State, id: Str) -> Round {
  db.rounds.get(id) else fail calls.not_found("There's no such round. It may have been deleted.")
}

// Gives the one that has waited longest first.
pub fn open_rounds(db: State, _user: User) -> List<(Text, Round)> {
  db.rounds.all_by(it => it.open).to_list()
}
