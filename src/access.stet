// Who may see what. Queries and mutations get their rows from these functions, and don't test the
// user themselves. What only a lead may do takes a `Staff`, which the server checks.
//
// There are two exceptions. People's names are no secret, and account.stet looks after them. And a
// mutation goes straight to a table for the rows that it's about to edit or remove.

import calls
import server/backend { Staff, User }
import server/private_rows { Private }
import ../share/comparing { Reference }
import ./state { Estimate, FinishedTask, Note, Placement, Plan, Round, State }

// Everyone on the team may see the whole shelf.
pub fn finished_tasks(db: State, _user: User) -> List<(Text, FinishedTask)> {
  db.shelf.all().to_list()
}

pub fn finished_task(db: State, _lead: Staff, id: Str) -> FinishedTask {
  db.shelf.get(id) else fail calls.not_found("That task has been taken off the shelf.")
}

// Everyone on the team may see every round.
pub fn round(db: State, id: Str) -> Round {
  db.rounds.get(id) else fail calls.not_found("There's no such round. It may have been deleted.")
}

pub fn is_closed(db: State, round_id: Str) -> Bool {
  db.rounds.get(round_id)?.stage is some(:closed(_))
}

pub fn round_count(db: State) -> Size { db.rounds.size() }

// Gives the latest to be posted first.
pub fn rounds(db: State, _user: User) -> List<(Text, Round)> {
  db.rounds.all().to_list().reversed()
}

// Gives the one that has waited longest first.
pub fn open_rounds(db: State, _user: User) -> List<(Text, Round)> {
  db.rounds.all_by(it => it.open).to_list()
}

// Gives the latest to close first.
pub fn closed_rounds(db: State, _user: User, limit: Size) -> List<(Text, Round)> {
  db.rounds.all_by(it => it.closed).reversed().limit(limit).to_list()
}

// Everyone on the team may see every plan.
pub fn plan(db: State, id: Str) -> Plan {
  db.plans.get(id) else fail calls.not_found("There's no such plan. It may have been deleted.")
}

// Gives the newest first.
pub fn plans(db: State, _user: User) -> List<(Text, Plan)> { db.plans.all().to_list().reversed() }

// It's none if the round is in no plan.
pub fn placement_of(db: State, round_id: Str) -> Placement? { db.placements.get(round_id) }

// The id of the plan that a round is in, and that plan.
pub fn plan_with(db: State, round_id: Str) -> (Text, Plan)? {
  id = try placement_of(db, round_id)?.plan_id
  (id, db.plans.get(id) else panic("no task is in a deleted plan"))
}

// A plan's tasks, by their rounds' ids, from the top down.
pub fn placements(db: State, plan_id: Str) -> List<(Text, Placement)> {
  claim every id: Text {
    result.any(it => it.0 == id) == (db.placements.row(id)?.plan_id == plan_id)
  }

  claim result.all_distinct(it => it.0)
  claim every (id, placement) in result { db.placements.row(id) == placement }
  claim every i in 1..result.size { result[i - 1].1.position <= result[i].1.position }

  db.placements
    .all_with_key(it => it.by_plan, plan_id)
    .to_list()
    .sorted_by(((_, it)) => it.position)
}

pub fn planned_rounds(db: State, plan_id: Str) -> List<(Text, Round)> {
  placements(db, plan_id)
    .map(((id, _)) => (id, db.rounds.get(id) else panic("no deleted round is in a plan")))
}

// The tasks to compare with. Whatever changes an answer begins here, so a late one is refused.
pub fn open_shelf(db: State, round_id: Str) -> List<Reference> {
  :open(shelf) = round(db, round_id).stage
    else fail calls.invalid("This round has closed, so answers can no longer be changed.")
  shelf
}

// The only way to look inside an estimate. It's none if there's none that `user` may see.
// A withdrawn note stays saved, for its writer to hand in again. After the close nobody gets it.
pub fn estimate(db: State, user: User, round_id: Str, person_id: Str) -> Estimate? {
  claim if result is not none {
    person_id == user.id or db.rounds.row(round_id)?.stage is some(:closed(_))
  }

  // And nothing that they may see is held back.
  claim if db.entries.row((round_id, person_id))?.estimate.owner == person_id {
    result is not none
      or (person_id != user.id and db.rounds.row(round_id)?.stage is not some(:closed(_)))
  }

  // Nobody gets another person's note unless the round has closed with that person done.
  claim if result is some(found) and person_id != user.id and found.note != "" {
    db.rounds.row(round_id)?.stage is some(:closed(_))
      and db.entries.row((round_id, person_id))?.is_done == true
  }

  // What it gives is just what that person saved in that round, less a note that wasn't handed in
  // when it closed.
  spec saved = db.entries.row((round_id, person_id))?.estimate.value
  claim if result is some(found) {
    if closed_before_done(db, round_id, person_id) {
      found.note == ""
        and any note: Note { saved == Private(person_id, Estimate { ..found, note }) }
    } else {
      saved == Private(person_id, found)
    }
  }

  is_revealed = is_closed(db, round_id)
  if person_id != user.id and not is_revealed { return none }
  entry = try db.entries.get((round_id, person_id))
  found = try entry.estimate.value.read(private_rows.read_as(person_id))
  if is_revealed and not entry.is_done {
    return Estimate { answers: found.answers, is_complete: found.is_complete }
  }

  found
}

spec fn closed_before_done(db: State, round_id: Str, person_id: Str) -> Bool {
  db.rounds.row(round_id)?.stage is some(:closed(_))
    and db.entries.row((round_id, person_id))?.is_done == false
}

pub fn own_estimate(db: State, user: User, round_id: Str) -> Estimate {
  // People carry on from what they saved themselves, or else start with nothing.
  claim match db.entries.row((round_id, user.id)) {
    some(entry) => entry.estimate.owner != user.id
      or closed_before_done(db, round_id, user.id)
      or entry.estimate.value == Private(user.id, result)
    none => result == Estimate {}
  }

  estimate(db, user, round_id, user.id) else Estimate {}
}

// Whether nobody has begun the round. Someone who took every answer back has still begun.
pub fn is_unanswered(db: State, round_id: Str) -> Bool { db.entries.count_under(round_id) == 0 }

// The ids of everyone who has begun a round, whatever has become of their accounts since.
pub fn entrants(db: State, round_id: Str) -> List<Text> {
  claim every id: Text {
    result.has(id) == (db.entries.row((round_id, id)) is not none)
  }

  claim result.all_distinct(id => id)
  claim identical(result, ids_under(db, round_id)) by {
    same_members_sorted(result, ids_under(db, round_id), (a, b) => a < b)
  }

  db.entries.keys_in(:under(round_id)).map(((_, person_id)) => person_id)
}

pub spec fn ids_under(db: State, round_id: Str) -> List<Text> {
  claim every id: Text {
    result.has(id) == (db.entries.row((round_id, id)) is not none)
  }

  claim result.strictly_sorted((a, b) => a < b)

  db.entries.entries().filter(((key, _)) => key.0 == round_id).map(((key, _)) => key.1)
}

pub type Progress = not_started | comparing | done

// This is all that others may know of someone's part in an open round.
pub fn progress(db: State, round_id: Str, person_id: Str) -> Progress {
  entry = db.entries.get((round_id, person_id)) else return :not_started
  if entry.is_done { :done } else { :comparing }
}

// Whether two states have the same rounds, names and entrants, and show `user` the same estimates.
// They may differ in what's hidden from them. Each file's lemma for privacy.stet starts from this.
pub spec fn look_alike(first: State, second: State, user: User) -> Bool {
  identical(first.rounds, second.rounds)
    and identical(first.names, second.names)
    and (every id: Text { identical(ids_under(first, id), ids_under(second, id)) })
    and every id: Text {
      every person: Text {
        identical(estimate(first, user, id, person), estimate(second, user, id, person))
      }
    }
}
