// Proves that no reply depends on what's in someone else's estimate while its round is open, or
// ever on a note that they've withdrawn.
// Each function makes one export's call twice, with that estimate and with any other in its place.
// Nothing calls them. Add one for each new export that reads `db.entries` or runs a round.
import calls { Edit, Seen }
import server/backend { Staff, Tx, User }
import server/members { Member }
import server/private_rows { Private }
import ../share/comparing { Verdict }
import ../share/days { Days }
import ../share/ranges { Range }
import ./access
import ./estimates { Question }
import ./plans { Outline }
import ./results
import ./rounds { Brief, PostedRound }
import ./search
import ./shelf
import ./state { Entry, Estimate, Note, State }
import ./team

// Any answers and note that someone might have given in place of their real ones. If
// `estimate` differs from the real one only in its note, `real_note` is what that was.
pub data Swap { round_id: Text, person_id: Text, estimate: Estimate, real_note: Note }

pub type Proved = ProofOnly<Bool>

// ## Queries that look inside no estimate but the caller's

pub fn shelf_list(db: State, user: User, swap: Swap) -> Proved fails nothing {
  claim result

  reads_alike(db, swapped(db, user.id, swap), it => shelf.list(user, it))
}

pub fn list_open(db: State, user: User, swap: Swap) -> Proved fails nothing {
  claim result

  reads_alike(db, swapped(db, user.id, swap), it => rounds.list_open(user, it))
}

pub fn one_round(db: State, user: User, swap: Swap, id: Text) -> Proved fails nothing {
  claim result

  reads_alike(db, swapped(db, user.id, swap), it => rounds.one(user, it, id))
}

pub fn can_reword(db: State, lead: Staff, swap: Swap, id: Text) -> Proved fails nothing {
  claim result

  reads_alike(db, swapped(db, lead.id, swap), it => rounds.can_reword(lead, it, id))
}

pub fn mine(db: State, user: User, swap: Swap, id: Text) -> Proved fails nothing {
  claim result

  reads_alike(db, swapped(db, user.id, swap), it => estimates.mine(user, it, id))
}

pub fn progress(db: State, user: User, swap: Swap, accounts: [Member], id: Text) -> Proved
    fails nothing {
  claim result

  reads_alike(db, swapped(db, user.id, swap), it => team.teammates(it, accounts, id))
}

pub fn plan_of_round(db: State, user: User, swap: Swap, id: Text) -> Proved fails nothing {
  claim result

  reads_alike(db, swapped(db, user.id, swap), it => plans.of_round(user, it, id))
}

// ## Queries that go through everyone's estimates
// Each needs the lemma from its own file, which says that states that look alike read the same.

pub fn of_round(db: State, user: User, swap: Swap, id: Text) -> Proved fails nothing {
  claim result

  other = swapped_alike(db, user, swap)
  proof results.same_results(db, other, user)
  reads_alike(db, other, it => results.of_round(user, it, id))
}

pub fn latest(db: State, user: User, swap: Swap) -> Proved fails nothing {
  claim result

  other = swapped_alike(db, user, swap)
  proof results.same_results(db, other, user)
  reads_alike(db, other, it => results.latest(user, it))
}

pub fn history(db: State, user: User, swap: Swap) -> Proved fails nothing {
  claim result

  other = swapped_alike(db, user, swap)
  proof results.same_results(db, other, user)
  reads_alike(db, other, it => results.history(user, it))
}

pub fn find(db: State, user: User, swap: Swap, typed: Text) -> Proved fails nothing {
  claim result

  other = swapped_alike(db, user, swap)
  proof search.same_search(db, other, user, typed)
  reads_alike(db, other, it => search.find(user, it, typed))
}

pub fn list_plans(db: State, user: User, swap: Swap) -> Proved fails nothing {
  claim result

  other = swapped_alike(db, user, swap)
  proof plans.same_plans(db, other, user)
  reads_alike(db, other, it => plans.list(user, it))
}

pub fn one_plan(db: State, user: User, swap: Swap, id: Text) -> Proved fails nothing {
  claim result

  other = swapped_alike(db, user, swap)
  proof plans.same_plans(db, other, user)
  reads_alike(db, other, it => plans.one(user, it, id))
}

pub fn candidates(db: State, lead: Staff, swap: Swap, id: Text) -> Proved fails nothing {
  claim result

  user = User.of_staff(lead)
  other = swapped_alike(db, user, swap)
  proof plans.same_plans(db, other, user)
  reads_alike(db, other, it => plans.candidates(lead, it, id))
}

// ## Mutations

pub fn answer(
  db: State,
  tx: Tx,
  user: User,
  swap: Swap,
  seen: Seen<Question>,
  verdict: Verdict,
) -> Proved fails nothing {
  claim result

  writes_alike(
    db,
    tx,
    user.id,
    swap,
    (edit it, edit its_tx) => estimates.answer(user, edit it, edit its_tx, seen, verdict),
  )
}

pub fn take_back(db: State, tx: Tx, user: User, swap: Swap, id: Text, task_id: Text) -> Proved
    fails nothing {
  claim result

  writes_alike(
    db,
    tx,
    user.id,
    swap,
    (edit it, edit its_tx) => estimates.take_back(user, edit it, edit its_tx, id, task_id),
  )
}

pub fn hand_in(
  db: State,
  tx: Tx,
  user: User,
  swap: Swap,
  id: Text,
  seen: Seen<Range>,
  note: Edit<Note>,
) -> Proved fails nothing {
  claim result

  writes_alike(
    db,
    tx,
    user.id,
    swap,
    (edit it, edit its_tx) => estimates.hand_in(user, edit it, edit its_tx, id, seen, note),
  )
}

pub fn post(db: State, tx: Tx, lead: Staff, swap: Swap, brief: Brief) -> Proved fails nothing {
  claim result

  writes_alike(
    db,
    tx,
    lead.id,
    swap,
    (edit it, edit its_tx) => rounds.post(lead, edit it, edit its_tx, brief),
  )
}

pub fn reword(db: State, tx: Tx, lead: Staff, swap: Swap, id: Text, change: Edit<Brief>) -> Proved
    fails nothing {
  claim result

  writes_alike(db, tx, lead.id, swap, (edit it, _) => rounds.reword(lead, edit it, id, change))
}

pub fn close(
  db: State,
  tx: Tx,
  lead: Staff,
  swap: Swap,
  seen: Seen<PostedRound>,
  warned_of: List<Text>,
) -> Proved fails nothing {
  claim result

  writes_alike(
    db,
    tx,
    lead.id,
    swap,
    (edit it, edit its_tx) => rounds.close(lead, edit it, edit its_tx, seen, warned_of),
  )
}

pub fn delete(db: State, tx: Tx, lead: Staff, swap: Swap, seen: Seen<PostedRound>) -> Proved
    fails nothing {
  claim result

  writes_alike(db, tx, lead.id, swap, (edit it, _) => rounds.delete(lead, edit it, seen))
}

pub fn record_days(
  db: State,
  tx: Tx,
  lead: Staff,
  swap: Swap,
  id: Text,
  change: Edit<Days?>,
) -> Proved fails nothing {
  claim result

  writes_alike(db, tx, lead.id, swap, (edit it, _) => shelf.record_days(lead, edit it, id, change))
}

pub fn delete_plan(db: State, tx: Tx, lead: Staff, swap: Swap, seen: Seen<Outline>) -> Proved
    fails nothing {
  claim result

  writes_alike(db, tx, lead.id, swap, (edit it, _) => plans.delete(lead, edit it, seen))
}

pub fn add_task(
  db: State,
  tx: Tx,
  lead: Staff,
  swap: Swap,
  id: Text,
  round_id: Text,
  leaving: Text?,
) -> Proved fails nothing {
  claim result

  writes_alike(
    db,
    tx,
    lead.id,
    swap,
    (edit it, _) => plans.add_task(lead, edit it, id, round_id, leaving),
  )
}

pub fn remove_task(db: State, tx: Tx, lead: Staff, swap: Swap, id: Text, round_id: Text) -> Proved
    fails nothing {
  claim result

  writes_alike(
    db,
    tx,
    lead.id,
    swap,
    (edit it, _) => plans.remove_task(lead, edit it, id, round_id),
  )
}

pub fn move_task(
  db: State,
  tx: Tx,
  lead: Staff,
  swap: Swap,
  id: Text,
  round_id: Text,
  above: Text?,
) -> Proved fails nothing {
  claim result

  writes_alike(
    db,
    tx,
    lead.id,
    swap,
    (edit it, _) => plans.move_task(lead, edit it, id, round_id, above),
  )
}

// ## Running a call twice

// The same data with the swap made, if all that it changes should be hidden from the viewer. This
// doesn't ask access.stet, or a mistake there would change the rule along with the code.
fn swapped(db: State, viewer_id: Str, swap: Swap) -> State {
  claim every id: Text {
    identical(access.ids_under(result, id), access.ids_under(db, id))
  } by {
    same_entrants(result, db, id)
  }

  Swap { round_id, person_id, estimate, real_note } = swap
  var other = copy db
  entry = db.entries.get((round_id, person_id)) else return other
  is_open = db.rounds.get(round_id)?.stage is some(:open(_))
  only_note_differs =
    entry.estimate.value == Private(person_id, Estimate { ..estimate, note: real_note })
  if person_id != viewer_id and (is_open or (only_note_differs and not entry.is_done)) {
    other.entries.put((round_id, person_id), Entry {
      estimate: Frozen.of(Private(person_id, estimate)),
      is_done: entry.is_done,
    })
  }

  other
}

// The same as `swapped`, for a proof that needs to know that access.stet hides the swap.
fn swapped_alike(db: State, user: User, swap: Swap) -> State {
  claim access.look_alike(db, result, user)

  swapped(db, user.id, swap)
}

// A refusal can give a secret away too, so it's compared like any other reply.
type Reply<T, E> = sent(T) | refused(E)

fn reply<T, E>(call: fn() -> T fails E) -> Reply<T, E> {
  :sent(call() catch refusal { return :refused(refusal) })
}

fn reads_alike<T, E>(db: State, other: State, call: fn(State) -> T fails E) -> Proved {
  (first, second) = (reply(() => call(db)), reply(() => call(other)))
  proof_only(identical(first, second))
}

// Whether a write gets the same reply with the swap, and leaves only the hidden entry different.
fn writes_alike<T, E>(
  db: State,
  tx: Tx,
  viewer_id: Str,
  swap: Swap,
  call: fn(edit State, edit Tx) -> T fails E,
) -> Proved {
  (first, real) = dry_run(db, tx, call)
  (second, other) = dry_run(swapped(db, viewer_id, swap), tx, call)
  proof_only(
    identical(first, second)
      and identical(real.names, other.names)
      and identical(real.shelf, other.shelf)
      and identical(real.rounds, other.rounds)
      and identical(real.plans, other.plans)
      and identical(real.placements, other.placements)
      and every key: (Text, Text) {
        key == (swap.round_id, swap.person_id)
          or identical(real.entries.row(key), other.entries.row(key))
      }
  )
}

fn dry_run<T, E>(
  db: State,
  tx: Tx,
  call: fn(edit State, edit Tx) -> T fails E,
) -> (Reply<T, E>, State) {
  var after = copy db, its_tx = copy tx

  // allow(lost-edit): nothing here is meant to be saved.
  sent = reply(() => call(edit after, edit its_tx))
  (sent, after)
}

proof fn same_entrants(first: State, second: State, round_id: Text) {
  require every id: Text {
    (first.entries.row((round_id, id)) is none) == (second.entries.row((round_id, id)) is none)
  }

  claim identical(access.ids_under(first, round_id), access.ids_under(second, round_id))

  same_members_sorted(
    access.ids_under(first, round_id),
    access.ids_under(second, round_id),
    (a, b) => a < b,
  )
}
