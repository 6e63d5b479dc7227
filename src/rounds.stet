// Posting new tasks, and running their rounds.
import calls { Edit, Seen }
import server/backend { Staff, Tx, User }
import ../share/comparing
import ../share/days { Days }
import ../share/ranges { Range }
import ./access { Progress }
import ./account
import ./state { Note, Round, State, Title }

// What a lead writes about a new task.
pub data Brief { title: Title, details: Note = "" }

pub fn Brief.new(round: Round) -> Brief { Brief { title: round.title, details: round.details } }

pub data PostedRound {
  key id: Text,
  brief: Brief,
  posted_by: Text,
  posted_at: Moment,
  closed_at: Moment?,
  took: Days?,
}

fn shown(db: State, id: Str, round: Round) -> PostedRound {
  PostedRound {
    id,
    brief: Brief(round),
    posted_by: account.name_of(db, round.posted_by),
    posted_at: round.posted_at,
    closed_at: if round.stage is :closed(at) { at } else { none },
    took: round.took,
  }
}

pub data OpenRound { round: PostedRound, my_progress: Progress, my_range: Range, done_count: Int }

export query list_open(user: User, db: State) -> List<OpenRound> {
  access.open_rounds(db, user).map(((id, round)) => OpenRound {
    round: shown(db, id, round),
    my_progress: access.progress(db, id, user.id),
    my_range: comparing.range_of(access.own_estimate(db, user, id).answers),
    done_count: account.everyone(db).count(person => access.progress(db, id, person) is :done),
  })
}

export query one(_: User, db: State, id: Text) -> PostedRound {
  shown(db, id, access.round(db, id))
}

// Returns the round's id.
export mutation post(lead: Staff, edit db: State, edit tx: Tx, brief: Brief) -> Text {
  claim succeeds == (old db.shelf.entries().size > 0)

  // The round opens with a copy of the whole shelf.
  claim if succeeds {
    db.rounds.row(result)?.stage is some(:open(copies))
      and copies.map(it => (it.id, it.title, it.days, it.note))
        == db.shelf.entries().map(((id, it)) => (id, it.title, it.days, it.note))
  }

  shelf = access.finished_tasks(db, User.of_staff(lead)).map(((id, task)) => task.reference(id))
  if shelf.is_empty() {
    fail calls.invalid(
      "There's nothing to compare it with. Put some finished tasks on the shelf first."
    )
  }

  Brief { title, details } = brief
  id = tx.new_id()
  db.rounds.insert(id, Round {
    title,
    details,
    posted_by: lead.id,
    posted_at: tx.now,
    stage: :open(shelf),
  })

  id
}

export query can_reword(_: Staff, db: State, id: Text) -> Bool { access.is_unanswered(db, id) }

export mutation reword(_: Staff, edit db: State, id: Text, change: Edit<Brief>) -> Brief {
  round = access.round(db, id)
  if not access.is_unanswered(db, id) {
    fail calls.invalid("Someone has already answered about this wording. Post a new task instead.")
  }

  brief = change.over(Brief(round))
  db.rounds.put(id, Round { ..round, title: brief.title, details: brief.details })
  brief
}

// This reveals everyone's range, and can't be undone. `warned_of` has the ids of those whom the
// lead was shown as not done.
export mutation close(
  _: Staff,
  edit db: State,
  edit tx: Tx,
  seen: Seen<PostedRound>,
  warned_of: List<Text>,
) {
  // A lead who has seen an open round as it is can close it, but can't cut anyone off unawares.
  claim succeeds
    == (old db.rounds.row(seen.value.id) is some(was)
      and was.stage is :open(_)
      and seen.value == shown(old db, seen.value.id, was)
      and not cuts_off_others(old db, seen.value.id, warned_of))
  claim if succeeds { db.rounds.row(seen.value.id)?.stage is some(:closed(_)) }

  // No other round's ranges are revealed.
  claim if succeeds { db.rounds.differs_only_at(old db.rounds, seen.value.id) }

  id = seen.value.id
  round = access.round(db, id)
  if round.stage is :closed(_) { fail calls.invalid("This round has already been closed.") }
  seen.check_unchanged(shown(db, id, round))
  if still_comparing(db, id).first_where(it => not warned_of.has(it)) is some(person) {
    name = account.name_of(db, person)
    fail calls.invalid(
      "{name} is now comparing, so the round is still open. Close it again if you don't want to wait."
    )
  }

  db.rounds.put(id, Round { ..round, stage: :closed(tx.now) })
}

fn still_comparing(db: State, round_id: Str) -> List<Text> {
  people = access.entrants(db, round_id).map(id => (id, access.progress(db, round_id, id)))
  people.filter(((_, progress)) => progress is :comparing).map(((id, _)) => id)
}

// Whether anyone but those in `known` has begun the round and isn't done.
spec fn cuts_off_others(db: State, round_id: Str, known: [Text]) -> Bool {
  any person: Text {
    db.entries.row((round_id, person))?.is_done == false and not known.has(person)
  }
}

export mutation delete(_: Staff, edit db: State, seen: Seen<PostedRound>) {
  // All of its answers go with it, and no other round's do.
  claim every key: (Text, Text) {
    if succeeds and key.0 == seen.value.id {
      db.entries.row(key) is none
    } else {
      identical(db.entries.row(key), (old db).entries.row(key))
    }
  }

  // It leaves its plan, and no other task does.
  claim if succeeds {
    db.placements.row(seen.value.id) is none
      and db.placements.differs_only_at(old db.placements, seen.value.id)
  }

  id = seen.value.id
  seen.check_unchanged(shown(db, id, access.round(db, id)))
  keys = db.entries.keys_in(:under(id))
  for done, key in keys {
    invariant every other: (Text, Text) {
      if keys[..done].has(other) {
        db.entries.row(other) is none
      } else {
        identical(db.entries.row(other), (old db).entries.row(other))
      }
    }

    db.entries.remove(key)
  }

  db.placements.remove(id)
  db.rounds.remove(id)
}
