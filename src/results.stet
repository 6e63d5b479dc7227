// What everyone sees of a round once it has closed.
import fields
import server/backend { User }
import ../share/agreement { Agreement }
import ../share/comparing
import ../share/days { Days }
import ../share/planning
import ../share/ranges { Range }
import ../share/revealed { Revealed }
import ./access
import ./account
import ./state { Estimate, State }

// Gives everyone who answered, from the lowest range up. It's none while the round is open.
export query of_round(user: User, db: State, round_id: Text) -> List<Revealed>? {
  spec stage = db.rounds.row(round_id)?.stage
  claim succeeds == (stage is not none)
  claim if succeeds { (result is not none) == (stage is some(:closed(_))) }

  // It lists everyone who answered, once each, and nobody else.
  claim if succeeds and result is some(people) {
    every id: Text {
      has_answered(db, user, round_id, id) == people.any(person => person.id == id)
    }
  }

  claim if succeeds and result is some(people) { people.all_distinct(person => person.id) }

  // Each has their own name, answers and note, and the range that those answers make.
  claim if succeeds and result is some(people) {
    every person in people { is_as_saved(db, user, round_id, person) }
  }

  // Only those who are done have a note, whoever is looking.
  claim if succeeds and result is some(people) {
    every person in people {
      person.note == "" or db.entries.row((round_id, person.id))?.is_done == true
    }
  }

  if access.round(db, round_id).stage is :open(_) { return none }
  revealed(db, user, round_id).sorted_by(person => order_of(person.range))
}

pub data ClosedRound {
  key id: Text,
  title: Text,
  closed_at: Moment,
  found: Agreement,
  planning_range: Range?,
  took: Days?,
}

pub ClosedRound is fields.Fields

export query latest(user: User, db: State) -> List<ClosedRound> { summaries(db, user, 5) }

export query history(user: User, db: State) -> List<ClosedRound> {
  summaries(db, user, access.round_count(db))
}

fn summaries(db: State, user: User, limit: Size) -> List<ClosedRound> {
  access.closed_rounds(db, user, limit).map(((id, round)) => {
    :closed(closed_at) = round.stage else panic("the index only has closed rounds")
    people = revealed(db, user, id)
    ClosedRound {
      id,
      title: round.title,
      closed_at,
      found: Agreement(people.map(person => person.range)),
      planning_range: planning.range_of(people),
      took: round.took,
    }
  })
}

// It's none while the round is open, when it would be made of the user's own range.
pub fn planning_range(db: State, user: User, round_id: Str) -> Range? {
  if not access.is_closed(db, round_id) { return none }
  planning.range_of(revealed(db, user, round_id))
}

fn revealed(db: State, user: User, round_id: Str) -> List<Revealed> {
  claim result.all_distinct(person => person.id)

  people = access.entrants(db, round_id).map(id => revealed_one(db, user, round_id, id))
  people.filter_map(person => person)
}

fn revealed_one(db: State, user: User, round_id: Str, id: Str) -> Revealed? {
  claim if result is some(person) { person.id == id }

  Estimate { answers, is_complete, note } = try access.estimate(db, user, round_id, id)
  if answers.is_empty() { return none }
  name = account.name_of(db, id)
  Revealed { id, name, range: comparing.range_of(answers), answers, is_complete, note }
}

spec fn is_as_saved(db: State, user: User, round_id: Str, person: Revealed) -> Bool {
  saved = access.estimate(db, user, round_id, person.id) else return false
  person.answers == saved.answers
    and person.range == comparing.range_of(saved.answers)
    and person.is_complete == saved.is_complete
    and person.note == saved.note
    and person.name == account.name_of(db, person.id)
}

spec fn has_answered(db: State, user: User, round_id: Str, id: Str) -> Bool {
  access.estimate(db, user, round_id, id) is some(saved) and not saved.answers.is_empty()
}

fn order_of(range: Range) -> (Bool, Int, Int) {
  (not range.has_an_end(), range.low?.units else 0, range.high?.units else Int.max_value())
}

// The results depend on the entries only through access.stet. privacy.stet builds on this.
pub proof fn same_results(first: State, second: State, user: User) {
  require access.look_alike(first, second, user)

  claim every id: Text {
    identical(revealed(first, user, id), revealed(second, user, id))
  }

  claim every limit: Size {
    identical(summaries(first, user, limit), summaries(second, user, limit))
  }
}
