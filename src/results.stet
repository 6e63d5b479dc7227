// What everyone sees of a round once it has closed.
import fields
import server/backend { User }
import ../share/agreement { Agreement }
import ../share/days { Days }
import ../share/ranges { Range }
import ./access
import ./comparing { Answer }
import ./state { State }

// One person's estimate.
pub data Revealed {
  key id: Text,
  name: Text,
  range: Range,
  answers: List<Answer>,
  is_complete: Bool,
  note: Text,
}

// Gives everyone who answered, from the lowest range up. It's none while the round is open.
export query of_round(user: User, db: State, round_id: Text) -> List<Revealed>? {
  if access.round(db, round_id).stage is :open(_) { return none }
  revealed(db, user, round_id).sorted_by(person => order_of(person.range))
}

pub data ClosedRound { key id: Text, title: Text, closed_at: Moment, found: Agreement, took: Days? }

pub ClosedRound is fields.Fields

export query latest(user: User, db: State) -> List<ClosedRound> { summaries(db, user, 5) }

export query history(user: User, db: State) -> List<ClosedRound> {
  summaries(db, user, db.rounds.size())
}

fn summaries(db: State, user: User, limit: Size) -> List<ClosedRound> {
  access.closed_rounds(db, user, limit).map(((id, round)) => {
    :closed(closed_at) = round.stage else panic("the index only has closed rounds")
    found = Agreement(revealed(db, user, id).map(person => person.range))
    ClosedRound { id, title: round.title, closed_at, found, took: round.took }
  })
}

fn revealed(db: State, user: User, round_id: Str) -> List<Revealed> {
  db.names.all().to_list().filter_map(((id, name)) => {
    state.Estimate { answers, is_complete, note } = try access.estimate(db, user, round_id, id)
    if answers.is_empty() { return none }
    Revealed { id, name, range: comparing.range_of(answers), answers, is_complete, note }
  })
}

fn order_of(range: Range) -> (Bool, Int, Int) {
  (not range.has_an_end(), range.low?.units else 0, range.high?.units else Int.max_value())
}
