// Finding rounds by what was written on them.
import text_search
import unicode
import server/backend { User }
import ./access
import ./account
import ./state { Round, State }

const most_listed = 50

// A note's id is its writer's.
pub data FoundNote { key id: Text, name: Text, text: Text }

// It has its description only if that matched, and only the notes that did.
pub data FoundRound {
  key id: Text,
  title: Text,
  is_open: Bool,
  details: Text?,
  notes: List<FoundNote>,
}

// `count` includes the rounds that are too old to be listed.
pub data Found { phrase: Text, count: Int, rounds: List<FoundRound> }

// Gives the latest to be posted first. It's none if all that was typed is ignored.
export query find(user: User, db: State, typed: Text) -> Found? {
  phrase = unicode.trim(typed)
  folded = text_search.fold(phrase)
  if folded.is_blank() { return none }
  rounds = matching_rounds(db, user, folded)
  Found { phrase, count: rounds.size, rounds: rounds[..min(rounds.size, most_listed)] }
}

fn matching_rounds(db: State, user: User, folded: Str) -> List<FoundRound> {
  access.rounds(db, user)
    .map(((id, round)) => with_matches(db, user, id, round, folded))
    .filter(it => it.details is not none or not it.notes.is_empty() or has(it.title, folded))
}

fn with_matches(db: State, user: User, id: Str, round: Round, folded: Str) -> FoundRound {
  FoundRound {
    id,
    title: round.title,
    is_open: round.stage is :open(_),
    details: if has(round.details, folded) { round.details } else { none },
    notes: matching_notes(db, user, id, folded).sorted_by(note => text_search.fold(note.name)),
  }
}

fn matching_notes(db: State, user: User, round_id: Str, folded: Str) -> List<FoundNote> {
  notes = access.entrants(db, round_id).map(id => matching_note(db, user, round_id, id, folded))
  notes.filter_map(note => note)
}

// A note that a redo withdrew isn't found, even for its writer.
fn matching_note(db: State, user: User, round_id: Str, id: Str, folded: Str) -> FoundNote? {
  if access.progress(db, round_id, id) is not :done { return none }
  text = try access.estimate(db, user, round_id, id)?.note
  if not has(text, folded) { return none }
  FoundNote { id, name: account.name_of(db, id), text }
}

// The phrase is folded once for the whole search, since it may be of any length.
fn has(text: Str, folded: Str) -> Bool { text_search.fold(text).contains(folded) }
