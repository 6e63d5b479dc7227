// Finding rounds by what was written on them.
import text_search
import server/backend { User }
import ../share/phrases { Phrase }
import ./access
import ./account
import ./state { Round, State }

const most_listed = 50

// A note's id is its writer's.
pub data FoundNote { key id: Text, name: Text, text: Text }

// It has its description only if that matched, and only the notes that did.
pub data FoundRound {
  key id: Text,
  title: Text,
  is_open: Bool,
  details: Text?,
  notes: List<FoundNote>,
}

// `count` includes the rounds that are too old to be listed.
pub data Found { phrase: Text, count: Int, rounds: List<FoundRound> }

// Gives the latest to be posted first. It's none if all that was typed is ignored.
export query find(user: User, db: State, typed: Text) -> Found? {
  spec wanted = Phrase(typed)
  claim succeeds and (result is none) == wanted.is_blank()

  // It counts every round that has the phrase, and lists the latest 50 of those.
  spec all = rounds_with(db, user, wanted)
  claim if succeeds and result is some(found) {
    found.phrase == wanted.text
      and found.count == all.size
      and found.rounds.map(it => it.id) == all[..min(all.size, 50)].map(it => it.0)
  }

  // A round is listed only if it has the phrase, and never twice.
  claim if succeeds and result is some(found) {
    every round in found.rounds { has_phrase(db, user, round.id, wanted) }
  }

  claim if succeeds and result is some(found) { found.rounds.all_distinct(it => it.id) }

  // Under each is just what matched.
  claim if succeeds and result is some(found) {
    every round in found.rounds { shows_its_matches(db, user, round, wanted) }
  }

  // Nobody gets a withdrawn note, or another person's before the round has closed.
  claim if succeeds and result is some(found) {
    every round in found.rounds {
      every note in round.notes {
        db.entries.row((round.id, note.id))?.is_done == true
          and (note.id == user.id or db.rounds.row(round.id)?.stage is some(:closed(_)))
      }
    }
  }

  phrase = Phrase(typed)
  if phrase.is_blank() { return none }
  matching = matching_rounds(db, user, phrase)
  latest = matching[..min(matching.size, most_listed)]
  rounds = latest.map(((id, round)) => with_matches(db, user, id, round, phrase))
  Found { phrase: phrase.text, count: matching.size, rounds }
}

fn matching_rounds(db: State, user: User, phrase: Phrase) -> List<(Text, Round)> {
  claim result == rounds_with(db, user, phrase)
  claim result.all_distinct(it => it.0)
  claim every (id, round) in result { db.rounds.row(id) == round }

  rounds = access.rounds(db, user)
  prove identical(rounds, db.rounds.entries().reversed())
  prove rounds.all_distinct(it => it.0)
  prove every (id, round) in rounds { db.rounds.row(id) == round }
  rounds.filter(((id, round)) => is_match(db, user, id, round, phrase))
}

fn is_match(db: State, user: User, id: Str, round: Round, phrase: Phrase) -> Bool {
  claim if db.rounds.row(id) == round { result == has_phrase(db, user, id, phrase) }

  phrase.is_in(round.title)
    or phrase.is_in(round.details)
    or not matching_notes(db, user, id, phrase).is_empty()
}

fn with_matches(db: State, user: User, id: Str, round: Round, phrase: Phrase) -> FoundRound {
  claim result.id == id
  claim if db.rounds.row(id) == round { shows_its_matches(db, user, result, phrase) }

  FoundRound {
    id,
    title: round.title,
    is_open: round.stage is :open(_),
    details: if phrase.is_in(round.details) { round.details } else { none },
    notes: matching_notes(db, user, id, phrase),
  }
}

fn matching_notes(db: State, user: User, round_id: Str, phrase: Phrase) -> List<FoundNote> {
  claim has_its_notes(db, user, round_id, result, phrase)
  claim result.is_empty() != has_matching_note(db, user, round_id, phrase)

  notes = access.entrants(db, round_id).map(id => matching_note(db, user, round_id, id, phrase))
  found = notes.filter_map(note => note)
  prove found.all_distinct(note => note.id)
  prove has_its_notes(db, user, round_id, found, phrase)
  found.sorted_by(note => text_search.fold(note.name))
}

// A note that a redo withdrew isn't found, even for its writer.
fn matching_note(db: State, user: User, round_id: Str, id: Str, phrase: Phrase) -> FoundNote? {
  claim result?.text == note_with(db, user, round_id, id, phrase)
  claim if result is some(note) { note.id == id and note.name == account.name_of(db, id) }

  if access.progress(db, round_id, id) is not :done { return none }
  text = try access.estimate(db, user, round_id, id)?.note
  if not phrase.is_in(text) { return none }
  FoundNote { id, name: account.name_of(db, id), text }
}

// A search depends on the entries only through access.stet. privacy.stet builds on this.
pub proof fn same_search(first: State, second: State, user: User, typed: Text) {
  require access.look_alike(first, second, user)

  // Unlike the results, it also asks who is done, since only their notes are searched.
  require every id: Text {
    every person: Text {
      access.progress(first, id, person) == access.progress(second, id, person)
    }
  }

  spec phrase = Phrase(typed)
  claim if matching_rounds(first, user, phrase) returns rounds {
    if matching_rounds(second, user, phrase) returns others { identical(rounds, others) }
  }

  claim every id: Text {
    identical(matching_notes(first, user, id, phrase), matching_notes(second, user, id, phrase))
  }

  prove every id: Text {
    every person: Text {
      identical(
        matching_note(first, user, id, person, phrase),
        matching_note(second, user, id, person, phrase),
      )
    }
  }

  prove every id: Text {
    identical(matching_notes(first, user, id, phrase), matching_notes(second, user, id, phrase))
  }
}

// ## The terms that the claims use

// Someone's note, if they've handed it in, `user` may see it and it has the phrase.
spec fn note_with(db: State, user: User, round_id: Str, person_id: Str, phrase: Phrase) -> Text? {
  saved = try access.estimate(db, user, round_id, person_id)
  is_done = db.entries.row((round_id, person_id))?.is_done == true
  if is_done and phrase.is_in(saved.note) { saved.note } else { none }
}

spec fn has_phrase(db: State, user: User, id: Str, phrase: Phrase) -> Bool {
  round = db.rounds.row(id) else return false
  phrase.is_in(round.title)
    or phrase.is_in(round.details)
    or has_matching_note(db, user, id, phrase)
}

spec fn has_matching_note(db: State, user: User, id: Str, phrase: Phrase) -> Bool {
  any person: Text { note_with(db, user, id, person, phrase) is not none }
}

// A later round has a higher id.
spec fn rounds_with(db: State, user: User, phrase: Phrase) -> List<(Text, Round)> {
  db.rounds.entries().reversed().filter(it => has_phrase(db, user, it.0, phrase))
}

spec fn shows_its_matches(db: State, user: User, shown: FoundRound, phrase: Phrase) -> Bool {
  round = db.rounds.row(shown.id) else return false
  shown.title == round.title
    and shown.is_open == (round.stage is :open(_))
    and shown.details == (if phrase.is_in(round.details) { some(round.details) } else { none })
    and has_its_notes(db, user, shown.id, shown.notes, phrase)
}

// Whether these are all the notes that match, once each, and each under its writer's name.
spec fn has_its_notes(db: State, user: User, id: Str, notes: [FoundNote], phrase: Phrase) -> Bool {
  notes.all_distinct(note => note.id)
    and (every note in notes {
      note_with(db, user, id, note.id, phrase) == note.text
        and note.name == account.name_of(db, note.id)
    })
    and every person: Text {
      note_with(db, user, id, person, phrase) is none or notes.any(note => note.id == person)
    }
}
