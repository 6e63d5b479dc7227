import calls { Edit }
import server/scenarios { TestClient, anonymous }
import ./account { joined, signed_in }
import ./estimates
import ./helpers {
  close_round, create_plan, estimate_of, give_answers, lead_with_shelf, post_round, verdicts_for,
}
import ./main { play }
import ./plans
import ./rounds { Brief }
import ./search

fn be_done(person: TestClient, round_id: Str, note: Str) {
  give_answers(person, round_id, verdicts_for("3–5"))
  _ = person.send(Server.estimates.hand_in(round_id, Edit.of("", note)))
}

fn redo(person: TestClient, round_id: Str) {
  first = estimate_of(person, round_id).answers[0].task.id
  person.send(Server.estimates.take_back(round_id, first))
}

// A team, and the ids of its three rounds.
data Team { lee: TestClient, ann: TestClient, bo: TestClient, csv: Text, schema: Text, audit: Text }

const anns_note = "Needs a migration"
const bos_note = "Migration first, then 50% more tests"

// "Export to CSV" and "Schema migration" have closed. "Audit log" is open, with no answers.
fn three_rounds() -> Team {
  (lee, bo, ann) = (lead_with_shelf(), joined("bo"), joined("ann"))
  csv = lee.send(Server.rounds.post(Brief {
    title: "Export to CSV",
    details: "Include the café orders.",
  }))

  schema = post_round(lee, "Schema migration")
  audit = lee.send(Server.rounds.post(Brief {
    title: "Audit log",
    details: "Keep each migration on record.",
  }))

  be_done(ann, csv, anns_note)
  be_done(bo, csv, bos_note)
  be_done(ann, schema, "Easy")

  // They close in another order than they were posted in.
  close_round(lee, schema)
  close_round(lee, csv)
  Team { lee, ann, bo, csv, schema, audit }
}

// Gives a line for each round that's listed, with what's under its title.
fn lines(person: TestClient, typed: Str) -> List<Text> {
  found = person.send(Server.search.find(typed)) else panic("the phrase isn't blank")
  expect found.count == found.rounds.size
  found.rounds.map(round => {
    var line: Text = "{round.title} ({if round.is_open { "open" } else { "closed" }})"
    if round.details is some(details) { line.add(" | {details}") }
    for note in round.notes { line.add(" | {note.name}: {note.text}") }
    line
  })
}

test "a search finds titles, descriptions and notes, the latest round first" with scenarios {
  play(() => {
    Team { lee, ann, bo, .. } = three_rounds()
    for person in [lee, ann, bo] {
      expect lines(person, " MIGRAT ") == [
        "Audit log (open) | Keep each migration on record.",
        "Schema migration (closed)",
        "Export to CSV (closed) | ann: {anns_note} | bo: {bos_note}",
      ]
    }
  })
}

test "what's typed is one plain phrase, within one text" with scenarios {
  play(() => {
    Team { lee, bo, .. } = three_rounds()
    for typed in ["cafe", "CAFÉ", "cafe\u{301}", "\u{a0}the café o\u{3000}"] {
      expect lines(bo, typed) == ["Export to CSV (closed) | Include the café orders."]
    }

    expect lines(bo, "50%") == ["Export to CSV (closed) | bo: {bos_note}"]
    for typed in ["needs migration", "CSV Include", "CSVInclude", ".*", "_", "to  CSV", `"Easy"`] {
      expect lines(bo, typed) == []
    }

    for typed in ["", "   ", "\u{a0}\t", "\u{301}", "\u{301} \u{301}"] {
      expect bo.send(Server.search.find(typed)) is none
    }
  })
}

test "the shelf, people's names and plans' names aren't searched" with scenarios {
  play(() => {
    Team { lee, bo, audit, .. } = three_rounds()
    lee.send(Server.plans.add_task(create_plan(lee, "Sprint 12", 20), audit, none))
    for typed in ["Webhooks", "Ann", "Lee", "Sprint"] { expect lines(bo, typed) == [] }
  })
}

test "only its writer finds a note until its round closes" with scenarios {
  play(() => {
    Team { lee, ann, bo, audit, .. } = three_rounds()
    be_done(ann, audit, "Ask legal")
    expect lines(ann, "legal") == ["Audit log (open) | ann: Ask legal"]
    for person in [copy lee, copy bo, signed_in("admin")] {
      expect lines(person, "legal") == [] and lines(person, "audit") == ["Audit log (open)"]
    }

    close_round(lee, audit)
    expect lines(bo, "legal") == ["Audit log (closed) | ann: Ask legal"]
  })
}

test "nobody finds a withdrawn note, before the close or after" with scenarios {
  play(() => {
    Team { lee, ann, bo, audit, .. } = three_rounds()
    be_done(ann, audit, "Ask legal")
    redo(ann, audit)
    give_answers(ann, audit, verdicts_for("5–8"))
    if each(false, true) { close_round(lee, audit) }
    for person in [lee, ann, bo] { expect lines(person, "legal") == [] }
  })
}
