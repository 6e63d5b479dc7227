import calls { Edit, Seen }
import random
import tasks
import test_tabs { BrowserTab, becomes_true, css, wait }
import unicode
import server/scenarios { stored_rows, TestClient, anonymous }
import ./account { joined, signed_in }
import ./helpers {
  close_round, create_plan, delete_round, give_range, lead_with_shelf, post_round, redo, redoing,
  say_done,
}
import ./main { play }
import ./people { id_of }
import ./plans
import ./rounds { Brief }
import ./search

fn be_done(person: TestClient, round_id: Str, note: Str) {
  give_range(person, round_id, "3–5")
  say_done(person, round_id, note)
}

// A team, and the ids of its three rounds.
data Team { lee: TestClient, ann: TestClient, bo: TestClient, csv: Text, schema: Text, audit: Text }

const anns_note = "Needs a migration"
const bos_note = "Migration first, then 50% more tests"

// "Export to CSV" and "Schema migration" have closed. "Audit log" is open, with no answers.
fn three_rounds() -> Team {
  (lee, bo, ann) = (lead_with_shelf(), joined("bo"), joined("ann"))
  csv = lee.send(Server.rounds.post(Brief {
    title: "Export to CSV",
    details: "Include the café orders.",
  }))

  schema = post_round(lee, "Schema migration")
  audit = lee.send(Server.rounds.post(Brief {
    title: "Audit log",
    details: "Keep each migration on record.",
  }))

  be_done(ann, csv, anns_note)
  be_done(bo, csv, bos_note)
  be_done(ann, schema, "Easy")

  // They close in another order than they were posted in.
  close_round(lee, schema)
  close_round(lee, csv)
  Team { lee, ann, bo, csv, schema, audit }
}

// Gives a line for each round that's listed, with what's under its title.
fn lines(person: TestClient, typed: Str) -> List<Text> {
  found = person.send(Server.search.find(typed)) else panic("the phrase isn't blank")
  expect found.count == found.rounds.size
  found.rounds.map(round => {
    var line: Text = "{round.title} ({if round.is_open { "open" } else { "closed" }})"
    if round.details is some(details) { line.add(" | {details}") }
    for note in round.notes { line.add(" | {note.name}: {note.text}") }
    line
  })
}

test "a search finds titles, descriptions and notes, the latest round first" with scenarios {
  play(() => {
    Team { lee, ann, bo, .. } = three_rounds()
    for person in [lee, ann, bo] {
      expect lines(person, " MIGRAT ") == [
        "Audit log (open) | Keep each migration on record.",
        "Schema migration (closed)",
        "Export to CSV (closed) | ann: {anns_note} | bo: {bos_note}",
      ]
    }
  })
}

test "what's typed is one plain phrase, within one text" with scenarios {
  play(() => {
    Team { lee, bo, .. } = three_rounds()
    for typed in ["cafe", "CAFÉ", "cafe\u{301}", "\u{a0}the café o\u{3000}"] {
      expect lines(bo, typed) == ["Export to CSV (closed) | Include the café orders."]
    }

    expect lines(bo, "to  CSV") == ["Export to CSV (closed)"]
    expect lines(bo, "50%") == ["Export to CSV (closed) | bo: {bos_note}"]
    for typed in ["needs migration", "CSV Include", "CSVInclude", ".*", "_", "toCSV", `"Easy"`] {
      expect lines(bo, typed) == []
    }

    for typed in ["", "   ", "\u{a0}\t", "\u{301}", "\u{301} \u{301}"] {
      expect bo.send(Server.search.find(typed)) is none
    }
  })
}

test "the shelf, people's names and plans' names aren't searched" with scenarios {
  play(() => {
    Team { lee, bo, audit, .. } = three_rounds()
    lee.send(Server.plans.add_task(create_plan(lee, "Sprint 12", 20), audit, none))
    for typed in ["Webhooks", "Ann", "Lee", "Sprint"] { expect lines(bo, typed) == [] }
  })
}

test "only its writer finds a note until its round closes" with scenarios {
  play(() => {
    Team { lee, ann, bo, audit, .. } = three_rounds()
    be_done(ann, audit, "Ask legal")
    expect lines(ann, "legal") == ["Audit log (open) | ann: Ask legal"]
    for person in [copy lee, copy bo, signed_in("admin")] {
      expect lines(person, "legal") == [] and lines(person, "audit") == ["Audit log (open)"]
    }

    close_round(lee, audit)
    expect lines(bo, "legal") == ["Audit log (closed) | ann: Ask legal"]
  })
}

test "nobody finds a withdrawn note, before the close or after" with scenarios {
  play(() => {
    Team { lee, ann, bo, audit, .. } = three_rounds()
    be_done(ann, audit, "Ask legal")
    redo(ann, audit)
    give_range(ann, audit, "5–8")
    if each(false, true) { close_round(lee, audit) }
    for person in [lee, ann, bo] { expect lines(person, "legal") == [] }
  })
}

test "a search that races with a redo and the close never finds a note that's withdrawn"
    with scenarios {
  play(() => {
    Team { lee, ann, bo, audit, .. } = three_rounds()
    be_done(ann, audit, "Ask legal")
    withdrawing = redoing(ann, audit)
    closing = Server.rounds.close(Seen.of(lee.send(Server.rounds.one(audit))), [id_of(lee, "ann")])
    simulate(only: [], () => {
      replies = tasks.map([0, 1, 2], turn => match turn {
        0 => ann.post_call(withdrawing)
        1 => lee.post_call(closing)
        else => bo.post_call(Server.search.find("legal"))
      })

      // Bo gets the note only if the round closed before Ann could withdraw it.
      is_shared = replies[0].status() != 200
      expect replies[1].status() == 200 and replies[2].status() == 200
      expect is_shared or replies[2].int_at("count") == 0
      expect lines(bo, "legal").size == Int(is_shared)
    })
  })
}

// ## On the screen

const box = "Search rounds"

fn type_search(tab: BrowserTab, typed: Str) {
  tab.type(box, typed)
  wait_for_search(tab)
}

// Gives the page 300 ms. A simulated tab sometimes sends nothing until it's next read, so this
// reads it once the pause in the typing is over, and leaves time for the reply.
fn wait_for_search(tab: BrowserTab) {
  wait(250ms)
  _ = tab.value(box)
  wait(50ms)
}

fn searching(person: TestClient, typed: Str) -> BrowserTab {
  tab = person.open_tab("/")
  type_search(tab, typed)
  tab
}

fn titles(tab: BrowserTab) -> List<Text> { tab.texts(css(".found a")) }

fn count_shown(tab: BrowserTab) -> Text { tab.texts(css("hgroup [role=status]")).join("") }

fn expect_three_migrations(tab: BrowserTab) {
  expect tab.value(box) == " MIGRAT " and count_shown(tab) == "3 rounds match"
  expect tab.texts(css(".found :is(a, p, strong, small, .badge)")) == [
    "Audit log", "Keep each migration on record.", "Open",
    "Schema migration", "Closed",
    "Export to CSV", "ann", anns_note, "bo", bos_note, "Closed",
  ]
  expect tab.count(css(".round-card, .latest")) == 0
}

test "the screen lists what matched, and still does after going back or reloading"
    with scenarios, test_tabs {
  play(() => {
    team = three_rounds()
    tab = searching(each(copy team.bo, copy team.lee), " MIGRAT ")
    expect_three_migrations(tab)
    expect tab.is_focused(box)

    tab.click("Export to CSV")
    expect tab.address() == "/rounds/{team.csv}"
    tab.back()
    expect_three_migrations(tab)
    tab.reload()
    expect_three_migrations(tab)
  })
}

test "a round's own way back returns to the search, if that's where it was opened"
    with scenarios, test_tabs {
  play(() => {
    Team { bo, audit, .. } = three_rounds()
    be_done(bo, audit, "")
    tab = searching(bo, " MIGRAT ")
    tab.click("Audit log")
    tab.click("Back to the rounds")
    expect_three_migrations(tab)

    direct = bo.open_tab("/rounds/{audit}")
    direct.click("Back to the rounds")
    expect direct.address() == "/" and direct.is_visible("Open rounds")
  })
}

test "the screen says when nothing matches, and is as usual while the box is blank"
    with scenarios, test_tabs {
  play(() => {
    tab = three_rounds().bo.open_tab("/")
    usual = tab.texts(css("h1, .round-card, .latest li"))
    expect usual.size == 4 and usual[0] == "Open rounds"

    type_search(tab, "50%")
    expect count_shown(tab) == "1 round matches"
    expect tab.texts(css(".found :is(a, p)")) == ["Export to CSV", bos_note]
    for typed in ["needs migration", "CSV Include", ".*", "Ann"] {
      type_search(tab, typed)
      expect count_shown(tab) == "No round matches" and titles(tab) == []
    }

    type_search(tab, "   ")
    expect tab.texts(css("h1, .round-card, .latest li")) == usual and count_shown(tab) == ""

    type_search(tab, "cafe")
    tab.click("Rounds")
    expect tab.value(box) == "" and tab.texts(css("h1, .round-card, .latest li")) == usual
  })
}

test "the address keeps a phrase just as it was typed" with scenarios, test_tabs {
  play(() => {
    lee = lead_with_shelf()
    title = "C++ & 50%25 #1? a=b/é"
    _ = post_round(lee, title)
    tab = searching(lee, title)
    tab.reload()
    expect tab.value(box) == title and titles(tab) == [title]
  })
}

test "the list follows deletions, rewordings and renames, and keeps a disabled person's note"
    with scenarios, test_tabs {
  play(() => {
    Team { lee, ann, bo, schema, audit, .. } = three_rounds()
    tab = searching(bo, "migration")
    delete_round(lee, schema)
    brief = lee.send(Server.rounds.one(audit)).brief
    reworded = Brief { ..brief, details: "Keep every change." }
    _ = lee.send(Server.rounds.reword(audit, Edit.of(brief, reworded)))
    expect becomes_true(1s, () => titles(tab) == ["Export to CSV"])

    _ = ann.send(Server.account.rename(Edit.of("ann", "Anna")))
    lee.send(Server.people.set_disabled(id_of(lee, "ann"), true))
    wait(1s)
    expect tab.texts(css(".found .note > *")) == ["Anna", anns_note, "bo", bos_note]
  })
}

test "a note in an open round shows for its writer, and for the others as it closes"
    with scenarios, test_tabs {
  play(() => {
    Team { lee, ann, bo, audit, .. } = three_rounds()
    (anns, bos) = (searching(ann, "legal"), searching(bo, "legal"))
    be_done(ann, audit, "Ask legal first")
    wait(1s)
    expect anns.texts(css(".found .note > *"))
      == ["ann", "Only you can see this until the round closes.", "Ask legal first"]
    expect count_shown(bos) == "No round matches" and not bos.received_text().contains("Ask legal")

    close_round(lee, audit)
    wait(1s)
    for tab in [anns, bos] {
      expect tab.texts(css(".found :is(.note > *, .badge)")) == ["ann", "Ask legal first", "Closed"]
    }
  })
}

test "only the latest 50 are listed, and the screen says so" with scenarios, test_tabs {
  play(() => {
    Team { lee, bo, .. } = three_rounds()
    tab = searching(bo, "task")
    for number in 1..=60 {
      _ = post_round(lee, "Task {number}")
      if number == 50 {
        expect becomes_true(1s, () => count_shown(tab) == "50 rounds match")
      }
    }

    expect becomes_true(1s, () => count_shown(tab) == "60 rounds match. These are the latest 50.")
    expect titles(tab) == List.filled_by(50, i => "Task {60 - i}")
    type_search(tab, "task 6")
    expect count_shown(tab) == "2 rounds match" and titles(tab) == ["Task 60", "Task 6"]
  })
}

test "the phrase is marked in titles, descriptions and notes, but not in names"
    with scenarios, test_tabs {
  play(() => {
    Team { ann, bo, .. } = three_rounds()
    _ = ann.send(Server.account.rename(Edit.of("ann", "Ann Migrat")))
    tab = searching(bo, " MIGRAT ")
    expect tab.texts(css("mark")) == ["migrat", "migrat", "migrat", "Migrat"]
    expect tab.texts(css("a mark")) == ["migrat"]
    type_search(tab, "cafe")
    expect tab.texts(css("mark")) == ["café"]
    expect tab.texts(css(".found :is(a, p)")) == ["Export to CSV", "Include the café orders."]
  })
}

test "notes that match once they're folded are marked whole, and go by their writers' folded names"
    with scenarios, test_tabs {
  play(() => {
    (lee, note) = (lead_with_shelf(), "Don’t touch Straße")
    id = post_round(lee, "SSO")
    for i, name in ["Zoe", "Émile", "bo"] {
      writer = joined("writer{i}")
      _ = writer.send(Server.account.rename(Edit.of("writer{i}", name)))
      be_done(writer, id, note)
    }

    close_round(lee, id)
    tab = searching(lee, "don't touch strasse")
    expect tab.texts(css(".found .note strong")) == ["bo", "Émile", "Zoe"]
    expect tab.texts(css("mark")) == [note, note, note]
  })
}

test "a note's markup is shown as typed, and the longest fits a phone" with scenarios, test_tabs {
  set_time_limit(2m)
  play(() => {
    Team { lee, ann, bo, .. } = three_rounds()
    (id, note) = (post_round(lee, "SSO"), "<b>" + "x".repeat(1_997))
    be_done(ann, id, note)
    close_round(lee, id)
    tab = searching(bo, "<b>")
    tab.resize(390, 700)
    expect titles(tab) == ["SSO"] and tab.texts(css(".found p")) == [note]
    expect tab.texts(css("mark")) == ["<b>"] and tab.count(css(".found b")) == 0
    expect not tab.overflows_horizontally(css("html, .found, .found li, .found p"))

    type_search(tab, "")
    tab.paste(box, note)
    wait_for_search(tab)
    expect tab.texts(css("mark")) == [note]
    expect not tab.overflows_horizontally(css("html, .found, .found li, .found p"))
  })
}

test "the search waits for a pause in the typing, and a slow reply loses no keys"
    with scenarios, test_tabs {
  play(() => {
    tab = searching(three_rounds().bo, "cafe")
    expect tab.received_text().contains(`"phrase":"cafe"`)
    expect not tab.received_text().contains(`"phrase":"c"`)

    tab.set_network(:late_reply(2s), only: "/_calls/search/find")
    type_search(tab, "eas")
    expect tab.address() == "/?q=eas" and tab.texts(css("mark")) == ["café"]
    tab.press("y")
    wait(3s)
    expect tab.value(box) == "easy" and tab.texts(css("mark")) == ["Easy"]
  })
}

test "clearing the box brings the usual screen back, even in an outage" with scenarios, test_tabs {
  play(() => {
    tab = searching(three_rounds().bo, "cafe")
    tab.set_network(:offline)
    tab.type(box, "")
    expect tab.texts(css("h1, .round-card h2")) == ["Open rounds", "Audit log"]
  })
}

test "searching changes nothing that's saved" with scenarios, test_tabs {
  play(() => {
    Team { bo, audit, .. } = three_rounds()
    be_done(bo, audit, "Another migration")
    (tab, before) = (bo.open_tab("/"), stored_rows())
    for typed in ["migration", "nothing like it", " "] { type_search(tab, typed) }
    wait(5s)
    expect not before.is_empty() and stored_rows() == before
  })
}

// ## Spacing and composed letters

// Returns a lead's "Find a task", in a new plan.
fn picker_of(lead: TestClient) -> BrowserTab {
  tab = lead.open_tab("/plans/{create_plan(lead, "Sprint 12", 20)}")
  tab.click("Add a task")
  tab
}

fn offered(picker: BrowserTab, typed: Str) -> List<Text> {
  picker.type("Find a task", typed)
  picker.texts(css("[role=option] strong"))
}

test "any run of spaces or line breaks counts as one space" with scenarios, test_tabs {
  play(() => {
    (lee, ann, bo) = (lead_with_shelf(), joined("ann"), joined("bo"))
    (id, note) = (post_round(lee, "Export to  PDF"), "Migration first,\nthen tests")
    be_done(ann, id, note)
    tab = searching(bo, "first, then")
    expect count_shown(tab) == "No round matches"

    close_round(lee, id)
    for typed in ["to pdf", "to   pdf"] {
      type_search(tab, typed)
      expect titles(tab) == ["Export to PDF"] and tab.texts(css("mark")) == ["to PDF"]
    }

    for typed in ["topdf", "pdf migration"] {
      type_search(tab, typed)
      expect count_shown(tab) == "No round matches"
    }

    type_search(tab, "first, then")
    expect tab.texts(css("mark")).map(it => it.words().list().join(" ")) == ["first, then"]
    (name, shown) = (tab.bounding_box(css(".note strong")), tab.bounding_box(css(".note p")))
    expect (shown.height / name.height).round() == 2.0
    expect lines(bo, "first, then") == ["Export to  PDF (closed) | ann: {note}"]
  })
}

const hangul = "\u{1112}\u{1161}\u{11ab}\u{1100}\u{1173}\u{11af}"  // 한글, decomposed
const katakana = "\u{30c6}\u{3099}\u{30fc}\u{30bf}"                // データ, decomposed

test "composed and decomposed text match alike, and the whole word is marked"
    with scenarios, test_tabs {
  play(() => {
    lee = lead_with_shelf()
    written: List<Text> = ["{hangul} {katakana}", "한글 データ"]
    for title in reverse written { _ = post_round(lee, title) }
    tab = lee.open_tab("/")
    words: List<List<Text>> = [[hangul, "한글"], [katakana, "データ"]]
    for forms in words {
      for typed in forms {
        type_search(tab, typed)
        expect titles(tab) == written and tab.texts(css("mark")) == forms
      }
    }

    expect offered(picker_of(lee), "한글") == written
  })
}

test "a plan's search ignores extra spaces too" with scenarios, test_tabs {
  play(() => {
    lee = lead_with_shelf()
    for title in ["Newcomer", "Export to  PDF"] { _ = post_round(lee, title) }
    picker = picker_of(lee)
    expect offered(picker, "Newcomer ") == ["Newcomer"]
    expect offered(picker, "to pdf") == ["Export to PDF"] and offered(picker, "topdf") == []
    for typed in ["   ", ""] {
      expect offered(picker, typed) == ["Export to PDF", "Newcomer"]
    }
  })
}

// What a reader sees. 하 and テ begin the decomposed 한 and デ, but are other letters.
type Letter = gap | e | ha | han | te | de | ko

table spellings(letter: Letter) -> List<Text> {
  :gap => [" ", "  ", "\t", "\u{a0} ", "\u{2003}", " \u{200e} ", "\n", " \r\n\r\n"]
  :e   => ["e", "É", "e\u{301}"]
  :ha  => ["하", "\u{1112}\u{1161}"]
  :han => ["한", "\u{1112}\u{1161}\u{11ab}", "하\u{11ab}"]
  :te  => ["テ"]
  :de  => ["デ", "テ\u{3099}"]
  :ko  => ["ক\u{9cb}", "ক\u{9c7}\u{9be}"]
}

fn draw_letters(edit rng: random.Rng, count: Size) -> List<Letter> {
  var letters = List<Letter>()
  while letters.size < count {
    letter = if rng.below(4) == 0 { Letter.gap } else { Letter.all[rng.below(Letter.all.size)] }
    if letter is not :gap or letters.last() is not (none | some(:gap)) { letters.push(letter) }
  }

  letters + [:e]
}

fn spell(edit rng: random.Rng, letters: [Letter]) -> List<Text> {
  letters.map(letter => spellings(letter)[rng.below(spellings(letter).size)])
}

// Where `phrase` begins in `letters`. Of two matches that overlap, it's the first.
fn plain_starts(letters: [Letter], phrase: [Letter]) -> List<Size> {
  var starts = List<Size>()
  for at in 0..letters.size {
    is_free = starts.all(start => start + phrase.size <= at)
    if is_free and letters[at..min(at + phrase.size, letters.size)] == phrase { starts.push(at) }
  }

  starts
}

fn without_gaps(text: Str) -> Text { unicode.words(text).join("") }

test "both boxes find, and the search marks, just what reads the same however it's spelled" (
  seed: u32,
) with scenarios, test_tabs {
  set_time_limit(5m)
  play(() => {
    var rng = random.new(seed)
    lee = lead_with_shelf()
    texts = List.filled_by(3, _ => draw_letters(edit rng, 12))
    spelled = texts.map(letters => spell(edit rng, letters))
    for title in reverse spelled { _ = post_round(lee, title.join("")) }
    (tab, picker) = (lee.open_tab("/"), picker_of(lee))
    for _ in 0..8 {
      (source, from) = (texts[rng.below(3)], rng.below(9))
      var phrase = source[from..from + 1 + rng.below(4)].list()
      if phrase.last() == :gap { phrase.push(:e) }
      if phrase[0] is :gap { _ = phrase.remove(0) }

      // A line break can't be typed in either box.
      typed = spell(edit rng, [Letter.gap] + phrase + [:gap])
        .join("")
        .replace("\r", " ")
        .replace("\n", " ")
      var listed = List<Text>(), marks = List<Text>()
      for i, title in spelled {
        starts = plain_starts(texts[i], phrase)
        if not starts.is_empty() { listed.push(without_gaps(title.join(""))) }
        for at in starts {
          marks.push(without_gaps(title[at..at + phrase.size].join("")))
        }
      }

      type_search(tab, typed)
      expect titles(tab).map(it => without_gaps(it)) == listed
      expect tab.texts(css("mark")).map(it => without_gaps(it)) == marks
      expect offered(picker, typed).map(it => without_gaps(it)) == listed
    }
  })
}
