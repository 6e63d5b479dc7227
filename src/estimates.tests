import tasks
import test_tabs { BrowserTab, css }
import server/scenarios { TestClient, kill, start, wait }
import ./account { joined, signed_in }
import ./helpers {
  close_round, estimate_of, give_answers, give_range, lead_with_shelf, post_round, question_for,
  range_for, redo, say_done,
}
import ./main { play }
import ./results
import ./shelf { Task }

test "each person has their own range in each round, which outlasts a restart" with scenarios {
  play(() => {
    (lee, ann) = (lead_with_shelf(), joined("ann"))
    (sso, audit) = (post_round(lee, "SSO"), post_round(lee, "Audit log"))
    give_range(ann, sso, "8–13")
    give_range(lee, sso, "under 5")
    kill()
    start([])
    expect estimate_of(ann, sso).range == Range { low: 8, high: 13 }
    expect estimate_of(lee, sso).range == Range { high: 5 }
    expect estimate_of(ann, audit).range == Range {}
  })
}

test "of opposite answers from two devices at once, just one is taken" with scenarios {
  play(() => {
    (id, ann) = (post_round(lead_with_shelf(), "SSO"), joined("ann"))
    (question, verdicts) = (question_for(ann, id), [Verdict.bigger, Verdict.smaller])
    simulate(only: [], () => {
      replies =
        tasks.map_index(2, i => ann.post_call(Server.estimates.answer(question, verdicts[i])))
      expect replies.count(reply => reply.status() == 200) == 1
      expect replies.count(reply => reply.contains("The comparison has changed")) == 1
    })

    expect estimate_of(ann, id).answers.size == 1
  })
}

test "an answer is saved once, even if the server crashes or its disk fails" with scenarios {
  play(() => {
    (id, ann) = (post_round(lead_with_shelf(), "SSO"), joined("ann"))
    answering = Server.estimates.answer(question_for(ann, id), :bigger)
    same_call = ann.with_header("idempotency-key", "first-answer")
    _ = simulate(() => same_call.post_call(answering))
    same_call.send(answering)
    expect estimate_of(ann, id).answers.size == 1
  })
}

test "taking an answer back takes the later ones with it" with scenarios {
  play(() => {
    (id, ann) = (post_round(lead_with_shelf(), "SSO"), joined("ann"))
    give_range(ann, id, "8–13")
    taking_back = Server.estimates.take_back(id, estimate_of(ann, id).answers[1].task.id)
    ann.send(taking_back)
    expect estimate_of(ann, id).range == Range { low: 5 }
    expect ann.send(taking_back) fails e and e.message == "You've already taken that answer back."
  })
}

test "an open round keeps the shelf that it was posted with" with scenarios {
  play(() => {
    (lee, ann) = (lead_with_shelf(), joined("ann"))
    id = post_round(lee, "SSO")
    for shelved in lee.send(Server.shelf.list()) { lee.send(Server.shelf.remove(Seen.of(shelved))) }
    give_range(ann, id, "3–5")
    expect estimate_of(ann, id).range == Range { low: 3, high: 5 }
  })
}

// ## Through the page

fn finished_task_in(tab: BrowserTab) -> Text { tab.texts(css(".finished h2")).join("") }

test "each answer narrows the range and the drawing of the shelf" with scenarios, test_tabs {
  play(() => {
    tab = joined("ann").open_tab("/rounds/{post_round(lead_with_shelf(), "SSO")}")
    expect finished_task_in(tab) == "Webhooks" and not tab.screen().contains("5 days")
    expect tab.texts(css("figcaption > *")) == ["It could be anywhere", "7 of 7 tasks left in play"]

    tab.click("Bigger")
    expect finished_task_in(tab) == "Billing"
      and tab.texts(css(".book:nth-child(6).is-current")) == ["?"]
    expect tab.texts(css("figcaption > *")) == ["Over 5 days", "3 of 7 tasks left in play"]

    tab.click("Smaller")
    tab.click("Can't tell")
    expect tab.texts(css(".big-range")) == ["5–13 days"] and tab.count(css(".is-new")) == 1
    expect tab.texts(css(".is-shorter")) == ["1", "2", "3", "5"]
    expect tab.texts(css(".is-skipped")) == ["8"] and tab.texts(css(".is-longer")) == ["13", "21"]
    expect tab.texts(css(".answers p")) == [
      "Bigger than Webhooks (5 days)",
      "Smaller than Billing (13 days)",
      "Skipped Search (8 days)",
    ]
    slot = tab.bounding_box(css(".is-new")).x
    expect tab.bounding_boxes(css(".book")).count(book => book.x > slot) == 2

    tab.click("Redo from Billing")
    expect finished_task_in(tab) == "Billing" and tab.count(css(".answers p")) == 1
  })
}

// Each book's label and height, from left to right.
fn books_in(tab: BrowserTab) -> List<(Text, F64)> {
  (labels, boxes) = (tab.texts(css(".book")), tab.bounding_boxes(css(".book")))
  positions = List.filled_by(boxes.size, i => i).sorted_by(i => boxes[i].x)
  positions.map(i => (labels[i], boxes[i].height))
}

test "a skipped task keeps its place on the shelf" with scenarios, test_tabs {
  play(() => {
    (id, ann) = (post_round(lead_with_shelf(), "SSO"), joined("ann"))
    give_answers(ann, id, [:skipped, :smaller, :smaller, :smaller])
    books = books_in(ann.open_tab("/rounds/{id}"))
    expect books.map(((label, _)) => label) == ["New", "1", "2", "3", "5", "8", "13", "21"]
  })
}

test "whatever the answers, the books rise from left to right and the new one is within its range"
    with scenarios, test_tabs {
  set_time_limit(5m)
  play(() => {
    lee = signed_in("admin")
    lengths: List<Days> = [1, 2, 2, 3]
    lee.send(Server.shelf.add_all(lengths.map(days => Task { title: "Task", days })))
    id = post_round(lee, "SSO")
    check_every_path(lee, lee.open_tab("/rounds/{id}"), id)
  })
}

// Checks the drawing now, and after every series of answers that could follow.
fn check_every_path(person: TestClient, tab: BrowserTab, round_id: Str) {
  tab.reload()
  (books, now) = (books_in(tab), estimate_of(person, round_id))
  heights = books.map(((_, height)) => height)
  expect heights == heights.sorted()

  if now.question is some(question) {
    for verdict in Verdict.all {
      give_answers(person, round_id, [verdict])
      check_every_path(person, tab, round_id)
      person.send(Server.estimates.take_back(round_id, question.finished_task.id))
    }
  } else if now.range.has_an_end() {
    var labels = books.map(((label, _)) => label)
    slot = labels.find("New") else panic("the new task isn't drawn")
    _ = labels.remove(slot)
    expect labels == ["1", "2", "2", "3"]
    if now.range.low is some(low) { expect now.shelf[slot..].all(task => task.days > low) }
    if now.range.high is some(high) { expect now.shelf[..slot].all(task => task.days < high) }
  }
}

test "keys answer too, but not by being held down" with scenarios, test_tabs {
  play(() => {
    tab = joined("ann").open_tab("/rounds/{post_round(lead_with_shelf(), "SSO")}")
    tab.key_down("left")
    tab.key_repeat("left")
    tab.key_up("left")
    tab.press("right")
    tab.press("x")
    expect tab.texts(css(".big-range")) == ["2–5 days"]
  })
}

test "a press answers one question, however often it's made or sent" with scenarios, test_tabs {
  play(() => {
    tab = joined("ann").open_tab("/rounds/{post_round(lead_with_shelf(), "SSO")}")
    tab.set_network(each(:ok, :lost_request(1), :lost_reply(1), :repeat(5s)))
    tab.double_click("Bigger")
    wait(45s)
    expect tab.texts(css(".answers p")) == ["Bigger than Webhooks (5 days)"]
  })
}

// ## Being done on a screen that's out of date

const has_changed = "Your range has changed"

// Returns the phone of someone at 1–2 days, on which they've pressed "I'm done" while it's offline.
fn done_offline(person: TestClient, round_id: Str) -> BrowserTab {
  give_range(person, round_id, "1–2")
  phone = person.open_tab("/rounds/{round_id}")
  phone.set_network(:offline)
  phone.type(css("textarea"), "Trivial")
  phone.click("I'm done")
  phone
}

fn reconnect(tab: BrowserTab) {
  tab.set_network(:ok)
  wait(15s)
}

// Closes the round, and gives each range that it reveals, with its note.
fn reveal_notes(lead: TestClient, round_id: Str) -> List<(Text, Text)> {
  close_round(lead, round_id)
  (lead.send(Server.results.of_round(round_id)) else []).map(it => (it.range.words(), it.note))
}

test "a late “I'm done” is refused if the range has changed" with scenarios, test_tabs {
  play(() => {
    (lee, ann) = (lead_with_shelf(), joined("ann"))
    id = post_round(lee, "SSO")
    phone = done_offline(ann, id)
    redo(ann, id)
    give_range(ann, id, each("13–21", "over 5"))
    range = estimate_of(ann, id).range.words()
    reconnect(phone)
    expect phone.texts(css(".team .status")).last() == "Comparing"
    expect phone.screen().contains(has_changed) and estimate_of(ann, id).note == ""
    expect reveal_notes(lee, id) == [(range, "")]
  })
}

test "a late “I'm done” is accepted if a redo came back to the same range"
    with scenarios, test_tabs {
  play(() => {
    (lee, ann) = (lead_with_shelf(), joined("ann"))
    id = post_round(lee, "SSO")
    phone = done_offline(ann, id)
    redo(ann, id)
    give_range(ann, id, "1–2")
    reconnect(phone)
    expect phone.is_visible("The team knows you're done")
    expect not phone.screen().contains(has_changed)
    expect reveal_notes(lee, id) == [("1–2 days", "Trivial")]
  })
}

test "a late note doesn't replace the one that was handed in with the new range"
    with scenarios, test_tabs {
  play(() => {
    (lee, ann) = (lead_with_shelf(), joined("ann"))
    id = post_round(lee, "SSO")
    phone = done_offline(ann, id)
    redo(ann, id)
    give_range(ann, id, "13–21")
    note = each("Needs a migration", "")
    laptop = ann.open_tab("/rounds/{id}", browser: "laptop")
    laptop.type(css("textarea"), note)
    laptop.click("I'm done")
    reconnect(phone)
    expect phone.screen().contains(has_changed)
    expect reveal_notes(lee, id) == [("13–21 days", note)]
  })
}

test "however long the outage, they're told of the change, and can then press for the new range"
    with scenarios, test_tabs {
  play(() => {
    (lee, ann) = (lead_with_shelf(), joined("ann"))
    id = post_round(lee, "SSO")
    phone = done_offline(ann, id)
    redo(ann, id)
    give_range(ann, id, "13–21")
    wait(each(5s, 5m))
    expect not phone.screen().contains(has_changed)
    reconnect(phone)
    expect phone.texts(css(".form-error")).count(it => it.contains(has_changed)) == 1
    expect phone.texts(css(".big-range")) == ["13–21 days"] and not estimate_of(ann, id).is_done

    expect phone.value(css("textarea")) == "Trivial"
    phone.type(css("textarea"), "Not so trivial")
    phone.click("I'm done")
    expect phone.count(css(".form-error")) == 0
    expect reveal_notes(lee, id) == [("13–21 days", "Not so trivial")]
  })
}

// Answers until the verdicts or the questions run out.
fn answer_up_to(person: TestClient, round_id: Str, verdicts: [Verdict]) {
  for verdict in verdicts {
    if estimate_of(person, round_id).question is none { return }
    give_answers(person, round_id, [verdict])
  }
}

test "whatever happens after a press, it's taken just if the range is finished and is as it was" (
  first: List<Verdict>,
  was_done: Bool,
  redone: u8,
  second: List<Verdict>,
  finishes: Bool,
) with scenarios {
  set_time_limit(5m)
  play(() => {
    (id, ann) = (post_round(lead_with_shelf(), "SSO"), joined("ann"))
    rest = List.filled(7, Verdict.bigger)
    answer_up_to(ann, id, first + rest)
    if was_done { say_done(ann, id, "") }
    shown = estimate_of(ann, id)
    press = Server.estimates.hand_in(id, Seen.of(shown.range), Edit.of("", "Trivial"))

    ann.send(Server.estimates.take_back(id, shown.answers[redone % shown.answers.size].task.id))
    answer_up_to(ann, id, second)
    if finishes { answer_up_to(ann, id, rest) }
    before = estimate_of(ann, id)
    reply = ann.post_call(press)
    expect reply.contains(has_changed) == (before.range != shown.range)
    if before.range == shown.range and before.question is none {
      expect estimate_of(ann, id) == MyEstimate { ..before, note: "Trivial", is_done: true }
    } else {
      expect reply.status() != 200 and estimate_of(ann, id) == before
    }
  })
}

test "an “I'm done” that races with a redo never counts for the new range" with scenarios {
  play(() => {
    (id, ann) = (post_round(lead_with_shelf(), "SSO"), joined("ann"))
    give_range(ann, id, "under 2")
    last = question_for(ann, id)
    give_answers(ann, id, [:bigger])
    press = Server.estimates.hand_in(id, range_for(ann, id), Edit.of("", "Trivial"))
    simulate(only: [], () => {
      _ = tasks.map_index(2, i => if i == 0 {
        _ = ann.post_call(press)
      } else {
        ann.send(Server.estimates.take_back(id, last.value.finished_task.id))
        ann.send(Server.estimates.answer(last, :smaller))
      })

      now = estimate_of(ann, id)
      expect now.range == Range { high: 1 } and not now.is_done
    })
  })
}
