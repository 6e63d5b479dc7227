import calls { Edit, Seen }
import tasks
import test_tabs { BrowserTab, css }
import server/scenarios { TestClient, becomes_true, kill, start, wait }
import ./account { joined, signed_in }
import ./estimates
import ./helpers {
  close_round, create_plan, give_answers, give_range, lead_with_shelf, not_done, post_round,
  question_for, record_days, redo, say_done,
}
import ./main { play }
import ./people { invited }
import ./plans
import ./rounds
import ./shelf

const too_late = "This round has closed, so answers can no longer be changed."

// Has Ann, Bo and so on give these ranges, and returns the lead's page once the round has closed.
fn results_of(given: [Text]) -> BrowserTab {
  lee = lead_with_shelf()
  (id, names) = (post_round(lee, "SSO"), ["ann", "bo", "cy", "di", "ed"])
  for i, range in given { give_range(joined(names[i]), id, range) }
  close_round(lee, id)
  lee.open_tab("/rounds/{id}")
}

test "everyone's screen reveals the ranges when the lead closes the round"
    with scenarios, test_tabs {
  play(() => {
    (lee, ann, bo) = (lead_with_shelf(), joined("ann"), joined("bo"))
    id = post_round(lee, "SSO")
    give_range(ann, id, "8–13")
    give_range(bo, id, "over 5")
    (leads, bos) = (lee.open_tab("/rounds/{id}"), bo.open_tab("/rounds/{id}"))
    expect lee.send(Server.results.of_round(id)) is none

    leads.click("Close the round")
    leads.click("Close and reveal")
    for tab in [leads, bos] {
      expect becomes_true(
        15s,
        () => tab.texts(css(".agreed p")) == ["8–13 days", "Both ranges agree"],
      )
      expect tab.texts(css(".spread p")) == ["Over 5 days"] and tab.count(css(".choices")) == 0
    }
  })
}

test "the result is where most ranges agree, without anyone who skipped everything"
    with scenarios, test_tabs {
  play(() => {
    tab = results_of(["5–8", "2–3", "over 5", "skipped all"])
    expect tab.texts(css(".agreed p")) == ["5–8 days", "2 of 3 ranges agree"]
    expect tab.texts(css(".spread p")) == ["Over 2 days"]
    expect tab.texts(css(".who small")).last() == "No range" and tab.count(css(".bar")) == 3
  })
}

test "the chart draws each range between its ends, and counts the overlaps"
    with scenarios, test_tabs {
  play(() => {
    tab = results_of(["5–8", "under 1", "over 5"])
    expect tab.texts(css(".who strong")) == ["bo", "ann", "cy"]
    expect tab.texts(css(".who small")) == ["Under 1 day", "5–8 days", "Over 5 days (unfinished)"]
    expect tab.texts(css(".axis span")) == ["1", "5", "8"]
    expect tab.texts(css(".support")) == ["1", "2", "1"]
      and tab.texts(css(".best .support")) == ["2"]

    // The three ends cut the chart into quarters.
    (labels, bars) = (tab.bounding_boxes(css(".axis span")), tab.bounding_boxes(css(".bar")))
    expect labels.map(box => percent_along(tab, box.x + box.width / 2.0)) == [25.0, 50.0, 75.0]
    expect bars.map(box => percent_along(tab, box.x)) == [0.0, 50.0, 50.0]
    expect bars.map(box => percent_along(tab, box.x + box.width)) == [25.0, 75.0, 100.0]
  })
}

fn percent_along(tab: BrowserTab, x: F64) -> F64 {
  axis = tab.bounding_box(css(".axis"))
  (100.0 * (x - axis.x) / axis.width).round()
}

test "the tasks that were judged both ways are listed, with who said what"
    with scenarios, test_tabs {
  play(() => {
    tab = results_of(["5–13", "2–5", "over 5, then skipped"])
    expect tab.texts(css(".dispute > *"))
      == ["Compared with Webhooks (5 days)", "Smaller: bo", "Bigger: ann, cy"]
  })
}

test "after a skip, two ranges can be far apart with no task listed" with scenarios, test_tabs {
  play(() => {
    (lee, ann, bo) = (lead_with_shelf(), joined("ann"), joined("bo"))
    id = post_round(lee, "SSO")
    give_range(ann, id, "under 1")
    give_answers(bo, id, [:skipped, :bigger, :bigger])
    close_round(lee, id)
    tab = lee.open_tab("/rounds/{id}")
    expect tab.texts(css(".who .titled > *")) == ["ann", "Under 1 day", "bo", "Over 21 days"]
    expect tab.texts(css(".agreed .big-range")) == ["No agreement"]
    expect not tab.is_visible("Where people differ") and tab.count(css(".dispute")) == 0
  })
}

test "everyone can agree, and someone who took every answer back isn't listed"
    with scenarios, test_tabs {
  play(() => {
    lee = lead_with_shelf()
    id = post_round(lee, "SSO")
    for name in ["ann", "bo", "cy"] { give_range(joined(name), id, "under 5") }
    give_range(lee, id, "over 5")
    redo(lee, id)
    close_round(lee, id)

    tab = lee.open_tab("/rounds/{id}")
    expect tab.texts(css(".agreed p")) == ["Under 5 days", "All 3 ranges agree"]
    expect tab.texts(css(".who strong")) == ["ann", "bo", "cy"]
  })
}

test "someone who has left is still shown and counted, whether they left before the close or after"
    with scenarios, test_tabs {
  play(() => {
    (lee, (ann, ann_id), bo) = (lead_with_shelf(), invited("ann"), joined("bo"))
    id = post_round(lee, "SSO")
    give_range(ann, id, "8–13")
    say_done(ann, id, "It needs an audit")
    give_range(bo, id, "over 5")

    leaves_first = each(true, false)
    if not leaves_first { close_round(lee, id) }
    lee.send(Server.people.set_disabled(ann_id, true))
    if leaves_first { close_round(lee, id) }

    // Withdrawing an invitation is the only thing that removes a name.
    expect lee.send(Server.people.withdraw(ann_id)) fails e and e.code == "in_use"
    kill()
    start([])

    // Without Ann, the result would be Bo's "Over 5 days".
    tab = bo.open_tab("/rounds/{id}")
    expect tab.texts(css(".agreed p")) == ["8–13 days", "Both ranges agree"]
    expect tab.texts(css(".who .titled > *"))
      == ["bo", "Over 5 days (unfinished)", "ann", "8–13 days"]
    expect tab.texts(css(".note .titled > *")) == ["ann", "It needs an audit"]
    tab.click("History")
    expect tab.texts(css("td .titled > *")) == ["8–13 days", "Both ranges agree"]
    tab.click("Rounds")
    expect tab.texts(css(".latest strong")) == ["8–13 days"]
    expect ann.send(Server.results.of_round(id)) fails e and e.kind is :signed_out
  })
}

test "a tie is shown as a split" with scenarios, test_tabs {
  play(() => {
    tab = results_of(["5–13", "5–13", "2–5", "2–5"])
    expect tab.texts(css(".agreed p"))
      == ["2–5 days or 5–13 days", "A split, with 2 of 4 ranges for each"]
    expect tab.texts(css(".spread p")) == ["2–13 days", "They all touch at 5 days"]
  })
}

test "a round says so if it has no ranges, one, or none that overlap" with scenarios, test_tabs {
  play(() => {
    given: List<Text> = ["over 5", "under 5"]
    (people, headline, backing) = each(
      (0, "No ranges", "Nobody gave a range"),
      (1, "Over 5 days", "Only one person gave a range"),
      (2, "No agreement", "No two ranges overlap"),
    )
    expect results_of(given[..people]).texts(css(".agreed p")) == [headline, backing]
  })
}

test "a closed round refuses every change to an answer, even after a restart" with scenarios {
  play(() => {
    (lee, ann) = (lead_with_shelf(), joined("ann"))
    id = post_round(lee, "SSO")
    first = question_for(lee, id)
    give_range(ann, id, "over 5")
    second = question_for(ann, id)
    close_round(lee, id)
    kill()
    start([])

    expect lee.send(Server.estimates.answer(first, :bigger)) fails e and e.message == too_late
    expect ann.send(Server.estimates.answer(second, :bigger)) fails e and e.message == too_late
    expect ann.send(Server.estimates.take_back(id, first.value.finished_task.id)) fails e
      and e.message == too_late
    expect close_round(lee, id) fails e and e.message == "This round has already been closed."
    expect (ann.send(Server.results.of_round(id)) else []).map(it => it.range) == [Range { low: 5 }]
  })
}

test "someone whose answer is overtaken by the close is told so" with scenarios, test_tabs {
  play(() => {
    lee = lead_with_shelf()
    id = post_round(lee, "SSO")
    tab = joined("ann").open_tab("/rounds/{id}")
    tab.set_network(:late_request(2s))
    tab.click("Bigger")
    close_round(lee, id)
    expect becomes_true(15s, () => tab.screen().contains(too_late) and tab.is_visible("No ranges"))
  })
}

test "answers that race with the close are revealed if and only if they were taken" with scenarios {
  play(() => {
    (lee, team) = (lead_with_shelf(), ["ann", "bo", "cy"].map(name => joined(name)))
    id = post_round(lee, "SSO")
    answering = Server.estimates.answer(question_for(lee, id), :bigger)
    closing = Server.rounds.close(Seen.of(lee.send(Server.rounds.one(id))), not_done(lee, id))
    simulate(only: [], () => {
      replies = tasks.map_index(4, i => if i == 3 {
        lee.post_call(closing)
      } else {
        team[i].post_call(answering)
      })

      taken = replies[..3].count(reply => reply.status() == 200)
      expect lee.send(Server.results.of_round(id))?.size == taken
      expect replies.count(reply => reply.contains(too_late)) == 3 - taken
    })
  })
}

test "the history lists closed rounds, latest first, and scores the agreed ones"
    with scenarios, test_tabs {
  play(() => {
    lee = lead_with_shelf()
    tab = lee.open_tab("/history")
    expect tab.is_visible("No round has closed yet")

    // All but F are estimated at 5–13 days. G stays open, and the rest close from F back to A.
    ids = ["A", "B", "C", "D", "E", "F", "G"].map(title => post_round(lee, title))
    lengths: List<Days?> = [6, 13, 20, 8, none, 1]
    for i, id in ids {
      if i != 5 { give_range(lee, id, "5–13") }
    }

    for i, took in reverse lengths {
      wait(1s)
      close_round(lee, ids[i])
      record_days(lee, ids[i], took)
    }

    tab.reload()
    expect tab.texts(css("td a")) == ["A", "B", "C", "D", "E", "F"]
    expect tab.texts(css("td strong"))[4..] == ["5–13 days", "No ranges"]
    expect tab.texts(css("td .planning"))[4..] == ["5–13 days", "None"]
    expect tab.texts(css(".took")) == ["6 days", "13 days", "20 days", "8 days", "1 day"]
    expect tab.texts(css("td .badge")) == [
      "In the agreed range",
      "In the agreed range",
      "Took longer than the agreed range",
      "In the agreed range",
    ]
    expect tab.texts(css(".stats dd")) == ["6", "3 of 4", "1", "0", "3 of 4"]

    tab.click("Rounds")
    expect tab.texts(css(".latest a")) == ["A", "B", "C", "D", "E"]
    expect tab.texts(css(".latest strong")).first() == "5–13 days"
  })
}

test "the history scores a task that took less, but not a split or a round with no agreement"
    with scenarios, test_tabs {
  play(() => {
    team = [lead_with_shelf(), joined("ann"), joined("bo"), joined("cy")]
    given: List<List<Text>> = [
      ["over 5", "under 5"],
      ["over 5", "over 5", "under 5", "under 5"],
      ["over 5"],
    ]
    ids = given.map(_ => post_round(team[0], "SSO"))
    for round, id in ids {
      for i, range in given[round] { give_range(team[i], id, range) }
      close_round(team[0], id)
      record_days(team[0], id, 4)
      wait(1s)
    }

    tab = team[1].open_tab("/history")
    expect tab.texts(css("td strong"))
      == ["Over 5 days", "Under 5 days or Over 5 days", "No agreement"]
    expect tab.texts(css("td .badge")) == ["Took less than the agreed range"]
    expect tab.texts(css(".stats dd")) == ["3", "0 of 1", "0", "1", "0 of 1"]
  })
}

// ## The planning range

test "a round with no agreement still has a planning range" with scenarios, test_tabs {
  play(() => {
    (last, expected) = each(("13–21", "3–13 days"), ("skipped", "2–13 days"))
    tab = results_of(["2–3", "3–5", "5–8", "8–13", last])
    expect tab.texts(css(".agreed .big-range")) == ["No agreement"]
    expect tab.texts(css(".planning .figure")) == [expected]
    expect tab.has_text(css(".planning"), "for every full five ranges")
  })
}

test "a round where everyone only skipped has no planning range" with scenarios, test_tabs {
  play(() => {
    tab = results_of(["skipped", "skipped"])
    expect tab.is_visible("No ranges") and not tab.is_visible("Planning range")
  })
}

test "the planning range sets open ends aside first, and may be left with some"
    with scenarios, test_tabs {
  play(() => {
    cases: List<(List<Text>, Text, Text)> = [
      (["under 1", "3–5", "3–5", "5–8", "over 21"], "3–5 days", "3–8 days"),
      (["under 1", "3–5", "3–5", "over 5", "over 21"], "3–5 days or Over 21 days", "Over 3 days"),
      (["under 1", "over 21"], "No agreement", "Open at both ends"),
    ]
    (given, agreed, to_plan_on) = cases[each(0..3)]
    tab = results_of(given)
    expect tab.texts(css(".agreed .big-range")) == [agreed]
    expect tab.texts(css(".planning .figure")) == [to_plan_on]
  })
}

test "one unfinished range doesn't keep a plan from fitting" with scenarios, test_tabs {
  play(() => {
    (lee, ann, bo, cy) = (lead_with_shelf(), joined("ann"), joined("bo"), joined("cy"))
    id = post_round(lee, "SSO")
    for person in [copy lee, ann, bo] { give_range(person, id, "8–13") }
    give_range(cy, id, "over 5")
    close_round(lee, id)
    tab = lee.open_tab("/rounds/{id}")
    expect tab.texts(css(".who .titled > *"))[..2] == ["cy", "Over 5 days (unfinished)"]
    expect tab.texts(css(".agreed p")) == ["8–13 days", "All 4 ranges agree"]
    expect tab.texts(css(".planning .figure, .spread .figure")) == ["8–13 days", "Over 5 days"]
    expect tab.has_text(css(".planning"), "An unfinished range is first cut down")

    plan = create_plan(lee, "Sprint 12", 13)
    lee.send(Server.plans.add_task(plan, id, none))
    tab.visit("/plans/{plan}")
    expect tab.texts(css(".plan-total .row > *")) == ["8–13 days", "Fits"]

    record_days(lee, id, 6)
    tab.click("History")
    expect tab.texts(css("td .planning")) == ["8–13 days"]
    expect tab.texts(css(".stats div:last-child > *")) == ["In the planning range", "0 of 1"]
  })
}

test "of ten ranges, two of each end are set aside, even though one is unfinished"
    with scenarios, test_tabs {
  play(() => {
    lee = lead_with_shelf()
    id = post_round(lee, "SSO")
    given = ["under 1", "1–2", "2–3", "3–5", "3–5", "3–5", "5–8", "8–13", "over 21", "over 5"]
    for i, range in given { give_range(joined("engineer{i}"), id, range) }
    close_round(lee, id)
    tab = lee.open_tab("/rounds/{id}")
    expect tab.texts(css(".who small")) == [
      "Under 1 day", "1–2 days", "2–3 days", "3–5 days", "3–5 days", "3–5 days", "5–8 days",
      "Over 5 days (unfinished)", "8–13 days", "Over 21 days",
    ]
    expect tab.texts(css(".agreed p")) == ["3–5 days", "3 of 10 ranges agree"]
    expect tab.texts(css(".planning .figure, .spread .figure"))
      == ["2–13 days", "Open at both ends"]
    tab.click("History")
    expect tab.texts(css("td .planning")) == ["2–13 days"]

    plan = create_plan(lee, "Sprint 12", 13)
    lee.send(Server.plans.add_task(plan, id, none))
    tab.visit("/plans/{plan}")
    expect tab.texts(css(".plan-total .row > *")) == ["2–13 days", "Fits"]
  })
}

fn expect_planning_range(given: [Text], expected: Str) {
  tab = results_of(given)
  expect tab.texts(css(".planning .figure")) == [expected]
  tab.click("History")
  expect tab.texts(css("td .planning")) == [expected]
}

test "an unfinished range is cut down to the finished ones, before any end is set aside"
    with scenarios, test_tabs {
  play(() => {
    cases: List<(List<Text>, Text)> = [
      (["3–5", "8–13", "under 5"], "3–13 days"),
      (["2–3", "5–8", "8–13", "over 5", "over 5"], "5–13 days"),
      (["8–13", "skipped all", "over 5"], "8–13 days"),
      (["8–13", "over 21", "over 5"], "Over 8 days"),
    ]
    (given, expected) = cases[each(0..4)]
    expect_planning_range(given, expected)
  })
}

test "an unfinished range stays whole if it overlaps no finished stretch, and skips don't count"
    with scenarios, test_tabs {
  play(() => {
    cases: List<(List<Text>, Text)> = [
      (["3–5", "3–5", "3–5", "over 5"], "Over 3 days"),
      (["over 5"], "Over 5 days"),
      (["2–3", "5–8", "8–13", "13–21", "skipped"], "2–21 days"),
    ]
    (given, expected) = cases[each(0..3)]
    expect_planning_range(given, expected)
  })
}

// Closes a round in which the team gave these ranges, and records its days.
fn add_to_history(team: [TestClient], ranges: [Str], took: Days?) {
  id = post_round(team[0], "SSO")
  for i, range in ranges { give_range(team[i], id, range) }
  close_round(team[0], id)
  record_days(team[0], id, took)

  // Later rounds need the usual shelf.
  for task in team[0].send(Server.shelf.list()) {
    if task.id == id { team[0].send(Server.shelf.remove(Seen.of(task))) }
  }

  wait(1s)
}

test "the history scores planning ranges apart from agreed ones, unless they're open at both ends"
    with scenarios, test_tabs {
  play(() => {
    team = [lead_with_shelf(), joined("ann"), joined("bo"), joined("cy"), joined("di")]
    add_to_history(team, ["2–3", "3–5", "5–8", "8–13", "13–21"], 13)
    tab = team[1].open_tab("/history")
    expect tab.texts(css(".stats div > *"))
      == ["Rounds closed", "1", "In the planning range", "1 of 1"]

    add_to_history(team, ["under 1", "3–5", "3–5", "5–8", "over 21"], 9)
    add_to_history(team, ["under 1", "over 21"], 4)
    tab.reload()
    expect tab.texts(css("td .planning")) == ["Open at both ends", "3–8 days", "3–13 days"]
    expect tab.texts(css(".stats dd")) == ["3", "0 of 1", "1", "0", "1 of 2"]
  })
}

test "a task that missed the agreed range but not the planning range says which it missed"
    with scenarios, test_tabs {
  play(() => {
    team = [lead_with_shelf(), joined("ann"), joined("bo")]
    add_to_history(team, ["2–3", "2–3", "5–8"], 6)
    tab = team[1].open_tab("/history")
    expect tab.texts(css("td .planning, td .took, td .badge"))
      == ["2–8 days", "6 days", "Took longer than the agreed range"]
    expect tab.texts(css(".stats dt")) == [
      "Rounds closed", "Finished in the agreed range", "Took longer than the agreed range",
      "Took less than the agreed range", "In the planning range",
    ]
    expect tab.texts(css(".stats dd")) == ["1", "0 of 1", "1", "0", "1 of 1"]
    for width in [390, 770] {
      tab.resize(width, 700)
      badge = tab.bounding_box(css("td .badge"))
      expect badge.x + badge.width <= F64(width) - 16.0
    }

    tab.click("SSO")
    expect tab.texts(css(".agreed .big-range, .planning .figure, .actual .figure, .actual .badge"))
      == ["2–3 days", "2–8 days", "6 days", "Took longer than the agreed range"]
  })
}

// ## Withdrawn notes

const first_note = "Trivial, just a config flag"

// Returns the page of someone who was done at 1–2 days with a note, and has redone their first
// answer as "bigger".
fn think_again(person: TestClient, round_id: Str) -> BrowserTab {
  give_range(person, round_id, "1–2")
  tab = person.open_tab("/rounds/{round_id}")
  expect tab.texts(css(".big-range")) == ["1–2 days"]
  expect tab.is_visible("Optional. It's shared only if you're done when the round closes.")
  tab.type(css("textarea"), first_note)
  for button in ["I'm done", "Redo from Webhooks", "Bigger"] { tab.click(button) }
  tab
}

// Goes on from there to 13–21 days.
fn finish_again(tab: BrowserTab) {
  wait(2s)  // A quicker press would be taken for a double click.
  tab.click("Bigger")
  tab.click("Smaller")
  expect tab.value(css("textarea")) == first_note
}

test "a note that a redo withdrew is sent to nobody else, even after a restart"
    with scenarios, test_tabs {
  play(() => {
    (lee, ann, bo) = (lead_with_shelf(), joined("ann"), joined("bo"))
    id = post_round(lee, "SSO")
    think_again(ann, id).close()
    close_round(lee, id)
    if each(false, true) {
      kill()
      start([])
    }

    for person in [bo, lee, signed_in("admin")] {
      tab = person.open_tab("/rounds/{id}")
      expect tab.texts(css(".who .titled > *")) == ["ann", "Over 5 days (unfinished)"]
      tab.click("History")
      tab.click("Rounds")
      expect not tab.received_text().contains(first_note)
    }
  })
}

test "finishing again doesn't hand the note in, and its writer sees the same results as the team"
    with scenarios, test_tabs {
  play(() => {
    (lee, ann) = (lead_with_shelf(), joined("ann"))
    id = post_round(lee, "SSO")
    finish_again(think_again(ann, id))
    close_round(lee, id)
    for person in [lee, ann] {
      tab = person.open_tab("/rounds/{id}")
      expect tab.texts(css(".who .titled > *")) == ["ann", "13–21 days"]
      expect tab.count(css(".note")) == 0
    }
  })
}

test "being done again hands in whatever the box then holds" with scenarios, test_tabs {
  play(() => {
    (lee, ann, bo) = (lead_with_shelf(), joined("ann"), joined("bo"))
    id = post_round(lee, "SSO")
    anns = think_again(ann, id)
    finish_again(anns)
    note = each(first_note, "Needs a migration", "")
    if note != first_note { anns.type(css("textarea"), note) }
    anns.click("I'm done")
    close_round(lee, id)
    for person in [lee, ann, bo] {
      tab = person.open_tab("/rounds/{id}")
      expect tab.texts(css(".who .titled > *")) == ["ann", "13–21 days"]
      expect tab.texts(css(".note .written")).join("") == note
    }
  })
}
