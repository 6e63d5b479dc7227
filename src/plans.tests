import tasks
import test_tabs { BrowserTab, css }
import server/scenarios { Reply, TestClient, anonymous, becomes_true, kill, start, wait }
import ./account { joined, signed_in }
import ./helpers {
  Sprint, close_round, create_plan, delete_plan, delete_round, estimated_round, finished_round,
  give_answers, give_range, is_accepted, lead_with_shelf, outline, post_round, record_days,
  say_done, sprint_12,
}
import ./main { play }
import ./people { invited }
import ./rounds
import ./shelf { Task }

test "a plan that a lead starts appears for the team, until it's deleted"
    with scenarios, test_tabs {
  play(() => {
    (lee, ann) = (invited("lee", :lead).0.open_tab("/"), joined("ann").open_tab("/plans"))
    expect ann.is_visible("No plans yet") and not ann.is_visible("New plan")
    lee.click("Plans")
    lee.click("New plan")
    lee.type("Name", "Sprint 12")
    lee.type("Days available", "20")
    lee.click("Create the plan")
    expect lee.texts(css("hgroup > *")) == ["Sprint 12", "20 days available"]
    expect becomes_true(15s, () => ann.texts(css(".plans a")) == ["Sprint 12"])

    lee.click("Edit")
    lee.type("Name", "Sprint 12b")
    lee.type("Days available", "17.5")
    lee.click("Save")
    ann.visit(lee.address())
    expect ann.texts(css("hgroup > *")) == ["Sprint 12b", "17.5 days available"]
    expect not ann.is_visible("Edit") and not ann.is_visible("More")

    for answer in ["Cancel", "Delete"] {
      lee.click("More")
      lee.click("Delete the plan")
      lee.click(answer)
    }

    expect lee.address() == "/plans" and lee.is_visible("No plans yet")
    expect becomes_true(
      15s,
      () => ann.is_visible("There's no such plan. It may have been deleted."),
    )
  })
}

test "plans are listed newest first, whatever is edited or restarted" with scenarios, test_tabs {
  play(() => {
    admin = signed_in("admin")
    ids = ["B", "C"].map(name => create_plan(admin, name, 5))
    kill()
    start([])
    _ = create_plan(admin, "A", 5)
    change = Edit.of(Details { name: "B", available: 5 }, Details { name: "D", available: 9 })
    _ = admin.send(Server.plans.update(ids[0], change))
    expect admin.open_tab("/plans").texts(css(".plans a")) == ["A", "C", "D"]
  })
}

test "a plan's name and days have the limits of a task's" with scenarios, test_tabs {
  play(() => {
    admin = signed_in("admin")
    tab = admin.open_tab("/plans")
    tab.click("New plan")
    (bad_name, bad_days) = (
      "Name the plan in up to 120 characters.",
      "Enter the days as a number such as 3 or 0.5, up to 1,000.",
    )
    cases: List<(Text, Text, Text)> = [
      (" ", "20", bad_name),
      ("e".repeat(121), "20", bad_name),
      ("Sprint", "0", bad_days),
      ("Sprint", "1000.01", bad_days),
      ("Sprint", "1,000.01", bad_days),
    ]
    for (name, days, refusal) in cases {
      tab.type("Name", name)
      tab.type("Days available", days)
      tab.click("Create the plan")
      expect tab.texts(css(".field-error")) == [refusal]
    }

    expect admin.send(Server.plans.list()).is_empty()
    tab.type("Name", "é".repeat(120))
    tab.type("Days available", "1000")
    tab.click("Create the plan")
    expect tab.is_visible("1,000 days available")
  })
}

test "a lead can't save over or delete a plan that has changed since they saw it" with scenarios {
  play(() => {
    ((lee, _), admin) = (invited("lee", :lead), signed_in("admin"))
    id = create_plan(lee, "Sprint 12", 20)
    seen = lee.send(Server.plans.one(id))
    _ = admin.send(Server.plans.update(id, Edit.of(seen.details, Details {
      ..seen.details,
      available: 15,
    })))

    renaming = Edit.of(seen.details, Details { ..seen.details, name: "Sprint 13" })
    expect lee.send(Server.plans.update(id, renaming)) fails e and e.code == "changed_elsewhere"
    expect lee.send(Server.plans.delete(outline(seen))) fails e and e.code == "changed_elsewhere"
  })
}

test "an engineer or a visitor is refused every change to a plan" with scenarios {
  play(() => {
    lee = lead_with_shelf()
    (Sprint { id, a, .. }, e) = (sprint_12(lee), estimated_round(lee, "E", "2–3"))
    (plan, mine) = (lee.send(Server.plans.one(id)), Details { name: "Mine", available: 5 })
    for (person, status) in [(joined("ann"), 403), (anonymous(), 401)] {
      replies = [
        person.post_call(Server.plans.create(mine)),
        person.post_call(Server.plans.update(id, Edit.of(plan.details, mine))),
        person.post_call(Server.plans.delete(outline(plan))),
        person.post_call(Server.plans.add_task(id, e, none)),
        person.post_call(Server.plans.remove_task(id, a)),
        person.post_call(Server.plans.move_task(id, a, none)),
        person.post_call(Server.plans.candidates(id)),
      ]
      for reply in replies { expect reply.status() == status }
    }

    expect lee.send(Server.plans.list()) == [plan]
  })
}

// ## Tasks

// Each plan's tasks and total, newest first.
fn contents(person: TestClient) -> List<Text> {
  person.send(Server.plans.list()).map(plan => {
    "{plan.tasks.map(task => task.title).join("")}: {plan.total.words()} ({plan.verdict.label})"
  })
}

test "a task leaves its plan when it's added to another, removed or deleted" with scenarios {
  play(() => {
    lee = lead_with_shelf()
    (Sprint { id, a, b, c, .. }, next) = (sprint_12(lee), create_plan(lee, "Sprint 13", 5))
    lee.send(Server.plans.add_task(next, b, id))
    expect contents(lee) == ["B: 5–8 days (Might fit)", "ACD: 16–26 days (Might fit)"]
    delete_round(lee, c)
    expect contents(lee) == ["B: 5–8 days (Might fit)", "AD: 8–13 days (Fits)"]

    revealed = lee.send(Server.results.of_round(b))
    delete_plan(lee, next)
    expect lee.send(Server.results.of_round(b)) == revealed
    lee.send(Server.plans.remove_task(id, a))
    for task in [b, a] { lee.send(Server.plans.add_task(id, task, none)) }
    expect contents(lee) == ["DBA: 13–21 days (Might fit)"]
  })
}

test "a lead whose screen is out of date can't take a task from a plan unawares" with scenarios {
  play(() => {
    lee = lead_with_shelf()
    Sprint { id, b, .. } = sprint_12(lee)
    (next, later) = (create_plan(lee, "Sprint 13", 20), create_plan(lee, "Sprint 14", 20))
    seen = outline(lee.send(Server.plans.one(next)))
    signed_in("admin").send(Server.plans.add_task(next, b, id))
    before = contents(lee)

    leaving: Text? = each(none, some(id))
    expect lee.send(Server.plans.add_task(later, b, leaving)) fails e
      and e.message.contains("now in “Sprint 13”")
    expect lee.send(Server.plans.add_task(next, b, leaving)) fails e
      and e.message.contains("already in this plan")
    expect lee.send(Server.plans.remove_task(id, b)) fails e
      and e.message.contains("no longer in this plan")
    expect lee.send(Server.plans.delete(seen)) fails e and e.code == "changed_elsewhere"
    expect contents(lee) == before
  })
}

test "a total that changes while a lead decides doesn't stop them deleting the plan"
    with scenarios {
  play(() => {
    lee = lead_with_shelf()
    Sprint { id, a, .. } = sprint_12(lee)
    seen = outline(lee.send(Server.plans.one(id)))
    record_days(lee, a, 4)
    lee.send(Server.plans.delete(seen))
    expect contents(lee).is_empty()
  })
}

test "a task that two leads add at once ends up in one plan, once" with scenarios {
  play(() => {
    leads = [lead_with_shelf(), signed_in("admin")]
    b = estimated_round(leads[0], "B", "5–8")
    ids = ["Sprint 12", "Sprint 13"].map(name => create_plan(leads[0], name, 20))
    targets = if each(true, false) { ids } else { [ids[0], ids[0]] }
    simulate(only: [], () => {
      replies =
        tasks.map_index(2, i => leads[i].post_call(Server.plans.add_task(targets[i], b, none)))
      winner = if replies[0].status() == 200 { 0 } else { 1 }
      expect replies[winner].status() == 200
      expect replies[1 - winner].contains(
        if targets == ids { "That task is now in" } else { "already in this plan" }
      )
      for plan in leads[0].send(Server.plans.list()) {
        expect plan.tasks.size == Int(plan.id == targets[winner])
      }
    })
  })
}

test "adding a task as its round or its plan is deleted leaves nothing dangling" with scenarios {
  play(() => {
    (lee, admin) = (lead_with_shelf(), signed_in("admin"))
    (id, b) = (create_plan(lee, "Sprint 12", 20), estimated_round(lee, "B", "5–8"))
    (round, plan) = (lee.send(Server.rounds.one(b)), lee.send(Server.plans.one(id)))
    deletes_round = each(true, false)
    simulate(only: [], () => {
      replies = tasks.map_index(2, i => if i == 0 {
        lee.post_call(Server.plans.add_task(id, b, none))
      } else if deletes_round {
        admin.post_call(Server.rounds.delete(Seen.of(round)))
      } else {
        admin.post_call(Server.plans.delete(outline(plan)))
      })

      was_added = replies[0].status() == 200
      expect was_added or replies[0].contains("It may have been deleted.")
      if deletes_round {
        expect replies[1].status() == 200 and contents(lee) == [": 0 days (Fits)"]
      } else if was_added {
        expect replies[1].contains("changed_elsewhere") and contents(lee) == ["B: 5–8 days (Fits)"]
      } else {
        expect replies[1].status() == 200 and contents(lee).is_empty()
      }
    })
  })
}

// ## Totals on the screen

// The running total of each row, and whether it fits.
fn rows(tab: BrowserTab) -> List<Text> {
  tab.texts(css(".tally > *")).chunks(2).map(pair => "{pair[0]} ({pair[1]})")
}

fn total(tab: BrowserTab) -> Text {
  parts = tab.texts(css(".plan-total .row > *"))
  "{parts[0]} ({parts[1]})"
}

fn efforts(tab: BrowserTab) -> List<Text> { tab.texts(css(".plan-row .titled small")) }

test "each row has what its task counts for and the total down to it, and the plan has the last"
    with scenarios, test_tabs {
  play(() => {
    (sprint, tab) = (sprint_12(lead_with_shelf()), joined("ann").open_tab("/plans"))
    expect rows(tab) == ["21–34 days (Doesn't fit)"]
      and tab.is_visible("20 days available · 4 tasks")
    tab.click("Sprint 12")
    expect efforts(tab) == ["3–5 days", "5–8 days", "8–13 days", "5–8 days"]
    expect rows(tab) == [
      "3–5 days (Fits)",
      "8–13 days (Fits)",
      "16–26 days (Might fit)",
      "21–34 days (Doesn't fit)",
    ]
    expect total(tab) == "21–34 days (Doesn't fit)"
    tab.click("C")
    expect tab.address() == "/rounds/{sprint.c}"
  })
}

test "a task counts for its recorded days, even once it's off the shelf" with scenarios, test_tabs {
  play(() => {
    lee = lead_with_shelf()
    Sprint { id, a, .. } = sprint_12(lee)
    tab = joined("bo").open_tab("/plans/{id}")
    record_days(lee, a, 2.5)
    expect becomes_true(15s, () => total(tab) == "20.5–31.5 days (Doesn't fit)")
    expect efforts(tab)[0] == "Took 2.5 days" and rows(tab)[0] == "2.5 days (Fits)"

    corrected = Task { title: "A", days: 2 }
    _ = lee.send(Server.shelf.update(a, Edit.of(Task { title: "A", days: 2.5 }, corrected)))
    expect becomes_true(15s, () => total(tab) == "20–31 days (Might fit)")
    lee.send(Server.shelf.remove(Seen.of(shelf.Shelved { id: a, task: corrected })))
    tab.reload()
    expect total(tab) == "20–31 days (Might fit)"

    record_days(lee, a, none, was: 2)
    expect becomes_true(15s, () => total(tab) == "21–34 days (Doesn't fit)")
  })
}

test "an open round isn't estimated, even for someone who is done, until it closes"
    with scenarios, test_tabs {
  play(() => {
    (lee, ann) = (lead_with_shelf(), joined("ann"))
    (a, e) = (estimated_round(lee, "A", "3–5"), post_round(lee, "E"))
    give_range(ann, e, "13–21")
    say_done(ann, e, "")
    id = create_plan(lee, "Sprint 13", 20)
    tabs = [copy lee, ann, joined("bo")].map(person => person.open_tab("/plans/{id}"))
    expect total(tabs[0]) == "0 days (Fits)" and tabs[0].is_visible("No tasks yet")

    lee.send(Server.plans.add_task(id, e, none))
    expect becomes_true(15s, () => total(tabs[0]) == "Unknown (Might fit)")
    lee.send(Server.plans.add_task(id, a, none))
    for tab in tabs {
      expect becomes_true(15s, () => total(tab) == "At least 3 days (Might fit)")
      expect efforts(tab) == ["Not estimated", "3–5 days"]
        and tab.is_visible("2 tasks, 1 not estimated")
    }

    close_round(lee, e)
    expect becomes_true(15s, () => total(tabs[2]) == "16–26 days (Might fit)")
    expect tabs[2].is_visible("2 tasks")
  })
}

test "a round with no ranges isn't estimated, but one that's open at both ends is"
    with scenarios, test_tabs {
  play(() => {
    lee = lead_with_shelf()
    (id, wide) = (create_plan(lee, "Sprint 13", 20), post_round(lee, "Wide"))
    give_range(lee, wide, "under 1")
    give_range(joined("ann"), wide, "over 21")
    close_round(lee, wide)
    (skipped, long) =
      (estimated_round(lee, "Skipped", "skipped"), estimated_round(lee, "Long", "over 21"))
    for task in [wide, skipped, long] { lee.send(Server.plans.add_task(id, task, none)) }
    tab = lee.open_tab("/plans/{id}")
    expect efforts(tab) == ["Unknown", "Not estimated", "At least 21 days"]
    expect total(tab) == "At least 21 days (Doesn't fit)"
      and tab.is_visible("3 tasks, 1 not estimated")
  })
}

test "a task counts for its planning range, and not the agreed range or all of them together"
    with scenarios {
  play(() => {
    lee = lead_with_shelf()
    (id, task) = (create_plan(lee, "Sprint 13", 20), post_round(lee, "E"))
    for i, range in ["under 1", "3–5", "3–5", "5–8", "over 21"] {
      give_range(joined("engineer{i}"), task, range)
    }

    close_round(lee, task)
    lee.send(Server.plans.add_task(id, task, none))
    expect contents(lee) == ["E: 3–8 days (Fits)"]
  })
}

test "a total can start from 0, or pass 1,000 days" with scenarios, test_tabs {
  play(() => {
    lee = lead_with_shelf()
    (small, large) = (create_plan(lee, "Small", 1), create_plan(lee, "Large", 1_000))
    lee.send(Server.plans.add_task(small, estimated_round(lee, "Typo", "under 1"), none))
    lengths: List<Days> = [1_000, 999.99]
    for days in lengths {
      lee.send(Server.plans.add_task(large, finished_round(lee, "Rewrite", days), none))
    }

    expect rows(lee.open_tab("/plans")) == ["1,999.99 days (Doesn't fit)", "Up to 1 day (Fits)"]
  })
}

test "1,000 days has a comma in a plan, and nowhere else" with scenarios, test_tabs {
  play(() => {
    lee = lead_with_shelf()
    lee.send(Server.shelf.add(Task { title: "Rewrite", days: 1_000 }))
    tab = lee.open_tab("/shelf")
    expect tab.texts(css(".took")).last() == "1000 days"

    id = post_round(lee, "SSO")
    give_answers(joined("ann"), id, [:bigger, :bigger, :smaller])
    close_round(lee, id)
    tab.visit("/rounds/{id}")
    expect tab.texts(css(".agreed .big-range, .planning .figure"))
      == ["21–1000 days", "21–1000 days"]
    tab.click("History")
    expect tab.texts(css("td strong, td .planning")) == ["21–1000 days", "21–1000 days"]

    plan = create_plan(lee, "Next year", 1_000)
    lee.send(Server.plans.add_task(plan, id, none))
    tab.visit("/plans/{plan}")
    expect efforts(tab) == ["21–1,000 days"] and rows(tab) == ["21–1,000 days (Fits)"]
    expect total(tab) == "21–1,000 days (Fits)"
  })
}

// ## Changing the tasks on the screen

fn titles(tab: BrowserTab) -> List<Text> { tab.texts(css(".plan-row a")) }

fn option(title: Str) -> Text { css("[role=option] strong", text: title) }

test "a lead adds a task at the end and removes one, by keyboard too" with scenarios, test_tabs {
  play(() => {
    lee = lead_with_shelf()
    id = sprint_12(lee).id
    _ = (estimated_round(lee, "Export", "2–3"), post_round(lee, "Search"))
    (tab, anns) = (lee.open_tab("/plans/{id}"), joined("ann").open_tab("/plans/{id}"))
    expect not anns.is_visible("Add a task") and not anns.is_visible("Remove A")
    tab.click("Add a task")
    expect tab.texts(css("[role=option] .titled > *"))
      == ["Search", "Not estimated", "Export", "2–3 days"]
    tab.type("Find a task", "exp")
    tab.press("enter")
    expect tab.is_focused("Add a task")
    tab.press("enter")
    tab.click(option("Search"))
    expect titles(tab) == ["A", "B", "C", "D", "Export", "Search"]
    tab.click("Add a task")
    expect tab.is_visible("There's no task to add. Post one from Rounds first.")
    tab.press("escape")

    tab.press_in("Remove B", "enter")
    expect tab.is_focused(css("section"))
    wait(2s)
    tab.double_click("Remove C")
    expect becomes_true(15s, () => titles(anns) == ["A", "D", "Export", "Search"])
  })
}

test "a lead is shown which plan a task will leave, before it's moved" with scenarios, test_tabs {
  play(() => {
    lee = lead_with_shelf()
    (sprint, next) = (sprint_12(lee), create_plan(lee, "Sprint 13", 20))
    tab = lee.open_tab("/plans/{next}")
    tab.click("Add a task")
    expect tab.texts(css("[role=option] small"))[2] == "5–8 days · In Sprint 12"
    tab.click(option("B"))
    expect tab.is_visible("It will leave “Sprint 12”.")
    tab.press("escape")
    expect titles(tab).is_empty()

    // The admin takes it elsewhere while Lee is being asked.
    tab.click(option("B"))
    admin = signed_in("admin")
    admin.send(Server.plans.add_task(create_plan(admin, "Hotfixes", 5), sprint.b, sprint.id))
    wait(15s)
    tab.click("Move it")
    expect tab.screen().contains("That task is now in “Hotfixes”") and titles(tab).is_empty()

    tab.click(option("B"))
    expect tab.is_visible("It will leave “Hotfixes”.")
    tab.click("Move it")
    expect titles(tab) == ["B"]
    tab.click("Plans")
    expect rows(tab) == ["0 days (Fits)", "5–8 days (Fits)", "16–26 days (Might fit)"]
  })
}

test "a task that's too far down to be listed can be searched for" with scenarios, test_tabs {
  play(() => {
    lee = lead_with_shelf()
    _ = post_round(lee, "Oldest")
    for i in 0..100 { _ = post_round(lee, "Task {i}") }
    tab = lee.open_tab("/plans/{create_plan(lee, "Sprint 12", 20)}")
    tab.click("Add a task")
    expect tab.count(css("[role=option]")) == 100
      and tab.screen().contains("Type a title to find another.")
    tab.type("Find a task", "old")
    tab.click(option("Oldest"))
    expect titles(tab) == ["Oldest"]
  })
}

test "a round's page links to its plan, for as long as it's in one" with scenarios, test_tabs {
  play(() => {
    lee = lead_with_shelf()
    (sprint, next) = (sprint_12(lee), create_plan(lee, "Sprint 13", 20))
    tab = joined("ann").open_tab("/rounds/{sprint.b}")
    tab.click("Sprint 12")
    expect tab.address() == "/plans/{sprint.id}"
    tab.back()

    lee.send(Server.plans.add_task(next, sprint.b, sprint.id))
    expect becomes_true(15s, () => tab.texts(css("hgroup a")) == ["Sprint 13"])
    delete_plan(lee, next)
    expect becomes_true(15s, () => tab.count(css("hgroup a")) == 0)
    expect tab.texts(css(".planning .figure")) == ["5–8 days"]
  })
}

test "planning a round doesn't stop a lead who is about to close it" with scenarios {
  play(() => {
    lee = lead_with_shelf()
    id = post_round(lee, "SSO")
    seen = Seen.of(lee.send(Server.rounds.one(id)))
    lee.send(Server.plans.add_task(create_plan(lee, "Sprint 12", 20), id, none))
    expect lee.send(Server.rounds.close(seen, [])) succeeds
  })
}

// ## Reordering

const with_d_first: List<Text> = [
  "5–8 days (Fits)",
  "8–13 days (Fits)",
  "13–21 days (Might fit)",
  "21–34 days (Doesn't fit)",
]

test "the rows follow a move and the days available, and are the same after a restart"
    with scenarios, test_tabs {
  play(() => {
    lee = lead_with_shelf()
    id = sprint_12(lee).id
    (tab, bos) = (lee.open_tab("/plans/{id}"), joined("bo").open_tab("/plans/{id}"))
    expect not bos.is_visible("Move D")
    tab.press_in("Move D", "space")
    for _ in 0..3 { tab.press("up") }

    // Until it's dropped, the rows only look as if they've moved.
    expect titles(tab) == ["A", "B", "C", "D"]
      and rows(tab) == with_d_first[1..] + with_d_first[..1]
    tab.press("space")
    expect becomes_true(15s, () => rows(bos) == with_d_first)

    tab.click("Edit")
    tab.type("Days available", "21")
    tab.click("Save")
    kill()
    start([])
    tab.reload()
    expect titles(tab) == ["D", "A", "B", "C"] and total(tab) == "21–34 days (Might fit)"
    expect rows(tab)[2..] == ["13–21 days (Fits)", "21–34 days (Might fit)"]
  })
}

test "a task is moved by dragging, or on a phone by tapping its handle and then its new place"
    with scenarios, test_tabs {
  play(() => {
    lee = lead_with_shelf()
    tab = lee.open_tab("/plans/{sprint_12(lee).id}")
    tab.resize(390, 900)
    if each(true, false) {
      tab.drag("Move D", "Move A")
    } else {
      tab.tap("Move D")
      tab.tap("Move A")
    }

    wait(5s)
    tab.reload()
    expect rows(tab) == with_d_first
  })
}

test "moves show at once and are saved in order, whatever the network does"
    with scenarios, test_tabs {
  set_time_limit(5m)
  play(() => {
    lee = lead_with_shelf()
    tab = lee.open_tab("/plans/{sprint_12(lee).id}")
    tab.set_network(each(:late_request(5s), :lost_request(1), :lost_reply(1), :repeat(5s)))
    for key in ["space", "down", "down", "down", "space"] { tab.press_in("Move A", key) }
    for key in ["space", "down", "down", "down", "space"] { tab.press_in("Move B", key) }
    expect titles(tab) == ["C", "D", "A", "B"] and rows(tab)[1] == "13–21 days (Might fit)"
    tab.set_network(:ok)
    wait(45s)
    tab.reload()
    expect titles(tab) == ["C", "D", "A", "B"]
  })
}

test "a move is refused if either task has left the plan" with scenarios {
  play(() => {
    lee = lead_with_shelf()
    (Sprint { id, a, b, .. }, next) = (sprint_12(lee), create_plan(lee, "Sprint 13", 20))
    lee.send(Server.plans.add_task(next, b, id))
    (moved, above) = each((a, b), (b, a))
    expect lee.send(Server.plans.move_task(id, moved, above)) fails e
      and e.message.contains("no longer in this plan")
    expect contents(lee) == ["B: 5–8 days (Fits)", "ACD: 16–26 days (Might fit)"]
  })
}

test "two leads who reorder a plan at once both get their way" with scenarios {
  play(() => {
    leads = [lead_with_shelf(), signed_in("admin")]
    Sprint { id, a, b, c, d } = sprint_12(leads[0])
    moves = [Server.plans.move_task(id, b, a), Server.plans.move_task(id, d, c)]
    simulate(only: [], () => {
      expect tasks.map_index(2, i => leads[i].post_call(moves[i]).status()) == [200, 200]
      expect contents(leads[0]) == ["BADC: 21–34 days (Doesn't fit)"]
    })
  })
}

// ## The drawing

// How many days along each row's bar this part of it ends, if the line is at 20.
fn drawn_ends(tab: BrowserTab, part: Str) -> List<F64> {
  (track, line) = (tab.bounding_boxes(css("li .track"))[0], tab.bounding_boxes(css("li .limit"))[0])
  day = (line.x + line.width / 2.0 - track.x) / 20.0
  tab.bounding_boxes(css("li {part}")).map(box => ((box.x + box.width - track.x) / day).round())
}

test "each total is drawn to scale against the days available" with scenarios, test_tabs {
  set_time_limit(5m)
  play(() => {
    lee = lead_with_shelf()
    id = sprint_12(lee).id
    for task in [post_round(lee, "E"), estimated_round(lee, "F", "over 21")] {
      lee.send(Server.plans.add_task(id, task, none))
    }

    tab = lee.open_tab("/plans/{id}")
    tab.resize(each(390, 1_000), 1_200)

    // The bar has room for 40 days.
    expect drawn_ends(tab, ".least") == [3.0, 8.0, 16.0, 21.0, 21.0, 40.0]
    expect drawn_ends(tab, ".most")[..5] == [5.0, 13.0, 26.0, 34.0, 40.0]
    expect tab.count(css("li .most.open")) == 2
    expect [2, 3, 4].map(
      row => tab.attribute(css("li:nth-child({row}) .gauge"), "data-verdict") else ""
    ) == ["fits", "might_fit", "doesnt_fit"]
  })
}

// ## A plain model

type Which = Int where 0 <= it <= 1  // of two plans
type Nth = Int where 0 <= it <= 3    // of four tasks

type Step =
  | add(Which, Nth)
  | remove(Which, Nth)
  | move(Which, Nth, above: Nth?)
  | replace_round(Nth)
  | replace_plan(Which)
  | restart

type Steps = List<Step> where it.size <= 24

const plain_ranges: List<(Int, Int)> = [(3, 5), (5, 8), (8, 13), (5, 8)]

// `lists` has each plan's tasks, in order.
data PlainPlans { plan_ids: List<Text>, round_ids: List<Text>, lists: List<List<Nth>> }

fn PlainPlans.take_out(edit self, task: Nth) {
  for edit list in @lists { list.retain(it => it != task) }
}

fn PlainPlans.take_step(edit self, lee: TestClient, step: Step) {
  match step {
    :add(plan, task) => {
      leaving = @lists.find_where(list => list.has(task)).map(at => copy @plan_ids[at])
      reply = lee.post_call(Server.plans.add_task(@plan_ids[plan], @round_ids[task], leaving))
      if is_accepted(reply, if @lists[plan].has(task) { "already in this plan" } else { none }) {
        @take_out(task)
        @lists[plan].push(task)
      }
    }
    :remove(plan, task) => {
      reply = lee.post_call(Server.plans.remove_task(@plan_ids[plan], @round_ids[task]))
      if is_accepted(reply, @refusal_about(plan, [task])) { @take_out(task) }
    }
    :move(plan, task, above) => {
      above_id = above.map(it => copy @round_ids[it])
      reply = lee.post_call(Server.plans.move_task(@plan_ids[plan], @round_ids[task], above_id))
      if is_accepted(reply, @refusal_about(plan, [task, above else task])) and above != task {
        @take_out(task)
        at = @lists[plan].find_where(it => it == above) else @lists[plan].size
        @lists[plan].insert(at, task)
      }
    }
    :replace_round(task) => {
      delete_round(lee, @round_ids[task])
      (low, high) = plain_ranges[task]
      @round_ids[task] = estimated_round(lee, "Again", "{low}–{high}")
      @take_out(task)
    }
    :replace_plan(plan) => {
      delete_plan(lee, @plan_ids[plan])
      @plan_ids[plan] = create_plan(lee, "Again", 20)
      @lists[plan].clear()
    }
    :restart => {
      kill()
      start([])
    }
  }
}

// What a lead is told if they remove or move these tasks.
fn PlainPlans.refusal_about(self, plan: Which, involved: [Nth]) -> Str? {
  if involved.all(task => @lists[plan].has(task)) { none } else { "no longer in this plan" }
}

fn PlainPlans.compare(self, lee: TestClient) {
  for plan, list in @lists {
    sent = lee.send(Server.plans.one(@plan_ids[plan]))
    expect sent.tasks.map(task => task.id) == list.map(task => @round_ids[task])
    (low, high) = (list.sum(task => plain_ranges[task].0), list.sum(task => plain_ranges[task].1))
    expect sent.total.words() == if list.is_empty() { "0 days" } else { "{low}–{high} days" }
    expect (sent.verdict is :fits, sent.verdict is :doesnt_fit) == (high <= 20, low > 20)
  }

  for task, id in @round_ids {
    holder = @lists.find_where(list => list.any(it => it == task)).map(at => copy @plan_ids[at])
    expect lee.send(Server.plans.of_round(id))?.id == holder
  }
}

fn play_steps(steps: [Step]) {
  play(() => {
    lee = lead_with_shelf()
    Sprint { id, a, b, c, d } = sprint_12(lee)
    var model = PlainPlans {
      plan_ids: [id, create_plan(lee, "Sprint 13", 20)],
      round_ids: [a, b, c, d],
      lists: [[0, 1, 2, 3], []],
    }

    for step in steps {
      model.take_step(lee, step)
      model.compare(lee)
    }
  })
}

test "the server agrees with a plain model of two plans" (steps: Steps) with scenarios {
  set_time_limit(5m)
  play_steps(steps)
}

// Generated steps seldom make many moves in one plan.
test "the model agrees through every move of every task" with scenarios {
  places: List<Nth?> = [0, 1, 2, 3, none]
  tasks_to_move: List<Nth> = [3, 1, 0, 2]
  play_steps(tasks_to_move.flat_map(task => places.map(above => Step.move(0, task, above))))
}
