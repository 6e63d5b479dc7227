import test_tabs { css }
import server/scenarios { anonymous, becomes_true, kill, start }
import ./account { joined, signed_in }
import ./helpers { create_plan }
import ./main { play }
import ./people { invited }

test "a plan that a lead starts appears for the team, until it's deleted"
    with scenarios, test_tabs {
  play(() => {
    (lee, ann) = (invited("lee", :lead).0.open_tab("/"), joined("ann").open_tab("/plans"))
    expect ann.is_visible("No plans yet") and not ann.is_visible("New plan")
    lee.click("Plans")
    lee.click("New plan")
    lee.type("Name", "Sprint 12")
    lee.type("Days available", "20")
    lee.click("Create the plan")
    expect lee.texts(css("hgroup > *")) == ["Sprint 12", "20 days available"]
    expect becomes_true(15s, () => ann.texts(css(".plans a")) == ["Sprint 12"])

    lee.click("Edit")
    lee.type("Name", "Sprint 12b")
    lee.type("Days available", "17.5")
    lee.click("Save")
    ann.visit(lee.address())
    expect ann.texts(css("hgroup > *")) == ["Sprint 12b", "17.5 days available"]
    expect not ann.is_visible("Edit") and not ann.is_visible("More")

    for answer in ["Cancel", "Delete"] {
      lee.click("More")
      lee.click("Delete the plan")
      lee.click(answer)
    }

    expect lee.address() == "/plans" and lee.is_visible("No plans yet")
    expect becomes_true(
      15s,
      () => ann.is_visible("There's no such plan. It may have been deleted."),
    )
  })
}

test "plans are listed newest first, whatever is edited or restarted" with scenarios, test_tabs {
  play(() => {
    admin = signed_in("admin")
    ids = ["B", "C"].map(name => create_plan(admin, name, 5))
    kill()
    start([])
    _ = create_plan(admin, "A", 5)
    change = Edit.of(Details { name: "B", available: 5 }, Details { name: "D", available: 9 })
    _ = admin.send(Server.plans.update(ids[0], change))
    expect admin.open_tab("/plans").texts(css(".plans a")) == ["A", "C", "D"]
  })
}

test "a plan's name and days have the limits of a task's" with scenarios, test_tabs {
  play(() => {
    admin = signed_in("admin")
    tab = admin.open_tab("/plans")
    tab.click("New plan")
    (bad_name, bad_days) = (
      "Name the plan in up to 120 characters.",
      "Enter the days as a number such as 3 or 0.5, up to 1,000.",
    )
    cases: List<(Text, Text, Text)> = [
      (" ", "20", bad_name),
      ("e".repeat(121), "20", bad_name),
      ("Sprint", "0", bad_days),
      ("Sprint", "1000.01", bad_days),
      ("Sprint", "1,000.01", bad_days),
    ]
    for (name, days, refusal) in cases {
      tab.type("Name", name)
      tab.type("Days available", days)
      tab.click("Create the plan")
      expect tab.texts(css(".field-error")) == [refusal]
    }

    expect admin.send(Server.plans.list()).is_empty()
    tab.type("Name", "é".repeat(120))
    tab.type("Days available", "1000")
    tab.click("Create the plan")
    expect tab.is_visible("1,000 days available")
  })
}

test "a lead can't save over or delete a plan that has changed since they saw it" with scenarios {
  play(() => {
    ((lee, _), admin) = (invited("lee", :lead), signed_in("admin"))
    id = create_plan(lee, "Sprint 12", 20)
    seen = lee.send(Server.plans.one(id))
    _ = admin.send(Server.plans.update(id, Edit.of(seen.details, Details {
      ..seen.details,
      available: 15,
    })))

    renaming = Edit.of(seen.details, Details { ..seen.details, name: "Sprint 13" })
    expect lee.send(Server.plans.update(id, renaming)) fails e and e.code == "changed_elsewhere"
    expect lee.send(Server.plans.delete(Seen.of(seen))) fails e and e.code == "changed_elsewhere"
  })
}

test "an engineer or a visitor is refused every change to a plan" with scenarios {
  play(() => {
    admin = signed_in("admin")
    id = create_plan(admin, "Sprint 12", 20)
    (plan, mine) = (admin.send(Server.plans.one(id)), Details { name: "Mine", available: 5 })
    for (person, status) in [(joined("ann"), 403), (anonymous(), 401)] {
      replies = [
        person.post_call(Server.plans.create(mine)),
        person.post_call(Server.plans.update(id, Edit.of(plan.details, mine))),
        person.post_call(Server.plans.delete(Seen.of(plan))),
      ]
      for reply in replies { expect reply.status() == status }
    }

    expect admin.send(Server.plans.list()) == [plan]
  })
}
