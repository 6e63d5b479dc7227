import test_tabs { css }
import server/scenarios { anonymous }
import ./account { joined, signed_in }
import ./helpers { lead_with_shelf }
import ./main { play }

test "an engineer reads the shelf, shortest first, and can't change it" with scenarios, test_tabs {
  play(() => {
    (_, ann) = (lead_with_shelf(), joined("ann"))
    tab = ann.open_tab("/shelf")
    expect tab.texts(css("td strong"))
      == ["Typo", "Export", "Login", "Webhooks", "Search", "Billing", "Migration"]
    expect tab.texts(css(".took"))
      == ["1 day", "2 days", "3 days", "5 days", "8 days", "13 days", "21 days"]
    expect not tab.is_visible("Add a task") and not tab.is_visible("Edit Typo")

    typo = copy ann.send(Server.shelf.list())[0]
    change = Edit.of(typo.task, Task { title: "Typo", days: 9 })
    expect ann.send(Server.shelf.add(typo.task)) fails e and e.kind is :forbidden
    expect ann.send(Server.shelf.update(typo.id, change)) fails e and e.kind is :forbidden
    expect ann.send(Server.shelf.remove(Seen.of(typo))) fails e and e.kind is :forbidden
    expect anonymous().send(Server.shelf.list()) fails e and e.kind is :signed_out
  })
}

test "a lead adds a task, edits it and removes it" with scenarios, test_tabs {
  play(() => {
    tab = signed_in("admin").open_tab("/shelf")
    tab.click("Add a task")
    tab.type("Title", "Dark mode")
    tab.type("Days it took", "2.5")
    tab.type(css("textarea"), "Every screen")
    tab.click("Add to the shelf")
    expect tab.texts(css(".titled > *, .took")) == ["Dark mode", "Every screen", "2.5 days"]

    tab.click("Edit Dark mode")
    tab.type("Days it took", "4")
    tab.click("Save")
    expect tab.texts(css(".titled > *, .took")) == ["Dark mode", "Every screen", "4 days"]

    tab.click("Remove Dark mode")
    tab.click("Remove")
    expect tab.is_visible("The shelf is empty")
  })
}

test "days that no task could take are refused, with the reason" with scenarios, test_tabs {
  play(() => {
    tab = signed_in("admin").open_tab("/shelf")
    tab.click("Add a task")
    tab.type("Title", "Dark mode")
    tab.type("Days it took", each("0", "-1", "1001"))
    tab.click("Add to the shelf")
    expect tab.is_visible("Enter the days as a number such as 3 or 0.5, up to 1,000.")
  })
}

test "a lead whose screen is behind can't undo another's edit" with scenarios {
  play(() => {
    (lee, admin) = (lead_with_shelf(), signed_in("admin"))
    typo = copy lee.send(Server.shelf.list())[0]
    _ = admin.send(Server.shelf.update(typo.id, Edit.of(typo.task, Task {
      title: "Typo",
      days: 2,
    })))

    renaming = Server.shelf.update(typo.id, Edit.of(typo.task, Task { title: "Typos", days: 1 }))
    expect lee.send(renaming) fails e and e.code == "changed_elsewhere"
    expect lee.send(Server.shelf.remove(Seen.of(typo))) fails e and e.code == "changed_elsewhere"
  })
}
