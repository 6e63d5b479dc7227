import calls { Edit }
import test_tabs { BrowserTab, css }
import server/scenarios
import ./account { joined, signed_in }
import ./helpers { close_round, create_plan, give_answers, redo, say_done }
import ./main { play }
import ./plans
import ./rounds { Brief }
import ./shelf { Task }

fn expect_to_fit(tab: BrowserTab) {
  expect not tab.overflows_horizontally(
    css("html, dialog, #notices, .card, .titled, h1, h2, li, p, [role=listbox]")
  )
}

test "the longest names, titles and notes fit on every screen, even with no spaces"
    with scenarios, test_tabs {
  set_time_limit(5m)
  play(() => {
    (lee, bo) = (signed_in("admin"), joined("bo"))
    (title, note) = ("T".repeat(120), "N".repeat(2_000))
    _ = lee.send(Server.account.rename(Edit.of("Admin", "M".repeat(100))))
    _ = bo.send(Server.account.rename(Edit.of("bo", "W".repeat(100))))
    lee.send(Server.shelf.add(Task { title, days: 5, note }))
    id = lee.send(Server.rounds.post(Brief { title, details: note }))

    (plan_id, next_plan_id) =
      (create_plan(lee, "P".repeat(120), 999.99), create_plan(lee, "Next", 1))
    lee.send(Server.plans.add_task(plan_id, id, none))

    tab = lee.open_tab("/plans/{next_plan_id}")
    width = each(390, 770, 1_000)
    tab.resize(width, 700)
    tab.click("Add a task")
    expect_to_fit(tab)
    tab.press("enter")
    expect tab.is_visible("Move it")
    expect_to_fit(tab)
    tab.press("escape")
    for person in [copy lee, copy bo] {
      plan_tab = person.open_tab("/plans/{plan_id}")
      plan_tab.resize(width, 700)
      expect plan_tab.texts(css("h1")) == ["P".repeat(120)]
      expect_to_fit(plan_tab)
      plan_tab.close()
    }

    tab.visit("/shelf")
    tab.click("Change {title}")
    tab.click("Take off the shelf")
    expect_to_fit(tab)
    visit_every_screen(tab, id)

    // Lee isn't warned of Bo, so the close is refused with a notice that names him.
    give_answers(bo, id, [:bigger])
    say_done(bo, id, note)
    tab.click("Close the round")
    expect_to_fit(tab)
    redo(bo, id)
    tab.click("Close and reveal")
    expect tab.has_text(css("#notices"), "is now comparing")
    expect_to_fit(tab)

    give_answers(lee, id, [:smaller])
    give_answers(bo, id, [:bigger])
    say_done(bo, id, note)
    visit_every_screen(tab, id)
    close_round(lee, id)
    visit_every_screen(tab, id)
  })
}

// Ends at the round's own screen.
fn visit_every_screen(tab: BrowserTab, round_id: Str) {
  addresses: List<Text> = [
    "/",
    "/?q=ttt",
    "/?q=nnn",
    "/plans",
    "/history",
    "/shelf",
    "/people",
    "/account",
    "/rounds/{round_id}",
  ]
  for address in addresses {
    tab.visit(address)
    expect_to_fit(tab)
  }
}
