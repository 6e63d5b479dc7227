import test_tabs { css }
import server/scenarios
import ./account { joined, signed_in }
import ./main { play }

test "everyone sees the shelf, with the shortest task first" with scenarios, test_tabs {
  play(() => {
    lead = signed_in("admin")
    lead.send(Server.shelf.add(Task { title: "Search", days: 10 }))
    lead.send(Server.shelf.add(Task { title: "Typo", days: 2.5 }))
    tab = joined("ann").open_tab("/")
    expect tab.texts(css("tbody td")) == ["Typo", "2.5 days", "Search", "10 days"]
  })
}
