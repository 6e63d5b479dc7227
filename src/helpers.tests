// What the scenes share.
import server/scenarios { TestClient }
import ../share/days { Days }
import ./people { invited }
import ./rounds { Brief }
import ./shelf { Task }

const usual_shelf: List<(Text, Days)> = [
  ("Search", 8), ("Typo", 1), ("Migration", 21), ("Login", 3), ("Billing", 13), ("Export", 2),
  ("Webhooks", 5),
]

// Returns Lee, a lead who has put seven tasks on the shelf, in no order.
pub fn lead_with_shelf() -> TestClient {
  (lee, _) = invited("lee", :lead)
  for (title, days) in usual_shelf { lee.send(Server.shelf.add(Task { title, days })) }
  lee
}

// Returns the new round's id.
pub fn post_round(lead: TestClient, title: Str) -> Text {
  lead.send(Server.rounds.post(Brief { title }))
}
