import calls { Edit, Seen }
import server/access_test { Customer }
import server/scenarios { TestClient, anonymous }
import server/two_worlds
import ./account { joined, signed_in }
import ./estimates
import ./helpers { close_round, give_answers, lead_with_shelf, post_round, question_for }
import ./main { play }
import ./people { invited }
import ./rounds
import ./shelf { Task }

// This fails if a user can see or change what's another's, or use what's only for leads. It finds
// each export by itself, and the list has those that are meant for the whole team.
test "each route keeps users apart" with scenarios {
  set_time_limit(5m)
  access_test.run(play, set_up_users, [
    :shared("/_calls/account/join"),
    :shared("/_calls/reset/*"),
    :shared("/_calls/shelf/list"),
    :shared("/_calls/rounds/list_open"),
    :shared("/_calls/rounds/one"),
    :shared("/_calls/results/*"),
    :shared("/_calls/team/progress"),
    // Everyone answers in the same rounds, and may be asked the same questions.
    :shared_input("/_calls/estimates/*", "round_id"),
    :shared_input("/_calls/estimates/answer", "seen"),
    :shared_input("/_calls/estimates/answer", "id"),
    :shared_input("/_calls/estimates/take_back", "task_id"),
  ])
}

// The test above lets a `:shared` route send anything. This one plays a scene twice, changing only
// a secret, and fails if any route then sends an outsider something different.
test "only a lead can tell what someone's email address is" with scenarios {
  set_time_limit(5m)
  two_worlds.run(play, worlds => {
    (admin, (bo, _)) = (signed_in("admin"), invited("bo"))
    _ = worlds.secretly_either(
      owner: admin,
      outsiders: [bo, anonymous()],
      () => admin.post_call(Server.people.invite("Ann", "ann@example.com", :engineer)),
      () => admin.post_call(Server.people.invite("Ann", "amy@example.com", :engineer)),
    )
  })
}

test "nothing but closing the round tells anyone else what someone has answered" with scenarios {
  set_time_limit(5m)
  two_worlds.run(play, except: ["POST /_calls/rounds/close"], worlds => {
    (lee, ann, bo) = (lead_with_shelf(), joined("ann"), joined("bo"))
    (admin, id) = (signed_in("admin"), post_round(lee, "SSO"))
    question = question_for(ann, id)
    _ = worlds.secretly_either(
      owner: ann,
      outsiders: [copy bo, copy lee, copy admin, anonymous()],
      () => ann.post_call(Server.estimates.answer(question, :bigger)),
      () => ann.post_call(Server.estimates.answer(question, :smaller)),
    )

    for outsider in [bo, lee, admin] { change_mind(outsider, id) }
  })
}

// List what a lower role may use after `except`, so that a route that's added later is refused too.
const only_for_admins = """
  /_calls/people/* except /_calls/people/list /_calls/people/invite /_calls/people/withdraw
  /_calls/people/set_disabled
  """

// This is called for each of two users, on one server. If the test can't make an export work, it
// prints a line to add here, and a release waits for that.
fn set_up_users(name: Str) -> Customer {
  (user, signed_out, admin) = (joined(name), joined("old-{name}"), signed_in("admin"))
  expect signed_out.post("/_calls/sign_out", "").status() == 204
  ((lead, _), (leaver, leaver_id)) = (invited("lead-{name}", :lead), invited("left-{name}", :lead))
  set_up_rounds(admin, user, name)
  Customer {
    people: [user],
    staff: [copy admin, copy lead],  // They may see every user's data.
    staff_only: [
      "/_calls/people/*",
      "/_calls/rounds/* except /_calls/rounds/list_open /_calls/rounds/one",
      "/_calls/shelf/* except /_calls/shelf/list",
    ],
    refused: [(signed_out, "/_calls/account/my_name"), (lead, only_for_admins)],
    leavers: [(leaver, admin.new_call(Server.people.set_disabled(leaver_id, true)))],
  }
}

fn set_up_rounds(lead: TestClient, engineer: TestClient, name: Str) {
  // The test adds tasks of its own. These outnumber them and none can be longer, so one "bigger"
  // always completes an estimate.
  lead.send(Server.shelf.add_all(List.filled(20, Task { title: "Rewrite", days: 1_000 })))
  change_mind(engineer, post_round(lead, "SSO"))
  audit = post_round(lead, "Audit log")
  give_answers(engineer, audit, [:bigger])
  _ = engineer.send(Server.estimates.hand_in(audit, Edit.of("", "A note from {name}")))
  close_round(lead, audit)
  _ = lead.send(Server.shelf.record_days(audit, Edit.of(none, 8)))
  mistake = post_round(lead, "A mistake for {name}")
  lead.send(Server.rounds.delete(Seen.of(lead.send(Server.rounds.one(mistake)))))
}

// Gives an answer, takes it back, and gives another.
fn change_mind(person: TestClient, round_id: Str) {
  task = copy question_for(person, round_id).value.finished_task
  give_answers(person, round_id, [:bigger])
  person.send(Server.estimates.take_back(round_id, task.id))
  give_answers(person, round_id, [:skipped])
}
