import calls { Edit, Seen }
import sim
import server/access_test { Customer }
import server/backend
import server/scenarios { Reply, TestClient, anonymous }
import server/two_worlds
import ../share/comparing { Answer, Verdict }
import ./account { joined, signed_in }
import ./estimates
import ./helpers {
  close_round, create_plan, delete_plan, delete_round, estimate_of, give_answers, give_range,
  lead_with_shelf, post_round, question_for, range_for, record_days, redo, redoing, say_done,
  verdicts_for,
}
import ./main { play }
import ./people { invited }
import ./plans
import ./results
import ./rounds
import ./search
import ./shelf { Task }
import ./state { Entry, Note }
import ./team

// This fails if a user can see or change what's another's, or use what's only for leads. It finds
// each export by itself, and the list has those that are meant for the whole team.
test "each route keeps users apart" with scenarios {
  set_time_limit(5m)
  access_test.run(play, set_up_users, [
    :shared("/_calls/account/join"),
    :shared("/_calls/reset/*"),
    :shared("/_calls/shelf/list"),
    :shared("/_calls/rounds/list_open"),
    :shared("/_calls/rounds/one"),
    :shared("/_calls/results/*"),
    :shared("/_calls/search/find"),
    :shared("/_calls/plans/list"),
    :shared("/_calls/plans/one"),
    :shared("/_calls/plans/of_round"),
    :shared("/_calls/team/progress"),
    // Everyone answers in the same rounds, and may be asked the same questions.
    :shared_input("/_calls/estimates/*", "round_id"),
    :shared_input("/_calls/estimates/answer", "seen"),
    :shared_input("/_calls/estimates/answer", "id"),
    :shared_input("/_calls/estimates/take_back", "task_id"),
  ])
}

test "a visitor sees nothing of the team's work, even once a round has closed" with scenarios {
  play(() => {
    (lee, visitor) = (lead_with_shelf(), anonymous())
    id = post_round(lee, "SSO")
    give_answers(lee, id, [:bigger])
    if each(false, true) { close_round(lee, id) }
    plan_id = create_plan(lee, "Sprint 12", 20)
    replies = [
      visitor.post_call(Server.shelf.list()),
      visitor.post_call(Server.rounds.list_open()),
      visitor.post_call(Server.rounds.one(id)),
      visitor.post_call(Server.team.progress(id)),
      visitor.post_call(Server.estimates.mine(id)),
      visitor.post_call(Server.results.of_round(id)),
      visitor.post_call(Server.results.latest()),
      visitor.post_call(Server.results.history()),
      visitor.post_call(Server.search.find("SSO")),
      visitor.post_call(Server.search.find("")),
      visitor.post_call(Server.plans.list()),
      visitor.post_call(Server.plans.one(plan_id)),
      visitor.post_call(Server.plans.of_round(id)),
    ]
    for reply in replies { expect reply.status() == 401 }
  })
}

// The first test lets a `:shared` route send anything. This one plays a scene twice, changing only
// a secret, and fails if any route then sends an outsider something different.
test "only a lead can tell what someone's email address is" with scenarios {
  set_time_limit(5m)
  two_worlds.run(play, worlds => {
    (admin, (bo, _)) = (signed_in("admin"), invited("bo"))
    _ = worlds.secretly_either(
      owner: admin,
      outsiders: [copy bo, anonymous()],
      () => admin.post_call(Server.people.invite("Ann", "ann@example.com", :engineer)),
      () => admin.post_call(Server.people.invite("Ann", "amy@example.com", :engineer)),
    )

    // The test can't make up calls about a round, so this shows it some.
    set_up_rounds(admin, bo, "bo")
  })
}

test "nothing but closing the round tells anyone else what someone has answered" with scenarios {
  set_time_limit(5m)
  expect_hidden([:say(:bigger)], [:say(:smaller)])
}

test "nobody else can tell a skip from an answer" with scenarios {
  set_time_limit(5m)
  expect_hidden([:say(:skipped)], [:say(:bigger)])
}

test "nobody else can tell that someone has taken their answers back" with scenarios {
  set_time_limit(5m)
  expect_hidden([:say(:bigger), :redo], moves_to("5–13"))
}

test "nobody else can tell a finished range from an unfinished one" with scenarios {
  set_time_limit(5m)
  expect_hidden(moves_to("8–13"), moves_to("over 5"))
}

test "nobody else can tell the range or the note of someone who is done" with scenarios {
  set_time_limit(5m)
  expect_hidden(
    moves_to("over 21") + [:hand_in("It needs an audit")],
    moves_to("13–21") + [:hand_in("")],
  )
}

test "nobody else can tell what a withdrawn note said, even once the round has closed"
    with scenarios {
  set_time_limit(5m)
  two_worlds.run(play, worlds => {
    (lee, ann, bo, admin) = (lead_with_shelf(), joined("ann"), joined("bo"), signed_in("admin"))
    (id, next) = (post_round(lee, "SSO"), post_round(lee, "Audit log"))
    give_range(ann, id, "1–2")
    _ = worlds.secretly_either(
      owner: ann,
      outsiders: [copy bo, copy lee, copy admin, anonymous()],
      () => make_moves(ann, id, [:hand_in("Just a config flag"), :redo, :say(:bigger)]),
      () => make_moves(ann, id, [:hand_in(""), :redo, :say(:bigger)]),
    )

    // The test needs Ann to see her secret, which she can only do before the close.
    _ = estimate_of(ann, id)
    close_round(lee, id)
    send_searches([copy bo, copy lee, copy admin], "config flag")
    record_days(lee, id, 8)
    delete_plan(lee, create_plan(lee, "A false start", 20))
    _ = make_moves(bo, next, [Move.say(:bigger), :redo] + moves_to("over 21") + [:hand_in("")])
  })
}

// A reply that copies someone's answers takes longer if they're longer, which hints at their range.
// Time is too noisy to test, so this counts bytes. A large table stores its rows differently.
test "finding out whether someone is done takes the same work whatever they answered" {
  other_entries = each(0, 20_000)
  bytes = [1, 3].map(answer_count => {
    answer = Answer { task: Reference { id: "login", title: "Login", days: 3 }, verdict: :bigger }
    estimate = Estimate { answers: List.filled(answer_count, answer) }
    var db = State {}
    for i in 0..=other_entries {
      db.entries.insert(("{i}", "ann"), Entry { estimate: Frozen.of(Private("ann", estimate)) })
    }

    var found = Progress.not_started
    used = sim.bytes_allocated(() => { found = progress(db, "0", "ann") })
    expect found == :comparing
    used
  })

  expect bytes[0] == bytes[1]
}

test "no query copies someone else's estimate in an open round" (hidden: Estimate, is_done: Bool) {
  bo = backend.fake_user("bo")
  bytes = [Estimate {}, hidden].map(estimate => {
    var db = State {}
    db.names.insert("ann", "Ann")
    db.rounds.insert("sso", Round {
      title: "SSO",
      details: "",
      posted_by: "ann",
      posted_at: Moment.epoch(),
      stage: :open([]),
    })

    db.entries.insert(("sso", "ann"), Entry {
      estimate: Frozen.of(Private("ann", estimate)),
      is_done,
    })

    db.plans.insert("sprint", Plan { name: "Sprint 12", available: 20 })
    db.placements.insert("sso", Placement { plan_id: "sprint", position: 0 })
    sim.bytes_allocated(() => {
      _ = (plans.list(bo, db), plans.one(bo, db, "sprint"), plans.of_round(bo, db, "sso"))
      _ = (rounds.list_open(bo, db), rounds.one(bo, db, "sso"), estimates.mine(bo, db, "sso"))
      _ = (results.of_round(bo, db, "sso"), results.latest(bo, db), results.history(bo, db))
      _ = (search.find(bo, db, "sso"), search.find(bo, db, "a"))
    })
  })

  expect bytes[0] == bytes[1]
}

type Move = say(Verdict) | redo | hand_in(Note)

fn moves_to(range: Str) -> List<Move> { verdicts_for(range).map(verdict => Move.say(verdict)) }

// Fails if anyone but Ann can tell which of these she did in an open round. She has also answered
// in a closed one, so that the results and the history have something of hers to show.
// Both rounds are in a plan.
fn expect_hidden(first: [Move], second: [Move]) {
  two_worlds.run(play, except: ["POST /_calls/rounds/close"], worlds => {
    (lee, ann, bo, admin) = (lead_with_shelf(), joined("ann"), joined("bo"), signed_in("admin"))
    (id, closed) = (post_round(lee, "SSO"), post_round(lee, "Audit log"))
    give_answers(ann, closed, [:smaller])
    plan = create_plan(lee, "Sprint 12", 20)
    for task in [id, closed] { lee.send(Server.plans.add_task(plan, task, none)) }
    _ = worlds.secretly_either(
      owner: ann,
      outsiders: [copy bo, copy lee, copy admin, anonymous()],
      () => make_moves(ann, id, first),
      () => make_moves(ann, id, second),
    )

    close_round(lee, closed)
    send_searches([copy bo, copy lee, copy admin], "audit")
    record_days(lee, closed, 8)
    delete_plan(lee, create_plan(lee, "A false start", 20))
    for outsider in [copy bo, lee, admin] { change_mind(outsider, id) }

    // Bo's estimate then matches Ann's exactly, in the world where she left a note.
    _ = make_moves(bo, id, [Move.redo] + moves_to("over 21") + [:hand_in("It needs an audit")])
  })
}

// The test wouldn't guess a secret note's words by itself.
fn send_searches(outsiders: [TestClient], words: Str) {
  for outsider in outsiders { _ = outsider.send(Server.search.find(words)) }
}

// Returns the reply to the last move. A redo goes back to the first question.
fn make_moves(person: TestClient, round_id: Str, moves: [Move]) -> Reply {
  var last: Reply? = none
  for move in moves {
    reply = match move {
      :say(verdict) =>
        person.post_call(Server.estimates.answer(question_for(person, round_id), verdict))
      :redo => person.post_call(redoing(person, round_id))
      :hand_in(note) => person.post_call(
        Server.estimates.hand_in(round_id, range_for(person, round_id), Edit.of("", note))
      )
    }

    expect reply.status() == 200
    last = reply
  }

  last else panic("there's at least one move")
}

// List what a lower role may use after `except`, so that a route that's added later is refused too.
const only_for_admins = """
  /_calls/people/* except /_calls/people/list /_calls/people/invite /_calls/people/withdraw
  /_calls/people/set_disabled
  """

// This is called for each of two users, on one server. If the test can't make an export work, it
// prints a line to add here, and a release waits for that.
fn set_up_users(name: Str) -> Customer {
  (user, signed_out, admin) = (joined(name), joined("old-{name}"), signed_in("admin"))
  expect signed_out.post("/_calls/sign_out", "").status() == 204
  ((lead, _), (leaver, leaver_id)) = (invited("lead-{name}", :lead), invited("left-{name}", :lead))
  set_up_rounds(admin, user, name)
  Customer {
    people: [user],
    staff: [copy admin, copy lead],  // They may see every user's data.
    staff_only: [
      "/_calls/people/*",
      "/_calls/plans/* except /_calls/plans/list /_calls/plans/one /_calls/plans/of_round",
      "/_calls/rounds/* except /_calls/rounds/list_open /_calls/rounds/one",
      "/_calls/shelf/* except /_calls/shelf/list",
    ],
    refused: [(signed_out, "/_calls/account/my_name"), (lead, only_for_admins)],
    leavers: [(leaver, admin.new_call(Server.people.set_disabled(leaver_id, true)))],
  }
}

fn set_up_rounds(lead: TestClient, engineer: TestClient, name: Str) {
  // The test adds tasks of its own. These outnumber them and none can be longer, so one "bigger"
  // always completes an estimate.
  lead.send(Server.shelf.add_all(List.filled(20, Task { title: "Rewrite", days: 1_000 })))
  sso = post_round(lead, "SSO")
  change_mind(engineer, sso)
  audit = post_round(lead, "Audit log")
  give_answers(engineer, audit, [:bigger])
  say_done(engineer, audit, "A note from {name}")

  // `close_round` lists the whole team, and the test needs the same requests for both users.
  lead.send(Server.rounds.close(Seen.of(lead.send(Server.rounds.one(audit))), []))
  record_days(lead, audit, 8)
  mistake = post_round(lead, "A mistake for {name}")
  plan = create_plan(lead, "A sprint for {name}", 20)
  for task in [sso, audit, mistake] { lead.send(Server.plans.add_task(plan, task, none)) }
  lead.send(Server.plans.move_task(plan, audit, sso))
  delete_plan(lead, create_plan(lead, "A false start for {name}", 20))
  delete_round(lead, mistake)
}

// Gives an answer, takes it back, and gives another.
fn change_mind(person: TestClient, round_id: Str) {
  give_answers(person, round_id, [:bigger])
  redo(person, round_id)
  give_answers(person, round_id, [:skipped])
}
