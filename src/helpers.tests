// What the scenes share.
//
// `Server.FILE.NAME(…)` makes the call that the page would. A client's `send` sends it and returns
// the result, or fails as it would on the page. `post_call` returns the whole reply. Helpers such
// as `redoing` make a call without sending it, for a test that races it or reads its reply.
import calls { Edit, ExportCall, Seen }
import server/scenarios { Reply, TestClient }
import ../share/comparing { Verdict }
import ../share/days { Days }
import ../share/ranges { Range }
import ./estimates { MyEstimate, Question }
import ./people { invited }
import ./plans { Details, Outline, ShownPlan }
import ./rounds { Brief }
import ./shelf { Task }
import ./team

const usual_shelf: List<(Text, Days)> = [
  ("Search", 8), ("Typo", 1), ("Migration", 21), ("Login", 3), ("Billing", 13), ("Export", 2),
  ("Webhooks", 5),
]

// Returns Lee, a lead who has put seven tasks on the shelf, in no order.
pub fn lead_with_shelf() -> TestClient {
  (lee, _) = invited("lee", :lead)
  for (title, days) in usual_shelf { lee.send(Server.shelf.add(Task { title, days })) }
  lee
}

// Returns the new round's id.
pub fn post_round(lead: TestClient, title: Str) -> Text {
  lead.send(Server.rounds.post(Brief { title }))
}

pub fn estimate_of(person: TestClient, round_id: Str) -> MyEstimate {
  person.send(Server.estimates.mine(round_id)) else panic("the round is open")
}

pub fn question_for(person: TestClient, round_id: Str) -> Seen<Question> {
  Seen.of(
    person.send(Server.estimates.mine(round_id))?.question else panic("nothing is left to ask")
  )
}

pub fn range_for(person: TestClient, round_id: Str) -> Seen<Range> {
  Seen.of(estimate_of(person, round_id).range)
}

// Presses "I'm done" or "Save the note", on a screen that's up to date.
pub fn say_done(person: TestClient, round_id: Str, note: Str) {
  shown = estimate_of(person, round_id)
  _ = person.send(
    Server.estimates.hand_in(round_id, Seen.of(shown.range), Edit.of(shown.note, note))
  )
}

// Gives each verdict in turn. The usual shelf first offers the task of 5 days, and then 2 or 13.
pub fn give_answers(person: TestClient, round_id: Str, verdicts: [Verdict]) {
  for verdict in verdicts {
    person.send(Server.estimates.answer(question_for(person, round_id), verdict))
  }
}

// Answers from the start until the person has this range, such as "8–13".
pub fn give_range(person: TestClient, round_id: Str, range: Str) {
  give_answers(person, round_id, verdicts_for(range))
}

// The answers that lead to each range on the usual shelf.
pub table verdicts_for(range: Str) -> List<Verdict> {
  "under 1"              => [:smaller, :smaller, :smaller]
  "1–2"                  => [:smaller, :smaller, :bigger]
  "2–3"                  => [:smaller, :bigger, :smaller]
  "3–5"                  => [:smaller, :bigger, :bigger]
  "5–8"                  => [:bigger, :smaller, :smaller]
  "8–13"                 => [:bigger, :smaller, :bigger]
  "13–21"                => [:bigger, :bigger, :smaller]
  "over 21"              => [:bigger, :bigger, :bigger]
  "skipped all"          => List.filled(7, Verdict.skipped)

  // These leave a comparison to make.
  "under 2"              => [:smaller, :smaller]
  "under 5"              => [:smaller]
  "2–5"                  => [:smaller, :bigger]
  "5–13"                 => [:bigger, :smaller]
  "over 5"               => [:bigger]
  "over 5, then skipped" => [:bigger, :skipped]
  "skipped"              => [:skipped]
  else                   => panic("the usual shelf has no such range")
}

// Takes back the first answer, and so all of them.
pub fn redo(person: TestClient, round_id: Str) { person.send(redoing(person, round_id)) }

pub fn redoing(person: TestClient, round_id: Str) -> ExportCall<()> {
  Server.estimates.take_back(round_id, estimate_of(person, round_id).answers[0].task.id)
}

// The ids of those whom a lead would be warned of, before closing the round.
pub fn not_done(lead: TestClient, id: Str) -> List<Text> {
  lead.send(Server.team.progress(id)).filter(it => it.progress is not :done).map(it => it.id)
}

pub fn close_round(lead: TestClient, id: Str) {
  lead.send(Server.rounds.close(Seen.of(lead.send(Server.rounds.one(id))), not_done(lead, id)))
}

pub fn delete_round(lead: TestClient, id: Str) {
  lead.send(Server.rounds.delete(Seen.of(lead.send(Server.rounds.one(id)))))
}

// Records a round's days, or clears them. It's refused unless `was` is what the round has now.
pub fn record_days(lead: TestClient, id: Str, took: Days?, was: Days? = none) {
  expect lead.send(recording_days(id, took, was: was)) == took
}

pub fn recording_days(id: Str, took: Days?, was: Days? = none) -> ExportCall<Days?> {
  Server.shelf.record_days(id, Edit.of(was, took))
}

// Returns the id of a closed round whose only range is the lead's, and so is its planning range.
pub fn estimated_round(lead: TestClient, title: Str, range: Str) -> Text {
  id = post_round(lead, title)
  give_range(lead, id, range)
  close_round(lead, id)
  id
}

// Returns the id of a round that nobody answered, and whose task is now on the shelf.
pub fn finished_round(lead: TestClient, title: Str, took: Days) -> Text {
  id = post_round(lead, title)
  close_round(lead, id)
  record_days(lead, id, took)
  id
}

// Returns the new plan's id.
pub fn create_plan(lead: TestClient, name: Str, available: Days) -> Text {
  lead.send(Server.plans.create(Details { name, available }))
}

pub fn outline(plan: ShownPlan) -> Seen<Outline> {
  Seen.of(Outline { id: plan.id, details: plan.details, task_ids: plan.tasks.map(it => it.id) })
}

pub fn delete_plan(lead: TestClient, id: Str) {
  lead.send(Server.plans.delete(outline(lead.send(Server.plans.one(id)))))
}

// The ids of a plan and of its tasks.
pub data Sprint { id: Text, a: Text, b: Text, c: Text, d: Text }

// It has 20 days available, and holds A, B, C and D, at 3–5, 5–8, 8–13 and 5–8 days.
pub fn sprint_12(lead: TestClient) -> Sprint {
  id = create_plan(lead, "Sprint 12", 20)
  tasks = [("A", "3–5"), ("B", "5–8"), ("C", "8–13"), ("D", "5–8")].map(
    ((title, range)) => estimated_round(lead, title, range)
  )
  for task in tasks { lead.send(Server.plans.add_task(id, task, none)) }
  Sprint { id, a: tasks[0], b: tasks[1], c: tasks[2], d: tasks[3] }
}

// Expects the call to have been refused in the words of `refusal`, or accepted if that's none.
pub fn is_accepted(reply: Reply, refusal: Str?) -> Bool {
  match refusal {
    some(words) => expect reply.status() == 400 and reply.contains(words)
    none => expect reply.status() == 200
  }

  refusal is none
}
