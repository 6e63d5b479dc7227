// What the server saves, and the rules that it follows. Rows are held in memory, and each change is
// synced to a log on disk before the reply is sent.
import unicode
import server/members
import server/private_rows { Private }
import server/saved_state
import server/store
import ../share/comparing { Answer, Reference }
import ../share/days { Days }
import ./roles { Role }

// A form shows the message that follows each `where`.
pub type UserName = Text
  where not it.is_blank() and it.char_count() <= 100, "Enter a name of up to 100 characters."

pub type Title = Text
  where not it.is_blank() and it.char_count() <= 120, "Name the task in up to 120 characters."

pub type PlanName = Text
  where not it.is_blank() and it.char_count() <= 120, "Name the plan in up to 120 characters."

pub type Note = Text where it.char_count() <= 2_000, "Keep this to 2,000 characters."

// Two names are the same if they have the same key, which ignores capitals and extra spaces.
pub fn name_key(name: Str) -> Text { unicode.name_key(unicode.words(name).join(" ")) }

pub data NameIndexes { by_key: store.Index<Text> }

// This isn't a unique index, since older data may have people who share a name.
pub NameIndexes is store.Indexes<Text, UserName> {
  fn add_keys(edit self, _id: Text, name: UserName) { @by_key.add(name_key(name)) }
}

// A row of the shelf. A finished task has three other shapes, and none can stand in for another:
// - `shelf.Task` is what the page sends and is sent. Its fields are the same today, but Stet keeps
//   a row off the wire, so that a field that's added here isn't shown to a caller or set by one.
// - `Wording` is what a round keeps while its task is off the shelf, when it may have no days.
// - `Reference` is the copy in an open round or an answer. Those are lists, so it has its own id.
pub data FinishedTask { title: Title, days: Days, note: Note = "" }

pub data Wording { title: Title, note: Note }

pub fn FinishedTask.wording(self) -> Wording { Wording { title: @title, note: @note } }

pub fn Wording.with_days(self, days: Days) -> FinishedTask {
  FinishedTask { title: @title, days, note: @note }
}

pub fn FinishedTask.reference(self, id: Str) -> Reference {
  Reference { id, title: @title, days: @days, note: @note }
}

// An open round has its own copy of the shelf, so that a later edit can't move anyone's range.
pub type Stage = open(shelf: List<Reference>) | closed(at: Moment)

// A new task, and the estimating of it. `took` is recorded once the work is finished.
pub data Round {
  title: Title,
  details: Note,
  posted_by: Text,
  posted_at: Moment,
  stage: Stage,
  took: Days? = none,
  left_shelf_as: Wording? = none,  // what its task had when it last left the shelf
}

// The words that its task goes on the shelf with.
pub fn Round.task_wording(self) -> Wording {
  @left_shelf_as else Wording { title: @title, note: @details }
}

pub data RoundIndexes { open: store.Index<Moment>, closed: store.Index<Moment> }

pub RoundIndexes is store.Indexes<Text, Round> {
  fn add_keys(edit self, _id: Text, round: Round) {
    match round.stage {
      :open(_) => @open.add(round.posted_at)
      :closed(at) => @closed.add(at)
    }
  }
}

// One person's answers, in the order that they gave them. It's complete if nothing is left to ask.
pub data Estimate { answers: List<Answer> = [], is_complete: Bool = false, note: Note = "" }
  where comparing.are_consistent(answers)

// One person's part in one round. Everyone can see `is_done`, so the person sets it themselves.
// If it followed their last answer, how soon that came would hint at their range.
// So would the time taken to copy their estimate, which is why that's Frozen.
pub data Entry { estimate: Frozen<Private<Estimate>>, is_done: Bool = false }

pub Entry is store.Row {
  version = 2
  fn upgrade(take old: EntryV1) -> Entry {
    Entry { estimate: Frozen.of(old.estimate), is_done: old.is_done }
  }
}

data EntryV1 { estimate: Private<Estimate>, is_done: Bool = false }
pub EntryV1 is store.Row

pub data Plan { name: PlanName, available: Days }

// Where a round is in a plan. The lowest position comes first, and there may be gaps.
pub data Placement { plan_id: Text, position: Int }

pub data PlacementIndexes { by_plan: store.Index<Text> }

pub PlacementIndexes is store.Indexes<Text, Placement> {
  fn add_keys(edit self, _round_id: Text, placement: Placement) { @by_plan.add(placement.plan_id) }
}

// By round, so no task can be in two plans, or twice in one.
pub type Placements = store.Table<Text, Placement, store.InMemory, PlacementIndexes>

pub type State {
  // By user id. Show these to others, and not email addresses.
  pub names: store.Table<Text, UserName, store.InMemory, NameIndexes> = store.Table(),
  pub shelf: store.Table<Text, FinishedTask> = store.Table(),  // by id
  pub rounds: store.Table<Text, Round, store.InMemory, RoundIndexes> = store.Table(),  // by id
  pub entries: store.Table<(Text, Text), Entry> = store.Table(),  // by round and person
  pub plans: store.Table<Text, Plan> = store.Table(),  // by id, so the oldest is first
  pub placements: Placements = store.Table(),
}

pub State is store.Tables

pub const database = saved_state.Database<State>.new()

// Users sign in with an email address that they've shown is theirs. Their session is in a cookie.
pub const store_options: saved_state.Options = saved_state.Options {
  members: members.Options {
    token_transport: :cookie,
    names: :confirmed_emails,
    // So that an admin who leaves can be removed by another.
    top_role: Role.admin.rank(),
  },
}

pub State is saved_state.Stored {
  keeps_members = true
  keeps_jobs = true
  staff_role = Role.lead.rank()  // The lowest rank for an export that takes `Staff`.

  // This runs after every change, whichever mutation, job or sign-up made it. If a rule is broken,
  // nothing is saved. state.tests breaks each one on purpose.
  fn rules(before: State, after: State, edit tx: saved_state.Tx) {
    // A new table won't compile until it's listed here. Give it a rule too.
    State { names: _, shelf: _, rounds: _, entries: _, plans: _, placements: _ } = after
    is_lead = tx.role >= Role.lead.rank()

    tx.guard_rule(
      "only a lead can set someone else's name",
      is_lead or sets_only_own_name(before, after, tx.user_id),
    )

    kept_names = tx.keeps_rule(
      "nobody is given a name that someone else has",
      new_names_are_unshared(before, after),
    )
    proved require kept_names

    kept_shelf =
      tx.keeps_rule("only a lead changes the shelf", is_lead or is_same_shelf(before, after))
    proved require kept_shelf

    kept_rounds =
      tx.keeps_rule("only a lead runs a round", is_lead or are_same_rounds(before, after))
    proved require kept_rounds

    kept_plans =
      tx.keeps_rule("only a lead changes a plan", is_lead or are_same_plans(before, after))
    proved require kept_plans

    kept_stages = tx.keeps_rule(
      "a round keeps its shelf until it closes, and never reopens",
      stages_only_close(before, after),
    )
    proved require kept_stages

    kept_briefs = tx.keeps_rule(
      "a task isn't reworded once anyone has answered",
      answered_briefs_stay(before, after),
    )
    proved require kept_briefs

    kept_shelf_wording = tx.keeps_rule(
      "a round keeps the words that its task left the shelf with",
      shelf_wording_is_kept(before, after),
    )
    proved require kept_shelf_wording

    kept_own_answers = tx.keeps_rule(
      "nobody answers for someone else",
      changes_only_own_answers(before, after, tx.user_id),
    )
    proved require kept_own_answers

    kept_in_time = tx.keeps_rule(
      "no answer changes once its round has closed",
      answers_are_in_time(before, after),
    )
    proved require kept_in_time
  }

  // These are true of all the rows, and are tested after every change.
  fn invariants(before: State, after: State, edit checks: saved_state.Checks) {
    State { shelf, rounds, entries, plans, placements, .. } = after

    // This one is only checked, since a proof doesn't know that a new id is in neither table.
    days_match = shelf.all_changes(before.shelf, (id, _, _) => after.has_same_days(id))
      and rounds.all_changes(before.rounds, (id, _, _) => after.has_same_days(id))
    checks.guard_rule("a round and its task on the shelf took the same days", days_match)

    none_left = rounds.all_changes(
      before.rounds,
      (id, _, round) => round is not none or entries.count_under(id) == 0,
    )
    kept_none_left = checks.keeps_rule("a deleted round leaves no answers behind", none_left)
    proved require kept_none_left

    rounds_exist = rounds.all_changes(
      before.rounds,
      (id, _, round) => round is not none or not placements.has(id),
    )
      and placements.all_changes(
        before.placements,
        (id, was, _) => was is not none or rounds.has(id),
      )
    kept_rounds_exist = checks.keeps_rule("no deleted round is in a plan", rounds_exist)
    proved require kept_rounds_exist

    plans_exist = plans.all_changes(
      before.plans,
      (id, _, plan) => plan is not none or placements.count_by(it => it.by_plan, id) == 0,
    ) and placements.all_new_values(before.placements, it => it.plan_id, id => plans.has(id))
    kept_plans_exist = checks.keeps_rule("no task is in a deleted plan", plans_exist)
    proved require kept_plans_exist
  }
}

// ## What each rule tests

fn sets_only_own_name(before: State, after: State, user_id: Str) -> Bool {
  after.names.all_changes(before.names, (member_id, _, _) => member_id == user_id)
}

fn new_names_are_unshared(before: State, after: State) -> Bool {
  after.names.all_new_values(
    before.names,
    name => name_key(name),
    key => after.names.count_by(it => it.by_key, key) == 1,
  )
}

fn is_same_shelf(before: State, after: State) -> Bool {
  after.shelf.all_changes(before.shelf, (_, _, _) => false)
}

fn are_same_rounds(before: State, after: State) -> Bool {
  after.rounds.all_changes(before.rounds, (_, _, _) => false)
}

fn are_same_plans(before: State, after: State) -> Bool {
  after.plans.all_changes(before.plans, (_, _, _) => false)
    and after.placements.all_changes(before.placements, (_, _, _) => false)
}

fn stages_only_close(before: State, after: State) -> Bool {
  after.rounds.all_changes(before.rounds, (_, old_round, new_round) => {
    (some(was), some(now)) = (old_round, new_round) else return true
    was.stage == now.stage or (was.stage is :open(_) and now.stage is :closed(_))
  })
}

// A brief is a round's own title and details, which is what people answer about.
fn answered_briefs_stay(before: State, after: State) -> Bool {
  after.rounds.all_changes(before.rounds, (id, old_round, new_round) => {
    (some(was), some(now)) = (old_round, new_round) else return true
    (was.title == now.title and was.details == now.details) or after.entries.count_under(id) == 0
  })
}

// A change to either table could lose it.
fn shelf_wording_is_kept(before: State, after: State) -> Bool {
  after.shelf.all_changes(before.shelf, (id, _, _) => has_shelf_wording(before, after, id))
    and after.rounds.all_changes(before.rounds, (id, _, _) => has_shelf_wording(before, after, id))
}

// Whether a round whose task is off the shelf has the title and note that it last had there.
fn has_shelf_wording(before: State, after: State, id: Str) -> Bool {
  (some(was), some(now)) = (before.rounds.get(id), after.rounds.get(id)) else return true
  if after.shelf.has(id) { return true }
  match before.shelf.get(id) {
    some(task) => now.left_shelf_as == task.wording()
    none => now.left_shelf_as == was.left_shelf_as
  }
}

// This rule and the next let an entry go along with its round.
fn changes_only_own_answers(before: State, after: State, user_id: Str) -> Bool {
  after.entries.all_changes(before.entries, ((round_id, person_id), _, entry) => {
    match entry {
      some(saved) => person_id == user_id and saved.estimate.owner == person_id
      none => not after.rounds.has(round_id)
    }
  })
}

fn answers_are_in_time(before: State, after: State) -> Bool {
  after.entries.all_changes(before.entries, ((round_id, _), _, entry) => {
    before.rounds.get(round_id)?.stage is some(:open(_))
      or (entry is none and not after.rounds.has(round_id))
  })
}

// A round's task goes on the shelf under the round's id.
fn State.has_same_days(self, id: Str) -> Bool {
  (some(task), some(round)) = (@shelf.get(id), @rounds.get(id)) else return true
  round.took == task.days
}
