// These tests break each rule in `State.rules` on purpose. The mutations never do, so nothing else
// would notice if a rule were weakened or removed.

const login = Reference { id: "login", title: "Login", days: 3 }
const lead = Role.lead.rank()

fn round_at(stage: Stage) -> Round {
  Round { title: "SSO", details: "", posted_by: "lee", posted_at: Moment.epoch(), stage }
}

fn entry_of(person_id: Str, verdict: comparing.Verdict) -> Entry {
  Entry {
    estimate: Frozen.of(Private(person_id, Estimate {
      answers: [Answer { task: login, verdict }],
    })),
  }
}

fn last_in(plan_id: Str) -> Placement { Placement { plan_id, position: 9 } }

// There's one task on the shelf, an open round and a closed one. Ann has answered in both.
// Two people share a name, as they can in older data. A third round is in the one plan.
fn sample_state() -> State {
  var sample = State {}
  sample.names.insert("lee", "Lee")
  for id in ["bo", "bo2"] { sample.names.insert(id, "Bo") }
  sample.shelf.insert("login", FinishedTask { title: "Login", days: 3 })
  sample.rounds.insert("open", round_at(:open([login])))
  sample.rounds.insert("closed", round_at(:closed(Moment.epoch())))
  for id in ["open", "closed"] { sample.entries.insert((id, "ann"), entry_of("ann", :bigger)) }
  sample.plans.insert("sprint", Plan { name: "Sprint 12", available: 20 })
  sample.rounds.insert("planned", round_at(:open([login])))
  sample.placements.insert("planned", last_in("sprint"))
  sample
}

// Returns whether the rules let `user_id` make this edit to the sample.
fn is_allowed(user_id: Str, role: Int = 0, make_edit: fn(edit State)) -> Bool {
  before = sample_state()
  var after = copy before, tx = saved_state.fake_tx(user_id, Moment.epoch(), role)
  make_edit(edit after)
  saved_state.run_rules(before, after, edit tx)
  tx.broken_rule is none  // It's an Error, whose text() is the rule's message, or else its name.
}

test "only a lead can set someone else's name" {
  expect is_allowed("ann", current => current.names.put("ann", "Ann"))
  expect not is_allowed("bo", current => current.names.put("ann", "Ann"))
  expect is_allowed("bo", lead, current => current.names.put("ann", "Ann"))
}

test "nobody is given a name that someone else has" {
  expect not is_allowed("lee", lead, current => current.names.put("cy", "lee"))
  expect not is_allowed("bo", current => current.names.put("bo", " LEE"))
  expect not is_allowed("lee", current => current.names.put("lee", "Bo"))
  expect not is_allowed("lee", lead, current => {
    for id in ["cy", "cy2"] { current.names.put(id, "Cy") }
  })

  expect is_allowed("bo", current => current.names.put("bo", "BO"))
  expect is_allowed("bo", current => current.names.put("bo", "Bo K"))
}

test "names are the same if they differ only in capitals or in extra spaces" {
  for same in ["ZOË LI", "  Zoë   Li ", "Zoë\tLi", "\u{a0}Zoë\u{a0}Li", "Zoe\u{308} Li"] {
    expect name_key(same) == name_key("Zoë Li")
  }

  // The last two have a Cyrillic o, and an invisible character.
  for other in ["Zoe Li", "ZoëLi", "Zo ë Li", "Li Zoë", "Z\u{43e}ë Li", "Zoë\u{200b} Li"] {
    expect name_key(other) != name_key("Zoë Li")
  }
}

test "capitals follow Unicode's default, and not Turkish" {
  expect name_key("IŞIK") != name_key("Işık") and name_key("IŞIK") == name_key("işik")
  expect name_key("Sıla") != name_key("Sila")
}

test "only a lead changes the shelf" {
  task = FinishedTask { title: "Search", days: 8 }
  id = each("login", "search")
  expect is_allowed("lee", lead, current => current.shelf.put(id, task))
  expect not is_allowed("ann", current => current.shelf.put(id, task))
  expect not is_allowed("ann", current => current.shelf.remove("login"))
}

test "only a lead runs a round" {
  (id, closed) = (each("open", "new"), round_at(:closed(Moment.epoch())))
  expect is_allowed("lee", lead, current => current.rounds.put(id, closed))
  expect not is_allowed("ann", current => current.rounds.put(id, closed))
}

test "only a lead changes a plan" {
  (id, plan) = (each("sprint", "new"), Plan { name: "Sprint 13", available: 20 })
  expect is_allowed("lee", lead, current => current.plans.put(id, plan))
  expect not is_allowed("ann", current => current.plans.put(id, plan))
  expect not is_allowed("ann", current => {
    current.placements.remove("planned")
    current.plans.remove("sprint")
  })
}

test "only a lead changes a plan's tasks" {
  (id, first) = (each("planned", "open"), Placement { plan_id: "sprint", position: 0 })
  expect is_allowed("lee", lead, current => current.placements.put(id, first))
  expect not is_allowed("ann", current => current.placements.put(id, first))
  expect not is_allowed("ann", current => current.placements.remove("planned"))
}

test "no deleted round is in a plan" {
  expect not is_allowed("lee", lead, current => current.rounds.remove("planned"))
  expect not is_allowed("lee", lead, current => current.placements.put("gone", last_in("sprint")))
  expect is_allowed("lee", lead, current => {
    current.placements.remove("planned")
    current.rounds.remove("planned")
  })
}

test "no task is in a deleted plan" {
  id = each("planned", "open")
  expect not is_allowed("lee", lead, current => current.plans.remove("sprint"))
  expect not is_allowed("lee", lead, current => current.placements.put(id, last_in("gone")))
  expect is_allowed("lee", lead, current => {
    current.placements.remove("planned")
    current.plans.remove("sprint")
  })
}

test "a round keeps its shelf until it closes, and never reopens" {
  expect not is_allowed(
    "lee",
    lead,
    current => current.rounds.put(each("open", "closed"), round_at(:open([]))),
  )
}

test "a task isn't reworded once anyone has answered" {
  open = round_at(:open([login]))
  reworded = each(Round { ..open, title: "SCIM" }, Round { ..open, details: "With SCIM" })
  expect not is_allowed("lee", lead, current => current.rounds.put("open", reworded))
}

test "nobody answers for someone else" {
  changed = entry_of("ann", :smaller)
  expect is_allowed("ann", current => current.entries.put(("open", "ann"), changed))
  expect not is_allowed("lee", lead, current => current.entries.put(("open", "ann"), changed))
  expect not is_allowed("bo", current => current.entries.put(("open", "bo"), changed))
  expect not is_allowed("lee", lead, current => current.entries.remove(("open", "ann")))
}

test "no answer changes once its round has closed, unless the round is deleted" {
  who = each("ann", "bo")
  expect not is_allowed(
    who,
    current => current.entries.put(("closed", who), entry_of(who, :smaller)),
  )
  expect not is_allowed("ann", current => current.entries.remove(("closed", "ann")))
  expect is_allowed("lee", lead, current => {
    current.entries.remove(("closed", "ann"))
    current.rounds.remove("closed")
  })
}

test "a deleted round leaves no answers behind" {
  expect not is_allowed("lee", lead, current => current.rounds.remove("closed"))
}

test "a round and its task on the shelf took the same days" {
  days: Days = each(4, 5)
  is_saved = is_allowed("lee", lead, current => {
    _ = current.rounds.update("closed", round => { round.took = 4 })
    current.shelf.put("closed", FinishedTask { title: "SSO", days })
  })

  expect is_saved == (days == 4)
}

test "a round keeps the words that its task left the shelf with" {
  var shelved = sample_state()
  _ = shelved.rounds.update("closed", round => { round.took = 4 })
  shelved.shelf.put("closed", FinishedTask { title: "SAML", days: 4, note: "No SCIM" })
  words = Wording { title: "SAML", note: "No SCIM" }
  var left = copy shelved
  left.shelf.remove("closed")
  _ = left.rounds.update("closed", round => { round.left_shelf_as = words })

  kept: Wording? = each(some(words), some(Wording { ..words, note: "" }), none)
  var after = copy left, tx = saved_state.fake_tx("lee", Moment.epoch(), lead)
  _ = after.rounds.update("closed", round => { round.left_shelf_as = kept })
  saved_state.run_rules(if each(false, true) { shelved } else { left }, after, edit tx)
  expect (tx.broken_rule is none) == (kept == words)
}

test "a title has up to 120 characters and a note 2,000, however many bytes those take" {
  expect Title.of("é".repeat(120)) is not none and Title.of("e".repeat(121)) is none
  expect Note.of("é".repeat(2_000)) is not none and Note.of("e".repeat(2_001)) is none
  expect Title.of(" ") is none and Note.of("") is not none
}

test "an entry from the first version keeps its owner, its answers and whether it's done" (
  estimate: Estimate,
  is_done: Bool,
) {
  entry = Entry.upgrade(EntryV1 { estimate: Private("ann", estimate), is_done })
  expect entry.estimate.value == Private("ann", estimate) and entry.is_done == is_done
}
