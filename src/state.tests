// These tests break each rule in `State.rules` on purpose. The mutations never do, so nothing else
// would notice if a rule were weakened or removed.

// Returns whether the rules let `user_id` make this edit, starting from a State with one task on
// the shelf.
fn is_allowed(user_id: Str, role: Int = 0, make_edit: fn(edit State)) -> Bool {
  var before = State {}
  before.shelf.insert("login", FinishedTask { title: "Login", days: 3 })
  var after = copy before, tx = saved_state.fake_tx(user_id, Moment.epoch(), role)
  make_edit(edit after)
  saved_state.run_rules(before, after, edit tx)
  tx.broken_rule is none  // It's an Error, whose text() is the rule's message, or else its name.
}

test "only a lead can set someone else's name" {
  expect is_allowed("ann", current => current.names.put("ann", "Ann"))
  expect not is_allowed("bo", current => current.names.put("ann", "Ann"))
  expect is_allowed("bo", Role.lead.rank(), current => current.names.put("ann", "Ann"))
}

test "only a lead changes the shelf" {
  task = FinishedTask { title: "Search", days: 8 }
  id = each("login", "search")
  expect is_allowed("lee", Role.lead.rank(), current => current.shelf.put(id, task))
  expect not is_allowed("ann", current => current.shelf.put(id, task))
  expect not is_allowed("ann", current => current.shelf.remove("login"))
}
