// These tests break each rule in `State.rules` on purpose. The mutations never do, so nothing else
// would notice if a rule were weakened or removed. The same works for a rule that you add.

// Returns whether the rules let `user_id` make this edit, starting from a State in which Ann has
// one trail.
fn is_allowed(user_id: Str, role: Int = 0, make_edit: fn(edit State)) -> Bool {
  var before = State {}
  before.trails.insert("quay", trail_by("ann"))
  var after = copy before, tx = saved_state.fake_tx(user_id, Moment.epoch(), role)
  make_edit(edit after)
  saved_state.run_rules(before, after, edit tx)
  tx.broken_rule is none  // It's an Error, whose text() is the rule's message, or else its name.
}

test "only staff can set someone else's name" {
  expect is_allowed("ann", current => current.names.put("ann", "Ann"))
  expect not is_allowed("bo", current => current.names.put("ann", "Ann"))
  expect is_allowed("bo", Role.staff.rank(), current => current.names.put("ann", "Ann"))
}

fn trail_by(setter_id: Str) -> Trail {
  Trail { setter_id, title: "Quay", area: "Town", summary: "" }
}

test "only its setter can change a trail" {
  expect is_allowed("bo", current => current.trails.put("park", trail_by("bo")))
  expect not is_allowed("bo", current => current.trails.put("park", trail_by("ann")))
  expect not is_allowed(each("ann", "bo"), current => current.trails.put("quay", trail_by("bo")))
  expect not is_allowed("bo", Role.admin.rank(), current => current.trails.remove("quay"))
}

test "only its setter can change a draft" {
  draft = Private(each("ann", "bo"), Draft {})
  expect is_allowed("ann", current => current.drafts.put("quay", Private("ann", Draft {})))
  expect not is_allowed("bo", current => current.drafts.put("quay", draft))
}
