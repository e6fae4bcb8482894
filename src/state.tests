// These tests break each rule in `State.rules` on purpose. The mutations never do, so nothing else
// would notice if a rule were weakened or removed.

fn end_mill() -> Grid {
  axes = Axes { speeds: [1000, 2000, 3000], feeds: [5, 10, 15] }
  Grid { tool: "End mill", metal: "Brass", notes: "", axes }
}

// Returns whether the rules let `user_id` make this edit, starting from a State with one grid.
fn is_allowed(user_id: Str, role: Int = 0, make_edit: fn(edit State)) -> Bool {
  var before = State {}
  before.grids.insert("mill", end_mill())
  var after = copy before, tx = saved_state.fake_tx(user_id, Moment.epoch(), role)
  make_edit(edit after)
  saved_state.run_rules(before, after, edit tx)
  tx.broken_rule is none  // It's an Error, whose text() is the rule's message, or else its name.
}

test "only a foreman can set someone else's name" {
  expect is_allowed("ann", current => current.names.put("ann", "Ann"))
  expect not is_allowed("bo", current => current.names.put("ann", "Ann"))
  expect is_allowed("bo", Role.foreman.rank(), current => current.names.put("ann", "Ann"))
}

test "only a foreman sets up or changes a grid" {
  foreman = Role.foreman.rank()
  changed = Grid { ..end_mill(), notes: "Dry" }
  id = each("mill", "another")
  expect is_allowed("dale", foreman, current => current.grids.put(id, changed))
  expect not is_allowed("ann", current => current.grids.put(id, changed))
  expect not is_allowed("ann", current => current.grids.remove("mill"))
}
