// These tests break each rule in `State.rules` on purpose. The routes never do, so nothing else
// would notice if a rule were weakened or removed.

// Returns whether the rules let `user_id` make this edit, starting from a State in which Ann has
// one cellar.
fn is_allowed(user_id: Str, make_edit: fn(edit State)) -> Bool {
  var before = State {}
  add_cellar(edit before, "ann", 0)
  var after = copy before, tx = saved_state.fake_tx(user_id, Moment.epoch())
  make_edit(edit after)
  saved_state.run_rules(before, after, edit tx)
  tx.broken_rule is none
}

fn add_cellar(edit state: State, owner: Str, number: Int) {
  state.cellars.put((owner, "{number}"), Private(owner, Cellar { name: "Home" }))
}

test "a collector can change only their own cellars" {
  expect is_allowed("ann", state => state.cellars.remove(("ann", "0")))
  expect not is_allowed("bo", state => state.cellars.remove(("ann", "0")))
  expect not is_allowed("bo", state => add_cellar(edit state, "ann", 1))

  planted = Private("ann", Cellar { name: "Home" })
  expect not is_allowed("bo", state => state.cellars.insert(("bo", "1"), planted))
}

test "a collector has at most 100 cellars" {
  expect is_allowed("ann", state => for i in 1..100 { add_cellar(edit state, "ann", i) })
  expect not is_allowed("ann", state => for i in 1..101 { add_cellar(edit state, "ann", i) })
}

test "a removed collector's rows are deleted, and nobody else's are" {
  var state = State {}, tx = saved_state.fake_tx("ann", Moment.epoch())
  for owner in ["ann", "bo"] { add_cellar(edit state, owner, 0) }
  state.remove_collector(edit tx, "ann")
  expect state.cellars.all().keys() == [("bo", "0")]
}
