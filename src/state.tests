// These tests break each rule in `State.rules` on purpose. The routes never do, so nothing else
// would notice if a rule were weakened or removed.

// Returns the name of the rule that this edit breaks, if any.
fn broken_by(make_edit: fn(edit State)) -> Text? {
  var before = State {}
  before.records.insert("a", Record { hardware: Hardware {}, first_seen: Moment.epoch() })
  var after = copy before, tx = saved_state.fake_tx("fleet", Moment.epoch())
  make_edit(edit after)
  saved_state.run_rules(before, after, edit tx)
  tx.broken_rule.map(rule => "{rule.text()}")
}

test "a record is never removed" {
  expect broken_by(_ => {}) is none
  expect broken_by(state => state.records.remove("a")) == "a record is never removed"
}
