// No request breaks the store's rule, so only this would notice if it were weakened.
fn may_change_collection(before: State) -> Bool {
  var after = copy before, tx = saved_state.fake_tx("", Moment.epoch())
  after.fingerprint = "another"
  saved_state.run_rules(before, after, edit tx)
  tx.broken_rule is none
}

test "the collection can change only until someone has chosen from it" {
  var state = State { fingerprint: "first" }
  expect may_change_collection(state)

  state.selections.put("ann", Selection())
  expect not may_change_collection(state)
}
