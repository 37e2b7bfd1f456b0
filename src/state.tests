import ./edition { Edition }

// No request breaks the store's rule, so only this would notice if it were weakened.
fn is_allowed(before: State, after: State) -> Bool {
  var tx = saved_state.fake_tx("", Moment.epoch())
  saved_state.run_rules(before, after, edit tx)
  tx.broken_rule is none
}

test "a new edition can't take along anyone who has chosen a file" {
  var state = State { fingerprint: "first" }
  expect is_allowed(state, State { ..copy state, fingerprint: "second" })

  state.selections.put("ann", Selection())
  expect not is_allowed(state, State { ..copy state, fingerprint: "second" })

  var published = copy state
  published.switch_edition("second")
  expect is_allowed(state, published)
}

test "a new edition can come with forgetting a member, but only wholly" {
  var state = State { fingerprint: "first" }
  state.selections.put("ann", Selection())
  state.holdings.put("ann", Holdings())

  var after = State { ..copy state, fingerprint: "second" }
  after.selections.remove("ann")
  expect not is_allowed(state, after)
  after.holdings.remove("ann")
  expect is_allowed(state, after)
}

test "an edition is kept while anyone is on it" {
  var state = State {}
  for fingerprint in ["first", "second", "third"] {
    state.switch_edition(fingerprint)
    state.editions.add(fingerprint, Edition { piece_size: 4, files: [] })
    state.selections.put("ann", Selection())
  }

  expect ["first", "second", "third"].map(name => state.editions.has(name)) == [true, false, true]
}
