// These tests break each rule in `State.rules` on purpose. The routes never do, so nothing else
// would notice if a rule were weakened or removed.

fn sample_state() -> State {
  var state = State {}
  state.sites.put("hill", Site { name: "Signal Hill" })
  state
}

// Returns whether the rules let this person make this edit to the sample.
fn is_allowed(user_id: Str, role: Role, make_edit: fn(edit State)) -> Bool {
  before = sample_state()
  var after = copy before, tx = saved_state.fake_tx(user_id, Moment.epoch(), role.rank)
  make_edit(edit after)
  saved_state.run_rules(before, after, edit tx)
  tx.broken_rule is none
}

test "only staff add or rename a site, and nobody removes one" {
  (role, id) = (each(Role.all), each("hill", "bay"))
  expect is_allowed("x", role, state => state.sites.put(id, Site { name: "New" }))
    == (role != :witness)
  expect not is_allowed("x", role, state => state.sites.remove("hill"))
}
