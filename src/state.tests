// These tests break each rule in `State.rules` on purpose. The routes never do, so nothing else
// would notice if a rule were weakened or removed.
import ./samples { sample_date, sample_sky }

fn sample_state() -> State {
  var state = State {}
  state.sites.put("hill", Site { name: "Signal Hill" })
  put_sky(edit state, 1, "falak")
  state
}

fn put_sky(edit state: State, revision: Int, supplied_by: Str) {
  row = SkyRevision { sky: sample_sky(), supplied_by, supplied_at: Moment.epoch() }
  state.skies.put((sample_date, "hill", revision), Private(staff_owner, row))
}

// Returns whether the rules let this person make this edit to the sample.
fn is_allowed(user_id: Str, role: Role, make_edit: fn(edit State)) -> Bool {
  before = sample_state()
  var after = copy before, tx = saved_state.fake_tx(user_id, Moment.epoch(), role.rank)
  make_edit(edit after)
  saved_state.run_rules(before, after, edit tx)
  tx.broken_rule is none
}

test "only staff add or rename a site, and nobody removes one" {
  (role, id) = (each(Role.all), each("hill", "bay"))
  expect is_allowed("x", role, state => state.sites.put(id, Site { name: "New" }))
    == (role != :witness)
  expect not is_allowed("x", role, state => state.sites.remove("hill"))
}

test "only an astronomer adds a table, and nobody edits one" {
  role = each(Role.all)
  expect is_allowed("x", role, state => put_sky(edit state, 2, "x")) == (role == :astronomer)
  expect not is_allowed("x", role, state => put_sky(edit state, 1, "x"))
  expect not is_allowed("x", role, state => state.skies.remove((sample_date, "hill", 1)))
}
