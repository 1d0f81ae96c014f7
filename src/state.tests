// These tests break each rule in `State.rules` on purpose. The routes never do, so nothing else
// would notice if a rule were weakened or removed.
import server/members
import ./meanings { Interpretation }
import ./samples { interview_of, sample_date, sample_sky }

fn sample_state() -> State {
  var state = State {}
  state.sites.put("hill", Site { name: "Signal Hill" })
  put_sky(edit state, 1, "falak")
  put_testimony(edit state, "amina", ["6:20", "west"])
  put_history(edit state, "amina", ["qadi"])
  put_ruling(edit state, 1, "qadi")
  put_decision(edit state, 1, "qadi")
  state
}

fn put_ruling(edit state: State, number: Int, recorded_by: Str) {
  basis = verdicts.Basis { answers: 2, sky_revision: 1 }
  row = Ruling {
    verdict: :accepted,
    reason: "Sound",
    basis,
    flags: [],
    recorded_by,
    recorded_at: Moment.epoch(),
  }

  state.rulings.put((sample_date, "hill", "amina", number), Private(staff_owner, row))
}

fn put_decision(edit state: State, number: Int, recorded_by: Str) {
  row = Decision { outcome: :sighted, reason: "Seen", recorded_by, recorded_at: Moment.epoch() }
  state.decisions.put((sample_date, number), Private(staff_owner, row))
}

fn put_testimony(edit state: State, witness_id: Str, answers: [Str], site: Str = "hill") {
  row = Testimony { witness_name: witness_id, interview: interview_of(answers) }
  state.testimony.put((sample_date, site, witness_id), Private(witness_id, row))
}

fn put_history(edit state: State, witness_id: Str, authors: [Str]) {
  entries = authors.map(recorded_by => Interpretation {
    answer: 1,
    meaning: none,
    recorded_by,
    recorded_at: Moment.epoch(),
  })

  row = Private(staff_owner, History { entries })
  state.interpretations.put((sample_date, "hill", witness_id), row)
}

fn put_sky(edit state: State, revision: Int, supplied_by: Str) {
  row = SkyRevision { sky: sample_sky(), supplied_by, supplied_at: Moment.epoch() }
  state.skies.put((sample_date, "hill", revision), Private(staff_owner, row))
}

// Returns whether the rules let this person make this edit to the sample.
fn is_allowed(user_id: Str, role: Role, make_edit: fn(edit State)) -> Bool {
  before = sample_state()
  var after = copy before, tx = saved_state.fake_tx(user_id, Moment.epoch(), role.rank)
  make_edit(edit after)
  saved_state.run_rules(before, after, edit tx)
  tx.broken_rule is none
}

test "only staff add or rename a site, and nobody removes one" {
  (role, id) = (each(Role.all), each("hill", "bay"))
  expect is_allowed("x", role, state => state.sites.put(id, Site { name: "New" }))
    == (role != :witness)
  expect not is_allowed("x", role, state => state.sites.remove("hill"))
}

test "only an astronomer adds a table, and nobody edits one" {
  role = each(Role.all)
  expect is_allowed("x", role, state => put_sky(edit state, 2, "x")) == (role == :astronomer)
  expect not is_allowed("x", role, state => put_sky(edit state, 1, "x"))
  expect not is_allowed("x", role, state => state.skies.remove((sample_date, "hill", 1)))
}

test "a new table is the latest revision" {
  revision = each(-1, 0, 2, 10)
  expect is_allowed("x", :astronomer, state => put_sky(edit state, revision, "x")) == (revision > 1)
}

test "the latest revision is that of the site and the date alone" {
  var state = sample_state()
  for revision in 2..=300 { put_sky(edit state, revision, "falak") }
  expect state.latest_revision(sample_date, "hill") == 300
  expect state.latest_revision(sample_date, each("hil", "hill-top", "bay")) == 0
  expect state.latest_revision(Date { ..sample_date, day: 27 }, "hill") == 0
}

test "only a witness adds to their testimony" {
  (user_id, role) = (each("amina", "bilal"), each(Role.all))
  expect is_allowed(user_id, role, state => put_testimony(edit state, "amina", [
    "6:20", "west", "low",
  ])) == (user_id == "amina" and role == :witness)
}

test "no answer is ever edited or removed" {
  expect not is_allowed("amina", :witness, state => put_testimony(edit state, "amina", ["6:20"]))
  expect not is_allowed("amina", :witness, state => put_testimony(edit state, "amina", [
    "6:20 ", "west", "low",
  ]))
  expect not is_allowed(
    "amina",
    :witness,
    state => state.testimony.remove((sample_date, "hill", "amina")),
  )
}

test "a witness has at most 1,000 interviews" {
  more = each(999, 1_000)
  expect is_allowed(
    "amina",
    :witness,
    state => for i in 0..more { put_testimony(edit state, "amina", [], "{i}") },
  ) == (more == 999)
}

test "only the committee adds a ruling or a decision, and nobody edits one" {
  role = each(Role.all)
  is_committee = role is :committee | :chair
  expect is_allowed("x", role, state => put_ruling(edit state, 2, "x")) == is_committee
  expect is_allowed("x", role, state => put_decision(edit state, 2, "x")) == is_committee
  expect not is_allowed("x", role, state => put_ruling(edit state, 1, "x"))
  expect not is_allowed("x", role, state => put_decision(edit state, 1, "x"))
  expect not is_allowed("x", role, state => state.rulings.clear())
  expect not is_allowed("x", role, state => state.decisions.clear())
}

// The same for a member called "mufti", since the rules look their name up.
fn may_mufti(role: Role, make_edit: fn(edit State)) -> Bool {
  before = sample_state()
  var after = copy before, joining = saved_state.fake_tx("", Moment.epoch())
  id = members.add_account(edit joining, "mufti", members.no_password(), database).to_member().id
  var tx = saved_state.fake_tx(id, Moment.epoch(), role.rank)
  tx.members = joining.members
  make_edit(edit after)
  saved_state.run_rules(before, after, edit tx)
  tx.broken_rule is none
}

test "only the committee interprets" {
  role = each(Role.all)
  is_committee = role is :committee | :chair
  expect may_mufti(role, state => put_history(edit state, "bilal", ["mufti"])) == is_committee
  expect may_mufti(role, state => put_history(edit state, "amina", ["qadi", "mufti"]))
    == is_committee
}

test "every interpretation is kept under its author's name" {
  expect not may_mufti(:chair, state => put_history(edit state, "bilal", ["qadi"]))
  expect not may_mufti(:chair, state => put_history(edit state, "amina", ["qadi", "qadi"]))
  expect not may_mufti(:chair, state => put_history(edit state, "amina", ["mufti", "mufti"]))
  expect not may_mufti(:chair, state => put_history(edit state, "amina", []))
  expect not may_mufti(:chair, state => state.interpretations.clear())
}
