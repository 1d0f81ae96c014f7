// The stored data, and the rules that every change to it follows.
import time { Date }
import server/private_rows { Private }
import server/saved_state { Tx }
import server/store
import ./interview { Answer, Interview }
import ./meanings { History }
import ./roles { Role }
import ./sky { Sky }
import ./verdicts { Basis, Decision, Ruling }

const site_id_characters = ascii_set("abcdefghijklmnopqrstuvwxyz0123456789-")

pub type SiteId = Text
  where 1 <= it.size <= 64 and it.skip(0, site_id_characters) == it.size,
    "must be 1 to 64 lower-case letters, digits or hyphens"

pub type SiteName = Text where 1 <= it.size <= 200

// A place that witnesses watch from.
pub data Site { name: SiteName }

// A table is corrected by adding a revision, so that the earlier ones can still be looked up.
pub data SkyRevision { sky: Sky, supplied_by: Text, supplied_at: Moment }

// The owner of the private rows that no witness may read. It's no member's id.
pub const staff_owner = "staff"

pub data Testimony { witness_name: Text, interview: Interview }

// Names one account. A witness has one interview for each date and site, so they can't leave their
// first answers behind by starting again.
pub data TestimonyId { date: Date, site: Text, witness_id: Text }

// The committee's routes write it as one word. No part has a dot in it.
pub TestimonyId is Shown {
  fn text(self) -> Text { "{@date}.{@site}.{@witness_id}" }
}

pub TestimonyId is FromText {
  fn read(text: Str) -> TestimonyId? {
    [date, site, witness_id] = text.split('.').list() else return none
    TestimonyId { date: try Date.parse(date), site, witness_id }
  }
}

// That id as the tables store it, which lets them group accounts by date and site. Use it only to
// reach a row, and pass the id everywhere else.
pub type TestimonyKey = (Date, Text, Text)

pub fn TestimonyId.key(self) -> TestimonyKey { (@date, @site, @witness_id) }

pub fn TestimonyId.of_key(take key: TestimonyKey) -> TestimonyId {
  (date, site, witness_id) = take key
  TestimonyId { date, site, witness_id }
}

pub data TestimonyIndexes { witness: store.Index<Text> }

pub TestimonyIndexes is store.Indexes<TestimonyKey, Private<Testimony>> {
  fn add_keys(edit self, key: TestimonyKey, _row: Private<Testimony>) { @witness.add(key.2) }
}

pub type State {
  pub sites: store.Table<Text, Site> = store.Table(),

  // By date, site and revision.
  pub skies: store.Table<(Date, Text, Int), Private<SkyRevision>> = store.Table(),

  pub testimony: store.Table<TestimonyKey, Private<Testimony>, store.InMemory, TestimonyIndexes> =
    store.Table(),

  // An account has no row here until its first interpretation.
  pub interpretations: store.Table<TestimonyKey, Private<History>> = store.Table(),

  // By the testimony's key, and then in order.
  pub rulings: store.Table<(Date, Text, Text, Int), Private<Ruling>> = store.Table(),

  // By date, and then in order.
  pub decisions: store.Table<(Date, Int), Private<Decision>> = store.Table(),
}

pub fn State.interview_count(self, witness_id: Str) -> Int {
  @testimony.count_by(it => it.witness, witness_id)
}

// Revisions are numbered from 1, so this is 0 if there's no table.
pub fn State.latest_revision(self, date: Date, site: Str) -> Int {
  claim every revision: Int {
    if @skies.row((date, site, revision)) is not none {
      revision <= result and @skies.row((date, site, result)) is not none
    }
  }

  @skies.all().under((date, site)).reversed().first()?.key().2 else 0
}

// These say what's stored, for claims to compare with. They don't go through access.stet or
// `TestimonyId.key`, so that a mistake in one of those would fail the proofs.
pub spec fn State.latest_table(self, date: Date, site: Str) -> Sky? {
  stored = try @skies.row((date, site, @latest_revision(date, site)))
  stored.read(private_rows.read_as(stored.owner))?.sky
}

pub spec fn State.interview_at(self, id: TestimonyId) -> Interview? {
  stored = try @testimony.row((id.date, id.site, id.witness_id))
  stored.read(private_rows.read_as(stored.owner))?.interview
}

// An interview that hasn't begun has no answers.
pub spec fn State.answers_at(self, id: TestimonyId) -> [Answer] {
  if @interview_at(id) is some(given) { given.answers } else { [] }
}

pub spec fn State.history_at(self, id: TestimonyId) -> History {
  stored = @interpretations.row((id.date, id.site, id.witness_id)) else return History {}
  stored.read(private_rows.read_as(stored.owner)) else History {}
}

// Whether there's such an account, and this is what a report on it would now be made from.
pub spec fn State.is_basis_of(self, id: TestimonyId, basis: Basis) -> Bool {
  @interview_at(id) is some(given)
    and basis.answers == given.answers.size
    and basis.sky_revision == @latest_revision(id.date, id.site)
    and basis.interpretations == @history_at(id).entries.size
}

pub State is store.Tables

pub const database = saved_state.Database<State>.new()

pub State is saved_state.Stored {
  keeps_members = true

  fn rules(before: State, after: State, edit tx: Tx) {
    // A new table won't compile until it's listed here.
    State { sites, skies, testimony, interpretations, rulings, decisions } = after

    staff_keep_sites = sites.all_changes(
      before.sites,
      (_, _, site) => tx.role >= Role.astronomer.rank and site is not none,
    )
    kept_staff_keep_sites =
      tx.keeps_rule("only staff add or rename a site, and nobody removes one", staff_keep_sites)
    proved require kept_staff_keep_sites

    astronomer_adds_tables = skies.all_changes(
      before.skies,
      (_, earlier, _) => earlier is none and tx.role == Role.astronomer.rank,
    )
    kept_astronomer_adds_tables =
      tx.keeps_rule("only an astronomer adds a table, and nobody edits one", astronomer_adds_tables)
    proved require kept_astronomer_adds_tables

    tables_in_order = skies.all_changes(
      before.skies,
      ((date, site, revision), _, _) => revision > before.latest_revision(date, site),
    )
    kept_tables_in_order = tx.keeps_rule("a new table is the latest revision", tables_in_order)
    proved require kept_tables_in_order

    own_testimony = testimony.all_changes(
      before.testimony,
      ((_, _, witness_id), _, _) => witness_id == tx.user_id and tx.role == Role.witness.rank,
    )
    kept_own_testimony = tx.keeps_rule("only a witness adds to their testimony", own_testimony)
    proved require kept_own_testimony

    answers_stay = testimony.all_changes(
      before.testimony,
      (_, earlier, later) => match (earlier, later) {
        (none, _) => true
        (some(_), none) => false
        (some(first), some(second)) => keeps_answers(first, second)
      },
    )
    kept_answers_stay = tx.keeps_rule("no answer is ever edited or removed", answers_stay)
    proved require kept_answers_stay

    // This is proved and never run, since running it would read each new answer a second time.
    if not tx.skips_proof {
      proved require every id: TestimonyId {
        adds_own_readings(before.answers_at(id), after.answers_at(id))
      }
    }

    is_committee = tx.role >= Role.committee.rank
    committee_interprets =
      interpretations.all_changes(before.interpretations, (_, _, _) => is_committee)
    kept_committee_interprets = tx.keeps_rule("only the committee interprets", committee_interprets)
    proved require kept_committee_interprets

    interpretations_stay = interpretations.all_changes(
      before.interpretations,
      (_, earlier, later) => later is some(grown)
        and only_adds_by(earlier, grown, tx.members.get(tx.user_id)?.name),
    )
    kept_interpretations_stay =
      tx.keeps_rule("every interpretation is kept under its author's name", interpretations_stay)
    proved require kept_interpretations_stay

    committee_rules =
      rulings.all_changes(before.rulings, (_, earlier, _) => earlier is none and is_committee)
    kept_committee_rules =
      tx.keeps_rule("only the committee adds a ruling, and nobody edits one", committee_rules)
    proved require kept_committee_rules

    committee_decides =
      decisions.all_changes(before.decisions, (_, earlier, _) => earlier is none and is_committee)
    kept_committee_decides =
      tx.keeps_rule("only the committee adds a decision, and nobody edits one", committee_decides)
    proved require kept_committee_decides

    interviews = after.interview_count(tx.user_id)
    within_quota = interviews <= 1_000 or interviews <= before.interview_count(tx.user_id)
    tx.guard_rule(
      "a witness has at most 1,000 interviews",
      within_quota,
      message: "You have too many interviews.",
    )
  }
}

fn keeps_answers(earlier: Private<Testimony>, later: Private<Testimony>) -> Bool {
  first = earlier.read(private_rows.read_as(earlier.owner)) else return false
  second = later.read(private_rows.read_as(later.owner)) else return false
  kept = first.interview.answers
  kept.size <= second.interview.answers.size and second.interview.answers[..kept.size] == kept
}

fn only_adds_by(earlier: Private<History>?, later: Private<History>, author: Text?) -> Bool {
  entries = later.read(private_rows.read_as(later.owner))?.entries else return false
  stored = earlier else return entries.all(entry => entry.recorded_by == author)
  kept = stored.read(private_rows.read_as(stored.owner))?.entries else return false
  kept.size <= entries.size
    and entries[..kept.size] == kept
    and entries[kept.size..].all(entry => entry.recorded_by == author)
}

// An older answer keeps the reading that it was given, whatever this version would make of it.
spec fn adds_own_readings(earlier: [Answer], later: [Answer]) -> Bool {
  every at in earlier.size..later.size { interview.has_own_reading(later[at]) }
}
