// Who may see what. Handlers look inside private rows only through these functions.

import error
import time { Date }
import server/http
import server/private_rows { Private }
import server/saved_state { Tx }
import ./meanings { History }
import ./roles { Role }
import ./state { SkyRevision, State, Testimony, TestimonyId }
import ./verdicts { Decision, Ruling }

pub fn name_of_caller(tx: Tx) -> Text {
  member = tx.members.get(tx.user_id) else panic("accounts are never deleted")
  member.name
}

// Someone who may testify. Staff may not, since they can read the tables.
pub check Witness { pub readonly id: Text }

pub fn witness(caller: http.SignedIn<Text>) -> Witness {
  claim if succeeds { result.id == caller.id and caller.role == Role.witness.rank }

  if caller.role != Role.witness.rank { fail not_a_witness() }
  Witness { id: caller.id }
}

// The stored role counts too, since the caller may have been appointed after their request began.
pub fn witness_in(tx: Tx) -> Witness {
  claim if succeeds { result.id == tx.user_id and tx.role == Role.witness.rank }

  if tx.role != Role.witness.rank or tx.members.get(tx.user_id)?.role != tx.role {
    fail not_a_witness()
  }

  Witness { id: tx.user_id }
}

fn not_a_witness() -> error.Error {
  error.forbidden("staff can't testify", code: "not_a_witness")
}

// A witness names only the date and the site, so they can't reach another's account.
pub fn Witness.testimony_id(self, date: Date, site: Str) -> TestimonyId {
  TestimonyId { date, site, witness_id: @id }
}

pub fn own_testimony(state: State, viewer: Witness, date: Date, site: Str) -> Testimony? {
  open(try state.testimony.get(viewer.testimony_id(date, site).key()))
}

// Someone who may see the astronomer's tables.
pub check Official {}

pub fn official(_: http.Staff<Text>) -> Official { Official {} }

pub fn astronomer_in(tx: Tx) -> Official {
  claim if succeeds { tx.role == Role.astronomer.rank }

  if tx.role != Role.astronomer.rank { fail error.forbidden("only an astronomer supplies tables") }
  Official {}
}

pub fn latest_revision(state: State, _: Official, date: Date, site: Str) -> Int {
  state.latest_revision(date, site)
}

pub fn sky(state: State, _: Official, date: Date, site: Str, revision: Int) -> SkyRevision? {
  open(try state.skies.get((date, site, revision)))
}

// Someone who may read and weigh everyone's testimony. The astronomer may not, so that no table is
// adjusted to suit an account.
pub check Committee { pub readonly official: Official }

pub fn committee(caller: http.SignedIn<Text>) -> Committee {
  claim if succeeds { caller.role >= Role.committee.rank }

  if caller.role < Role.committee.rank { fail error.forbidden() }
  Committee { official: Official {} }
}

pub fn committee_in(tx: Tx) -> Committee {
  claim if succeeds { tx.role >= Role.committee.rank }

  if tx.role < Role.committee.rank { fail error.forbidden() }
  Committee { official: Official {} }
}

pub fn read_testimony(_: Committee, stored: Private<Testimony>) -> Testimony { open(stored) }

pub fn testimony(state: State, committee: Committee, id: TestimonyId) -> Testimony? {
  read_testimony(committee, try state.testimony.get(id.key()))
}

pub fn history(state: State, _: Committee, id: TestimonyId) -> History {
  open(state.interpretations.get(id.key()) else return History {})
}

// The oldest comes first.
pub fn rulings(state: State, _: Committee, id: TestimonyId) -> List<Ruling> {
  state.rulings.all().under(id.key()).map(row => open(row.value()))
}

pub fn decisions(state: State, _: Committee, date: Date) -> List<Decision> {
  state.decisions.all().under(date).map(row => open(row.value()))
}

fn open<T: Copy + Owned>(stored: Private<T>) -> T {
  stored.read(private_rows.read_as(stored.owner)) else panic("a row's owner can read it")
}
