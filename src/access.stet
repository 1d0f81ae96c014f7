// Who may see what. Handlers look inside private rows only through these functions.

import time { Date }
import server/http
import server/private_rows
import server/saved_state { Tx }
import ./state { SkyRevision, State, staff_owner }

pub fn name_of_caller(tx: Tx) -> Text {
  member = tx.members.get(tx.user_id) else panic("accounts are never deleted")
  member.name
}

// Someone who may see the astronomer's tables.
pub check Official {}

pub fn official(_: http.Staff<Text>) -> Official { Official {} }

// Revisions are numbered from 1, so this is also the number of the latest.
pub fn revision_count(state: State, _: Official, date: Date, site: Str) -> Int {
  state.skies.count_under((date, site))
}

pub fn sky(state: State, _: Official, date: Date, site: Str, revision: Int) -> SkyRevision? {
  stored = try state.skies.get((date, site, revision))
  stored.read(private_rows.read_as(staff_owner))
}
