// The stored data, and the rules that every change to it follows.
import time { Date }
import server/private_rows { Private }
import server/saved_state { Tx }
import server/store
import ./roles { Role }
import ./sky { Sky }

const site_id_characters = ascii_set("abcdefghijklmnopqrstuvwxyz0123456789-")

pub type SiteId = Text
  where 1 <= it.size <= 64 and it.skip(0, site_id_characters) == it.size,
    "must be 1 to 64 lower-case letters, digits or hyphens"

pub type SiteName = Text where 1 <= it.size <= 200

// A place that witnesses watch from.
pub data Site { name: SiteName }

// A table is corrected by adding a revision, so that the earlier ones can still be looked up.
pub data SkyRevision { sky: Sky, supplied_by: Text, supplied_at: Moment }

// The owner of the private rows that no witness may read. It's no member's id.
pub const staff_owner = "staff"

pub type State {
  pub sites: store.Table<Text, Site> = store.Table(),

  // By date, site and revision.
  pub skies: store.Table<(Date, Text, Int), Private<SkyRevision>> = store.Table(),
}

pub State is store.Tables

pub const database = saved_state.Database<State>.new()

pub State is saved_state.Stored {
  keeps_members = true

  fn rules(before: State, after: State, edit tx: Tx) {
    // A new table won't compile until it's listed here.
    State { sites, skies } = after

    staff_keep_sites = sites.all_changes(
      before.sites,
      (_, _, site) => tx.role >= Role.astronomer.rank and site is not none,
    )
    tx.guard_rule("only staff add or rename a site, and nobody removes one", staff_keep_sites)

    astronomer_adds_tables = skies.all_changes(
      before.skies,
      (_, earlier, _) => earlier is none and tx.role == Role.astronomer.rank,
    )
    tx.guard_rule("only an astronomer adds a table, and nobody edits one", astronomer_adds_tables)
  }
}
