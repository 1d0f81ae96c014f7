// The stored data, and the rules that every change to it follows.
import server/saved_state { Tx }
import server/store
import ./roles { Role }

const site_id_characters = ascii_set("abcdefghijklmnopqrstuvwxyz0123456789-")

pub type SiteId = Text
  where 1 <= it.size <= 64 and it.skip(0, site_id_characters) == it.size,
    "must be 1 to 64 lower-case letters, digits or hyphens"

pub type SiteName = Text where 1 <= it.size <= 200

// A place that witnesses watch from.
pub data Site { name: SiteName }

pub type State { pub sites: store.Table<Text, Site> = store.Table() }
pub State is store.Tables

pub const database = saved_state.Database<State>.new()

pub State is saved_state.Stored {
  keeps_members = true

  fn rules(before: State, after: State, edit tx: Tx) {
    // A new table won't compile until it's listed here.
    State { sites } = after

    staff_keep_sites = sites.all_changes(
      before.sites,
      (_, _, site) => tx.role >= Role.astronomer.rank and site is not none,
    )
    tx.guard_rule("only staff add or rename a site, and nobody removes one", staff_keep_sites)
  }
}
