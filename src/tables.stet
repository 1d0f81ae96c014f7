// The routes by which the astronomer supplies tables, and staff read them.
import error
import json { Json }
import time { Date }
import server/http { Request, Response, Staff }
import server/private_rows { Private }
import server/verbs { Verbs }
import ./access
import ./sky { Sky }
import ./state { database, SiteId, SkyRevision, staff_owner }

pub fn add_routes(edit router: http.Router<Text>) {
  router.read("GET /sky/:date/:site", show)

  // The largest table has a row a minute for a whole day, for the moon and each planet.
  router.with(http.Options { max_body: 4 << 20, cpu: 2s }, group => {
    group.write("PUT /sky/:date/:site", supply)
  })
}

data Supplied is Json { revision: Int }

fn supply(caller: Staff<Text>, request: Request, date: Date, site: SiteId, sky: Sky) -> Response {
  database.write(request, caller, (state, tx) => {
    astronomer = access.astronomer_in(tx)
    _ = error.found(state.sites.get(site))
    revision = access.latest_revision(state, astronomer, date, site) + 1
    row = SkyRevision { sky, supplied_by: access.name_of_caller(tx), supplied_at: tx.now }
    state.skies.insert((date, site, revision), Private(staff_owner, row))
    http.json_of(if revision == 1 { 201 } else { 200 }, Supplied { revision })
  })
}

data Wanted is http.Query { revision: Int? }
data SkyView is Json { revision: Int, supplied_by: Text, supplied_at: Moment, sky: Sky }

fn show(
  caller: Staff<Text>,
  request: Request,
  date: Date,
  site: SiteId,
  wanted: Wanted,
) -> SkyView {
  database.read(request, state => {
    official = access.official(caller)
    revision = wanted.revision else access.latest_revision(state, official, date, site)
    SkyRevision { sky, supplied_by, supplied_at } =
      error.found(access.sky(state, official, date, site, revision))
    SkyView { revision, supplied_by, supplied_at, sky }
  })
}
