// The routes for the places that witnesses watch from.
import json { Json }
import server/http { Request, Response, SignedIn, Staff }
import server/verbs { Verbs }
import ./state { database, Site, SiteId, SiteName }

pub fn add_routes(edit router: http.Router<Text>) {
  router.read("GET /sites", list)
  router.write("PUT /sites/:site", save)
}

data NewSite is Json { name: SiteName }
data SiteView is Json { id: Text, name: Text }
data SiteList is Json { sites: List<SiteView> }

fn list(_: SignedIn<Text>, request: Request) -> SiteList {
  database.read(request, state => {
    SiteList {
      sites: state.sites.all().map(row => SiteView { id: row.key(), name: row.value().name }),
    }
  })
}

fn save(caller: Staff<Text>, request: Request, site: SiteId, new: NewSite) -> Response {
  database.write(request, caller, (state, _) => {
    status: u16 = if state.sites.has(site) { 200 } else { 201 }
    state.sites.put(site, Site { name: new.name })
    http.json_of(status, SiteView { id: site, name: new.name })
  })
}
