// Building sites, each of which is billed to one contractor.
import error
import json { Json }
import sql { Row }
import server/db { Page, Tx }
import server/http { Created, SignedIn }
import server/owned
import server/row
import server/row_ids { Id }
import server/verbs { Verbs }
import ./access { AnyRole, At, Office, Role, Sites }

pub fn add_routes(edit router: http.Router<Text>) {
  router.read("GET /sites", list_sites)
  router.change("POST /sites", add_site)
  router.query("GET /sites/:site", show_site)
}

data SiteView is Json, Row { id: Id<Sites>, name: Text, contractor_id: Int }

fn list_sites(caller: SignedIn<Text>, paging: owned.Wanted<100>) -> Page<SiteView> {
  db.page<SiteView>(access.visible_sites(caller), "id", paging.page())
}

fn show_site(at: At<AnyRole>, edit tx: Tx) -> SiteView {
  row.required(tx.one<SiteView>("select * from {access.site_row(at.site)}"))
}

type SiteName = Text where 1 <= it.char_count() <= 200
data NewSite is Json { name: SiteName, contractor_id: Int }

fn add_site(office: Office, edit tx: Tx, new: NewSite) -> Created<SiteView> {
  role = tx.one<Role>("select role from {access.accounts(office)} where id = {new.contractor_id}")
  if role != some(Role.contractor) {
    fail error.new(422, "No contractor has that id.", code: "unknown_contractor")
  }

  Created(row.required(tx.execute_one<SiteView>("""
    insert into {access.all_sites(office)} (name, contractor_id)
    values ({new.name}, {new.contractor_id}) returning *
    """)))
}
