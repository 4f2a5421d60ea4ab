// What's waiting to be collected, on every site.
import json { Json }
import sql { Row }
import time { Date }
import server/db { Page, PageRequest, Tx }
import server/http { SignedIn }
import server/owned
import server/verbs { Verbs }
import ./access
import ./calendar
import ./history { PartStock }
import ./parts
import ./stock { Waiting }

pub fn add_routes(edit router: http.Router<Text>) {
  router.query("GET /collections", list_collections)
}

data PartView is Json { part_id: Int, name: Text, pieces: Int, since: Date }
data Collection is Json { site_id: Int, name: Text, parts: List<PartView> }

data SiteId is Row { id: Int }
data NamedSite is Row { id: Int, name: Text }
data PartWaiting { part_id: Int, waiting: Waiting }

const sites_per_search = 500

fn list_collections(
  caller: SignedIn<Text>,
  edit tx: Tx,
  paging: owned.Wanted<100>,
) -> Page<Collection> {
  employee = access.employee(caller)
  (sites, wanted) = (access.visible_sites(caller), paging.page())

  // One more than the limit shows that there's another page.
  var found = Map<Int, List<PartWaiting>>(), after = wanted.after
  while found.size <= wanted.limit {
    searched = tx.page<SiteId>(sites, "id", PageRequest { after, limit: sites_per_search })
    for site in searched.items {
      if found.size > wanted.limit { break }
      waiting = to_collect(history.load_on_site(edit tx, employee.site(site.id)))
      if not waiting.is_empty() { found[site.id] = waiting }
    }

    after = searched.next else break
  }

  page = tx.page<NamedSite>(sites.where("id = any({found.keys()})"), "id", wanted)
  part_ids = Set.of(found.values().flat_map(waiting => waiting.map(part => part.part_id)))
  names = parts.names(edit tx, part_ids.keys())
  items = page.items.map(site => {
    waiting = found.get(site.id) else panic("the page has only sites that were found")
    Collection {
      site_id: site.id,
      name: site.name,
      parts: waiting.map(part => part_view(part, names)),
    }
  })

  Page { items, next: page.next }
}

fn to_collect(stocks: [PartStock]) -> List<PartWaiting> {
  stocks.filter_map(part => part.stock.to_collect()
    .map(waiting => PartWaiting { part_id: part.part_id, waiting }))
}

fn part_view(part: PartWaiting, names: Map<Int, Text>) -> PartView {
  PartView {
    part_id: part.part_id,
    name: names.get(part.part_id) else panic("a part is never deleted"),
    pieces: part.waiting.pieces,
    since: calendar.date_of(part.waiting.since),
  }
}
