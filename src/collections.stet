// What's waiting to be collected, on every site.
import json { Json }
import sql { Row }
import time { Date }
import server/db { Page, PageRequest, Tx }
import server/http { SignedIn }
import server/owned
import server/verbs { Verbs }
import ./access { Employee }
import ./calendar
import ./history { PartStock }
import ./parts
import ./stock { Waiting }

pub fn add_routes(edit router: http.Router<Text>) {
  router.read("GET /collections", list_collections)  // A `query` can't fill a cache.
}

data PartView is Json { part_id: Int, name: Text, pieces: Int, since: Date }
data Collection is Json { site_id: Int, name: Text, parts: List<PartView> }

data NamedSite is Row { id: Int, name: Text }
data PartWaiting { part_id: Int, waiting: Waiting }

const sites_per_search = 500

fn list_collections(caller: SignedIn<Text>, paging: owned.Wanted<100>) -> Page<Collection> {
  (employee, wanted) = (access.employee(caller), paging.page())

  // One more than the limit shows that there's another page.
  var found = Map<Int, List<PartWaiting>>()
  var search = PageRequest { ..wanted, limit: sites_per_search }
  while found.size <= wanted.limit {
    searched = db.page<SiteVersion>(sites_with_notices(employee), "id", search)
    for site in searched.items {
      if found.size > wanted.limit { break }
      waiting = look_up(employee, site)
      if not waiting.is_empty() { found[site.id] = waiting }
    }

    search.after = searched.next else break
  }

  sites = access.visible_sites(caller)
  page = db.page<NamedSite>(sites.where("id = any({found.keys()})"), "id", wanted)
  part_ids = Set.of(found.values().flat_map(waiting => waiting.map(part => part.part_id)))
  names = db.snapshot(tx => parts.names(edit tx, part_ids.keys()))
  items = page.items.map(site => {
    waiting = found.get(site.id) else panic("the page has only sites that were found")
    Collection {
      site_id: site.id,
      name: site.name,
      parts: waiting.map(part => part_view(part, names)),
    }
  })

  Page { items, next: page.next }
}

fn to_collect(stocks: [PartStock]) -> List<PartWaiting> {
  stocks.filter_map(part => part.stock.to_collect()
    .map(waiting => PartWaiting { part_id: part.part_id, waiting }))
}

fn part_view(part: PartWaiting, names: Map<Int, Text>) -> PartView {
  PartView {
    part_id: part.part_id,
    name: names.get(part.part_id) else panic("a part is never deleted"),
    pieces: part.waiting.pieces,
    since: calendar.date_of(part.waiting.since),
  }
}

// ## Replaying only the sites that have changed

// What's to be collected depends on a site's tickets alone, and not on today's date. The database
// lets a ticket be entered and voided once, and nothing else, and each of those adds 1 to the
// version. So an answer holds while the version does, whichever copy of the server takes the
// writes.
data SiteVersion is Row { id: Int, version: Int }

fn sites_with_notices(employee: Employee) -> sql.Rows<SiteVersion> {
  """
    select site_id as id, count(*) + count(voided_at) as version from {access.all_tickets(employee)}
    group by site_id having bool_or(kind = 'notice')
    """
}

// The history is read after the version, so an answer may be newer than it says, but never older.
fn look_up(employee: Employee, site: SiteVersion) -> List<PartWaiting> {
  if Cache.recall(site) is some(waiting) { return waiting }
  waiting = to_collect(db.snapshot(tx => history.load(edit tx, employee.site(site.id)).as_listed()))
  Cache.remember(site, waiting)
  waiting
}

pub locked port Cache = Answers { recall, remember }

data Answer { version: Int, waiting: List<PartWaiting> }
pub type Answers { by_site: Map<Int, Answer> = Map() }

pub fn Answers.new() -> Answers { Answers {} }

fn Answers.recall(self, site: SiteVersion) -> List<PartWaiting>? {
  answer = try @by_site.get(site.id)
  if answer.version == site.version { some(answer.waiting) } else { none }
}

fn Answers.remember(edit self, site: SiteVersion, take waiting: List<PartWaiting>) {
  @by_site[site.id] = Answer { version: site.version, waiting }
}
