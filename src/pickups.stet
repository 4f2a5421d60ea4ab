// A driver records a pickup, and the yard then counts it. Only the count returns any pieces, and it
// does so as of the pickup's date.
import error
import json { Json }
import sql { Row }
import time { Date }
import server/db { Page, Tx }
import server/http { Created, SignedIn }
import server/owned
import server/verbs { Verbs }
import ./access { Driver, Editing, Yard }
import ./calendar { WorkDate }
import ./recording { Draft }
import ./tickets { FullTicket, Ticket, TicketLines }

pub fn add_routes(edit router: http.Router<Text>) {
  router.change("POST /sites/:site/pickups", pick_up)
  router.change("POST /sites/:site/pickups/:id/count", count)
  router.read("GET /uncounted-pickups", list_uncounted)
}

// `clears_site` is the driver's word that nothing is left there.
data NewPickup is Json { date: WorkDate? = none, lines: TicketLines, clears_site: Bool = false }

fn pick_up(at: Editing<Driver>, edit tx: Tx, new: NewPickup) -> Created<FullTicket> {
  date = calendar.today_or_earlier(new.date)
  draft = Draft { kind: :pickup, date, lines: new.lines, clears_site: new.clears_site }
  Created(recording.record(edit tx, at.site, draft))
}

data NewCount is Json { lines: TicketLines }

// The yard reports what's on the truck, so a count isn't refused for being more than was expected.
fn count(at: Editing<Yard>, edit tx: Tx, id: Int, new: NewCount) -> Created<FullTicket> {
  pickup = error.found(tx.find<Ticket>(access.live_tickets(at.site).where("kind = 'pickup'"), id))
  if tickets.is_counted(edit tx, at.site, id) {
    fail error.conflict("That pickup has been counted.", code: "already_counted")
  }

  draft = Draft { kind: :count, date: pickup.date, lines: new.lines, pickup_id: id }
  Created(recording.record(edit tx, at.site, draft))
}

data Uncounted is Json, Row { id: Int, site_id: Int, date: Date }

fn list_uncounted(caller: SignedIn<Text>, paging: owned.Wanted<100>) -> Page<Uncounted> {
  db.page<Uncounted>(access.uncounted_pickups(caller), "id", paging.page())
}
