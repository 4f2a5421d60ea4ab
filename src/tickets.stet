// A ticket is the record of one thing that happened on a site, with a line for each part. This
// module reads them, and recording.stet writes them.
import error
import format
import json { Json }
import sql { Row }
import server/db { Page, Tx }
import server/http
import server/owned
import server/verbs { Verbs }
import ./access { AnyRole, At, Site }
import ./batch { Pieces }
import ./calendar { WorkDate }

pub fn add_routes(edit router: http.Router<Text>) {
  router.query("GET /sites/:site/tickets", list_tickets)
  router.query("GET /sites/:site/tickets/:id", show_ticket)
}

pub type Kind = delivery | notice | pickup | count | write_off | withdrawal | failed_collection
pub Kind is Json
pub Kind is Row

pub data TicketLine is Json, Row { part_id: Int, pieces: Pieces }
pub type TicketLines = List<TicketLine> where it.size <= 500

pub data Ticket is Json, Row {
  id: Int,
  kind: Kind,
  date: WorkDate,
  clears_site: Bool,
  pickup_id: Int?,  // The pickup that a count is of.
  recorded_by: Int,
  recorded_at: Moment,
  voided_by: Int?,
  voided_at: Moment?,
}

pub data FullTicket is Json { ticket: format.Flat<Ticket>, lines: List<TicketLine> }

fn list_tickets(at: At<AnyRole>, edit tx: Tx, paging: owned.Wanted<100>) -> Page<Ticket> {
  tx.page<Ticket>(access.tickets(at.site), "id", paging.page())
}

fn show_ticket(at: At<AnyRole>, edit tx: Tx, id: Int) -> FullTicket {
  ticket = error.found(tx.find<Ticket>(access.tickets(at.site), id))
  lines = tx.all<TicketLine>(
    "select * from {access.ticket_lines(at.site)} where ticket_id = {id} order by id"
  )
  FullTicket { ticket: format.Flat(ticket), lines }
}

// Whether the yard has counted that pickup.
pub fn is_counted(edit tx: Tx, site: Site, pickup_id: Int) -> Bool {
  tx.one<Int>("select id from {access.live_tickets(site)} where pickup_id = {pickup_id}")
    is not none
}
