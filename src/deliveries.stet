// Drivers record what they take to a site.
import error
import json { Json }
import sql { Row }
import server/db { Tx }
import server/http { Created }
import server/verbs { Verbs }
import ./access { Driver, Editing, Site }
import ./calendar { WorkDate }
import ./money { Prices }
import ./recording { Draft }
import ./tickets { FullTicket, TicketLines }

pub fn add_routes(edit router: http.Router<Text>) {
  router.change("POST /sites/:site/deliveries", deliver)
}

// `prices_from` is the id of an earlier delivery, such as the one that this corrects.
data NewDelivery is Json { date: WorkDate? = none, lines: TicketLines, prices_from: Int? = none }

data PricedLine is Row { id: Int, part_id: Int, prices: Prices }
data StoredBatch is Row { id: Int, site_id: Int, prices: Prices }

fn deliver(at: Editing<Driver>, edit tx: Tx, new: NewDelivery) -> Created<FullTicket> {
  agreed = if new.prices_from is some(id) { prices_on(edit tx, at.site, id) } else { Map() }
  draft = Draft { kind: :delivery, date: calendar.today_or_earlier(new.date), lines: new.lines }
  recorded = recording.record(edit tx, at.site, draft)

  // Each line is a batch, which keeps its prices for as long as it's out.
  listed = tx.all<PricedLine>("""
    select ticket_line.id, ticket_line.part_id, part.daily, part.weekly, part.monthly, part.replacement
    from {access.ticket_lines(at.site)} join {access.parts()} on part.id = ticket_line.part_id
    where ticket_line.ticket_id = {recorded.ticket.value.id}
    """)
  batches = listed.map(line => StoredBatch {
    id: line.id,
    site_id: at.site.id,
    prices: agreed.get(line.part_id) else line.prices,
  })

  _ = tx.insert_all(access.batches(at.site), batches)
  Created(recorded)
}

data LinePart is Row { id: Int, part_id: Int }

// The prices of each part that was on that delivery, even if it has been voided.
fn prices_on(edit tx: Tx, site: Site, delivery_id: Int) -> Map<Int, Prices> {
  if not site.is_office() {
    fail error.forbidden("Only the office can give a delivery another's prices.")
  }

  // Only a delivery's lines are batches, and it has at least one. Postgres may plan a join as a
  // search of all the site's batches for each line, so they're read apart.
  lines = tx.all<LinePart>(
    "select id, part_id from {access.ticket_lines(site)} where ticket_id = {delivery_id}"
  )
  part_ids = Map.of(lines, line => (line.id, line.part_id))
  batches =
    tx.all<StoredBatch>("select * from {access.batches(site)} where id = any({part_ids.keys()})")
  if batches.is_empty() {
    fail error.new(422, "This site has no delivery {delivery_id}.", code: "unknown_delivery")
  }

  Map.of(batches, batch => (part_ids.get(batch.id) else panic("it was asked for"), batch.prices))
}
