// Reads a site's tickets, and turns them into the stock of each part.
import sql { Row }
import server/db { Tx }
import ./access { Site }
import ./batch { Delivery }
import ./calendar { Day }
import ./money { Prices }
import ./stock { Event, Loss, Stock }
import ./tickets { Ticket, TicketLine }

pub data PartStock {
  part_id: Int,
  stock: Stock,
  uncounted: Size,  // By the drivers' word, picked up and waiting for the yard.
}

data History { deliveries: List<Delivery> = [], events: List<Event> = [], uncounted: Size = 0 }
data StoredLine is Row { id: Int, ticket_id: Int, line: TicketLine }
data StoredBatch is Row { id: Int, prices: Prices }

// A site's live tickets, their lines, and each batch's prices.
data Records { live: List<Ticket>, lines: List<StoredLine>, prices: Map<Int, Prices> }

// Has each part that's on any of the site's live tickets, in the order of their ids.
pub fn load(edit tx: Tx, site: Site) -> List<PartStock> {
  replay(read_records(edit tx, site), :still_out)
}

// What `load` gives, with what's due as lost of each part.
pub fn load_with_due(edit tx: Tx, site: Site, today: Day) -> List<(PartStock, Loss)> {
  var records = read_records(edit tx, site)
  parts = replay(records, :still_out)

  // Only a part that has pieces at the yard needs a second replay.
  at_yard =
    Set.of(parts.filter_map(part => if part.uncounted > 0 { some(part.part_id) } else { none }))
  records.lines.retain(stored => at_yard.has(stored.line.part_id))
  due = Map.of(
    replay(records, :leaves_nothing_behind),
    part => (part.part_id, part.stock.due_as_lost(today)),
  )

  parts.map(part => (copy part, due.get(part.part_id) else part.stock.due_as_lost(today)))
}

// What's on the site, so without the pieces that are waiting at the yard.
pub fn load_on_site(edit tx: Tx, site: Site) -> List<PartStock> {
  replay(read_records(edit tx, site), :counted_as_listed)
}

// What was on the site at that ticket's date and place in the day.
pub fn load_on_site_before(edit tx: Tx, site: Site, ticket: Ticket) -> List<PartStock> {
  var records = read_records(edit tx, site)
  records.live.retain(each => (each.date, turn_of(each)) < (ticket.date, turn_of(ticket)))
  earlier = Set.of(records.live.map(each => each.id))
  records.lines.retain(stored => earlier.has(stored.ticket_id))
  replay(records, :counted_as_listed)
}

fn read_records(edit tx: Tx, site: Site) -> Records {
  live = tx.all<Ticket>("select * from {access.live_tickets(site)}")
  lines = tx.all<StoredLine>("select * from {access.live_ticket_lines(site)}")
  batches = tx.all<StoredBatch>("select * from {access.batches(site)}")
  Records { live, lines, prices: Map.of(batches, stored => (stored.id, stored.prices)) }
}

// A count takes its pickup's place in the day, since that's when the pieces left.
fn turn_of(ticket: Ticket) -> Int { ticket.pickup_id else ticket.id }

// What to make of a pickup that the yard hasn't counted. Its pieces are billed as still out, but
// they've left the site. The last is like `counted_as_listed`, but doesn't take the driver's word
// that whatever a clearing didn't list is missing.
type Uncounted = still_out | counted_as_listed | leaves_nothing_behind

fn replay(records: Records, uncounted: Uncounted) -> List<PartStock> {
  Records { live, lines, prices } = records
  by_id = Map.of(live, ticket => (ticket.id, ticket))
  counted = Set.of(live.filter_map(ticket => ticket.pickup_id))

  var histories = Map<Int, History>()
  for stored in lines {
    ticket = by_id.get(stored.ticket_id) else panic("only the lines of live tickets are read")
    (day, pieces) = (calendar.day_of(ticket.date), stored.line.pieces)
    edit history = histories.get_or_insert(stored.line.part_id, History {})
    turn = turn_of(ticket)
    match ticket.kind {
      :delivery => {
        agreed = prices.get(stored.id) else panic("each line of a delivery is a batch")
        history.deliveries.push(Delivery { batch_id: stored.id, day, pieces, prices: agreed })
      }
      :notice => history.events.push(Event { day, turn, change: :notice(pieces) })
      :withdrawal | :failed_collection =>
        history.events.push(Event { day, turn, change: :cancelled(pieces) })
      :pickup if counted.has(ticket.id) => {}
      :pickup => match uncounted {
        :still_out => history.uncounted += pieces
        :counted_as_listed | :leaves_nothing_behind =>
          history.events.push(Event { day, turn, change: :returned(pieces, ticket.clears_site) })
      }
      :count => {
        pickup = by_id.get(turn) else panic("a pickup isn't voided while its count stands")
        history.events.push(Event { day, turn, change: :returned(pieces, pickup.clears_site) })
      }
      :write_off => history.events.push(Event { day, turn, change: :written_off(pieces) })
    }
  }

  // Nobody knows what a clearing left behind until it's counted.
  clearings = live
    .filter(
      ticket => ticket.clears_site and (counted.has(ticket.id) or uncounted is :counted_as_listed)
    )
    .map(ticket => Event { day: calendar.day_of(ticket.date), turn: ticket.id, change: :cleared })
    .sorted_by(event => (event.day, event.turn))

  var parts = histories.map((part_id, history) => PartStock {
    part_id,
    stock: stock.replay(
      history.deliveries,
      history.events + clearings_that_matter(clearings, history.deliveries),
    ),
    uncounted: history.uncounted,
  })

  parts.sort_by(part => part.part_id)
  parts
}

// Each clearing looks at every batch, and a site can have thousands. Only the first after a load
// can leave any more of it behind, and the collection list needs the last. They're given in order.
fn clearings_that_matter(clearings: [Event], deliveries: [Delivery]) -> List<Event> {
  if clearings.is_empty() { return [] }
  firsts = deliveries.map(load => clearings.partition_point(clearing => clearing.day <= load.day))
  Set.of(firsts + [clearings.size - 1]).filter_map(at => clearings.get(at))
}
