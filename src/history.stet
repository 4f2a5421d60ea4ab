// Reads a site's tickets, and works out the stock of each part from them.
//
// The one doubt in a history is a pickup that the yard hasn't counted. There's only the driver's
// word that its listed pieces have left the site, and, if it's a clearing, that any others are
// missing. There are three ways to take that word:
//
//                  Listed pieces  Others, after a clearing  Used for
//   `as_counted`   are still out  aren't missing            billing, reports, notices
//   `as_listed`    are back       are missing               collections, cancellations, write-offs
//   `due_as_lost`  are back       aren't missing            the figure of that name in a `Summary`
import sql { Row }
import server/db { Tx }
import ./access { Site }
import ./batch { Delivery }
import ./calendar { Day }
import ./money { Prices }
import ./stock { Change, Event, Loss, Stock, Tally }
import ./tickets { Ticket, TicketLine }

pub type History {
  parts: List<PartHistory>,  // Each part that's on any of the tickets, in the order of their ids.
  all_clearings: List<Event>,
  counted_clearings: List<Event>,
}

data PartHistory {
  part_id: Int,
  deliveries: List<Delivery> = [],
  events: List<Event> = [],
  listed_returns: List<Event> = [],  // What its uncounted pickups would be, if the yard agreed.
  awaiting_count: Size = 0,          // How many pieces those list.
}

// ## The ways to take an uncounted pickup

pub data PartStock { part_id: Int, stock: Stock }

const empty_stock = stock.replay([], [])

// A part that's on none of the tickets has an empty stock.
pub fn stock_of(parts: [PartStock], part_id: Int) -> read Stock {
  part = parts.first_where(each => each.part_id == part_id) else return empty_stock
  part.stock
}

// Only the yard's count returns pieces.
pub fn History.as_counted(self) -> List<PartStock> {
  @parts.map(part => PartStock { part_id: part.part_id, stock: @counted_stock(part) })
}

fn History.counted_stock(self, part: PartHistory) -> Stock {
  part.stock_with([], @counted_clearings)
}

// As if the yard had counted each pickup just as its driver listed it.
pub fn History.as_listed(self) -> List<PartStock> {
  @parts.map(part => PartStock {
    part_id: part.part_id,
    stock: part.stock_with(part.listed_returns, @all_clearings),
  })
}

// Pieces that are at the yard aren't lost, but nobody knows what a clearing left behind until it's
// counted. With none at the yard, that's the counted stock, which saves a second replay.
fn History.due_as_lost(self, part: PartHistory, counted: Stock, today: Day) -> Loss {
  if part.listed_returns.is_empty() { return counted.due_as_lost(today) }
  part.stock_with(part.listed_returns, @counted_clearings).due_as_lost(today)
}

// What the stock report says of a part. All but the last two figures are as counted.
pub data Summary {
  part_id: Int,
  tally: Tally,
  under_notice: Int,
  surplus: Int,
  awaiting_count: Int,
  due_as_lost: Loss,
}

pub fn History.summaries(self, today: Day) -> List<Summary> {
  @parts.map(part => {
    counted = @counted_stock(part)
    Summary {
      part_id: part.part_id,
      tally: counted.tally(),
      under_notice: counted.under_notice(),
      surplus: counted.surplus,
      awaiting_count: part.awaiting_count,
      due_as_lost: @due_as_lost(part, counted, today),
    }
  })
}

// A clearing shares a turn with the pieces that it returns. It goes last, so it takes effect after
// them.
fn PartHistory.stock_with(self, returns: [Event], clearings: [Event]) -> Stock {
  var events = copy @events
  events.extend(returns)
  events.extend(clearings_that_matter(clearings, @deliveries))
  stock.replay(@deliveries, events)
}

// Each clearing looks at every batch, and a site can have thousands. Only the first after a load
// can leave any more of it behind, and the collection list needs the last. They're given in order.
fn clearings_that_matter(clearings: [Event], deliveries: [Delivery]) -> List<Event> {
  if clearings.is_empty() { return [] }
  firsts = deliveries.map(load => clearings.partition_point(clearing => clearing.day <= load.day))
  Set.of(firsts + [clearings.size - 1]).filter_map(at => clearings.get(at))
}

// ## From tickets to a history

// All of the site's tickets that haven't been voided.
pub fn load(edit tx: Tx, site: Site) -> History { history_of(read_records(edit tx, site)) }

// All of them but that one.
pub fn load_without(edit tx: Tx, site: Site, ticket: Ticket) -> History {
  var records = read_records(edit tx, site)
  records.retain(each => each.id != ticket.id)
  history_of(records)
}

// Just those that come before that ticket's date and place in the day.
pub fn load_before(edit tx: Tx, site: Site, ticket: Ticket) -> History {
  var records = read_records(edit tx, site)
  records.retain(each => (each.date, turn_of(each)) < (ticket.date, turn_of(ticket)))
  history_of(records)
}

data StoredLine is Row { id: Int, ticket_id: Int, line: TicketLine }
data StoredBatch is Row { id: Int, prices: Prices }

// A site's live tickets, their lines, and each batch's prices.
data Records { live: List<Ticket>, lines: List<StoredLine>, prices: Map<Int, Prices> }

fn read_records(edit tx: Tx, site: Site) -> Records {
  live = tx.all<Ticket>("select * from {access.live_tickets(site)}")
  lines = tx.all<StoredLine>("select * from {access.live_ticket_lines(site)}")
  batches = tx.all<StoredBatch>("select * from {access.batches(site)}")
  Records { live, lines, prices: Map.of(batches, stored => (stored.id, stored.prices)) }
}

fn Records.retain(edit self, is_kept: fn(Ticket) -> Bool) {
  @live.retain(is_kept)
  kept = Set.of(@live.map(ticket => ticket.id))
  @lines.retain(stored => kept.has(stored.ticket_id))
}

fn history_of(records: Records) -> History {
  counted = Set.of(records.live.filter_map(ticket => ticket.pickup_id))
  all_clearings = records.live
    .filter(ticket => ticket.clears_site)
    .map(ticket => event_of(ticket, :cleared))
    .sorted_by(event => (event.day, event.turn))

  History {
    parts: split_by_part(records, counted),
    all_clearings,
    counted_clearings: all_clearings.filter(clearing => counted.has(clearing.turn)),
  }
}

// `counted` has the ids of the pickups that the yard has counted.
fn split_by_part(records: Records, counted: Set<Int>) -> List<PartHistory> {
  by_id = Map.of(records.live, ticket => (ticket.id, ticket))
  var parts = Map<Int, PartHistory>()
  for stored in records.lines {
    ticket = by_id.get(stored.ticket_id) else panic("only the lines of live tickets are read")
    TicketLine { part_id, pieces } = stored.line
    edit part = parts.get_or_insert(part_id, PartHistory { part_id })
    match ticket.kind {
      :delivery => {
        prices = records.prices.get(stored.id) else panic("each line of a delivery is a batch")
        day = calendar.day_of(ticket.date)
        part.deliveries.push(Delivery { batch_id: stored.id, day, pieces, prices })
      }
      :notice => part.events.push(event_of(ticket, :notice(pieces)))
      :withdrawal | :failed_collection => part.events.push(event_of(ticket, :cancelled(pieces)))
      :write_off => part.events.push(event_of(ticket, :written_off(pieces)))
      :count => {
        pickup =
          by_id.get(turn_of(ticket)) else panic("a pickup isn't voided while its count stands")
        part.events.push(event_of(ticket, :returned(pieces, pickup.clears_site)))
      }
      :pickup => if not counted.has(ticket.id) {
        part.listed_returns.push(event_of(ticket, :returned(pieces, ticket.clears_site)))
        part.awaiting_count += pieces
      }
    }
  }

  var in_order = parts.values()
  in_order.sort_by(part => part.part_id)
  in_order
}

fn event_of(ticket: Ticket, change: Change) -> Event {
  Event { day: calendar.day_of(ticket.date), turn: turn_of(ticket), change }
}

// A count takes its pickup's place in the day, since that's when the pieces left.
fn turn_of(ticket: Ticket) -> Int { ticket.pickup_id else ticket.id }
