// A slow, plain model of the rules in NOTES.md and README.md, for tests to compare the program
// with. It follows each piece by itself, and uses the program's types but none of its code.
import ./batch { Fate }
import ./calendar { Day }
import ./money { Money, Prices }
import ./stock { Change }
import ./tickets { Kind }

// ## One part's pieces

pub data Piece {
  batch_id: Int,
  came: Day,
  notice_on: Day? = none,
  fate: Fate = :out,
  is_left: Bool = false,
}

fn Piece.is_missing(self, day: Day) -> Bool {
  @fate is :out and (@is_left or (@notice_on is some(given) and day - given >= 28))
}

fn first_piece(pieces: [Piece], day: Day, fits: fn(Piece) -> Bool) -> Int? {
  pieces.find_where(piece => piece.came <= day and fits(piece))
}

fn next_back(pieces: [Piece], day: Day, clears_site: Bool) -> Int? {
  if clears_site {
    return first_piece(pieces, day, piece => piece.fate is :out)
      else first_piece(pieces, day, piece => piece.fate is :lost(_))
  }

  first_piece(pieces, day, piece => piece.fate is :out and piece.notice_on is not none)
    else first_piece(pieces, day, piece => piece.fate is :lost(_) and piece.notice_on is not none)
    else first_piece(pieces, day, piece => piece.fate is :out and piece.notice_on is none)
    else first_piece(pieces, day, piece => piece.fate is :lost(_) and piece.notice_on is none)
}

// The latest notice goes first, and within it the newest delivery.
fn next_cancelled(pieces: [Piece]) -> Int? {
  latest = try pieces.filter(piece => piece.fate is :out).filter_map(piece => piece.notice_on).max()
  pieces.find_last_where(piece => piece.fate is :out and piece.notice_on == latest)
}

// Returns how many pieces were surplus.
pub fn step(edit pieces: List<Piece>, day: Day, change: Change) -> Int {
  var surplus = 0
  match change {
    :notice(count) => for _ in 0..count {
      at = first_piece(pieces, day, piece => piece.fate is :out and piece.notice_on is none)
        else break
      pieces[at].notice_on = day
    }
    :cancelled(count) => for _ in 0..count {
      at = next_cancelled(pieces) else break
      pieces[at].notice_on = none
    }
    :returned(count, clears_site) => for _ in 0..count {
      if next_back(pieces, day, clears_site) is some(at) {
        pieces[at].fate = :returned(if pieces[at].fate is :lost(since) { since } else { day })
      } else {
        surplus += 1
      }
    }
    :written_off(count) => for _ in 0..count {
      missing = first_piece(pieces, day, piece => piece.is_missing(day))
      in_use = first_piece(pieces, day, piece => piece.fate is :out and piece.notice_on is none)
      any_out = first_piece(pieces, day, piece => piece.fate is :out)
      if (missing else in_use else any_out) is some(at) { pieces[at].fate = :lost(day) }
    }
    :cleared => for edit piece in pieces {
      if piece.came < day and piece.fate is :out { piece.is_left = true }
    }
  }

  surplus
}

// The first day that isn't charged, unless it's the day that the piece came.
pub fn Piece.rent_stopped_on(self) -> Day? {
  match @fate {
    :out => none
    :returned(day) => if @notice_on is some(given) and given < day { given } else { day }
    :lost(day) => day
  }
}

// Tries every mix of periods.
fn cheapest(prices: Prices, days: Int) -> Money {
  var best: List<Money> = [0]
  for n in 1..=days {
    by_day = best[n - 1] + prices.daily
    by_week = best[max(n - 7, 0)] + prices.weekly
    by_month = best[max(n - 28, 0)] + prices.monthly
    best.push(min(by_day, min(by_week, by_month)))
  }

  best[days]
}

fn Piece.owed(self, prices: Prices, through: Day) -> Money {
  var days = 0
  for day in @came..=through {
    if day == @came or day < (@rent_stopped_on() else day + 1) { days += 1 }
  }

  is_lost = @fate is :lost(day) and day <= through
  cheapest(prices, days) + if is_lost { prices.replacement } else { 0 }
}

// ## A site's tickets

pub data Ticket {
  id: Int = 0,
  kind: Kind,
  day: Day,
  lines: List<(Int, Int)>,   // Each is a part and its pieces.
  prices: Map<Int, Prices>,  // What a delivery's parts go out at.
  clears_site: Bool = false,
  pickup_id: Int? = none,
  prices_from: Int? = none,
}

fn Ticket.pieces(self, part_id: Int) -> Int {
  @lines.sum(((listed, pieces)) => if listed == part_id { pieces } else { 0 })
}

// The parts that were on the named delivery take its prices, and the others keep today's.
pub fn Ticket.priced_from(self, named: Ticket) -> Ticket {
  var prices = copy @prices
  for part_id, agreed in named.prices {
    if named.pieces(part_id) > 0 { prices[part_id] = agreed }
  }

  Ticket { ..self, prices, prices_from: named.id }
}

// What's on record for a site, in the order that it was entered. A voided ticket is just removed.
pub data Site { tickets: List<Ticket> = [] }

pub fn Site.count_of(self, pickup_id: Int) -> read Ticket? {
  @tickets.first_where(ticket => ticket.pickup_id == pickup_id)
}

pub fn Site.lists(self, part_id: Int) -> Bool { @tickets.any(ticket => ticket.pieces(part_id) > 0) }

pub data Part {
  pieces: List<Piece> = [],
  cancelled: List<Piece> = [],  // A copy of a piece, as it was, for each time it lost its notice.
  surplus: Int = 0,
  uncounted: Int = 0,
}

// `unconfirmed` has the ids of any clearings that are to leave nothing behind.
pub fn Site.part(self, part_id: Int, unconfirmed: [Int] = []) -> Part {
  var part = Part {}
  for ticket in @tickets.sorted_by(each => (each.day, each.kind is not :delivery)) {
    (day, listed) = (ticket.day, ticket.pieces(part_id))
    match ticket.kind {
      :delivery => part.pieces.grow_by(listed, Piece { batch_id: ticket.id, came: day })
      :notice => if listed > 0 { _ = step(edit part.pieces, day, :notice(listed)) }
      :withdrawal | :failed_collection => for _ in 0..listed {
        part.cancelled.push(part.pieces[next_cancelled(part.pieces) else break])
        _ = step(edit part.pieces, day, :cancelled(1))
      }
      :write_off => if listed > 0 { _ = step(edit part.pieces, day, :written_off(listed)) }
      :pickup => if @count_of(ticket.id) is some(count) {
        counted = count.pieces(part_id)
        if counted > 0 {
          part.surplus += step(edit part.pieces, day, :returned(counted, ticket.clears_site))
        }

        if ticket.clears_site and not unconfirmed.has(ticket.id) {
          _ = step(edit part.pieces, day, :cleared)
        }
      } else {
        part.uncounted += listed
      }
      :count => {}  // It's taken with its pickup.
    }
  }

  part
}

pub fn Site.uncounted(self) -> List<Ticket> {
  @tickets.filter(ticket => ticket.kind is :pickup and @count_of(ticket.id) is none)
}

// As if the yard had counted just what the driver listed, for each pickup that it hasn't counted.
fn Site.as_listed(self) -> Site {
  counts = @uncounted().map(pickup => Ticket { ..pickup, kind: :count, pickup_id: pickup.id })
  Site { tickets: @tickets + counts }
}

fn Part.under_notice(self) -> List<Piece> {
  @pieces.filter(piece => piece.fate is :out and piece.notice_on is not none)
}

// The notice date of each piece that's to be collected.
pub fn Site.to_collect(self, part_id: Int) -> List<Day> {
  @as_listed().part(part_id).under_notice().filter_map(piece => {
    given = try piece.notice_on
    is_new = @tickets.all(ticket => not ticket.clears_site or ticket.day < given)
    if is_new or not piece.is_left { some(given) } else { none }
  })
}

// As listed, but a clearing leaves nothing behind until it really is counted.
pub fn Site.due_as_lost(self, part_id: Int, today: Day) -> List<Piece> {
  part = @as_listed().part(part_id, unconfirmed: @uncounted().map(pickup => pickup.id))
  part.pieces.filter(piece => piece.is_missing(today))
}

// Pieces whose notice was cancelled still count toward it.
fn gain(before: Part, after: Part, fits: fn(Piece) -> Bool) -> Int {
  (after.pieces + after.cancelled).count(fits) - (before.pieces + before.cancelled).count(fits)
}

// A notice or a write-off is accepted only if it has its pieces on its own day, and at least that
// many more end up under notice, or lost. A cancellation only needs its pieces on its own day.
pub fn Site.accepts(self, ticket: Ticket) -> Bool {
  site = if ticket.kind is :write_off { @as_listed() } else { self }
  with_ticket = Site { tickets: site.tickets + [ticket] }
  until_then = Site { tickets: site.tickets.filter(each => each.day <= ticket.day) }
  ticket.lines.all(((part_id, pieces)) => {
    (before, after) = (site.part(part_id), with_ticket.part(part_id))
    out_then = until_then.part(part_id).pieces.filter(piece => piece.fate is :out)
    match ticket.kind {
      :notice => gain(before, after, piece => piece.notice_on == ticket.day) == pieces
        and gain(before, after, piece => piece.notice_on is not none) >= pieces
      :write_off =>
        out_then.size >= pieces and gain(before, after, piece => piece.fate is :lost(_)) >= pieces
      :withdrawal | :failed_collection =>
        until_then.as_listed().part(part_id).under_notice().size >= pieces
      :delivery | :pickup | :count => true
    }
  })
}

pub fn Site.prices(self, part_id: Int, piece: Piece) -> Prices {
  delivery = @tickets.first_where(ticket => ticket.id == piece.batch_id) else panic("it came")
  delivery.prices.get(part_id) else panic("each part has prices")
}

pub fn Site.owed(self, part_id: Int, through: Day) -> Money {
  @part(part_id).pieces.sum(piece => piece.owed(@prices(part_id, piece), through))
}
