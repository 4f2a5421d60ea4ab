// How large a site can get. Past its quota it takes only the tickets that wind it up, and past its
// ceiling it takes none.
import error
import sql { Row }
import server/db { Tx }
import server/row
import ./access { Site }
import ./tickets { Kind }

// Call this once the new ticket has been inserted, so that it's included.
pub fn check_room(edit tx: Tx, site: Site, kind: Kind) {
  if not winds_up(site, kind) { check_quota(edit tx, site) }
  check_ceiling(edit tx, site)
}

// ## The quota

// A site that has used its quota is full. The last limit keeps its total within a Money, at the
// highest price for a century. Voided tickets count, since their batches may still be credited.
const quota_tickets = 5_000
const quota_lines = 50_000
const quota_pieces_delivered = 10_000_000

// What a full site still takes.
fn winds_up(site: Site, kind: Kind) -> Bool {
  match kind {
    :delivery => false
    :notice | :withdrawal => site.is_office()
    :pickup | :count | :write_off | :failed_collection => true
  }
}

data Usage is Row { tickets: Int, lines: Int, delivered: Int }

fn check_quota(edit tx: Tx, site: Site) {
  used = row.required(tx.one<Usage>("""
    select
      (select count(*) from {access.tickets(site)}) as tickets,
      count(*) as lines,
      coalesce(sum(pieces) filter (
        where ticket_id in (select id from {access.tickets(site)} where kind = 'delivery')
      ), 0)::bigint as delivered
    from {access.ticket_lines(site)}
    """))

  if used.tickets > quota_tickets
      or used.lines > quota_lines
      or used.delivered > quota_pieces_delivered {
    fail error.conflict(
      "This site is full. Ask the office to carry on under a new one.",
      code: "site_full",
    )
  }
}

// ## The ceiling

// No ticket takes a site past these, so its history can always be replayed. They leave a full site
// as much again to be wound up in. Voided tickets aren't replayed, so they don't count.
const ceiling_tickets = 2 * quota_tickets
const ceiling_lines = 2 * quota_lines

data LiveSize is Row { tickets: Int, lines: Int }

fn check_ceiling(edit tx: Tx, site: Site) {
  live = row.required(tx.one<LiveSize>("""
    select (select count(*) from {access.live_tickets(site)}) as tickets, count(*) as lines
    from {access.live_ticket_lines(site)}
    """))

  if live.tickets > ceiling_tickets or live.lines > ceiling_lines {
    fail error.conflict(
      "This site has no room for that ticket. Ask the office to void some others.",
      code: "site_full",
    )
  }
}
