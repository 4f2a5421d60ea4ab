// A ticket is the record of one thing that happened on a site, with a line for each part.
import error
import format
import json { Json }
import sql { Row }
import server/db { Page, Tx }
import server/http
import server/owned
import server/row
import server/verbs { Verbs }
import ./access { AnyRole, At, Editing, OfficeOnly, Role, Site }
import ./batch { Pieces }
import ./calendar { WorkDate }

pub fn add_routes(edit router: http.Router<Text>) {
  router.query("GET /sites/:site/tickets", list_tickets)
  router.query("GET /sites/:site/tickets/:id", show_ticket)
  router.change("POST /sites/:site/tickets/:id/void", void)
}

pub type Kind = delivery | notice | pickup | count | write_off | withdrawal | failed_collection
pub Kind is Json
pub Kind is Row

pub data TicketLine is Json, Row { part_id: Int, pieces: Pieces }
pub type TicketLines = List<TicketLine> where it.size <= 500

pub data Ticket is Json, Row {
  id: Int,
  kind: Kind,
  date: WorkDate,
  clears_site: Bool,
  pickup_id: Int?,  // The pickup that a count is of.
  recorded_by: Int,
  recorded_at: Moment,
  voided_by: Int?,
  voided_at: Moment?,
}

pub data FullTicket is Json { ticket: format.Flat<Ticket>, lines: List<TicketLine> }

fn list_tickets(at: At<AnyRole>, edit tx: Tx, paging: owned.Wanted<100>) -> Page<Ticket> {
  tx.page<Ticket>(access.tickets(at.site), "id", paging.page())
}

fn show_ticket(at: At<AnyRole>, edit tx: Tx, id: Int) -> FullTicket {
  ticket = error.found(tx.find<Ticket>(access.tickets(at.site), id))
  lines = tx.all<TicketLine>(
    "select * from {access.ticket_lines(at.site)} where ticket_id = {id} order by id"
  )
  FullTicket { ticket: format.Flat(ticket), lines }
}

// A mistake is put right by voiding its ticket and entering another. The ticket stays on record.
fn void(at: Editing<OfficeOnly>, edit tx: Tx, id: Int) -> Ticket {
  ticket = error.found(tx.find<Ticket>(access.tickets(at.site), id))
  if ticket.voided_at is not none { return ticket }
  if is_counted(edit tx, at.site, id) {
    fail error.conflict("Void this pickup's count first.", code: "already_counted")
  }

  row.required(tx.execute_one<Ticket>("""
    update {access.editable_tickets(at.site)} set voided_by = {at.site.caller_id}, voided_at = now()
    where id = {id} returning *
    """))
}

pub fn is_counted(edit tx: Tx, site: Site, pickup_id: Int) -> Bool {
  tx.one<Int>("select id from {access.live_tickets(site)} where pickup_id = {pickup_id}")
    is not none
}

pub data Draft {
  kind: Kind,
  date: WorkDate,
  lines: List<TicketLine>,
  clears_site: Bool = false,
  pickup_id: Int? = none,
}

data StoredLine is Row { site_id: Int, ticket_id: Int, line: TicketLine }

// The routes' callers are checked against this, so a new route can't let the wrong role in.
pub spec fn may_record(role: Role, kind: Kind) -> Bool {
  role is :office or match kind {
    :delivery | :pickup | :failed_collection => role is :driver
    :count => role is :yard
    :notice | :withdrawal => role is :contractor
    :write_off => false
  }
}

pub fn record(edit tx: Tx, site: Site, draft: Draft) -> FullTicket {
  proved require may_record(site.role, draft.kind)

  // Only the office enters a delivery or a pickup that's more than 28 days old.
  claim before access.editable_tickets(_) {
    if draft.kind is :delivery | :pickup and site.role is not :office {
      last calendar.today returned today and today.day_number() - draft.date.day_number() <= 28
    }
  }

  // Only the office cancels a notice as of an earlier day.
  claim before access.editable_tickets(_) {
    if draft.kind is :withdrawal | :failed_collection and site.role is not :office {
      last calendar.today returned today and draft.date.day_number() >= today.day_number()
    }
  }

  check_age(site, draft)
  check_lines(edit tx, draft)

  ticket = row.required(tx.execute_one<Ticket>("""
    insert into {access.editable_tickets(site)} (site_id, kind, date, clears_site, pickup_id, recorded_by)
    values ({site.id}, {draft.kind}, {draft.date}, {draft.clears_site}, {draft.pickup_id}, {site.caller_id})
    returning *
    """))
  stored = draft.lines.map(line => StoredLine { site_id: site.id, ticket_id: ticket.id, line })
  _ = tx.insert_all(access.ticket_lines(site), stored)

  // A refusal rolls the ticket back.
  if not winds_up(site, draft.kind) { check_quota(edit tx, site) }
  check_ceiling(edit tx, site)

  FullTicket { ticket: format.Flat(ticket), lines: draft.lines }
}

const max_days_late = 28

// A count has its pickup's date, so the yard may enter one however old that is.
fn check_age(site: Site, draft: Draft) {
  if site.is_office() { return }
  days_late = calendar.day_of(calendar.today()) - calendar.day_of(draft.date)
  if draft.kind is :withdrawal | :failed_collection and days_late > 0 {
    fail error.new(
      403,
      "Only the office can cancel a notice as of an earlier date.",
      code: "backdated",
    )
  }

  if draft.kind is :delivery | :pickup and days_late > max_days_late {
    fail error.new(
      403,
      "Only the office can enter a delivery or a pickup that's more than {max_days_late} days old.",
      code: "backdated",
    )
  }
}

fn check_lines(edit tx: Tx, draft: Draft) {
  // A driver may find nothing left on a site, and the yard nothing of ours on a truck.
  may_be_empty = draft.clears_site or draft.kind is :count
  if draft.lines.is_empty() and not may_be_empty {
    fail error.new(422, "List at least one part.", code: "no_lines")
  }

  part_ids = draft.lines.map(line => line.part_id)
  if Set.of(part_ids).size < part_ids.size {
    fail error.new(422, "List each part only once.", code: "repeated_part")
  }

  known = Set.of(tx.all<Int>("select id from {access.parts()} where id = any({part_ids})"))
  if part_ids.first_where(id => not known.has(id)) is some(id) {
    fail error.new(422, "There's no part {id}.", code: "unknown_part")
  }
}

// ## How large a site can get

// A site that has used its quota is full. The last limit keeps its total within a Money, at the
// highest price for a century. Voided tickets count, since their batches may still be credited.
const max_tickets = 5_000
const max_lines = 50_000
const max_delivered = 10_000_000

// What a full site still takes.
fn winds_up(site: Site, kind: Kind) -> Bool {
  match kind {
    :delivery => false
    :notice | :withdrawal => site.is_office()
    :pickup | :count | :write_off | :failed_collection => true
  }
}

data Usage is Row { tickets: Int, lines: Int, delivered: Int }

fn check_quota(edit tx: Tx, site: Site) {
  used = row.required(tx.one<Usage>("""
    select
      (select count(*) from {access.tickets(site)}) as tickets,
      count(*) as lines,
      coalesce(sum(pieces) filter (
        where ticket_id in (select id from {access.tickets(site)} where kind = 'delivery')
      ), 0)::bigint as delivered
    from {access.ticket_lines(site)}
    """))

  if used.tickets > max_tickets or used.lines > max_lines or used.delivered > max_delivered {
    fail error.conflict(
      "This site is full. Ask the office to carry on under a new one.",
      code: "site_full",
    )
  }
}

// No ticket takes a site past these, so its history can always be replayed. They leave a full site
// as much again to be wound up in. Voided tickets aren't replayed, so they don't count.
const max_live_tickets = 2 * max_tickets
const max_live_lines = 2 * max_lines

data LiveSize is Row { tickets: Int, lines: Int }

fn check_ceiling(edit tx: Tx, site: Site) {
  live = row.required(tx.one<LiveSize>("""
    select (select count(*) from {access.live_tickets(site)}) as tickets, count(*) as lines
    from {access.live_ticket_lines(site)}
    """))

  if live.tickets > max_live_tickets or live.lines > max_live_lines {
    fail error.conflict(
      "This site has no room for that ticket. Ask the office to void some others.",
      code: "site_full",
    )
  }
}
