// The only two things that are done to a ticket: it's recorded, and it may later be voided.
import error
import format
import sql { Row }
import server/db { Tx }
import server/http
import server/row
import server/verbs { Verbs }
import ./access { Editing, OfficeOnly, Role, Site }
import ./backdating
import ./calendar { WorkDate }
import ./capacity
import ./tickets { FullTicket, Kind, Ticket, TicketLine }

pub fn add_routes(edit router: http.Router<Text>) {
  router.change("POST /sites/:site/tickets/:id/void", void)
}

pub data Draft {
  kind: Kind,
  date: WorkDate,
  lines: List<TicketLine>,
  clears_site: Bool = false,
  pickup_id: Int? = none,
}

data StoredLine is Row { site_id: Int, ticket_id: Int, line: TicketLine }

// The routes' callers are checked against this, so a new route can't let the wrong role in.
pub spec fn may_record(role: Role, kind: Kind) -> Bool {
  role is :office or match kind {
    :delivery | :pickup | :failed_collection => role is :driver
    :count => role is :yard
    :notice | :withdrawal => role is :contractor
    :write_off => false
  }
}

pub fn record(edit tx: Tx, site: Site, draft: Draft) -> FullTicket {
  proved require may_record(site.role, draft.kind)

  // Only the office enters a delivery or a pickup that's more than 28 days old.
  claim before access.editable_tickets(_) {
    if draft.kind is :delivery | :pickup and site.role is not :office {
      last calendar.today returned today and today.day_number() - draft.date.day_number() <= 28
    }
  }

  // Only the office gives or cancels a notice as of an earlier day.
  claim before access.editable_tickets(_) {
    if draft.kind is :notice | :withdrawal | :failed_collection and site.role is not :office {
      last calendar.today returned today and draft.date.day_number() >= today.day_number()
    }
  }

  backdating.check_date(site, draft.kind, draft.date)
  check_lines(edit tx, draft)

  ticket = row.required(tx.execute_one<Ticket>("""
    insert into {access.editable_tickets(site)} (site_id, kind, date, clears_site, pickup_id, recorded_by)
    values ({site.id}, {draft.kind}, {draft.date}, {draft.clears_site}, {draft.pickup_id}, {site.caller_id})
    returning *
    """))
  stored = draft.lines.map(line => StoredLine { site_id: site.id, ticket_id: ticket.id, line })
  _ = tx.insert_all(access.ticket_lines(site), stored)

  // A refusal rolls the ticket back.
  capacity.check_room(edit tx, site, draft.kind)

  FullTicket { ticket: format.Flat(ticket), lines: draft.lines }
}

fn check_lines(edit tx: Tx, draft: Draft) {
  // A driver may find nothing left on a site, and the yard nothing of ours on a truck.
  may_be_empty = draft.clears_site or draft.kind is :count
  if draft.lines.is_empty() and not may_be_empty {
    fail error.new(422, "List at least one part.", code: "no_lines")
  }

  part_ids = draft.lines.map(line => line.part_id)
  if Set.of(part_ids).size < part_ids.size {
    fail error.new(422, "List each part only once.", code: "repeated_part")
  }

  known = Set.of(tx.all<Int>("select id from {access.parts()} where id = any({part_ids})"))
  if part_ids.first_where(id => not known.has(id)) is some(id) {
    fail error.new(422, "There's no part {id}.", code: "unknown_part")
  }
}

// A mistake is put right by voiding its ticket and entering another. The ticket stays on record.
fn void(at: Editing<OfficeOnly>, edit tx: Tx, id: Int) -> Ticket {
  ticket = error.found(tx.find<Ticket>(access.tickets(at.site), id))
  if ticket.voided_at is not none { return ticket }
  if tickets.is_counted(edit tx, at.site, id) {
    fail error.conflict("Void this pickup's count first.", code: "already_counted")
  }

  row.required(tx.execute_one<Ticket>("""
    update {access.editable_tickets(at.site)} set voided_by = {at.site.caller_id}, voided_at = now()
    where id = {id} returning *
    """))
}
