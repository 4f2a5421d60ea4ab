// Running invoices. Each brings a site's billing up to a date, and is never changed afterward.
import error
import format
import json { Json }
import sql { Row }
import time { Date }
import server/db { Page, Tx }
import server/http { Created }
import server/owned
import server/row
import server/row_ids { Id }
import server/verbs { Verbs }
import ./access { At, Customer, Editing, OfficeOnly, Parts, Site }
import ./billing { Charge, Line }
import ./calendar { WorkDate }
import ./history
import ./money { Money, Price }
import ./parts

pub fn add_routes(edit router: http.Router<Text>) {
  router.change("POST /sites/:site/invoices", issue)
  router.query("GET /sites/:site/invoices", list_invoices)
  router.query("GET /sites/:site/invoices/:number", show_invoice)
  router.query("GET /sites/:site/unbilled", show_unbilled)
}

// A site's invoices are numbered from 1. A total below zero is a credit.
data Invoice is Json, Row { number: Int, through: Date, issued_at: Moment, total: Money }
data FullInvoice is Json { invoice: format.Flat<Invoice>, lines: List<LineView> }

data NewInvoice is Json { through: WorkDate? = none }
data StoredLine is Row { site_id: Int, invoice_number: Int, line: Line }

fn issue(at: Editing<OfficeOnly>, edit tx: Tx, new: NewInvoice) -> Created<FullInvoice> {
  site = at.site
  through = calendar.today_or_earlier(new.through)
  last = tx.one<Invoice>("select * from {access.invoices(site)} order by number desc limit 1")
  if last is some(earlier) and through < earlier.through {
    fail error.conflict("The site has been billed past that date.", code: "already_billed")
  }

  lines = unbilled(edit tx, site, through)
  if lines.is_empty() {
    fail error.conflict("There's nothing to bill.", code: "nothing_to_bill")
  }

  number = (last?.number else 0) + 1
  invoice = row.required(tx.execute_one<Invoice>("""
    insert into {access.editable_invoices(site)} (site_id, number, through, total, issued_by)
    values ({site.id}, {number}, {through}, {billing.sum(lines)}, {site.caller_id}) returning *
    """))
  stored = lines.map(line => StoredLine { site_id: site.id, invoice_number: number, line })
  _ = tx.insert_all(access.editable_invoice_lines(site), stored)

  traced = trace_to_deliveries(edit tx, site, lines)
  names = store_present_names(edit tx, site, number, part_ids(traced))
  Created(FullInvoice { invoice: format.Flat(invoice), lines: describe(traced, names) })
}

fn unbilled(edit tx: Tx, site: Site, through: WorkDate) -> List<Line> {
  batches = history.load(edit tx, site).as_counted().flat_map(part => copy part.stock.batches)
  billed = tx.all<Line>("""
    select batch_id, charge, unit_price, sum(quantity)::bigint as quantity
    from {access.invoice_lines(site)} group by batch_id, charge, unit_price order by min(id)
    """)

  billing.lines_due(batches, billed, calendar.day_of(through))
}

fn list_invoices(at: At<Customer>, edit tx: Tx, paging: owned.Wanted<100>) -> Page<Invoice> {
  tx.page<Invoice>(access.invoices(at.site), "number", paging.page())
}

fn show_invoice(at: At<Customer>, edit tx: Tx, number: Int) -> FullInvoice {
  invoice =
    error.found(tx.one<Invoice>("select * from {access.invoices(at.site)} where number = {number}"))
  lines = tx.all<Line>(
    "select * from {access.invoice_lines(at.site)} where invoice_number = {number} order by id"
  )
  traced = trace_to_deliveries(edit tx, at.site, lines)
  names = stored_names(edit tx, at.site, number)
  FullInvoice { invoice: format.Flat(invoice), lines: describe(traced, names) }
}

data Unbilled is Json { through: Date, total: Money, lines: List<LineView> }

// What an invoice through today would say.
fn show_unbilled(at: At<Customer>, edit tx: Tx) -> Unbilled {
  through = calendar.today()
  lines = unbilled(edit tx, at.site, through)
  traced = trace_to_deliveries(edit tx, at.site, lines)
  names = parts.names(edit tx, part_ids(traced))
  Unbilled { through, total: billing.sum(lines), lines: describe(traced, names) }
}

// ## Showing lines

data Origin is Row { batch_id: Int, part_id: Int, delivered_on: Date }
data TracedLine { line: Line, origin: Origin }

fn trace_to_deliveries(edit tx: Tx, site: Site, lines: [Line]) -> List<TracedLine> {
  found = tx.all<Origin>("""
    select ticket_line.id as batch_id, ticket_line.part_id, ticket.date as delivered_on
    from {access.ticket_lines(site)}
    join {access.tickets(site)} on ticket.id = ticket_line.ticket_id
    where ticket.kind = 'delivery'
    """)
  origins = Map.of(found, origin => (origin.batch_id, origin))

  lines.map(line => TracedLine {
    line,
    origin: origins.get(line.item.batch_id) else panic("a batch is never deleted"),
  })
}

fn part_ids(lines: [TracedLine]) -> List<Int> {
  Set.of(lines.map(line => line.origin.part_id)).keys()
}

data LineView is Json {
  batch_id: Int,
  part_id: Id<Parts>,
  part: Text,
  delivered_on: Date,
  charge: Charge,
  quantity: Int,
  unit_price: Price,
  amount: Money,
}

fn describe(lines: [TracedLine], names: Names) -> List<LineView> {
  lines.map(traced => {
    TracedLine { line, origin } = traced
    LineView {
      batch_id: origin.batch_id,
      part_id: Id<Parts>(origin.part_id),
      part: names.get(origin.part_id) else panic("each line's part has a name"),
      delivered_on: origin.delivered_on,
      charge: line.item.charge,
      quantity: line.quantity,
      unit_price: line.item.unit_price,
      amount: line.amount(),
    }
  })
}

// ## The names that an invoice was issued with

// Each is under its part's id. A part can be renamed, so an invoice keeps its own copy of them.
type Names = Map<Int, Text>

data StoredName is Row { part_id: Int, name: Text }

fn store_present_names(edit tx: Tx, site: Site, number: Int, ids: [Int]) -> Names {
  proved require site.role is :office

  by_part(tx.execute_all<StoredName>("""
    insert into {access.editable_invoice_parts(site)} (site_id, invoice_number, part_id, name)
    select {site.id}, {number}, id, name from {access.parts()} where id = any({ids})
    returning *
    """))
}

fn stored_names(edit tx: Tx, site: Site, number: Int) -> Names {
  by_part(
    tx.all<StoredName>("select * from {access.invoice_parts(site)} where invoice_number = {number}")
  )
}

fn by_part(stored: [StoredName]) -> Names { Map.of(stored, each => (each.part_id, copy each.name)) }
