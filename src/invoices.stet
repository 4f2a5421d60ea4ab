// Running invoices. Each brings a site's billing up to a date, and is never changed afterward.
import error
import format
import json { Json }
import sql { Row }
import time { Date }
import server/db { Page, Tx }
import server/http { Created }
import server/owned
import server/row
import server/row_ids { Id }
import server/verbs { Verbs }
import ./access { At, Customer, Editing, OfficeOnly, Parts, Site }
import ./billing { Charge, Line }
import ./calendar { WorkDate }
import ./history
import ./money { Money, Price }

pub fn add_routes(edit router: http.Router<Text>) {
  router.change("POST /sites/:site/invoices", issue)
  router.query("GET /sites/:site/invoices", list_invoices)
  router.query("GET /sites/:site/invoices/:number", show_invoice)
  router.query("GET /sites/:site/unbilled", show_unbilled)
}

// A site's invoices are numbered from 1. A total below zero is a credit.
data Invoice is Json, Row { number: Int, through: Date, issued_at: Moment, total: Money }
data FullInvoice is Json { invoice: format.Flat<Invoice>, lines: List<LineView> }

data NewInvoice is Json { through: WorkDate? = none }
data StoredLine is Row { site_id: Int, invoice_number: Int, line: Line }

// An invoice keeps the names that it was issued with, since a part can be renamed.
data StoredPart is Row { site_id: Int, invoice_number: Int, part_id: Id<Parts>, name: Text }

fn issue(at: Editing<OfficeOnly>, edit tx: Tx, new: NewInvoice) -> Created<FullInvoice> {
  site = at.site
  through = calendar.today_or_earlier(new.through)
  last = tx.one<Invoice>("select * from {access.invoices(site)} order by number desc limit 1")
  if last is some(earlier) and through < earlier.through {
    fail error.conflict("The site has been billed past that date.", code: "already_billed")
  }

  lines = unbilled(edit tx, site, through)
  if lines.is_empty() {
    fail error.conflict("There's nothing to bill.", code: "nothing_to_bill")
  }

  number = (last?.number else 0) + 1
  invoice = row.required(tx.execute_one<Invoice>("""
    insert into {access.editable_invoices(site)} (site_id, number, through, total, issued_by)
    values ({site.id}, {number}, {through}, {billing.sum(lines)}, {site.caller_id}) returning *
    """))
  stored = lines.map(line => StoredLine { site_id: site.id, invoice_number: number, line })
  _ = tx.insert_all(access.editable_invoice_lines(site), stored)

  views = describe(edit tx, site, lines)
  names = Map.of(views, view => (view.batch.value.part_id, view.batch.value.part))
  _ = tx.insert_all(
    access.editable_invoice_parts(site),
    names.map((part_id, name) => StoredPart {
      site_id: site.id,
      invoice_number: number,
      part_id,
      name,
    }),
  )

  Created(FullInvoice { invoice: format.Flat(invoice), lines: views })
}

fn unbilled(edit tx: Tx, site: Site, through: WorkDate) -> List<Line> {
  batches = history.load(edit tx, site).as_counted().flat_map(part => copy part.stock.batches)
  billed = tx.all<Line>("""
    select batch_id, charge, unit_price, sum(quantity)::bigint as quantity
    from {access.invoice_lines(site)} group by batch_id, charge, unit_price order by min(id)
    """)

  billing.lines_due(batches, billed, calendar.day_of(through))
}

fn list_invoices(at: At<Customer>, edit tx: Tx, paging: owned.Wanted<100>) -> Page<Invoice> {
  tx.page<Invoice>(access.invoices(at.site), "number", paging.page())
}

fn show_invoice(at: At<Customer>, edit tx: Tx, number: Int) -> FullInvoice {
  invoice =
    error.found(tx.one<Invoice>("select * from {access.invoices(at.site)} where number = {number}"))
  lines = tx.all<Line>(
    "select * from {access.invoice_lines(at.site)} where invoice_number = {number} order by id"
  )
  stored = tx.all<StoredPart>(
    "select * from {access.invoice_parts(at.site)} where invoice_number = {number}"
  )
  names = Map.of(stored, part => (part.part_id, copy part.name))

  var views = describe(edit tx, at.site, lines)
  for edit view in views {
    edit label = view.batch.value
    label.part = names.get(label.part_id) else panic("an invoice names each of its parts")
  }

  FullInvoice { invoice: format.Flat(invoice), lines: views }
}

data Unbilled is Json { through: Date, total: Money, lines: List<LineView> }

// What an invoice through today would say.
fn show_unbilled(at: At<Customer>, edit tx: Tx) -> Unbilled {
  through = calendar.today()
  lines = unbilled(edit tx, at.site, through)
  Unbilled { through, total: billing.sum(lines), lines: describe(edit tx, at.site, lines) }
}

data BatchLabel is Json, Row { batch_id: Int, part_id: Id<Parts>, part: Text, delivered_on: Date }

data LineView is Json {
  batch: format.Flat<BatchLabel>,
  charge: Charge,
  quantity: Int,
  unit_price: Price,
  amount: Money,
}

// Gives each part its present name.
fn describe(edit tx: Tx, site: Site, lines: [Line]) -> List<LineView> {
  found = tx.all<BatchLabel>("""
    select ticket_line.id as batch_id, part.id as part_id, part.name as part, ticket.date as delivered_on
    from {access.ticket_lines(site)}
    join {access.tickets(site)} on ticket.id = ticket_line.ticket_id
    join {access.parts()} on part.id = ticket_line.part_id
    where ticket.kind = 'delivery'
    """)
  labels = Map.of(found, label => (label.batch_id, copy label))

  lines.map(line => LineView {
    batch: format.Flat(labels.get(line.item.batch_id) else panic("a batch is never deleted")),
    charge: line.item.charge,
    quantity: line.quantity,
    unit_price: line.item.unit_price,
    amount: line.amount(),
  })
}
