// The rules that the database itself keeps, whatever the server sends it.
import sql
import server/scenarios { move_clock }
import ../main { with_server }
import ../tickets { Kind }
import ./helpers { office, run_sql, start_job }

with main

fn is_refused(statements: [sql.Statement]) -> Bool {
  run_sql(statements) catch _ { return true }
  false
}

// Bills the first batch for a day, as an earlier version did.
fn bare_invoice() -> List<sql.Statement> {
  [
    "insert into invoice values (1, 1, '2027-02-01', 1, 1)",
    """
      insert into invoice_line (site_id, invoice_number, batch_id, charge, unit_price, quantity)
      values (1, 1, 1, 'daily', 1, 1)
      """,
  ]
}

fn bare_ticket(kind: Kind) -> sql.Statement {
  """
    with added as (
      insert into ticket (site_id, kind, date, recorded_by) values (1, {kind}, '2027-02-01', 1)
      returning id)
    insert into ticket_line (site_id, ticket_id, part_id, pieces) select 1, id, 1, 5 from added
    """
}

test "the database refuses to change an invoice, or to keep one that doesn't add up" {
  with_server(() => {
    job = start_job()
    _ = job.deliver("2027-02-01", [(job.tube, 10)])
    first = job.bill("2027-02-03")

    expect not is_refused(["update site set name = 'Renamed'"])
    expect is_refused(["update invoice set through = '2027-02-04'"])
    expect is_refused(["update invoice_line set charge = 'weekly'"])
    expect is_refused(["update invoice_part set name = 'Renamed'"])
    expect is_refused(["delete from invoice_part"])
    expect is_refused(["update batch set daily = 2"])
    expect is_refused(["delete from invoice_line"])
    expect is_refused([
      "delete from invoice_line",
      "delete from invoice_part",
      "delete from invoice",
    ])
    expect is_refused([
      "insert into invoice values (1, 2, '2027-02-04', 5, 1)",
      "insert into invoice_part values (1, 2, 1, 'Tube')",
    ])

    expect office().get("{job.site}/invoices/1").body == first.body
  })
}

test "the database refuses to add lines to an old invoice, even if they cancel out" {
  with_server(() => {
    job = start_job()
    _ = job.deliver("2027-02-01", [(job.tube, 10)])
    _ = job.bill("2027-02-03")
    move_clock(1s)

    expect is_refused([
      """
        insert into invoice_line (site_id, invoice_number, batch_id, charge, unit_price, quantity)
        values (1, 1, 1, 'weekly', 4, 3), (1, 1, 1, 'monthly', 12, -1)
        """,
    ])
  })
}

test "the database refuses an invoice that comes without names" {
  with_server(() => {
    job = start_job()
    _ = job.deliver("2027-02-01", [(job.tube, 1)])
    names: sql.Statement = "insert into invoice_part values (1, 1, 1, 'Tube')"
    expect is_refused(bare_invoice())
    expect not is_refused(bare_invoice() + [names])
  })
}

test "the database refuses any change to a ticket but voiding it once" {
  with_server(() => {
    job = start_job()
    _ = job.deliver("2027-02-01", [(job.tube, 10)])
    _ = job.pick_up("2027-02-08", [(job.tube, 4)])
    _ = job.void(job.count(2, []).int_at("id"))
    move_clock(1s)

    expect is_refused(["update ticket_line set pieces = 9 where id = 1"])
    expect is_refused(["delete from ticket_line where ticket_id = 2"])
    expect is_refused([
      """
        insert into ticket_line (site_id, ticket_id, part_id, pieces) values (1, 2, 2, 1)
        """,
    ])
    expect is_refused(["delete from batch"])
    expect is_refused(["delete from ticket where id = 3"])
    expect is_refused(["update ticket set date = '2027-02-02' where id = 1"])
    expect is_refused(["update ticket set voided_at = now() where id = 2"])
    expect is_refused(["update ticket set voided_by = 2 where id = 3"])
    expect is_refused(["update ticket set voided_at = null where id = 3"])
    expect is_refused([
      """
        update ticket set voided_at = now(), voided_by = 1, clears_site = true where id = 2
        """,
    ])
    expect not is_refused([
      """
        update ticket set voided_at = now(), voided_by = 1 where id = 2
        """,
    ])
  })
}

test "the database refuses a delivery that has no prices, and a new contractor for a site" {
  with_server(() => {
    _ = start_job()
    expect not is_refused([bare_ticket(:pickup)])
    expect is_refused([bare_ticket(:delivery)])
    expect is_refused(["update site set contractor_id = 1"])
  })
}
