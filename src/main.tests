// Tests of the whole server. There are more in src/tests.
import sql
import tasks
import server/access_test { Customer }
import server/scenarios { Reply, anonymous, day, move_clock }
import server/test_db
import server/two_worlds
import ./tickets { Kind }
import ./tests/helpers {
  Job, add_part, add_person, add_site, office, run_sql, site_body, start_job, start_june_job,
  start_old_job, ticket_body,
}

with main

// ## Sites

test "a contractor sees only their own sites, and staff see them all" {
  with_server(() => {
    (ann, bo, dev) =
      (add_person("ann", :contractor), add_person("bo", :contractor), add_person("dev", :driver))
    site = add_site("Mill Lane", ann)
    expect ann.client.get(site).text_at("name") == "Mill Lane"
    expect bo.client.get(site).status() == 404 and bo.client.get("/sites").int_at("items.size") == 0
    expect dev.client.get("/sites").int_at("items.size") == 1
    expect ann.client.post("/sites", site_body("Mine", ann.id)).status() == 403
    expect office().post("/sites", site_body("Depot", dev.id)).text_at("code")
      == "unknown_contractor"
  })
}

// ## A query in the address

test "a date in the address is refused, and not ignored" {
  with_server(() => {
    job = start_june_job(noticed: 0)
    expect office().post("{job.site}/invoices?through=2026-06-01", "\{}").status() == 400
    lines = ticket_body(none, [(job.tube, 100)])
    expect office().post("{job.site}/deliveries?date=2026-06-01", lines).status() == 400

    invoice = job.bill("2026-06-01")
    expect invoice.int_at("number") == 1 and invoice.json_at("total") == "100.00"
    page = office().get("{job.site}/tickets?limit=1")
    expect page.status() == 200 and page.body == office().get("{job.site}/tickets").body
    expect office().post("{job.site}/deliveries?", lines).status() == 201
  })
}

test "a path that's unreadable or has no route is refused for that, with a query or without" {
  query = each("", "?x=1")
  with_server(() => {
    expect office().get("/sites/%zz{query}").status() == 400
    expect office().post("/nowhere{query}", "").status() == 404
    expect office().put("/sites{query}", "").status() == 405
  })
}

const all_that_is_saved: Sql = """
  select concat(account, part, site, ticket, invoice) from account, part, site, ticket, invoice
  order by 1
  """

// This finds each route by itself, so it covers those that are added later.
test "every write refuses any query and changes nothing, and no read minds one" {
  query = each("date=2026-06-01", "limit=1", "x", "=", "&", "%3F", "?")
  with_server(() => {
    job = start_june_job(noticed: 10)
    _ = job.bill("2026-06-01")
    before = test_db.rows(all_that_is_saved)
    for (method, pattern) in scenarios.served_routes() {
      for path in scenarios.fill_in_path(pattern, ["1", "2"]) {
        if method == "GET" {
          expect office().get("{path}?{query}").status() == office().get(path).status()
        } else {
          reply = office().call(method, "{path}?{query}", "\{}")
          expect (path, reply.status(), reply.contains("query_on_write")) == (path, 400, true)
        }
      }
    }

    expect test_db.rows(all_that_is_saved) == before
  })
}

// ## Rules that the database keeps

fn is_refused(statements: [sql.Statement]) -> Bool {
  run_sql(statements) catch _ { return true }
  false
}

test "the database refuses to change an invoice, or to keep one that doesn't add up" {
  with_server(() => {
    job = start_job()
    _ = job.deliver("2027-02-01", [(job.tube, 10)])
    first = job.bill("2027-02-03")

    expect not is_refused(["update site set name = 'Renamed'"])
    expect is_refused(["update invoice set through = '2027-02-04'"])
    expect is_refused(["update invoice_line set charge = 'weekly'"])
    expect is_refused(["update invoice_part set name = 'Renamed'"])
    expect is_refused(["delete from invoice_part"])
    expect is_refused(["update batch set daily = 2"])
    expect is_refused(["delete from invoice_line"])
    expect is_refused([
      "delete from invoice_line",
      "delete from invoice_part",
      "delete from invoice",
    ])
    expect is_refused([
      "insert into invoice values (1, 2, '2027-02-04', 5, 1)",
      "insert into invoice_part values (1, 2, 1, 'Tube')",
    ])

    expect office().get("{job.site}/invoices/1").body == first.body
  })
}

test "the database refuses to add lines to an old invoice, even if they cancel out" {
  with_server(() => {
    job = start_job()
    _ = job.deliver("2027-02-01", [(job.tube, 10)])
    _ = job.bill("2027-02-03")
    move_clock(1s)

    expect is_refused([
      """
        insert into invoice_line (site_id, invoice_number, batch_id, charge, unit_price, quantity)
        values (1, 1, 1, 'weekly', 4, 3), (1, 1, 1, 'monthly', 12, -1)
        """,
    ])
  })
}

// Bills the first batch for a day, as an earlier version did.
fn bare_invoice() -> List<sql.Statement> {
  [
    "insert into invoice values (1, 1, '2027-02-01', 1, 1)",
    """
      insert into invoice_line (site_id, invoice_number, batch_id, charge, unit_price, quantity)
      values (1, 1, 1, 'daily', 1, 1)
      """,
  ]
}

test "the database refuses an invoice that comes without names" {
  with_server(() => {
    job = start_job()
    _ = job.deliver("2027-02-01", [(job.tube, 1)])
    names: sql.Statement = "insert into invoice_part values (1, 1, 1, 'Tube')"
    expect is_refused(bare_invoice())
    expect not is_refused(bare_invoice() + [names])
  })
}

test "the database refuses any change to a ticket but voiding it once" {
  with_server(() => {
    job = start_job()
    _ = job.deliver("2027-02-01", [(job.tube, 10)])
    _ = job.pick_up("2027-02-08", [(job.tube, 4)])
    _ = job.void(job.count(2, []).int_at("id"))
    move_clock(1s)

    expect is_refused(["update ticket_line set pieces = 9 where id = 1"])
    expect is_refused(["delete from ticket_line where ticket_id = 2"])
    expect is_refused([
      """
        insert into ticket_line (site_id, ticket_id, part_id, pieces) values (1, 2, 2, 1)
        """,
    ])
    expect is_refused(["delete from batch"])
    expect is_refused(["delete from ticket where id = 3"])
    expect is_refused(["update ticket set date = '2027-02-02' where id = 1"])
    expect is_refused(["update ticket set voided_at = now() where id = 2"])
    expect is_refused(["update ticket set voided_by = 2 where id = 3"])
    expect is_refused(["update ticket set voided_at = null where id = 3"])
    expect is_refused([
      """
        update ticket set voided_at = now(), voided_by = 1, clears_site = true where id = 2
        """,
    ])
    expect not is_refused([
      """
        update ticket set voided_at = now(), voided_by = 1 where id = 2
        """,
    ])
  })
}

fn bare_ticket(kind: Kind) -> sql.Statement {
  """
    with added as (
      insert into ticket (site_id, kind, date, recorded_by) values (1, {kind}, '2027-02-01', 1)
      returning id)
    insert into ticket_line (site_id, ticket_id, part_id, pieces) select 1, id, 1, 5 from added
    """
}

test "the database refuses a delivery that has no prices, and a new contractor for a site" {
  with_server(() => {
    _ = start_job()
    expect not is_refused([bare_ticket(:pickup)])
    expect is_refused([bare_ticket(:delivery)])
    expect is_refused(["update site set contractor_id = 1"])
  })
}

// ## Limits

test "the dearest site that's allowed can be billed for a century, and credited" {
  with_server(() => {
    job = start_old_job()
    dearest = `{"daily":100000,"weekly":100000,"monthly":100000,"replacement":100000}`
    _ = office().put("/parts/{job.tube}/prices", dearest)
    ids = List.filled_by(10, _ => job.deliver("2000-01-01", [(job.tube, 1_000_000)]).int_at("id"))
    expect job.deliver(none, [(job.board, 1)]).text_at("code") == "site_full"

    move_clock(day * 26_603)
    expect job.bill("2099-12-31").json_at("total") == "1305000000000000.00"
    for id in ids { _ = job.void(id) }
    expect job.bill("2099-12-31").json_at("total") == "-1305000000000000.00"
  })
}

test "deliveries at once can't take a site past its quota" {
  with_server(() => {
    job = start_job()
    for _ in 0..9 { _ = job.deliver(none, [(job.tube, 1_000_000)]) }

    // This opens enough connections that none of the deliveries has a head start.
    _ = tasks.map_index(8, _ => job.deliver(none, []).status())
    statuses = tasks.map_index(3, _ => job.deliver(none, [(job.tube, 1_000_000)]).status())
    expect statuses.sorted() == [201, 409, 409]
  })
}

// Every way to enter a ticket of this kind, which has one line.
fn Job.enter(self, kind: Kind, by_office: Bool, pickup_id: Int) -> Reply {
  (path, sender) = match kind {
    :delivery => ("deliveries", @driver)
    :notice => ("notices", @contractor)
    :pickup => ("pickups", @driver)
    :count => ("pickups/{pickup_id}/count", @yard)
    :write_off => ("write-offs", office())
    :withdrawal => ("withdrawals", @contractor)
    :failed_collection => ("failed-collections", @driver)
  }

  client = if by_office { office() } else { sender }
  client.post("{@site}/{path}", ticket_body(none, [(@tube, 1)]))
}

// Puts pickups straight into the database, which is quicker than the route.
fn add_pickups(count: Int, lines_each: Int) {
  run_sql([
    """
      with added as (
        insert into ticket (site_id, kind, date, recorded_by)
        select 1, 'pickup', '2027-02-01', 1 from generate_series(1, {count}::bigint) returning id)
      insert into ticket_line (site_id, ticket_id, part_id, pieces)
      select 1, added.id, spare.id, 1
      from added, (select id from part order by id desc limit {lines_each}) spare
      """,
  ])
}

// The scripts show that a site of these sizes can be read and billed.
test "no ticket takes a site past its ceiling, and voiding one makes room for another" {
  set_time_limit(10m)
  ceiling = each("tickets", "lines")
  with_server(() => {
    job = start_job()
    _ = job.deliver("2027-02-01", [(job.tube, 10)])
    _ = job.give_notice([(job.tube, 5)])
    pickup_id = job.pick_up(none, [(job.tube, 1)])
    last_id = job.pick_up(none, [(job.tube, 1)])
    if ceiling == "tickets" {
      add_pickups(10_000 - 4, lines_each: 0)
    } else {
      for n in 0..25 { _ = add_part("Spare {n}") }
      add_pickups(100_000 / 25 - 1, lines_each: 25)
      add_pickups(1, lines_each: 25 - 4)
    }

    ways = Kind.all.flat_map(kind => [(kind, false), (kind, true)])
    for (kind, by_office) in ways {
      expect (kind, job.enter(kind, by_office, pickup_id).status()) == (kind, 409)
    }

    // The site is long past its quota, so it only takes what's needed to wind it up.
    _ = job.void(last_id)
    for (kind, by_office) in ways {
      reply = job.enter(kind, by_office, pickup_id)
      if kind is :delivery or (kind is :notice | :withdrawal and not by_office) {
        expect reply.text_at("code") == "site_full"
      } else {
        expect job.enter(:pickup, by_office, pickup_id).text_at("code") == "site_full"
        expect job.void(reply.int_at("id")).status() == 200
      }
    }
  })
}

// ## Who may do what

test "each role is refused the site's routes that aren't its own" {
  with_server(() => {
    job = start_job()
    routes: List<(Text, Text, List<Role>)> = [
      ("POST", "deliveries", [:driver]),
      ("POST", "pickups", [:driver]),
      ("POST", "pickups/1/count", [:yard]),
      ("POST", "notices", [:contractor]),
      ("POST", "withdrawals", [:contractor]),
      ("POST", "failed-collections", [:driver]),
      ("POST", "write-offs", []),
      ("POST", "tickets/1/void", []),
      ("POST", "invoices", []),
      ("GET", "invoices", [:contractor]),
      ("GET", "invoices/1", [:contractor]),
      ("GET", "unbilled", [:contractor]),
    ]

    for (role, client) in [
      (Role.contractor, job.contractor),
      (Role.driver, job.driver),
      (Role.yard, job.yard),
    ] {
      expect client.get("/stock").status() == 403
      for (method, path, allowed) in routes {
        url = "{job.site}/{path}"
        reply = if method == "GET" { client.get(url) } else { client.post(url, "\{}") }
        expect (reply.status() == 403) == not allowed.has(role)
      }
    }
  })
}

fn set_up_contractor(name: Str) -> Customer {
  job = start_job(name)
  _ = job.deliver("2027-02-01", [(job.tube, 1000)])
  _ = job.deliver(none, [(job.board, 1000)])
  _ = job.give_notice([(job.tube, 1)])
  _ = job.backdate_notice("2027-03-01", [(job.tube, 500), (job.board, 500)])
  _ = job.contractor.post("{job.site}/withdrawals", ticket_body(none, [(job.tube, 1)]))
  _ = job.fail_to_collect("2027-03-01", [(job.tube, 1), (job.board, 1)])
  job.bring_back(none, [(job.tube, 2)])
  _ = job.write_off(none, [(job.tube, 1)])
  _ = job.bill("2027-02-03")
  _ = job.bill("2027-02-10")
  _ = job.deliver("2027-02-01", [(job.tube, 1)])  // So there's something left to bill.
  for list in ["tickets", "invoices"] {
    first_page = job.contractor.get("{job.site}/{list}?limit=1")
    _ = job.contractor.get("{job.site}/{list}?after={first_page.text_at("next")}")
  }

  Customer {
    people: [job.contractor],
    staff: [office(), job.driver, job.yard],
    staff_only: [
      "/accounts/*",
      "POST /parts",
      "/parts/:id/prices",
      "/parts/:id/name",
      "POST /sites",
      "/stock",
      "/collections",
      "/uncounted-pickups",
      "/sites/:site/deliveries",
      "/sites/:site/pickups/*",
      "/sites/:site/failed-collections",
      "/sites/:site/write-offs",
      "/sites/:site/tickets/:id/void",
      "POST /sites/:site/invoices",
    ],
  }
}

// This finds each route by itself, and fails if one contractor can see or change another's data.
test "each route keeps contractors apart" {
  set_time_limit(10m)
  access_test.run(with_server, set_up_contractor, [
    :shared("GET /parts"),
    :shared_input("POST /sites/:site/notices", "lines.part_id"),
    :shared_input("POST /sites/:site/withdrawals", "lines.part_id"),
  ])
}

// Enters one ticket of each kind, leaves a pickup uncounted, and returns the invoice for them.
fn Job.work(self, since: Str, pieces: Int) -> Reply {
  _ = @deliver(since, [(@tube, pieces)])
  notice = ticket_body(none, [(@tube, pieces / 2)])
  keyed = @contractor.with_header("idempotency-key", "notice for {pieces}")
  expect keyed.post("{@site}/notices", notice).status() == 201
  one_tube = ticket_body(none, [(@tube, 1)])
  expect @contractor.post("{@site}/withdrawals", one_tube).status() == 201
  expect @driver.post("{@site}/failed-collections", one_tube).status() == 201
  @bring_back("2027-02-20", [(@tube, pieces / 4)])
  _ = @write_off("2027-02-21", [(@tube, pieces / 8)])
  _ = @pick_up(none, [(@tube, pieces / 16)])
  @bill("2027-02-25")
}

// All sites take their ids from the same counters, so the gaps in a contractor's ids show how much
// others have entered, as README.md says. This hides that, and nothing else.
fn skip_ids() {
  for counter in ["site_id_seq", "ticket_id_seq", "ticket_line_id_seq"] {
    run_sql(["select setval({counter}::text::regclass, 20)"])
  }
}

test "but for gaps in ids, a contractor can't tell that another has a site" {
  set_time_limit(10m)
  two_worlds.run(with_server, worlds => {
    bo = start_job("bo")
    ann = add_person("ann", :contractor)
    _ = bo.work("2027-02-02", 32)

    // She has the same parts, driver and yard as Bo, and uses a key that he'll use too.
    _ = worlds.secretly(owner: ann.client, outsiders: [bo.contractor, anonymous()], () => {
      Job { ..bo, site: add_site("Mill Lane", ann), contractor: ann.client }.work("2027-02-01", 80)
    })

    skip_ids()
    expect bo.give_notice([(bo.tube, 20)]).text_at("code") == "too_many"
    _ = bo.work("2027-02-03", 80)
    _ = bo.contractor.post("/sites/2/notices", ticket_body(none, [(bo.tube, 1)]))
    worlds.also_get(["/sites?limit=1"])
  })
}
