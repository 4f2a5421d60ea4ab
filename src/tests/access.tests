// Who may do what, and what one contractor can learn of another.
import server/access_test { Customer }
import server/scenarios { Reply, anonymous }
import server/two_worlds
import ../access { Role }
import ../main { with_server }
import ./helpers { Job, add_person, add_site, office, run_sql, site_body, start_job, ticket_body }

with main

test "a contractor sees only their own sites, and staff see them all" {
  with_server(() => {
    (ann, bo, dev) =
      (add_person("ann", :contractor), add_person("bo", :contractor), add_person("dev", :driver))
    site = add_site("Mill Lane", ann)
    expect ann.client.get(site).text_at("name") == "Mill Lane"
    expect bo.client.get(site).status() == 404 and bo.client.get("/sites").int_at("items.size") == 0
    expect dev.client.get("/sites").int_at("items.size") == 1
    expect ann.client.post("/sites", site_body("Mine", ann.id)).status() == 403
    expect office().post("/sites", site_body("Depot", dev.id)).text_at("code")
      == "unknown_contractor"
  })
}

test "each role is refused the site's routes that aren't its own" {
  with_server(() => {
    job = start_job()
    routes: List<(Text, Text, List<Role>)> = [
      ("POST", "deliveries", [:driver]),
      ("POST", "pickups", [:driver]),
      ("POST", "pickups/1/count", [:yard]),
      ("POST", "notices", [:contractor]),
      ("POST", "withdrawals", [:contractor]),
      ("POST", "failed-collections", [:driver]),
      ("POST", "write-offs", []),
      ("POST", "tickets/1/void", []),
      ("POST", "invoices", []),
      ("GET", "invoices", [:contractor]),
      ("GET", "invoices/1", [:contractor]),
      ("GET", "unbilled", [:contractor]),
    ]

    for (role, client) in [
      (Role.contractor, job.contractor),
      (Role.driver, job.driver),
      (Role.yard, job.yard),
    ] {
      expect client.get("/stock").status() == 403
      for (method, path, allowed) in routes {
        url = "{job.site}/{path}"
        reply = if method == "GET" { client.get(url) } else { client.post(url, "\{}") }
        expect (reply.status() == 403) == not allowed.has(role)
      }
    }
  })
}

fn set_up_contractor(name: Str) -> Customer {
  job = start_job(name)
  _ = job.deliver("2027-02-01", [(job.tube, 1000)])
  _ = job.deliver(none, [(job.board, 1000)])
  _ = job.give_notice([(job.tube, 1)])
  _ = job.backdate_notice("2027-03-01", [(job.tube, 500), (job.board, 500)])
  _ = job.contractor.post("{job.site}/withdrawals", ticket_body(none, [(job.tube, 1)]))
  _ = job.fail_to_collect("2027-03-01", [(job.tube, 1), (job.board, 1)])
  job.bring_back(none, [(job.tube, 2)])
  _ = job.write_off(none, [(job.tube, 1)])
  _ = job.bill("2027-02-03")
  _ = job.bill("2027-02-10")
  _ = job.deliver("2027-02-01", [(job.tube, 1)])  // So there's something left to bill.
  for list in ["tickets", "invoices"] {
    first_page = job.contractor.get("{job.site}/{list}?limit=1")
    _ = job.contractor.get("{job.site}/{list}?after={first_page.text_at("next")}")
  }

  Customer {
    people: [job.contractor],
    staff: [office(), job.driver, job.yard],
    staff_only: [
      "/accounts/*",
      "POST /parts",
      "/parts/:id/prices",
      "/parts/:id/name",
      "POST /sites",
      "/stock",
      "/collections",
      "/uncounted-pickups",
      "/sites/:site/deliveries",
      "/sites/:site/pickups/*",
      "/sites/:site/failed-collections",
      "/sites/:site/write-offs",
      "/sites/:site/tickets/:id/void",
      "POST /sites/:site/invoices",
    ],
  }
}

// This finds each route by itself, and fails if one contractor can see or change another's data.
test "each route keeps contractors apart" {
  set_time_limit(10m)
  access_test.run(with_server, set_up_contractor, [
    :shared("GET /parts"),
    :shared_input("POST /sites/:site/notices", "lines.part_id"),
    :shared_input("POST /sites/:site/withdrawals", "lines.part_id"),
  ])
}

// Enters one ticket of each kind, leaves a pickup uncounted, and returns the invoice for them.
fn Job.work(self, since: Str, pieces: Int) -> Reply {
  _ = @deliver(since, [(@tube, pieces)])
  notice = ticket_body(none, [(@tube, pieces / 2)])
  keyed = @contractor.with_header("idempotency-key", "notice for {pieces}")
  expect keyed.post("{@site}/notices", notice).status() == 201
  one_tube = ticket_body(none, [(@tube, 1)])
  expect @contractor.post("{@site}/withdrawals", one_tube).status() == 201
  expect @driver.post("{@site}/failed-collections", one_tube).status() == 201
  @bring_back("2027-02-20", [(@tube, pieces / 4)])
  _ = @write_off("2027-02-21", [(@tube, pieces / 8)])
  _ = @pick_up(none, [(@tube, pieces / 16)])
  @bill("2027-02-25")
}

// All sites take their ids from the same counters, so the gaps in a contractor's ids show how much
// others have entered, as README.md says. This hides that, and nothing else.
fn skip_ids() {
  for counter in ["site_id_seq", "ticket_id_seq", "ticket_line_id_seq"] {
    run_sql(["select setval({counter}::text::regclass, 20)"])
  }
}

test "but for gaps in ids, a contractor can't tell that another has a site" {
  set_time_limit(10m)
  two_worlds.run(with_server, worlds => {
    bo = start_job("bo")
    ann = add_person("ann", :contractor)
    _ = bo.work("2027-02-02", 32)

    // She has the same parts, driver and yard as Bo, and uses a key that he'll use too.
    _ = worlds.secretly(owner: ann.client, outsiders: [bo.contractor, anonymous()], () => {
      Job { ..bo, site: add_site("Mill Lane", ann), contractor: ann.client }.work("2027-02-01", 80)
    })

    skip_ids()
    expect bo.give_notice([(bo.tube, 20)]).text_at("code") == "too_many"
    _ = bo.work("2027-02-03", 80)
    _ = bo.contractor.post("/sites/2/notices", ticket_body(none, [(bo.tube, 1)]))
    worlds.also_get(["/sites?limit=1"])
  })
}
