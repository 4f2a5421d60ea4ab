// What main.stet does to every request. The other tests of the whole server are in src/tests.
import sql
import server/scenarios
import server/test_db
import ./tests/helpers { office, start_june_job, ticket_body, with_token }

with main

test "a date in the address is refused, and not ignored" {
  with_server(() => {
    job = start_june_job(noticed: 0)
    expect office().post("{job.site}/invoices?through=2026-06-01", "\{}").status() == 400
    lines = ticket_body(none, [(job.tube, 100)])
    expect office().post("{job.site}/deliveries?date=2026-06-01", lines).status() == 400

    invoice = job.bill("2026-06-01")
    expect invoice.int_at("number") == 1 and invoice.json_at("total") == "100.00"
    page = office().get("{job.site}/tickets?limit=1")
    expect page.status() == 200 and page.body == office().get("{job.site}/tickets").body
    expect office().post("{job.site}/deliveries?", lines).status() == 201
  })
}

test "a write's query is refused before its token, and a misspelled field is refused too" {
  with_server(() => {
    job = start_june_job(noticed: 0)
    (stranger, path) =
      (with_token("nobody", "a token that belongs to nobody"), "{job.site}/invoices")
    reply = stranger.post("{path}?x=1", "\{}")
    expect reply.status() == 400 and reply.text_at("code") == "query_on_write"
    expect stranger.post(path, "\{}").status() == 401
    expect office().post(path, `{"thru": "2026-06-01"}`).status() == 400
    expect office().get(path).int_at("items.size") == 0
  })
}

test "a path that's unreadable or has no route is refused for that, with a query or without" {
  query = each("", "?x=1")
  with_server(() => {
    expect office().get("/sites/%zz{query}").status() == 400
    expect office().post("/nowhere{query}", "").status() == 404
    expect office().put("/sites{query}", "").status() == 405
  })
}

const all_that_is_saved: Sql = """
  select concat(account, part, site, ticket, invoice) from account, part, site, ticket, invoice
  order by 1
  """

// This finds each route by itself, so it covers those that are added later.
test "every write refuses any query and changes nothing, and no read minds one" {
  query = each("date=2026-06-01", "limit=1", "x", "=", "&", "%3F", "?")
  with_server(() => {
    job = start_june_job(noticed: 10)
    _ = job.bill("2026-06-01")
    before = test_db.rows(all_that_is_saved)
    for (method, pattern) in scenarios.served_routes() {
      for path in scenarios.fill_in_path(pattern, ["1", "2"]) {
        if method == "GET" {
          expect office().get("{path}?{query}").status() == office().get(path).status()
        } else {
          reply = office().call(method, "{path}?{query}", "\{}")
          expect (path, reply.status(), reply.contains("query_on_write")) == (path, 400, true)
        }
      }
    }

    expect test_db.rows(all_that_is_saved) == before
  })
}
