// Recording a delivery, and correcting one.
import ../main { with_server }
import ./helpers { double_prices, office, start_job, start_old_job, summary, ticket_body }

with main

// ## Recording a delivery

test "a driver records a delivery, and the contractor sees its ticket" {
  with_server(() => {
    job = start_job()
    id = job.deliver(none, [(job.tube, 100), (job.board, 20)]).int_at("id")
    ticket = job.contractor.get("{job.site}/tickets/{id}")
    expect ticket.text_at("date") == "2027-03-01" and ticket.int_at("lines.1.pieces") == 20
    expect job.contractor.post("{job.site}/deliveries", ticket_body(none, [(job.tube, 1)])).status()
      == 403
  })
}

test "a delivery that makes no sense is refused, and leaves nothing behind" {
  with_server(() => {
    job = start_job()
    expect job.deliver("2027-03-02", [(job.tube, 1)]).text_at("code") == "future_date"
    expect job.deliver("0027-03-01", [(job.tube, 1)]).status() == 400
    expect job.deliver(none, []).text_at("code") == "no_lines"
    expect job.deliver(none, [(job.tube, 1), (job.tube, 2)]).text_at("code") == "repeated_part"
    expect job.deliver(none, [(job.tube, 1), (99, 1)]).text_at("code") == "unknown_part"
    expect job.driver.post("{job.site}/deliveries", `{"lines":[{"part_id":1,"pieces":0}]}`).status()
      == 400
    expect office().get("{job.site}/tickets").int_at("items.size") == 0
  })
}

test "a driver's retry doesn't deliver twice, even if a reply is lost" {
  with_server(() => {
    var job = start_job()
    job.driver = job.driver.with_header("idempotency-key", "docket 1")
    _ = simulate(only: [:lost_reply], () => job.deliver(none, [(job.tube, 5)]))
    expect job.deliver(none, [(job.tube, 5)]).status() == 201
    expect office().get("{job.site}/tickets").int_at("items.size") == 1
  })
}

// ## Correcting a delivery

test "a delivery that's entered again keeps its prices if it names the voided one" {
  (date, names_it, unbilled) = each(
    ("2026-06-01", true, "0.00"),
    ("2026-06-15", true, "-400.00"),
    ("2026-06-01", false, "1200.00"),
  )
  with_server(() => {
    job = start_old_job()
    all = [(job.tube, 100)]
    id = job.deliver("2026-06-01", all).int_at("id")
    job.bring_back("2026-06-29", all)
    expect job.bill("2026-06-30").json_at("total") == "1200.00"
    double_prices(job.tube)
    _ = job.void(id)

    reply = if names_it { job.deliver_priced_from(id, date, all) } else { job.deliver(date, all) }
    expect reply.status() == 201
    expect office().get("{job.site}/unbilled").json_at("total") == unbilled
  })
}

test "a delivery that's corrected twice still has its first prices" {
  with_server(() => {
    job = start_old_job()
    all = [(job.tube, 10)]
    var id = job.deliver("2026-06-01", all).int_at("id")
    double_prices(job.tube)
    for _ in 0..2 {
      _ = job.void(id)
      id = job.deliver_priced_from(id, "2026-06-01", all).int_at("id")
    }

    _ = job.write_off("2026-06-08", all)
    expect job.bill("2026-06-30").json_at("total") == "540.00"
  })
}

test "a delivery that's entered again goes after that day's others" {
  with_server(() => {
    job = start_old_job()
    load = [(job.tube, 100)]
    id = job.deliver("2026-06-01", load).int_at("id")
    double_prices(job.tube)
    _ = job.deliver("2026-06-01", load)
    job.bring_back("2026-06-08", load)
    expect job.bill("2026-06-28").json_at("total") == "2800.00"

    _ = job.void(id)
    _ = job.deliver_priced_from(id, "2026-06-01", load)
    expect job.bill("2026-06-28").json_at("total") == "-800.00"
  })
}

test "parts that weren't on the named delivery take today's prices, and it still stands" {
  with_server(() => {
    job = start_old_job()
    id = job.deliver("2026-06-01", [(job.tube, 10)]).int_at("id")
    for part_id in [job.tube, job.board] { double_prices(part_id) }
    both = [(job.tube, 10), (job.board, 10)]
    expect job.deliver_priced_from(id, "2026-06-01", both).status() == 201
    expect summary(job.bill("2026-06-01")) == "10 daily, 10 daily, 10 daily = 40.00"
  })
}

test "only the office names a delivery for its prices, and only one on the same site" {
  with_server(() => {
    (job, other) = (start_job(), start_job("bo"))
    lines = [(job.tube, 10)]
    id = job.deliver(none, lines).int_at("id")
    for named in [id, 99] {
      body = ticket_body(none, lines, prices_from: named)
      expect job.driver.post("{job.site}/deliveries", body).status() == 403
    }

    for named in [job.pick_up(none, lines), other.deliver(none, lines).int_at("id"), 99, 0, -1] {
      expect job.deliver_priced_from(named, none, lines).status() == 422
    }

    expect office().get("{job.site}/tickets").int_at("items.size") == 2
  })
}
