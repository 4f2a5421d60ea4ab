// Which dates each role may give a ticket.
import ../main { with_server, with_server_in }
import ./helpers { Job, add_person, office, start_job, start_june_job, ticket_body }

with main

test "today is the yard's date, and not UTC's" {
  with_server_in("Pacific/Honolulu", () => {
    job = start_job()
    expect job.deliver(none, [(job.tube, 1)]).text_at("date") == "2027-02-28"
  })
}

test "a driver dates a ticket at most 28 days before the yard's today" {
  (zone, oldest, too_old) =
    each(("UTC", "2027-02-01", "2027-01-31"), ("Pacific/Honolulu", "2027-01-31", "2027-01-30"))
  with_server_in(zone, () => {
    job = start_job()
    for path in ["{job.site}/deliveries", "{job.site}/pickups"] {
      for date in [too_old, "2026-03-01"] {
        reply = job.driver.post(path, ticket_body(date, [(job.tube, 100)]))
        expect reply.status() == 403 and reply.text_at("code") == "backdated"
      }

      expect job.driver.post(path, ticket_body(oldest, [(job.tube, 1)])).status() == 201
    }

    expect office().get("{job.site}/tickets").int_at("items.size") == 2
  })
}

test "anyone in the office enters older tickets, and the yard counts a pickup of any age" {
  with_server(() => {
    job = Job { ..start_job(), driver: add_person("clerk", :office).client }
    expect job.deliver("2000-01-01", [(job.tube, 10)]).status() == 201
    job.bring_back("2026-03-01", [(job.tube, 10)])
    expect job.stock(["returned"]) == [10]
  })
}

test "only the office backdates a notice" {
  with_server(() => {
    job = start_job()
    _ = job.deliver("2027-02-01", [(job.tube, 10)])
    body = ticket_body("2027-02-28", [(job.tube, 10)])
    expect job.contractor.post("{job.site}/notices", body).text_at("code") == "backdated"
    expect office().post("{job.site}/notices", body).status() == 201
  })
}

test "a notice is refused for its date before its lines are looked at" {
  with_server(() => {
    job = start_june_job(noticed: 0)
    path = "{job.site}/notices"
    yesterday = job.contractor.post(path, ticket_body("2027-02-28", []))
    expect yesterday.status() == 403 and yesterday.text_at("code") == "backdated"
    today = job.contractor.post(path, ticket_body("2027-03-01", []))
    expect today.status() == 422 and today.text_at("code") == "no_lines"
    tomorrow = job.contractor.post(path, ticket_body("2027-03-02", [(job.tube, 1)]))
    expect tomorrow.status() == 422 and tomorrow.text_at("code") == "future_date"
  })
}

test "a contractor or a driver cancels a notice only as of today" {
  with_server(() => {
    job = start_job()
    _ = job.deliver("2027-02-01", [(job.tube, 100)])
    _ = job.backdate_notice("2027-02-08", [(job.tube, 100)])
    one = [(job.tube, 1)]
    for (sender, path, kind) in [
      (job.contractor, "{job.site}/withdrawals", "withdrawal"),
      (job.driver, "{job.site}/failed-collections", "failed_collection"),
    ] {
      reply = sender.post(path, ticket_body(none, one))
      expect reply.status() == 201 and reply.text_at("kind") == kind
      expect job.contractor.get("{job.site}/tickets/{reply.int_at("id")}").body == reply.body
      expect sender.post(path, ticket_body("2027-03-01", one)).status() == 201

      late = sender.post(path, ticket_body("2027-02-28", one))
      expect late.status() == 403 and late.text_at("code") == "backdated"
      expect sender.post(path, ticket_body("2027-03-02", one)).text_at("code") == "future_date"
      expect sender.post(path, ticket_body(none, [])).text_at("code") == "no_lines"
    }

    bo = add_person("bo", :contractor).client
    expect bo.post("{job.site}/withdrawals", ticket_body(none, one)).status() == 404
    expect job.stock(["under_notice"]) == [96]
  })
}

test "a refusal for a date says what only the office can do" {
  with_server(() => {
    job = start_job()
    body = ticket_body("2027-01-01", [(job.tube, 1)])
    expect job.driver.post("{job.site}/pickups", body).text_at("error")
      == "Only the office can enter a delivery or a pickup that's more than 28 days old."
    expect job.contractor.post("{job.site}/notices", body).text_at("error")
      == "Only the office can give a notice an earlier date."
    expect job.contractor.post("{job.site}/withdrawals", body).text_at("error")
      == "Only the office can cancel a notice as of an earlier date."
  })
}
