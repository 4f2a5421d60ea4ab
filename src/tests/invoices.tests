// Issuing invoices.
import tasks
import server/scenarios { becomes_true }
import server/test_db
import ../main { with_server }
import ./helpers { office, start_job, start_old_job, summary }

with main

test "a job is billed from its first load to its last lost piece" {
  with_server(() => {
    job = start_old_job()
    _ = job.deliver("2027-01-04", [(job.tube, 100)])
    expect summary(job.bill("2027-01-06")) == "300 daily = 300.00"

    _ = job.deliver("2027-01-09", [(job.tube, 50)])
    expect summary(job.bill("2027-01-10")) == "-300 daily, 100 weekly, 100 daily = 200.00"

    // A notice changes nothing until its pieces are back.
    _ = job.backdate_notice("2027-01-18", [(job.tube, 150)])
    expect summary(job.bill("2027-01-31"))
      == "-100 weekly, 100 monthly, -100 daily, 50 monthly = 1300.00"

    // The first load was out for 14 days, and the second for 9. Two pieces stay on their month.
    job.bring_back("2027-02-02", [(job.tube, 148)])
    expect summary(job.bill("2027-02-02"))
      == "200 weekly, -100 monthly, 96 daily, 48 weekly, -48 monthly = -688.00"

    _ = job.write_off("2027-02-08", [(job.tube, 2)])
    due = "4 daily, 2 replacement = 104.00"
    expect summary(job.contractor.get("{job.site}/unbilled")) == due
    last = job.bill("2027-03-01")
    expect summary(last) == due and job.contractor.get("{job.site}/invoices/5").body == last.body
    expect last.text_at("lines.0.delivered_on") == "2027-01-09"

    // They turn up after all, so they're billed like the rest.
    job.bring_back(none, [(job.tube, 2)])
    expect summary(job.bill("2027-03-01")) == "2 weekly, -2 monthly, -2 replacement = -116.00"
    expect test_db.rows("select sum(total) from invoice")[0][0] == "1100.00"
  })
}

test "no day is billed twice, or before it has come" {
  with_server(() => {
    job = start_job()
    _ = job.deliver("2027-02-01", [(job.tube, 1)])
    expect job.bill("2027-01-31").text_at("code") == "nothing_to_bill"
    expect job.bill("2027-03-02").text_at("code") == "future_date"
    expect tasks.map_index(3, _ => job.bill("2027-02-03").status()).sorted() == [201, 409, 409]
    expect job.bill("2027-02-02").text_at("code") == "already_billed"
    expect job.contractor.get("{job.site}/invoices").int_at("items.size") == 1
  })
}

test "an invoice is issued whole and once, whatever fails" {
  set_time_limit(5m)
  with_server(() => {
    job = start_job()
    _ = job.deliver("2027-02-01", [(job.tube, 10), (job.board, 1)])
    _ = simulate(() => job.bill("2027-02-09"))
    expect becomes_true(5m, () => job.bill("2027-02-09").end is :status(409))
    expect summary(office().get("{job.site}/invoices/1"))
      == "20 daily, 10 weekly, 2 daily, 1 weekly = 66.00"
    expect office().get("{job.site}/invoices").int_at("items.size") == 1
  })
}
