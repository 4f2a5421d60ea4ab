// Putting a mistake right by voiding its ticket.
import tasks
import ../main { with_server }
import ./helpers { office, start_job, start_june_job, start_old_job, summary }

with main

test "a voided delivery is credited in full, and its invoice stays as it was" {
  with_server(() => {
    job = start_job()
    id = job.deliver("2027-02-01", [(job.tube, 100)]).int_at("id")
    first = job.bill("2027-02-03")
    expect job.driver.post("{job.site}/tickets/{id}/void", "").status() == 403
    voided = job.void(id)
    expect voided.int_at("voided_by") == 1 and job.void(id).body == voided.body

    _ = job.deliver("2027-02-01", [(job.tube, 10)])
    expect summary(job.bill("2027-02-03")) == "30 daily, -300 daily = -270.00"
    expect office().get("{job.site}/invoices/1").body == first.body
  })
}

test "a pickup is counted again once its count is voided" {
  with_server(() => {
    job = start_job()
    _ = job.deliver("2027-02-01", [(job.tube, 10)])
    pickup_id = job.pick_up("2027-02-08", [(job.tube, 8)])
    count_id = job.count(pickup_id, [(job.tube, 80)]).int_at("id")
    expect job.void(pickup_id).text_at("code") == "already_counted"

    _ = job.void(count_id)
    expect job.stock(["out", "awaiting_count", "surplus"]) == [10, 8, 0]
    expect job.yard.get("/uncounted-pickups").int_at("items.0.id") == pickup_id
    count_again = job.count(pickup_id, [(job.tube, 8)]).int_at("id")
    expect job.stock(["out", "awaiting_count"]) == [2, 0]

    expect job.void(count_again).status() == 200 and job.void(pickup_id).status() == 200
    expect job.count(pickup_id, []).status() == 404
    expect job.yard.get("/uncounted-pickups").int_at("items.size") == 0
  })
}

test "a pickup that's voided as it's counted is either void or counted" {
  with_server(() => {
    job = start_job()
    id = job.pick_up(none, [(job.tube, 8)])
    statuses =
      tasks.map_index(2, i => (if i == 0 { job.void(id) } else { job.count(id, []) }).status())
    expect statuses == [200, 404] or statuses == [409, 201]
  })
}

test "a voided write-off is credited, and its pieces are back on rent" {
  with_server(() => {
    job = start_june_job(noticed: 0)
    id = job.write_off("2026-06-08", [(job.tube, 10)]).int_at("id")
    expect job.bill("2026-06-28").json_at("total") == "1620.00"
    _ = job.void(id)
    expect job.bill("2026-06-28").json_at("total") == "-420.00"
    expect job.stock(["out", "lost"]) == [100, 0]
  })
}

test "a voided delivery's returns move on to the next batch, and the rest are surplus" {
  with_server(() => {
    job = start_old_job()
    id = job.deliver("2026-06-01", [(job.tube, 100)]).int_at("id")
    _ = job.deliver("2026-06-08", [(job.tube, 100)])
    job.bring_back("2026-06-15", [(job.tube, 120)])
    expect job.bill("2026-06-15").json_at("total") == "1280.00"
    _ = job.void(id)
    expect job.bill("2026-06-15").json_at("total") == "-880.00"
    expect job.stock(["delivered", "returned", "surplus"]) == [100, 100, 20]
  })
}
