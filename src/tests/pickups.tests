// Pickups, the yard's counts, and what they do to the stock.
import tasks
import ../main { with_server }
import ./helpers { office, start_job, ticket_body }

with main

test "a pickup waits for the yard, whose count takes the pickup's date" {
  with_server(() => {
    job = start_job()
    delivery_id = job.deliver("2027-02-01", [(job.tube, 10)]).int_at("id")
    pickup_id = job.pick_up("2027-02-10", [(job.tube, 10)])
    expect job.yard.get("/uncounted-pickups").int_at("items.0.id") == pickup_id
    expect job.contractor.get("/uncounted-pickups").status() == 403

    expect job.count(delivery_id, []).status() == 404
    expect job.driver.post("{job.site}/pickups/{pickup_id}/count", ticket_body(none, [])).status()
      == 403
    expect job.count(pickup_id, [(job.tube, 9)]).text_at("date") == "2027-02-10"
    expect job.count(pickup_id, [(job.tube, 9)]).text_at("code") == "already_counted"
    expect job.yard.get("/uncounted-pickups").int_at("items.size") == 0
  })
}

test "when two people count a pickup at once, only one count is kept" {
  with_server(() => {
    job = start_job()
    pickup_id = job.pick_up(none, [(job.tube, 10)])
    statuses = tasks.map_index(2, _ => job.count(pickup_id, [(job.tube, 10)]).status())
    expect statuses.sorted() == [201, 409]
  })
}

test "pieces are out until the yard counts them, and its number is the one that's used" {
  with_server(() => {
    job = start_job()
    _ = job.deliver("2027-02-01", [(job.tube, 100)])
    pickup_id = job.pick_up("2027-02-10", [(job.tube, 40)])
    expect job.stock(["delivered", "returned", "out", "awaiting_count"]) == [100, 0, 100, 40]

    _ = job.count(pickup_id, [(job.tube, 38), (job.board, 2)])
    expect job.stock(["delivered", "returned", "out", "awaiting_count"]) == [100, 38, 62, 0]
    expect office().get("{job.site}/stock").int_at("parts.1.surplus") == 2
  })
}

test "a return is matched again when an older delivery is entered late" {
  with_server(() => {
    job = start_job()
    _ = job.deliver("2027-02-05", [(job.tube, 10)])
    job.bring_back("2027-02-10", [(job.tube, 12)])
    expect job.stock(["returned", "out", "surplus"]) == [10, 0, 2]

    _ = job.deliver("2027-02-01", [(job.tube, 8)])
    expect job.stock(["returned", "out", "surplus"]) == [12, 6, 0]
    reply = job.contractor.get("{job.site}/batches")
    expect reply.text_at("batches.0.delivered_on") == "2027-02-01"
    expect reply.json_at("batches.1.lots")
      == `[{"pieces":4,"status":"returned","rent_stopped_on":"2027-02-10"},{"pieces":6,"status":"out"}]`
  })
}
