// What the stock lists as due as lost.
import server/scenarios { day, move_clock }
import ../main { with_server }
import ./helpers { office, start_job, start_june_job }

with main

// ## After a notice

test "pieces are due as lost 28 days after their notice, unless they're waiting at the yard" {
  with_server(() => {
    job = start_job()
    _ = job.deliver("2027-02-01", [(job.tube, 100), (job.board, 5)])
    job.bring_back(none, [(job.board, 5)])
    _ = job.give_notice([(job.tube, 30)])
    move_clock(day * 27)
    expect job.stock(["due_as_lost.pieces"]) == [0]
    move_clock(day)
    expect job.stock(["due_as_lost.pieces"]) == [30]

    _ = job.pick_up(none, [(job.tube, 26)])
    overview = office().get("/stock")
    expect overview.int_at("items.0.parts.size") == 1
    expect overview.json_at("items.0.parts.0.due_as_lost") == `{"pieces":4,"value":200.00}`
  })
}

test "pieces that get notice after an uncounted pickup fall due as lost" {
  with_server(() => {
    job = start_job()
    _ = job.deliver("2027-02-18", [(job.tube, 100)])
    _ = job.pick_up("2027-02-28", [(job.tube, 60)])
    _ = job.give_notice([(job.tube, 40)])
    move_clock(day * 27)
    expect job.due_as_lost() == "0 for 0.00"
    move_clock(day)
    expect job.due_as_lost() == "40 for 2000.00"
  })
}

test "a count that agrees with the driver leaves the same pieces due as lost" {
  with_server(() => {
    job = start_june_job(noticed: 0)
    pickup_id = job.pick_up("2026-06-11", [(job.tube, 60)])
    _ = job.backdate_notice("2026-06-12", [(job.tube, 40)])
    expect job.stock(["returned", "out", "awaiting_count"]) == [0, 100, 60]
    expect job.due_as_lost() == "40 for 2000.00"
    expect office().get("/stock").int_at("items.0.parts.0.due_as_lost.pieces") == 40

    _ = job.count(pickup_id, [(job.tube, 60)])
    expect job.stock(["returned", "out", "awaiting_count"]) == [60, 40, 0]
    expect job.due_as_lost() == "40 for 2000.00"
  })
}

// ## After a clearing

test "what a clearing leaves behind is due as lost, once it's counted" {
  with_server(() => {
    job = start_job()
    _ = job.deliver("2027-02-01", [(job.tube, 3), (job.board, 5)])
    pickup_id = job.pick_up_last("2027-02-20", [])
    _ = job.deliver("2027-02-20", [(job.tube, 50)])
    expect job.stock(["due_as_lost.pieces"]) == [0]
    _ = job.count(pickup_id, [(job.board, 5)])
    expect job.stock(["out", "due_as_lost.pieces"]) == [53, 3]

    expect job.write_off(none, [(job.tube, 3)]).status() == 201
    expect job.stock(["out", "lost", "due_as_lost.pieces"]) == [50, 3, 0]
  })
}

test "a clearing makes nothing due as lost until it's counted" {
  with_server(() => {
    job = start_june_job(noticed: 0)
    pickup_id = job.pick_up_last("2026-06-15", [(job.tube, 90)])
    expect job.due_as_lost() == "0 for 0.00"
    _ = job.count(pickup_id, [(job.tube, 90)])
    expect job.due_as_lost() == "10 for 500.00"
  })
}

test "what a clearing left behind drops off the lost list when a later load comes back" {
  (is_written_off, clears_site, lost_and_due) =
    each((false, false, [0, 0]), (true, false, [10, 0]), (false, true, [0, 10]))
  with_server(() => {
    job = start_june_job(noticed: 0)
    job.clear("2026-06-15", [(job.tube, 90)])
    if is_written_off { _ = job.write_off("2026-06-16", [(job.tube, 10)]) }

    later = [(job.tube, 50)]
    _ = job.deliver("2026-07-01", later)
    if clears_site { job.clear("2026-07-10", later) } else { job.bring_back("2026-07-10", later) }
    expect job.stock(["lost", "due_as_lost.pieces"]) == lost_and_due
  })
}
