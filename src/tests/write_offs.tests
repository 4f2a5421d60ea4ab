// Writing pieces off as lost.
import json
import tasks
import ../main { with_server }
import ../money { Money, Prices }
import ./helpers { Job, is_too_many, office, start_job, start_june_job, start_old_job }

with main

fn Job.outcome(self) -> Text {
  [returned, lost, out] = @stock(["returned", "lost", "out"]) else panic("three were asked for")
  "{returned} returned, {lost} lost, {out} out, {@bill("2026-07-26").json_at("total")}"
}

// ## Which write-offs are refused

test "pieces that came back, or are waiting for their count, can't be written off" {
  with_server(() => {
    job = start_job()
    _ = job.deliver("2027-02-01", [(job.tube, 10)])
    job.bring_back("2027-02-10", [(job.tube, 5)])
    _ = job.pick_up("2027-02-20", [(job.tube, 3)])
    expect job.write_off(none, [(job.tube, 3)]).contains("Only 2 of part {job.tube}")
    expect job.write_off("2027-02-05", [(job.tube, 3)]).text_at("code") == "too_many"
    expect job.write_off("2027-01-05", [(job.tube, 1)]).text_at("code") == "too_many"
    expect tasks.map_index(2, _ => job.write_off(none, [(job.tube, 2)]).status()).sorted()
      == [201, 409]
    expect job.stock(["delivered", "returned", "lost", "out"]) == [10, 5, 2, 3]
  })
}

test "a write-off that's entered late is refused if its pieces have come back" {
  with_server(() => {
    job = start_june_job(noticed: 10)
    job.bring_back("2026-07-13", [(job.tube, 10)])
    reply = job.write_off("2026-07-06", [(job.tube, 10)])
    expect reply.status() == 409 and reply.text_at("code") == "too_many"
    expect job.outcome() == "10 returned, 0 lost, 90 out, 2200.00"
  })
}

test "a late write-off needs its pieces on its own date, even if it keeps a later one's lost" {
  with_server(() => {
    job = start_june_job(noticed: 10)
    _ = job.deliver("2026-06-15", [(job.tube, 50)])
    _ = job.write_off("2026-07-06", [(job.tube, 10)])
    job.bring_back("2026-07-13", [(job.tube, 10)])
    expect job.write_off("2026-06-02", [(job.tube, 101)]).contains("Only 100 of part")
    expect job.write_off("2026-06-02", [(job.tube, 100)]).status() == 201
  })
}

test "a late write-off that would leave fewer pieces lost is refused" {
  with_server(() => {
    job = start_june_job(noticed: 0)
    _ = job.write_off("2026-06-02", [(job.tube, 90)])
    _ = job.backdate_notice("2026-06-08", [(job.tube, 10)])
    job.clear("2026-06-10", [(job.tube, 10)])
    _ = job.deliver("2026-06-15", [(job.tube, 50)])
    job.bring_back("2026-07-13", [(job.tube, 10)])
    expect job.write_off("2026-06-09", [(job.tube, 10)]).contains("Only 0 of part")
  })
}

// ## While a pickup waits for its count

test "a late write-off can't take pieces that are at the yard, even if another load came later" {
  with_server(() => {
    job = start_june_job(noticed: 0)
    all = [(job.tube, 100)]
    pickup_id = job.pick_up("2026-06-29", all)
    _ = job.deliver("2026-07-01", all)
    expect is_too_many(job.write_off("2026-06-30", all))
    expect job.bill("2026-06-30").json_at("total") == "1400.00"
    expect job.write_off("2026-07-01", all).status() == 201

    _ = job.count(pickup_id, all)
    expect job.stock(["returned", "lost", "out"]) == [100, 100, 0]
  })
}

test "a late write-off can't take pieces that a driver has since picked up" {
  with_server(() => {
    job = start_june_job(noticed: 40)
    _ = job.pick_up("2026-08-03", [(job.tube, 40)])
    expect is_too_many(job.write_off("2026-07-31", [(job.tube, 40)]))
    expect is_too_many(job.write_off("2026-08-03", [(job.tube, 61)]))
    expect job.write_off("2026-08-03", [(job.tube, 60)]).status() == 201
  })
}

test "an uncounted clearing has left nothing behind for a later write-off to take" {
  with_server(() => {
    job = start_june_job(noticed: 100)
    pickup_id = job.pick_up_last("2026-06-15", [(job.tube, 90)])
    _ = job.deliver("2026-06-20", [(job.tube, 50)])
    expect job.write_off("2026-06-21", [(job.tube, 10)]).status() == 201
    expect job.due_as_lost() == "10 for 500.00"
    _ = job.count(pickup_id, [(job.tube, 90)])
    expect job.due_as_lost() == "0 for 0.00"
  })
}

test "a write-off that's billed before the yard's count comes to the listed value after it" {
  with_server(() => {
    job = start_old_job()
    for replacement in [Money.units(80_00), Money.units(50_00)] {
      prices = Prices { daily: 0, weekly: 0, monthly: 0, replacement }
      _ = office().put("/parts/{job.tube}/prices", json.encode(prices))
      _ = job.deliver("2027-01-04", [(job.tube, 5)])
    }

    _ = job.backdate_notice("2027-01-05", [(job.tube, 10)])
    pickup_id = job.pick_up("2027-02-20", [(job.tube, 5)])
    expect office().get("{job.site}/stock").json_at("parts.0.due_as_lost")
      == `{"pieces":5,"value":250.00}`

    _ = job.write_off(none, [(job.tube, 5)])
    expect job.bill("2027-03-01").json_at("total") == "400.00"
    _ = job.count(pickup_id, [(job.tube, 5)])
    expect job.bill("2027-03-01").json_at("total") == "-150.00"
  })
}

// ## Written-off pieces that come back

test "written-off pieces that had notice come back ahead of those in use" {
  was_billed = each(false, true)
  with_server(() => {
    job = start_june_job(noticed: 10)
    _ = job.write_off("2026-07-06", [(job.tube, 10)])
    if was_billed { expect job.bill("2026-07-12").json_at("total") == "2460.00" }

    job.bring_back("2026-07-13", [(job.tube, 10)])
    total = if was_billed { "-260.00" } else { "2200.00" }
    expect job.outcome() == "10 returned, 0 lost, 90 out, {total}"
  })
}

test "a count takes pieces with notice before those without, and of each, those that are out first" {
  (noticed, written_off, noticed_later, counted, outcome) = each(
    (10, 10, 20, 23, "23 returned, 7 lost, 70 out, 2494.00"),
    (60, 60, 0, 65, "65 returned, 0 lost, 35 out, 1180.00"),
    (0, 10, 0, 10, "10 returned, 10 lost, 80 out, 2780.00"),
  )
  with_server(() => {
    job = start_june_job(noticed)
    _ = job.write_off("2026-07-06", [(job.tube, written_off)])
    if noticed_later > 0 {
      _ = job.backdate_notice("2026-07-07", [(job.tube, noticed_later)])
    }

    job.bring_back("2026-07-13", [(job.tube, counted)])
    expect job.outcome() == outcome
  })
}

test "a clearing's count takes all that are out before any that were written off" {
  with_server(() => {
    job = start_june_job(noticed: 10)
    _ = job.write_off("2026-07-06", [(job.tube, 10)])
    job.clear("2026-07-13", [(job.tube, 88)])
    expect job.stock(["due_as_lost.pieces"]) == [2]
    expect job.outcome() == "88 returned, 10 lost, 2 out, 2468.00"
  })
}

test "pieces that really were lost are back on rent until they're written off again" {
  with_server(() => {
    job = start_june_job(noticed: 10)
    _ = job.write_off("2026-07-06", [(job.tube, 10)])
    job.bring_back("2026-07-13", [(job.tube, 90)])
    expect job.stock(["returned", "lost", "out", "due_as_lost.pieces"]) == [90, 0, 10, 0]

    expect job.write_off("2026-07-13", [(job.tube, 10)]).status() == 201
    expect job.outcome() == "90 returned, 10 lost, 0 out, 2340.00"
  })
}
