// Notices, and the withdrawals and failed collections that cancel them.
import tasks
import ../main { with_server }
import ./helpers {
  Job, is_too_many, list_prices, office, start_job, start_june_job, start_old_job, ticket_body,
}

with main

// ## Giving notice

test "a notice covers only pieces that are out, and each only once" {
  with_server(() => {
    job = start_job()
    _ = job.deliver("2027-02-01", [(job.tube, 10)])
    expect job.give_notice([(job.tube, 6)]).status() == 201
    expect job.give_notice([(job.tube, 5)]).contains("Only 4 of part {job.tube}")
    expect job.give_notice([(job.tube, 4), (job.board, 1)]).text_at("code") == "too_many"
    expect job.backdate_notice("2027-02-20", [(job.tube, 5)]).text_at("code") == "too_many"
    expect job.backdate_notice("2027-01-31", [(job.tube, 1)]).text_at("code") == "too_many"
    expect job.stock(["out", "under_notice"]) == [10, 6]
  })
}

test "a late notice needs its pieces on its own date, even if it frees some for a later one" {
  with_server(() => {
    job = start_june_job(noticed: 0)
    _ = job.deliver("2026-06-15", [(job.tube, 50)])
    _ = job.write_off("2026-07-06", [(job.tube, 100)])
    _ = job.backdate_notice("2026-07-20", [(job.tube, 50)])
    job.bring_back("2026-07-13", [(job.tube, 50)])
    expect job.backdate_notice("2026-06-08", [(job.tube, 101)]).contains("Only 100 of part")
    expect job.backdate_notice("2026-06-08", [(job.tube, 100)]).status() == 201
  })
}

test "a notice can be given on pieces that are waiting for their count" {
  with_server(() => {
    job = start_june_job(noticed: 0)
    all = [(job.tube, 100)]
    pickup_id = job.pick_up("2026-06-10", all)
    expect job.backdate_notice("2026-06-12", all).status() == 201
    expect job.listed() == "not listed"
    _ = job.count(pickup_id, all)
    expect job.bill("2026-06-30").json_at("total") == "600.00"
  })
}

test "two notices at once can't both have the same pieces" {
  with_server(() => {
    job = start_job()
    _ = job.deliver(none, [(job.tube, 10)])
    expect tasks.map_index(2, _ => job.give_notice([(job.tube, 7)]).status()).sorted() == [201, 409]
  })
}

// ## Cancelling a notice

fn Job.july_total(self) -> Text { @bill("2026-07-31").json_at("total") }

test "a failed collection puts its pieces back on hire, even if it's entered after they're back" {
  with_server(() => {
    job = start_june_job(noticed: 0)
    all = [(job.tube, 100)]
    _ = job.backdate_notice("2026-06-01", all)
    expect job.listed() == "100 since 2026-06-01"
    failed = job.fail_to_collect("2026-06-03", all)
    expect failed.status() == 201 and job.listed() == "not listed"

    job.bring_back("2026-07-27", all)
    expect job.july_total() == "2400.00"
    _ = job.void(failed.int_at("id"))
    expect job.july_total() == "-2300.00"
    expect job.fail_to_collect("2026-06-03", all).status() == 201
    expect job.july_total() == "2300.00"
  })
}

test "a new notice covers withdrawn pieces from its own date" {
  with_server(() => {
    job = start_june_job(noticed: 100)
    _ = job.withdraw("2026-06-10", [(job.tube, 40)])
    job.bring_back("2026-06-12", [(job.tube, 60)])
    expect job.backdate_notice("2026-06-29", [(job.tube, 40)]).status() == 201
    job.bring_back("2026-07-03", [(job.tube, 40)])
    expect job.july_total() == "720.00"
  })
}

test "a withdrawal takes the latest notice first, and records nothing if it's short" {
  with_server(() => {
    job = start_june_job(noticed: 30)
    _ = job.backdate_notice("2026-06-15", [(job.tube, 30)])
    expect is_too_many(job.withdraw("2026-06-16", [(job.tube, 61)]))
    expect is_too_many(job.withdraw("2026-06-14", [(job.tube, 31)]))
    expect is_too_many(job.withdraw("2026-06-16", [(job.tube, 1), (job.board, 1)]))
    expect office().get("{job.site}/tickets").int_at("items.size") == 3

    expect job.withdraw("2026-06-16", [(job.tube, 40)]).status() == 201
    expect job.listed() == "20 since 2026-06-08"
    job.bring_back("2026-06-29", [(job.tube, 100)])
    expect job.july_total() == "1040.00"
  })
}

test "pieces that are waiting for their count keep their notice" {
  with_server(() => {
    job = start_june_job(noticed: 100)
    pickup_id = job.pick_up("2026-06-10", [(job.tube, 60)])
    expect job.listed() == "40 since 2026-06-08"
    expect is_too_many(job.fail_to_collect("2026-06-10", [(job.tube, 41)]))
    expect job.fail_to_collect("2026-06-10", [(job.tube, 40)]).status() == 201
    expect job.listed() == "not listed"

    _ = job.count(pickup_id, [(job.tube, 55)])
    expect job.listed() == "5 since 2026-06-08"
    expect job.stock(["out", "under_notice"]) == [45, 5]
  })
}

test "a cancelled notice makes nothing due as lost, and written-off pieces keep theirs" {
  with_server(() => {
    job = start_june_job(noticed: 10)
    _ = job.write_off("2026-07-06", [(job.tube, 4)])
    expect job.stock(["due_as_lost.pieces"]) == [6] and job.listed() == "6 since 2026-06-08"
    expect is_too_many(job.withdraw("2026-07-07", [(job.tube, 7)]))
    expect job.withdraw("2026-07-07", [(job.tube, 6)]).status() == 201
    expect job.stock(["lost", "out", "under_notice", "due_as_lost.pieces"]) == [4, 96, 0, 0]
  })
}

test "what a clearing left behind stays due as lost when its notice is withdrawn" {
  with_server(() => {
    job = start_june_job(noticed: 100)
    pickup_id = job.pick_up_last("2026-06-10", [(job.tube, 95)])
    expect job.listed() == "not listed"
    _ = job.count(pickup_id, [(job.tube, 95)])
    expect job.listed() == "not listed"

    expect job.withdraw("2026-06-11", [(job.tube, 5)]).status() == 201
    expect job.stock(["under_notice", "due_as_lost.pieces"]) == [0, 5]
    _ = job.backdate_notice("2026-06-12", [(job.tube, 5)])
    expect job.listed() == "5 since 2026-06-12"
  })
}

test "cancelling a notice doesn't change which pieces an earlier write-off took" {
  with_server(() => {
    job = start_old_job()
    _ = job.deliver("2026-06-01", [(job.tube, 40)])
    _ = office().put("/parts/{job.tube}/prices", list_prices.replace("50.00", "80.00"))
    _ = job.deliver("2026-06-02", [(job.tube, 60)])
    _ = job.backdate_notice("2026-06-08", [(job.tube, 40)])
    _ = job.write_off("2026-06-09", [(job.tube, 10)])
    expect job.withdraw("2026-06-10", [(job.tube, 40)]).status() == 201
    expect job.bill("2026-06-30").json_at("total") == "2050.00"
  })
}

test "a late notice can't take a withdrawn notice's pieces, until that one is voided" {
  with_server(() => {
    job = start_june_job(noticed: 0)
    first_id = job.backdate_notice("2026-06-08", [(job.tube, 100)]).int_at("id")
    _ = job.withdraw("2026-06-10", [(job.tube, 40)])
    expect is_too_many(job.backdate_notice("2026-06-04", [(job.tube, 100)]))
    expect is_too_many(job.backdate_notice("2026-06-04", [(job.tube, 1)]))

    _ = job.void(first_id)
    expect job.stock(["under_notice"]) == [0]
    expect job.backdate_notice("2026-06-04", [(job.tube, 100)]).status() == 201
    expect job.stock(["under_notice"]) == [60] and job.listed() == "60 since 2026-06-04"
  })
}

test "a withdrawal and a failed collection at once can't both have the same pieces" {
  with_server(() => {
    job = start_june_job(noticed: 10)
    statuses = tasks.map_index(2, i => {
      path = "{job.site}/{["withdrawals", "failed-collections"][i]}"
      office().post(path, ticket_body(none, [(job.tube, 7)])).status()
    })

    expect statuses.sorted() == [201, 409] and job.stock(["under_notice"]) == [3]
  })
}
