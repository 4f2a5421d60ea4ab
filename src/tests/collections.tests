// The list of what's to be collected.
import ../main { with_server }
import ./helpers { Job, add_person, add_site, office, run_sql, start_job, start_june_job }

with main

test "a notice after an uncounted pickup is listed in full" {
  with_server(() => {
    job = start_june_job(noticed: 0)
    _ = job.pick_up("2026-06-10", [(job.tube, 60)])
    _ = job.backdate_notice("2026-06-11", [(job.tube, 40)])
    expect job.listed() == "40 since 2026-06-11"
  })
}

test "what a clearing left behind is listed only under a notice that's later than the last clearing" {
  with_server(() => {
    job = start_june_job(noticed: 0)
    job.clear("2026-06-10", [(job.tube, 90)])
    _ = job.backdate_notice("2026-06-10", [(job.tube, 3)])
    expect job.listed() == "not listed"
    _ = job.backdate_notice("2026-06-11", [(job.tube, 7)])
    expect job.listed() == "7 since 2026-06-11"

    // A load that came on the day of a clearing wasn't left behind by it.
    _ = job.deliver("2026-06-12", [(job.tube, 2)])
    _ = job.backdate_notice("2026-06-12", [(job.tube, 2)])
    expect job.listed() == "9 since 2026-06-11"
    clearing_id = job.pick_up_last("2026-06-12", [])
    expect job.listed() == "2 since 2026-06-12"
    _ = job.void(clearing_id)
    expect job.listed() == "9 since 2026-06-11"
  })
}

test "the list pages through just the sites that have something to collect, for all but contractors" {
  with_server(() => {
    first = start_job()
    bo = add_person("bo", :contractor)
    lines = [(first.board, 3), (first.tube, 5)]
    for id in 2..=7 {
      job = Job { ..first, site: add_site("Plot {id}", bo), contractor: bo.client }
      _ = job.deliver(none, lines)
      _ = job.give_notice(lines)
      if id is 3 | 4 | 7 { job.bring_back(none, lines) }
      if id == 6 { job.bring_back(none, [(job.tube, 5)]) }
    }

    page = first.driver.get("/collections?limit=2")
    expect ["size", "0.site_id", "1.site_id"].map(field => page.int_at("items.{field}"))
      == [2, 2, 5]
    expect [0, 1].map(at => page.text_at("items.0.parts.{at}.name"))
      == ["ann's tube", "ann's board"]
    last = first.yard.get("/collections?limit=1&after={page.text_at("next")}")
    expect last.body
      == `{"items":[{"site_id":6,"name":"Plot 6","parts":[{"part_id":2,"name":"ann's board","pieces":3,"since":"2027-03-01"}]}]}`

    expect bo.client.get("/collections").status() == 403
    for query in ["limit=0", "limit=101", "after=nonsense"] {
      expect office().get("/collections?{query}").status()
        == office().get("/sites?{query}").status()
    }
  })
}

test "the list reaches a site that's behind more finished jobs than one search reads" {
  with_server(() => {
    first = start_job()
    run_sql([
      """
        with added as (
          insert into site (name, contractor_id) select 'Done', 2 from generate_series(1, 501)
          returning id)
        insert into ticket (site_id, kind, date, recorded_by)
        select id, 'notice', '2027-02-01', 1 from added
        """,
    ])

    bo = add_person("bo", :contractor)
    job = Job { ..first, site: add_site("Mill Lane", bo), contractor: bo.client }
    _ = job.deliver(none, [(job.tube, 5)])
    _ = job.give_notice([(job.tube, 5)])
    expect job.listed() == "5 since 2027-03-01"
  })
}
