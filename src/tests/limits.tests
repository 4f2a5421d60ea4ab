// A site's quota and its ceiling.
import tasks
import server/scenarios { Reply, day, move_clock }
import ../main { with_server }
import ../tickets { Kind }
import ./helpers { Job, add_part, office, run_sql, start_job, start_old_job, ticket_body }

with main

test "the dearest site that's allowed can be billed for a century, and credited" {
  with_server(() => {
    job = start_old_job()
    dearest = `{"daily":100000,"weekly":100000,"monthly":100000,"replacement":100000}`
    _ = office().put("/parts/{job.tube}/prices", dearest)
    ids = List.filled_by(10, _ => job.deliver("2000-01-01", [(job.tube, 1_000_000)]).int_at("id"))
    expect job.deliver(none, [(job.board, 1)]).text_at("code") == "site_full"

    move_clock(day * 26_603)
    expect job.bill("2099-12-31").json_at("total") == "1305000000000000.00"
    for id in ids { _ = job.void(id) }
    expect job.bill("2099-12-31").json_at("total") == "-1305000000000000.00"
  })
}

test "a full site can't take a corrected delivery" {
  with_server(() => {
    job = start_job()
    ids = List.filled_by(10, _ => job.deliver(none, [(job.tube, 1_000_000)]).int_at("id"))
    expect job.void(ids[0]).status() == 200
    reply = job.deliver_priced_from(ids[0], none, [(job.tube, 1)])
    expect reply.status() == 409 and reply.text_at("code") == "site_full"
  })
}

test "deliveries at once can't take a site past its quota" {
  with_server(() => {
    job = start_job()
    for _ in 0..9 { _ = job.deliver(none, [(job.tube, 1_000_000)]) }

    // This opens enough connections that none of the deliveries has a head start.
    _ = tasks.map_index(8, _ => job.deliver(none, []).status())
    statuses = tasks.map_index(3, _ => job.deliver(none, [(job.tube, 1_000_000)]).status())
    expect statuses.sorted() == [201, 409, 409]
  })
}

// Every way to enter a ticket of this kind, which has one line.
fn Job.enter(self, kind: Kind, by_office: Bool, pickup_id: Int) -> Reply {
  (path, sender) = match kind {
    :delivery => ("deliveries", @driver)
    :notice => ("notices", @contractor)
    :pickup => ("pickups", @driver)
    :count => ("pickups/{pickup_id}/count", @yard)
    :write_off => ("write-offs", office())
    :withdrawal => ("withdrawals", @contractor)
    :failed_collection => ("failed-collections", @driver)
  }

  client = if by_office { office() } else { sender }
  client.post("{@site}/{path}", ticket_body(none, [(@tube, 1)]))
}

// Puts pickups straight into the database, which is quicker than the route.
fn add_pickups(count: Int, lines_each: Int) {
  run_sql([
    """
      with added as (
        insert into ticket (site_id, kind, date, recorded_by)
        select 1, 'pickup', '2027-02-01', 1 from generate_series(1, {count}::bigint) returning id)
      insert into ticket_line (site_id, ticket_id, part_id, pieces)
      select 1, added.id, spare.id, 1
      from added, (select id from part order by id desc limit {lines_each}) spare
      """,
  ])
}

// The scripts show that a site of these sizes can be read and billed.
test "no ticket takes a site past its ceiling, and voiding one makes room for another" {
  set_time_limit(10m)
  ceiling = each("tickets", "lines")
  with_server(() => {
    job = start_job()
    _ = job.deliver("2027-02-01", [(job.tube, 10)])
    _ = job.give_notice([(job.tube, 5)])
    pickup_id = job.pick_up(none, [(job.tube, 1)])
    last_id = job.pick_up(none, [(job.tube, 1)])
    if ceiling == "tickets" {
      add_pickups(10_000 - 4, lines_each: 0)
    } else {
      for n in 0..25 { _ = add_part("Spare {n}") }
      add_pickups(100_000 / 25 - 1, lines_each: 25)
      add_pickups(1, lines_each: 25 - 4)
    }

    ways = Kind.all.flat_map(kind => [(kind, false), (kind, true)])
    for (kind, by_office) in ways {
      expect (kind, job.enter(kind, by_office, pickup_id).status()) == (kind, 409)
    }

    // The site is long past its quota, so it only takes what's needed to wind it up.
    _ = job.void(last_id)
    for (kind, by_office) in ways {
      reply = job.enter(kind, by_office, pickup_id)
      if kind is :delivery or (kind is :notice | :withdrawal and not by_office) {
        expect reply.text_at("code") == "site_full"
      } else {
        expect job.enter(:pickup, by_office, pickup_id).text_at("code") == "site_full"
        expect job.void(reply.int_at("id")).status() == 200
      }
    }
  })
}
