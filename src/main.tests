// Tests of the whole server. There are more in src/tests.
import json
import sql
import tasks
import server/access_test { Customer }
import server/scenarios { Reply, anonymous, day, move_clock }
import server/test_db
import server/two_worlds
import ./calendar { Day }
import ./model
import ./money { Money, Prices }
import ./stock
import ./tickets { Kind }
import ./tests/helpers {
  Job, PartSeen, add_part, add_person, add_site, is_name_taken, is_too_many, list_prices, office,
  price_list_names, rename, run_sql, site_body, start_job, start_june_job, start_old_job,
  store_prices, ticket_body,
}

with main

// ## Sites

test "a contractor sees only their own sites, and staff see them all" {
  with_server(() => {
    (ann, bo, dev) =
      (add_person("ann", :contractor), add_person("bo", :contractor), add_person("dev", :driver))
    site = add_site("Mill Lane", ann)
    expect ann.client.get(site).text_at("name") == "Mill Lane"
    expect bo.client.get(site).status() == 404 and bo.client.get("/sites").int_at("items.size") == 0
    expect dev.client.get("/sites").int_at("items.size") == 1
    expect ann.client.post("/sites", site_body("Mine", ann.id)).status() == 403
    expect office().post("/sites", site_body("Depot", dev.id)).text_at("code")
      == "unknown_contractor"
  })
}

// ## A query in the address

test "a date in the address is refused, and not ignored" {
  with_server(() => {
    job = start_june_job(noticed: 0)
    expect office().post("{job.site}/invoices?through=2026-06-01", "\{}").status() == 400
    lines = ticket_body(none, [(job.tube, 100)])
    expect office().post("{job.site}/deliveries?date=2026-06-01", lines).status() == 400

    invoice = job.bill("2026-06-01")
    expect invoice.int_at("number") == 1 and invoice.json_at("total") == "100.00"
    page = office().get("{job.site}/tickets?limit=1")
    expect page.status() == 200 and page.body == office().get("{job.site}/tickets").body
    expect office().post("{job.site}/deliveries?", lines).status() == 201
  })
}

test "a path that's unreadable or has no route is refused for that, with a query or without" {
  query = each("", "?x=1")
  with_server(() => {
    expect office().get("/sites/%zz{query}").status() == 400
    expect office().post("/nowhere{query}", "").status() == 404
    expect office().put("/sites{query}", "").status() == 405
  })
}

const all_that_is_saved: Sql = """
  select concat(account, part, site, ticket, invoice) from account, part, site, ticket, invoice
  order by 1
  """

// This finds each route by itself, so it covers those that are added later.
test "every write refuses any query and changes nothing, and no read minds one" {
  query = each("date=2026-06-01", "limit=1", "x", "=", "&", "%3F", "?")
  with_server(() => {
    job = start_june_job(noticed: 10)
    _ = job.bill("2026-06-01")
    before = test_db.rows(all_that_is_saved)
    for (method, pattern) in scenarios.served_routes() {
      for path in scenarios.fill_in_path(pattern, ["1", "2"]) {
        if method == "GET" {
          expect office().get("{path}?{query}").status() == office().get(path).status()
        } else {
          reply = office().call(method, "{path}?{query}", "\{}")
          expect (path, reply.status(), reply.contains("query_on_write")) == (path, 400, true)
        }
      }
    }

    expect test_db.rows(all_that_is_saved) == before
  })
}

// ## Drawn histories, against the model

// With so few dates, tickets often share one, or are exactly a week or a month apart.
table Age | days: Int {
  today   | 0
  one_day | 1
  week    | 7
  nearly  | 27
  month   | 28
  older   | 35
}

type Few = Int where 1 <= it <= 6
type Load = tubes(Few) | more_tubes(Few) | boards(Few) | both(Few, Few)
type Rate = Int where 0 <= it <= 9
type Back = Int where 0 <= it <= 12  // How far back a ticket is among the latest.
type Name = tube | board | pole      // So few that one is often taken, or has been given up.

type Action =
  | deliver(Age, Load)
  | deliver_priced_from(Back, Age, Load)
  | give_notice(Age, Load)
  | withdraw(Age, Load)
  | fail_to_collect(Age, Load)
  | pick_up(Age, Load, Bool)
  | bring_back(Age, Load)
  | count(Back, Load?)  // With no load, the yard agrees with the driver.
  | write_off(Age, Load)
  | void(Back)
  | set_prices(Rate, Rate, Rate, Rate)
  | rename_tube(Name)
  | rename_board(Name)
  | bill(Age)
  | let_pass(Age)

// A job on the server, beside what the model says of it.
data Trial {
  job: Job,
  today: Day = 20_878,  // 2027-03-01
  prices: Map<Int, Prices>,
  names: Map<Int, Text>,
  site: model.Site = model.Site {},
  deliveries: List<model.Ticket> = [],  // Even those that were voided.
  invoices: List<Text> = [],            // As they were first sent.
  billed_through: Day? = none,
  billed: Money = 0,
}

fn date_text(on: Day) -> Text { "{calendar.date_of(on)}" }
fn money_at(reply: Reply, path: Str) -> Money { json.decode<Money>(reply.json_at(path)) }

fn Trial.lines(self, load: Load) -> List<(Int, Int)> {
  match load {
    :tubes(pieces) => [(@job.tube, pieces)]
    :more_tubes(pieces) => [(@job.tube, pieces + 3)]
    :boards(pieces) => [(@job.board, pieces)]
    :both(tubes, boards) => [(@job.board, boards), (@job.tube, tubes)]
  }
}

fn Trial.draft(self, kind: Kind, age: Age, load: Load) -> model.Ticket {
  model.Ticket { kind, day: @today - age.days, lines: @lines(load), prices: @prices }
}

// If it's too old for the driver, the office enters it.
fn Trial.send_as_driver(self, route: Str, dated: Day, body: Str) -> Reply {
  reply = @job.driver.post("{@job.site}/{route}", body)
  if @today - dated <= 28 { return reply }
  expect reply.status() == 403 and reply.text_at("code") == "backdated"
  office().post("{@job.site}/{route}", body)
}

// Sends a ticket, which has to be accepted just if the model has the pieces for it.
fn Trial.enter(edit self, take ticket: model.Ticket) {
  (date, lines) = (date_text(ticket.day), copy ticket.lines)
  reply = match ticket.kind {
    :delivery if ticket.prices_from is some(id) => @job.deliver_priced_from(id, date, lines)
    :delivery => @send_as_driver("deliveries", ticket.day, ticket_body(date, lines))
    :notice if ticket.day == @today => @job.give_notice(lines)
    :notice => @job.backdate_notice(date, lines)
    :pickup => @send_as_driver(
      "pickups",
      ticket.day,
      ticket_body(date, lines, clears_site: ticket.clears_site),
    )
    :count => @job.count(ticket.pickup_id else panic("a count is of a pickup"), lines)
    :write_off => @job.write_off(date, lines)
    :withdrawal => @job.withdraw(date, lines)
    :failed_collection => @job.fail_to_collect(date, lines)
  }

  expect reply.status() == if @site.accepts(ticket) { 201 } else { 409 }
  if reply.status() == 201 {
    entered = model.Ticket { ..ticket, id: reply.int_at("id") }
    if entered.kind is :delivery { @deliveries.push(entered) }
    @site.tickets.push(entered)
  }
}

fn Trial.count(edit self, back: Back, load: Load?) {
  waiting = @site.uncounted()
  if waiting.is_empty() { return }
  pickup = waiting.reversed()[back % waiting.size]
  lines = if load is some(found) { @lines(found) } else { copy pickup.lines }
  due_before = @due_as_lost()
  @enter(model.Ticket { ..pickup, kind: :count, lines, pickup_id: pickup.id })

  // The harm: while the count was awaited, the office was told to bill for pieces that were at the
  // yard, or wasn't told of some that are missing. Only a clearing's count brings any news, and a
  // later write-off may then take what it left behind.
  if load is not none { return }
  due = @due_as_lost()
  is_written_off_since = @site.tickets.any(
    ticket => ticket.kind is :write_off and (ticket.day, ticket.id) > (pickup.day, pickup.id)
  )
  if not pickup.clears_site {
    expect due == due_before
  } else if not is_written_off_since {
    expect due.pieces >= due_before.pieces
  }
}

fn Trial.due_as_lost(self) -> stock.Loss {
  reply = office().get("{@job.site}/stock")
  var due = stock.Loss {}
  for at in 0..reply.int_at("parts.size") {
    due.pieces += reply.int_at("parts.{at}.due_as_lost.pieces")
    due.value += money_at(reply, "parts.{at}.due_as_lost.value")
  }

  due
}

fn Trial.void(edit self, back: Back) {
  id = (@site.tickets.reversed().get(back) else return).id
  is_counted = @site.count_of(id) is not none
  expect @job.void(id).status() == if is_counted { 409 } else { 200 }
  if not is_counted { @site.tickets.retain(ticket => ticket.id != id) }
}

fn Trial.rename(edit self, part_id: Int, name: Str) {
  reply = rename(part_id, name)
  if @names.any((id, held) => id != part_id and held == name) {
    expect is_name_taken(reply)
  } else {
    expect reply.status() == 200
    @names[part_id] = name
  }

  expect price_list_names() == @names.values()
}

// Each item in the reply's list has to give its part's present name in that field.
fn Trial.check_names(self, reply: Reply, list: Str, field: Str) {
  for at in 0..reply.int_at("{list}.size") {
    expect @names.get(reply.int_at("{list}.{at}.part_id")) == reply.text_at("{list}.{at}.{field}")
  }
}

fn Trial.owed(self, through: Day) -> Money {
  @site.owed(@job.tube, through) + @site.owed(@job.board, through)
}

fn Trial.bill(edit self, through: Day) {
  reply = @job.bill(date_text(through))
  if @billed_through is some(last) and through < last {
    expect reply.text_at("code") == "already_billed"
    return
  }

  if reply.status() == 201 {
    @check_names(reply, "lines", "part")
    @invoices.push(reply.body)
    @billed_through = through
    @billed += money_at(reply, "total")
    expect @job.bill(date_text(through)).text_at("code") == "nothing_to_bill"
  } else {
    expect reply.text_at("code") == "nothing_to_bill"
  }

  expect @billed == @owed(through)
}

fn Trial.act(edit self, action: Action) {
  match action {
    :deliver(age, load) => @enter(@draft(:delivery, age, load))
    :deliver_priced_from(back, age, load) => {
      named = @deliveries.reversed()[back % @deliveries.size]
      @enter(@draft(:delivery, age, load).priced_from(named))
    }
    :give_notice(age, load) => @enter(@draft(:notice, age, load))
    :withdraw(age, load) => @enter(@draft(:withdrawal, age, load))
    :fail_to_collect(age, load) => @enter(@draft(:failed_collection, age, load))
    :pick_up(age, load, clears_site) =>
      @enter(model.Ticket { ..@draft(:pickup, age, load), clears_site })
    :bring_back(age, load) => {
      @enter(@draft(:pickup, age, load))
      @count(0, none)
    }
    :count(back, load) => @count(back, load)
    :write_off(age, load) => @enter(@draft(:write_off, age, load))
    :void(back) => @void(back)
    :set_prices(daily, weekly, monthly, replacement) => {
      prices = Prices {
        daily: Money.units(daily * 25),
        weekly: Money.units(weekly * 110),
        monthly: Money.units(monthly * 333),
        replacement: Money.units(replacement * 1001),
      }

      is_partly_free = [daily, weekly, monthly].count(rate => rate == 0) is 1 | 2
      reply = office().put("/parts/{@job.tube}/prices", json.encode(prices))
      expect reply.status() == if is_partly_free { 400 } else { 200 }
      if is_partly_free { store_prices(@job.tube, prices) }
      @prices[@job.tube] = prices
    }
    :rename_tube(to) => @rename(@job.tube, to.name)
    :rename_board(to) => @rename(@job.board, to.name)
    :bill(age) => @bill(@today - age.days)
    :let_pass(age) => {
      move_clock(day * age.days)
      @today += age.days
    }
  }
}

fn Trial.check_stock(self) {
  views = @job.contractor.get("{@job.site}/stock")
  listed = [@job.tube, @job.board].filter(part_id => @site.lists(part_id))
  expect views.int_at("parts.size") == listed.size
  @check_names(views, "parts", "name")
  for at, part_id in listed {
    part = @site.part(part_id)
    out = part.pieces.filter(piece => piece.fate is :out)
    due = @site.due_as_lost(part_id, @today)
    for (field, expected) in [
      ("part_id", part_id),
      ("delivered", part.pieces.size),
      ("returned", part.pieces.count(piece => piece.fate is :returned(_))),
      ("lost", part.pieces.count(piece => piece.fate is :lost(_))),
      ("out", out.size),
      ("under_notice", out.count(piece => piece.notice_on is not none)),
      ("awaiting_count", part.uncounted),
      ("surplus", part.surplus),
      ("due_as_lost.pieces", due.size),
    ] {
      expect (field, views.int_at("parts.{at}.{field}")) == (field, expected)
    }

    expect money_at(views, "parts.{at}.due_as_lost.value")
      == due.sum(piece => @site.prices(part_id, piece).replacement)
  }
}

fn Trial.check_collection(self) {
  expected = [@job.tube, @job.board].filter_map(part_id => {
    notices = @site.to_collect(part_id)
    name = @names.get(part_id) else panic("each part has a name")
    notices.min()
      .map(since => PartSeen { part_id, name, pieces: notices.size, since: date_text(since) })
  })

  expect @job.collection() == if expected.is_empty() { none } else { some(expected) }
}

// What the batches report says of one piece.
data PieceView { part_id: Int, came: Text, prices: Prices, lot: LotSeen }
data LotSeen { pieces: Int, status: Text, notice_on: Text? = none, rent_stopped_on: Text? = none }

data BatchSeen is json.Json {
  part_id: Int,
  delivered_on: Text,
  prices: Prices,
  lots: List<LotSeen>,
}

fn Trial.check_batches(self) {
  reply = @job.contractor.get("{@job.site}/batches")
  seen = json.decode<List<BatchSeen>>(reply.json_at("batches")).flat_map(each => {
    each.lots.flat_map(lot => List.filled(lot.pieces, PieceView {
      part_id: each.part_id,
      came: each.delivered_on,
      prices: each.prices,
      lot: LotSeen { ..lot, pieces: 1 },
    }))
  })

  expected = [@job.tube, @job.board].flat_map(part_id => {
    @site.part(part_id).pieces.map(piece => PieceView {
      part_id,
      came: date_text(piece.came),
      prices: @site.prices(part_id, piece),
      lot: LotSeen {
        pieces: 1,
        status: match piece.fate {
          :out => "out"
          :returned(_) => "returned"
          :lost(_) => "lost"
        },
        notice_on: piece.notice_on.map(date_text),
        rent_stopped_on: piece.rent_stopped_on().map(date_text),
      },
    })
  })

  expect seen == expected
}

// Two loads are out, and a notice may be overdue.
fn start_trial(job: Job, noticed: Load?) -> Trial {
  prices = json.decode<Prices>(list_prices)
  var trial = Trial {
    job,
    prices: Map.of_pairs([(job.tube, prices), (job.board, prices)]),
    names: Map.of_pairs([(job.tube, "ann's tube"), (job.board, "ann's board")]),
  }

  trial.act(:deliver(:older, :both(6, 6)))
  trial.act(:deliver(:month, :more_tubes(6)))
  if noticed is some(load) { trial.act(:give_notice(:month, load)) }
  trial
}

test "the stock and the invoices follow the model through any history" (
  noticed: Load?,
  actions: [Action; 40],
) {
  set_time_limit(10m)
  with_server(() => {
    job = start_job()
    var trial = start_trial(job, noticed)
    for action in actions {
      trial.act(action)
      trial.check_stock()
      trial.check_batches()
      trial.check_collection()
      unbilled = job.contractor.get("{job.site}/unbilled")
      trial.check_names(unbilled, "lines", "part")
      expect trial.billed + money_at(unbilled, "total") == trial.owed(trial.today)
    }

    trial.bill(trial.today)
    for at, first_sent in trial.invoices {
      expect job.contractor.get("{job.site}/invoices/{at + 1}").body == first_sent
    }
  })
}

// ## Drawn histories, before and after the yard's count

// Tries that write-off on each date, and voids it again. It also tries one that's far too large,
// whose refusal says how many could be written off.
fn Trial.try_write_offs(self, load: Load) -> List<Text> {
  Age.all.flat_map(age => [@lines(load), [(@job.tube, 1_000)]].map(lines => {
    reply = @job.write_off(date_text(@today - age.days), lines)
    if is_too_many(reply) { return reply.text_at("error") }
    expect @job.void(reply.int_at("id")).status() == 200
    "taken"
  }))
}

test "a count that agrees with the driver doesn't change what's due or can be written off" (
  noticed: Load?,
  actions: [Action; 8],
  pickups: [(Age, Load, Bool); 2],
  listed: Load,
) {
  set_time_limit(10m)
  with_server(() => {
    var trial = start_trial(start_job(), noticed)
    for (age, load, clears_site) in pickups { trial.act(:pick_up(age, load, clears_site)) }
    for action in actions { trial.act(action) }

    while_waiting = trial.try_write_offs(listed)
    for _ in trial.site.uncounted() { trial.count(0, none) }
    expect trial.try_write_offs(listed) == while_waiting
  })
}

// ## Rules that the database keeps

fn is_refused(statements: [sql.Statement]) -> Bool {
  run_sql(statements) catch _ { return true }
  false
}

test "the database refuses to change an invoice, or to keep one that doesn't add up" {
  with_server(() => {
    job = start_job()
    _ = job.deliver("2027-02-01", [(job.tube, 10)])
    first = job.bill("2027-02-03")

    expect not is_refused(["update site set name = 'Renamed'"])
    expect is_refused(["update invoice set through = '2027-02-04'"])
    expect is_refused(["update invoice_line set charge = 'weekly'"])
    expect is_refused(["update invoice_part set name = 'Renamed'"])
    expect is_refused(["delete from invoice_part"])
    expect is_refused(["update batch set daily = 2"])
    expect is_refused(["delete from invoice_line"])
    expect is_refused([
      "delete from invoice_line",
      "delete from invoice_part",
      "delete from invoice",
    ])
    expect is_refused([
      "insert into invoice values (1, 2, '2027-02-04', 5, 1)",
      "insert into invoice_part values (1, 2, 1, 'Tube')",
    ])

    expect office().get("{job.site}/invoices/1").body == first.body
  })
}

test "the database refuses to add lines to an old invoice, even if they cancel out" {
  with_server(() => {
    job = start_job()
    _ = job.deliver("2027-02-01", [(job.tube, 10)])
    _ = job.bill("2027-02-03")
    move_clock(1s)

    expect is_refused([
      """
        insert into invoice_line (site_id, invoice_number, batch_id, charge, unit_price, quantity)
        values (1, 1, 1, 'weekly', 4, 3), (1, 1, 1, 'monthly', 12, -1)
        """,
    ])
  })
}

// Bills the first batch for a day, as an earlier version did.
fn bare_invoice() -> List<sql.Statement> {
  [
    "insert into invoice values (1, 1, '2027-02-01', 1, 1)",
    """
      insert into invoice_line (site_id, invoice_number, batch_id, charge, unit_price, quantity)
      values (1, 1, 1, 'daily', 1, 1)
      """,
  ]
}

test "the database refuses an invoice that comes without names" {
  with_server(() => {
    job = start_job()
    _ = job.deliver("2027-02-01", [(job.tube, 1)])
    names: sql.Statement = "insert into invoice_part values (1, 1, 1, 'Tube')"
    expect is_refused(bare_invoice())
    expect not is_refused(bare_invoice() + [names])
  })
}

test "the database refuses any change to a ticket but voiding it once" {
  with_server(() => {
    job = start_job()
    _ = job.deliver("2027-02-01", [(job.tube, 10)])
    _ = job.pick_up("2027-02-08", [(job.tube, 4)])
    _ = job.void(job.count(2, []).int_at("id"))
    move_clock(1s)

    expect is_refused(["update ticket_line set pieces = 9 where id = 1"])
    expect is_refused(["delete from ticket_line where ticket_id = 2"])
    expect is_refused([
      """
        insert into ticket_line (site_id, ticket_id, part_id, pieces) values (1, 2, 2, 1)
        """,
    ])
    expect is_refused(["delete from batch"])
    expect is_refused(["delete from ticket where id = 3"])
    expect is_refused(["update ticket set date = '2027-02-02' where id = 1"])
    expect is_refused(["update ticket set voided_at = now() where id = 2"])
    expect is_refused(["update ticket set voided_by = 2 where id = 3"])
    expect is_refused(["update ticket set voided_at = null where id = 3"])
    expect is_refused([
      """
        update ticket set voided_at = now(), voided_by = 1, clears_site = true where id = 2
        """,
    ])
    expect not is_refused([
      """
        update ticket set voided_at = now(), voided_by = 1 where id = 2
        """,
    ])
  })
}

fn bare_ticket(kind: Kind) -> sql.Statement {
  """
    with added as (
      insert into ticket (site_id, kind, date, recorded_by) values (1, {kind}, '2027-02-01', 1)
      returning id)
    insert into ticket_line (site_id, ticket_id, part_id, pieces) select 1, id, 1, 5 from added
    """
}

test "the database refuses a delivery that has no prices, and a new contractor for a site" {
  with_server(() => {
    _ = start_job()
    expect not is_refused([bare_ticket(:pickup)])
    expect is_refused([bare_ticket(:delivery)])
    expect is_refused(["update site set contractor_id = 1"])
  })
}

// ## Limits

test "the dearest site that's allowed can be billed for a century, and credited" {
  with_server(() => {
    job = start_old_job()
    dearest = `{"daily":100000,"weekly":100000,"monthly":100000,"replacement":100000}`
    _ = office().put("/parts/{job.tube}/prices", dearest)
    ids = List.filled_by(10, _ => job.deliver("2000-01-01", [(job.tube, 1_000_000)]).int_at("id"))
    expect job.deliver(none, [(job.board, 1)]).text_at("code") == "site_full"

    move_clock(day * 26_603)
    expect job.bill("2099-12-31").json_at("total") == "1305000000000000.00"
    for id in ids { _ = job.void(id) }
    expect job.bill("2099-12-31").json_at("total") == "-1305000000000000.00"
  })
}

test "deliveries at once can't take a site past its quota" {
  with_server(() => {
    job = start_job()
    for _ in 0..9 { _ = job.deliver(none, [(job.tube, 1_000_000)]) }

    // This opens enough connections that none of the deliveries has a head start.
    _ = tasks.map_index(8, _ => job.deliver(none, []).status())
    statuses = tasks.map_index(3, _ => job.deliver(none, [(job.tube, 1_000_000)]).status())
    expect statuses.sorted() == [201, 409, 409]
  })
}

// Every way to enter a ticket of this kind, which has one line.
fn Job.enter(self, kind: Kind, by_office: Bool, pickup_id: Int) -> Reply {
  (path, sender) = match kind {
    :delivery => ("deliveries", @driver)
    :notice => ("notices", @contractor)
    :pickup => ("pickups", @driver)
    :count => ("pickups/{pickup_id}/count", @yard)
    :write_off => ("write-offs", office())
    :withdrawal => ("withdrawals", @contractor)
    :failed_collection => ("failed-collections", @driver)
  }

  client = if by_office { office() } else { sender }
  client.post("{@site}/{path}", ticket_body(none, [(@tube, 1)]))
}

// Puts pickups straight into the database, which is quicker than the route.
fn add_pickups(count: Int, lines_each: Int) {
  run_sql([
    """
      with added as (
        insert into ticket (site_id, kind, date, recorded_by)
        select 1, 'pickup', '2027-02-01', 1 from generate_series(1, {count}::bigint) returning id)
      insert into ticket_line (site_id, ticket_id, part_id, pieces)
      select 1, added.id, spare.id, 1
      from added, (select id from part order by id desc limit {lines_each}) spare
      """,
  ])
}

// The scripts show that a site of these sizes can be read and billed.
test "no ticket takes a site past its ceiling, and voiding one makes room for another" {
  set_time_limit(10m)
  ceiling = each("tickets", "lines")
  with_server(() => {
    job = start_job()
    _ = job.deliver("2027-02-01", [(job.tube, 10)])
    _ = job.give_notice([(job.tube, 5)])
    pickup_id = job.pick_up(none, [(job.tube, 1)])
    last_id = job.pick_up(none, [(job.tube, 1)])
    if ceiling == "tickets" {
      add_pickups(10_000 - 4, lines_each: 0)
    } else {
      for n in 0..25 { _ = add_part("Spare {n}") }
      add_pickups(100_000 / 25 - 1, lines_each: 25)
      add_pickups(1, lines_each: 25 - 4)
    }

    ways = Kind.all.flat_map(kind => [(kind, false), (kind, true)])
    for (kind, by_office) in ways {
      expect (kind, job.enter(kind, by_office, pickup_id).status()) == (kind, 409)
    }

    // The site is long past its quota, so it only takes what's needed to wind it up.
    _ = job.void(last_id)
    for (kind, by_office) in ways {
      reply = job.enter(kind, by_office, pickup_id)
      if kind is :delivery or (kind is :notice | :withdrawal and not by_office) {
        expect reply.text_at("code") == "site_full"
      } else {
        expect job.enter(:pickup, by_office, pickup_id).text_at("code") == "site_full"
        expect job.void(reply.int_at("id")).status() == 200
      }
    }
  })
}

// ## Who may do what

test "each role is refused the site's routes that aren't its own" {
  with_server(() => {
    job = start_job()
    routes: List<(Text, Text, List<Role>)> = [
      ("POST", "deliveries", [:driver]),
      ("POST", "pickups", [:driver]),
      ("POST", "pickups/1/count", [:yard]),
      ("POST", "notices", [:contractor]),
      ("POST", "withdrawals", [:contractor]),
      ("POST", "failed-collections", [:driver]),
      ("POST", "write-offs", []),
      ("POST", "tickets/1/void", []),
      ("POST", "invoices", []),
      ("GET", "invoices", [:contractor]),
      ("GET", "invoices/1", [:contractor]),
      ("GET", "unbilled", [:contractor]),
    ]

    for (role, client) in [
      (Role.contractor, job.contractor),
      (Role.driver, job.driver),
      (Role.yard, job.yard),
    ] {
      expect client.get("/stock").status() == 403
      for (method, path, allowed) in routes {
        url = "{job.site}/{path}"
        reply = if method == "GET" { client.get(url) } else { client.post(url, "\{}") }
        expect (reply.status() == 403) == not allowed.has(role)
      }
    }
  })
}

fn set_up_contractor(name: Str) -> Customer {
  job = start_job(name)
  _ = job.deliver("2027-02-01", [(job.tube, 1000)])
  _ = job.deliver(none, [(job.board, 1000)])
  _ = job.give_notice([(job.tube, 1)])
  _ = job.backdate_notice("2027-03-01", [(job.tube, 500), (job.board, 500)])
  _ = job.contractor.post("{job.site}/withdrawals", ticket_body(none, [(job.tube, 1)]))
  _ = job.fail_to_collect("2027-03-01", [(job.tube, 1), (job.board, 1)])
  job.bring_back(none, [(job.tube, 2)])
  _ = job.write_off(none, [(job.tube, 1)])
  _ = job.bill("2027-02-03")
  _ = job.bill("2027-02-10")
  _ = job.deliver("2027-02-01", [(job.tube, 1)])  // So there's something left to bill.
  for list in ["tickets", "invoices"] {
    first_page = job.contractor.get("{job.site}/{list}?limit=1")
    _ = job.contractor.get("{job.site}/{list}?after={first_page.text_at("next")}")
  }

  Customer {
    people: [job.contractor],
    staff: [office(), job.driver, job.yard],
    staff_only: [
      "/accounts/*",
      "POST /parts",
      "/parts/:id/prices",
      "/parts/:id/name",
      "POST /sites",
      "/stock",
      "/collections",
      "/uncounted-pickups",
      "/sites/:site/deliveries",
      "/sites/:site/pickups/*",
      "/sites/:site/failed-collections",
      "/sites/:site/write-offs",
      "/sites/:site/tickets/:id/void",
      "POST /sites/:site/invoices",
    ],
  }
}

// This finds each route by itself, and fails if one contractor can see or change another's data.
test "each route keeps contractors apart" {
  set_time_limit(10m)
  access_test.run(with_server, set_up_contractor, [
    :shared("GET /parts"),
    :shared_input("POST /sites/:site/notices", "lines.part_id"),
    :shared_input("POST /sites/:site/withdrawals", "lines.part_id"),
  ])
}

// Enters one ticket of each kind, leaves a pickup uncounted, and returns the invoice for them.
fn Job.work(self, since: Str, pieces: Int) -> Reply {
  _ = @deliver(since, [(@tube, pieces)])
  notice = ticket_body(none, [(@tube, pieces / 2)])
  keyed = @contractor.with_header("idempotency-key", "notice for {pieces}")
  expect keyed.post("{@site}/notices", notice).status() == 201
  one_tube = ticket_body(none, [(@tube, 1)])
  expect @contractor.post("{@site}/withdrawals", one_tube).status() == 201
  expect @driver.post("{@site}/failed-collections", one_tube).status() == 201
  @bring_back("2027-02-20", [(@tube, pieces / 4)])
  _ = @write_off("2027-02-21", [(@tube, pieces / 8)])
  _ = @pick_up(none, [(@tube, pieces / 16)])
  @bill("2027-02-25")
}

// All sites take their ids from the same counters, so the gaps in a contractor's ids show how much
// others have entered, as README.md says. This hides that, and nothing else.
fn skip_ids() {
  for counter in ["site_id_seq", "ticket_id_seq", "ticket_line_id_seq"] {
    run_sql(["select setval({counter}::text::regclass, 20)"])
  }
}

test "but for gaps in ids, a contractor can't tell that another has a site" {
  set_time_limit(10m)
  two_worlds.run(with_server, worlds => {
    bo = start_job("bo")
    ann = add_person("ann", :contractor)
    _ = bo.work("2027-02-02", 32)

    // She has the same parts, driver and yard as Bo, and uses a key that he'll use too.
    _ = worlds.secretly(owner: ann.client, outsiders: [bo.contractor, anonymous()], () => {
      Job { ..bo, site: add_site("Mill Lane", ann), contractor: ann.client }.work("2027-02-01", 80)
    })

    skip_ids()
    expect bo.give_notice([(bo.tube, 20)]).text_at("code") == "too_many"
    _ = bo.work("2027-02-03", 80)
    _ = bo.contractor.post("/sites/2/notices", ticket_body(none, [(bo.tube, 1)]))
    worlds.also_get(["/sites?limit=1"])
  })
}
