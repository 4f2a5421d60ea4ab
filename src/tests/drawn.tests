// Histories that are drawn at random, and sent through the routes. A Trial keeps the model in step
// with the server, and compares the two.
import json
import server/scenarios { Reply, day, move_clock }
import ../calendar { Day }
import ../main { with_server }
import ../model
import ../money { Money, Prices }
import ../stock
import ../tickets { Kind }
import ./helpers {
  Job, PartSeen, is_name_taken, is_too_many, list_prices, office, price_list_names, rename,
  start_job, store_prices, ticket_body,
}

with main

// With so few dates, tickets often share one, or are exactly a week or a month apart.
table Age | days: Int {
  today   | 0
  one_day | 1
  week    | 7
  nearly  | 27
  month   | 28
  older   | 35
}

type Few = Int where 1 <= it <= 6
type Load = tubes(Few) | more_tubes(Few) | boards(Few) | both(Few, Few)
type Rate = Int where 0 <= it <= 9
type Back = Int where 0 <= it <= 12  // How far back a ticket is among the latest.
type Name = tube | board | pole      // So few that one is often taken, or has been given up.

type Action =
  | deliver(Age, Load)
  | deliver_priced_from(Back, Age, Load)
  | give_notice(Age, Load)
  | withdraw(Age, Load)
  | fail_to_collect(Age, Load)
  | pick_up(Age, Load, Bool)
  | bring_back(Age, Load)
  | count(Back, Load?)  // With no load, the yard agrees with the driver.
  | write_off(Age, Load)
  | void(Back)
  | set_prices(Rate, Rate, Rate, Rate)
  | rename_tube(Name)
  | rename_board(Name)
  | bill(Age)
  | let_pass(Age)

// A job on the server, beside what the model says of it.
data Trial {
  job: Job,
  today: Day = 20_878,  // 2027-03-01
  prices: Map<Int, Prices>,
  names: Map<Int, Text>,
  site: model.Site = model.Site {},
  deliveries: List<model.Ticket> = [],  // Even those that were voided.
  invoices: List<Text> = [],            // As they were first sent.
  billed_through: Day? = none,
  billed: Money = 0,
}

fn date_text(on: Day) -> Text { "{calendar.date_of(on)}" }
fn money_at(reply: Reply, path: Str) -> Money { json.decode<Money>(reply.json_at(path)) }

fn Trial.lines(self, load: Load) -> List<(Int, Int)> {
  match load {
    :tubes(pieces) => [(@job.tube, pieces)]
    :more_tubes(pieces) => [(@job.tube, pieces + 3)]
    :boards(pieces) => [(@job.board, pieces)]
    :both(tubes, boards) => [(@job.board, boards), (@job.tube, tubes)]
  }
}

fn Trial.draft(self, kind: Kind, age: Age, load: Load) -> model.Ticket {
  model.Ticket { kind, day: @today - age.days, lines: @lines(load), prices: @prices }
}

// If it's too old for the driver, the office enters it.
fn Trial.send_as_driver(self, route: Str, dated: Day, body: Str) -> Reply {
  reply = @job.driver.post("{@job.site}/{route}", body)
  if @today - dated <= 28 { return reply }
  expect reply.status() == 403 and reply.text_at("code") == "backdated"
  office().post("{@job.site}/{route}", body)
}

// Sends a ticket, which has to be accepted just if the model has the pieces for it.
fn Trial.enter(edit self, take ticket: model.Ticket) {
  (date, lines) = (date_text(ticket.day), copy ticket.lines)
  reply = match ticket.kind {
    :delivery if ticket.prices_from is some(id) => @job.deliver_priced_from(id, date, lines)
    :delivery => @send_as_driver("deliveries", ticket.day, ticket_body(date, lines))
    :notice if ticket.day == @today => @job.give_notice(lines)
    :notice => @job.backdate_notice(date, lines)
    :pickup => @send_as_driver(
      "pickups",
      ticket.day,
      ticket_body(date, lines, clears_site: ticket.clears_site),
    )
    :count => @job.count(ticket.pickup_id else panic("a count is of a pickup"), lines)
    :write_off => @job.write_off(date, lines)
    :withdrawal => @job.withdraw(date, lines)
    :failed_collection => @job.fail_to_collect(date, lines)
  }

  expect reply.status() == if @site.accepts(ticket) { 201 } else { 409 }
  if reply.status() == 201 {
    entered = model.Ticket { ..ticket, id: reply.int_at("id") }
    if entered.kind is :delivery { @deliveries.push(entered) }
    @site.tickets.push(entered)
  }
}

fn Trial.count(edit self, back: Back, load: Load?) {
  waiting = @site.uncounted()
  if waiting.is_empty() { return }
  pickup = waiting.reversed()[back % waiting.size]
  lines = if load is some(found) { @lines(found) } else { copy pickup.lines }
  due_before = @due_as_lost()
  @enter(model.Ticket { ..pickup, kind: :count, lines, pickup_id: pickup.id })

  // The harm: while the count was awaited, the office was told to bill for pieces that were at the
  // yard, or wasn't told of some that are missing. Only a clearing's count brings any news, and a
  // later write-off may then take what it left behind.
  if load is not none { return }
  due = @due_as_lost()
  is_written_off_since = @site.tickets.any(
    ticket => ticket.kind is :write_off and (ticket.day, ticket.id) > (pickup.day, pickup.id)
  )
  if not pickup.clears_site {
    expect due == due_before
  } else if not is_written_off_since {
    expect due.pieces >= due_before.pieces
  }
}

fn Trial.due_as_lost(self) -> stock.Loss {
  reply = office().get("{@job.site}/stock")
  var due = stock.Loss {}
  for at in 0..reply.int_at("parts.size") {
    due.pieces += reply.int_at("parts.{at}.due_as_lost.pieces")
    due.value += money_at(reply, "parts.{at}.due_as_lost.value")
  }

  due
}

fn Trial.void(edit self, back: Back) {
  id = (@site.tickets.reversed().get(back) else return).id
  is_counted = @site.count_of(id) is not none
  expect @job.void(id).status() == if is_counted { 409 } else { 200 }
  if not is_counted { @site.tickets.retain(ticket => ticket.id != id) }
}

fn Trial.rename(edit self, part_id: Int, name: Str) {
  reply = rename(part_id, name)
  if @names.any((id, held) => id != part_id and held == name) {
    expect is_name_taken(reply)
  } else {
    expect reply.status() == 200
    @names[part_id] = name
  }

  expect price_list_names() == @names.values()
}

// Each item in the reply's list has to give its part's present name in that field.
fn Trial.check_names(self, reply: Reply, list: Str, field: Str) {
  for at in 0..reply.int_at("{list}.size") {
    expect @names.get(reply.int_at("{list}.{at}.part_id")) == reply.text_at("{list}.{at}.{field}")
  }
}

fn Trial.owed(self, through: Day) -> Money {
  @site.owed(@job.tube, through) + @site.owed(@job.board, through)
}

fn Trial.bill(edit self, through: Day) {
  reply = @job.bill(date_text(through))
  if @billed_through is some(last) and through < last {
    expect reply.text_at("code") == "already_billed"
    return
  }

  if reply.status() == 201 {
    @check_names(reply, "lines", "part")
    @invoices.push(reply.body)
    @billed_through = through
    @billed += money_at(reply, "total")
    expect @job.bill(date_text(through)).text_at("code") == "nothing_to_bill"
  } else {
    expect reply.text_at("code") == "nothing_to_bill"
  }

  expect @billed == @owed(through)
}

fn Trial.act(edit self, action: Action) {
  match action {
    :deliver(age, load) => @enter(@draft(:delivery, age, load))
    :deliver_priced_from(back, age, load) => {
      named = @deliveries.reversed()[back % @deliveries.size]
      @enter(@draft(:delivery, age, load).priced_from(named))
    }
    :give_notice(age, load) => @enter(@draft(:notice, age, load))
    :withdraw(age, load) => @enter(@draft(:withdrawal, age, load))
    :fail_to_collect(age, load) => @enter(@draft(:failed_collection, age, load))
    :pick_up(age, load, clears_site) =>
      @enter(model.Ticket { ..@draft(:pickup, age, load), clears_site })
    :bring_back(age, load) => {
      @enter(@draft(:pickup, age, load))
      @count(0, none)
    }
    :count(back, load) => @count(back, load)
    :write_off(age, load) => @enter(@draft(:write_off, age, load))
    :void(back) => @void(back)
    :set_prices(daily, weekly, monthly, replacement) => {
      prices = Prices {
        daily: Money.units(daily * 25),
        weekly: Money.units(weekly * 110),
        monthly: Money.units(monthly * 333),
        replacement: Money.units(replacement * 1001),
      }

      is_partly_free = [daily, weekly, monthly].count(rate => rate == 0) is 1 | 2
      reply = office().put("/parts/{@job.tube}/prices", json.encode(prices))
      expect reply.status() == if is_partly_free { 400 } else { 200 }
      if is_partly_free { store_prices(@job.tube, prices) }
      @prices[@job.tube] = prices
    }
    :rename_tube(to) => @rename(@job.tube, to.name)
    :rename_board(to) => @rename(@job.board, to.name)
    :bill(age) => @bill(@today - age.days)
    :let_pass(age) => {
      move_clock(day * age.days)
      @today += age.days
    }
  }
}

fn Trial.check_stock(self) {
  views = @job.contractor.get("{@job.site}/stock")
  listed = [@job.tube, @job.board].filter(part_id => @site.lists(part_id))
  expect views.int_at("parts.size") == listed.size
  @check_names(views, "parts", "name")
  for at, part_id in listed {
    part = @site.part(part_id)
    out = part.pieces.filter(piece => piece.fate is :out)
    due = @site.due_as_lost(part_id, @today)
    for (field, expected) in [
      ("part_id", part_id),
      ("delivered", part.pieces.size),
      ("returned", part.pieces.count(piece => piece.fate is :returned(_))),
      ("lost", part.pieces.count(piece => piece.fate is :lost(_))),
      ("out", out.size),
      ("under_notice", out.count(piece => piece.notice_on is not none)),
      ("awaiting_count", part.uncounted),
      ("surplus", part.surplus),
      ("due_as_lost.pieces", due.size),
    ] {
      expect (field, views.int_at("parts.{at}.{field}")) == (field, expected)
    }

    expect money_at(views, "parts.{at}.due_as_lost.value")
      == due.sum(piece => @site.prices(part_id, piece).replacement)
  }
}

fn Trial.check_collection(self) {
  expected = [@job.tube, @job.board].filter_map(part_id => {
    notices = @site.to_collect(part_id)
    name = @names.get(part_id) else panic("each part has a name")
    notices.min()
      .map(since => PartSeen { part_id, name, pieces: notices.size, since: date_text(since) })
  })

  expect @job.collection() == if expected.is_empty() { none } else { some(expected) }
}

// What the batches report says of one piece.
data PieceView { part_id: Int, came: Text, prices: Prices, lot: LotSeen }
data LotSeen { pieces: Int, status: Text, notice_on: Text? = none, rent_stopped_on: Text? = none }

data BatchSeen is json.Json {
  part_id: Int,
  delivered_on: Text,
  prices: Prices,
  lots: List<LotSeen>,
}

fn Trial.check_batches(self) {
  reply = @job.contractor.get("{@job.site}/batches")
  seen = json.decode<List<BatchSeen>>(reply.json_at("batches")).flat_map(each => {
    each.lots.flat_map(lot => List.filled(lot.pieces, PieceView {
      part_id: each.part_id,
      came: each.delivered_on,
      prices: each.prices,
      lot: LotSeen { ..lot, pieces: 1 },
    }))
  })

  expected = [@job.tube, @job.board].flat_map(part_id => {
    @site.part(part_id).pieces.map(piece => PieceView {
      part_id,
      came: date_text(piece.came),
      prices: @site.prices(part_id, piece),
      lot: LotSeen {
        pieces: 1,
        status: match piece.fate {
          :out => "out"
          :returned(_) => "returned"
          :lost(_) => "lost"
        },
        notice_on: piece.notice_on.map(date_text),
        rent_stopped_on: piece.rent_stopped_on().map(date_text),
      },
    })
  })

  expect seen == expected
}

// Two loads are out, and a notice may be overdue.
fn start_trial(job: Job, noticed: Load?) -> Trial {
  prices = json.decode<Prices>(list_prices)
  var trial = Trial {
    job,
    prices: Map.of_pairs([(job.tube, prices), (job.board, prices)]),
    names: Map.of_pairs([(job.tube, "ann's tube"), (job.board, "ann's board")]),
  }

  trial.act(:deliver(:older, :both(6, 6)))
  trial.act(:deliver(:month, :more_tubes(6)))
  if noticed is some(load) { trial.act(:give_notice(:month, load)) }
  trial
}

// ## Against the model

test "the stock and the invoices follow the model through any history" (
  noticed: Load?,
  actions: [Action; 40],
) {
  set_time_limit(10m)
  with_server(() => {
    job = start_job()
    var trial = start_trial(job, noticed)
    for action in actions {
      trial.act(action)
      trial.check_stock()
      trial.check_batches()
      trial.check_collection()
      unbilled = job.contractor.get("{job.site}/unbilled")
      trial.check_names(unbilled, "lines", "part")
      expect trial.billed + money_at(unbilled, "total") == trial.owed(trial.today)
    }

    trial.bill(trial.today)
    for at, first_sent in trial.invoices {
      expect job.contractor.get("{job.site}/invoices/{at + 1}").body == first_sent
    }
  })
}

// ## Before and after the yard's count

// Tries that write-off on each date, and voids it again. It also tries one that's far too large,
// whose refusal says how many could be written off.
fn Trial.try_write_offs(self, load: Load) -> List<Text> {
  Age.all.flat_map(age => [@lines(load), [(@job.tube, 1_000)]].map(lines => {
    reply = @job.write_off(date_text(@today - age.days), lines)
    if is_too_many(reply) { return reply.text_at("error") }
    expect @job.void(reply.int_at("id")).status() == 200
    "taken"
  }))
}

test "a count that agrees with the driver doesn't change what's due or can be written off" (
  noticed: Load?,
  actions: [Action; 8],
  pickups: [(Age, Load, Bool); 2],
  listed: Load,
) {
  set_time_limit(10m)
  with_server(() => {
    var trial = start_trial(start_job(), noticed)
    for (age, load, clears_site) in pickups { trial.act(:pick_up(age, load, clears_site)) }
    for action in actions { trial.act(action) }

    while_waiting = trial.try_write_offs(listed)
    for _ in trial.site.uncounted() { trial.count(0, none) }
    expect trial.try_write_offs(listed) == while_waiting
  })
}
