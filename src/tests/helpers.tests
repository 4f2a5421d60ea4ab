// What the tests of the whole server share. A helper that just one subject needs is in that
// subject's file.
import json
import sql
import server/db { Db }
import server/scenarios { Reply, TestClient, as_user }
import server/test_db
import ../access { Role }
import ../main { admin_token }
import ../money { Prices }
import ../tickets

// ## People

pub fn with_token(name: Str, token: Str) -> TestClient {
  as_user(name).with_header("authorization", "Bearer {token}")
}

pub fn office() -> TestClient { with_token("admin", admin_token) }

pub data Person { id: Int, client: TestClient }

pub fn add_person(name: Str, role: Role) -> Person {
  body = json.object().put("name", name).put("role", role).finish()
  id = office().post("/accounts", body).int_at("id")
  token = office().post("/accounts/{id}/token", "").text_at("token")
  Person { id, client: with_token(name, token) }
}

// ## Parts and sites

pub const list_prices = `{"daily":1.00,"weekly":4.00,"monthly":12.00,"replacement":50.00}`

pub fn part_body(name: Str, prices: Str = list_prices) -> Text {
  "\{\"name\":{json.quote(name)},\"prices\":{prices}}"
}

pub fn add_part(name: Str) -> Int { office().post("/parts", part_body(name)).int_at("id") }

pub fn double_prices(part_id: Int) {
  doubled = `{"daily":2,"weekly":8,"monthly":24,"replacement":100}`
  expect office().put("/parts/{part_id}/prices", doubled).status() == 200
}

pub fn name_body(name: Str) -> Text { json.object().put("name", name).finish() }

pub fn rename(part_id: Int, name: Str) -> Reply {
  office().put("/parts/{part_id}/name", name_body(name))
}

pub fn price_list_names() -> List<Text> {
  reply = office().get("/parts")
  List.filled_by(reply.int_at("items.size"), i => reply.text_at("items.{i}.name"))
}

pub fn site_body(name: Str, contractor_id: Int) -> Text {
  json.object().put("name", name).put("contractor_id", contractor_id).finish()
}

// Returns the site's path.
pub fn add_site(name: Str, contractor: Person) -> Text {
  "/sites/{office().post("/sites", site_body(name, contractor.id)).int_at("id")}"
}

// ## A job

// A site with one of each kind of person, and two parts at the list prices.
pub data Job {
  site: Text,
  contractor: TestClient,
  driver: TestClient,
  yard: TestClient,
  tube: Int,
  board: Int,
}

pub fn start_job(name: Str = "ann", tube: Str? = none, board: Str? = none) -> Job {
  contractor = add_person(name, :contractor)
  Job {
    site: add_site("{name}'s site", contractor),
    contractor: contractor.client,
    driver: add_person("{name}'s driver", :driver).client,
    yard: add_person("{name}'s counter", :yard).client,
    tube: add_part(tube else "{name}'s tube"),
    board: add_part(board else "{name}'s board"),
  }
}

// The office enters its deliveries and pickups, so they can have any date.
pub fn start_old_job() -> Job { Job { ..start_job(), driver: office() } }

// 100 tubes went out on 1 June 2026, and some had notice a week later.
pub fn start_june_job(noticed: Int) -> Job {
  job = start_old_job()
  expect job.deliver("2026-06-01", [(job.tube, 100)]).status() == 201
  if noticed > 0 {
    expect job.backdate_notice("2026-06-08", [(job.tube, noticed)]).status() == 201
  }

  job
}

// ## Entering tickets and billing

data TicketBody is json.Json {
  date: Text?,
  lines: List<tickets.TicketLine>,
  clears_site: Bool?,
  prices_from: Int?,
}

// Each line is a part and its pieces. Whatever is none is left out.
pub fn ticket_body(
  date: Str?,
  lines: [(Int, Int)],
  clears_site: Bool? = none,
  prices_from: Int? = none,
) -> Text {
  listed = lines.map(((part_id, pieces)) => tickets.TicketLine { part_id, pieces })
  json.encode(TicketBody { date, lines: listed, clears_site, prices_from })
}

pub fn Job.deliver(self, date: Str?, lines: [(Int, Int)]) -> Reply {
  @driver.post("{@site}/deliveries", ticket_body(date, lines))
}

pub fn Job.deliver_priced_from(self, delivery_id: Int, date: Str?, lines: [(Int, Int)]) -> Reply {
  office().post("{@site}/deliveries", ticket_body(date, lines, prices_from: delivery_id))
}

pub fn Job.give_notice(self, lines: [(Int, Int)]) -> Reply {
  @contractor.post("{@site}/notices", ticket_body(none, lines))
}

pub fn Job.backdate_notice(self, date: Str, lines: [(Int, Int)]) -> Reply {
  office().post("{@site}/notices", ticket_body(date, lines))
}

pub fn Job.withdraw(self, date: Str, lines: [(Int, Int)]) -> Reply {
  office().post("{@site}/withdrawals", ticket_body(date, lines))
}

pub fn Job.fail_to_collect(self, date: Str, lines: [(Int, Int)]) -> Reply {
  office().post("{@site}/failed-collections", ticket_body(date, lines))
}

// Returns the pickup's id.
pub fn Job.pick_up(self, date: Str?, lines: [(Int, Int)]) -> Int {
  @driver.post("{@site}/pickups", ticket_body(date, lines)).int_at("id")
}

// Enters a pickup that clears the site, and returns its id.
pub fn Job.pick_up_last(self, date: Str, lines: [(Int, Int)]) -> Int {
  @driver.post("{@site}/pickups", ticket_body(date, lines, clears_site: true)).int_at("id")
}

pub fn Job.count(self, pickup_id: Int, lines: [(Int, Int)]) -> Reply {
  @yard.post("{@site}/pickups/{pickup_id}/count", ticket_body(none, lines))
}

pub fn Job.bring_back(self, date: Str?, lines: [(Int, Int)]) {
  expect @count(@pick_up(date, lines), lines).status() == 201
}

pub fn Job.clear(self, date: Str, lines: [(Int, Int)]) {
  expect @count(@pick_up_last(date, lines), lines).status() == 201
}

pub fn Job.write_off(self, date: Str?, lines: [(Int, Int)]) -> Reply {
  office().post("{@site}/write-offs", ticket_body(date, lines))
}

pub fn Job.void(self, ticket_id: Int) -> Reply {
  office().post("{@site}/tickets/{ticket_id}/void", "")
}

pub fn Job.bill(self, through: Str) -> Reply {
  office().post("{@site}/invoices", json.object().put("through", through).finish())
}

// ## Reading replies

pub fn is_too_many(reply: Reply) -> Bool {
  reply.status() == 409 and reply.text_at("code") == "too_many"
}

pub fn is_name_taken(reply: Reply) -> Bool {
  reply.status() == 409 and reply.text_at("code") == "name_taken"
}

// The named numbers for the site's first part.
pub fn Job.stock(self, fields: [Str]) -> List<Int> {
  reply = @contractor.get("{@site}/stock")
  fields.map(field => reply.int_at("parts.0.{field}"))
}

// How many of the site's first part are due as lost, and their value.
pub fn Job.due_as_lost(self) -> Text {
  reply = @contractor.get("{@site}/stock")
  "{reply.int_at("parts.0.due_as_lost.pieces")} for {reply.json_at("parts.0.due_as_lost.value")}"
}

pub data PartSeen { part_id: Int, name: Text, pieces: Int, since: Text }
data CollectionSeen is json.Json { site_id: Int, parts: List<PartSeen> }

// The site's parts on the collection list, or none if it isn't listed.
pub fn Job.collection(self) -> List<PartSeen>? {
  items = json.decode<List<CollectionSeen>>(@driver.get("/collections").json_at("items"))
  items.first_where(item => "/sites/{item.site_id}" == @site).map(item => copy item.parts)
}

pub fn Job.listed(self) -> Text {
  seen = @collection() else return "not listed"
  seen.map(part => "{part.pieces} since {part.since}").join(", ")
}

// An invoice's lines and total, as in "30 daily, 2 weekly = 38.00".
pub fn summary(invoice: Reply) -> Text {
  lines = List.filled_by(
    invoice.int_at("lines.size"),
    i => "{invoice.int_at("lines.{i}.quantity")} {invoice.text_at("lines.{i}.charge")}",
  )
  "{lines.join(", ")} = {invoice.json_at("total")}"
}

// The name on each line of an invoice, or of what's unbilled.
pub fn names_on(invoice: Reply) -> List<Text> {
  List.filled_by(invoice.int_at("lines.size"), i => invoice.text_at("lines.{i}.part"))
}

// ## Going round the server

// Sends the statements straight to the database, as one transaction.
pub fn run_sql(statements: [sql.Statement]) {
  with db.Pool = db.new_pool(), Db = test_db.of_scene() {
    db.transaction(tx => for statement in statements { tx.execute(statement) })
  }
}

// As an earlier version could have, whatever the rates are.
pub fn store_prices(part_id: Int, prices: Prices) {
  Prices { daily, weekly, monthly, replacement } = prices
  run_sql([
    """
      update part set daily = {daily}, weekly = {weekly}, monthly = {monthly}, replacement = {replacement}
      where id = {part_id}
      """,
  ])
}
