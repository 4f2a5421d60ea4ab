// The price list.
import error
import json { Json }
import sql { Row }
import server/db { Page, Tx }
import server/http { Created, SignedIn }
import server/owned
import server/row_ids { Id }
import server/verbs { Verbs }
import ./access { Office, Parts }
import ./money { Prices }

pub fn add_routes(edit router: http.Router<Text>) {
  router.read("GET /parts", list_parts)
  router.change("POST /parts", add_part)
  router.change("PUT /parts/:id/prices", set_prices)
  router.change("PUT /parts/:id/name", rename)
}

pub data Part is Json, Row { id: Id<Parts>, name: Text, prices: Prices }

fn list_parts(_: SignedIn<Text>, paging: owned.Wanted<500>) -> Page<Part> {
  db.page<Part>(access.parts(), "id", paging.page())
}

// One free period makes every hire free. This isn't a rule of Prices, since those that are already
// stored may have one.
fn check_rates(prices: Prices) {
  free_periods = [prices.daily, prices.weekly, prices.monthly].count(rate => rate == 0)
  if 0 < free_periods < 3 {
    fail error.bad_request(
      "A rate of 0 would make every hire free. To leave a period out, give it the highest price, 100000. For a free part, make all three rates 0.",
      code: "zero_rate",
    )
  }
}

type PartName = Text where 1 <= it.char_count() <= 100
data NewPart is Json { name: PartName, prices: Prices }

fn name_taken() -> error.Error {
  error.conflict("Another part has that name.", code: "name_taken")
}

fn add_part(office: Office, edit tx: Tx, new: NewPart) -> Created<Part> {
  check_rates(new.prices)
  Prices { daily, weekly, monthly, replacement } = new.prices
  Created(
    tx.execute_one<Part>("""
      insert into {access.editable_parts(office)} (name, daily, weekly, monthly, replacement)
      values ({new.name}, {daily}, {weekly}, {monthly}, {replacement})
      on conflict (name) do nothing returning *
      """)
      else fail name_taken()
  )
}

// Batches that have already been delivered keep the prices that they went out at.
fn set_prices(office: Office, edit tx: Tx, id: Int, prices: Prices) -> Part {
  check_rates(prices)
  error.found(tx.execute_one<Part>("""
    update {access.editable_parts(office)}
    set daily = {prices.daily}, weekly = {prices.weekly}, monthly = {prices.monthly},
      replacement = {prices.replacement}
    where id = {id} returning *
    """))
}

data NewName is Json { name: PartName }

// The unique index decides, since a look beforehand would miss a part that's being added. Invoices
// that have already been issued keep the old name.
fn rename(office: Office, edit tx: Tx, id: Int, new: NewName) -> Part {
  renamed = tx.try_execute_all<Part>(
    "update {access.editable_parts(office)} set name = {new.name} where id = {id} returning *"
  ) catch error.Error { cause: :duplicate(_), .. } {
    fail name_taken()
  }

  error.found(renamed.first())
}

data Named is Row { id: Int, name: Text }

pub fn names(edit tx: Tx, ids: [Int]) -> Map<Int, Text> {
  found = tx.all<Named>("select id, name from {access.parts()} where id = any({ids})")
  Map.of(found, part => (part.id, copy part.name))
}
