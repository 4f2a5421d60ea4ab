// These tests run the real server beside an empty database, on a simulated network and clock.
import json
import keys { FakeKeys }
import server/db { Schema }
import server/scenarios { TestClient, anonymous, as_user }
import server/test_db

with scenarios

const admin_token: Str = "the admin's token for tests"

// The test database accepts any client, so its password is empty.
with Keys, KeyChecks =
  FakeKeys.with_keys([("DATABASE_URL", "".bytes), ("ADMIN_TOKEN", admin_token.bytes)])

// The clock starts on 2027-03-01, just after 09:00 UTC.
fn with_server(scene: fn()) { test_db.run(main, database.Migrations.steps, scene) }

fn with_token(name: Str, token: Str) -> TestClient {
  as_user(name).with_header("authorization", "Bearer {token}")
}

fn office() -> TestClient { with_token("admin", admin_token) }

data Person { id: Int, client: TestClient }

fn add_person(name: Str, role: Role) -> Person {
  body = json.object().put("name", name).put("role", role).finish()
  id = office().post("/accounts", body).int_at("id")
  token = office().post("/accounts/{id}/token", "").text_at("token")
  Person { id, client: with_token(name, token) }
}

const list_prices = `{"daily":1.00,"weekly":4.00,"monthly":12.00,"replacement":50.00}`

fn part_body(name: Str, prices: Str = list_prices) -> Text {
  "\{\"name\":{json.quote(name)},\"prices\":{prices}}"
}

fn add_part(name: Str) -> Int { office().post("/parts", part_body(name)).int_at("id") }

// ## Accounts and parts

test "only the office hands out tokens, and a new token ends the last one" {
  with_server(() => {
    ann = add_person("ann", :yard)
    expect ann.client.get("/parts").status() == 200 and anonymous().get("/parts").status() == 401
    expect ann.client.post("/accounts/{ann.id}/token", "").status() == 403
    expect office().post("/accounts/{ann.id}/token", "").status() == 201
    expect ann.client.get("/parts").status() == 401
  })
}

test "the office keeps the price list, and everyone reads it" {
  with_server(() => {
    ann = add_person("ann", :contractor).client
    _ = add_part("Tube")
    expect ann.get("/parts").json_at("items.0.prices") == list_prices
    expect ann.post("/parts", part_body("Board")).status() == 403
    expect office().post("/parts", part_body("Tube")).text_at("code") == "name_taken"
    for daily in ["-1", "0.001", "100000.01"] {
      expect office()
          .post("/parts", part_body("Board", list_prices.replace("1.00", daily)))
          .status()
        == 400
    }
  })
}

// ## Sites

fn site_body(name: Str, contractor_id: Int) -> Text {
  json.object().put("name", name).put("contractor_id", contractor_id).finish()
}

// Returns the site's path.
fn add_site(name: Str, contractor: Person) -> Text {
  "/sites/{office().post("/sites", site_body(name, contractor.id)).int_at("id")}"
}

test "a contractor sees only their own sites, and staff see them all" {
  with_server(() => {
    (ann, bo, dev) =
      (add_person("ann", :contractor), add_person("bo", :contractor), add_person("dev", :driver))
    site = add_site("Mill Lane", ann)
    expect ann.client.get(site).text_at("name") == "Mill Lane"
    expect bo.client.get(site).status() == 404 and bo.client.get("/sites").int_at("items.size") == 0
    expect dev.client.get("/sites").int_at("items.size") == 1
    expect ann.client.post("/sites", site_body("Mine", ann.id)).status() == 403
    expect office().post("/sites", site_body("Depot", dev.id)).text_at("code")
      == "unknown_contractor"
  })
}
