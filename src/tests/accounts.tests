// Accounts, and the tokens that sign them in.
import server/scenarios { anonymous }
import server/test_db
import ../access { Role }
import ../main { with_server, with_upgraded_server }
import ./helpers { Person, add_person, office }

with main

test "only the office hands out tokens, and a new token ends the last one" {
  with_server(() => {
    ann = add_person("ann", :yard)
    expect ann.client.get("/parts").status() == 200 and anonymous().get("/parts").status() == 401
    expect ann.client.post("/accounts/{ann.id}/token", "").status() == 403
    expect office().post("/accounts/{ann.id}/token", "").status() == 201
    expect ann.client.get("/parts").status() == 401
  })
}

test "the office lists accounts, and shuts out someone who has left" {
  with_server(() => {
    ann = add_person("ann", :driver)
    expect office().get("/accounts").json_at("items.1") == `{"id":2,"name":"ann","role":"driver"}`
    expect ann.client.get("/accounts").status() == 403
    expect office().delete("/accounts/{ann.id}/token").status() == 204
    expect ann.client.get("/parts").status() == 401
  })
}

test "the office isn't told that the admin's token is revoked, since that's a setting" {
  with_server(() => {
    expect office().delete("/accounts/1/token").status() == 409
    expect office().get("/parts").status() == 200
  })
}

test "an account's token stops working just when the office is told that it has" {
  is_replaced = each(false, true)
  with_server(() => {
    clerk = add_person("clerk", :office).client
    admin = Person { id: 1, client: office() }
    for person in Role.all.map(role => add_person(role.name, role)) + [admin] {
      path = "/accounts/{person.id}/token"
      reply = if is_replaced { clerk.post(path, "") } else { clerk.delete(path) }
      is_shut_out = person.client.get("/parts").status() == 401
      expect (person.id, is_shut_out) == (person.id, reply.status() < 300)
    }
  })
}

test "a token that an earlier version stored for the admin is revoked" {
  with_upgraded_server(:stored_admin_token, "update account set token_hash = 'old'", () => {
    expect office().get("/parts").status() == 200
    expect test_db.rows("select token_hash from account")[0][0] is none
  })
}
