// The office adds accounts, and hands out their tokens.
import error
import json { Json }
import sql { Row }
import server/auth
import server/db { Page, Tx }
import server/http { Created }
import server/owned
import server/row
import server/verbs { Verbs }
import ./access { Office, Role }

pub fn add_routes(edit router: http.Router<Text>) {
  router.read("GET /accounts", list_accounts)
  router.change("POST /accounts", add_account)

  // A token is never stored, so a retry can't be sent the same one. It gets a new one.
  router.change("POST /accounts/:id/token", replace_token, key: :ignored)
  router.change("DELETE /accounts/:id/token", revoke_token)
}

data Account is Json, Row { id: Int, name: Text, role: Role }

fn list_accounts(office: Office, paging: owned.Wanted<100>) -> Page<Account> {
  db.page<Account>(access.accounts(office), "id", paging.page())
}

type Name = Text where 1 <= it.char_count() <= 100

data NewAccount is Json { name: Name, role: Role }
data Added is Json, Row { id: Int }

fn add_account(office: Office, edit tx: Tx, new: NewAccount) -> Created<Added> {
  Created(row.required(tx.execute_one<Added>("""
    insert into {access.accounts(office)} (name, role) values ({new.name}, {new.role})
    returning *
    """)))
}

// The account's last token stops working. `must_change` fails with 404 if no row matches.
fn replace_token(office: Office, edit tx: Tx, id: Int) -> http.Response {
  check_not_admin(id)
  token = auth.new_token()
  tx.must_change("update {access.accounts(office)} set token_hash = {token.hash} where id = {id}")
  http.json_with_token(201, "token", token)
}

// For someone who has left. The account stays, since their tickets name it.
fn revoke_token(office: Office, edit tx: Tx, id: Int) {
  check_not_admin(id)
  tx.must_change("update {access.accounts(office)} set token_hash = null where id = {id}")
}

fn check_not_admin(id: Int) {
  if id == access.admin_id {
    fail error.conflict(
      "This account signs in with ADMIN_TOKEN. Change that setting, and restart the service.",
      code: "token_is_a_setting",
    )
  }
}
