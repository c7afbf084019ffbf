// Managers add and list accounts, and hand out and end their tokens.
import error
import json { Json }
import sql { Row }
import server/auth
import server/db { Page, Tx }
import server/http { Created }
import server/owned
import server/row
import server/verbs { Verbs }
import ./access { Manager, Person, Role }

pub fn add_routes(edit router: http.Router<Person>) {
  router.change("POST /accounts", add_account)
  router.read("GET /accounts", list_accounts)

  // A token is never stored, so a retry can't be sent the same one. It gets a new one.
  router.change("POST /accounts/:id/token", replace_token, key: :ignored)
  router.change("DELETE /accounts/:id/token", end_token)
}

type Name = Text where 1 <= it.char_count() <= 100

data NewAccount is Json { name: Name, role: Role }
data Added is Json, Row { id: Int }

fn add_account(manager: Manager, edit tx: Tx, new: NewAccount) -> Created<Added> {
  Created(row.required(tx.execute_one<Added>("""
    insert into {access.accounts(manager)} (name, role) values ({new.name}, {new.role})
    returning *
    """)))
}

data Account is Json, Row { id: Int, name: Text, role: Role, has_token: Bool }

fn list_accounts(manager: Manager, paging: owned.Wanted<100>) -> Page<Account> {
  rows: sql.Rows<Account> = """
    select id, name, role, (id = {access.admin_id} or token_hash is not null) as has_token
    from {access.accounts(manager)}
    """
  db.page<Account>(rows, "id", paging.page())
}

// The account's last token stops working. `must_change` fails with 404 if no row matches.
fn replace_token(manager: Manager, edit tx: Tx, id: Int) -> http.Response {
  check_token_is_stored(id)
  token = auth.new_token()
  tx.must_change("update {access.accounts(manager)} set token_hash = {token.hash} where id = {id}")
  http.json_with_token(201, "token", token)
}

fn end_token(manager: Manager, edit tx: Tx, id: Int) {
  check_token_is_stored(id)
  tx.must_change("update {access.accounts(manager)} set token_hash = null where id = {id}")
}

fn check_token_is_stored(id: Int) {
  if id == access.admin_id {
    fail error.conflict("Change ADMIN_TOKEN and restart instead.", code: "token_is_a_setting")
  }
}
