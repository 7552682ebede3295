// Release managers add accounts, and hand out their tokens.
import error
import json { Json }
import sql { Row }
import server/auth
import server/db { Page, Tx }
import server/http { Created }
import server/owned
import server/row
import server/verbs { Verbs }
import ./access { Manager, Role, admin_id }

pub fn add_routes(edit router: http.Router<Text>) {
  router.read("GET /accounts", list_accounts)
  router.change("POST /accounts", add_account)

  // A token is never stored, so a retry can't be sent the same one. It gets a new one.
  router.change("POST /accounts/:id/token", replace_token, key: :ignored)
  router.change("DELETE /accounts/:id/token", revoke_token)
}

data Account is Json, Row { id: Int, name: Text, role: Role, has_token: Bool }

fn list_accounts(manager: Manager, paging: owned.Wanted<100>) -> Page<Account> {
  rows: sql.Rows<Account> = """
    select id, name, role, (id = {admin_id} or token_hash is not null) as has_token
    from {access.edit_accounts(manager)}
    """

  db.page<Account>(rows, "id", paging.page())
}

type Name = Text where 1 <= it.char_count() <= 100

data NewAccount is Json { name: Name, role: Role }
data Added is Json, Row { id: Int }

fn add_account(manager: Manager, edit tx: Tx, new: NewAccount) -> Created<Added> {
  Created(row.required(tx.execute_one<Added>("""
    insert into {access.edit_accounts(manager)} (name, role) values ({new.name}, {new.role})
    returning *
    """)))
}

// The account's last token stops working. `must_change` fails with 404 if no row matches.
fn replace_token(manager: Manager, edit tx: Tx, id: Int) -> http.Response {
  require_not_admin(id)
  token = auth.new_token()
  tx.must_change(
    "update {access.edit_accounts(manager)} set token_hash = {token.hash} where id = {id}"
  )
  http.json_with_token(201, "token", token)
}

fn revoke_token(manager: Manager, edit tx: Tx, id: Int) {
  require_not_admin(id)
  tx.must_change("update {access.edit_accounts(manager)} set token_hash = null where id = {id}")
}

// A stored token for that account would outlast a new ADMIN_TOKEN.
fn require_not_admin(id: Int) {
  if id == admin_id {
    fail error.conflict("The admin account's only token is ADMIN_TOKEN.", code: "admin_account")
  }
}
