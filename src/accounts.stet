// Managers add accounts, and hand out their tokens.
import error
import json { Json }
import sql { Row }
import server/auth
import server/db { Page, Tx }
import server/http { Created }
import server/row
import server/verbs { Verbs }
import ./access { Login, Manager, Role, Store }
import ./stores { Name, Paging }

pub fn add_routes(edit router: http.Router<Login>) {
  router.change("POST /accounts", add_account)
  router.query("GET /accounts", list_accounts)

  // A token is never stored, so a retry can't be sent the same one. It gets a new one.
  router.change("POST /accounts/:id/token", replace_token, key: :ignored)
  router.change("DELETE /accounts/:id/token", revoke_token)
}

data NewAccount is Json { name: Name, role: Role, store_id: Int? = none }
data Added is Json, Row { id: Int }

fn add_account(manager: Manager, edit tx: Tx, new: NewAccount) -> Created<Added> {
  if (new.role == :clerk) != (new.store_id is not none) {
    fail error.bad_request("A clerk needs a store_id, and a manager has none.")
  }

  if new.store_id is some(id) {
    _ = error.found(tx.find<Store>(access.all_stores(manager), id))
  }

  Created(row.required(tx.execute_one<Added>("""
    insert into {access.all_accounts(manager)} (name, role, store_id)
    values ({new.name}, {new.role}, {new.store_id}) returning *
    """)))
}

data Account is Json, Row { id: Int, name: Text, role: Role, store_id: Int? }

fn list_accounts(manager: Manager, edit tx: Tx, paging: Paging) -> Page<Account> {
  tx.page<Account>(access.all_accounts(manager), "id", paging.page())
}

// The account's last token stops working.
fn replace_token(manager: Manager, edit tx: Tx, id: Int) -> http.Response {
  access.lock_account(manager, edit tx, id)
  token = auth.new_token()
  tx.must_change(
    "update {access.all_accounts(manager)} set token_hash = {token.hash} where id = {id}"
  )
  http.json_with_token(201, "token", token)
}

fn revoke_token(manager: Manager, edit tx: Tx, id: Int) {
  tx.must_change("update {access.all_accounts(manager)} set token_hash = null where id = {id}")
}
