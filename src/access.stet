// Who is calling, and which rows they may reach. A statement takes each table from one of these
// functions, so a handler can't forget the caller's store.

import error
import json { Json }
import keys
import sql { Row }
import server/auth
import server/db { Tx }
import server/http { MaybeStaff, Staff }
import server/row_ids { Id }
import server/tables
import server/verbs
import ./calendar { Schedule }

// ## Callers

// In order of rank, since the library knows a role by its number. A manager is its `Staff`.
pub type Role = clerk | manager
pub Role is Json
pub Role is Row

// A migration adds this account, which is a manager's.
const admin_id: Str = "1"

data TokenOwner is Row { id: Int, role: Role }

// The admin's token is a setting. Every other is stored, as its hash.
pub fn sign_in(request: http.SignInRequest, admin_token: keys.Key) -> auth.SignIn<Text> {
  proof = auth.verify_key("ADMIN_TOKEN", request.bearer(), admin_token) catch e {
    return auth.key_unavailable(e)
  }

  if proof is not none {
    return auth.by_proof_lookup(proof, _ => :found(copy admin_id, Int(Role.manager)))
  }

  auth.by_hash(request.bearer(), hash => {
    owner = Accounts.whole().find_by_token<TokenOwner>("token_hash", hash) else return :unknown
    :found("{owner.id}", Int(owner.role))
  })
}

// A manager, or a clerk of the store in the path. To another store's clerk, it doesn't exist.
pub check AtStore { pub readonly store: Store }

data StorePath { store: Int }

pub AtStore is verbs.Caller<Text> {
  checks = ["works at the store"]

  fn admit(take by: MaybeStaff<Text>, given: StorePath, edit tx: Tx) -> AtStore {
    AtStore { store: error.found(tx.find<Store>(visible_stores(by), given.store)) }
  }
}

pub fn visit(_: Staff<Text>, store: Store) -> AtStore { AtStore { store } }

// ## Tables

pub type Accounts {}
Accounts is tables.Shared { name = "account" }

pub fn all_accounts(_: Staff<Text>) -> sql.Writable<Accounts, sql.Everyone> { Accounts.rows() }

pub type Stores {}
pub data Store is Json, Row { id: Id<Stores>, name: Text, delivery_hours: Schedule }
Stores is tables.Shared { name = "store" }

pub Stores is row_ids.Table {
  Key = Int
  fn column() -> row_ids.Column { Stores.whole().ids_in("id") }
}

pub fn all_stores(_: Staff<Text>) -> sql.Writable<Stores, sql.Everyone> { Stores.rows() }

pub fn lock_store(at: AtStore, edit tx: Tx) {
  _ = error.found(tx.find_for_update<Store>(Stores.rows(), at.store.id))
}

pub fn visible_stores(user: MaybeStaff<Text>) -> sql.Rows<Stores> {
  stores = Stores.rows().read_only()
  if user.staff is not none { return stores }
  account_id = user.caller.id.to_int() else panic("sign_in names an account by its number")
  stores.where("id in (select store_id from {Accounts.rows()} where account.id = {account_id})")
}

pub type Items {}

Items is tables.Shared {
  name = "item"
  fixed = ["store_id"]
}

pub Items is row_ids.Table {
  Key = Int
  fn column() -> row_ids.Column { Items.whole().ids_in("id") }
}

pub fn items(at: AtStore) -> sql.Writable<Items, sql.Everyone> {
  Items.rows().restrict_to("store_id = {at.store.id}")
}

pub type Sheets {}

Sheets is tables.Shared {
  name = "sheet"
  fixed = ["store_id", "item_id", "day"]
}

pub fn sheets(at: AtStore) -> sql.Writable<Sheets, sql.Everyone> {
  Sheets.rows().restrict_to("store_id = {at.store.id}")
}
