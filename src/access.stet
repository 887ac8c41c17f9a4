// Who is calling, and which rows they may reach. A statement takes each table from one of these
// functions, so a handler can't forget the caller's store.

import error
import json { Json }
import keys
import sql { Row }
import server/auth
import server/db { Tx }
import server/http { MaybeStaff, Staff }
import server/row_ids { Id }
import server/tables
import server/verbs
import ./calendar { Schedule }

// ## Callers

// In order of rank, since the library knows a role by its number. A manager is its `Staff`.
pub type Role = clerk | manager
pub Role is Json
pub Role is Row

// A migration adds this account, which is a manager's.
const admin_id = 1

// Who a request came from, and by which token. The admin's is a setting, and has no hash.
pub type Login { account_id: Int, token_hash: [u8; 32]? }

data TokenOwner is Row { id: Int, role: Role }

pub fn sign_in(request: http.SignInRequest, admin_token: keys.Key) -> auth.SignIn<Login> {
  proof = auth.verify_key("ADMIN_TOKEN", request.bearer(), admin_token) catch e {
    return auth.key_unavailable(e)
  }

  if proof is not none {
    return auth.by_proof_lookup_with_id(
      proof,
      _ => :found(Login { account_id: admin_id, token_hash: none }, Int(Role.manager)),
      login => "{login.account_id}",
    )
  }

  auth.by_hash_with_id(
    request.bearer(),
    hash => {
      owner = Accounts.whole().find_by_token<TokenOwner>("token_hash", hash) else return :unknown
      :found(Login { account_id: owner.id, token_hash: hash }, Int(owner.role))
    },
    login => "{login.account_id}",
  )
}

// A token can end while a request's body is arriving, so each caller below checks it again.
fn Login.confirm(self, edit tx: Tx) {
  hash = @token_hash else return
  if tx.one<Int>("select id from {Accounts.rows()} where token_hash = {hash}") is none {
    fail error.new(401, code: "token_ended")
  }
}

pub check Manager { login: Login }

pub Manager is verbs.Caller<Login> {
  checks = ["has a token"]

  fn admit(take by: Staff<Login>, _: (), edit tx: Tx) -> Manager {
    by.id.confirm(edit tx)
    Manager { login: by.id }
  }
}

// A clerk or a manager.
pub check Employee { account_id: Int, is_manager: Bool }

pub Employee is verbs.Caller<Login> {
  checks = ["has a token"]

  fn admit(take by: MaybeStaff<Login>, _: (), edit tx: Tx) -> Employee { employee(by, edit tx) }
}

fn employee(by: MaybeStaff<Login>, edit tx: Tx) -> Employee {
  by.caller.id.confirm(edit tx)
  Employee { account_id: by.caller.id.account_id, is_manager: by.staff is not none }
}

// A manager, or a clerk of the store in the path. To another store's clerk, it doesn't exist.
pub check AtStore { pub readonly store: Store }

data StorePath { store: Int }

pub AtStore is verbs.Caller<Login> {
  checks = ["has a token", "works at the store"]

  fn admit(take by: MaybeStaff<Login>, given: StorePath, edit tx: Tx) -> AtStore {
    stores = visible_stores(employee(by, edit tx))
    AtStore { store: error.found(tx.find<Store>(stores, given.store)) }
  }
}

pub fn visit(_: Manager, store: Store) -> AtStore { AtStore { store } }

// ## Tables

pub type Accounts {}
Accounts is tables.Shared { name = "account" }

pub fn all_accounts(_: Manager) -> sql.Writable<Accounts, sql.Everyone> { Accounts.rows() }

// The wait for the lock may be a wait for the manager's own revocation, so it checks them after.
pub fn lock_account(manager: Manager, edit tx: Tx, id: Int) {
  _ = error.found(tx.find_for_update<TokenOwner>(Accounts.rows(), id))
  manager.login.confirm(edit tx)
}

pub type Stores {}
pub data Store is Json, Row { id: Id<Stores>, name: Text, delivery_hours: Schedule }
Stores is tables.Shared { name = "store" }

pub Stores is row_ids.Table {
  Key = Int
  fn column() -> row_ids.Column { Stores.whole().ids_in("id") }
}

pub fn all_stores(_: Manager) -> sql.Writable<Stores, sql.Everyone> { Stores.rows() }

pub fn lock_store(at: AtStore, edit tx: Tx) {
  _ = error.found(tx.find_for_update<Store>(Stores.rows(), at.store.id))
}

pub fn visible_stores(user: Employee) -> sql.Rows<Stores> {
  stores = Stores.rows().read_only()
  if user.is_manager { return stores }
  stores.where(
    "id in (select store_id from {Accounts.rows()} where account.id = {user.account_id})"
  )
}

pub type Items {}

Items is tables.Shared {
  name = "item"
  fixed = ["store_id"]
}

pub Items is row_ids.Table {
  Key = Int
  fn column() -> row_ids.Column { Items.whole().ids_in("id") }
}

pub fn items(at: AtStore) -> sql.Writable<Items, sql.Everyone> {
  Items.rows().restrict_to("store_id = {at.store.id}")
}

// The database calls a day's record a sheet. In the code, that word is only for the order sheet.
pub type Records {}

Records is tables.Shared {
  name = "sheet"
  fixed = ["store_id", "item_id", "day"]
}

pub fn records(at: AtStore) -> sql.Writable<Records, sql.Everyone> {
  Records.rows().restrict_to("store_id = {at.store.id}")
}

pub type PlacedOrders {}

PlacedOrders is tables.Shared {
  name = "placed_order"
  fixed = ["store_id", "item_id", "day", "hour"]
}

pub fn placed_orders(at: AtStore) -> sql.Writable<PlacedOrders, sql.Everyone> {
  PlacedOrders.rows().restrict_to("store_id = {at.store.id}")
}
