// Who is calling, and which rows they may reach. A statement takes each table from one of these
// functions, so a handler can't forget the caller's store.

import json { Json }
import keys
import sql { Row }
import server/auth
import server/http { Staff }
import server/row_ids
import server/tables

// ## Callers

// In order of rank, since the library knows a role by its number. A manager is its `Staff`.
pub type Role = clerk | manager
pub Role is Json
pub Role is Row

const admin_id: Str = "1"

// The first manager's token is a setting.
pub fn sign_in(request: http.SignInRequest, admin_token: keys.Key) -> auth.SignIn<Text> {
  proof = auth.verify_key("ADMIN_TOKEN", request.bearer(), admin_token) catch e {
    return auth.key_unavailable(e)
  }

  auth.by_proof_lookup(proof, _ => :found(copy admin_id, Int(Role.manager)))
}

// ## Tables

pub type Stores {}
Stores is tables.Shared { name = "store" }

pub Stores is row_ids.Table {
  Key = Int
  fn column() -> row_ids.Column { Stores.whole().ids_in("id") }
}

pub fn all_stores(_: Staff<Text>) -> sql.Writable<Stores, sql.Everyone> { Stores.rows() }
