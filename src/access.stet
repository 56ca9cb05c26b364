// Who is calling, and which rows they may reach. A statement takes each table from here.

import keys
import sql
import server/auth
import server/http
import server/row_ids
import server/tables

// ## Callers

const admin_id: Str = "1"

pub fn sign_in(request: http.SignInRequest, admin_token: keys.Key) -> auth.SignIn<Text> {
  proof = auth.verify_key("ADMIN_TOKEN", request.bearer(), admin_token) catch e {
    return auth.key_unavailable(e)
  }

  auth.by_proof_lookup(proof, _ => :found(copy admin_id, 0))
}

// ## Tables
// The inventory describes one cluster, and all of its operators share it.

pub type Objects {}
Objects is tables.Shared { name = "object" }

pub Objects is row_ids.Table {
  Key = Int
  fn column() -> row_ids.Column { Objects.whole().ids_in("id") }
}

pub fn objects() -> sql.Writable<Objects, sql.Everyone> { Objects.rows() }
