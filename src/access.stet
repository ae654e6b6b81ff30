// Who is calling, and which rows they may reach. A statement takes each table from one of these
// functions, so a handler can't forget whose rows it may use.

import json { Json }
import keys
import sql { Row }
import server/auth
import server/http { Staff }
import server/row_ids
import server/tables

// ## Callers

// In order of rank, since the library knows a role by its number.
pub type Role = clerk | officer
pub Role is Json
pub Role is Row

pub type Officer = Staff<Text>

const admin_id: Str = "1"

pub fn sign_in(request: http.SignInRequest, admin_token: keys.Key) -> auth.SignIn<Text> {
  proof = auth.verify_key("ADMIN_TOKEN", request.bearer(), admin_token) catch e {
    return auth.key_unavailable(e)
  }

  auth.by_proof_lookup(proof, _ => :found(copy admin_id, Int(Role.officer)))
}

// ## What the office enters

pub type Valleys {}
Valleys is tables.Shared { name = "valley" }

pub Valleys is row_ids.Table {
  Key = Int
  fn column() -> row_ids.Column { Valleys.whole().ids_in("id") }
}

pub fn all_valleys(_: Officer) -> sql.Writable<Valleys, sql.Everyone> { Valleys.rows() }
