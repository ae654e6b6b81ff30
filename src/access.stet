// Who is calling, and which rows they may reach. A statement takes each table from one of these
// functions, so a handler can't forget whose rows it may use.

import error
import json { Json }
import keys
import sql { Row }
import server/auth
import server/db { Tx }
import server/http { SignedIn, Staff }
import server/row_ids
import server/tables
import server/verbs

// ## Callers

// In order of rank, since the library knows a role by its number.
pub type Role = clerk | officer
pub Role is Json
pub Role is Row

// Whose token a request came with. The admin's isn't stored, so it has no hash.
pub type Login { account_id: Int, token_hash: List<u8>? }

// A token can be ended after its request has signed in, so each caller below looks at it again, in
// the handler's transaction.
fn check_token(edit tx: Tx, caller: SignedIn<Login>) {
  hash = caller.id.token_hash else return
  found =
    tx.one<Int>("select id from {Accounts.readable(caller.owner())} where token_hash = {hash}")
  if found is none {
    fail error.new(401, "that token has ended", code: "token_ended")
  }
}

pub check Officer { staff: Staff<Login> }

pub Officer is verbs.Caller<Login> {
  checks = ["its token hasn't ended"]

  fn admit(take by: Staff<Login>, _given: (), edit tx: Tx) -> Officer {
    check_token(edit tx, http.caller_of_staff(by))
    Officer { staff: by }
  }
}

// Someone who may keep the records of the cooperative in the path: its clerk, or an officer.
pub check Keeper { pub account_id: Int, pub cooperative_id: Int }

pub data InCooperative { cooperative: Int }

pub Keeper is verbs.Caller<Login> {
  checks = ["its token hasn't ended", "its clerk or an officer"]

  // To a clerk, another cooperative's records look as if they didn't exist.
  fn admit(take by: SignedIn<Login>, given: InCooperative, edit tx: Tx) -> Keeper {
    check_token(edit tx, by)
    account_id = error.found(tx.one<Int>("""
      select account.id from {Accounts.readable(by.owner())}, {cooperatives()}
      where cooperative.id = {given.cooperative}
        and (account.role = {Role.officer} or account.cooperative_id = cooperative.id)
      """))
    Keeper { account_id, cooperative_id: given.cooperative }
  }
}

// A migration adds this account, which is an officer's.
pub const admin_id = 1

data TokenOwner is Row { id: Int, role: Role }

// The admin's token is a setting. Every other is stored, as its hash.
pub fn sign_in(request: http.SignInRequest, admin_token: keys.Key) -> auth.SignIn<Login> {
  proof = auth.verify_key("ADMIN_TOKEN", request.bearer(), admin_token) catch e {
    return auth.key_unavailable(e)
  }

  if proof is not none {
    admin = Login { account_id: admin_id, token_hash: none }
    return auth.by_proof_lookup_with_id(proof, _ => :found(admin, Int(Role.officer)), account_of)
  }

  auth.by_hash_with_id(request.bearer(), find_login, account_of)
}

fn find_login(take hash: [u8; 32]) -> auth.LookupResult<Login> {
  owner = Accounts.whole().find_by_token<TokenOwner>("token_hash", hash) else return :unknown
  :found(Login { account_id: owner.id, token_hash: copy hash[..] }, Int(owner.role))
}

fn account_of(login: Login) -> Text { "{login.account_id}" }

pub type Accounts {}

Accounts is tables.OfMember {
  name = "account"
  member_column = "id"
}

pub Accounts is row_ids.Table {
  Key = Int
  fn column() -> row_ids.Column { Accounts.whole().ids_in("id") }
}

pub fn accounts(officer: Officer) -> sql.Writable<Accounts, sql.Everyone> {
  Accounts.whole().for_staff(officer.staff)
}

// ## What the office enters
// Anyone who's signed in may read these.

pub type Valleys {}
Valleys is tables.Shared { name = "valley" }

pub Valleys is row_ids.Table {
  Key = Int
  fn column() -> row_ids.Column { Valleys.whole().ids_in("id") }
}

pub fn valleys() -> sql.Rows<Valleys> { Valleys.rows().read_only() }
pub fn writable_valleys(_: Officer) -> sql.Writable<Valleys, sql.Everyone> { Valleys.rows() }

pub type Products {}
Products is tables.Shared { name = "product" }

pub Products is row_ids.Table {
  Key = Int
  fn column() -> row_ids.Column { Products.whole().ids_in("id") }
}

pub fn products() -> sql.Rows<Products> { Products.rows().read_only() }
pub fn writable_products(_: Officer) -> sql.Writable<Products, sql.Everyone> { Products.rows() }

pub type Crops {}
Crops is tables.Shared { name = "crop" }

pub Crops is row_ids.Table {
  Key = Int
  fn column() -> row_ids.Column { Crops.whole().ids_in("id") }
}

pub fn crops() -> sql.Rows<Crops> { Crops.rows().read_only() }
pub fn writable_crops(_: Officer) -> sql.Writable<Crops, sql.Everyone> { Crops.rows() }

pub type Cooperatives {}
Cooperatives is tables.Shared { name = "cooperative" }

pub Cooperatives is row_ids.Table {
  Key = Int
  fn column() -> row_ids.Column { Cooperatives.whole().ids_in("id") }
}

pub fn cooperatives() -> sql.Rows<Cooperatives> { Cooperatives.rows().read_only() }

pub fn writable_cooperatives(_: Officer) -> sql.Writable<Cooperatives, sql.Everyone> {
  Cooperatives.rows()
}

// ## A cooperative's records
// A keeper reaches one cooperative's, and an officer everyone's.

pub type Areas {}
Areas is tables.Shared { name = "crop_area" }

pub fn all_areas(_: Officer) -> sql.Writable<Areas, sql.Everyone> { Areas.rows() }

pub fn own_areas(keeper: Keeper) -> sql.Rows<Areas> {
  Areas.rows().where("cooperative_id = {keeper.cooperative_id}").read_only()
}

pub type Stocks {}
Stocks is tables.Shared { name = "stock" }

pub fn all_stock(_: Officer) -> sql.Writable<Stocks, sql.Everyone> { Stocks.rows() }

pub fn own_stock(keeper: Keeper) -> sql.Writable<Stocks, sql.Everyone> {
  Stocks.rows().restrict_to("cooperative_id = {keeper.cooperative_id}")
}

pub type Entries {}

Entries is tables.Shared {
  name = "entry"
  fixed = ["cooperative_id", "product_id", "kind", "bags"]
}

pub fn own_entries(keeper: Keeper) -> sql.Writable<Entries, sql.Everyone> {
  Entries.rows().restrict_to("cooperative_id = {keeper.cooperative_id}")
}

pub type Shipments {}

Shipments is tables.Shared {
  name = "shipment"
  fixed = ["cooperative_id", "product_id", "bags"]
}

pub fn all_shipments(_: Officer) -> sql.Rows<Shipments> { Shipments.rows().read_only() }
pub fn writable_shipments(_: Officer) -> sql.Writable<Shipments, sql.Everyone> { Shipments.rows() }

pub fn own_shipments(keeper: Keeper) -> sql.Rows<Shipments> {
  id = keeper.cooperative_id
  Shipments.rows().where_any(["cooperative_id = {id}", "giver_id = {id}"]).read_only()
}

pub fn incoming_shipments(keeper: Keeper) -> sql.Writable<Shipments, sql.Everyone> {
  Shipments.rows().restrict_to("cooperative_id = {keeper.cooperative_id}")
}

// ## The depot's records

pub type Lots {}
Lots is tables.Shared { name = "lot" }

pub Lots is row_ids.Table {
  Key = Int
  fn column() -> row_ids.Column { Lots.whole().ids_in("id") }
}

pub fn lots(_: Officer) -> sql.Writable<Lots, sql.Everyone> { Lots.rows() }

pub type Announcements {}

Announcements is tables.Shared {
  name = "announcement"
  fixed = ["reference", "product_id"]
}

pub Announcements is row_ids.Table {
  Key = Int
  fn column() -> row_ids.Column { Announcements.whole().ids_in("id") }
}

pub fn announcements(_: Officer) -> sql.Writable<Announcements, sql.Everyone> {
  Announcements.rows()
}
