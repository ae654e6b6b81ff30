// The office adds accounts, and hands out and ends their tokens.
import error
import json { Json }
import sql { Row }
import server/auth
import server/db { Page, Tx }
import server/http { Created }
import server/row
import server/row_ids { Id }
import server/verbs { Verbs }
import ./access { Accounts, Login, Officer, Role }
import ./fields { Name, Paging }

pub fn add_routes(edit router: http.Router<Login>) {
  router.read("GET /accounts", list_accounts)
  router.change("POST /accounts", add_account)

  // A token is never stored, so a retry can't be sent the same one. It gets a new one.
  router.change("POST /accounts/:id/token", replace_token, key: :ignored)
  router.change("DELETE /accounts/:id/token", end_token)
}

data Account is Json, Row { id: Id<Accounts>, name: Text, role: Role, cooperative_id: Int? }

data NewAccount is Json { name: Name, role: Role, cooperative_id: Int? = none }
  where (role == :clerk) == (cooperative_id is not none),
    "a clerk needs a cooperative_id, and an officer has none"

fn list_accounts(officer: Officer, paging: Paging) -> Page<Account> {
  db.page<Account>(access.accounts(officer), "id", paging.page())
}

fn add_account(officer: Officer, edit tx: Tx, new: NewAccount) -> Created<Account> {
  if new.cooperative_id is some(id) {
    found = tx.one<Int>("select id from {access.cooperatives()} where id = {id}")
    _ = error.check_field("cooperative_id", found, "isn't a cooperative")
  }

  Created(row.required(tx.execute_one<Account>("""
    insert into {access.accounts(officer)} (name, role, cooperative_id)
    values ({new.name}, {new.role}, {new.cooperative_id}) returning *
    """)))
}

// The account's last token stops working.
fn replace_token(officer: Officer, edit tx: Tx, id: Int) -> http.Response {
  refuse_for_admin(id)
  token = auth.new_token()
  tx.must_change("update {access.accounts(officer)} set token_hash = {token.hash} where id = {id}")
  http.json_with_token(201, "token", token)
}

fn end_token(officer: Officer, edit tx: Tx, id: Int) {
  refuse_for_admin(id)
  tx.must_change("update {access.accounts(officer)} set token_hash = null where id = {id}")
}

fn refuse_for_admin(id: Int) {
  if id == access.admin_id {
    fail error.conflict("change ADMIN_TOKEN instead, and restart", code: "token_is_setting")
  }
}
