// Accounts, and the tokens that the office hands out and ends.
import server/scenarios { fill_in_path, served_routes }
import ../main { admin_token, with_server }
import ./districts { add_grower, with_catalog }
import ./requests { add_store, add_valley, is_refused, office, send_slowly, with_token }

with main

test "a clerk belongs to a cooperative, and an officer to none" {
  with_server(() => {
    _ = add_store("ann", add_valley("Low", 9))
    for body in [
      `{"name":"bo","role":"clerk"}`,
      `{"name":"bo","role":"clerk","cooperative_id":9}`,
      `{"name":"bo","role":"officer","cooperative_id":1}`,
    ] {
      expect office().post("/accounts", body).status() == 400
    }

    id = office().post("/accounts", `{"name":"bo","role":"officer"}`).int_at("id")
    bo = with_token("bo", office().post("/accounts/{id}/token", "").text_at("token"))
    expect bo.get("/accounts").int_at("items.size") == 3
  })
}

test "only the office hands out tokens, and it can replace or end one" {
  with_server(() => {
    ann = add_store("ann", add_valley("Low", 9))
    path = "/accounts/{ann.account_id}/token"
    expect ann.clerk.get("/valleys").status() == 200 and ann.clerk.post(path, "").status() == 403

    renewed = with_token("ann", office().post(path, "").text_at("token"))
    expect ann.clerk.get("/valleys").status() == 401 and renewed.get("/valleys").status() == 200
    expect office().delete(path).status() == 204
    expect renewed.get("/valleys").status() == 401
  })
}

test "the admin's token is a setting, so no route says that it has ended or replaced it" {
  with_server(() => {
    expect office().delete("/accounts/1/token").status() == 409
    expect office().post("/accounts/1/token", "").text_at("code") == "token_is_setting"
    expect is_refused("update account set token_hash = 'spare' where id = 1")
  })
}

// The admin, an officer and a clerk.
type AccountId = Int where 1 <= it <= 3
data TokenStep { account_id: AccountId, is_issue: Bool }
type TokenSteps = List<TokenStep> where it.size <= 6

data Issued { account_id: Int, token: Text, is_ended: Bool = false }

test "a token works until the office is told that it's ended or replaced" (steps: TokenSteps) {
  with_server(() => {
    officer = `{"name":"bo","role":"officer"}`
    expect office().post("/accounts", officer).int_at("id") == 2
    expect add_store("ann", add_valley("Low", 9)).account_id == 3

    // A fourth account does the asking, so that it keeps its own token.
    expect office().post("/accounts", officer).int_at("id") == 4
    asker = with_token("asker", office().post("/accounts/4/token", "").text_at("token"))
    var issued: List<Issued> = [Issued { account_id: 1, token: admin_token }]
    for step in steps {
      path = "/accounts/{step.account_id}/token"
      reply = if step.is_issue { asker.post(path, "") } else { asker.delete(path) }
      if reply.status() < 300 {
        for edit each in issued {
          if each.account_id == step.account_id { each.is_ended = true }
        }
      }

      if reply.status() == 201 {
        issued.push(Issued { account_id: step.account_id, token: reply.text_at("token") })
      }

      for each in issued {
        status = with_token("holder", each.token).get("/valleys").status()
        expect status == if each.is_ended { 401 } else { 200 }
      }
    }
  })
}

test "an officer whose token has been ended can't issue themselves another" {
  with_server(() => {
    id = office().post("/accounts", `{"name":"bo","role":"officer"}`).int_at("id")
    path = "/accounts/{id}/token"
    bo = with_token("bo", office().post(path, "").text_at("token"))
    expect send_slowly(bo, "POST", path, () => office().delete(path)).status() == 401
  })
}

// This finds each route by itself too. A caller is refused before the body is read, so any will do.
test "every route refuses a write whose token was ended or replaced while it was on its way" {
  with_catalog(() => {
    ann = add_grower("ann", 9)
    bo = office().post("/accounts", `{"name":"bo","role":"officer"}`).int_at("id")
    writes = served_routes().filter(((method, _)) => method != "GET")
    expect not writes.is_empty()

    for (method, pattern) in writes {
      callers: List<Int> = if pattern.contains("/entries") { [bo, ann.account_id] } else { [bo] }
      for account_id in callers {
        for ending in ["DELETE", "POST"] {
          tokens = "/accounts/{account_id}/token"
          caller = with_token("leaver", office().post(tokens, "").text_at("token"))
          path = fill_in_path(pattern, ["1"])[0]
          reply = send_slowly(caller, method, path, () => office().call(ending, tokens, ""))
          expect (method, path, reply.status()) == (method, path, 401)
        }
      }
    }
  })
}
