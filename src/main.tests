// These tests run the real server beside an empty database, on a simulated network and clock. The
// clock starts on 2027-03-01, just after 09:00 UTC.
import keys { FakeKeys }
import server/db { Schema }
import server/scenarios { Reply, TestClient, anonymous, as_user }
import server/test_db

with scenarios

const admin_token: Str = "the admin's token for tests"

// The test database accepts any client, so its password is empty.
with Keys, KeyChecks =
  FakeKeys.with_keys([("DATABASE_URL", "".bytes), ("ADMIN_TOKEN", admin_token.bytes)])

fn with_server(scene: fn()) { test_db.run(main, database.Migrations.steps, scene) }

fn with_token(name: Str, token: Str) -> TestClient {
  as_user(name).with_header("authorization", "Bearer {token}")
}

fn office() -> TestClient { with_token("office", admin_token) }

// ## Valleys

test "the office adds a valley, once, with a real date" {
  with_server(() => {
    valley = `{"name":"Low","plants_on":"2027-03-10"}`
    expect anonymous().post("/valleys", valley).status() == 401
    expect office().post("/valleys", valley).text_at("plants_on") == "2027-03-10"
    expect office().post("/valleys", valley).text_at("code") == "name_taken"
    expect office().post("/valleys", `{"name":"Mid","plants_on":"2027-02-30"}`).status() == 400
    expect office().post("/valleys", `{"name":" ","plants_on":"2027-03-10"}`).status() == 400
  })
}
