// A scene is a test that runs the real server beside an empty database, on a simulated network and
// clock. The scenes are in src/scenes, with a file for each subject, which says `with main` to get
// these providers. They share the helpers in requests.tests and the districts in districts.tests.
import keys { FakeKeys }
import server/db { Schema }
import server/scenarios
import server/test_db

with scenarios

pub const admin_token: Str = "the admin's token for tests"

// The test database accepts any client, so its password is empty.
with Keys, KeyChecks =
  FakeKeys.with_keys([("DATABASE_URL", "".bytes), ("ADMIN_TOKEN", admin_token.bytes)])

pub fn with_server(variables: [Str] = [], scene: fn()) {
  test_db.run(main, database.Migrations.steps, settings: variables, scene)
}
