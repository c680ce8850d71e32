// These tests run the real server beside an empty database, on a simulated network and clock.
import json
import keys { FakeKeys }
import server/db { Schema }
import server/scenarios { Reply, anonymous }
import server/test_db

with scenarios

// The test database accepts any client, so its password is empty.
with Keys, KeyChecks = FakeKeys.with_keys([("DATABASE_URL", "".bytes)])

fn with_server(scene: fn()) {
  settings = ["ADMIN_NAME=root", "ADMIN_PASSWORD=the password of root"]
  test_db.run(main, database.Migrations.steps, settings: settings, scene)
}

fn log_in(name: Str, password: Str) -> Reply {
  anonymous().post("/login", json.object().put("name", name).put("password", password).finish())
}

// ## Users

test "the first admin signs in with the password from the settings" {
  with_server(() => {
    expect log_in("root", "a wrong password").status() == 401
    expect not log_in("root", "the password of root").text_at("token").is_empty()
    expect test_db.rows("select kind from print_user") == [[some("staff")]]
  })
}
