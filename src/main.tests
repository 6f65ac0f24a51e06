// These tests run the real server beside an empty database, on a simulated network and clock.
import json
import keys { FakeKeys }
import server/db { Schema }
import server/scenarios { Reply, TestClient, anonymous, as_user }
import server/test_db

with scenarios

// The test database accepts any client, so its password is empty.
with Keys, KeyChecks = FakeKeys.with_keys([("DATABASE_URL", "".bytes)])

fn with_server(scene: fn()) {
  admin_settings: [Str] = ["ADMIN_NAME=admin", "ADMIN_PASSWORD=the password of admin"]
  test_db.run(main, database.Migrations.steps, settings: admin_settings, scene)
}

fn password_of(name: Str) -> Text { "the password of {name}" }

fn try_login(name: Str, password: Str) -> Reply {
  anonymous().post("/login", json.object().put("name", name).put("password", password).finish())
}

fn log_in(name: Str) -> TestClient { as_user(name).with_login(try_login(name, password_of(name))) }

test "a new lab has an admin and the default queue" {
  with_server(() => {
    expect anonymous().get("/queues").status() == 401
    expect try_login("admin", "a wrong guess").status() == 401
    expect log_in("admin").get("/queues").json_at("items") == `[{"id":1,"name":"default"}]`
  })
}
