import keys
import server/scenarios { anonymous }
import ./lab { signed_in, try_login, with_server }

with scenarios
with keys.Keys, keys.KeyChecks = lab.database_keys()

test "a new lab has an admin and the default queue" {
  with_server(() => {
    expect anonymous().get("/queues").status() == 401
    expect try_login("admin", "a wrong guess").status() == 401
    expect signed_in("admin").get("/queues").json_at("items") == `[{"id":1,"name":"default"}]`
  })
}
