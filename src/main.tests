import keys
import server/scenarios { anonymous, served_routes }
import ./lab { signed_in, try_login, with_server }

with scenarios
with keys.Keys, keys.KeyChecks = lab.database_keys()

test "a new lab has an admin and the default queue" {
  with_server(() => {
    expect anonymous().get("/queues").status() == 401
    expect try_login("admin", "a wrong guess").status() == 401
    expect signed_in("admin").get("/queues").json_at("items") == `[{"id":1,"name":"default"}]`
  })
}

// ## Roles

// This finds the routes by itself, so it covers any that are added later.
test "each route refuses a stranger, and all but one refuse a rack's key" {
  lab.with_lab((admin, rack) => {
    ann = lab.add_person(admin, "ann", :reviewer).client
    for (method, pattern) in served_routes() {
      if pattern is "/login" | "/healthz" { continue }
      path = pattern.split('/')
        .map(part => if part.starts_with(":") { "1" } else { copy part })
        .join("/")
      expect anonymous().call(method, path, "").status() == 401
      if pattern == "/racks/:rack_id/readings" { continue }
      expect rack.client.call(method, path, "").status() == 401

      // A reviewer can change nothing but failures and their own sign-in.
      is_theirs = pattern.starts_with("/failures/") or pattern is "/password" | "/logout"
      if method != "GET" and not is_theirs { expect ann.call(method, path, "").status() == 403 }
    }
  })
}
