import keys
import server/scenarios { anonymous, served_routes }
import ./access { Role }
import ./lab { signed_in, try_login, with_server }

with scenarios
with keys.Keys, keys.KeyChecks = lab.database_keys()

test "a new lab has an admin and the default queue" {
  with_server(() => {
    expect anonymous().get("/queues").status() == 401
    expect try_login("admin", "a wrong guess").status() == 401
    expect signed_in("admin").get("/queues").json_at("items") == `[{"id":1,"name":"default"}]`
  })
}

// ## Roles

fn path_for(pattern: Str) -> Text {
  pattern.split('/').map(part => if part.starts_with(":") { "1" } else { copy part }).join("/")
}

// This finds the routes by itself, so it covers any that are added later.
test "each route refuses a stranger, and all but one refuse a rack's key" {
  lab.with_lab((admin, rack) => {
    ann = lab.add_person(admin, "ann", :reviewer).client
    for (method, pattern) in served_routes() {
      if pattern is "/login" | "/healthz" { continue }
      path = path_for(pattern)
      expect anonymous().call(method, path, "").status() == 401
      if pattern == "/racks/:rack_id/readings" { continue }
      expect rack.client.call(method, path, "").status() == 401

      // A reviewer can change nothing but failures and their own sign-in.
      is_theirs = pattern.starts_with("/failures/") or pattern is "/password" | "/logout"
      if method != "GET" and not is_theirs { expect ann.call(method, path, "").status() == 403 }
    }
  })
}

// From the table in README.md. A new route fails the test below until it's listed.
table least_role(route: Str) -> Role? {
  "GET /queues/:id/failures" or "GET /failures/:id" or "GET /readings" => :reviewer
  "POST /failures/:id/claim" or "POST /failures/:id/release" => :reviewer
  "POST /failures/:id/close" or "PUT /password" => :reviewer
  "GET /queues" or "GET /rules" or "GET /rules/:id" => :reviewer
  "GET /products" or "GET /racks"              => :reviewer
  "PUT /products/:name*" or "POST /queues"     => :lead
  "POST /rules" or "PUT /rules/:id" or "DELETE /rules/:id" => :lead
  "GET /people" or "GET /queues/:id/reviewers" => :lead
  "PUT /queues/:id/reviewers/:person_id"       => :lead
  "DELETE /queues/:id/reviewers/:person_id"    => :lead
  "GET /boards" or "GET /boards/:id" or "POST /boards/:id/repair" => :lead
  "GET /yield" or "POST /failures/:id/reopen"  => :lead
  "GET /queues/:id/backlog.csv"                => :manager
  "POST /people" or "PUT /people/:id/access"   => :admin
  "PUT /people/:id/password" or "POST /racks"  => :admin
  "GET /racks/:id/keys" or "POST /racks/:id/keys" => :admin
  "DELETE /racks/:id/keys/:key_id"             => :admin
  else                                         => none
}

test "each route refuses exactly the roles below its own" {
  lab.with_lab((admin, _) => {
    clients = Role.all.map(role => lab.add_person(admin, "a {role.name}", role).client)
    for (method, pattern) in served_routes() {
      if pattern is "/login" | "/logout" | "/healthz" | "/racks/:rack_id/readings" { continue }
      least = least_role("{method} {pattern}") else panic("{method} {pattern} isn't listed")
      for role in Role.all {
        status = clients[Int(role)].call(method, path_for(pattern), "").status()
        if Int(role) < Int(least) {
          expect status == 403
        } else {
          expect status is 200 | 400 | 404 | 409  // The requests have no body, and made-up ids.
        }
      }
    }
  })
}
