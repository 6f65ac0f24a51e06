import keys
import tasks
import server/scenarios { as_user }
import ./lab { signed_in, try_login, with_server }

with scenarios
with keys.Keys, keys.KeyChecks = lab.database_keys()

test "only an admin adds people, and each name is used once" {
  with_server(() => {
    admin = signed_in("admin")
    manager = lab.add_person(admin, "mia", :manager).client
    body = `{"name":"ann","role":"reviewer","password":"the password of ann"}`
    expect manager.post("/people", body).status() == 403
    expect admin.post("/people", body).status() == 201
    expect admin.post("/people", body).status() == 409
    expect manager.get("/people").int_at("items.size") == 3
    expect signed_in("ann").get("/people").status() == 403
  })
}

test "a new role applies at once, and someone who's disabled is shut out" {
  with_server(() => {
    admin = signed_in("admin")
    ann = lab.add_person(admin, "ann", :reviewer)
    path = "/people/{ann.id}/access"
    expect admin.put(path, `{"role":"lead","disabled":false}`).status() == 204
    expect ann.client.get("/people").status() == 200
    expect admin.put(path, `{"role":"lead","disabled":true}`).status() == 204
    expect ann.client.get("/queues").status() == 401
    expect try_login("ann", lab.password_of("ann")).status() == 403
    expect admin.put(path, `{"role":"admin","disabled":false}`).status() == 204
    expect signed_in("ann").put(path, `{"role":"lead","disabled":false}`).status() == 403
    expect admin.put("/people/nobody/access", `{"role":"lead","disabled":false}`).status() == 404
  })
}

test "a new password or a logout ends a session" {
  with_server(() => {
    admin = signed_in("admin")
    ann = lab.add_person(admin, "ann", :reviewer)
    change = `{"old_password":"the password of ann","password":"chosen by ann alone"}`
    renewed = as_user("ann").with_login(ann.client.put("/password", change))
    expect ann.client.get("/queues").status() == 401 and renewed.get("/queues").status() == 200

    reset = `{"password":"the password of ann"}`
    expect admin.put("/people/{ann.id}/password", reset).status() == 204
    expect renewed.get("/queues").status() == 401

    again = signed_in("ann")
    expect again.post("/logout", "").status() == 204
    expect again.get("/queues").status() == 401
  })
}

test "an admin can shut out another, but two who try at once leave one" {
  set_time_limit(120s)
  with_server(() => {
    first = signed_in("admin")
    admins = [
      lab.Colleague { id: first.get("/people").text_at("items.0.id"), client: first },
      lab.add_person(first, "ada", :admin),
    ]
    statuses = simulate(only: [], () => tasks.map_index(2, at => {
      path = "/people/{admins[1 - at].id}/access"
      admins[at].client.put(path, `{"role":"admin","disabled":true}`).status()
    }))

    expect statuses.count(status => status == 204) == 1
    expect admins.count(admin => admin.client.get("/people").status() == 200) == 1
  })
}
