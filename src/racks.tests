import keys
import server/scenarios { wait }
import ./lab { signed_in, with_server }

with scenarios
with keys.Keys, keys.KeyChecks = lab.database_keys()

test "only an admin adds a rack, which needs a new name and a slot" {
  with_server(() => {
    admin = signed_in("admin")
    manager = lab.add_person(admin, "mia", :manager).client
    expect manager.post("/racks", `{"name":"A","slots":8}`).status() == 403
    expect admin.post("/racks", `{"name":"A","slots":0}`).status() == 400
    expect admin.post("/racks", `{"name":"A","slots":8}`).status() == 201
    expect admin.post("/racks", `{"name":"A","slots":9}`).status() == 409
    expect manager.get("/racks").json_at("items") == `[{"id":1,"name":"A","slots":8}]`
  })
}

test "a key needs the admin's password, is shown once, and doesn't sign in as a person" {
  with_server(() => {
    admin = signed_in("admin")
    rack = lab.add_rack(admin, "A")
    path = "/racks/{rack.id}/keys"
    expect admin.post(path, `{"label":"x","password":"a wrong guess"}`).status() == 403
    expect admin.post("/racks/99/keys", lab.new_key).status() == 404

    key = admin.post(path, lab.new_key).text_at("key")
    expect admin.get(path).int_at("items.size") == 2 and not admin.get(path).contains(key)
    expect rack.client.get("/racks").status() == 401
    expect rack.client.post(path, lab.new_key).status() == 401
  })
}

test "a key is revoked through its own rack" {
  with_server(() => {
    admin = signed_in("admin")
    (a, b) = (lab.add_rack(admin, "A"), lab.add_rack(admin, "B"))
    expect admin.delete("/racks/{b.id}/keys/{a.key_id}").status() == 404
    expect admin.delete("/racks/{a.id}/keys/{a.key_id}").status() == 204
    expect admin.get("/racks/{a.id}/keys").int_at("items.size") == 0
    expect admin.get("/racks/{b.id}/keys").int_at("items.size") == 1
  })
}

test "a rack keeps posting, whatever happens to the admin who made its key" {
  with_server(() => {
    admin = signed_in("admin")
    lab.add_products(admin)
    rack = lab.add_rack(admin, "A")
    ada = lab.add_person(admin, "ada", :admin).client
    maker = "/people/{admin.get("/racks/{rack.id}/keys").text_at("items.0.creator")}"

    new_password = `{"old_password":"the password of admin","password":"chosen by the admin"}`
    for (client, path, body, status) in [
      (admin, "/password", new_password, 200),
      (ada, "{maker}/access", `{"role":"reviewer","disabled":false}`, 204),
      (ada, "{maker}/password", `{"password":"chosen by someone else"}`, 204),
      (ada, "{maker}/access", `{"role":"reviewer","disabled":true}`, 204),
    ] {
      expect client.put(path, body).status() == status
      wait(2m)  // so that nothing cached can answer for the key
      expect rack.post([lab.hot(1, 90_000)]).status() == 201
    }

    // Another admin can still find the key and revoke it.
    expect ada.get("/racks/{rack.id}/keys").json_at("items.0.active") == "true"
    expect ada.delete("/racks/{rack.id}/keys/{rack.key_id}").status() == 204
    expect rack.post([lab.hot(1, 90_000)]).status() == 401
  })
}
