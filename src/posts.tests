import keys
import server/scenarios { anonymous }
import ./lab { hot, with_lab }

with scenarios
with keys.Keys, keys.KeyChecks = lab.database_keys()

const passing: Str = `{"slot":1,"product":"PSU-1","temp_mc":80000}`

test "a rack can only write readings for its own slots" {
  with_lab((admin, a) => {
    b = lab.add_rack(admin, "B", slots: 16)
    (path, body) = ("/racks/{b.id}/readings", "\{\"readings\":[{passing}]}")
    expect a.client.post(path, body).status() == 403
    expect admin.post(path, body).status() == 401 and anonymous().post(path, body).status() == 401
    expect a.post([passing, `{"slot":0,"product":"FAN"}`]).status() == 403
    expect a.post([passing, `{"slot":9,"product":"FAN"}`]).status() == 403
    expect a.post([`{"rack_id":2,"slot":1,"product":"FAN"}`]).status() == 400

    expect admin.delete("/racks/{a.id}/keys/{a.key_id}").status() == 204
    expect a.post([passing]).status() == 401
    expect admin.get("/readings").int_at("items.size") == 0
    expect b.post([passing]).status() == 201
  })
}

test "a malformed post logs nothing" {
  with_lab((admin, rack) => {
    expect rack.post([passing, `{"slot":2,"product":"FAN","temp_mc":1.5}`]).status() == 400
    expect rack.post([passing, `{"slot":2,"product":"FAN","temp":99000}`]).status() == 400
    expect rack.post([passing, `{"slot":2,"product":"\u0000"}`]).status() == 400
    expect rack.post([passing, `{"slot":2,"product":"NEW-1","temp_mc":1.5}`]).status() == 400
    expect rack.post(List.filled(1_001, copy passing)).status() == 400
    expect admin.get("/readings").int_at("items.size") == 0
  })
}

test "a post is refused whole if no reading has a band, or if a slot isn't the rack's" {
  with_lab((admin, _) => {
    rack = lab.add_rack(admin, "B", slots: 64)
    unknown = rack.post([hot(1, 50_000, "NEW-1")])
    expect unknown.status() == 400 and unknown.text_at("field") == "readings[0].product"

    stray = hot(65, 50_000, "NEW-1")
    expect rack.post([hot(1, 50_000, "NEW-1"), hot(2, 120_000), stray]).status() == 403
    expect rack.post([hot(1, 50_000, "NEW-1"), stray]).status() == 403

    empty = rack.post([])
    expect empty.status() == 201 and empty.body == `{"logged":0,"failing":0,"refused":[]}`
    expect admin.get("/readings").int_at("items.size") == 0
    expect admin.get("/failures/1").status() == 404
  })
}

test "a bad serial makes a post malformed, even in a reading that would be left out" {
  with_lab((admin, rack) => {
    for product in ["PSU-1", "NEW-1"] {
      expect rack.post([passing, hot(2, 0, product, "x".repeat(101))]).status() == 400
      expect rack.post([passing, hot(2, 0, product, "S\0")]).status() == 400
    }

    expect rack.post([passing, `{"slot":2,"product":"FAN","serial":7}`]).status() == 400
    expect admin.get("/readings").int_at("items.size") == 0
  })
}
